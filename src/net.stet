// A Petri net as the planner describes it, before anything is packed.

pub type Count = Int where it >= 0

// `room` asks for a lane that can hold that many tokens. It doesn't hold back any step.
pub data Place { name: Text, start: Count = 0, room: Count = 0 }

// Some tokens in one place, which is given by its position in the net's places.
pub data Tokens { place: Size, count: Count }

// A transition. Neither list names a place twice, but a place may be in both.
pub data Step { name: Text, inputs: List<Tokens>, outputs: List<Tokens> }

// A state in which no step can fire is a proper finish if these places hold exactly these counts.
pub data Finish { counts: List<Tokens> }

pub data Net { places: List<Place> = [], steps: List<Step> = [], finishes: List<Finish> = [] }
