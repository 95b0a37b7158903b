// The plain version that the tests compare with. It has an ordinary counter for each place, and
// calls none of the program's code.
import random
import ./net { Count, Finish, Net, Place, Step, Tokens }

pub fn start(net: Net) -> List<Int> { net.places.map(place => Int(place.start)) }

// Returns none if the step can't fire.
pub fn after(step: Step, counts: [Int]) -> List<Int>? {
  if step.inputs.any(arc => counts[arc.place] < arc.count) { return none }
  var next = copy counts
  for arc in step.inputs { next[arc.place] -= arc.count }
  for arc in step.outputs { next[arc.place] += arc.count }
  next
}

pub fn is_stuck(net: Net, counts: [Int]) -> Bool {
  net.steps.all(step => after(step, counts) is none)
}

pub fn is_deadlock(net: Net, counts: [Int]) -> Bool {
  is_stuck(net, counts)
    and net.finishes.all(
      finish => finish.counts.any(tokens => counts[tokens.place] != tokens.count)
    )
}

// Returns the most that each place's lane should hold, by README.md's rule.
pub fn capacities(net: Net) -> List<Int> {
  var largest: List<Int> = net.places.map(place => max(1, max(place.start, place.room)))
  arcs = net.steps.flat_map(step => step.inputs + step.outputs)
  for tokens in arcs + net.finishes.flat_map(finish => finish.counts) {
    largest[tokens.place] = max(largest[tokens.place], tokens.count)
  }

  largest.map(count => Int(u64.max_value() >> u64(count).leading_zeros()))
}

pub fn follow(net: Net, route: [Size]) -> List<Int>? {
  var counts = start(net)
  for step in route { counts = try after(net.steps[step], counts) }
  counts
}

pub data Reached { counts: List<Int>, route: List<Size> }

// Returns the first `limit` reachable states, breadth first, or all of them if there are fewer.
pub fn reachable(net: Net, limit: Int) -> List<Reached> {
  var found: List<Reached> = [Reached { counts: start(net), route: [] }]
  var seen = Set.of([start(net)]), at = 0
  while at < found.size and found.size < limit {
    here = copy found[at]
    for index, step in net.steps {
      counts = after(step, here.counts) else continue
      if not seen.has(counts) { found.push(Reached { counts, route: here.route + [index] }) }
      seen.add(counts)
    }

    at += 1
  }

  found.truncate(limit)
  found
}

// Returns the fewest steps from each of the states to one that matches a finish line, given all of
// the net's states. Those that it leaves out are the jams.
pub fn steps_to_finish(net: Net, states: [Reached]) -> Map<List<Int>, Int> {
  var distances = Map<List<Int>, Int>(), distance = 0
  var level = states.filter(
    state => net.finishes.any(
      finish => finish.counts.all(tokens => state.counts[tokens.place] == tokens.count)
    )
  )
  while not level.is_empty() {
    for state in level { distances[state.counts] = distance }
    distance += 1
    level = states.filter(
      state => not distances.has(state.counts)
        and net.steps.any(step => after(step, state.counts) is some(next) and distances.has(next))
    )
  }

  distances
}

// Returns the most that each place holds after any step, in the states that a search explores if no
// lane stops it.
pub fn peaks(net: Net, limit: Int, stops_at_deadlock: Bool) -> List<Int> {
  var most = start(net)
  for state in reachable(net, limit) {
    if stops_at_deadlock and is_deadlock(net, state.counts) { break }
    for next in net.steps.filter_map(step => after(step, state.counts)) {
      for place, count in next { most[place] = max(most[place], count) }
    }
  }

  most
}

fn gain(step: Step, place: Size) -> Int {
  step.outputs.sum(arc => if arc.place == place { arc.count } else { 0 })
    - step.inputs.sum(arc => if arc.place == place { arc.count } else { 0 })
}

// Crosses off any step that lowers a count which no step still listed raises, until no more go.
pub fn steps_left(net: Net) -> List<Step> {
  var listed = copy net.steps
  loop {
    at = listed.find_where(
      step => step.inputs.any(
        arc => gain(step, arc.place) < 0 and listed.all(other => gain(other, arc.place) <= 0)
      )
    ) else return listed
    _ = listed.remove(at)
  }
}

// Makes either kind of net. With `has_repeats`, a plant may have steps that can go on forever.
pub fn net_or_plant(seed: u64, is_plant: Bool, has_repeats: Bool = false) -> Net {
  if not is_plant { return random_net(seed) }
  if has_repeats { plant_with_repeats(seed) } else { random_plant(seed) }
}

// Makes either kind of net, and half the time gives it no rooms at all.
pub fn tight_net(seed: u64) -> Net {
  var rng = random.new(~seed)
  var net = net_or_plant(seed, is_plant: rng.chance(0.3))
  if rng.chance(0.5) {
    for edit place in net.places { place.room = 0 }
  }

  net
}

// Makes a small net. Some of its lanes are tight, so that counts outgrow them, and some are very
// wide, so that a state takes several words.
pub fn random_net(seed: u64) -> Net {
  var rng = random.new(seed), net = Net {}
  rooms: List<Count> = [0, 3, 7, 15, 15, 1 << 20, 1 << 58, Int.max_value()]
  for i in 0..2 + rng.below(7) {
    net.places.push(Place { name: "p{i}", start: rng.below(5), room: rooms[rng.below(rooms.size)] })
  }

  for i in 0..1 + rng.below(9) {
    inputs = random_arcs(edit rng, net.places.size)
    outputs = random_arcs(edit rng, net.places.size)
    net.steps.push(Step { name: "s{i}", inputs, outputs })
  }

  for _ in 0..rng.below(4) {
    counts =
      random_arcs(edit rng, net.places.size).map(arc => Tokens { ..arc, count: arc.count - 1 })
    if not counts.is_empty() { net.finishes.push(Finish { counts }) }
  }

  net
}

fn random_arcs(edit rng: random.Rng, place_count: Size) -> List<Tokens> {
  var places = List.filled_by(place_count, place => place)
  rng.shuffle(edit places)
  arc_count = if rng.chance(0.04) { 0 } else { 1 + rng.below(3) }
  places.first_items(arc_count).map(place => Tokens { place, count: 1 + rng.below(4) / 3 })
}

// Makes a net in which batches pass along lines of places, and hold shared equipment on the way.
// Many routes lead to each state. Some nets have over 64 steps, or states of over 16 words.
pub fn random_plant(seed: u64) -> Net {
  var rng = random.new(seed), net = Net {}, finish = Finish { counts: [] }
  equipment = 1 + rng.below(3)
  for i in 0..equipment {
    net.places.push(Place { name: "e{i}", start: 1 + rng.below(2) })
  }

  is_large = rng.chance(0.2)
  room: Count = if rng.chance(0.3) { 1 << 40 } else { 2 }
  for line in 0..2 + rng.below(3) {
    first = net.places.size
    batches = if is_large and line > 1 { 0 } else { 1 + rng.below(2) }
    net.places.push(Place { name: "p{first}", start: batches })
    add_stages(edit rng, edit net, equipment, if is_large { 24 } else { 1 + rng.below(5) }, room)

    last = Tokens { place: net.places.size - 1, count: 1 }
    finish.counts.push(Tokens { ..last, count: batches })
    if rng.chance(0.1) {
      net.steps.push(Step {
        name: "again",
        inputs: [last],
        outputs: [Tokens { ..last, place: first }],
      })
    }
  }

  // This one has another step's effect, but may need a piece of equipment to be free.
  if rng.chance(0.1) {
    var twin = copy net.steps[rng.below(net.steps.size)]
    if not (twin.inputs + twin.outputs).any(arc => arc.place == 0) {
      twin.inputs.push(Tokens { place: 0, count: 1 })
      twin.outputs.push(Tokens { place: 0, count: 1 })
    }

    net.steps.push(twin)
  }

  if rng.chance(0.5) { rng.shuffle(edit net.steps) }
  if rng.chance(0.8) { net.finishes.push(finish) }
  net
}

// Each stage takes a batch from the net's last place to a new one.
fn add_stages(edit rng: random.Rng, edit net: Net, equipment: Size, stages: Size, room: Count) {
  var held = List<Tokens>()
  for stage in 0..stages {
    needs_equipment = stage < stages - 1 and rng.chance(0.7)
    wanted: List<Tokens> = if needs_equipment {
      [Tokens { place: rng.below(equipment), count: 1 }]
    } else {
      []
    }

    from = Tokens { place: net.places.size - 1, count: 1 }
    to = Tokens { place: net.places.size, count: 1 }
    is_tight = stage >= 2 and rng.chance(0.5)
    net.places.push(Place { name: "p{to.place}", room: if is_tight { 0 } else { room } })
    net.steps.push(Step { name: "s{to.place}", inputs: wanted + [from], outputs: held + [to] })
    held = wanted
  }
}

// Makes a plant with a few more steps, each of which changes nothing or undoes another.
pub fn plant_with_repeats(seed: u64) -> Net {
  var rng = random.new(~seed), net = random_plant(seed)
  for i in 0..rng.below(6) {
    other = copy net.steps[rng.below(net.steps.size)]
    outputs = if rng.chance(0.7) { other.outputs } else { other.inputs }
    step = Step { name: "r{i}", inputs: other.outputs, outputs }
    net.steps.insert(rng.below(net.steps.size + 1), step)
  }

  net
}
