// A net's finish lines, arranged so that a state needn't be compared with each of them.
//
// A line only has exact counts, so a planner who allows a range writes many lines about the same
// places. Past the first few, those are looked up by what the state has in those places.
import ./net { Finish }

const max_scanned = 16  // Comparing this many takes about as long as one lookup.

pub type Finishes {
  pub readonly all: ProofOnly<List<Finish>>,
  pub readonly scanned: List<Finish>,
  pub readonly indexed: Set<Finish>,
  pub readonly shapes: Set<List<Size>>,  // The places that each indexed line names.
}
  claim every finish in @scanned { @all.has(finish) }
  claim every finish in @indexed { @all.has(finish) and @shapes.has(finish.places()) }
  claim every finish in @all { @scanned.has(finish) or @indexed.has(finish) }

pub fn Finishes.new(all: List<Finish>) -> Finishes {
  claim result.all == all

  var scanned = List<Finish>(), indexed = Set<Finish>(), shapes = Set<List<Size>>()
  var lines_by_shape = Map<List<Size>, Int>()
  for finish in all {
    edit lines = lines_by_shape.get_or_insert(finish.places(), 0)
    if lines < max_scanned {
      lines += 1
      scanned.push(finish)
    } else {
      indexed.add(finish)
      shapes.add(finish.places())
    }
  }

  Finishes { all: proof_only(all), scanned, indexed, shapes }
}
