// Makes up a brewery, as the text of a net.
//
// Each batch passes through one tank of each stage, and needs a pipe to get from one to the next.
// The seed picks its tanks and pipes. A batch may connect its pipe and then wait for the next tank,
// while the batch in that tank waits for the same pipe.
import random

const stages: List<Text> = ["mash_tun", "kettle", "fermenter", "bright_tank"]
const sacks_per_batch = 2

pub type Batches = Int where 1 <= it <= 1000

// In a careful brewery, a batch only takes a pipe along with the tank at its far end. That rules
// out deadlock, since whoever has a pipe can always finish with it.
pub fn brewery(batches: Batches, seed: u64, is_careful: Bool) -> Text {
  tanks_per_stage = batches.ceil_div(3)
  pipes = batches.ceil_div(2)

  var text = "# Equipment holds a token while it's free.\n"
  for stage in stages {
    for tank in 1..=tanks_per_stage { text.add("place {stage}{tank} = 1\n") }
  }

  for pipe in 1..=pipes { text.add("place pipe{pipe} = 1\n") }
  text.add("\nplace malt = {sacks_per_batch * batches}\nplace kegged\nfinish kegged = {batches}\n")

  var rng = random.new(seed)
  for batch in 1..=batches {
    tanks = stages.map(stage => "{stage}{rng.between(1, tanks_per_stage)}")
    links = List.filled_by(stages.size - 1, _ => "pipe{rng.between(1, pipes)}")
    text.add(describe_batch("batch{batch}", tanks, links, is_careful))
  }

  text
}

// pipes[i] leads from tanks[i] to tanks[i + 1].
fn describe_batch(batch: Str, tanks: [Text], pipes: [Text], is_careful: Bool) -> Text {
  require tanks.size == pipes.size + 1

  var places = "place {batch}.waiting = 1\n", steps = ""
  inside = tanks.map(tank => "{batch}.in_{tank}")
  for place in inside { places.add("place {place}\n") }

  steps.add("step {batch}.fill_{tanks[0]}: ")
  steps.add("{batch}.waiting, {sacks_per_batch} malt, {tanks[0]} -> {inside[0]}\n")
  for i, pipe in pipes {
    (from, to) = (tanks[i], tanks[i + 1])
    connected = "{inside[i]}_with_{pipe}"
    (early, late) = if is_careful { (", {to}", "") } else { ("", ", {to}") }
    places.add("place {connected}\n")
    steps.add("step {batch}.connect_{pipe}_to_{to}: {inside[i]}, {pipe}{early} -> {connected}\n")
    steps.add("step {batch}.pump_to_{to}: {connected}{late} -> {inside[i + 1]}, {from}, {pipe}\n")
  }

  steps.add("step {batch}.keg: {inside[pipes.size]} -> kegged, {tanks[pipes.size]}\n")
  "\n{places}{steps}"
}
