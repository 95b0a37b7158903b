import tasks
import ./model
import ./net_file

test "it leaves a step just when README.md's rule does" (seed: u64, is_plant: Bool) {
  net = model.net_or_plant(seed, is_plant, has_repeats: true)
  expect may_run_forever(net) == not model.steps_left(net).is_empty()
}

test "only a step's overall effect counts" {
  (steps, is_left) = each(
    ("step s: ->", true),
    ("step s: a -> a", true),
    ("step s: a -> 2 a", true),
    ("step s: 2 a -> a", false),
    ("step s: a, b -> b", false),
    ("step s: a -> b\nstep t: b -> a", true),
    ("step s: a -> b\nstep t: b, c -> a", false),
    ("step s: 2 a -> b\nstep t: b -> a", true),  // This one does come to a stop.
  )
  expect may_run_forever(net_file.parse("place a\nplace b\nplace c\n{steps}")) == is_left
}

test "a long line is crossed off in a moment, whichever way it's listed" {
  set_time_limit(120s)
  var steps = List.filled_by(30_000, n => "step s{n}: p{n} -> p{n + 1}\n")
  if each(false, true) { steps.reverse() }
  net = net_file.parse(List.filled_by(30_001, n => "place p{n}\n").join("") + steps.join(""))
  expect not tasks.isolated(tasks.Limits { cpu: :total(3s) }, () => may_run_forever(net))
}
