import ./net_file

const kegs = """
  place beer = 3
  place kegs
  step fill: beer -> kegs
  step flood: 4 beer -> 2 kegs
  finish beer = 1
  """

fn accepts_verdict(text: Str, verdict: search.Verdict) -> Bool {
  accepts(net_file.parse(text), Outcome { verdict, explored: 1 })
}

test "a deadlock's route has to be followed to its end, and stop there" {
  expect accepts_verdict(kegs, :deadlock([0, 0, 0]))
  expect not accepts_verdict(kegs, :deadlock([0, 0]))
  expect not accepts_verdict(kegs, :deadlock([0, 0, 0, 0]))
  expect not accepts_verdict("{kegs}\nfinish kegs = 3", :deadlock([0, 0, 0]))
}

test "an overflow has to happen at the step and the place that it names" {
  real = Overflow { route: [0], step: 0, place: 1, capacity: 1 }
  expect accepts_verdict(kegs, :overflow(real))

  wrong = each(
    Overflow { ..real, route: [] },
    Overflow { ..real, route: [0, 0] },
    Overflow { ..real, route: [1] },
    Overflow { ..real, step: 1 },
    Overflow { ..real, place: 0, capacity: 2 },
    Overflow { ..real, capacity: 2 },
  )
  expect not accepts_verdict(kegs, :overflow(wrong))
}
