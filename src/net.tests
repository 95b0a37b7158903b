import ./net_file

const text = """
  place beer = 4
  place kegs
  step fill: 2 beer -> kegs
  step spill: 3 beer ->
  finish kegs = 2
  """

test "a route is replayed only if each step can fire in its turn" {
  net = net_file.parse(text)
  expect net.replay([]) == [4, 0]
  expect net.replay([0, 0]) == [0, 2]
  expect net.replay([0, 1]) is none
}

test "a deadlock is stuck, and isn't a finish" {
  net = net_file.parse(text)
  expect net.is_deadlock([1, 0])
  expect not net.is_deadlock([2, 1])
  expect not net.is_deadlock([0, 2])
}

test "a step's effects leave out a place that gets back what it gave" {
  net = net_file.parse("place a\nplace b\nplace c\nstep s: 3 c, b -> b, c, 2 a")
  expect net.steps[0].effects() == [Effect { place: 0, gain: 2 }, Effect { place: 2, gain: -2 }]
}

test "a step is idle just if it gives back what it takes, in any order" {
  inputs = List.filled_by(each(2, 32, 33, 100), place => Tokens { place, count: 1 + place % 3 })
  outputs = inputs.reversed()
  expect Step { name: "s", inputs, outputs }.is_idle()
  expect Step { name: "s", inputs: [], outputs: [] }.is_idle()

  other = each(
    copy outputs[1..],
    outputs + [Tokens { place: 100, count: 1 }],
    outputs[1..] + [Tokens { ..outputs[0], count: 4 }],
  )
  expect not Step { name: "s", inputs, outputs: other }.is_idle()
}
