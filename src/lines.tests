import ./model
import ./net_file

fn ceilings_of(net: Net) -> List<Count?>? {
  tally = try Tally.of(net)
  ceilings(net, tally, find(net, tally))
}

test "equipment that's given back stays at its start, and a product grows with the batches" {
  net = net_file.parse("""
    place orders = 7
    place tun = 1
    place mashing
    place kegs
    place rain
    step mash: 2 orders, tun -> mashing
    step keg: mashing -> 20 kegs, tun
    step fall: -> rain
    """)
  expect ceilings_of(net) == [7, 1, 3, 60, none]
}

test "a ceiling that's too large for a count isn't known" {
  most = Int.max_value()
  net = net_file.parse("place a = {most}\nplace b = {each(0, 1)}\nstep s: a -> {each(2, most)} b")
  expect ceilings_of(net) == [most, none]
}

test "a step that two lines feed isn't taken for part of either" {
  places = "place a = 1\nplace b = 1\nplace both\nplace out\n"
  net = net_file.parse("{places}step s: a -> both\nstep t: b -> both\nstep u: both -> out")
  expect ceilings_of(net) == [1, 1, 2, none]
}

fn check_ceilings(net: Net) {
  limits = ceilings_of(net) else return
  for state in model.reachable(net, 100) {
    for place, count in state.counts { expect count <= (limits[place] else count) }
  }
}

test "no count goes above its ceiling" (seed: u64) {
  check_ceilings(model.random_net(seed))
  check_ceilings(model.random_plant(seed))
}

test "that holds for many small nets" {
  for seed in 0..1000 { check_ceilings(model.random_net(u64(seed))) }
}
