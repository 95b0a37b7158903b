import ./net_file

test "a step that would block the others is put off, though it's listed first" {
  net = net_file.parse("""
    place tun = 1
    place ale = 1
    place stout = 1
    place mashing
    place done
    step keep: ale, tun ->
    step mash: stout, tun -> mashing
    step drain: mashing -> done, tun
    """)
  packed = PackedNet.new(net)
  var target = copy packed.start
  for step in [1, 2, 0] { expect packed.steps[step].fire(edit target) }

  tally = Tally.of(net) else panic("the net has a tally")
  expect rebuild(packed, tally, target) == [1, 2, 0]
  expect rebuild(packed, tally, packed.start) == []
}
