// Why a verdict on the widened net is a verdict on the planner's own.
part of widen

// A search of the net as it stands ends at an overflow.
spec fn meets_full_lane(net: Net, max_states: Int?, finds_jams: Bool) -> Bool {
  require net.is_valid()

  is_overflow(analysis.analyze(net, max_states, finds_jams))
}

spec fn is_overflow(finding: Finding) -> Bool {
  finding is :no_verdict(stop) and stop.cause is :overflow(_, _)
}

spec fn differ_only_in_room(a: Net, b: Net) -> Bool {
  a.steps == b.steps
    and a.finishes == b.finishes
    and a.places.size == b.places.size
    and every i, place in a.places {
      place.name == b.places[i].name and place.start == b.places[i].start
    }
}

proof fn room_changes_no_route(a: Net, b: Net, route: [Int]) {
  require differ_only_in_room(a, b)
  claim runs.is_run(a, route) == runs.is_run(b, route)
  claim runs.is_stuck(a, route) == runs.is_stuck(b, route)
  claim runs.is_finish(a, route) == runs.is_finish(b, route)
  claim every place: Int {
    runs.count_after(a, route, place) == runs.count_after(b, route, place)
  }

  if route.size > 0 { room_changes_no_route(a, b, route[..route.size - 1]) }
}

proof fn room_changes_no_verdict(a: Net, b: Net) {
  require differ_only_in_room(a, b)
  claim runs.has_no_deadlock(a) == runs.has_no_deadlock(b)
  claim runs.has_no_jam(a) == runs.has_no_jam(b)

  prove every route: Walk {
    runs.ends_in_deadlock(a, route.steps) == runs.ends_in_deadlock(b, route.steps)
      and runs.ends_in_jam(a, route.steps) == runs.ends_in_jam(b, route.steps)
  } by {
    room_changes_no_route(a, b, route.steps)
    prove every rest: Walk {
      runs.is_run(a, route.steps + rest.steps) == runs.is_run(b, route.steps + rest.steps)
        and runs.is_finish(a, route.steps + rest.steps)
          == runs.is_finish(b, route.steps + rest.steps)
    } by {
      room_changes_no_route(a, b, route.steps + rest.steps)
    }
  }
}
