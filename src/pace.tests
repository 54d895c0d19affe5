// An average order is 100 m and 10 units.
const workload = Workload { line_length: 100_000, orders: 4, units: 40 }

// Their speed in the plan isn't what any meter below shows, so it's plain when that's used.
fn member(
  metres: Int,
  elapsed: Duration,
  blocked: Duration,
  picks: Size,
  pick_time: Duration,
  speed: Millimetres = 250,
) -> Member {
  var meter = Meter {}
  meter.add_stretch(Stretch { distance: metres * 1000, elapsed, blocked })
  for _ in 0..picks { meter.add_pick(pick_time) }
  Member { meter, speed }
}

fn times(team: [Member]) -> List<Duration> { measure(team, workload).map(pace => pace.time) }

test "a pace is the time for an average order, leaving out time spent blocked" {
  expect times([member(50, 25s, 0s, 3, 4s), member(50, 925s, 900s, 3, 4s)]) == [90s, 90s]
}

test "a pace doesn't depend on how many picks there were in someone's part of the line" {
  expect times([member(10, 10s, 0s, 90, 4s), member(90, 90s, 0s, 1, 4s)]) == [140s, 140s]
}

test "someone with no picks gets the team's time for one, and with no walking, the plan's speed" {
  team = [
    member(10, 5s, 0s, 0, 0s),
    member(10, 10s, 0s, 1, 2s),
    member(0, 9s, 9s, 1, 6s, speed: 400),
  ]
  expect times(team) == [90s, 120s, 310s]
}

fn lineup_by(times: [Duration]) -> List<PickerId> {
  slowest_first(times.map(time => Pace { time }))
}

test lineup_by {
  []                   => []
  [60s, 90s, 75s]      => [1, 2, 0]
  [60s, 90s, 60s, 90s] => [1, 3, 0, 2]  // Those who tie stay in their order.
}

test "with no orders, nobody has a pace, and everyone keeps their place" {
  team = [member(10, 5s, 0s, 1, 2s), member(10, 20s, 0s, 1, 2s), member(0, 0s, 0s, 0, 0s)]
  expect propose(team, Workload { ..workload, orders: 0, units: 0 })
    == Proposal { lineup: [0, 1, 2], paces: none }
}
