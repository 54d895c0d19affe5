// An average order is 100 m and 10 units.
const workload = Workload { line_length: 100_000, orders: 4, units: 40 }

// These aren't what the meters below show, so it's plain when one is used.
const speeds: List<Millimetres> = [250, 250, 400]

fn meter(
  metres: Int,
  elapsed: Duration,
  blocked: Duration,
  picks: Size,
  pick_time: Duration,
) -> Meter {
  var result = Meter {}
  result.add_stretch(Stretch { distance: metres * 1000, elapsed, blocked })
  for _ in 0..picks { result.add_pick(pick_time) }
  result
}

test "a pace is the time for an average order, leaving out time spent blocked" {
  expect measure([meter(50, 25s, 0s, 3, 4s), meter(50, 925s, 900s, 3, 4s)], speeds[..2], workload)
    == [90s, 90s]
}

test "a pace doesn't depend on how many picks there were in someone's part of the line" {
  expect measure([meter(10, 10s, 0s, 90, 4s), meter(90, 90s, 0s, 1, 4s)], speeds[..2], workload)
    == [140s, 140s]
}

test "someone with no picks gets the team's time for one, and with no walking, the plan's speed" {
  meters = [meter(10, 5s, 0s, 0, 0s), meter(10, 10s, 0s, 1, 2s), meter(0, 9s, 9s, 1, 6s)]
  expect measure(meters, speeds, workload) == [90s, 120s, 310s]
}

test propose_lineup {
  []                     => []
  [60s, 90s, 75s]        => [1, 2, 0]
  [60s, 90s, 60s, 90s]   => [1, 3, 0, 2]  // Those who tie stay in their order.
  [60s, none, 90s, none] => [1, 3, 2, 0]
}
