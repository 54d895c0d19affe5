test "a cart enters only when the last one has made room" {
  var lane = Lane(1000)
  expect lane.enter() == 0
  expect lane.advance(0, 999) == 999
  expect lane.enter() is none
  expect lane.advance(0, 1) == 1
  expect lane.enter() == 1
}

test "a cart stops behind the one ahead, until that leaves" {
  var lane = Lane(1000)
  _ = lane.enter()
  _ = lane.advance(0, 5000)
  _ = lane.enter()
  expect lane.advance(1, 9000) == 4000
  expect lane.advance(1, 9000) == 0
  expect [6000, 5000, 4999, 4000, 3999].map(at => Int(lane.first_behind(at))) == [0, 0, 1, 1, 2]

  lane.leave(0)
  expect not lane.has(0)
  expect lane.advance(1, 9000) == 9000
  expect lane.position(1) == 13_000
}
