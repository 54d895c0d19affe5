fn three_lines() -> PickList {
  PickList([Line(0, 9000, 1), Line(1, 2000, 3), Line(2, 5000, 2)])
}

fn counts(list: PickList) -> List<(Int, Int, Int)> {
  list.lines.map(line => (Int(line.picked), Int(line.missing), Int(line.recount)))
}

test "lines are picked in the order that a cart reaches them" {
  var list = three_lines(), shelves = List<ShelfId>()
  while list.next_line() is some(line) {
    expect not list.is_complete()
    shelves.push(line.shelf)
    list.record(:picked)
  }

  expect shelves == [1, 1, 1, 2, 2, 0]
  expect list.is_complete()
}

test "lines at one place are picked as the order names them" {
  expect PickList([Line(2, 5000, 1), Line(1, 2000, 1), Line(0, 2000, 1)]).next_line()?.shelf == 1
}

test "an empty shelf settles the rest of its line, and no other" {
  var list = three_lines()
  list.record(:picked)
  list.record(:shelf_empty)
  expect counts(list) == [(0, 0, 0), (1, 2, 0), (0, 0, 0)]
  expect list.open() == 3
}

test "a recount covers the open units up to the cart, including the shelf where it stands" {
  var list = three_lines()
  list.record(:picked)
  list.flag_for_recount(5000)
  expect counts(list) == [(0, 0, 0), (1, 0, 2), (0, 0, 2)]
  expect list.next_line()?.shelf == 0
}

expect PickList([]).is_complete()
