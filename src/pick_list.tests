import ./random_plans { line_for }

fn three_lines() -> PickList {
  PickList([line_for(0, [9000], 1), line_for(1, [2000], 3), line_for(2, [5000], 2)])
}

fn counts(list: PickList) -> List<(Int, Int, Int)> {
  list.lines.map(line => (Int(line.picked), Int(line.missing), Int(line.recount)))
}

test "lines are picked in the order that a cart reaches them" {
  var list = three_lines(), items = List<ItemId>()
  while list.next_line() is some(line) {
    expect not list.is_complete()
    items.push(line.item)
    list.record(:picked)
  }

  expect items == [1, 1, 1, 2, 2, 0]
  expect list.is_complete()
}

test "lines at one place are picked as the order names them" {
  expect PickList([line_for(2, [5000], 1), line_for(1, [2000], 1), line_for(0, [2000], 1)])
      .next_line()?.item
    == 1
}

test "an empty shelf settles the rest of its line, and no other" {
  var list = three_lines()
  list.record(:picked)
  list.record(:shelf_empty)
  expect counts(list) == [(0, 0, 0), (1, 2, 0), (0, 0, 0)]
  expect list.lines.sum(line => line.open()) == 3
}

test "a recount covers the open units up to the cart, including the shelf where it stands" {
  var list = three_lines()
  list.record(:picked)
  list.flag_for_recount(5000)
  expect counts(list) == [(0, 0, 0), (1, 0, 2), (0, 0, 2)]
  expect list.next_line()?.item == 0
}

// Three units of item 0, which is at 1 m, 5 m and 9 m, and one of item 1, which is at 3 m.
fn spread_out() -> PickList {
  PickList([line_for(0, [1000, 5000, 9000], 3), line_for(1, [3000], 1)])
}

test "an empty shelf sends its line on to the next, and only the last makes units missing" {
  var list = spread_out(), places = List<Millimetres>()
  for outcome in [Outcome.picked, :shelf_empty, :picked, :shelf_empty, :picked, :shelf_empty] {
    expect list.lines[0].missing == 0
    places.push(list.next_line()?.position else panic("the list isn't complete"))
    list.record(outcome)
  }

  expect places == [1000, 1000, 3000, 5000, 9000, 9000]
  expect counts(list) == [(2, 1, 0), (1, 0, 0)] and list.next_line() is none
}

test "a recount spares an item's later shelves only if the list knows that the first was empty" {
  var list = spread_out()
  (is_known, recount) = each((true, 0), (false, 3))
  if is_known { list.record(:shelf_empty) }
  list.flag_for_recount(each(1000, 4999))
  expect list.lines[0].recount == recount
}

expect PickList([]).is_complete()
