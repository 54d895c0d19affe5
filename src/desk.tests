import ./random_plans { line_for }

const first_ask = Ask { picker: 0, cart: 0, position: 0, at: 1s }

// Its one order is for two units at 0 m, and one at 9 m.
fn new_desk() -> Desk {
  var desk = Desk()
  desk.open_account(PickList([line_for(0, [0], 2), line_for(1, [9000], 1)]))
  desk
}

fn Desk.answer(edit self, message: Message, now: Duration) -> Message? {
  @receive(message, now)?.message
}

fn Desk.grant_for(edit self, ask: Ask, now: Duration) -> Grant {
  some(:grant(grant)) = @answer(:ask(ask), now) else panic("the desk gave no grant")
  grant
}

fn with_picks(take grant: Grant, count: Int) -> Grant {
  for _ in 0..count { grant.list.record(:picked) }
  grant
}

test "a new order goes out whole, and again if the answer was lost" {
  var desk = new_desk()
  grant = desk.grant_for(first_ask, 1s)
  expect grant.lease == Lease { term: 1, until: 31s }
    and grant.list.lines.sum(line => line.open()) == 3
  expect desk.grant_for(first_ask, 50s) == Grant { ..grant, lease: Lease { term: 1, until: 80s } }
}

test "a cart goes to someone else only when its lease has run out, and then with a recount" {
  var desk = new_desk()
  grant = with_picks(desk.grant_for(first_ask, 1s), 1)
  expect desk.answer(:progress(grant), 10s) == :renewed(0, Lease { term: 1, until: 40s })

  ask = Ask { picker: 1, cart: 0, position: 4000, at: 20s }
  expect desk.answer(:ask(ask), 39.9s) is none
  recovered = desk.grant_for(ask, 40s)
  expect recovered.lease == Lease { term: 2, until: 70s }
  expect recovered.list.lines.map(line => [line.picked, line.recount]) == [[1, 1], [0, 0]]

  expect desk.answer(:progress(with_picks(grant, 2)), 41s) == :revoked(0, 1)
  expect desk.accounts[0].list == recovered.list
}

test "an ask that's older than a known handover gets nothing" {
  var desk = new_desk()
  grant = desk.grant_for(first_ask, 1s)
  _ = desk.answer(:progress(Grant { ..grant, ask: Ask { ..first_ask, picker: 2, at: 9s } }), 10s)
  expect desk.answer(:ask(Ask { ..first_ask, picker: 1, at: 5s }), 99s) is none
}

test "a late report doesn't undo a newer one" {
  var desk = new_desk()
  grant = desk.grant_for(first_ask, 1s)
  _ = desk.answer(:progress(with_picks(grant, 2)), 2s)
  _ = desk.answer(:progress(with_picks(grant, 1)), 3s)
  expect desk.accounts[0].list.lines.sum(line => line.open()) == 1
}

test "the desk hears that a shelf was empty, so a recovery before the next one flags nothing" {
  var desk = Desk()
  desk.open_account(PickList([line_for(0, [0, 9000], 2)]))
  first = desk.grant_for(first_ask, 1s)
  var moved_on = copy first
  moved_on.list.record(:shelf_empty)
  _ = desk.answer(:progress(moved_on), 2s)
  _ = desk.answer(:progress(first), 3s)
  recovered = desk.grant_for(Ask { picker: 1, cart: 0, position: 4000, at: 20s }, 40s)
  expect recovered.lease.term == 2 and recovered.list == moved_on.list
}

test "an order is closed once, when it's both complete and at packing" {
  var desk = new_desk()
  grant = desk.grant_for(first_ask, 1s)
  expect desk.answer(:at_packing(grant), 2s) is some(:renewed(_, _))
  complete = with_picks(grant, 3)
  expect desk.answer(:progress(complete), 3s) is some(:renewed(_, _))
  expect desk.answer(:at_packing(complete), 4s) == :closed(0)

  expect desk.answer(:at_packing(complete), 5s) == :closed(0)
  expect desk.answer(:ask(Ask { ..first_ask, picker: 1, at: 98s }), 99s) == :closed(0)
  expect desk.accounts[0].finish == Finish { picker: 0, at: 4s }
}
