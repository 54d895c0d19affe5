import ./messages { Lease }
import ./pace { Pace }
import ./pick_list { PickList }
import ./random_plans { line_for }

const setup = Setup {
  speeds: [1000, 500],
  workload: Workload { line_length: 9000, orders: 1, units: 1 },
}

// Picker 0 scanned cart 7 at 1s, and is responsible until 31s. It needs one unit, from 4 m.
fn responsible_handheld() -> Handheld {
  var handheld = Handheld(0, setup)
  handheld.scan(7, 0)
  _ = handheld.tick(1s)
  _ = handheld.receive(:grant(first_grant()), 1s)
  handheld
}

fn first_grant() -> Grant {
  Grant {
    ask: Ask { picker: 0, cart: 7, position: 0, at: 1s },
    lease: Lease { term: 1, until: 31s },
    list: PickList([line_for(3, [4000], 1)]),
  }
}

const teammates_ask = Ask { picker: 1, cart: 7, position: 0, at: 5s }

test "a scan asks everyone for the list, once a second" {
  var handheld = Handheld(0, setup)
  handheld.scan(7, 0)
  message = Message.ask(first_grant().ask)
  asks: List<Envelope> = [Envelope { to: :desk, message }, Envelope { to: :handheld(1), message }]
  expect handheld.tick(1s) == asks
  expect handheld.tick(1.9s).is_empty()
  expect handheld.tick(2s) == asks
  expect handheld.instruction(2s) == :wait
}

test "the screen leads a picker to each shelf, and then to packing" {
  var handheld = responsible_handheld()
  expect handheld.instruction(2s) == :push_to(4000)
  handheld.record_move(Stretch { distance: 4000, elapsed: 1s, blocked: 0s })
  expect handheld.instruction(3s) == :pick(ShelfId { item: 3, index: 0 })
  handheld.record_pick(:picked, 1s)
  expect handheld.instruction(4s) == :push_to(9000)
  handheld.record_move(Stretch { distance: 5000, elapsed: 1s, blocked: 0s })
  expect handheld.instruction(5s) == :wait
  expect handheld.tick(5s)[0].message is :at_packing(grant) and grant.list.is_complete()
  _ = handheld.receive(:closed(7), 6s)
  expect handheld.instruction(6s) == :drop_off
}

test "work stops when the lease runs out, and only a renewal of its own term restarts it" {
  var handheld = responsible_handheld()
  expect handheld.instruction(31s) == :wait
  _ = handheld.receive(:renewed(7, Lease { term: 2, until: 70s }), 40s)
  expect handheld.instruction(40s) == :wait
  _ = handheld.receive(:renewed(7, Lease { term: 1, until: 70s }), 40s)
  _ = handheld.receive(:renewed(7, Lease { term: 1, until: 35s }), 40s)
  expect handheld.instruction(40s) == :push_to(4000)
}

test "a list is passed on once, and that answer is repeated on request" {
  var handheld = responsible_handheld()
  handheld.let_go()
  expect handheld.is_responsible(7, 5s)

  answer = Envelope {
    to: :handheld(1),
    message: :grant(Grant { ..first_grant(), ask: teammates_ask }),
  }

  expect handheld.receive(:ask(teammates_ask), 5s) == answer
  expect not handheld.is_responsible(7, 5s)
  expect handheld.receive(:ask(teammates_ask), 6s) == answer
  expect handheld.receive(:ask(Ask { ..teammates_ask, at: 7s }), 7s) is none
}

test "a list isn't passed while its cart is in hand, to an old ask, or without a lease" {
  var handheld = responsible_handheld()
  expect handheld.receive(:ask(teammates_ask), 5s) is none
  handheld.let_go()
  expect handheld.receive(:ask(Ask { ..teammates_ask, at: 0.5s }), 5s) is none
  expect handheld.receive(:ask(teammates_ask), 31s) is none
}

test "a late copy of a grant isn't taken, even by a picker who wants that cart again" {
  var handheld = responsible_handheld()
  handheld.let_go()
  _ = handheld.receive(:ask(teammates_ask), 5s)
  handheld.scan(7, 0)
  _ = handheld.tick(9s)
  _ = handheld.receive(:grant(first_grant()), 10s)
  expect not handheld.is_responsible(7, 10s)
}

test "a revoked list is dropped and asked for again" {
  var handheld = responsible_handheld()
  _ = handheld.receive(:revoked(7, 0), 40s)
  expect handheld.held.has(7)
  _ = handheld.receive(:revoked(7, 1), 40s)
  expect handheld.tick(40s)[0].message == :ask(Ask { ..first_grant().ask, at: 40s })
}

test "a proposal uses the newest reading of a teammate, whichever arrives last" {
  var handheld = responsible_handheld()
  handheld.record_move(Stretch { distance: 4000, elapsed: 60s, blocked: 56s })
  _ = handheld.receive(:reading(1, Meter { distance: 2000, pushing_time: 4s }), 5s)
  _ = handheld.receive(:reading(1, Meter { distance: 1000, pushing_time: 0.5s }), 6s)
  expect handheld.proposal() == Proposal {
    lineup: [1, 0],
    paces: [Pace { time: 9s, guess: :never_picked }, Pace { time: 18s, guess: :never_picked }],
  }
}

test "nothing that comes by radio replaces a handheld's own timings" {
  var handheld = responsible_handheld()
  _ = handheld.receive(:reading(0, Meter { distance: 2000, pushing_time: 4s }), 5s)
  expect handheld.meters[0] == Meter {}
}
