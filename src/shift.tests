import ./backlog { Start }
import ./pace { Pace }
import ./pick_list { Line, PickList }
import ./plan { Item, Order, Picker, Shelf }
import ./radio { Conditions, Outage }
import ./units { Span }

// A 100 m line with a shelf every 10 m. Each order wants a unit from every shelf, and each picker
// takes as long to pick one as to walk a metre.
fn even_plan(speeds: [Millimetres], order_count: Size) -> Plan {
  items = List.filled_by(10, i => Item {
    name: "item {i}",
    shelves: [Shelf { position: 5000 + 10_000 * i }],
  })

  list = PickList(List.filled_by(10, i => Line(i, items[i].places(), 1)))
  Plan {
    line_length: 100_000,
    cart_length: 1000,
    handover_time: 0s,
    pickers: speeds.map(speed => Picker {
      name: "picker {speed}",
      speed,
      pick_time: 1s * 1000 / speed,
    }),
    orders: List.filled_by(order_count, i => Order { name: "order {i}", list }),
    radio: Conditions {},
    items,
  }
}

fn Shift.time(self, picker: PickerId, activity: Activity) -> Duration {
  @workers[picker].timesheet.time(activity)
}

test "a lone picker walks each order to packing, and walks back" {
  shift = run(even_plan([1000], 2), 1)
  expect shift.time(0, :working) == 2 * 110s
  expect shift.time(0, :walking) == 50s - tick_length  // The last step is part of taking the cart.
  expect shift.handovers.is_empty()
  expect shift.carts.all(cart => cart.contents.values() == List.filled(10, Size(1)))
}

// Bartholdi and Eisenstein's result: each picker's share of the line settles to their share of the
// team's speed. Here those are 1/7, 2/7 and 4/7.
test "from slowest to fastest, the handover points settle by themselves" {
  shift = run(even_plan([500, 1000, 2000], 24), 1)
  settled = shift.handovers.filter(handover => 16 <= handover.cart < 20)
  expect settled.size == 8
  for handover in settled {
    expect handover.to == handover.from + 1
    expect (handover.position - [14_286, 42_857][handover.from]).abs() < 1500
  }
}

test "a fast picker behind a slow one is blocked, and the shift takes longer" {
  good = run(even_plan([500, 2000], 10), 1)
  bad = run(even_plan([2000, 500], 10), 1)
  expect good.time(0, :blocked) < 5s and good.time(1, :blocked) == 0s
  expect bad.time(0, :blocked) > 100s and bad.time(1, :blocked) == 0s
  expect bad.network.now > good.network.now
}

test "when a shelf runs out, the later orders are the ones that go short" {
  var plan = even_plan([500, 1000], 3)
  plan.items[4].shelves[0].stock = 2
  shift = run(plan, 1)
  lines = shift.network.desk.accounts.map(account => account.list.lines[4])
  expect lines.map(line => [line.picked, line.missing]) == [[1, 0], [1, 0], [0, 1]]
}

// The second break falls due while the first, which had to wait, is still going on.
test "a break waits for the unit in hand, and then lasts its full length" {
  var plan = even_plan([1000], 1)
  plan.pickers[0].breaks = [Span { from: 5.5s, until: 65.5s }, Span { from: 65.6s, until: 74.6s }]
  var shift = Shift(plan, 1)
  while shift.workers[0].task is not :absent(_) { shift.tick() }
  expect shift.carts[0].contents.get(0) == 1 and shift.lane.position(0) == 5000

  finished = run(plan, 1)
  expect finished.time(0, :away) == 69s and finished.time(0, :working) == 110s
  expect finished.handovers.is_empty()
}

test "the others finish the orders while any one picker is on a long break" {
  var plan = even_plan([500, 1000, 2000], each(3, 6))
  absent: PickerId = each(0, 1, 2)
  plan.pickers[absent].breaks = [Span { from: each(0s, 0.3s, 20s, 45s), until: 10h }]
  shift = run(plan, 1)
  expect shift.network.now < 1h
  expect shift.network.desk.accounts.all(
    account => account.list.lines.all(line => line.picked == 1)
  )
}

test "a picker who's held up by a parked cart moves up to it" {
  var plan = even_plan([500, 1000], 2)
  plan.pickers[1].breaks = [Span { from: 30s, until: 10h }]
  shift = run(plan, 1)
  expect shift.handovers.size == 1
  expect shift.handovers[0] is Handover { cart: 0, from: 1, to: 0, reason: :took_break, .. }
  expect shift.network.desk.accounts.all(account => account.finish?.picker == 0)
}

fn recounts(shift: Shift, cart: CartId) -> List<Int> {
  shift.network.desk.accounts[cart].list.lines.map(line => Int(line.recount))
}

test "a dead battery between shelves costs a lease's wait, and no recount" {
  var plan = even_plan([500, 1000], 1)
  plan.pickers[1].dead_batteries = [Span { from: 22s, until: 10h }]
  shift = run(plan, 1)
  expect shift.handovers[0] is Handover { from: 1, to: 0, reason: :battery_died, .. }
  expect 5s < shift.time(0, :radio) < 31s
  expect recounts(shift, 0).sum() == 0
}

test "picks that only a dead handheld knew of are flagged, and not picked again" {
  var plan = even_plan([1000], 1)
  plan.radio.outages = [Outage { span: Span { from: 10s, until: 40s } }]
  plan.pickers[0].dead_batteries = [Span { from: 33s, until: 93s }]
  shift = run(plan, 1)
  expect recounts(shift, 0) == [0, 1, 1, 0, 0, 0, 0, 0, 0, 0]
  expect shift.carts[0].contents.values() == List.filled(10, Size(1))
  expect shift.time(0, :away) == 60s
}

// The one unit at 5 m is picked just after 6 s, and that shelf is found empty a second later.
test "units that a dead handheld may have picked are flagged, and not picked at the next shelf" {
  var plan = even_plan([1000], 1)
  plan.items[0].shelves = [Shelf { position: 5000, stock: 1 }, Shelf { position: 50_000 }]
  plan.orders[0].list = PickList([Line(0, plan.items[0].places(), 3)])
  (silent_from, picked, recount, in_cart) = each((4s, 0, 3, 1), (7s, 1, 2, 1), (9s, 3, 0, 3))
  plan.radio.outages = [Outage { span: Span { from: silent_from, until: 40s } }]
  plan.pickers[0].dead_batteries = [Span { from: 20s, until: 80s }]
  shift = run(plan, 1)
  line = shift.network.desk.accounts[0].list.lines[0]
  expect line.picked == picked and line.recount == recount
  expect shift.carts[0].contents.get(0) == in_cart
}

test "an order is finished even if the battery dies as it's handed in" {
  var plan = even_plan([1000], 1)
  from = 110s + tick_length * each(0..8)
  plan.pickers[0].dead_batteries = [Span { from, until: from + 5s }]
  shift = run(plan, 1)
  expect shift.network.desk.accounts[0].finish is not none
  expect recounts(shift, 0).sum() == 0
}

// The cart reaches packing at about the time that the outage begins.
test "no order is finished while the radio is out for everyone" {
  var plan = even_plan([1000], 1)
  span = Span { from: 1s * each(110..130), until: 700s }
  plan.radio = Conditions { max_delay: 10s, outages: [Outage { span }] }
  finish = run(plan, 1).network.desk.accounts[0].finish else panic("the shift is over")
  expect not (span.from < finish.at < span.until)
}

// A lone picker's first ask goes unheard, so their wait begins with the second tick.
fn plan_with_outage(until: Duration) -> Plan {
  var plan = even_plan([1000], 1)
  plan.radio.outages = [Outage { span: Span { from: 0s, until }, picker: 0 }]
  plan
}

fn Shift.run_until(edit self, time: Duration) {
  while @network.now < time { @tick() }
}

test "a picker leaves after 30 s of waiting in their own outage, and not a tick sooner" {
  (last_silent_tick, has_left) = each((30s, false), (30.1s, true))
  var shift = Shift(plan_with_outage(last_silent_tick + tick_length), 1)
  shift.run_until(30.1s)
  expect shift.time(0, :radio) == 30s
  expect shift.is_parked(0) == has_left
}

// The outage for everyone keeps the wait going, and doesn't count.
test "the 30 s run on through outages that touch or overlap, and pause in a gap" {
  var plan = plan_with_outage(20s)
  (from, leaves_at) = each((10s, 30.1s), (20s, 30.1s), (20.1s, 30.2s), (30s, 40.1s))
  plan.radio.outages += [
    Outage { span: Span { from, until: 45s }, picker: 0 },
    Outage { span: Span { from: 0s, until: 60s } },
  ]
  var shift = Shift(plan, 1)
  shift.run_until(leaves_at - tick_length)
  expect not shift.is_parked(0)
  shift.tick()
  expect shift.is_parked(0)
}

test "a picker who's waiting for a receipt leaves too, and a teammate hands the order in" {
  var plan = even_plan([1000, 1000], 1)
  plan.radio.outages = [Outage { span: Span { from: 108s, until: 10h }, picker: 1 }]
  shift = run(plan, 1)
  expect shift.handovers is [Handover { position: 100_000, from: 1, to: 0, reason: :no_radio, .. }]
  expect shift.network.now < 200s and recounts(shift, 0).sum() == 0
}

// The outage lasts until 100 s, and the picker leaves at 30.1 s.
test "a break or a dead battery counts as Away while off the line, and all have to be over" {
  var plan = plan_with_outage(100s)
  (from, back_at) = each((40s, 100s), (90s, 110.1s))
  spans: List<Span> = [Span { from, until: from + 20s }]
  if each(true, false) {
    plan.pickers[0].breaks = spans
  } else {
    plan.pickers[0].dead_batteries = spans
  }

  var shift = Shift(plan, 1)
  shift.run_until(back_at - tick_length)
  expect shift.time(0, :away) == 20s and shift.time(0, :walking) == 0s
  expect shift.time(0, :radio) == back_at - 20s - 2 * tick_length
  shift.tick()
  expect shift.workers[0].position == 99_800
}

test "a break that an outage put off begins as its picker leaves" {
  var plan = plan_with_outage(100s)
  plan.pickers[0].breaks = [Span { from: 10s, until: 30s }]
  var shift = Shift(plan, 1)
  shift.run_until(50.1s)
  expect shift.time(0, :radio) == 30s and shift.time(0, :away) == 20s
}

test "a picker who's off the line keeps their list, and carries on with no recount" {
  var plan = even_plan([1000], 1)
  plan.radio.outages = [Outage { span: Span { from: 10s, until: 200s }, picker: 0 }]
  shift = run(plan, 1)
  expect shift.time(0, :walking) > 0s and shift.handovers.is_empty()
  expect shift.network.desk.accounts[0].list.lines.all(line => line.picked == 1)
}

test "in a team of five, one picker's outage costs about as much as their dead battery" {
  var silent = even_plan([600, 800, 1000, 1200, 1400], 100), dead = copy silent
  absent: PickerId = each(0..5)
  silent.radio.outages = [Outage { span: Span { from: 100s, until: 1900s }, picker: absent }]
  dead.pickers[absent].dead_batteries = [Span { from: 100s, until: 1900s }]
  finished = [silent, dead].map(plan => {
    var shift = Shift(plan, 1)
    shift.run_until(1900s)
    shift.lane.front
  })

  expect finished[1] > 40 and finished[0] >= finished[1] - 3  // Leaving takes up to a minute.
}

test "a fast picker who was stuck behind a slow one is measured at their true pace" {
  shift = run(even_plan([2000, 500, 1000], 9), 1)
  expect shift.time(0, :blocked) > 100s
  expect shift.proposal() == Proposal {
    lineup: [1, 2, 0],
    paces: [Pace { time: 55s }, Pace { time: 220s }, Pace { time: 110s }],
  }
}

test "finding a shelf empty is a timed pick, so it leaves no pace to guess" {
  var plan = even_plan([1000], 1)
  for edit item in plan.items { item.shelves[0].stock = 0 }
  expect run(plan, 1).proposal() == Proposal { lineup: [0], paces: [Pace { time: 110s }] }
}

test "it takes no picks to measure a pace if the plan orders no units" {
  var plan = even_plan([500, 1000], 3)
  for edit order in plan.orders { order.list = PickList([]) }
  expect run(plan, 1).proposal()
    == Proposal { lineup: [0, 1], paces: [Pace { time: 200s }, Pace { time: 100s }] }
}

test "the pace of someone who never pushed a cart is a guess, even with no units ordered" {
  var plan = even_plan([1000, 500], 1)
  plan.orders[0].list = PickList([])
  expect run(plan, 1).proposal() == Proposal {
    lineup: [1, 0],
    paces: [Pace { time: 100s, guess: :never_pushed }, Pace { time: 200s }],
  }
}

test "an order starts as it arrives, and one that's listed later doesn't wait for it" {
  var plan = even_plan([1000], 2)
  plan.orders[0].arrives = 500s
  expect run(plan, 1).backlog.starts == [Start { order: 1, at: 0.1s }, Start { order: 0, at: 500s }]
}

test "of those who wait at the start, the last in the lineup goes, and the others stay idle" {
  var plan = even_plan([500, 1000, 2000], 20)
  for i, edit order in plan.orders { order.arrives = 100s * (i + 1) }
  var shift = Shift(plan, 1)
  shift.run_until(1999.9s)
  expect shift.lane.front == 19 and shift.handovers.is_empty()
  expect shift.time(0, :idle) == 1999.9s and shift.time(1, :idle) == 1999.9s
}

// Picker 3 parks the first cart by the start. All go for it, and picker 1 gets it, so it's their
// push that makes room, after picker 2's turn and before picker 0's.
test "the last in the lineup goes first, whoever makes the room, with or without arrivals" {
  var plan = even_plan([500, 2000, 500, 1000], 2)
  plan.cart_length = 4000
  plan.orders[1].arrives = each(1s, 0s)
  plan.pickers[3].breaks = [Span { from: 2s, until: 10h }]
  var shift = Shift(plan, 1)
  while shift.carts.size < 2 { shift.tick() }
  expect shift.pusher(0) == 1 and shift.pusher(1) == 2
}

// The first cart is in the way for over 50 s.
test "with no room at the start, a picker is idle until an order arrives, and then blocked" {
  var plan = even_plan([1000, 1000], 2)
  plan.cart_length = 50_000
  plan.orders[1].arrives = 20.1s
  var shift = Shift(plan, 1)
  shift.run_until(30s)
  expect shift.time(0, :idle) == 20s and shift.time(0, :blocked) == 10s
}

test "a picker who's waiting for an order takes their break, and keeps their pace" {
  var plan = even_plan([1000], 1)
  plan.orders[0].arrives = 300s
  plan.pickers[0].breaks = [Span { from: 10s, until: 70s }]
  shift = run(plan, 1)
  expect shift.time(0, :away) == 60s and shift.time(0, :walking) == 50s - tick_length
  expect shift.backlog.starts[0].at == 300s and shift.proposal().paces == [Pace { time: 110s }]
}

expect run(even_plan([1000], 0), 1).network.now == 0s
