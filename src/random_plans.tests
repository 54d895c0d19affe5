// Random plans, for the tests that run whole shifts.
import random { Rng }
import ./pick_list { Line, PickList }
import ./plan { Item, Order, Picker, Plan, Shelf, Van }
import ./radio { Conditions, Outage }
import ./shift { Shift }
import ./units { Span }

pub type PlanKind = plain | faulty | silent | flickering | timed

pub fn plan_of(kind: PlanKind, seed: Int) -> Plan {
  match kind {
    :plain => random_plan(seed)
    :faulty => faulty_plan(seed)
    :silent => silent_plan(seed)
    :flickering => flickering_plan(seed)
    :timed => timed_plan(seed)
  }
}

// It has breaks, but no faults. The line is short and crowded, and shelves often share a place or
// are at its very ends.
pub fn random_plan(seed: Int) -> Plan {
  var rng = random.new(seed)
  items = List.filled_by(5, i => Item { name: "item {i}", shelves: random_shelves(edit rng) })
  pickers = List.filled_by(rng.between(1, 5), i => Picker {
    name: "picker {i}",
    speed: 10 * rng.between(30, 200),
    pick_time: 100ms * rng.between(1, 30),
    breaks: random_spans(edit rng),
  })

  Plan {
    line_length: 12_000,
    cart_length: 500 * rng.between(1, 5),
    handover_time: 1s * rng.below(3),
    orders: List.filled_by(rng.between(1, 8), i => random_order(edit rng, i, items)),
    radio: Conditions {},
    items,
    pickers,
  }
}

// Half of the items have one shelf. The others have less on each, so that they often run out.
fn random_shelves(edit rng: Rng) -> List<Shelf> {
  var positions = List.filled_by(7, i => 2000 * i)
  rng.shuffle(edit positions)
  (count, limited, most) = if rng.chance(0.5) { (1, 0.5, 7) } else { (rng.between(2, 4), 0.8, 3) }
  positions[..count].sorted().map(position => Shelf {
    position,
    stock: if rng.chance(limited) { rng.below(most + 1) } else { none },
  })
}

pub fn line_for(item: Size, places: List<Int>, ordered: Size) -> Line {
  Line(item, Frozen.of(places), ordered)
}

fn random_order(edit rng: Rng, number: Int, items: [Item]) -> Order {
  var lines = List<Line>()
  for id, item in items {
    if rng.chance(0.5) { lines.push(Line(id, item.places(), rng.between(1, 3))) }
  }

  Order { name: "order {number}", list: PickList(lines) }
}

fn random_spans(edit rng: Rng) -> List<Span> {
  spans = List.filled_by(rng.below(4), _ => {
    from = 100ms * rng.below(1500)
    Span { from, until: from + 100ms * rng.between(1, 600) }
  })

  spans.sorted_by(span => span.from)
}

// A `random_plan` with dead batteries and a bad radio.
pub fn faulty_plan(seed: Int) -> Plan {
  var plan = random_plan(seed), rng = random.stream(seed, 1)
  for edit picker in plan.pickers { picker.dead_batteries = random_spans(edit rng) }
  plan.radio = Conditions {
    loss: rng.below(80),
    repeats: rng.below(50),
    max_delay: [0s, 1s, 10s, 45s][rng.below(4)],
    outages: random_spans(edit rng).map(span => Outage {
      span,
      picker: if rng.chance(0.5) { rng.below(plan.pickers.size) } else { none },
    }),
  }

  plan
}

// A `faulty_plan` with outages that are long enough to outlast a lease and 30 s more. Each names a
// picker, and comes in two parts, which may overlap, touch or have a tick between them.
pub fn silent_plan(seed: Int) -> Plan {
  var plan = faulty_plan(seed), rng = random.stream(seed, 2)
  if rng.chance(0.5) { plan.radio = Conditions {} }
  for _ in 0..rng.between(1, 4) {
    picker = rng.below(plan.pickers.size)
    var from = 100ms * rng.between(1, 900)
    for _ in 0..2 {
      until = from + 100ms * rng.between(1, 900)
      plan.radio.outages.push(Outage { span: Span { from, until }, picker })
      from = until + 100ms * rng.between(-1, 1)
    }
  }

  plan
}

// A plan in which one picker has many outages of under 30 s. A message may get through in a gap.
pub fn flickering_plan(seed: Int) -> Plan {
  var rng = random.stream(seed, 5)
  var plan = if rng.chance(0.5) { random_plan(seed) } else { faulty_plan(seed) }
  picker = rng.below(plan.pickers.size)
  var from = 100ms * rng.below(300)
  for _ in 0..20 {
    until = from + 100ms * rng.between(1, 299)
    plan.radio.outages.push(Outage { span: Span { from, until }, picker })
    from = until + 100ms * rng.between(1, 12)
  }

  plan
}

// A `random_plan`, `faulty_plan` or `silent_plan` with orders that arrive during the shift, often
// together or after a lull, and vans that often leave together.
pub fn timed_plan(seed: Int) -> Plan {
  var rng = random.stream(seed, 3)
  var plan = [random_plan(seed), faulty_plan(seed), silent_plan(seed)][rng.below(3)]
  times = List.filled_by(4, _ => 100ms * rng.below(2000))
  for edit order in plan.orders {
    if rng.chance(0.7) { order.arrives = times[rng.below(4)] }
  }

  plan.vans = List.filled_by(rng.below(4), i => Van { name: "van {i}", leaves: 60s * rng.below(5) })
  for edit order in plan.orders {
    if not plan.vans.is_empty() and rng.chance(0.7) { order.van = rng.below(plan.vans.size) }
  }

  if rng.chance(0.5) { plan.start_orders = :by_urgency }

  plan
}

pub fn order_of(shift: Shift, cart: Size) -> Order {
  shift.plan.orders[shift.backlog.starts[cart].order]
}

pub fn is_named_by_outage(plan: Plan, picker: Size, time: Duration) -> Bool {
  plan.radio.outages.any(
    outage => outage.picker == picker and outage.span.from <= time < outage.span.until
  )
}
