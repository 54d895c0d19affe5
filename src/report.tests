// Reads the reports of random shifts back, and works out each cell again without the report's own
// helpers. records.tests checks that a shift's records are true to what happened.
import random
import ./radio { Outage }
import ./random_plans { faulty_plan, order_of, silent_plan, timed_plan }
import ./shift { run }
import ./units { Span }

// A section's lines below its header, with a bar between cells. There are none if it's left out.
fn lines_under(report: Str, title: Str) -> List<Text> {
  text = report.split_text("\n\n").first_where(part => part.starts_with("{title}\n")) else return []
  text.lines()[2..].map(
    line => line.split_text("  ").map(cell => cell.trim()).filter(cell => cell != "").join("|")
  )
}

fn as_clock(micros: Int) -> Text {
  seconds = micros / 1_000_000
  "{seconds / 3600}:{(seconds % 3600 / 60).zero_pad(2)}:{(seconds % 60).zero_pad(2)}"
}

fn as_seconds(time: Duration) -> Text { "{time.ms() / 1000}.{time.ms() / 100 % 10} s" }

fn as_metres(millimetres: Int) -> Text {
  "{((F64(millimetres) / 100.0).round() / 10.0).to_fixed(1)} m"
}

// Drops the two extremes until only the middle is left.
fn middle(places: [Int]) -> Int {
  if places.size <= 2 {
    places.sum() / places.size
  } else {
    middle(places.sorted()[1..places.size - 1])
  }
}

data Delivery { order: Text, van: Van, finished_at: Duration }

fn deliveries(shift: Shift) -> List<Delivery> {
  var all = List<Delivery>()
  for cart, account in shift.network.desk.accounts {
    order = order_of(shift, cart)
    (some(van), some(finish)) = (order.van, account.finish) else continue
    all.push(Delivery { order: order.name, van: shift.plan.vans[van], finished_at: finish.at })
  }

  all
}

fn misses(shift: Shift) -> List<Delivery> {
  deliveries(shift).filter(one => one.finished_at > one.van.leaves)
}

fn check_orders(report: Str, shift: Shift) {
  var rows = List<Text>(), all_picked = 0, all_missing = 0, all_recount = 0
  for cart, account in shift.network.desk.accounts {
    finish = account.finish else panic("the shift is over")
    times = "{as_clock(shift.backlog.starts[cart].at.micros())}|{as_clock(finish.at.micros())}"
    picker = shift.plan.pickers[finish.picker].name
    picked = account.list.lines.sum(line => line.picked)
    missing = account.list.lines.sum(line => line.missing)
    recount = order_of(shift, cart).list.lines.sum(line => line.ordered) - picked - missing
    rows.push("{order_of(shift, cart).name}|{times}|{picker}|{picked}|{missing}|{recount}")
    all_picked += picked
    all_missing += missing
    all_recount += recount
  }

  expect lines_under(report, "Finished orders") == rows
  late = misses(shift).size
  on_time = deliveries(shift).size - late
  var van_totals = List<Text>()
  if shift.plan.vans.size > 0 {
    van_totals.push("For the vans: {on_time} on time, {late} late.")
  }

  noun = if rows.size == 1 { "order" } else { "orders" }
  expect report.cut_text("\n\n").0.lines().map(line => "{line}")
    == [
      "Finished {rows.size} {noun} in {as_clock(shift.network.now.micros())}.",
      "Units: {all_picked} picked, {all_missing} missing, {all_recount} to recount.",
    ]
      + van_totals
      + ["Messages: {shift.network.radio.sent} sent, {shift.network.radio.lost} lost."]
}

fn check_vans(report: Str, shift: Shift) {
  var rows = List<(Duration, Int, Text)>()
  for id, van in shift.plan.vans {
    finishes = deliveries(shift).filter(one => one.van == van).map(one => one.finished_at)
    late = finishes.count(at => at > van.leaves)
    var row = "{van.name}|{as_clock(van.leaves.micros())}|{finishes.size}|{late}"
    if finishes.max() is some(last) { row.add("|{as_clock(last.micros())}") }
    rows.push((van.leaves, id, row))
  }

  expect lines_under(report, "Vans") == rows.sorted().map(row => row.2)
  expect lines_under(report, "Late orders") == misses(shift).map(one => {
    by = as_clock(one.finished_at.micros() - one.van.leaves.micros() + 999_999)
    "{one.order}|{one.van.name}|{by}"
  })
}

fn check_follow_ups(report: Str, shift: Shift) {
  var rows = List<Text>()
  for cart, account in shift.network.desk.accounts {
    short = account.list.lines.filter(line => line.missing > 0 or line.recount > 0)
    for line in short.sorted_by(line => shift.plan.items[line.item].shelves[0].position) {
      item = shift.plan.items[line.item].name
      var row = "{order_of(shift, cart).name}|{item}|{line.missing}|{line.recount}"
      unlisted = (shift.carts[cart].contents.get(line.item) else 0) - line.picked
      if line.recount > 0 { row.add("|{unlisted}") }
      rows.push(row)
    }
  }

  expect lines_under(report, "Units to follow up") == rows
}

fn check_handovers(report: Str, shift: Shift) {
  names = shift.plan.pickers.map(picker => picker.name)
  expect lines_under(report, "Handovers") == shift.handovers.map(handover => {
    why = match handover.reason {
      :met => "met"
      :took_break => "left for a break"
      :battery_died => "dead battery"
      :no_radio => "no radio"
      :moved_up => "left for a parked cart ahead"
    }

    cart = "{order_of(shift, handover.cart).name}|{as_metres(handover.position)}"
    "{as_clock(handover.at.micros())}|{cart}|{names[handover.from]}|{names[handover.to]}|{why}"
  })
}

fn check_handover_points(report: Str, shift: Shift) {
  var rows = List<Text>()
  for from, giver in shift.plan.pickers {
    for to, taker in shift.plan.pickers {
      places = shift.handovers
        .filter(handover => handover.from == from and handover.to == to and handover.reason == :met)
        .map(handover => handover.position)
      (some(nearest), some(farthest)) = (places.min(), places.max()) else continue
      spread = [nearest, middle(places), farthest].map(as_metres).join("|")
      rows.push("{giver.name}|{taker.name}|{places.size}|{spread}")
    }
  }

  expect lines_under(report, "Handover points") == rows
}

fn check_timesheets(report: Str, shift: Shift) {
  columns = [Activity.working, :blocked, :walking, :handover, :radio, :away, :idle]
  var rows = List<Text>()
  for picker, worker in shift.workers {
    times = columns.map(activity => as_clock(worker.timesheet.time(activity).micros())).join("|")
    rows.push("{shift.plan.pickers[picker].name}|{times}")
  }

  expect lines_under(report, "Pickers' time") == rows
}

fn check_lineup(report: Str, shift: Shift, proposal: Proposal, rerun: Shift) {
  paces = proposal.paces else panic("the plan has orders")
  rows = proposal.lineup.map(
    picker => "{shift.plan.pickers[picker].name}|{as_seconds(paces[picker].time)}"
  )

  has_units = shift.plan.orders.any(order => not order.list.lines.is_empty())
  var guesses = List<Text>()
  for picker in proposal.lineup {
    (who, meter) = (shift.plan.pickers[picker].name, shift.network.handhelds[picker].meters[picker])
    if meter.distance == 0 {
      guesses.push("{who} never pushed a cart, so that pace is a guess.")
    } else if has_units and meter.picks == 0 {
      guesses.push("{who} never picked, so that pace is a guess.")
    }
  }

  lengths = [rerun, shift].map(one => as_clock(one.network.now.micros()))
  blocked = [rerun, shift].map(
    one => as_clock(one.workers.sum(worker => worker.timesheet.time(:blocked).micros()))
  )
  var late = List<Text>()
  if shift.plan.vans.size > 0 {
    late.push("Late orders: {misses(rerun).size} instead of {misses(shift).size}.")
  }

  expect lines_under(report, "Proposed lineup, from the start of the line")
    == rows
      + guesses
      + [
        "With that lineup the shift takes {lengths[0]} instead of {lengths[1]},",
        "and pickers are blocked for {blocked[0]} instead of {blocked[1]}.",
      ]
      + late
}

test "each cell of a report says what the shift recorded" (seed: u32) {
  shift = run(each(faulty_plan(seed), silent_plan(seed), timed_plan(seed)), seed)
  proposal = shift.proposal()
  rerun = run(shift.plan.with_lineup(proposal.lineup), seed)
  report = describe(shift, proposal, rerun, none)
  check_orders(report, shift)
  check_vans(report, shift)
  check_follow_ups(report, shift)
  check_handovers(report, shift)
  check_handover_points(report, shift)
  check_timesheets(report, shift)
  check_lineup(report, shift, proposal, rerun)
}

// The true pace comes from the plan alone, so it doesn't matter why a measured one might be off.
test "each pace in a report is the true one, or is called a guess" (seed: u32) {
  plan = each(faulty_plan(seed), timed_plan(seed))
  shift = run(plan, seed)
  report = describe(shift, shift.proposal(), none, none)
  lines = lines_under(report, "Proposed lineup, from the start of the line")
  units = plan.orders.sum(order => order.list.lines.sum(line => line.ordered))
  for picker in plan.pickers {
    alone = 1s * plan.line_length / picker.speed + picker.pick_time * units / plan.orders.size
    expect lines.has("{picker.name}|{as_seconds(alone + 50ms)}")
      or lines.has("{picker.name} never pushed a cart, so that pace is a guess.")
      or lines.has("{picker.name} never picked, so that pace is a guess.")
  }
}

// The outage begins at about the time that the shift would end. If a teammate can take over, that
// may be sooner. The longer one would take years to simulate.
test "how long an outage outlasts the shift changes nothing" (seed: u32) {
  var plan = timed_plan(seed), rng = random.stream(seed, 4)
  picker: PickerId? = if rng.chance(0.7) { rng.below(plan.pickers.size) } else { none }
  earliest = if picker is not none and plan.pickers.size > 1 { -300 } else { 1 }
  from = max(run(plan, seed).network.now + 100ms * rng.between(earliest, 50), 0s)
  plan.radio.outages.push(Outage { span: Span { from, until: 1_000_000h }, picker })
  long = run(plan, seed)

  plan.radio.outages[plan.radio.outages.size - 1].span.until =
    max(from, long.network.now) + 100ms * rng.between(1, 50)
  short = run(plan, seed)
  expect describe(short, short.proposal(), none, none)
    == describe(long, long.proposal(), none, none)
}
