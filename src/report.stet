// Writes up a finished shift for the manager.
import unicode { Align, format_table }
import ./lateness { late_orders }
import ./pace { Guess, Proposal }
import ./pick_list { Line }
import ./plan { Van }
import ./shift { Reason, Shift }
import ./timesheet { Activity }
import ./units { CartId, Millimetres, PickerId }

// `trial` is the same shift run with the proposed lineup, if that's a different one.
// `urgent_trial` is that lineup's shift by urgency, if the plan has vans and doesn't go by that.
pub fn describe(shift: Shift, proposal: Proposal, trial: Shift?, urgent_trial: Shift?) -> Text {
  sections = [
    summary(shift),
    section("Vans", vans(shift), [:left, :right, :right, :right, :right]),
    section("Late orders", missed_vans(shift), [:left, :left, :right]),
    section("Finished orders", orders(shift), [
      :left,
      :right,
      :right,
      :left,
      :right,
      :right,
      :right,
    ]),
    section("Units to follow up", follow_ups(shift), [:left, :left, :right, :right, :right]),
    section("Handovers", handovers(shift), [:right, :left, :right]),
    section("Handover points", handover_points(shift), [
      :left,
      :left,
      :right,
      :right,
      :right,
      :right,
    ]),
    section("Pickers' time", timesheets(shift), [Align.left] + Activity.all.map(_ => Align.right)),
    section("Proposed lineup, from the start of the line", lineup(shift, proposal), [:left, :right])
      + guesses(shift, proposal)
      + verdict(shift, trial)
      + urgency_verdict(urgent_trial),
  ]

  sections.filter(text => not text.is_empty()).join("\n")
}

// The first row is the header.
type Rows = List<List<Text>>

fn section(title: Str, rows: Rows, alignments: [Align]) -> Text {
  if rows.size == 1 { "" } else { "{title}\n{format_table(rows, alignments)}" }
}

// Rounds down to a second.
fn clock(time: Duration) -> Text {
  seconds = time.seconds()
  "{seconds / 3600}:{(seconds / 60 % 60).zero_pad(2)}:{(seconds % 60).zero_pad(2)}"
}

fn metres(length: Millimetres) -> Text {
  tenths = (length + 50) / 100
  "{tenths / 10}.{tenths % 10} m"
}

fn name(shift: Shift, picker: PickerId) -> Text { shift.plan.pickers[picker].name }

fn final_lines(shift: Shift, cart: CartId) -> [Line] {
  shift.network.desk.accounts[cart].list.lines
}

fn summary(shift: Shift) -> Text {
  lines = shift.network.desk.accounts.flat_map(account => account.list.lines)
  picked = lines.sum(line => line.picked)
  missing = lines.sum(line => line.missing)
  recount = lines.sum(line => line.recount)
  radio = shift.network.radio
  """
    Finished {shift.plan.orders.size.with_noun("order", "orders")} in {clock(shift.network.now)}.
    Units: {picked} picked, {missing} missing, {recount} to recount.
    {van_totals(shift)}Messages: {radio.sent} sent, {radio.lost} lost.

    """
}

fn van_totals(shift: Shift) -> Text {
  if shift.plan.vans.is_empty() { return "" }
  late = late_orders(shift).size
  on_time = shift.plan.orders.count(order => order.van is not none) - late
  "For the vans: {on_time} on time, {late} late.\n"
}

data Load { van: Van, orders: Size = 0, late: Size = 0, last_finished: Duration = 0s }

fn vans(shift: Shift) -> Rows {
  var loads = shift.plan.vans.map(van => Load { van })
  for cart in 0..shift.carts.size {
    van = shift.order_in(cart).van else continue
    edit load = loads[van]
    load.orders += 1
    load.last_finished = max(load.last_finished, shift.finish_of(cart).at)
  }

  for late in late_orders(shift) { loads[late.van].late += 1 }

  var rows: Rows = [["Van", "Leaves", "Orders", "Late", "Last finished"]]
  for load in loads.sorted_by(load => load.van.leaves) {
    last_finished = if load.orders == 0 { "" } else { clock(load.last_finished) }
    rows.push([
      load.van.name,
      clock(load.van.leaves),
      "{load.orders}",
      "{load.late}",
      last_finished,
    ])
  }

  rows
}

fn missed_vans(shift: Shift) -> Rows {
  var rows: Rows = [["Order", "Van", "Late by"]]
  for late in late_orders(shift) {
    van = shift.plan.vans[late.van]
    rows.push([shift.order_in(late.cart).name, van.name, clock(late.by.round_up(1s))])
  }

  rows
}

fn orders(shift: Shift) -> Rows {
  var rows: Rows = [["Order", "Started", "Finished", "By", "Picked", "Missing", "Recount"]]
  for cart, start in shift.backlog.starts {
    finish = shift.finish_of(cart)
    lines = final_lines(shift, cart)
    rows.push([
      shift.order_in(cart).name,
      clock(start.at),
      clock(finish.at),
      name(shift, finish.picker),
      "{lines.sum(line => line.picked)}",
      "{lines.sum(line => line.missing)}",
      "{lines.sum(line => line.recount)}",
    ])
  }

  rows
}

// No node knows the last column. It's how many of the flagged units a recount would find.
fn follow_ups(shift: Shift) -> Rows {
  var rows: Rows = [["Order", "Item", "Missing", "Recount", "Of those, in the cart"]]
  for cart in 0..shift.carts.size {
    for line in final_lines(shift, cart).sorted_by(line => line.places[0]) {
      if line.picked == line.ordered { continue }
      in_cart = shift.carts[cart].contents.get(line.item) else 0
      found = if line.recount == 0 { "" } else { "{in_cart - line.picked}" }
      item = shift.plan.items[line.item].name
      rows.push([shift.order_in(cart).name, item, "{line.missing}", "{line.recount}", found])
    }
  }

  rows
}

table explain(reason: Reason) -> Str {
  :met          => "met"
  :took_break   => "left for a break"
  :battery_died => "dead battery"
  :no_radio     => "no radio"
  :moved_up     => "left for a parked cart ahead"
}

fn handovers(shift: Shift) -> Rows {
  var rows: Rows = [["Time", "Order", "At", "From", "To", "Why"]]
  for handover in shift.handovers {
    rows.push([
      clock(handover.at),
      shift.order_in(handover.cart).name,
      metres(handover.position),
      name(shift, handover.from),
      name(shift, handover.to),
      explain(handover.reason),
    ])
  }

  rows
}

// Where each pair of pickers tends to meet. Where a cart was parked says nothing about that.
fn handover_points(shift: Shift) -> Rows {
  var positions = Map<(PickerId, PickerId), List<Millimetres>>()
  for handover in shift.handovers {
    if handover.reason is not :met { continue }
    positions.get_or_insert((handover.from, handover.to), []).push(handover.position)
  }

  var rows: Rows = [["From", "To", "Count", "Nearest", "Median", "Farthest"]]
  for (from, to) in positions.keys().sorted() {
    sorted = positions[(from, to)].sorted()
    last = sorted.size - 1
    median = (sorted[last / 2] + sorted[sorted.size / 2]) / 2
    places = [sorted[0], median, sorted[last]].map(metres)
    rows.push([name(shift, from), name(shift, to), "{sorted.size}"] + places)
  }

  rows
}

fn timesheets(shift: Shift) -> Rows {
  var rows: Rows = [["Picker"] + Activity.all.map(activity => "{activity.title}")]
  for picker, worker in shift.workers {
    times = Activity.all.map(activity => clock(worker.timesheet.time(activity)))
    rows.push([name(shift, picker)] + times)
  }

  rows
}

fn lineup(shift: Shift, proposal: Proposal) -> Rows {
  var rows: Rows = [["Picker", "Pace for an average order"]]
  for picker in proposal.lineup {
    pace = proposal.paces.map(paces => "{paces[picker].time.float_seconds().to_fixed(1)} s")
    rows.push([name(shift, picker), pace else "not measured"])
  }

  rows
}

table explain_guess(guess: Guess) -> Str {
  :never_pushed => "never pushed a cart"
  :never_picked => "never picked"
}

fn guesses(shift: Shift, proposal: Proposal) -> Text {
  paces = proposal.paces else return ""
  var lines = ""
  for picker in proposal.lineup {
    guess = paces[picker].guess else continue
    lines.add("{name(shift, picker)} {explain_guess(guess)}, so that pace is a guess.\n")
  }

  lines
}

fn verdict(shift: Shift, trial: Shift?) -> Text {
  rerun = trial else return "That's the lineup that was used.\n"
  times = """
    With that lineup the shift takes {clock(rerun.network.now)} instead of {clock(shift.network.now)},
    and pickers are blocked for {clock(blocked_time(rerun))} instead of {clock(blocked_time(shift))}.

    """
  if shift.plan.vans.is_empty() { return times }
  "{times}Late orders: {late_orders(rerun).size} instead of {late_orders(shift).size}.\n"
}

fn urgency_verdict(urgent_trial: Shift?) -> Text {
  rerun = urgent_trial else return ""
  (time, late) = (clock(rerun.network.now), late_orders(rerun).size)
  "With that lineup and by_urgency, the shift takes {time}, with {late} late.\n"
}

fn blocked_time(shift: Shift) -> Duration {
  1us * shift.workers.sum(worker => worker.timesheet.time(:blocked).micros())
}

expect clock(59.9s) == "0:00:59" and clock(100h + 2m + 3s) == "100:02:03"
expect metres(49) == "0.0 m" and metres(12_950) == "13.0 m"
