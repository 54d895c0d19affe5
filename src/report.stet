// Writes up a finished shift for the manager.
import unicode { Align, format_table }
import ./lateness { late_orders }
import ./pace { Guess, Proposal }
import ./pick_list { Line }
import ./plan { Van }
import ./shift { Reason, Shift }
import ./timesheet { Activity }
import ./units { CartId, Millimetres, PickerId }

// `rerun` is the same shift with the proposed lineup, if that's a different one.
// `urgent_rerun` is that lineup's shift by urgency, if the plan has vans and doesn't go by that.
pub fn describe(shift: Shift, proposal: Proposal, rerun: Shift?, urgent_rerun: Shift?) -> Text {
  sections = [
    summary(shift),
    vans_table(shift),
    late_orders_table(shift),
    finished_orders_table(shift),
    follow_ups_table(shift),
    handovers_table(shift),
    handover_points_table(shift),
    timesheets_table(shift),
    lineup_table(shift, proposal)
      + guesses(shift, proposal)
      + verdict(shift, rerun)
      + urgency_verdict(urgent_rerun),
  ]

  sections.filter(text => not text.is_empty()).join("\n")
}

data Column { heading: Text, align: Align }

fn left(heading: Str) -> Column { Column { heading, align: :left } }
fn right(heading: Str) -> Column { Column { heading, align: :right } }

// The first row has the headings.
type Table { title: Text, alignments: List<Align>, rows: List<List<Text>> }

fn Table.new(title: Str, columns: [Column]) -> Table {
  headings = columns.map(column => column.heading)
  Table { title, alignments: columns.map(column => column.align), rows: [headings] }
}

fn Table.add(edit self, take row: List<Text>) { @rows.push(row) }

// A table with nothing under its headings is left out.
fn Table.text(self) -> Text {
  if @rows.size == 1 { "" } else { "{@title}\n{format_table(@rows, @alignments)}" }
}

// Rounds down to a second.
fn clock(time: Duration) -> Text {
  seconds = time.seconds()
  "{seconds / 3600}:{(seconds / 60 % 60).zero_pad(2)}:{(seconds % 60).zero_pad(2)}"
}

fn metres(length: Millimetres) -> Text {
  tenths = (length + 50) / 100
  "{tenths / 10}.{tenths % 10} m"
}

fn name(shift: Shift, picker: PickerId) -> Text { shift.plan.pickers[picker].name }

fn final_lines(shift: Shift, cart: CartId) -> [Line] {
  shift.network.desk.accounts[cart].list.lines
}

fn summary(shift: Shift) -> Text {
  lines = shift.network.desk.accounts.flat_map(account => account.list.lines)
  picked = lines.sum(line => line.picked)
  missing = lines.sum(line => line.missing)
  recount = lines.sum(line => line.recount)
  radio = shift.network.radio
  """
    Finished {shift.plan.orders.size.with_noun("order", "orders")} in {clock(shift.network.now)}.
    Units: {picked} picked, {missing} missing, {recount} to recount.
    {van_totals(shift)}Messages: {radio.sent} sent, {radio.lost} lost.

    """
}

fn van_totals(shift: Shift) -> Text {
  if shift.plan.vans.is_empty() { return "" }
  late = late_orders(shift).size
  on_time = shift.plan.orders.count(order => order.van is not none) - late
  "For the vans: {on_time} on time, {late} late.\n"
}

data Load { van: Van, orders: Size = 0, late: Size = 0, last_finished: Duration = 0s }

fn vans_table(shift: Shift) -> Text {
  var loads = shift.plan.vans.map(van => Load { van })
  for cart in 0..shift.carts.size {
    van = shift.order_in(cart).van else continue
    edit load = loads[van]
    load.orders += 1
    load.last_finished = max(load.last_finished, shift.finish_of(cart).at)
  }

  for late in late_orders(shift) { loads[late.van].late += 1 }

  var sheet = Table("Vans", [
    left("Van"),
    right("Leaves"),
    right("Orders"),
    right("Late"),
    right("Last finished"),
  ])
  for load in loads.sorted_by(load => load.van.leaves) {
    last_finished = if load.orders == 0 { "" } else { clock(load.last_finished) }
    sheet.add([
      load.van.name,
      clock(load.van.leaves),
      "{load.orders}",
      "{load.late}",
      last_finished,
    ])
  }

  sheet.text()
}

fn late_orders_table(shift: Shift) -> Text {
  var sheet = Table("Late orders", [left("Order"), left("Van"), right("Late by")])
  for late in late_orders(shift) {
    van = shift.plan.vans[late.van]
    sheet.add([shift.order_in(late.cart).name, van.name, clock(late.by.round_up(1s))])
  }

  sheet.text()
}

fn finished_orders_table(shift: Shift) -> Text {
  var sheet = Table("Finished orders", [
    left("Order"),
    right("Started"),
    right("Finished"),
    left("By"),
    right("Picked"),
    right("Missing"),
    right("Recount"),
  ])
  for cart, start in shift.backlog.starts {
    finish = shift.finish_of(cart)
    lines = final_lines(shift, cart)
    sheet.add([
      shift.order_in(cart).name,
      clock(start.at),
      clock(finish.at),
      name(shift, finish.picker),
      "{lines.sum(line => line.picked)}",
      "{lines.sum(line => line.missing)}",
      "{lines.sum(line => line.recount)}",
    ])
  }

  sheet.text()
}

// No node knows the last column. It's how many of the flagged units a recount would find.
fn follow_ups_table(shift: Shift) -> Text {
  var sheet = Table("Units to follow up", [
    left("Order"),
    left("Item"),
    right("Missing"),
    right("Recount"),
    right("Of those, in the cart"),
  ])
  for cart in 0..shift.carts.size {
    for line in final_lines(shift, cart).sorted_by(line => line.places[0]) {
      if line.picked == line.ordered { continue }
      in_cart = shift.carts[cart].contents.get(line.item) else 0
      found = if line.recount == 0 { "" } else { "{in_cart - line.picked}" }
      item = shift.plan.items[line.item].name
      sheet.add([shift.order_in(cart).name, item, "{line.missing}", "{line.recount}", found])
    }
  }

  sheet.text()
}

table explain(reason: Reason) -> Str {
  :met          => "met"
  :took_break   => "left for a break"
  :battery_died => "dead battery"
  :no_radio     => "no radio"
  :moved_up     => "left for a parked cart ahead"
}

fn handovers_table(shift: Shift) -> Text {
  var sheet = Table("Handovers", [
    right("Time"),
    left("Order"),
    right("At"),
    left("From"),
    left("To"),
    left("Why"),
  ])
  for handover in shift.handovers {
    sheet.add([
      clock(handover.at),
      shift.order_in(handover.cart).name,
      metres(handover.position),
      name(shift, handover.from),
      name(shift, handover.to),
      explain(handover.reason),
    ])
  }

  sheet.text()
}

// Where each pair of pickers tends to meet. Where a cart was parked says nothing about that.
fn handover_points_table(shift: Shift) -> Text {
  var positions = Map<(PickerId, PickerId), List<Millimetres>>()
  for handover in shift.handovers {
    if handover.reason is not :met { continue }
    positions.get_or_insert((handover.from, handover.to), []).push(handover.position)
  }

  var sheet = Table("Handover points", [
    left("From"),
    left("To"),
    right("Count"),
    right("Nearest"),
    right("Median"),
    right("Farthest"),
  ])
  for (from, to) in positions.keys().sorted() {
    sorted = positions[(from, to)].sorted()
    last = sorted.size - 1
    median = (sorted[last / 2] + sorted[sorted.size / 2]) / 2
    places = [sorted[0], median, sorted[last]].map(metres)
    sheet.add([name(shift, from), name(shift, to), "{sorted.size}"] + places)
  }

  sheet.text()
}

fn timesheets_table(shift: Shift) -> Text {
  var sheet =
    Table("Pickers' time", [left("Picker")] + Activity.all.map(activity => right(activity.title)))
  for picker, worker in shift.workers {
    times = Activity.all.map(activity => clock(worker.timesheet.time(activity)))
    sheet.add([name(shift, picker)] + times)
  }

  sheet.text()
}

fn lineup_table(shift: Shift, proposal: Proposal) -> Text {
  var sheet = Table("Proposed lineup, from the start of the line", [
    left("Picker"),
    right("Pace for an average order"),
  ])
  for picker in proposal.lineup {
    pace = proposal.paces.map(paces => "{paces[picker].time.float_seconds().to_fixed(1)} s")
    sheet.add([name(shift, picker), pace else "not measured"])
  }

  sheet.text()
}

table explain_guess(guess: Guess) -> Str {
  :never_pushed => "never pushed a cart"
  :never_picked => "never picked"
}

fn guesses(shift: Shift, proposal: Proposal) -> Text {
  paces = proposal.paces else return ""
  var lines = ""
  for picker in proposal.lineup {
    guess = paces[picker].guess else continue
    lines.add("{name(shift, picker)} {explain_guess(guess)}, so that pace is a guess.\n")
  }

  lines
}

fn verdict(shift: Shift, rerun: Shift?) -> Text {
  proposed = rerun else return "That's the lineup that was used.\n"
  (length, old_length) = (clock(proposed.network.now), clock(shift.network.now))
  (blocked, old_blocked) = (clock(blocked_time(proposed)), clock(blocked_time(shift)))
  times = """
    With that lineup the shift takes {length} instead of {old_length},
    and pickers are blocked for {blocked} instead of {old_blocked}.

    """
  if shift.plan.vans.is_empty() { return times }
  "{times}Late orders: {late_orders(proposed).size} instead of {late_orders(shift).size}.\n"
}

fn urgency_verdict(urgent_rerun: Shift?) -> Text {
  urgent = urgent_rerun else return ""
  (time, late) = (clock(urgent.network.now), late_orders(urgent).size)
  "With that lineup and by_urgency, the shift takes {time}, with {late} late.\n"
}

fn blocked_time(shift: Shift) -> Duration {
  1us * shift.workers.sum(worker => worker.timesheet.time(:blocked).micros())
}

expect clock(59.9s) == "0:00:59" and clock(100h + 2m + 3s) == "100:02:03"
expect metres(49) == "0.0 m" and metres(12_950) == "13.0 m"
