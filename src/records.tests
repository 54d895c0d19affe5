// Watches random shifts a tick at a time, as someone with a clipboard would, and checks the records
// that the report is made from: the handovers, each order's start and finish, and the timesheets.
import ./lane { Lane }
import ./network { tick_length }
import ./plan { Plan }
import ./random_plans { PlanKind, is_named_by_outage, order_of, plan_of }
import ./shift { Handover, Reason, Shift, Worker }
import ./timesheet { Activity }
import ./units { CartId, PickerId }

// Who last let go of a cart, and why.
data Release { picker: PickerId, reason: Reason }

data Clipboard {
  workers: List<Worker>,  // These two are as they were before the latest tick.
  lane: Lane,
  releases: Map<CartId, Release> = Map(),
  handovers: List<Handover> = [],
  seen_at_packing: Set<(CartId, PickerId)> = Set(),
  finished_at: Map<CartId, Duration> = Map(),
  silent_waits: Map<PickerId, Duration> = Map(),
  off_the_line: Set<PickerId> = Set(),  // Those who left for an outage, and aren't back.
}

fn holder(workers: [Worker], cart: CartId) -> PickerId? {
  workers.find_where(worker => worker.task is :pushing(push) and push.cart == cart)
}

fn Clipboard.why_released(self, shift: Shift, cart: CartId, picker: PickerId) -> Reason {
  if holder(shift.workers, cart) is some(taker) and taker > picker { return :met }
  if not shift.network.handhelds[picker].has_power { return :battery_died }
  if shift.workers[picker].breaks_taken > @workers[picker].breaks_taken { return :took_break }
  if @off_the_line.has(picker) { return :no_radio }
  expect shift.workers[picker].task == :fetching(cart - 1)
  :moved_up
}

fn Clipboard.note_handover(edit self, shift: Shift, cart: CartId) {
  giver = holder(@workers, cart)
  taker = holder(shift.workers, cart)
  if giver == taker { return }
  if giver is some(picker) {
    @releases[cart] = Release { picker, reason: @why_released(shift, cart, picker) }
  }

  if taker is some(to) and @releases.get(cart) is some(release) and release.picker != to {
    (at, position) = (shift.network.now, shift.workers[to].position)
    @handovers.push(Handover {
      at,
      cart,
      position,
      from: release.picker,
      to,
      reason: release.reason,
    })
  }
}

fn has_to_give_way(shift: Shift, picker: PickerId) -> Bool {
  last = shift.workers.find_last_where(one => one.position == 0 and one.task is :walking_back(_))
  last is some(other) and other > picker
}

fn Clipboard.check_start_and_finish(edit self, shift: Shift, cart: CartId) {
  if not @lane.has(cart) {
    expect shift.backlog.starts[cart].at == shift.network.now
    if holder(shift.workers, cart) is some(starter) { expect not has_to_give_way(shift, starter) }
  }

  if shift.lane.position(cart) == shift.plan.line_length
      and holder(shift.workers, cart) is some(picker) {
    @seen_at_packing.add((cart, picker))
  }

  if shift.network.desk.accounts[cart].finish is some(finish) {
    expect finish.at == @finished_at.get_or_insert(cart, shift.network.now)
    expect @seen_at_packing.has((cart, finish.picker))
  }
}

// Whether a cart is in the way of one at `position`. It may have moved during the tick.
fn Clipboard.has_no_room(self, shift: Shift, cart: CartId, position: Int) -> Bool {
  cart > 0
    and [@lane, shift.lane].any(
      lane => lane.has(cart - 1) and lane.position(cart - 1) <= position + shift.plan.cart_length
    )
}

// The cart that a picker had when their turn came. A later picker may have taken it just before.
fn Clipboard.cart_in_hand(self, shift: Shift, picker: PickerId) -> CartId? {
  :pushing(push) = @workers[picker].task else return none
  if holder(shift.workers, push.cart) is some(taker) and taker > picker { none } else { push.cart }
}

fn Clipboard.has_spent(self, shift: Shift, picker: PickerId, activity: Activity) -> Bool {
  shift.workers[picker].timesheet.time(activity) != @workers[picker].timesheet.time(activity)
}

fn Clipboard.is_away(self, shift: Shift, picker: PickerId) -> Bool {
  (@workers[picker].task is :absent(absence) and absence.break_left > 0s)
    or shift.workers[picker].breaks_taken > @workers[picker].breaks_taken
    or not shift.network.handhelds[picker].has_power
}

// Works out who should be off the line for an outage, and checks that just those people are.
fn Clipboard.note_outage(edit self, shift: Shift, picker: PickerId) {
  is_named = is_named_by_outage(shift.plan, picker, shift.network.now)
  is_waiting = @cart_in_hand(shift, picker) is not none and @has_spent(shift, picker, :radio)
  var waited = if is_waiting { @silent_waits.get(picker) else 0s } else { 0s }
  if is_waiting and is_named { waited += tick_length }
  @silent_waits[picker] = waited
  if waited == 30s { @off_the_line.add(picker) }
  if not is_named and not @is_away(shift, picker) { @off_the_line.swap_remove(picker) }

  worker = shift.workers[picker]
  expect @off_the_line.has(picker) == (worker.task is :absent(absence) and absence.is_off_air)
  if @off_the_line.has(picker) { expect worker.position == shift.plan.line_length }
}

// Whoever is earlier in the lineup, and kept hold of the cart that this picker is standing beside.
fn Clipboard.teammate_beside(self, shift: Shift, picker: PickerId) -> PickerId? {
  for other in 0..picker {
    if @cart_in_hand(shift, other) is not none
        and @workers[other].position == shift.workers[picker].position {
      return other
    }
  }

  none
}

// How many of the orders that have arrived were without a cart when this picker's turn was over.
fn Clipboard.orders_waiting(self, shift: Shift, picker: PickerId) -> Int {
  newest = @lane.next_cart()
  has_just_started = holder(shift.workers, newest) is some(taker) and taker > picker
  arrived = shift.plan.orders.count(order => order.arrives <= shift.network.now)
  arrived - newest - if has_just_started { 1 } else { 0 }
}

// Whether what a picker was seen to do in the tick could be called this.
fn Clipboard.looks_like(self, shift: Shift, picker: PickerId, activity: Activity) -> Bool {
  (was, now) = (@workers[picker], shift.workers[picker])
  in_hand = @cart_in_hand(shift, picker)
  has_moved = now.position != was.position
  if @is_away(shift, picker) { return activity == :away }
  if @off_the_line.has(picker) { return activity == :radio }

  teammate = @teammate_beside(shift, picker)
  is_kept_by_radio = teammate is some(other) and @has_spent(shift, other, :radio)
  is_waiting_for_order = now.position == 0
    and @orders_waiting(shift, picker) == 0
    and shift.plan.orders.any(order => order.arrives > shift.network.now)
  match activity {
    :working => in_hand is some(cart)
      and (has_moved or order_of(shift, cart).list.lines.any(line => line.places.has(now.position)))
    :blocked => (in_hand is not none or (now.position == 0 and @orders_waiting(shift, picker) > 0))
      and (@has_no_room(shift, in_hand else shift.lane.next_cart(), now.position)
        or (in_hand is none and has_to_give_way(shift, picker)))
    :walking => in_hand is none
      and now.task is not :pushing(_)
      and (has_moved or now.task != was.task)
      and (not is_waiting_for_order or was.task is :fetching(_))
    :handover => not is_kept_by_radio
      and (@lane.positions.has(now.position) or shift.lane.positions.has(now.position))
    :radio => if teammate is some(other) {
      // If their battery died later in the tick, there's no seeing what they were waiting for.
      is_kept_by_radio or not shift.network.handhelds[other].has_power
    } else {
      in_hand is not none and not has_moved and shift.network.instruction(picker) == :wait
    }
    :away => false
    :idle => in_hand is none
      and (is_waiting_for_order
        or (not has_moved and shift.lane.next_cart() == shift.plan.orders.size))
  }
}

fn Clipboard.check_timesheet(self, shift: Shift, picker: PickerId) {
  (was, now) = (@workers[picker], shift.workers[picker])
  for activity in Activity.all {
    if @has_spent(shift, picker, activity) { expect @looks_like(shift, picker, activity) }
  }

  // Between stops, whatever part of a tick didn't go in moving the cart was spent blocked.
  :pushing(push) = was.task else return
  if shift.network.now < push.ready_at or shift.network.instruction(picker) is not :push_to(_) {
    return
  }

  if shift.plan.items.any(item => item.shelves.any(shelf => shelf.position == now.position)) {
    return
  }

  moving = 1s * (now.position - was.position) / shift.plan.pickers[picker].speed
  expect now.timesheet.time(:blocked) - was.timesheet.time(:blocked) == tick_length - moving
}

fn watch(plan: Plan, seed: Int) {
  var shift = Shift(plan, seed)
  var clipboard = Clipboard { workers: shift.workers, lane: shift.lane }
  while not shift.is_over() {
    shift.tick()
    for picker in 0..shift.workers.size { clipboard.note_outage(shift, picker) }
    for cart in shift.lane.front..shift.lane.next_cart() {
      clipboard.note_handover(shift, cart)
      clipboard.check_start_and_finish(shift, cart)
    }

    for picker in 0..shift.workers.size { clipboard.check_timesheet(shift, picker) }
    clipboard.workers = shift.workers
    clipboard.lane = shift.lane
  }

  expect shift.handovers.map(handover => handover.at).is_sorted()
  expect shift.handovers.sorted_by(handover => (handover.at, handover.cart)) == clipboard.handovers
}

// A thorough run gives a slow test only about 200 inputs, so each stands for a batch of seeds.
test "a shift's records say what happened, in every kind of plan" (batch: u32) {
  seed = 5 * Int(batch) + each(0..5)
  watch(plan_of(each(PlanKind.all), seed), seed)
}
