// The warehouse floor: people, carts and shelves, a tick at a time. A picker with a cart does what
// their handheld says. One without a cart walks back and takes one from somebody earlier in the
// lineup, or else a new one from the start. One who's held up by a parked cart takes that instead.
import ./backlog { Backlog, is_in_turn }
import ./desk { Finish }
import ./handheld { Proposal, Setup }
import ./lane { Lane }
import ./ledger { Ledger, is_finished, is_true_line }
import ./network { Network, has_same_timings, tick_length }
import ./pace {
  Meter, Stretch, Workload, are_paces_of, has_no_full_meter, is_slowest_first, is_whole_pace,
}
import ./pick_list { Line, PickList, is_same_order }
import ./plan { Item, Order, Plan, has_all_shelves }
import ./radio { is_named_by_outage }
import ./timesheet { Activity, Timesheet }
import ./true_pace { is_true_meter, is_true_pace }
import ./units { CartId, ItemId, Millimetres, PickerId, ShelfId }

part shift_terms

// People walk this many times as fast without a cart. If walking back took as long as walking
// forward, the handover points would swing to and fro, and hardly settle.
const empty_handed_speedup = 2

// Someone leaves the line once their own outages have taken up this much of one wait for their
// handheld.
const max_silent_wait = 30s

pub type Task =
  | walking_back(CartId)  // to this cart, which may be yet to enter
  | fetching(CartId)      // a cart that nobody is holding
  | pushing(Push)
  | off_air  // until no outage names them
  | away(time_left: Duration, was_off_air: Bool)

pub data Push {
  cart: CartId,
  ready_at: Duration,  // When the handover is over.
  pick_progress: Duration = 0s,
  silent_wait: Duration = 0s,  // How long an outage has named them, in this wait for the handheld.
}

pub data Worker { task: Task, position: Millimetres, timesheet: Timesheet, breaks_taken: Size = 0 }

// Why a picker let go of a cart before it was finished.
pub type Reason = met | took_break | battery_died | no_radio | moved_up

pub data Cart {
  last_picker: PickerId,
  left_because: Reason = :met,
  contents: Map<ItemId, Size> = Map(),  // What's really in it, whatever its list says.
}

pub data Handover {
  at: Duration,
  cart: CartId,
  position: Millimetres,
  from: PickerId,
  to: PickerId,
  reason: Reason,
}

pub type Shift {
  pub readonly plan: Plan,
  pub readonly network: Network,
  pub readonly backlog: Backlog,
  pub readonly lane: Lane,
  pub readonly workers: List<Worker>,
  pub readonly stock: List<List<Size?>>,  // What's left on each shelf of each item.
  pub readonly carts: List<Cart> = [],    // Those that have entered.
  pub readonly handovers: List<Handover> = [],
}
  claim @network.handhelds.size == @workers.size and @workers.size == @plan.pickers.size
  claim @plan.is_valid() and @network.radio.conditions == @plan.radio
  claim @lane.cart_length == @plan.cart_length and @carts.size == @lane.front + @lane.positions.size
  claim identical(@backlog.plan, @plan)
  claim @backlog.now == @network.now and @backlog.starts.size == @carts.size
  claim every device in @network.handhelds { is_setup_for(device.setup, @plan) }
  // Whoever holds a cart is beside it, and it's the one that their handheld gives instructions for.
  claim every picker, worker in @workers {
    if worker.task is :pushing(push) {
      @lane.positions.get(push.cart - @lane.front) == worker.position
        and @network.handhelds[picker].in_hand is some(hand)
        and hand.cart == push.cart
        and hand.position == worker.position
    } else {
      @network.handhelds[picker].in_hand is none
    }
  }
  // The network's ledger is true to the plan, the carts and the shelves.
  claim not @network.was_misused
  claim @network.ledger.orders.size == @carts.size
  claim every cart, start in @backlog.starts {
    @plan.orders.get(start.order)?.list == @network.ledger.orders[cart]
  }
  claim every cart: CartId {
    every item: ItemId {
      @network.ledger.units_in(cart, item) == units_in(@carts, cart, item)
    }
  }
  claim every cart, list in @network.ledger.orders { has_only_items_of(@carts, cart, list) }
  claim is_stock_left(@stock, @plan.items, @network.ledger)
  claim every pick in @network.ledger.picks { @plan.shelf(pick.shelf)?.position == pick.position }
  claim every shelf in @network.ledger.empty_shelves { has_run_out(@stock, shelf) }
  claim every cart: CartId {
    cart < @lane.front or @network.ledger.has_no_picks_beyond(cart, place_in(@lane, cart))
  }
  // No cart leaves the line before the desk has finished its order.
  claim every cart in 0..@lane.front { is_finished(@network.desk.accounts, cart) }
  // Only the time that went in moving a cart or picking is on a meter.
  claim every picker, device in @network.handhelds {
    is_true_meter(device.own_meter(), @plan.pickers[picker])
  }
  claim every picker, worker in @workers {
    if worker.task is :pushing(push) {
      0s <= push.pick_progress < @plan.pickers[picker].pick_time
        and push.pick_progress.micros() % 100_000 == 0
    }
  }
  // Nobody still has a cart after 30 s of their own outages in one wait. See `counts_silent_wait`.
  claim every worker in @workers {
    if worker.task is :pushing(push) { 0s <= push.silent_wait < 30s }
  }
  // Whoever holds a cart is the last to have taken it.
  claim every picker, worker in @workers {
    if worker.task is :pushing(push) { @carts[push.cart].last_picker == picker }
  }
  // No two people hold one cart.
  claim every picker, worker in @workers {
    every other in 0..picker {
      worker.task is not :pushing(push) or not @workers[other].holds(push.cart)
    }
  }

// Of two pickers with carts, the one whose cart entered first is always a cart's length ahead.
pub proof fn pickers_never_pass(
  shift: Shift,
  a: PickerId,
  b: PickerId,
  first: CartId,
  later: CartId,
) {
  require a < shift.workers.size, b < shift.workers.size, first < later
  require shift.workers[a].holds(first), shift.workers[b].holds(later)
  claim shift.workers[b].position + shift.plan.cart_length <= shift.workers[a].position
}

// A list only passes a shelf that's empty, and has a place for each shelf in the plan.
proof fn missing_means_sold_out(shift: Shift, cart: Int, line: Line) {
  require 0 <= cart < shift.carts.size, shift.network.desk.accounts[cart].list.lines.has(line)
  claim line.missing == 0 or shift.is_sold_out(line.item)
}

pub fn Shift.new(plan: Plan, seed: Int) -> Shift {
  proved require plan.is_valid()
  claim identical(result.plan, plan)

  units = plan.count_units()
  workload = Workload { line_length: plan.line_length, orders: plan.orders.size, units }
  setup = Setup { speeds: plan.pickers.map(picker => picker.speed), workload }
  Shift {
    network: Network(setup, plan.radio, seed),
    backlog: Backlog(plan),
    lane: Lane(plan.cart_length),
    workers: plan.pickers.map(_ => Worker {
      task: :walking_back(0),
      position: 0,
      timesheet: Timesheet(),
    }),
    stock: plan.items.map(item => item.shelves.map(shelf => shelf.stock)),
    plan,
  }
}

pub fn run(plan: Plan, seed: Int) -> Shift {
  proved require plan.is_valid()
  claim identical(result.plan, plan)
  claim result.network.desk.accounts.size == plan.orders.size

  // Each order starts once, never before it arrives, and never ahead of its turn.
  claim result.backlog.starts.size == plan.orders.size
  claim every order in 0..plan.orders.size {
    result.backlog.starts.count(start => start.order == order) == 1
  }

  claim every cart in 0..plan.orders.size { is_in_turn(plan, result.backlog.starts, cart) }

  // Every order is finished, and each unit that the plan ordered is counted once on its list.
  claim every cart, account in result.network.desk.accounts {
    account.finish is not none
      and is_same_order(account.list, plan.orders[result.backlog.starts[cart].order].list)
      and every line in account.list.lines {
        line.picked + line.missing + line.recount == line.ordered
      }
  }

  // A unit that's called picked is in the cart. Any other unit in the cart is flagged for recount,
  // so nobody gets more than they ordered.
  claim every cart, account in result.network.desk.accounts {
    every line in account.list.lines {
      line.picked <= units_in(result.carts, cart, line.item) <= line.picked + line.recount
    }
  }

  // A unit is called missing only if every shelf of its item has run out.
  claim every cart, account in result.network.desk.accounts {
    every line in account.list.lines { line.missing == 0 or result.is_sold_out(line.item) }
  } by {
    missing_means_sold_out(result, cart, line)
  }

  // No shelf gives more units than its stock. The ledger has a pick for each unit in a cart.
  claim every shelf: ShelfId {
    if plan.shelf(shelf)?.stock is some(stock) { result.network.ledger.units_from(shelf) <= stock }
  }

  // No cart has an item that its own order didn't ask for.
  claim every cart, start in result.backlog.starts {
    has_only_items_of(result.carts, cart, plan.orders[start.order].list)
  }

  var shift = Shift(plan, seed)
  while not shift.is_over() { shift.tick() }
  shift
}

pub fn Shift.is_over(self) -> Bool { @lane.front == @plan.orders.size }

pub fn Shift.order_in(self, cart: CartId) -> read Order {
  @plan.orders[@backlog.starts[cart].order]
}

pub fn Shift.finish_of(self, cart: CartId) -> Finish {
  @network.desk.accounts[cart].finish else panic("the shift isn't over")
}

// After the shift, the handhelds are put on charge, where no outage reaches them, and go on talking
// until they all agree.
pub fn Shift.proposal(self) -> Proposal {
  spec speeds = @network.handhelds[0].setup.speeds
  spec workload = @network.handhelds[0].setup.workload

  // Each pace is from that picker's final timings, and not from a reading that was out of date.
  claim are_paces_of(result.paces, @meters(), speeds, workload)
  claim is_slowest_first(result.lineup, result.paces)

  // Nobody is left out of the ranking, however little they did.
  claim @plan.orders.is_empty() or every time in result.paces { time is not none }

  // No pace is cut short, whatever the plan, short of a shift that really takes 36,000 years' work.
  claim if has_no_full_meter(@meters()) {
    every picker, meter in @meters() {
      if result.paces[picker] is some(time) {
        is_whole_pace(time, meter, speeds[picker], @meters(), workload)
      }
    }
  } by {
    true_pace.limits_keep_paces_in_range(@meters(), @plan, workload)
  }

  // A pace is called a guess just if its picker never pushed a cart, or else never picked though
  // there was something to pick.
  claim every picker, meter in @meters() {
    match result.guesses[picker] {
      some(:never_pushed) => result.paces[picker] is not none and meter.distance == 0
      some(:never_picked) => meter.distance > 0 and meter.picks == 0 and @plan.units() > 0
      none => result.paces[picker] is none
        or (meter.distance > 0 and (meter.picks > 0 or @plan.units() == 0))
    }
  }

  // Any other is that picker's true pace, however long they were blocked.
  claim every picker, meter in @meters() {
    if result.paces[picker] is some(time)
        and result.guesses[picker] is none
        and has_no_full_meter(@meters()) {
      is_true_pace(time, @plan.pickers[picker], workload)
    }
  } by {
    if result.paces[picker] is some(measured) {
      true_pace.true_meter_gives_true_pace(
        measured,
        meter,
        @meters(),
        @plan.pickers[picker],
        workload,
      )
    }
  }

  var after_hours = copy @network
  after_hours.end_outages()
  for picker in 0..@workers.size { after_hours.input(picker, :new_battery) }
  while not after_hours.has_shared_readings() {
    invariant keeps_timings(@network, after_hours)

    after_hours.tick()
  }

  prove after_hours.handhelds[0].meters == @meters()
  after_hours.handhelds[0].proposal()
}

pub fn Shift.tick(edit self) {
  claim identical(@plan, old @plan)

  // A cart is moved or filled only if the picker who holds it is responsible for it.
  claim every cart: CartId {
    is_untouched(old self, self, cart)
      or any picker in 0..@workers.size { may_touch(old self, self, picker, cart) }
  }

  @network.tick()
  @backlog.advance_to(@network.now)

  // Later pickers go first, so that one who's waiting for a cart gets it before it moves off.
  for picker in reverse 0..@workers.size {
    invariant every other in 0..picker {
      if @workers[other].task is :pushing(push) { (old @workers)[other].holds(push.cart) }
    }

    invariant every cart: CartId {
      is_untouched(old self, self, cart)
        or any other in picker..@workers.size { may_touch(old self, self, other, cart) }
    }

    @take_turn(picker)
  }
}

fn Shift.take_turn(edit self, picker: PickerId) {
  claim touches_own_cart(old self, self, picker)
  claim counts_silent_wait(old self, self, picker)

  @check_battery(picker)
  @start_break_if_due(picker)
  match @workers[picker].task {
    :walking_back(cart) => @walk_back(picker, max(cart, @lane.front))
    :fetching(cart) => @fetch(picker, cart)
    :pushing(push) => @work(picker, push)
    :off_air => @stay_off_air(picker)
    :away(time_left, was_off_air) => @stay_away(picker, time_left, was_off_air)
  }
}

// Someone whose battery dies drops everything, and is away until they have a new one.
fn Shift.check_battery(edit self, picker: PickerId) {
  claim touches_no_cart(old self, self, picker)
  claim @is_empty_handed(picker) or carries_on(old self, self, picker)

  now = @network.now
  is_dead =
    @plan.pickers[picker].dead_batteries.any(span => span.start < now <= span.start + span.length)
  if is_dead and @workers[picker].task is not :away(_, _) {
    @go_away(picker, tick_length, :battery_died)
  }

  if is_dead == @network.handhelds[picker].has_power {
    @network.input(picker, if is_dead { :battery_died } else { :new_battery })
  }
}

fn Shift.start_break_if_due(edit self, picker: PickerId) {
  claim touches_no_cart(old self, self, picker)
  claim @is_empty_handed(picker) or carries_on(old self, self, picker)

  next = @plan.pickers[picker].breaks.get(@workers[picker].breaks_taken) else return
  if @network.now <= next.start or @workers[picker].task is :away(_, _) { return }
  if not @can_stop(picker) { return }
  @workers[picker].breaks_taken += 1
  @go_away(picker, next.length, :took_break)
}

fn Shift.go_away(edit self, picker: PickerId, time: Duration, reason: Reason) {
  @switch_task(picker, :away(time, @workers[picker].task is :off_air), reason)
}

// People come back in at packing, and find their place in the lineup by walking back from there.
fn Shift.stay_away(edit self, picker: PickerId, time_left: Duration, was_off_air: Bool) {
  proved require @is_empty_handed(picker)
  claim touches_no_cart(old self, self, picker)

  @spend(picker, :away)
  edit worker = @workers[picker]
  worker.position = @plan.line_length
  worker.task = if time_left > tick_length {
    :away(time_left - tick_length, was_off_air)
  } else if was_off_air {
    :off_air
  } else {
    :walking_back(0)
  }
}

fn Shift.stay_off_air(edit self, picker: PickerId) {
  proved require @is_empty_handed(picker)
  claim touches_no_cart(old self, self, picker)

  if @network.has_own_outage(picker) { return @spend(picker, :radio) }
  @workers[picker].task = :walking_back(@lane.front)
  @walk_back(picker, @lane.front)
}

fn Shift.spend(edit self, picker: PickerId, activity: Activity, time: Duration = tick_length) {
  @workers[picker].timesheet.add(activity, time)
}

// How far a picker pushes a cart in a tick.
fn Shift.stride(self, picker: PickerId) -> Millimetres {
  @plan.pickers[picker].speed * tick_length.ms() / 1000
}

fn Shift.pusher(self, cart: CartId) -> PickerId? {
  claim every picker, worker in @workers { worker.holds(cart) == (result == picker) }

  last = @carts[cart].last_picker
  if @workers[last].task is :pushing(push) and push.cart == cart { last } else { none }
}

fn Shift.is_parked(self, cart: CartId) -> Bool { @lane.has(cart) and @pusher(cart) is none }

fn Shift.walk_back(edit self, picker: PickerId, cart: CartId) {
  proved require @is_empty_handed(picker)
  claim touches_no_cart(old self, self, picker)

  if cart == @plan.orders.size { return @look_for_parked_cart(picker) }

  goal = if @lane.has(cart) { @lane.position(cart) } else { 0 }
  step = @stride(picker) * empty_handed_speedup
  @workers[picker].position = max(@workers[picker].position - step, goal)
  if @workers[picker].position > goal { return @spend(picker, :walking) }

  if @lane.has(cart) { @meet(picker, cart) } else { @start_order(picker) }
}

fn Shift.look_for_parked_cart(edit self, picker: PickerId) {
  claim touches_no_cart(old self, self, picker)

  @spend(picker, :idle)
  for cart in @lane.front..@lane.next_cart() {
    if @is_parked(cart) { return @switch_task(picker, :fetching(cart), :moved_up) }
  }
}

fn Shift.fetch(edit self, picker: PickerId, cart: CartId) {
  proved require @is_empty_handed(picker)
  claim touches_no_cart(old self, self, picker)

  position = @workers[picker].position
  if not @is_parked(cart) {
    @workers[picker].task = :walking_back(@lane.first_behind(position))
    return @spend(picker, :walking)
  }

  goal = @lane.position(cart)
  step = @stride(picker) * empty_handed_speedup
  @workers[picker].position = goal.clamp(position - step, position + step)
  if @workers[picker].position == goal {
    @take_cart(picker, cart)
  } else {
    @spend(picker, :walking)
  }
}

// Nobody may pass a parked cart, so the only way to get on is to move up and push it.
fn Shift.held_up_by(edit self, picker: PickerId, cart: CartId) {
  if @is_parked(cart) { @switch_task(picker, :fetching(cart), :moved_up) }
}

// Later pickers have their turns first, but room can open between two turns.
fn Shift.gives_way(self, picker: PickerId) -> Bool {
  @workers[picker + 1..].any(worker => worker.position == 0 and worker.task is :walking_back(_))
}

fn Shift.start_order(edit self, picker: PickerId) {
  proved require @is_empty_handed(picker) and @workers[picker].position == 0
  claim touches_no_cart(old self, self, picker)

  if @backlog.is_between_orders() { return @look_for_parked_cart(picker) }
  if @lane.has_room() and @gives_way(picker) { return @spend(picker, :blocked) }

  cart = @lane.enter() else {
    @held_up_by(picker, @lane.next_cart() - 1)
    return @spend(picker, :blocked)
  }

  order = @backlog.start_next()
  @network.open_account(@plan.orders[order].list)
  @carts.push(Cart { last_picker: picker })
  @take_cart(picker, cart)
}

fn Shift.meet(edit self, picker: PickerId, cart: CartId) {
  proved require @is_empty_handed(picker) and @workers[picker].position == place_in(@lane, cart)
  claim touches_no_cart(old self, self, picker)

  if @pusher(cart) is some(other) {
    if other > picker {
      @workers[picker].task = :walking_back(cart + 1)
      is_idle = @workers[picker].position == 0 and @backlog.is_between_orders()
      return @spend(picker, if is_idle { :idle } else { :walking })
    }

    if @is_waiting_for_handheld(other) { return @spend(picker, :radio) }
    if not @can_stop(other) { return @spend(picker, :handover) }
    @switch_task(other, :walking_back(cart + 1), :met)
  }

  @take_cart(picker, cart)
}

fn Shift.is_waiting_for_handheld(self, picker: PickerId) -> Bool {
  :pushing(push) = @workers[picker].task else return false
  @network.now >= push.ready_at and @network.instruction(picker) is :wait
}

// A picker first finishes the unit in hand, and any exchange that their handheld is waiting on.
fn Shift.can_stop(self, picker: PickerId) -> Bool {
  :pushing(push) = @workers[picker].task else return true
  is_working = @network.instruction(picker) is :push_to(_) | :pick(_)
  is_working and @network.now >= push.ready_at and push.pick_progress == 0s
}

fn Shift.take_cart(edit self, picker: PickerId, cart: CartId) {
  proved require @is_empty_handed(picker) and @workers[picker].position == place_in(@lane, cart)
  proved require every worker in @workers { not worker.holds(cart) }
  claim touches_no_cart(old self, self, picker)

  position = @lane.position(cart)
  from = replace(edit @carts[cart].last_picker, picker)
  if from != picker {
    reason = @carts[cart].left_because
    @handovers.push(Handover { at: @network.now, cart, position, from, to: picker, reason })
  }

  @network.input(picker, :scan(cart, position))
  @workers[picker].task = :pushing(Push { cart, ready_at: @network.now + @plan.handover_time })
  @spend(picker, :handover)
}

// The picker lets go of their cart, if they have one.
fn Shift.switch_task(edit self, picker: PickerId, next: Task, reason: Reason) {
  proved require next is not :pushing(_)

  if @workers[picker].task is :pushing(push) { @carts[push.cart].left_because = reason }
  @network.input(picker, :let_go)
  @workers[picker].task = next
}

fn Shift.work(edit self, picker: PickerId, push: Push) {
  proved require @workers.get(picker)?.task == :pushing(push)
  claim touches_own_cart(old self, self, picker)
  claim counts_silent_wait(old self, self, picker)

  if @network.now < push.ready_at { return @spend(picker, :handover) }

  match @network.instruction(picker) {
    :wait => @wait_for_handheld(picker, push)
    :push_to(goal) => @push_cart(picker, push, goal)
    :pick(shelf) => @pick(picker, push, shelf)
    :drop_off => {
      @lane.leave(push.cart)
      @network.input(picker, :let_go)
      @workers[picker].task = :walking_back(push.cart + 1)
      @spend(picker, :handover)
    }
  }
}

// Leaving only helps if a teammate's radio may work where this picker's doesn't.
fn Shift.wait_for_handheld(edit self, picker: PickerId, push: Push) {
  proved require @workers.get(picker)?.task == :pushing(push)
  claim touches_no_cart(old self, self, picker)
  claim counts_silent_wait(old self, self, picker)

  @spend(picker, :radio)
  silent_wait = if @network.has_own_outage(picker) {
    push.silent_wait + tick_length
  } else {
    push.silent_wait
  }

  if silent_wait < max_silent_wait {
    @workers[picker].task = :pushing(Push { ..push, silent_wait })
  } else {
    @switch_task(picker, :off_air, :no_radio)
    @workers[picker].position = @plan.line_length
  }
}

fn Shift.push_cart(edit self, picker: PickerId, push: Push, goal: Millimetres) {
  proved require may_touch(self, self, picker, push.cart)
  claim touches_own_cart(old self, self, picker)

  stride = @stride(picker)
  wanted = min(stride, goal - @lane.position(push.cart))
  moved = @lane.advance(push.cart, wanted)
  @workers[picker].position = @lane.position(push.cart)
  @workers[picker].task = :pushing(Push { ..push, pick_progress: 0s, silent_wait: 0s })

  // Someone who trails a slower cart is blocked for a part of each tick.
  blocked = if moved < wanted { tick_length - tick_length * moved / stride } else { 0s }
  stretch = Stretch.at_speed(moved, @plan.pickers[picker].speed, blocked)
  spec meter = @network.handhelds[picker].own_meter()
  @network.input(picker, :pushed(stretch))
  proof true_pace.picker_pushes(
    meter,
    @network.handhelds[picker].own_meter(),
    @plan.pickers[picker],
    stretch,
  )
  @spend(picker, :blocked, blocked)
  @spend(picker, :working, tick_length - blocked)
  if moved < wanted { @held_up_by(picker, push.cart - 1) }
}

fn Shift.pick(edit self, picker: PickerId, push: Push, shelf: ShelfId) {
  proved require may_touch(self, self, picker, push.cart)
  proved require @network.handhelds[picker].next_pick()?.shelf() == shelf
  proved require @workers[picker].task == :pushing(push)
  claim touches_own_cart(old self, self, picker)

  @spend(picker, :working)
  progress = push.pick_progress + tick_length
  is_done = progress >= @plan.pickers[picker].pick_time
  @workers[picker].task =
    :pushing(Push { ..push, pick_progress: if is_done { 0s } else { progress }, silent_wait: 0s })
  if not is_done { return }

  edit stock = @stock[shelf.item][shelf.index]
  if stock == 0 {
    return @network.input(picker, :reached(:shelf_empty, progress))
  }

  if edit stock is some(left) { left -= 1 }
  @carts[push.cart].contents.get_or_insert(shelf.item, 0) += 1
  @network.input(picker, :reached(:picked, progress))
}
