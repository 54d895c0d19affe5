// The warehouse floor: people, carts and shelves, a tick at a time. This file has the state, the
// rules that it always keeps, and whose turn it is. What a picker does in a turn is in the parts.
import ./backlog { Backlog, is_in_turn }
import ./desk { Finish }
import ./handheld { Setup }
import ./lane { Lane }
import ./ledger { Ledger, is_finished }
import ./network { Network, has_same_timings, tick_length }
import ./pace {
  Member, Proposal, Stretch, Workload, has_no_full_meter, is_proposal_for, is_whole_pace,
}
import ./pick_list { Line, PickList, is_same_order }
import ./plan { Item, Order, Plan }
import ./radio { is_named_by_outage }
import ./timesheet { Activity, Timesheet }
import ./true_pace { is_true_meter, is_true_pace }
import ./units { CartId, ItemId, Millimetres, PickerId, ShelfId }

part shift_absences, shift_picking, shift_proposal, shift_terms, shift_walking

pub type Task =
  | walking_back(CartId)  // to this cart, which may be yet to enter
  | fetching(CartId)      // a cart that nobody is holding
  | pushing(Push)
  | absent(Absence)

pub data Push {
  cart: CartId,
  ready_at: Duration,  // When the handover is over.
  pick_progress: Duration = 0s,
  silent_wait: Duration = 0s,  // How long an outage has named them, in this wait for the handheld.
}

// What keeps someone off the line. So does a dead battery, which is seen on their handheld.
pub data Absence {
  break_left: Duration = 0s,
  is_off_air: Bool = false,  // They left for an outage, so they stay until none names them.
}

pub data Worker { task: Task, position: Millimetres, timesheet: Timesheet, breaks_taken: Size = 0 }

// Why a picker let go of a cart before it was finished.
pub type Reason = met | took_break | battery_died | no_radio | moved_up

pub data Cart {
  last_picker: PickerId,
  left_because: Reason = :met,
  contents: Map<ItemId, Size> = Map(),  // What's really in it, whatever its list says.
}

pub data Handover {
  at: Duration,
  cart: CartId,
  position: Millimetres,
  from: PickerId,
  to: PickerId,
  reason: Reason,
}

pub type Shift {
  pub readonly plan: Plan,
  pub readonly network: Network,
  pub readonly backlog: Backlog,
  pub readonly lane: Lane,
  pub readonly workers: List<Worker>,
  pub readonly stock: List<List<Size?>>,  // What's left on each shelf of each item.
  pub readonly carts: List<Cart> = [],    // Those that have entered.
  pub readonly handovers: List<Handover> = [],
}
  claim @network.handhelds.size == @workers.size and @workers.size == @plan.pickers.size
  claim @plan.is_valid() and @network.radio.conditions == @plan.radio
  claim @lane.cart_length == @plan.cart_length and @carts.size == @lane.front + @lane.positions.size
  claim identical(@backlog.plan, @plan)
  claim @backlog.now == @network.now and @backlog.starts.size == @carts.size
  claim every device in @network.handhelds { is_setup_for(device.setup, @plan) }
  // Whoever holds a cart is beside it, and it's the one that their handheld gives instructions for.
  claim every picker, worker in @workers {
    if worker.task is :pushing(push) {
      @lane.positions.get(push.cart - @lane.front) == worker.position
        and @network.handhelds[picker].in_hand is some(hand)
        and hand.cart == push.cart
        and hand.position == worker.position
    } else {
      @network.handhelds[picker].in_hand is none
    }
  }
  // The network's ledger is true to the plan, the carts and the shelves.
  claim not @network.was_misused
  claim @network.ledger.orders.size == @carts.size
  claim every cart, start in @backlog.starts {
    @plan.orders.get(start.order)?.list == @network.ledger.orders[cart]
  }
  claim every cart: CartId {
    every item: ItemId {
      @network.ledger.units_in(cart, item) == units_in(@carts, cart, item)
    }
  }
  claim every cart, list in @network.ledger.orders { has_only_items_of(@carts, cart, list) }
  claim is_stock_left(@stock, @plan.items, @network.ledger)
  claim every pick in @network.ledger.picks { @plan.shelf(pick.shelf)?.position == pick.position }
  claim every shelf in @network.ledger.empty_shelves { has_run_out(@stock, shelf) }
  claim every cart: CartId {
    cart < @lane.front or @network.ledger.has_no_picks_beyond(cart, place_in(@lane, cart))
  }
  // No cart leaves the line before the desk has finished its order.
  claim every cart in 0..@lane.front { is_finished(@network.desk.accounts, cart) }
  // Only the time that went in moving a cart or picking is on a meter.
  claim every picker, device in @network.handhelds {
    is_true_meter(device.own_meter(), @plan.pickers[picker])
  }
  claim every picker, worker in @workers {
    if worker.task is :pushing(push) {
      0s <= push.pick_progress < @plan.pickers[picker].pick_time
        and push.pick_progress.micros() % 100_000 == 0
    }
  }
  // Nobody still has a cart after 30 s of their own outages in one wait. See `counts_silent_wait`.
  claim every worker in @workers {
    if worker.task is :pushing(push) { 0s <= push.silent_wait < 30s }
  }
  // Whoever holds a cart is the last to have taken it.
  claim every picker, worker in @workers {
    if worker.task is :pushing(push) { @carts[push.cart].last_picker == picker }
  }
  // No two people hold one cart.
  claim every picker, worker in @workers {
    every other in 0..picker {
      worker.task is not :pushing(push) or not @workers[other].holds(push.cart)
    }
  }

// Of two pickers with carts, the one whose cart entered first is always a cart's length ahead.
pub proof fn pickers_never_pass(
  shift: Shift,
  a: PickerId,
  b: PickerId,
  first: CartId,
  later: CartId,
) {
  require a < shift.workers.size, b < shift.workers.size, first < later
  require shift.workers[a].holds(first), shift.workers[b].holds(later)
  claim shift.workers[b].position + shift.plan.cart_length <= shift.workers[a].position
}

// A list only passes a shelf that's empty, and has a place for each shelf in the plan.
proof fn missing_means_sold_out(shift: Shift, cart: Int, line: Line) {
  require 0 <= cart < shift.carts.size, shift.network.desk.accounts[cart].list.lines.has(line)
  claim line.missing == 0 or shift.is_sold_out(line.item)
}

pub fn Shift.new(plan: Plan, seed: Int) -> Shift {
  proved require plan.is_valid()
  claim identical(result.plan, plan)

  units = plan.count_units()
  workload = Workload { line_length: plan.line_length, orders: plan.orders.size, units }
  setup = Setup { speeds: plan.pickers.map(picker => picker.speed), workload }
  Shift {
    network: Network(setup, plan.radio, seed),
    backlog: Backlog(plan),
    lane: Lane(plan.cart_length),
    workers: plan.pickers.map(_ => Worker {
      task: :walking_back(0),
      position: 0,
      timesheet: Timesheet(),
    }),
    stock: plan.items.map(item => item.shelves.map(shelf => shelf.stock)),
    plan,
  }
}

pub fn run(plan: Plan, seed: Int) -> Shift {
  proved require plan.is_valid()
  claim identical(result.plan, plan)
  claim result.network.desk.accounts.size == plan.orders.size

  // Each order starts once, never before it arrives, and never ahead of its turn.
  claim result.backlog.starts.size == plan.orders.size
  claim every order in 0..plan.orders.size {
    result.backlog.starts.count(start => start.order == order) == 1
  }

  claim every cart in 0..plan.orders.size { is_in_turn(plan, result.backlog.starts, cart) }

  // Every order is finished, and each unit that the plan ordered is counted once on its list.
  claim every cart, account in result.network.desk.accounts {
    account.finish is not none
      and is_same_order(account.list, plan.orders[result.backlog.starts[cart].order].list)
      and every line in account.list.lines {
        line.picked + line.missing + line.recount == line.ordered
      }
  }

  // A unit that's called picked is in the cart. Any other unit in the cart is flagged for recount,
  // so nobody gets more than they ordered.
  claim every cart, account in result.network.desk.accounts {
    every line in account.list.lines {
      line.picked <= units_in(result.carts, cart, line.item) <= line.picked + line.recount
    }
  }

  // A unit is called missing only if every shelf of its item has run out.
  claim every cart, account in result.network.desk.accounts {
    every line in account.list.lines { line.missing == 0 or result.is_sold_out(line.item) }
  } by {
    missing_means_sold_out(result, cart, line)
  }

  // No shelf gives more units than its stock. The ledger has a pick for each unit in a cart.
  claim every shelf: ShelfId {
    if plan.shelf(shelf)?.stock is some(stock) { result.network.ledger.units_from(shelf) <= stock }
  }

  // No cart has an item that its own order didn't ask for.
  claim every cart, start in result.backlog.starts {
    has_only_items_of(result.carts, cart, plan.orders[start.order].list)
  }

  var shift = Shift(plan, seed)
  while not shift.is_over() { shift.tick() }
  shift
}

pub fn Shift.is_over(self) -> Bool { @lane.front == @plan.orders.size }

pub fn Shift.order_in(self, cart: CartId) -> read Order {
  @plan.orders[@backlog.starts[cart].order]
}

pub fn Shift.finish_of(self, cart: CartId) -> Finish {
  @network.desk.accounts[cart].finish else panic("the shift isn't over")
}

pub fn Shift.tick(edit self) {
  claim identical(@plan, old @plan)

  // A cart is moved or filled only if the picker who holds it is responsible for it.
  claim every cart: CartId {
    is_untouched(old self, self, cart)
      or any picker in 0..@workers.size { may_touch(old self, self, picker, cart) }
  }

  @network.tick()
  @backlog.advance_to(@network.now)

  // Later pickers go first, so that one who's waiting for a cart gets it before it moves off.
  for picker in reverse 0..@workers.size {
    invariant every other in 0..picker {
      if @workers[other].task is :pushing(push) { (old @workers)[other].holds(push.cart) }
    }

    invariant every cart: CartId {
      is_untouched(old self, self, cart)
        or any other in picker..@workers.size { may_touch(old self, self, other, cart) }
    }

    @take_turn(picker)
  }
}

fn Shift.take_turn(edit self, picker: PickerId) {
  claim touches_own_cart(old self, self, picker)
  claim counts_silent_wait(old self, self, picker)

  @check_battery(picker)
  @start_break_if_due(picker)
  match @workers[picker].task {
    :walking_back(cart) => @walk_back(picker, max(cart, @lane.front))
    :fetching(cart) => @fetch(picker, cart)
    :pushing(push) => @work(picker, push)
    :absent(absence) => @stay_away_or_come_back(picker, absence)
  }
}

fn Shift.spend(edit self, picker: PickerId, activity: Activity, time: Duration = tick_length) {
  @workers[picker].timesheet.add(activity, time)
}

// How far a picker pushes a cart in a tick.
fn Shift.stride(self, picker: PickerId) -> Millimetres {
  @plan.pickers[picker].speed * tick_length.ms() / 1000
}

fn Shift.pusher(self, cart: CartId) -> PickerId? {
  claim every picker, worker in @workers { worker.holds(cart) == (result == picker) }

  last = @carts[cart].last_picker
  if @workers[last].task is :pushing(push) and push.cart == cart { last } else { none }
}

fn Shift.is_parked(self, cart: CartId) -> Bool { @lane.has(cart) and @pusher(cart) is none }
