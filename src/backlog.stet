// Which orders are still to arrive, which are waiting, and which one starts next.
import ./plan { Order, Plan }
import ./units { OrderId }

pub data Start { order: OrderId, at: Duration }

// What it takes to put an order in its turn.
data Entry { order: OrderId, arrives: Duration, rank: Rank }

// The lowest goes first. It's whether the order has no van, when that leaves, and its units.
type Rank = (Bool, Duration, Int)

pub type Backlog {
  pub readonly plan: ProofOnly<Plan>,
  pub readonly now: Duration = 0s,
  to_arrive: Heap<Entry>,
  waiting: Heap<Entry>,
  pub readonly starts: List<Start> = [],  // One for each cart that has entered.
}
  // Each order is in just one of the three places.
  claim @to_arrive.size + @waiting.size + @starts.size == @plan.orders.size
  claim every order in 0..@plan.orders.size {
    @to_arrive.items().count(entry => entry.order == order)
        + @waiting.items().count(entry => entry.order == order)
        + @starts.count(start => start.order == order)
      == 1
  }
  claim every entry in @to_arrive.items() { is_true_entry(@plan, entry) and entry.arrives > @now }
  claim every entry in @waiting.items() { is_true_entry(@plan, entry) and entry.arrives <= @now }
  claim is_heap(@to_arrive.items(), arrives_first) and is_heap(@waiting.items(), starts_first)
  claim every cart in 0..@starts.size { is_in_turn(@plan, @starts, cart) }

// The order had arrived, and the rule put it before each other that had arrived and not started.
pub spec fn is_in_turn(plan: Plan, starts: [Start], cart: Int) -> Bool {
  start = starts.get(cart) else return false
  start.order < plan.orders.size
    and plan.orders[start.order].arrives <= start.at
    and every other, order in plan.orders {
      if order.arrives <= start.at and not goes_before(plan, start.order, other) {
        any earlier in 0..cart + 1 { starts[earlier].order == other }
      }
    }
}

// The two rules, as the manager knows them.
pub spec fn goes_before(plan: Plan, a: Int, b: Int) -> Bool {
  if plan.start_orders is :as_listed { return a < b }
  (some(first), some(second)) = (plan.orders.get(a), plan.orders.get(b)) else return false
  (leaves, other_leaves) = (plan.leaving_time(first), plan.leaving_time(second))
  if leaves != other_leaves {
    leaves is some(time) and (other_leaves is not some(other_time) or time < other_time)
  } else if first.units() != second.units() {
    first.units() < second.units()
  } else {
    a < b
  }
}

spec fn is_true_entry(plan: Plan, entry: Entry) -> Bool {
  order = plan.orders.get(entry.order) else return false
  entry.arrives == order.arrives
    and if plan.start_orders is :as_listed {
      entry.rank == (false, 0s, 0)
    } else {
      entry.rank.0 == (plan.leaving_time(order) is none)
        and entry.rank.1 == (plan.leaving_time(order) else 0s)
        and entry.rank.2 == order.units()
    }
}

fn rank(plan: Plan, order: Order) -> Rank {
  match plan.start_orders {
    :as_listed => (false, 0s, 0)
    :by_urgency => {
      units = order.list.lines.sum(line => line.ordered)
      if order.van is some(van) { (false, plan.vans[van].leaves, units) } else { (true, 0s, units) }
    }
  }
}

fn entry_for(plan: Plan, order: OrderId) -> Entry {
  claim result.order == order and is_true_entry(plan, result)

  Entry { order, arrives: plan.orders[order].arrives, rank: rank(plan, plan.orders[order]) }
}

fn arrives_first(a: Entry, b: Entry) -> Bool { a.arrives < b.arrives }

fn starts_first(a: Entry, b: Entry) -> Bool { (a.rank, a.order) < (b.rank, b.order) }

pub fn Backlog.new(plan: Plan) -> Backlog {
  claim identical(result.plan, plan) and result.now == 0s and result.starts.is_empty()

  var to_arrive = Heap<Entry>(), waiting = Heap<Entry>()
  for order in 0..plan.orders.size {
    invariant every other in 0..plan.orders.size {
      to_arrive.items().count(entry => entry.order == other)
          + waiting.items().count(entry => entry.order == other)
        == if other < order { 1 } else { 0 }
    }

    entry = entry_for(plan, order)
    if entry.arrives > 0s {
      to_arrive.push(entry, arrives_first)
    } else {
      waiting.push(entry, starts_first)
    }
  }

  Backlog { plan: proof_only(plan), to_arrive, waiting }
}

// Moves the clock on, and takes in the orders that have arrived.
pub fn Backlog.advance_to(edit self, now: Duration) {
  proved require now >= @now
  claim identical(@plan, old @plan) and @now == now and @starts == old @starts

  @now = now
  while @to_arrive.peek() is some(next) and next.arrives <= now {
    @waiting.push(next, starts_first)
    @to_arrive.pop(arrives_first)
  }
}

// Whether there are orders left, but none of them has arrived.
pub fn Backlog.is_between_orders(self) -> Bool { @waiting.is_empty() and not @to_arrive.is_empty() }

pub fn Backlog.start_next(edit self) -> OrderId {
  claim identical(@plan, old @plan) and @now == old @now
  claim @starts == old @starts + [Start { order: result, at: @now }]

  entry = @waiting.pop(starts_first) else panic("no order is waiting")
  @starts.push(Start { order: entry.order, at: @now })
  entry.order
}
