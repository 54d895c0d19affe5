// Which orders are still to arrive, which are waiting, and which one starts next.
import ./plan { Order, Plan }
import ./units { OrderId }

pub data Start { order: OrderId, at: Duration }

// What it takes to put an order in its turn.
data Entry { order: OrderId, arrives: Duration, rank: Rank }

// The lowest goes first. It's whether the order has no van, when that leaves, and its units.
type Rank = (Bool, Duration, Int)

pub type Backlog {
  pub readonly now: Duration = 0s,
  to_arrive: Heap<Entry>,
  waiting: Heap<Entry>,
  pub readonly starts: List<Start> = [],  // One for each cart that has entered.
}

fn rank(plan: Plan, order: Order) -> Rank {
  match plan.start_orders {
    :as_listed => (false, 0s, 0)
    :by_urgency => {
      units = order.list.lines.sum(line => line.ordered)
      if order.van is some(van) { (false, plan.vans[van].leaves, units) } else { (true, 0s, units) }
    }
  }
}

fn entry_for(plan: Plan, order: OrderId) -> Entry {
  Entry { order, arrives: plan.orders[order].arrives, rank: rank(plan, plan.orders[order]) }
}

fn arrives_first(a: Entry, b: Entry) -> Bool { a.arrives < b.arrives }

fn starts_first(a: Entry, b: Entry) -> Bool { (a.rank, a.order) < (b.rank, b.order) }

pub fn Backlog.new(plan: Plan) -> Backlog {
  entries = List.filled_by(plan.orders.size, order => entry_for(plan, order))
  Backlog {
    to_arrive: Heap.of(entries.filter(entry => entry.arrives > 0s), arrives_first),
    waiting: Heap.of(entries.filter(entry => entry.arrives <= 0s), starts_first),
  }
}

// Moves the clock on, and takes in the orders that have arrived.
pub fn Backlog.advance_to(edit self, now: Duration) {
  proved require now >= @now

  @now = now
  while @to_arrive.peek() is some(next) and next.arrives <= now {
    @waiting.push(next, starts_first)
    @to_arrive.pop(arrives_first)
  }
}

// Whether there are orders left, but none of them has arrived.
pub fn Backlog.is_between_orders(self) -> Bool { @waiting.is_empty() and not @to_arrive.is_empty() }

pub fn Backlog.start_next(edit self) -> OrderId {
  entry = @waiting.pop(starts_first) else panic("no order is waiting")
  @starts.push(Start { order: entry.order, at: @now })
  entry.order
}
