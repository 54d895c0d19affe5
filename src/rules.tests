// Runs whole shifts on random plans, and checks the rules in NOTES.md against what really happens
// to the carts and the shelves.
import ./network { tick_length }
import ./plan { Plan }
import ./random_plans {
  PlanKind, flickering_plan, is_named_by_outage, order_of, plan_of, random_plan, timed_plan,
}
import ./shift { Shift, run }
import ./timesheet { Activity }

data CartView { id: Int, position: Int, contents: Map<Size, Size>, pushers: List<Int> }

fn view_carts(shift: Shift) -> List<CartView> {
  var views = List<CartView>()
  for index, position in shift.lane.positions {
    id = shift.lane.front + index
    var pushers = List<Int>()
    for picker, worker in shift.workers {
      if worker.task is :pushing(push) and push.cart == id { pushers.push(picker) }
    }

    views.push(CartView { id, position, contents: shift.carts[id].contents, pushers })
  }

  views
}

fn check_tick(before: [CartView], after: [CartView], shift: Shift) {
  for i in 1..after.size {
    expect after[i].position + shift.plan.cart_length <= after[i - 1].position
  }

  for was in before {
    cart = after.first_where(view => view.id == was.id) else {
      expect was.position == shift.plan.line_length
      continue
    }

    responsible = shift.network.handhelds
      .filter(device => device.is_responsible(cart.id, shift.network.now))
      .map(device => Int(device.id))
    expect responsible.size <= 1 and cart.pushers.size <= 1
    expect cart.position >= was.position
    if cart.position != was.position or cart.contents != was.contents {
      expect responsible.size == 1 and responsible == was.pushers
    }
  }
}

// Each unit that went into a cart came off a shelf beside it, and that item's earlier shelves had
// run out. `stock` is the onlooker's own count.
fn check_stock(edit stock: [List<Size?>], before: [CartView], after: [CartView], shift: Shift) {
  for cart in after {
    was = before.first_where(view => view.id == cart.id)
    for item, units in cart.contents {
      taken = units - (was?.contents.get(item) else 0)
      if taken == 0 { continue }
      index = shift.plan.items[item].shelves.find_where(shelf => shelf.position == cart.position)
        else panic("the cart isn't at one of that item's shelves")
      expect stock[item][..index].all(left => left == 0)
      edit left = stock[item][index] else continue
      expect taken <= left
      left -= taken
    }
  }

  expect shift.stock == stock
}

data Stopwatch { silent: Duration = 0s, worked: Duration = 0s }

// Times how much of their own outages each picker has stood through with a cart, in one wait for
// their handheld. One tick of work ends a wait, even if the handheld then says to wait again.
fn check_stopwatches(edit stopwatches: [Stopwatch], shift: Shift) {
  for picker, worker in shift.workers {
    is_waiting = worker.task is :pushing(push)
      and shift.network.now >= push.ready_at
      and shift.network.instruction(picker) == :wait
    worked = worker.timesheet.time(:working)
    edit stopwatch = stopwatches[picker]
    if not is_waiting or worked > stopwatch.worked { stopwatch = Stopwatch { worked } }
    if is_waiting and is_named_by_outage(shift.plan, picker, shift.network.now) {
      stopwatch.silent += tick_length
    }

    expect stopwatch.silent <= 30s
  }
}

fn check_end(shift: Shift) {
  started = shift.backlog.starts.map(start => start.order)
  expect started.sorted() == List.filled_by(shift.plan.orders.size, order => Size(order))
  for cart in 0..started.size {
    order = order_of(shift, cart)
    account = shift.network.desk.accounts[cart]
    expect account.finish is not none
    expect account.list.lines.map(line => line.item) == order.list.lines.map(line => line.item)
    for i, line in account.list.lines {
      expect line.picked + line.missing + line.recount == order.list.lines[i].ordered
      expect line.picked
        <= (shift.carts[cart].contents.get(line.item) else 0)
        <= line.picked + line.recount
      if line.missing > 0 { expect shift.stock[line.item].all(left => left == 0) }
    }

    expect shift.carts[cart].contents.all(
      (item, _) => order.list.lines.any(line => line.item == item)
    )
  }

  for worker in shift.workers {
    expect Activity.all.sum(activity => worker.timesheet.time(activity).micros())
      == shift.network.now.micros()
  }
}

// Narrows the waiting orders down as the manager would: by van, by units, and then as listed.
fn choose(plan: Plan, waiting: [Size]) -> Size? {
  if plan.start_orders is :as_listed { return waiting.first() }
  leaving = plan.orders.map(order => order.van.map(van => plan.vans[van].leaves))
  units = plan.orders.map(order => order.list.lines.sum(line => line.ordered))
  earliest = waiting.filter_map(order => leaving[order]).min()
  urgent = waiting.filter(order => leaving[order] == earliest)
  fewest = urgent.map(order => units[order]).min()
  urgent.first_where(order => units[order] == fewest)
}

// Goes through the starts with a plain list of the orders that are left.
fn check_starts(shift: Shift) {
  var left = List.filled_by(shift.plan.orders.size, order => Size(order))
  for start in shift.backlog.starts {
    waiting = left.filter(order => shift.plan.orders[order].arrives <= start.at)
    expect choose(shift.plan, waiting) == start.order
    left.retain(order => order != start.order)
  }
}

// The true pace comes from the plan, so blocking, breaks and faults can have no part in it.
fn check_proposal(shift: Shift) {
  proposal = shift.proposal()
  expect proposal.lineup.sorted() == List.filled_by(shift.workers.size, picker => Size(picker))
  paces = proposal.paces else panic("the plan has orders")
  expect proposal.lineup.map(picker => paces[picker].time).reversed().is_sorted()

  units = shift.plan.orders.sum(order => order.list.lines.sum(line => line.ordered))
  for id, picker in shift.plan.pickers {
    if shift.network.handhelds[id].meters[id].picks == 0 { continue }
    walking = 1s * shift.plan.line_length / picker.speed
    picking = picker.pick_time * units / shift.plan.orders.size
    expect paces[id].time == (walking + picking + 50ms).round_down(100ms)
  }
}

fn checked_run(plan: Plan, seed: Int) -> Shift {
  var shift = Shift(plan, seed), before = List<CartView>()
  var stopwatches = plan.pickers.map(_ => Stopwatch {})
  var stock = plan.items.map(item => item.shelves.map(shelf => shelf.stock))
  while not shift.is_over() {
    expect shift.network.now < 3h
    shift.tick()
    after = view_carts(shift)
    check_tick(before, after, shift)
    check_stock(edit stock, before, after, shift)
    check_stopwatches(edit stopwatches, shift)
    before = after
  }

  check_end(shift)
  check_starts(shift)
  check_proposal(shift)
  shift
}

// A thorough run gives a slow test only about 200 inputs, so each stands for a batch of seeds.
test "the rules hold in every kind of plan" (batch: u32) {
  seed = 9 * Int(batch) + each(0..9)
  _ = checked_run(plan_of(each(PlanKind.all), seed), seed)
}

test "the rules hold when the last step to packing is all that parts two waits" {
  _ = checked_run(flickering_plan(2108467535), 2108467535)
}

test "breaks alone never cause a recount, or a wait for a lease to run out" (seed: u32) {
  shift = checked_run(random_plan(seed), seed)
  for account in shift.network.desk.accounts {
    expect account.lease.term == 1 and account.list.lines.all(line => line.recount == 0)
  }
}

// Carts never pass, so with no recounts, it's as if each order had the warehouse to itself in turn.
test "orders get what a walk down each item's shelves gives, in as many picks" (seed: u32) {
  plan = random_plan(seed)
  finished = run(plan, seed)
  var stock = plan.items.map(item => item.shelves.map(shelf => shelf.stock)), picks = 0
  for account in finished.network.desk.accounts {
    for line in account.list.lines {
      var needed = line.ordered
      for edit left in stock[line.item] {
        taken = min(needed, left else needed)
        if edit left is some(units) { units -= taken }
        needed -= taken
        picks += taken
        if needed > 0 { picks += 1 }  // This one finds the shelf empty.
      }

      expect line.missing == needed and line.picked == line.ordered - needed
    }
  }

  expect finished.stock == stock
  expect finished.network.handhelds.sum(device => device.meters[device.id].picks) == picks
}

// They all pick alike here, so that the team's time for a pick is right for anyone.
test "a faster walker is never proposed behind a slower one, however little they did" (seed: u32) {
  var plan = timed_plan(seed)
  for edit picker in plan.pickers { picker.pick_time = 2s }
  lineup = run(plan, seed).proposal().lineup
  times = lineup.map(picker => 1s * plan.line_length / plan.pickers[picker].speed)
  for i in 1..times.size { expect times[i] < times[i - 1] + 100ms }  // Paces are rounded.
}
