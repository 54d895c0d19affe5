// The terms that a shift's claims are written in. Nothing here runs.
part of shift

pub spec fn is_setup_for(setup: Setup, plan: Plan) -> Bool {
  setup.speeds == plan.pickers.map(picker => picker.speed)
    and setup.workload.line_length == plan.line_length
    and setup.workload.orders == plan.orders.size
    and setup.workload.units == plan.units()
}

pub spec fn Worker.holds(self, cart: Int) -> Bool { @task is :pushing(push) and push.cart == cart }

spec fn Shift.is_empty_handed(self, picker: Int) -> Bool {
  @workers.get(picker) is some(worker) and worker.task is not :pushing(_)
}

// A cart that's yet to enter is empty, and at the start.
pub spec fn units_in(carts: [Cart], cart: Int, item: ItemId) -> Int {
  if 0 <= cart < carts.size { carts[cart].contents.get(item) else 0 } else { 0 }
}

pub spec fn has_only_items_of(carts: [Cart], cart: Int, list: PickList) -> Bool {
  every item: ItemId {
    units_in(carts, cart, item) == 0 or any line in list.lines { line.item == item }
  }
}

pub spec fn has_run_out(stock: [List<Size?>], shelf: ShelfId) -> Bool {
  shelf.item < stock.size
    and shelf.index < stock[shelf.item].size
    and stock[shelf.item][shelf.index] == 0
}

// Each shelf has what the plan gave it, less the units that have gone from it into carts.
pub spec fn is_stock_left(stock: [List<Size?>], items: [Item], ledger: Ledger) -> Bool {
  stock.size == items.size and every item, planned in items {
    stock[item].size == planned.shelves.size and every index, shelf in planned.shelves {
      match stock[item][index] {
        some(left) =>
          shelf.stock is some(first) and left == first - ledger.units_from(ShelfId { item, index })
        none => shelf.stock is none
      }
    }
  }
}

// Every shelf that the plan has for this item has run out.
pub spec fn Shift.is_sold_out(self, item: ItemId) -> Bool {
  item < @plan.items.size and every index in 0..@plan.items[item].shelves.size {
    has_run_out(@stock, ShelfId { item, index })
  }
}

pub spec fn place_in(lane: Lane, cart: Int) -> Int { lane.positions.get(cart - lane.front) else 0 }

// Nobody has filled this cart or moved it, except to drop it off.
pub spec fn is_untouched(before: Shift, after: Shift, cart: Int) -> Bool {
  (cart < after.lane.front or place_in(after.lane, cart) == place_in(before.lane, cart))
    and every item: ItemId {
      units_in(after.carts, cart, item) == units_in(before.carts, cart, item)
    }
}

// The picker had hold of the cart, and is responsible for it.
pub spec fn may_touch(before: Shift, after: Shift, picker: Int, cart: CartId) -> Bool {
  0 <= picker < before.workers.size
    and picker < after.network.handhelds.size
    and before.workers[picker].holds(cart)
    and after.network.handhelds[picker].is_responsible(cart, after.network.now)
}

// A picker's turn gives nobody else a cart, and changes nobody else's responsibilities.
spec fn is_turn_of(before: Shift, after: Shift, picker: Int) -> Bool {
  identical(after.plan, before.plan)
    and after.network.now == before.network.now
    and after.lane.front >= before.lane.front
    and every other, worker in after.workers {
      if other != picker {
        (worker.task is not :pushing(_) or worker.task == before.workers[other].task)
          and identical(after.network.handhelds[other].held, before.network.handhelds[other].held)
      }
    }
}

spec fn touches_no_cart(before: Shift, after: Shift, picker: Int) -> Bool {
  is_turn_of(before, after, picker) and every cart: CartId { is_untouched(before, after, cart) }
}

spec fn touches_own_cart(before: Shift, after: Shift, picker: Int) -> Bool {
  is_turn_of(before, after, picker) and every cart: CartId {
    is_untouched(before, after, cart) or may_touch(before, after, picker, cart)
  }
}

// The picker has the same task, and their handheld says the same.
spec fn carries_on(before: Shift, after: Shift, picker: PickerId) -> Bool {
  after.workers[picker].task == before.workers[picker].task
    and after.network.instruction(picker) == before.network.instruction(picker)
}

// A turn that begins with a wait for the handheld either leaves the picker with no cart, or keeps
// their silent wait, with a tick more if an outage names them. Nobody else's turn can change it.
spec fn counts_silent_wait(before: Shift, after: Shift, picker: PickerId) -> Bool {
  if before.workers[picker].task is :pushing(was)
      and before.network.now >= was.ready_at
      and before.network.instruction(picker) is :wait
      and after.workers[picker].task is :pushing(push) {
    is_named = is_named_by_outage(before.plan.radio, picker, before.network.now)
    push.silent_wait == was.silent_wait + if is_named { tick_length } else { 0s }
  }
}

// Each picker's meter, as their own handheld has it, and their speed in the plan.
pub spec fn Shift.team(self) -> [Member] {
  range_list(0, @workers.size).map(picker => Member {
    meter: @network.handhelds[picker].own_meter(),
    speed: @plan.pickers[picker].speed,
  })
}

spec fn keeps_timings(before: Network, after: Network) -> Bool {
  after.handhelds.size == before.handhelds.size and every picker, device in after.handhelds {
    has_same_timings(before.handhelds[picker], device)
  }
}
