// A picker with no cart walks back and takes one from somebody earlier in the lineup, or else a new
// one from the start. If there's no new one to be had, they go for one that's parked.
part of shift

// People walk this many times as fast without a cart. If walking back took as long as walking
// forward, the handover points would swing to and fro, and hardly settle.
const empty_handed_speedup = 2

fn Shift.walk_back(edit self, picker: PickerId, cart: CartId) {
  proved require @is_empty_handed(picker)
  claim touches_no_cart(old self, self, picker)

  if cart == @plan.orders.size { return @look_for_parked_cart(picker) }

  goal = if @lane.has(cart) { @lane.position(cart) } else { 0 }
  step = @stride(picker) * empty_handed_speedup
  @workers[picker].position = max(@workers[picker].position - step, goal)
  if @workers[picker].position > goal { return @spend(picker, :walking) }

  if @lane.has(cart) { @meet(picker, cart) } else { @start_order(picker) }
}

fn Shift.meet(edit self, picker: PickerId, cart: CartId) {
  proved require @is_empty_handed(picker) and @workers[picker].position == place_in(@lane, cart)
  claim touches_no_cart(old self, self, picker)

  if @pusher(cart) is some(other) {
    if other > picker {
      @workers[picker].task = :walking_back(cart + 1)
      is_idle = @workers[picker].position == 0 and @backlog.is_between_orders()
      return @spend(picker, if is_idle { :idle } else { :walking })
    }

    if @is_waiting_for_handheld(other) { return @spend(picker, :radio) }
    if not @can_stop(other) { return @spend(picker, :handover) }
    @leave_cart(other, cart, :met)
  }

  @take_cart(picker, cart)
}

fn Shift.start_order(edit self, picker: PickerId) {
  proved require @is_empty_handed(picker) and @workers[picker].position == 0
  claim touches_no_cart(old self, self, picker)

  if @backlog.is_between_orders() { return @look_for_parked_cart(picker) }
  if @lane.has_room() and @gives_way(picker) { return @spend(picker, :blocked) }

  cart = @lane.enter() else {
    in_the_way = @lane.next_cart() - 1
    if @is_parked(in_the_way) { @workers[picker].task = :fetching(in_the_way) }
    return @spend(picker, :blocked)
  }

  order = @backlog.start_next()
  @network.open_account(@plan.orders[order].list)
  @carts.push(Cart { last_picker: picker })
  @take_cart(picker, cart)
}

// Later pickers have their turns first, but room can open between two turns.
fn Shift.gives_way(self, picker: PickerId) -> Bool {
  @workers[picker + 1..].any(worker => worker.position == 0 and worker.task is :walking_back(_))
}

fn Shift.look_for_parked_cart(edit self, picker: PickerId) {
  proved require @is_empty_handed(picker)
  claim touches_no_cart(old self, self, picker)

  @spend(picker, :idle)
  for cart in @lane.front..@lane.next_cart() {
    if @is_parked(cart) {
      @workers[picker].task = :fetching(cart)
      return
    }
  }
}

fn Shift.fetch(edit self, picker: PickerId, cart: CartId) {
  proved require @is_empty_handed(picker)
  claim touches_no_cart(old self, self, picker)

  position = @workers[picker].position
  if not @is_parked(cart) {
    @workers[picker].task = :walking_back(@lane.first_behind(position))
    return @spend(picker, :walking)
  }

  goal = @lane.position(cart)
  step = @stride(picker) * empty_handed_speedup
  @workers[picker].position = goal.clamp(position - step, position + step)
  if @workers[picker].position == goal {
    @take_cart(picker, cart)
  } else {
    @spend(picker, :walking)
  }
}

fn Shift.take_cart(edit self, picker: PickerId, cart: CartId) {
  proved require @is_empty_handed(picker) and @workers[picker].position == place_in(@lane, cart)
  proved require every worker in @workers { not worker.holds(cart) }
  claim touches_no_cart(old self, self, picker)

  position = @lane.position(cart)
  from = replace(edit @carts[cart].last_picker, picker)
  if from != picker {
    reason = @carts[cart].left_because
    @handovers.push(Handover { at: @network.now, cart, position, from, to: picker, reason })
  }

  @network.input(picker, :scan(cart, position))
  @workers[picker].task = :pushing(Push { cart, ready_at: @network.now + @plan.handover_time })
  @spend(picker, :handover)
}
