// A picker with a cart does what their handheld says. One who's held up by a parked cart takes that
// instead.
part of shift

// Someone leaves the line once their own outages have taken up this much of one wait for their
// handheld.
const max_silent_wait = 30s

fn Shift.work(edit self, picker: PickerId, push: Push) {
  proved require @workers.get(picker)?.task == :pushing(push)
  claim touches_own_cart(old self, self, picker)
  claim counts_silent_wait(old self, self, picker)

  if @network.now < push.ready_at { return @spend(picker, :handover) }

  match @network.instruction(picker) {
    :wait => @wait_for_handheld(picker, push)
    :push_to(goal) => @push_cart(picker, push, goal)
    :pick(shelf) => @pick(picker, push, shelf)
    :drop_off => {
      @let_go(picker, push.cart)
      @lane.leave(push.cart)
      @spend(picker, :handover)
    }
  }
}

// Leaving only helps if a teammate's radio may work where this picker's doesn't.
fn Shift.wait_for_handheld(edit self, picker: PickerId, push: Push) {
  proved require @workers.get(picker)?.task == :pushing(push)
  claim touches_no_cart(old self, self, picker)
  claim counts_silent_wait(old self, self, picker)

  @spend(picker, :radio)
  silent_wait = if @network.has_own_outage(picker) {
    push.silent_wait + tick_length
  } else {
    push.silent_wait
  }

  if silent_wait < max_silent_wait {
    @workers[picker].task = :pushing(Push { ..push, silent_wait })
  } else {
    @leave_line(picker, :no_radio, Absence { is_off_air: true })
  }
}

fn Shift.push_cart(edit self, picker: PickerId, push: Push, goal: Millimetres) {
  proved require may_touch(self, self, picker, push.cart)
  claim touches_own_cart(old self, self, picker)

  stride = @stride(picker)
  wanted = min(stride, goal - @lane.position(push.cart))
  moved = @lane.advance(push.cart, wanted)
  @workers[picker].position = @lane.position(push.cart)
  @workers[picker].task = :pushing(Push { ..push, pick_progress: 0s, silent_wait: 0s })

  // Someone who trails a slower cart is blocked for a part of each tick.
  blocked = if moved < wanted { tick_length - tick_length * moved / stride } else { 0s }
  stretch = Stretch.at_speed(moved, @plan.pickers[picker].speed, blocked)
  spec meter = @network.handhelds[picker].own_meter()
  @network.input(picker, :pushed(stretch))
  proof true_pace.picker_pushes(
    meter,
    @network.handhelds[picker].own_meter(),
    @plan.pickers[picker],
    stretch,
  )
  @spend(picker, :blocked, blocked)
  @spend(picker, :working, tick_length - blocked)

  // Nobody may pass a parked cart, so the only way to get on is to move up and push it.
  if moved < wanted and @is_parked(push.cart - 1) {
    @leave_cart(picker, push.cart, :moved_up)
    @workers[picker].task = :fetching(push.cart - 1)
  }
}

fn Shift.pick(edit self, picker: PickerId, push: Push, shelf: ShelfId) {
  proved require may_touch(self, self, picker, push.cart)
  proved require @network.handhelds[picker].next_pick()?.shelf() == shelf
  proved require @workers[picker].task == :pushing(push)
  claim touches_own_cart(old self, self, picker)

  @spend(picker, :working)
  progress = push.pick_progress + tick_length
  is_done = progress >= @plan.pickers[picker].pick_time
  @workers[picker].task =
    :pushing(Push { ..push, pick_progress: if is_done { 0s } else { progress }, silent_wait: 0s })
  if not is_done { return }

  edit stock = @stock[shelf.item][shelf.index]
  if stock == 0 {
    return @network.input(picker, :reached(:shelf_empty, progress))
  }

  if edit stock is some(left) { left -= 1 }
  @carts[push.cart].contents.get_or_insert(shelf.item, 0) += 1
  @network.input(picker, :reached(:picked, progress))
}

fn Shift.is_waiting_for_handheld(self, picker: PickerId) -> Bool {
  :pushing(push) = @workers[picker].task else return false
  @network.now >= push.ready_at and @network.instruction(picker) is :wait
}

// A picker first finishes the unit in hand, and any exchange that their handheld is waiting on.
fn Shift.can_stop(self, picker: PickerId) -> Bool {
  :pushing(push) = @workers[picker].task else return true
  is_working = @network.instruction(picker) is :push_to(_) | :pick(_)
  is_working and @network.now >= push.ready_at and push.pick_progress == 0s
}

// The picker sets off for the cart behind this one, unless the caller then gives them another task.
fn Shift.let_go(edit self, picker: PickerId, cart: CartId) {
  @network.input(picker, :let_go)
  @workers[picker].task = :walking_back(cart + 1)
}

// The cart isn't finished, so the reason is kept for the record of its next handover.
fn Shift.leave_cart(edit self, picker: PickerId, cart: CartId, reason: Reason) {
  @carts[cart].left_because = reason
  @let_go(picker, cart)
}
