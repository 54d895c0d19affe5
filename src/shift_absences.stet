// Leaving the line for a break, a dead battery or an outage, and coming back.
part of shift

// Someone whose battery dies drops everything, and is away until they have a new one.
fn Shift.check_battery(edit self, picker: PickerId) {
  claim touches_no_cart(old self, self, picker)
  claim @is_empty_handed(picker) or carries_on(old self, self, picker)

  now = @network.now
  is_dead =
    @plan.pickers[picker].dead_batteries.any(span => span.start < now <= span.start + span.length)
  if is_dead and @workers[picker].task is not :away(_, _) {
    @go_away(picker, tick_length, :battery_died)
  }

  if is_dead == @network.handhelds[picker].has_power {
    @network.input(picker, if is_dead { :battery_died } else { :new_battery })
  }
}

fn Shift.start_break_if_due(edit self, picker: PickerId) {
  claim touches_no_cart(old self, self, picker)
  claim @is_empty_handed(picker) or carries_on(old self, self, picker)

  next = @plan.pickers[picker].breaks.get(@workers[picker].breaks_taken) else return
  if @network.now <= next.start or @workers[picker].task is :away(_, _) { return }
  if not @can_stop(picker) { return }
  @workers[picker].breaks_taken += 1
  @go_away(picker, next.length, :took_break)
}

fn Shift.go_away(edit self, picker: PickerId, time: Duration, reason: Reason) {
  if @workers[picker].task is :pushing(push) { @leave_cart(picker, push.cart, reason) }
  @workers[picker].task = :away(time, @workers[picker].task is :off_air)
}

// People come back in at packing, and find their place in the lineup by walking back from there.
fn Shift.stay_away(edit self, picker: PickerId, time_left: Duration, was_off_air: Bool) {
  proved require @is_empty_handed(picker)
  claim touches_no_cart(old self, self, picker)

  @spend(picker, :away)
  edit worker = @workers[picker]
  worker.position = @plan.line_length
  worker.task = if time_left > tick_length {
    :away(time_left - tick_length, was_off_air)
  } else if was_off_air {
    :off_air
  } else {
    :walking_back(0)
  }
}

fn Shift.stay_off_air(edit self, picker: PickerId) {
  proved require @is_empty_handed(picker)
  claim touches_no_cart(old self, self, picker)

  if @network.has_own_outage(picker) { return @spend(picker, :radio) }
  @workers[picker].task = :walking_back(@lane.front)
  @walk_back(picker, @lane.front)
}
