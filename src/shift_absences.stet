// Leaving the line for a break, a dead battery or an outage, and coming back. These can overlap,
// and a picker comes back once all are over.
part of shift

// A turn is what a picker did in the tick that has just ended, so their breaks and batteries go by
// when that tick began. Outages go by the clock, since a message is sent or arrives in an instant.
fn Shift.turn_start(self) -> Duration { @network.now - tick_length }

// Someone whose battery dies drops everything, and is away until they have a new one.
fn Shift.check_battery(edit self, picker: PickerId) {
  claim touches_no_cart(old self, self, picker)
  claim @is_empty_handed(picker) or carries_on(old self, self, picker)

  is_dead = @plan.pickers[picker].dead_batteries.any(span => span.covers(@turn_start()))
  had_power = @network.handhelds[picker].has_power
  if had_power and is_dead {
    @leave_line(picker, :battery_died, @absence(picker))
    @network.input(picker, :battery_died)
  } else if not had_power and not is_dead {
    @network.input(picker, :new_battery)
  }
}

fn Shift.start_break_if_due(edit self, picker: PickerId) {
  claim touches_no_cart(old self, self, picker)
  claim @is_empty_handed(picker) or carries_on(old self, self, picker)

  next = @plan.pickers[picker].breaks.get(@workers[picker].breaks_taken) else return
  if @turn_start() < next.from or @is_away(picker) or not @can_stop(picker) { return }
  @workers[picker].breaks_taken += 1
  @leave_line(picker, :took_break, Absence { ..@absence(picker), break_left: next.length() })
}

// It's empty for someone who's on the line.
fn Shift.absence(self, picker: PickerId) -> Absence {
  if @workers[picker].task is :absent(absence) { absence } else { Absence {} }
}

// Whether they're on a break or have a dead battery, which both count as Away.
fn Shift.is_away(self, picker: PickerId) -> Bool {
  @absence(picker).break_left > 0s or not @network.handhelds[picker].has_power
}

// The picker parks their cart, if they have one, and waits at packing. They may be there already.
fn Shift.leave_line(edit self, picker: PickerId, reason: Reason, absence: Absence) {
  if @workers[picker].task is :pushing(push) { @leave_cart(picker, push.cart, reason) }
  @workers[picker].task = :absent(absence)
  @workers[picker].position = @plan.line_length
}

// People come back in at packing, and find their place in the lineup by walking back from there.
fn Shift.stay_away_or_come_back(edit self, picker: PickerId, absence: Absence) {
  proved require @is_empty_handed(picker)
  claim touches_no_cart(old self, self, picker)

  if @is_away(picker) {
    break_left = max(absence.break_left - tick_length, 0s)
    @workers[picker].task = :absent(Absence { ..absence, break_left })
    @spend(picker, :away)
  } else if absence.is_off_air and @network.has_own_outage(picker) {
    @spend(picker, :radio)
  } else {
    @workers[picker].task = :walking_back(@lane.front)
    @walk_back(picker, @lane.front)
  }
}
