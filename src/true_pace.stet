// Why time spent blocked doesn't count against anyone. Nothing here runs. It sets what a handheld
// measures beside the speeds in the plan, in which blocking, breaks and faults have no part.
import ./pace {
  Member, Meter, Pace, Stretch, Workload, adds_stretch, has_no_full_meter, is_in_range, is_pace_of,
  max_micros, micros_per_line, micros_per_pick,
}
import ./plan { Picker, Plan }

// It has just the time that its distance and its picks take this picker.
pub spec fn is_true_meter(meter: Meter, picker: Picker) -> Bool {
  pushing = meter.pushing_time.micros()
  meter.distance >= 0
    and meter.overrun >= 0
    and pushing >= 0
    and (pushing == max_micros
      or pushing * picker.speed == meter.distance * 1_000_000 + meter.overrun)
    and meter.picking_time.micros() == min(meter.picks * picker.pick_time.micros(), max_micros)
}

spec fn is_true_member(member: Member, picker: Picker) -> Bool {
  is_true_meter(member.meter, picker) and member.speed == picker.speed
}

// It's what an average order would take this picker alone, to the nearest tenth of a second.
// There's no slack, so nothing that happens in a shift can tell two equally fast pickers apart.
pub spec fn is_true_pace(time: Duration, picker: Picker, workload: Workload) -> Bool {
  if picker.speed <= 0 or workload.orders == 0 { return false }
  alone = workload.line_length * 1_000_000 / picker.speed
    + picker.pick_time.micros() * workload.units / workload.orders
  time.micros() == (alone + 50_000) / 100_000 * 100_000
}

pub proof fn picker_pushes(before: Meter, after: Meter, picker: Picker, stretch: Stretch) {
  require is_true_meter(before, picker), adds_stretch(before, after, stretch), picker.is_valid()
  require stretch.distance >= 0, stretch.overrun >= 0
  require (stretch.elapsed - stretch.blocked).micros() * picker.speed
    == stretch.distance * 1_000_000 + stretch.overrun
  claim is_true_meter(after, picker)
}

pub proof fn true_meter_gives_true_pace(
  pace: Pace,
  member: Member,
  team: [Member],
  picker: Picker,
  workload: Workload,
) {
  require is_true_member(member, picker), picker.is_valid()
  require member.meter.distance > 0, member.meter.picks > 0 or workload.units == 0
  require is_pace_of(pace, member, team, workload), is_in_range(member, team, workload)
  claim is_true_pace(pace.time, picker, workload)

  scales_to_line(member.meter.pushing_time.micros(), picker.speed, workload.line_length * 1_000_000)
}

proof fn scales_to_line(micros: Int, speed: Int, line: Int) {
  require micros > 0, speed > 0, line >= 0
  claim micros * line / (micros * speed) == line / speed
}

// Why no pace is cut short. The line takes at most a million seconds, and a pick at most 600.
pub proof fn limits_keep_paces_in_range(team: [Member], plan: Plan, workload: Workload) {
  require plan.is_valid(), team.size == plan.pickers.size, has_no_full_meter(team)
  require workload.line_length == plan.line_length, workload.units == plan.units()
  require every picker, member in team { is_true_member(member, plan.pickers[picker]) }
  claim every member in team { is_in_range(member, team, workload) }

  sum_le(
    team,
    member => member.meter.picking_time.micros(),
    member => 600_000_000 * member.meter.picks,
  )
  prove every member in team { 0 <= micros_per_pick(member, team) <= 600_000_000 }
  prove every member in team { micros_per_line(member, workload) <= 1_000_000_000_000 } by {
    if member.meter.distance > 0 {
      scales_to_line(
        member.meter.pushing_time.micros(),
        member.speed,
        workload.line_length * 1_000_000,
      )
    }
  }
}
