// The lineup that the handhelds propose once the shift is over.
part of shift

// After the shift, the handhelds are put on charge, where no outage reaches them, and go on talking
// until they all agree.
pub fn Shift.proposal(self) -> Proposal {
  spec team = @team()
  spec workload = Workload {
    line_length: @plan.line_length,
    orders: @plan.orders.size,
    units: @plan.units(),
  }

  // The paces, the guesses and the lineup are from the plan and each picker's final timings, and
  // not from a reading that was out of date.
  claim is_proposal_for(result, team, workload)

  // No pace is cut short, whatever the plan, short of a shift that really takes 36,000 years' work.
  claim if result.paces is some(paces) and has_no_full_meter(team) {
    every picker, member in team { is_whole_pace(paces[picker].time, member, team, workload) }
  } by {
    true_pace.limits_keep_paces_in_range(team, @plan, workload)
  }

  // A pace that isn't called a guess is that picker's true pace, however long they were blocked.
  claim every picker, member in team {
    if result.paces is some(paces) and paces[picker].guess is none and has_no_full_meter(team) {
      is_true_pace(paces[picker].time, @plan.pickers[picker], workload)
    }
  } by {
    if result.paces is some(measured) {
      true_pace.true_meter_gives_true_pace(
        measured[picker],
        member,
        team,
        @plan.pickers[picker],
        workload,
      )
    }
  }

  var after_hours = copy @network
  after_hours.end_outages()
  for picker in 0..@workers.size { after_hours.input(picker, :new_battery) }
  while not after_hours.has_shared_readings() {
    invariant keeps_timings(@network, after_hours)

    after_hours.tick()
  }

  prove after_hours.handhelds[0].team() == team
  after_hours.handhelds[0].proposal()
}
