// The lineup that the handhelds propose once the shift is over.
part of shift

// After the shift, the handhelds are put on charge, where no outage reaches them, and go on talking
// until they all agree.
pub fn Shift.proposal(self) -> Proposal {
  spec team = @team()
  spec workload = @network.handhelds[0].setup.workload

  // Each pace is from that picker's final timings, and not from a reading that was out of date.
  claim are_paces_of(result.paces, team, workload)
  claim is_slowest_first(result.lineup, result.paces)

  // Nobody is left out of the ranking, however little they did.
  claim @plan.orders.is_empty() or every time in result.paces { time is not none }

  // No pace is cut short, whatever the plan, short of a shift that really takes 36,000 years' work.
  claim if has_no_full_meter(team) {
    every picker, member in team {
      if result.paces[picker] is some(time) { is_whole_pace(time, member, team, workload) }
    }
  } by {
    true_pace.limits_keep_paces_in_range(team, @plan, workload)
  }

  // A pace is called a guess just if its picker never pushed a cart, or else never picked though
  // there was something to pick.
  claim every picker, member in team {
    match result.guesses[picker] {
      some(:never_pushed) => result.paces[picker] is not none and member.meter.distance == 0
      some(:never_picked) =>
        member.meter.distance > 0 and member.meter.picks == 0 and @plan.units() > 0
      none => result.paces[picker] is none
        or (member.meter.distance > 0 and (member.meter.picks > 0 or @plan.units() == 0))
    }
  }

  // Any other is that picker's true pace, however long they were blocked.
  claim every picker, member in team {
    if result.paces[picker] is some(time)
        and result.guesses[picker] is none
        and has_no_full_meter(team) {
      is_true_pace(time, @plan.pickers[picker], workload)
    }
  } by {
    if result.paces[picker] is some(measured) {
      true_pace.true_meter_gives_true_pace(measured, member, team, @plan.pickers[picker], workload)
    }
  }

  var after_hours = copy @network
  after_hours.end_outages()
  for picker in 0..@workers.size { after_hours.input(picker, :new_battery) }
  while not after_hours.has_shared_readings() {
    invariant keeps_timings(@network, after_hours)

    after_hours.tick()
  }

  prove after_hours.handhelds[0].team() == team
  after_hours.handhelds[0].proposal()
}
