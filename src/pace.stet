// Measures each picker's pace, and proposes a lineup from those.
import ./units { Millimetres, Nanometres, PickerId }

// Pushing and picking are timed apart, since one part of the line may have more picks than another.
pub data Meter {
  distance: Millimetres = 0,
  overrun: Nanometres = 0,  // Of all its stretches.
  pushing_time: Duration = 0s,
  picks: Size = 0,
  picking_time: Duration = 0s,
}

// A stretch of time spent pushing a cart, of which `blocked` went in waiting for the cart ahead.
pub data Stretch {
  distance: Millimetres,
  elapsed: Duration,
  blocked: Duration,
  // The time is rounded up to a microsecond, so it's enough for this much more than the distance.
  // Without it, a pace would depend on how often someone had to stop in mid-stride.
  overrun: Nanometres = 0,
}

// `speed` is how far the cart goes in a second.
pub fn Stretch.at_speed(distance: Millimetres, speed: Millimetres, blocked: Duration) -> Stretch {
  nanometres = distance * 1_000_000
  micros = nanometres.ceil_div(speed)
  overrun = micros * speed - nanometres
  Stretch { distance, elapsed: 1us * micros + blocked, blocked, overrun }
}

pub spec fn adds_stretch(before: Meter, after: Meter, stretch: Stretch) -> Bool {
  after.distance == before.distance + stretch.distance
    and after.overrun == before.overrun + stretch.overrun
    and after.pushing_time == before.pushing_time + (stretch.elapsed - stretch.blocked)
    and after.picks == before.picks
    and after.picking_time == before.picking_time
}

pub spec fn adds_pick(before: Meter, after: Meter, time: Duration) -> Bool {
  after.picks == before.picks + 1
    and after.picking_time == before.picking_time + time
    and after.distance == before.distance
    and after.overrun == before.overrun
    and after.pushing_time == before.pushing_time
}

pub fn Meter.add_stretch(edit self, stretch: Stretch) {
  claim adds_stretch(old self, self, stretch)

  // However long someone stands blocked, it leaves no trace.
  claim if stretch == Stretch { distance: 0, elapsed: stretch.blocked, blocked: stretch.blocked } {
    self == old self
  }

  @distance += stretch.distance
  @overrun += stretch.overrun
  @pushing_time += stretch.elapsed - stretch.blocked
}

pub fn Meter.add_pick(edit self, time: Duration) {
  claim adds_pick(old self, self, time)

  @picks += 1
  @picking_time += time
}

// Both are readings of one meter, which only counts up.
pub fn Meter.is_newer_than(self, other: Meter) -> Bool {
  @distance > other.distance or @picks > other.picks
}

// What's known of one picker. The speed is theirs in the plan, and only counts if they never pushed
// a cart.
pub data Member { meter: Meter, speed: Millimetres }

// The shift's work, from which an average order is worked out.
pub data Workload { line_length: Millimetres, orders: Size, units: Size }

// Why a pace isn't wholly measured.
pub type Guess = never_pushed | never_picked

// How long a picker would take over an average order alone, to a tenth of a second. So a longer
// time is slower.
pub data Pace { time: Duration, guess: Guess? = none }

pub data Proposal {
  lineup: List<PickerId>,  // It begins at the start of the line.
  paces: List<Pace>?,  // By picker. With no orders there's no average one, so nobody has a pace.
}

// A longer Duration than this, which is some 36,000 years, is cut short.
pub const max_micros = 1 << 60

// The next two are in microseconds, and each division rounds down.
pub spec fn micros_per_pick(member: Member, team: [Member]) -> Int {
  if member.meter.picks > 0 {
    return member.meter.picking_time.micros() / member.meter.picks
  }

  picks = team.sum(other => other.meter.picks)
  if picks == 0 { 0 } else { team.sum(other => other.meter.picking_time.micros()) / picks }
}

pub spec fn micros_per_line(member: Member, workload: Workload) -> Int {
  meter = member.meter
  if meter.distance == 0 {
    if member.speed == 0 { 0 } else { workload.line_length * 1_000_000 / member.speed }
  } else {
    meter.pushing_time.micros() * workload.line_length * 1_000_000
      / (meter.distance * 1_000_000 + meter.overrun)
  }
}

// The team has spent less than `max_micros` picking, and each of them less than that pushing.
pub spec fn has_no_full_meter(team: [Member]) -> Bool {
  team.sum(member => member.meter.picking_time.micros()) < max_micros
    and every member in team { member.meter.pushing_time.micros() < max_micros }
}

// No time is negative, or long enough to be cut short.
pub spec fn is_in_range(member: Member, team: [Member], workload: Workload) -> Bool {
  meter = member.meter
  member.speed > 0
    and meter.distance >= 0
    and meter.overrun >= 0
    and 0 <= meter.pushing_time.micros() < max_micros
    and 0 <= meter.picking_time.micros() < max_micros
    and workload.line_length >= 0
    and (every other in team { other.meter.picking_time >= 0s })
    and team.sum(other => other.meter.picking_time.micros()) < max_micros
    and micros_per_line(member, workload) + micros_per_pick(member, team) * workload.units
      < max_micros / 2
}

// A pace is the time to push a cart down the whole line and pick an average order's units, at the
// rates on that picker's meter, to the nearest tenth of a second.
pub spec fn is_whole_pace(
  time: Duration,
  member: Member,
  team: [Member],
  workload: Workload,
) -> Bool {
  if workload.orders == 0 { return false }
  exact = micros_per_line(member, workload)
    + micros_per_pick(member, team) * workload.units / workload.orders
  time.micros() == (exact + 50_000) / 100_000 * 100_000
}

// A pace is called a guess just if its picker never pushed a cart, or else never picked though
// there was something to pick.
pub spec fn is_guess_for(guess: Guess?, meter: Meter, workload: Workload) -> Bool {
  match guess {
    some(:never_pushed) => meter.distance == 0
    some(:never_picked) => meter.distance != 0 and meter.picks == 0 and workload.units > 0
    none => meter.distance != 0 and (meter.picks > 0 or workload.units == 0)
  }
}

pub spec fn is_pace_of(pace: Pace, member: Member, team: [Member], workload: Workload) -> Bool {
  is_guess_for(pace.guess, member.meter, workload)
    and if is_in_range(member, team, workload) { is_whole_pace(pace.time, member, team, workload) }
}

pub spec fn are_paces_of(paces: [Pace], team: [Member], workload: Workload) -> Bool {
  paces.size == team.size
    and every picker, member in team { is_pace_of(paces[picker], member, team, workload) }
}

fn measure(team: [Member], workload: Workload) -> List<Pace> {
  proved require workload.orders > 0
  claim are_paces_of(result, team, workload)

  // Someone whose part of the line had no picks is taken to pick as the rest of the team does.
  var total = Meter {}
  for picker, member in team {
    invariant total.picks == team[..picker].sum(other => other.meter.picks)
    invariant if every other in team { other.meter.picking_time >= 0s } {
      total.picking_time.micros()
        == min(team[..picker].sum(other => other.meter.picking_time.micros()), max_micros)
    }

    total.picks += member.meter.picks
    total.picking_time += member.meter.picking_time
  }

  team.map(member => {
    pick_time = time_per_pick(if member.meter.picks > 0 { member.meter } else { total })
    pace(member, pick_time, workload)
  })
}

fn time_per_pick(meter: Meter) -> Duration {
  if meter.picks == 0 { 0s } else { meter.picking_time / meter.picks }
}

fn time_per_line(member: Member, workload: Workload) -> Duration {
  meter = member.meter
  line_nanometres = i128(workload.line_length) * 1_000_000
  if meter.distance == 0 { return 1us * Int(line_nanometres / member.speed) }
  timed_nanometres = i128(meter.distance) * 1_000_000 + meter.overrun
  1us * Int(line_nanometres * meter.pushing_time.micros() / timed_nanometres)
}

fn guess(meter: Meter, workload: Workload) -> Guess? {
  if meter.distance == 0 { return :never_pushed }
  if meter.picks == 0 and workload.units > 0 { :never_picked } else { none }
}

fn pace(member: Member, pick_time: Duration, workload: Workload) -> Pace {
  total = time_per_line(member, workload) + pick_time * workload.units / workload.orders
  Pace { time: (total + 50ms).round_down(100ms), guess: guess(member.meter, workload) }
}

pub spec fn has_everyone_once(lineup: [PickerId], team_size: Int) -> Bool {
  lineup.size == team_size
    and (every picker in 0..team_size {
      any listed in lineup { listed == picker }
    })
    and every picker in lineup { picker < team_size }
}

// Nobody is put behind a slower picker, who would block them.
pub spec fn is_slowest_first(lineup: [PickerId], paces: [Pace]) -> Bool {
  has_everyone_once(lineup, paces.size) and every i in 0..lineup.size {
    every j in i + 1..lineup.size { paces[lineup[j]].time <= paces[lineup[i]].time }
  }
}

// Picker n has paces[n]. Those who tie keep their order.
fn slowest_first(paces: [Pace]) -> List<PickerId> {
  claim is_slowest_first(result, paces)

  var lineup = lineup_as_used(paces.size)
  lineup.sort_with((a, b) => paces[a].time > paces[b].time)
  lineup
}

fn lineup_as_used(team_size: Size) -> List<PickerId> {
  List.filled_by(team_size, picker => PickerId(picker))
}

// Nobody is left out of the ranking, however little they did.
pub spec fn is_proposal_for(proposal: Proposal, team: [Member], workload: Workload) -> Bool {
  match proposal.paces {
    some(paces) => workload.orders > 0
      and are_paces_of(paces, team, workload)
      and is_slowest_first(proposal.lineup, paces)
    none => workload.orders == 0 and has_everyone_once(proposal.lineup, team.size)
  }
}

pub fn propose(team: [Member], workload: Workload) -> Proposal {
  claim is_proposal_for(result, team, workload)

  if workload.orders == 0 {
    return Proposal { lineup: lineup_as_used(team.size), paces: none }
  }

  paces = measure(team, workload)
  Proposal { lineup: slowest_first(paces), paces }
}
