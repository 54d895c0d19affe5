// Measures each picker's pace, and proposes a lineup from those.
import ./units { Millimetres, PickerId }

// Pushing and picking are timed apart, since one part of the line may have more picks than another.
pub data Meter {
  distance: Millimetres = 0,
  pushing_time: Duration = 0s,
  picks: Size = 0,
  picking_time: Duration = 0s,
}

// A stretch of time spent pushing a cart, of which `blocked` went in waiting for the cart ahead.
pub data Stretch { distance: Millimetres, elapsed: Duration, blocked: Duration }

pub fn Meter.add_stretch(edit self, stretch: Stretch) {
  claim @pushing_time == old @pushing_time + (stretch.elapsed - stretch.blocked)

  // However long someone stands blocked, it leaves no trace.
  claim if stretch.distance == 0 and stretch.blocked == stretch.elapsed { self == old self }

  @distance += stretch.distance
  @pushing_time += stretch.elapsed - stretch.blocked
}

pub fn Meter.add_pick(edit self, time: Duration) {
  @picks += 1
  @picking_time += time
}

// Both are readings of one meter, which only counts up.
pub fn Meter.is_newer_than(self, other: Meter) -> Bool {
  @distance > other.distance or @picks > other.picks
}

// The shift's work, from which an average order is worked out.
pub data Workload { line_length: Millimetres, orders: Size, units: Size }

// How long a picker would take over an average order alone, to a tenth of a second. So a longer one
// is slower. It's none if they've never pushed a cart.
pub type Pace = Duration?

pub fn measure(meters: [Meter], workload: Workload) -> List<Pace> {
  claim result.size == meters.size

  // Someone whose part of the line had no picks is taken to pick as the rest of the team does.
  var team = Meter {}
  for meter in meters {
    team.picks += meter.picks
    team.picking_time += meter.picking_time
  }

  meters.map(
    meter => pace(meter, time_per_pick(if meter.picks > 0 { meter } else { team }), workload)
  )
}

fn time_per_pick(meter: Meter) -> Duration {
  if meter.picks == 0 { 0s } else { meter.picking_time / meter.picks }
}

fn pace(meter: Meter, pick_time: Duration, workload: Workload) -> Pace {
  if meter.distance == 0 or workload.orders == 0 { return none }
  pushing_micros = meter.pushing_time.micros()
      .mul_div(workload.line_length, meter.distance, :half_up)
    else panic("the slowest picker on the longest line takes only years")
  total = 1us * pushing_micros + pick_time * workload.units / workload.orders
  (total + 50ms).round_down(100ms)
}

// Picker n has paces[n]. Those with no pace go first, where a slow picker blocks nobody.
pub fn propose_lineup(paces: [Pace]) -> List<PickerId> {
  claim result.size == paces.size
  claim every picker in 0..paces.size { result.has(picker) }
  claim every picker in result { picker < paces.size }

  // Nobody is put behind a slower picker, who would block them.
  claim every i in 0..result.size {
    every j in i + 1..result.size {
      if paces[result[i]] is some(behind) { paces[result[j]] is some(ahead) and ahead <= behind }
    }
  }

  var lineup = List.filled_by(paces.size, picker => PickerId(picker))
  lineup.sort_with((a, b) => is_slower(paces[a], paces[b]))
  lineup
}

fn is_slower(a: Pace, b: Pace) -> Bool {
  second = b else return false
  first = a else return true
  first > second
}
