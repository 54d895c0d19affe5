// Where a picker's time went.

pub table Activity | title: Str {
  working          | "Working"   // Pushing a cart, or picking.
  blocked          | "Blocked"   // By the cart ahead, or by the one that has just left the start.
  walking          | "Walking"   // Without a cart.
  handover         | "Handover"  // Taking a cart, or waiting for its picker to finish a pick.
  radio            | "Radio"     // Waiting for a handheld, even a teammate's, or off the air.
  away             | "Away"
  idle             | "Idle"  // With no cart left to take, or no order waiting.
}

pub type Timesheet { times: List<Duration> }

pub fn Timesheet.new() -> Timesheet { Timesheet { times: Activity.all.map(_ => 0s) } }

pub fn Timesheet.time(self, activity: Activity) -> Duration { @times[Int(activity)] }

pub fn Timesheet.add(edit self, activity: Activity, time: Duration) {
  @times[Int(activity)] += time
}
