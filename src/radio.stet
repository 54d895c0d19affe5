// The simulated radio. It loses, repeats and delays messages, but never makes one up.
import random
import ./messages { Envelope, Node }
import ./units { PickerId }

pub type Percent = Int where 0 <= it <= 99  // If everything were lost, a shift would never end.
pub type Delay = Duration where it >= 0s

// A time when nothing reaches or leaves one picker's handheld, or with no picker, anyone's.
pub data Outage { from: Duration, until: Duration, picker: PickerId? = none }

pub data Conditions {
  loss: Percent = 0,
  repeats: Percent = 0,
  max_delay: Delay = 0s,
  outages: List<Outage> = [],
}

pub data Packet { arrives_at: Duration, envelope: Envelope }

// Nothing arrives at the very time that it's sent, so an answer always comes on a later tick.
const min_delay = 1us
const lookahead = 1m

pub type Radio {
  pub readonly conditions: Conditions,
  rng: random.Rng,
  // A plan may have thousands of outages, so each message is only checked against these.
  nearby_outages: List<Outage>,
  looked_ahead_at: Duration = 0s,
  pub readonly in_flight: Heap<Packet> = Heap(),
  pub readonly sent: Size = 0,
  pub readonly lost: Size = 0,
}
  claim @nearby_outages == @conditions.outages_near(@looked_ahead_at)
  // Nothing reaches a node while its radio is out.
  claim every packet in @in_flight.items() {
    is_on_air(@conditions, packet.envelope.to, packet.arrives_at)
  }

// Any outage at that time is for some other picker.
spec fn is_on_air(conditions: Conditions, node: Node, time: Duration) -> Bool {
  every outage in conditions.outages {
    if outage.from <= time < outage.until {
      outage.picker is some(picker) and node != :handheld(picker)
    }
  }
}

pub spec fn is_named_by_outage(conditions: Conditions, picker: Int, time: Duration) -> Bool {
  any outage in conditions.outages {
    outage.picker == picker and outage.from <= time < outage.until
  }
}

pub fn Radio.new(conditions: Conditions, seed: Int) -> Radio {
  claim result.in_flight.size == 0 and result.conditions == conditions

  Radio { conditions, rng: random.new(seed), nearby_outages: conditions.outages_near(0s) }
}

// Those that could catch a message that's sent within `lookahead` of this time.
fn Conditions.outages_near(self, time: Duration) -> List<Outage> {
  last_arrival = time + lookahead + min_delay + @max_delay
  @outages.filter(outage => time < outage.until and outage.from <= last_arrival)
}

pub fn Radio.has_looked_ahead_to(self, time: Duration) -> Bool {
  @looked_ahead_at <= time <= @looked_ahead_at + lookahead
}

pub fn Radio.look_ahead(edit self, now: Duration) {
  if @has_looked_ahead_to(now) { return }
  @looked_ahead_at = now
  @nearby_outages = @conditions.outages_near(now)
}

// Whether an outage names this picker. One that's for everyone doesn't count.
pub fn Radio.has_own_outage(self, picker: PickerId, now: Duration) -> Bool {
  require @has_looked_ahead_to(now)
  claim result == is_named_by_outage(@conditions, picker, now)

  @nearby_outages.any(outage => outage.picker == picker and outage.cuts_off(:handheld(picker), now))
}

fn arrives_first(a: Packet, b: Packet) -> Bool { a.arrives_at < b.arrives_at }

fn Outage.cuts_off(self, node: Node, now: Duration) -> Bool {
  @from <= now < @until and (@picker is not some(picker) or node == :handheld(picker))
}

pub fn Radio.send(edit self, sender: Node, take envelope: Envelope, now: Duration) {
  claim every packet in @in_flight.items() {
    packet.envelope == envelope or (old @in_flight).items().has(packet)
  }

  // Nothing leaves a node while its radio is out.
  claim is_on_air(@conditions, sender, now) or identical(@in_flight, old @in_flight)

  @look_ahead(now)
  @sent += 1
  is_cut_off =
    @nearby_outages.any(outage => outage.cuts_off(sender, now) or outage.cuts_off(envelope.to, now))
  if is_cut_off or @rng.below(100) < @conditions.loss {
    @lost += 1
    return
  }

  packets_before = @in_flight.size
  if @rng.below(100) < @conditions.repeats { @launch(envelope, now) }
  @launch(envelope, now)
  if @in_flight.size == packets_before { @lost += 1 }
}

// A copy that would arrive during an outage is dropped.
fn Radio.launch(edit self, take envelope: Envelope, now: Duration) {
  proved require @has_looked_ahead_to(now)

  delay = min_delay + 1ms * @rng.between(0, @conditions.max_delay.ms())
  arrives_at = now + delay
  if @nearby_outages.any(outage => outage.cuts_off(envelope.to, arrives_at)) { return }
  @in_flight.push(Packet { arrives_at, envelope }, arrives_first)
}

pub fn Radio.next_arrival(edit self, now: Duration) -> Envelope? {
  claim every packet in @in_flight.items() { (old @in_flight).items().has(packet) }
  claim if result is some(envelope) {
    any packet in (old @in_flight).items() { packet.envelope == envelope }
  }

  if (try @in_flight.peek()).arrives_at > now { return none }
  (try @in_flight.pop(arrives_first)).envelope
}
