// The simulated radio. It loses, repeats and delays messages, but never makes one up.
import random
import ./airwaves { Airwaves, Packet }
import ./messages { Envelope, Node }
import ./units { PickerId, Span }

pub type Percent = Int where 0 <= it <= 99  // If everything were lost, a shift would never end.

pub type Delay = Duration where it >= 0s

// A time when nothing reaches or leaves one picker's handheld, or with no picker, anyone's.
pub data Outage { span: Span, picker: PickerId? = none }

pub data Conditions {
  loss: Percent = 0,
  repeats: Percent = 0,
  max_delay: Delay = 0s,
  outages: List<Outage> = [],
}

// Nothing arrives at the very time that it's sent, so an answer always comes on a later tick.
const min_delay = 1us

const lookahead = 1m

pub type Radio {
  pub readonly conditions: Conditions,
  rng: random.Rng,
  // A plan may have thousands of outages, so each message is only checked against these.
  nearby_outages: List<Outage>,
  looked_ahead_at: Duration = 0s,
  airwaves: Airwaves = Airwaves(),
  losses_due: Heap<Duration> = Heap(),  // A message is lost when its last copy fails to arrive.
  pub readonly sent: Size = 0,
  pub readonly lost: Size = 0,
}
  claim @nearby_outages == @conditions.outages_near(@looked_ahead_at)
  // Nothing reaches a node while its radio is out.
  claim every packet in @packets() {
    is_on_air(@conditions, packet.envelope.to, packet.arrives_at)
  }

pub spec fn Radio.packets(self) -> [Packet] { @airwaves.packets() }

// Any outage at that time is for some other picker.
spec fn is_on_air(conditions: Conditions, node: Node, time: Duration) -> Bool {
  every outage in conditions.outages {
    if outage.span.from <= time < outage.span.until {
      outage.picker is some(picker) and node != :handheld(picker)
    }
  }
}

pub spec fn is_named_by_outage(conditions: Conditions, picker: Int, time: Duration) -> Bool {
  any outage in conditions.outages {
    outage.picker == picker and outage.span.from <= time < outage.span.until
  }
}

pub fn Radio.new(conditions: Conditions, seed: Int) -> Radio {
  claim result.packets().is_empty() and result.conditions == conditions

  Radio { conditions, rng: random.new(seed), nearby_outages: conditions.outages_near(0s) }
}

// Those that could catch a message that's sent within `lookahead` of this time.
fn Conditions.outages_near(self, time: Duration) -> List<Outage> {
  last_arrival = time + lookahead + min_delay + @max_delay
  @outages.filter(outage => time < outage.span.until and outage.span.from <= last_arrival)
}

pub fn Radio.has_looked_ahead_to(self, time: Duration) -> Bool {
  @looked_ahead_at <= time <= @looked_ahead_at + lookahead
}

pub fn Radio.look_ahead(edit self, now: Duration) {
  if @has_looked_ahead_to(now) { return }
  @looked_ahead_at = now
  @nearby_outages = @conditions.outages_near(now)
}

// No outage affects what's sent from now on.
pub fn Radio.end_outages(edit self) {
  @conditions.outages.clear()
  @nearby_outages.clear()
}

// Whether an outage names this picker. One that's for everyone doesn't count.
pub fn Radio.has_own_outage(self, picker: PickerId, now: Duration) -> Bool {
  require @has_looked_ahead_to(now)
  claim result == is_named_by_outage(@conditions, picker, now)

  @nearby_outages.any(outage => outage.picker == picker and outage.cuts_off(:handheld(picker), now))
}

fn is_earlier(a: Duration, b: Duration) -> Bool { a < b }

fn Outage.cuts_off(self, node: Node, now: Duration) -> Bool {
  @span.covers(now) and (@picker is not some(picker) or node == :handheld(picker))
}

// Whether it starts to cut off a packet's receiver while that packet is in the air.
fn Outage.begins_in_flight(self, to: Node, sent_at: Duration, arrives_at: Duration) -> Bool {
  sent_at < @span.from <= arrives_at and @cuts_off(to, @span.from)
}

pub fn Radio.send(edit self, sender: Node, take envelope: Envelope, now: Duration) {
  claim every packet in @packets() {
    packet.envelope == envelope or (old self).packets().has(packet)
  }

  // Nothing leaves a node while its radio is out.
  claim is_on_air(@conditions, sender, now) or identical(@packets(), (old self).packets())

  @look_ahead(now)
  @sent += 1
  is_cut_off =
    @nearby_outages.any(outage => outage.cuts_off(sender, now) or outage.cuts_off(envelope.to, now))
  if is_cut_off or @rng.below(100) < @conditions.loss {
    @lost += 1
    return
  }

  is_repeated = @rng.below(100) < @conditions.repeats
  if is_repeated {
    fates = (@launch(envelope, now), @launch(envelope, now))
    if fates is (:dropped(first), :dropped(second)) {
      @losses_due.push(max(first, second), is_earlier)
    }
  } else if @launch(envelope, now) is :dropped(due) {
    @losses_due.push(due, is_earlier)
  }
}

// What becomes of one copy of a message. It's dropped if it's due to arrive during an outage.
type Fate = on_its_way | dropped(due: Duration)

// This runs for every message, and is worth inlining.
inline fn Radio.launch(edit self, take envelope: Envelope, now: Duration) -> Fate {
  proved require @has_looked_ahead_to(now)

  delay = min_delay + 1ms * @rng.between(0, @conditions.max_delay.ms())
  arrives_at = now + delay
  to = envelope.to
  if @nearby_outages.any(outage => outage.cuts_off(to, arrives_at)) { return :dropped(arrives_at) }

  packet = Packet { arrives_at, number: @sent, envelope }
  if @nearby_outages.any(outage => outage.begins_in_flight(to, now, arrives_at)) {
    @airwaves.hold_back(packet)
  } else {
    @airwaves.add(packet)
  }

  :on_its_way
}

// A loss isn't counted until the message was due, since the shift may be over by then.
pub fn Radio.count_losses(edit self, now: Duration) {
  while @losses_due.peek() is some(due) and due <= now {
    @losses_due.pop(is_earlier)
    @lost += 1
  }
}

pub fn Radio.next_arrival(edit self, now: Duration) -> Envelope? {
  claim every packet in @packets() { (old self).packets().has(packet) }
  claim if result is some(envelope) {
    any packet in (old self).packets() { packet.envelope == envelope }
  }

  (try @airwaves.take_due(now)).envelope
}
