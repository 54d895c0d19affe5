// The packets that are in the air, and the order in which they come down.
//
// Those that are due at the same moment leave `queue` in an order that depends on all that has been
// in it, even packets that are due much later. That does no harm, except for a packet that's in the
// air all through an outage. Had the outage been longer, that one would have been dropped, so the
// outage's length would change the order of other packets before it was over. So such a packet is
// held back, and joins the queue only when it's due.
//
// One heap that broke ties by `number` would do too, but would change the report that a seed gives.
import ./messages { Envelope }

// Messages are numbered as they're sent.
pub data Packet { arrives_at: Duration, number: Size, envelope: Envelope }

pub type Airwaves { queue: Heap<Packet>, held_back: Heap<Packet> }

fn arrives_first(a: Packet, b: Packet) -> Bool { a.arrives_at < b.arrives_at }

// Held packets never tie, unless they're copies, so none can affect the order of the others.
fn is_released_first(a: Packet, b: Packet) -> Bool {
  (a.arrives_at, a.number) < (b.arrives_at, b.number)
}

pub spec fn Airwaves.packets(self) -> [Packet] { @queue.items() + @held_back.items() }

pub fn Airwaves.new() -> Airwaves { Airwaves { queue: Heap(), held_back: Heap() } }

pub fn Airwaves.add(edit self, take packet: Packet) { @queue.push(packet, arrives_first) }

// The packet still arrives on time, but has no effect on any other until then.
pub fn Airwaves.hold_back(edit self, take packet: Packet) {
  @held_back.push(packet, is_released_first)
}

// Removes the earliest packet that's due by now.
pub fn Airwaves.take_due(edit self, now: Duration) -> Packet? {
  claim every packet in @packets() { (old self).packets().has(packet) }
  claim if result is some(packet) { (old self).packets().has(packet) }

  while @held_back.peek() is some(next) and next.arrives_at <= now {
    @queue.push(try @held_back.pop(is_released_first), arrives_first)
  }

  if (try @queue.peek()).arrives_at > now { return none }
  @queue.pop(arrives_first)
}
