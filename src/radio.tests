// Sends a thousand numbered messages from picker 0 at 10s. Returns those that arrive by `deadline`.
fn arrivals(conditions: Conditions, deadline: Duration) -> List<Int> {
  var radio = Radio(conditions, 1), numbers = List<Int>()
  for n in 0..1000 {
    radio.send(:handheld(0), Envelope { to: :desk, message: :closed(n) }, 10s)
  }

  while radio.next_arrival(deadline) is some(envelope) {
    if envelope.message is :closed(n) { numbers.push(n) }
  }

  numbers
}

test "a perfect radio delivers everything once, though not at once" {
  expect arrivals(Conditions {}, 10s).is_empty()
  expect arrivals(Conditions {}, 10.1s).sorted() == List.filled_by(1000, n => Int(n))
}

test "messages are lost, repeated and delayed about as often as asked" {
  expect 650 < arrivals(Conditions { loss: 30 }, 11s).size < 750
  expect 1250 < arrivals(Conditions { repeats: 30 }, 11s).size < 1350
  expect 450 < arrivals(Conditions { max_delay: 4s }, 12s).size < 550
  expect arrivals(Conditions { max_delay: 4s }, 14.1s).size == 1000
}

fn arrivals_despite(outage: Outage) -> Int { arrivals(Conditions { outages: [outage] }, 11s).size }

test arrivals_despite {
  Outage { span: Span { from: 10s, until: 11s } }            => 0
  Outage { span: Span { from: 9s, until: 10s } }             => 1000
  Outage { span: Span { from: 10s, until: 11s }, picker: 0 } => 0
  Outage { span: Span { from: 10s, until: 11s }, picker: 1 } => 1000
}

test "an outage cuts off what's sent to its picker too, and each lost message is counted" {
  var radio = Radio(
    Conditions { loss: 30, outages: [Outage { span: Span { from: 0s, until: 9s }, picker: 0 }] },
    1,
  )
  for n in 0..1000 {
    radio.send(:desk, Envelope { to: :handheld(n % 2), message: :closed(n) }, 1s)
  }

  var arrived = 0
  while radio.next_arrival(2s) is some(envelope) {
    expect envelope.to == :handheld(1)
    arrived += 1
  }

  radio.count_losses(2s)
  expect 300 < arrived < 400
  expect radio.sent == 1000 and radio.lost == 1000 - arrived
}

test "a delayed message is lost if every copy would arrive during an outage, and is counted once" {
  outage = Outage { span: Span { from: 11s, until: 13s } }
  var radio = Radio(Conditions { repeats: 50, max_delay: 4s, outages: [outage] }, 1)
  for n in 0..1000 {
    radio.send(:handheld(0), Envelope { to: :desk, message: :closed(n) }, 10s)
  }

  var arrived = Set<Int>()
  while radio.next_arrival(15s) is some(envelope) {
    if envelope.message is :closed(n) { arrived.add(n) }
  }

  radio.count_losses(15s)
  expect 575 < arrived.size < 675  // Half of the single ones, and three quarters of the repeated.
  expect radio.lost == 1000 - arrived.size
}

// The delays are short, so many messages arrive together, and their order is easily upset.
test "what has arrived, and in what order, doesn't depend on how long an outage will last" (
  seed: u32,
) {
  var rng = random.new(seed)
  (from, deadline) = (10s + 1ms * rng.between(1, 100), 10s + 1ms * rng.between(1, 100))
  until = max(from, deadline) + 1ms * rng.between(1, 100)
  other = Outage {
    span: Span { from: 10s + 1ms * rng.between(1, 20), until: 10s + 1ms * rng.between(21, 40) },
  }

  short = Conditions {
    repeats: 30,
    max_delay: 200ms,
    outages: [other, Outage { span: Span { from, until } }],
  }

  long = Conditions { ..short, outages: [other, Outage { span: Span { from, until: 1h } }] }
  expect arrivals(short, deadline) == arrivals(long, deadline)
}

test "a message that's in the air all through an outage arrives when it's due" {
  clear = Conditions { max_delay: 4s }
  interrupted = Conditions { ..clear, outages: [Outage { span: Span { from: 11s, until: 12s } }] }
  deadline = each(12s, 12.1s, 13s, 15s)
  lost = Set.of(arrivals(clear, 12s)).difference(Set.of(arrivals(clear, 11s)))
  expect arrivals(interrupted, deadline).sorted()
    == arrivals(clear, deadline).filter(n => not lost.has(n)).sorted()
}
