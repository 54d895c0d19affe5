// The rules that each picker's handheld follows. It knows only what its picker scans, what the
// radio brings, and the time.
import ./messages { Ask, Envelope, Grant, Message }
import ./pace { Member, Meter, Proposal, Stretch, Workload, is_proposal_for }
import ./pick_list { Line, Outcome, is_recorded }
import ./units { CartId, Millimetres, PickerId, ShelfId }

const resend_interval = 1s

const reading_interval = 30s

// What the screen tells the picker to do with the cart in hand.
pub type Instruction = wait | push_to(Millimetres) | pick(ShelfId) | drop_off

// What every handheld is told before the shift. The speeds are each picker's, as in the plan.
pub data Setup { speeds: List<Millimetres>, workload: Workload }

pub fn Setup.team_size(self) -> Size { @speeds.size }

pub data CartInHand { cart: CartId, position: Millimetres, is_closed: Bool = false }

pub type Handheld {
  pub readonly id: PickerId,
  pub readonly setup: Setup,
  pub readonly has_power: Bool = true,
  pub readonly in_hand: CartInHand? = none,
  // There can be several, since a picker who lets go of a cart keeps its list until someone asks.
  pub readonly held: Map<CartId, Grant> = Map(),
  // Grants that were passed on, in case they have to be sent again.
  pub readonly passed: Map<CartId, Grant> = Map(),
  pub readonly open_ask: Ask? = none,
  pub readonly last_asked_at: Duration = 0s,
  next_send_at: Duration = 0s,
  // Its own meter, and the newest reading that it has heard of each teammate's.
  pub readonly meters: List<Meter>,
  next_reading_at: Duration = reading_interval,
}
  claim @meters.size == @setup.team_size()
  claim every cart, grant in @held { grant.ask.cart == cart }
  claim if @open_ask is some(ask) {
    ask.picker == @id
      and ask.at <= @last_asked_at
      and not @held.has(ask.cart)
      and @in_hand?.cart == ask.cart
  }

// These three say what a step may do to a handheld's grants. custody.stet shows why that's safe.
pub spec fn gains_nothing(before: Handheld, after: Handheld) -> Bool {
  reuses_no_ask(before, after)
    and (every cart, grant in after.held { before.held.get(cart)?.lease == grant.lease })
    and every cart, grant in after.passed { before.passed.get(cart) == grant }
}

pub spec fn may_receive(before: Handheld, after: Handheld, message: Message) -> Bool {
  reuses_no_ask(before, after)
    and identical(after.passed, before.passed)
    and every cart, grant in after.held {
      before.held.get(cart)?.lease == grant.lease
        or (message is :grant(new)
          and before.open_ask == new.ask
          and new.ask.cart == cart
          and new.lease == grant.lease)
        or (message == :renewed(cart, grant.lease)
          and before.held.get(cart)?.lease.term == grant.lease.term)
    }
}

pub spec fn passes_on(before: Handheld, after: Handheld, ask: Ask, now: Duration) -> Bool {
  reuses_no_ask(before, after)
    and after.open_ask == before.open_ask
    and before.is_responsible(ask.cart, now)
    and (every cart, grant in after.held {
      cart != ask.cart and before.held.get(cart)?.lease == grant.lease
    })
    and every cart, grant in after.passed {
      before.passed.get(cart) == grant
        or (grant.ask == ask and grant.lease == before.held[ask.cart].lease)
    }
}

pub spec fn reuses_no_ask(before: Handheld, after: Handheld) -> Bool {
  after.id == before.id
    and after.last_asked_at >= before.last_asked_at
    and if after.open_ask is some(ask) { before.open_ask == ask or ask.at > before.last_asked_at }
}

// Each list that it has afterwards is one that it had in the same term, or the one that it asked
// for.
pub spec fn only_copies_lists(before: Handheld, after: Handheld, received: Message?) -> Bool {
  (every cart, grant in after.held {
    before.holds_list_of(cart, grant)
      or (received == :grant(grant) and before.open_ask == grant.ask and grant.ask.cart == cart)
  })
    and every cart, grant in after.passed {
      before.passed.get(cart) == grant or before.holds_list_of(grant.ask.cart, grant)
    }
}

pub spec fn Handheld.holds_list_of(self, cart: CartId, grant: Grant) -> Bool {
  @held.get(cart) is some(own) and own.list == grant.list and own.lease.term == grant.lease.term
}

// What it has timed of its own picker.
pub spec fn Handheld.own_meter(self) -> Meter { @meters.get(@id) else Meter {} }

// What it knows of each picker.
pub spec fn Handheld.team(self) -> [Member] {
  range_list(0, @meters.size)
    .map(picker => Member { meter: @meters[picker], speed: @setup.speeds[picker] })
}

pub fn Handheld.new(id: PickerId, setup: Setup) -> Handheld {
  Handheld { id, setup, meters: List.filled(setup.team_size(), Meter {}) }
}

fn Handheld.packing_at(self) -> Millimetres { @setup.workload.line_length }

pub fn Handheld.is_responsible(self, cart: CartId, now: Duration) -> Bool {
  @held.get(cart) is some(grant) and now < grant.lease.until
}

// The next line of the cart in hand, if the cart is at that shelf.
pub spec fn Handheld.next_pick(self) -> Line? {
  hand = try @in_hand
  list = (try @held.get(hand.cart)).list
  next = list.lines[try list.next]
  if next.position == hand.position { next } else { none }
}

pub fn Handheld.instruction(self, now: Duration) -> Instruction {
  // A picker is told to move or fill a cart only while responsible for it.
  claim if result is :push_to(_) | :pick(_) {
    @in_hand is some(hand) and @is_responsible(hand.cart, now)
  }

  claim if result is :pick(shelf) { @next_pick()?.shelf() == shelf }

  hand = @in_hand else return :wait
  if hand.is_closed { return :drop_off }
  if not @is_responsible(hand.cart, now) { return :wait }
  match @held[hand.cart].list.next_line() {
    some(line) => if line.position == hand.position {
      :pick(line.shelf())
    } else {
      :push_to(line.position)
    }
    none => if hand.position < @packing_at() { :push_to(@packing_at()) } else { :wait }
  }
}

// The picker has taken hold of this cart.
pub fn Handheld.scan(edit self, cart: CartId, position: Millimetres) {
  @let_go()
  @in_hand = CartInHand { cart, position }
  @next_send_at = 0s
}

pub fn Handheld.let_go(edit self) {
  @in_hand = none
  @open_ask = none
}

// A dead battery wipes every list, but not the meters. Their leases then run out, and the desk
// falls back on its copies.
pub fn Handheld.lose_power(edit self) {
  @has_power = false
  @let_go()
  @held.clear()
  @passed.clear()
}

pub fn Handheld.regain_power(edit self) { @has_power = true }

pub fn Handheld.record_move(edit self, stretch: Stretch) {
  edit hand = @in_hand else panic("only a cart in hand can move")
  hand.position += stretch.distance
  if hand.position == @packing_at() { @next_send_at = 0s }
  @meters[@id].add_stretch(stretch)
}

// Only the list of the cart in hand has changed, and only by this outcome.
pub spec fn records(before: Handheld, after: Handheld, outcome: Outcome) -> Bool {
  after.in_hand == before.in_hand
    and after.open_ask == before.open_ask
    and identical(after.passed, before.passed)
    and every cart, grant in after.held {
      before.held.get(cart) is some(was)
        and grant.ask == was.ask
        and grant.lease == was.lease
        and if before.in_hand?.cart == cart {
          is_recorded(was.list, grant.list, outcome)
        } else {
          grant.list == was.list
        }
    }
}

pub fn Handheld.record_pick(edit self, outcome: Outcome, time: Duration) {
  claim records(old self, self, outcome)

  hand = @in_hand else panic("only a cart in hand can be filled")
  @held[hand.cart].list.record(outcome)
  @meters[@id].add_pick(time)
  @next_send_at = 0s
}

pub fn Handheld.proposal(self) -> Proposal {
  claim is_proposal_for(result, @team(), @setup.workload)

  team = List.filled_by(@meters.size, picker => Member {
    meter: @meters[picker],
    speed: @setup.speeds[picker],
  })

  pace.propose(team, @setup.workload)
}

// Returns what's due to be sent. Nothing is acknowledged: it's all said again until it's stale.
pub fn Handheld.tick(edit self, now: Duration) -> List<Envelope> {
  claim @setup == old @setup and @own_meter() == (old self).own_meter()
  claim @in_hand == old @in_hand and only_copies_lists(old self, self, none)
  claim @open_ask == old @open_ask or @open_ask?.position == @in_hand?.position
  claim gains_nothing(old self, self)
  claim every envelope in result {
    match envelope.message {
      :ask(ask) => @open_ask == ask
      :progress(grant) | :at_packing(grant) => any _, own in @held { own == grant }
      :reading(picker, meter) => picker == @id and @meters.get(picker) == meter
      :grant(_) | :renewed(_, _) | :revoked(_, _) | :closed(_) => false
    }
  }

  if not @has_power or now < @next_send_at { return [] }
  @next_send_at = now + resend_interval
  @passed.retain((_, grant) => now < grant.lease.until)
  @ask_if_needed(now)

  var outbox = List<Envelope>()
  for _, grant in @held { outbox.push(Envelope { to: :desk, message: @report(grant) }) }
  if @open_ask is some(ask) {
    outbox.push(Envelope { to: :desk, message: :ask(ask) })
    outbox.append(@to_teammates(:ask(ask)))
  }

  if now >= @next_reading_at {
    @next_reading_at = now + reading_interval
    outbox.append(@to_teammates(:reading(@id, @meters[@id])))
  }

  outbox
}

fn Handheld.ask_if_needed(edit self, now: Duration) {
  hand = @in_hand else return
  if hand.is_closed or @held.has(hand.cart) or @open_ask is not none { return }
  if now <= @last_asked_at { return }  // The time is what tells one ask from another.
  @open_ask = Ask { picker: @id, cart: hand.cart, position: hand.position, at: now }
  @last_asked_at = now
}

fn Handheld.report(self, grant: Grant) -> Message {
  is_at_packing =
    @in_hand is some(hand) and hand.cart == grant.ask.cart and hand.position == @packing_at()
  if is_at_packing { :at_packing(grant) } else { :progress(grant) }
}

fn Handheld.to_teammates(self, message: Message) -> List<Envelope> {
  claim every envelope in result { envelope.message == message }

  var envelopes = List<Envelope>()
  for picker in 0..@setup.team_size() {
    if picker != @id { envelopes.push(Envelope { to: :handheld(picker), message }) }
  }

  envelopes
}

// Returns the answer, if there is one.
pub fn Handheld.receive(edit self, message: Message, now: Duration) -> Envelope? {
  claim @setup == old @setup and @own_meter() == (old self).own_meter()
  claim @in_hand?.cart == (old @in_hand)?.cart and @in_hand?.position == (old @in_hand)?.position
  claim only_copies_lists(old self, self, message)
  claim if message is :ask(ask) and (old @held).has(ask.cart) and not @held.has(ask.cart) {
    passes_on(old self, self, ask, now)
  } else {
    may_receive(old self, self, message)
  }

  claim if result is some(answer) {
    answer.message is :grant(grant) and @passed.get(grant.ask.cart) == grant
  }

  if not @has_power { return none }
  match message {
    :reading(picker, meter) => if picker != @id and meter.is_newer_than(@meters[picker]) {
      @meters[picker] = meter
    }
    :ask(ask) => return Envelope { to: :handheld(ask.picker), message: :grant(try @pass(ask, now)) }
    :grant(grant) => if @open_ask == grant.ask {
      @held[grant.ask.cart] = grant
      @open_ask = none
      @next_send_at = 0s
    }
    :renewed(cart, lease) => if edit @held.get(cart) is some(grant)
        and grant.lease.term == lease.term {
      grant.lease.until = max(grant.lease.until, lease.until)
    }
    :revoked(cart, term) => if @held.get(cart)?.lease.term == term { @held.swap_remove(cart) }
    :closed(cart) => @close(cart)
    :progress(_) | :at_packing(_) => {}
  }

  none
}

// The list is given up before it's sent, so two pickers never have it at once.
fn Handheld.pass(edit self, ask: Ask, now: Duration) -> Grant? {
  if @passed.get(ask.cart) is some(sent) and sent.ask == ask { return sent }

  // With no lease left, the desk may be answering this ask, so that's left to it.
  if not @is_responsible(ask.cart, now) { return none }

  // If we took hold of the cart after the asker did, nobody is waiting for this answer.
  if @in_hand?.cart == ask.cart or ask.at <= @held[ask.cart].ask.at { return none }

  grant = Grant { ..@held[ask.cart], ask }
  @held.swap_remove(ask.cart)
  @passed[ask.cart] = grant
  grant
}

fn Handheld.close(edit self, cart: CartId) {
  @held.swap_remove(cart)
  if edit @in_hand is some(hand) and hand.cart == cart {
    hand.is_closed = true
    @open_ask = none
  }
}
