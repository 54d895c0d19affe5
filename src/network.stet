// The desk and the handhelds, joined by the radio, and the clock that they all read.
import ./custody { World, is_safe, is_safe_message }
import ./desk { Account, Desk }
import ./freshness { is_fresh, is_fresh_message, knows_place }
import ./handheld { Handheld, Instruction, Setup }
import ./ledger { Ledger, is_finished, is_true_handheld, is_true_list, is_true_message }
import ./messages { Message }
import ./pace { Meter, Stretch, adds_pick, adds_stretch }
import ./pick_list { Outcome, PickList }
import ./radio { Conditions, Radio }
import ./units { CartId, ItemId, Millimetres, PickerId }

pub const tick_length = 100ms

pub type Network {
  pub readonly now: Duration = 0s,
  pub readonly desk: Desk,
  pub readonly handhelds: List<Handheld>,
  pub readonly radio: Radio,
  owners: ProofOnly<SpecMap<Int, Int>> = proof_only(SpecMap<Int, Int>()),
  pub readonly ledger: ProofOnly<Ledger>,
  // Whether it has had a list or an input that `allows_list` or `allows` rules out.
  pub readonly was_misused: ProofOnly<Bool>,
}
  claim is_safe(@world())
  claim every packet in @radio.packets() { is_safe_message(@world(), packet.envelope.message) }
  // That much holds whatever the pickers do. The rest needs them to do as their handhelds say.
  claim @desk.accounts.size == @ledger.orders.size
  claim @was_misused
    or every cart, account in @desk.accounts { is_true_list(@ledger, cart, account.list) }
  claim @was_misused or every device in @handhelds {
    is_true_handheld(@ledger, @desk.accounts, device) and knows_place(@ledger, device)
  }
  claim @was_misused or is_fresh(@world(), @ledger)
  claim every packet in @radio.packets() { @can_trust(packet.envelope.message) }

spec fn Network.can_trust(self, message: Message) -> Bool {
  @was_misused
    or (is_true_message(@ledger, @desk.accounts, message)
      and is_fresh_message(@world(), @ledger, message))
}

spec fn Network.world(self) -> World {
  World { now: @now, accounts: @desk.accounts, handhelds: @handhelds, owners: @owners }
}

// Whatever the pickers and the radio have done, two pickers are never responsible for one cart.
pub proof fn one_responsible_picker(network: Network, cart: CartId, a: PickerId, b: PickerId) {
  require a < network.handhelds.size, b < network.handhelds.size, a != b
  claim not (network.handhelds[a].is_responsible(cart, network.now)
    and network.handhelds[b].is_responsible(cart, network.now))
}

pub fn Network.new(setup: Setup, conditions: Conditions, seed: Int) -> Network {
  claim not result.was_misused
  claim result.handhelds.size == setup.team_size() and result.ledger.orders.is_empty()
  claim every device in result.handhelds {
    device.in_hand is none and device.setup == setup and device.own_meter() == Meter {}
  }

  claim result.radio.conditions == conditions
  claim result.ledger.picks.is_empty() and result.ledger.empty_shelves.is_empty()

  Network {
    desk: Desk(),
    handhelds: List.filled_by(setup.team_size(), id => Handheld(id, setup)),
    radio: Radio(conditions, seed),
    ledger: proof_only(Ledger { orders: [], picks: [], empty_shelves: [] }),
    was_misused: proof_only(false),
  }
}

// A cart enters empty, with nothing recorded on its list.
pub spec fn Network.allows_list(self, list: PickList) -> Bool {
  list.is_blank() and every item: ItemId { @ledger.units_in(@ledger.orders.size, item) == 0 }
}

// The desk is told which list the next cart is for. That takes no message.
pub fn Network.open_account(edit self, list: PickList) {
  claim @was_misused == (old @was_misused or not (old self).allows_list(list))
  claim @desk.accounts == old @desk.accounts + [Account { list }]
  claim identical(@ledger, Ledger { ..old @ledger, orders: old @ledger.orders + [list] })
  claim @now == old @now and identical(@handhelds, old @handhelds) and identical(@radio, old @radio)

  @was_misused = proof_only(@was_misused or not @allows_list(list))
  @ledger = proof_only(Ledger { ..@ledger, orders: @ledger.orders + [list] })
  @desk.open_account(list)
}

// What happens to a handheld, other than by radio.
pub type Input =
  | scan(cart: CartId, position: Millimetres)
  | let_go
  | pushed(Stretch)
  | reached(outcome: Outcome, time: Duration)
  | battery_died
  | new_battery

pub spec fn ledger_after(ledger: Ledger, device: Handheld, input: Input) -> Ledger {
  if input is :reached(outcome, _)
      and device.in_hand is some(hand)
      and device.next_pick() is some(line) {
    ledger.after_reach(hand.cart, line, outcome)
  } else {
    ledger
  }
}

// What the floor has to see to, if the lists are to be true.
pub spec fn Network.allows(self, picker: PickerId, input: Input) -> Bool {
  device = @handhelds.get(picker) else return false
  match input {
    :scan(cart, position) => @ledger.has_no_picks_beyond(cart, position)
    :pushed(stretch) => stretch.distance >= 0
      and device.in_hand is some(hand)
      and device.is_responsible(hand.cart, @now)
    :reached(outcome, _) => device.in_hand is some(hand)
      and device.is_responsible(hand.cart, @now)
      and device.next_pick() is some(line)
      and (outcome == :shelf_empty or not @ledger.empty_shelves.has(line.shelf()))
      and every other, teammate in @handhelds {
        other == picker or teammate.in_hand?.cart != hand.cart
      }
    :let_go | :battery_died | :new_battery => true
  }
}

// It has the same cart in hand, if any, and that has gone this much further.
pub spec fn has_same_cart(before: Handheld, after: Handheld, distance: Int) -> Bool {
  was = before.in_hand else return after.in_hand is none
  after.in_hand is some(hand) and hand.cart == was.cart and hand.position == was.position + distance
}

pub spec fn has_same_timings(before: Handheld, after: Handheld) -> Bool {
  after.setup == before.setup and after.own_meter() == before.own_meter()
}

pub fn Network.input(edit self, picker: PickerId, input: Input) {
  require picker < @handhelds.size
  spec was = (old @handhelds)[picker]
  claim @was_misused == (old @was_misused or not (old self).allows(picker, input))
  claim identical(@desk, old @desk) and identical(@radio, old @radio)
  claim identical(@ledger, ledger_after(old @ledger, was, input))
  claim @now == old @now and @handhelds.size == old @handhelds.size
  claim every other, device in @handhelds {
    other == picker or identical(device, (old @handhelds)[other])
  }

  claim input is :battery_died or every cart: CartId {
    @handhelds[picker].is_responsible(cart, @now) == was.is_responsible(cart, @now)
  }

  claim input is not :new_battery or @instruction(picker) == (old self).instruction(picker)
  claim @handhelds[picker].setup == was.setup
  claim match input {
    :pushed(stretch) => adds_stretch(was.own_meter(), @handhelds[picker].own_meter(), stretch)
    :reached(_, time) => adds_pick(was.own_meter(), @handhelds[picker].own_meter(), time)
    :scan(_, _) | :let_go | :battery_died | :new_battery =>
      has_same_timings(was, @handhelds[picker])
  }

  claim match input {
    :scan(cart, position) =>
      @handhelds[picker].in_hand is some(hand) and hand.cart == cart and hand.position == position
    :let_go | :battery_died => @handhelds[picker].in_hand is none
    :pushed(stretch) => has_same_cart(was, @handhelds[picker], stretch.distance)
    :reached(_, _) | :new_battery => has_same_cart(was, @handhelds[picker], 0)
  }

  spec before = @world()
  @was_misused = proof_only(@was_misused or not @allows(picker, input))
  @ledger = proof_only(ledger_after(@ledger, was, input))
  edit device = @handhelds[picker]
  match input {
    :scan(cart, position) => device.scan(cart, position)
    :let_go => device.let_go()
    :pushed(stretch) => device.record_move(stretch)
    :reached(outcome, time) => device.record_pick(outcome, time)
    :battery_died => device.lose_power()
    :new_battery => device.regain_power()
  }

  proof custody.handheld_acts(before, @world(), picker)
  prove if not @was_misused {
    ledger.keeps_lists_true(old @ledger, @ledger)
      and is_true_handheld(@ledger, @desk.accounts, @handhelds[picker])
      and freshness.stays_fresh(before, old @ledger, @world(), @ledger)
  } by {
    if input is :reached(outcome, _)
        and was.in_hand is some(hand)
        and was.next_pick() is some(line) {
      ledger.picker_reaches(
        old @ledger,
        hand.cart,
        was.held[hand.cart].list,
        @handhelds[picker].held[hand.cart].list,
        line,
        outcome,
      )
      freshness.handheld_records(before, old @ledger, @world(), @ledger, picker, hand.cart, outcome)
    } else {
      freshness.handheld_copies(before, @world(), @ledger, picker, none)
    }
  }
}

pub fn Network.instruction(self, picker: PickerId) -> Instruction {
  @handhelds[picker].instruction(@now)
}

pub fn Network.has_own_outage(self, picker: PickerId) -> Bool {
  @radio.has_own_outage(picker, @now)
}

pub fn Network.end_outages(edit self) {
  claim identical(@handhelds, old @handhelds)

  @radio.end_outages()
}

// What neither the radio nor the passing of time can change.
pub spec fn keeps_inputs(before: Network, after: Network) -> Bool {
  identical(after.ledger, before.ledger)
    and after.was_misused == before.was_misused
    and after.radio.conditions == before.radio.conditions
    and (every cart, account in before.desk.accounts {
      account.finish is none or is_finished(after.desk.accounts, cart)
    })
    and after.handhelds.size == before.handhelds.size
    and every picker, device in after.handhelds {
      has_same_cart(before.handhelds[picker], device, 0)
        and has_same_timings(before.handhelds[picker], device)
    }
}

// Moves the clock on, delivers what has arrived, and lets each handheld send what's due.
pub fn Network.tick(edit self) {
  claim keeps_inputs(old self, self) and @now >= old @now

  @now += tick_length
  @radio.look_ahead(@now)
  @radio.count_losses(@now)
  while @radio.next_arrival(@now) is some(envelope) {
    invariant keeps_inputs(old self, self)

    match envelope.to {
      :desk => @deliver_to_desk(envelope.message)
      :handheld(picker) => @deliver_to_handheld(picker, envelope.message)
    }
  }

  for picker in 0..@handhelds.size { @transmit(picker) }
}

// Whether every handheld has heard every other's latest reading.
pub fn Network.has_shared_readings(self) -> Bool {
  claim if result {
    every picker, device in @handhelds {
      device.meters == @handhelds[0].meters and device.id == picker
    }
  }

  @handhelds.all(device => device.meters == @handhelds[0].meters)
}

fn Network.deliver_to_desk(edit self, message: Message) {
  proved require is_safe_message(@world(), message)
  proved require @can_trust(message)
  claim keeps_inputs(old self, self)

  spec before = @world()
  answer = @desk.receive(message, @now)
  @owners = proof_only(custody.owners_after_desk(before, @desk.accounts, message))
  prove custody.stays_safe(before, @world())
  proof if not @was_misused { freshness.desk_answers(before, @world(), @ledger, message) }

  if take answer is some(reply) { @radio.send(:desk, reply, @now) }
}

fn Network.deliver_to_handheld(edit self, picker: PickerId, message: Message) {
  proved require is_safe_message(@world(), message)
  proved require @can_trust(message)
  claim keeps_inputs(old self, self)

  spec before = @world()
  answer = @handhelds[picker].receive(message, @now)
  @owners = proof_only(custody.owners_after_handheld(before, picker, @handhelds[picker], message))
  prove custody.stays_safe(before, @world()) by {
    if message is :ask(ask)
        and before.handhelds[picker].held.has(ask.cart)
        and not @handhelds[picker].held.has(ask.cart) {
      custody.handheld_passes(before, @world(), picker, ask)
    } else {
      custody.handheld_receives(before, @world(), picker, message)
    }
  }

  proof if not @was_misused {
    freshness.handheld_copies(before, @world(), @ledger, picker, message)
  }

  if take answer is some(reply) { @radio.send(:handheld(picker), reply, @now) }
}

fn Network.transmit(edit self, picker: PickerId) {
  claim keeps_inputs(old self, self)

  spec before = @world()
  outbox = @handhelds[picker].tick(@now)
  proof custody.handheld_acts(before, @world(), picker)
  proof if not @was_misused {
    freshness.handheld_copies(before, @world(), @ledger, picker, none)
  }

  for envelope in take outbox { @radio.send(:handheld(picker), envelope, @now) }
}
