// The desk and the handhelds, joined by the radio, and the clock that they all read.
import ./desk { Desk }
import ./handheld { Handheld, Instruction, Setup }
import ./messages { Envelope }
import ./pace { Stretch }
import ./pick_list { Outcome, PickList }
import ./radio { Radio }
import ./units { CartId, Millimetres, PickerId }

pub const tick_length = 100ms

pub type Network {
  pub readonly now: Duration = 0s,
  pub readonly desk: Desk,
  pub readonly handhelds: List<Handheld>,
  pub readonly radio: Radio,
}

pub fn Network.new(lists: [PickList], setup: Setup, take radio: Radio) -> Network {
  Network {
    desk: Desk(lists),
    handhelds: List.filled_by(setup.team_size, id => Handheld(id, setup)),
    radio,
  }
}

// What happens to a handheld, other than by radio.
pub type Input =
  | scan(cart: CartId, position: Millimetres)
  | let_go
  | pushed(Stretch)
  | reached(outcome: Outcome, time: Duration)
  | battery_died
  | new_battery

pub fn Network.input(edit self, picker: PickerId, input: Input) {
  edit device = @handhelds[picker]
  match input {
    :scan(cart, position) => device.scan(cart, position)
    :let_go => device.let_go()
    :pushed(stretch) => device.record_move(stretch)
    :reached(outcome, time) => device.record_pick(outcome, time)
    :battery_died => device.lose_power()
    :new_battery => device.regain_power()
  }
}

pub fn Network.instruction(self, picker: PickerId) -> Instruction {
  @handhelds[picker].instruction(@now)
}

// Moves the clock on, delivers what has arrived, and lets each handheld send what's due.
pub fn Network.tick(edit self) {
  @now += tick_length
  while @radio.next_arrival(@now) is some(envelope) { @deliver(envelope) }
  for picker in 0..@handhelds.size { @transmit(picker) }
}

// Whether every handheld has heard every other's latest reading.
pub fn Network.has_shared_readings(self) -> Bool {
  @handhelds.all(device => device.meters == @handhelds[0].meters)
}

fn Network.deliver(edit self, envelope: Envelope) {
  answer = match envelope.to {
    :desk => @desk.receive(envelope.message, @now)
    :handheld(picker) => @handhelds[picker].receive(envelope.message, @now)
  }

  if answer is some(reply) { @radio.send(envelope.to, reply, @now) }
}

fn Network.transmit(edit self, picker: PickerId) {
  for envelope in @handhelds[picker].tick(@now) { @radio.send(:handheld(picker), envelope, @now) }
}
