import random
import ./pace { Workload }
import ./random_plans { line_for }
import ./units { Span }

// Three pickers, and two orders of 50 units each from a shelf at the start.
fn new_network(conditions: Conditions, seed: Int) -> Network {
  list = PickList([line_for(0, [0], 50)])
  var network = Network(
    Setup {
      speeds: [1000, 1000, 1000],
      workload: Workload { line_length: 9000, orders: 2, units: 100 },
    },
    conditions,
    seed,
  )
  for _ in 0..2 { network.open_account(list) }
  network
}

fn Network.wait(edit self, time: Duration) {
  for _ in 0..time / tick_length { @tick() }
}

fn Network.responsible(self, cart: CartId) -> List<Int> {
  @handhelds.filter(device => device.is_responsible(cart, @now)).map(device => Int(device.id))
}

test "a list moves from handheld to handheld with its picks, though half the messages are lost" {
  var network = new_network(Conditions { loss: 50 }, 1)
  for picker in 0..3 {
    network.input(picker, :scan(0, 0))
    network.wait(20s)
    expect network.responsible(0) == [picker]
    network.input(picker, :reached(:picked, 1s))
    network.input(picker, :let_go)
  }

  line = network.handhelds[2].held[0].list.lines[0]
  expect line.picked == 3 and line.recount == 0
}

test "a handheld that's cut off stops before its cart is given to someone else" {
  var network = new_network(
    Conditions { outages: [radio.Outage { span: Span { from: 5s, until: 60s }, picker: 0 }] },
    1,
  )
  network.input(0, :scan(0, 0))
  network.wait(10s)
  network.input(1, :scan(0, 0))
  for _ in 0..600 {
    network.tick()
    expect network.responsible(0).size <= 1
  }

  expect network.responsible(0) == [1]
  expect not network.handhelds[0].held.has(0)
}

// Real pickers can't hold one cart together, but the protocol doesn't rely on that.
test "a cart never has two responsible pickers, however they all grab at it" (
  seed: u32,
  loss: radio.Percent,
  max_delay_seconds: u8,
) {
  conditions = Conditions { loss, repeats: 30, max_delay: 1s * (max_delay_seconds % 60) }
  var network = new_network(conditions, seed), rng = random.stream(seed, 1)
  for _ in 0..3000 {
    for picker in 0..3 {
      match rng.below(150) {
        0 | 1 => network.input(picker, :scan(rng.below(2), 0))
        2 => network.input(picker, :let_go)
        3 => if network.instruction(picker) is :pick(_) {
          network.input(picker, :reached(:picked, 1s))
        }
        4 => {
          network.input(picker, :battery_died)
          network.input(picker, :new_battery)
        }
        else => {}
      }
    }

    network.tick()
    expect network.responsible(0).size <= 1 and network.responsible(1).size <= 1
  }
}
