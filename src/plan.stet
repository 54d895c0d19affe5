// What the manager supplies: the shelves, the pickers, the orders and the radio's faults.
import ./pick_list { Line, PickList, Places, is_route }
import ./radio { Conditions }
import ./units { Millimetres, PickerId, ShelfId, Span, VanId }

// These are the most that a plan may have. They keep a pace from being cut short, and a shift from
// taking too long to simulate.
pub const max_pick_seconds = 600

pub const max_line_metres = 10_000

pub const max_units = 1_000_000  // Of all the orders together.

// Stock is none if the shelf never runs out.
pub data Shelf { position: Millimetres, stock: Size? = none }

// Its shelves are in the order that a cart reaches them.
pub data Item { name: Text, shelves: List<Shelf> }

pub spec fn Item.is_valid(self) -> Bool { is_route(@shelves.map(shelf => shelf.position)) }

pub fn Item.places(self) -> Places { Frozen.of(@shelves.map(shelf => shelf.position)) }

pub data Picker {
  name: Text,
  speed: Millimetres,  // How far they push a cart in a second.
  pick_time: Duration,
  breaks: List<Span> = [],  // The earliest is first, and none overlap.
  dead_batteries: List<Span> = [],
}

// A tick's stride is a whole number of millimetres, and a pick a whole number of ticks.
pub spec fn Picker.is_valid(self) -> Bool {
  0 < @speed <= 1_000_000_000
    and @speed % 10 == 0
    and 0s < @pick_time <= 1s * max_pick_seconds
    and @pick_time.micros() % 100_000 == 0
}

pub data Van { name: Text, leaves: Duration }

pub data Order { name: Text, list: PickList, arrives: Duration = 0s, van: VanId? = none }

// Which of the waiting orders a cart gets.
pub type StartRule = as_listed | by_urgency

pub data Plan {
  line_length: Millimetres,
  cart_length: Millimetres,
  handover_time: Duration,
  items: List<Item>,
  pickers: List<Picker>,  // The lineup, beginning at the start of the line.
  orders: List<Order>,
  radio: Conditions,
  vans: List<Van> = [],
  start_orders: StartRule = :as_listed,
}

// What a shift relies on. `plan_file.read` gives no other kind of plan.
pub spec fn Plan.is_valid(self) -> Bool {
  @pickers.size > 0
    and 0 < @line_length <= 1000 * max_line_metres
    and @units() <= max_units
    and (every picker in @pickers { picker.is_valid() })
    and every order in @orders {
      order.list.is_blank() and has_all_shelves(order.list.lines, @items)
    }
}

// Each line has the place of each of its item's shelves.
pub spec fn has_all_shelves(lines: [Line], items: [Item]) -> Bool {
  every line in lines {
    line.item < items.size
      and line.places.size == items[line.item].shelves.size
      and every index, shelf in items[line.item].shelves { line.places[index] == shelf.position }
  }
}

pub spec fn Plan.units(self) -> Int {
  @orders.sum(order => order.list.lines.sum(line => line.ordered))
}

pub spec fn Plan.shelf(self, id: ShelfId) -> Shelf? {
  (try @items.get(id.item)).shelves.get(id.index)
}

pub spec fn Order.units(self) -> Int { @list.lines.sum(line => line.ordered) }

// When an order's van leaves, if it has one.
pub spec fn Plan.leaving_time(self, order: Order) -> Duration? { @vans.get(try order.van)?.leaves }

pub fn Plan.count_units(self) -> Int {
  claim result == @units()

  @orders.sum(order => order.list.lines.sum(line => line.ordered))
}

// The same plan with its pickers in another order. Their breaks and faults go with them.
pub fn Plan.with_lineup(self, lineup: [PickerId]) -> Plan {
  claim result == Plan {
    ..self,
    pickers: result.pickers,
    radio: Conditions { ..@radio, outages: result.radio.outages },
  }

  claim result.pickers.size == lineup.size
    and every place, picker in lineup { result.pickers[place] == @pickers[picker] }

  var changed = Plan { ..self, pickers: lineup.map(picker => @pickers[picker]) }
  for edit outage in changed.radio.outages {
    picker = outage.picker else continue
    outage.picker = lineup.find(picker) else panic("a lineup has every picker")
  }

  changed
}
