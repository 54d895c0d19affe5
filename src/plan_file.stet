// Reads a plan from the manager's JSON, and says why if it's wrong.
import json { Json }
import ./pick_list { Line, PickList, Places }
import ./plan {
  Item, Order, Picker, Plan, Shelf, StartRule, Van, has_all_shelves, max_line_metres,
  max_pick_seconds, max_units,
}
import ./radio { Conditions, Outage, Percent }
import ./units { ItemId, Millimetres, PickerId, Span, VanId }

// A longer delay would make a shift take too long to simulate.
const max_delay_seconds = 600

pub data Invalid { reason: Text }

type Hundredths = Decimal(2)

type Tenths = Decimal(1)

// No warehouse comes near a million of these. It keeps sums and products far from overflowing.
type Metres = Hundredths where 0 <= it <= 1_000_000

type PositiveMetres = Hundredths where 0.01 <= it <= 1_000_000

type Seconds = Tenths where 0 <= it <= 1_000_000

type PositiveSeconds = Tenths where 0.1 <= it <= 1_000_000

type Stock = Int where 0 <= it <= 1_000_000

type LineMetres = Hundredths where 0.01 <= it <= max_line_metres

type PickSeconds = Tenths where 0.1 <= it <= max_pick_seconds

type DelaySeconds = Tenths where 0 <= it <= max_delay_seconds

type Quantity = Int where 1 <= it <= max_units, "must be 1 to 1000000 units"

type Name = Text where is_name(it), "can't be blank or have control characters"

fn is_name(text: Str) -> Bool {
  not text.is_blank() and text.char_list().all(c => c >= ' ' and not c.is_unsafe_to_print())
}

data PlanFile is Json {
  line_metres: LineMetres,
  cart_metres: PositiveMetres = 1,
  pick_seconds: PickSeconds = 5,
  handover_seconds: Seconds = 2,
  shelves: List<ShelfEntry>,
  pickers: List<PickerEntry>,
  orders: List<OrderEntry>,
  radio: RadioEntry = RadioEntry {},
  vans: List<VanEntry> = [],
  start_orders: StartRule = :as_listed,
}

data ShelfEntry { item: Name, at: Metres, stock: Stock? }

data OrderEntry { name: Name, items: Map<Text, Quantity>, arrives: Seconds = 0, van: Name? }

data OutageEntry { at: Seconds, seconds: PositiveSeconds, picker: Name? }

data SpanEntry { at: Seconds, seconds: PositiveSeconds }

data VanEntry { name: Name, leaves: Seconds }

data PickerEntry {
  name: Name,
  speed: PositiveMetres,
  pick_seconds: PickSeconds?,
  breaks: List<SpanEntry> = [],
  dead_batteries: List<SpanEntry> = [],
}

data RadioEntry {
  loss_percent: Percent = 0,
  repeat_percent: Percent = 0,
  max_delay_seconds: DelaySeconds = 0,
  outages: List<OutageEntry> = [],
}

fn millimetres(metres: Hundredths) -> Millimetres { metres.units * 10 }

fn duration(seconds: Tenths) -> Duration { 100ms * seconds.units }

pub fn read(source: [u8]) -> Plan {
  claim if succeeds { result.is_valid() }

  file = json.decode_strict<PlanFile>(source) catch e { fail Invalid { reason: "{e}" } }
  if file.pickers.is_empty() { fail Invalid { reason: "there are no pickers" } }
  picker_names = file.pickers.map(picker => picker.name)
  van_names = file.vans.map(van => van.name)
  refuse_repeats("pickers", picker_names)
  refuse_repeats("vans", van_names)
  refuse_repeats("orders", file.orders.map(order => order.name))

  items = read_items(file.shelves, file.line_metres)
  refuse_misspellings(items)
  catalog = Catalog(items)
  van_ids = ids_by_name(van_names)
  plan = Plan {
    line_length: millimetres(file.line_metres),
    cart_length: millimetres(file.cart_metres),
    handover_time: duration(file.handover_seconds),
    pickers: file.pickers.map(entry => read_picker(entry, file.pick_seconds)),
    orders: file.orders.map(entry => read_order(entry, catalog, van_ids)),
    radio: read_radio(file.radio, ids_by_name(picker_names)),
    vans: file.vans.map(entry => Van { name: entry.name, leaves: duration(entry.leaves) }),
    start_orders: file.start_orders,
    items: take catalog.items,
  }

  if plan.count_units() > max_units {
    fail Invalid { reason: "the orders have over {max_units} units in all" }
  }

  plan
}

fn refuse_repeats(kind: Str, names: [Name]) {
  var seen = Set<Text>()
  for name in names {
    is_new = seen.add(name)
    if not is_new {
      fail Invalid { reason: "two {kind} are called {json.quote(name)}" }
    }
  }
}

spec fn has_no_id_twice(ids: Map<Text, Size>) -> Bool {
  every name, id in ids {
    every other, other_id in ids { name == other or id != other_id }
  }
}

fn ids_by_name(names: [Text]) -> Map<Text, Size> {
  claim has_no_id_twice(result)

  var ids = Map<Text, Size>()
  for id, name in names {
    invariant has_no_id_twice(ids) and every _, earlier in ids { earlier < id }

    ids[name] = id
  }

  ids
}

fn read_items(entries: [ShelfEntry], line_metres: LineMetres) -> List<Item> {
  claim if succeeds {
    every item in result { item.is_valid() }
  }

  var shelves_by_item = Map<Text, List<Shelf>>()
  for entry in entries {
    invariant every _, shelves in shelves_by_item { shelves.size > 0 }

    shelves_by_item.get_or_insert(entry.item, []).push(read_shelf(entry, line_metres))
  }

  shelves_by_item.map((name, shelves) => read_item(name, shelves))
}

fn read_item(name: Str, listed: [Shelf]) -> Item {
  proved require listed.size > 0
  claim if succeeds { result.is_valid() }

  shelves = listed.sorted_by(shelf => shelf.position)
  for i in 1..shelves.size {
    if shelves[i - 1].position == shelves[i].position {
      fail Invalid { reason: "two shelves for {json.quote(name)} are at the same place" }
    }
  }

  Item { name, shelves }
}

// Otherwise a slip in one shelf's name would hide its stock from the orders.
fn refuse_misspellings(items: [Item]) {
  var spellings = Map<Text, Text>()
  for item in items {
    first = spellings.get_or_insert(item.name.trim_chars(" ").lower_ascii(), item.name)
    if first != item.name {
      names = "{json.quote(first)} and {json.quote(item.name)}"
      fail Invalid { reason: "items {names} differ only in capitals or outer spaces" }
    }
  }
}

fn read_shelf(entry: ShelfEntry, line_metres: LineMetres) -> Shelf {
  if entry.at > line_metres {
    fail Invalid { reason: "the shelf for {json.quote(entry.item)} is past the end of the line" }
  }

  Shelf { position: millimetres(entry.at), stock: entry.stock }
}

fn read_picker(entry: PickerEntry, usual_pick_seconds: PickSeconds) -> Picker {
  claim result.is_valid()

  Picker {
    name: entry.name,
    speed: millimetres(entry.speed),
    pick_time: duration(entry.pick_seconds else usual_pick_seconds),
    breaks: join_overlaps(read_spans(entry.breaks)),
    dead_batteries: read_spans(entry.dead_batteries),
  }
}

fn read_span(at: Seconds, seconds: PositiveSeconds) -> Span {
  Span { from: duration(at), until: duration(at) + duration(seconds) }
}

fn read_spans(entries: [SpanEntry]) -> List<Span> {
  entries.map(entry => read_span(entry.at, entry.seconds)).sorted_by(span => span.from)
}

// The earliest span is first. Two that only touch stay apart.
fn join_overlaps(spans: [Span]) -> List<Span> {
  var joined = List<Span>()
  for span in spans {
    if edit joined.last() is some(last) and span.from < last.until {
      last.until = max(last.until, span.until)
    } else {
      joined.push(span)
    }
  }

  joined
}

// The items, ready for orders to look up. All the lines for an item share one list of its places.
type Catalog { items: List<Item>, ids: Map<Text, ItemId>, places: List<Places> }
  claim has_no_id_twice(@ids) and @places == @items.map(item => item.places())
  claim every item in @items { item.is_valid() }

fn Catalog.new(take items: List<Item>) -> Catalog {
  proved require every item in items { item.is_valid() }

  ids = ids_by_name(items.map(item => item.name))
  Catalog { ids, places: items.map(item => item.places()), items }
}

fn read_order(entry: OrderEntry, catalog: Catalog, van_ids: Map<Text, VanId>) -> Order {
  claim if succeeds {
    result.list.is_blank() and has_all_shelves(result.list.lines, catalog.items)
  }

  var lines = List<Line>()
  for item_name, quantity in entry.items {
    invariant every line in lines {
      every name, id in catalog.ids { id != line.item or not _rest.has(name) }
    }

    item = catalog.ids.get(item_name) else fail Invalid {
      reason: "order {json.quote(entry.name)} wants {json.quote(item_name)}, which has no shelf",
    }

    lines.push(Line(item, catalog.places[item], quantity))
  }

  order = Order { name: entry.name, list: PickList(lines), arrives: duration(entry.arrives) }
  van_name = entry.van else return order
  van = van_ids.get(van_name) else fail Invalid {
    reason: "order {json.quote(entry.name)} is for {json.quote(van_name)}, which isn't a van",
  }

  Order { ..order, van }
}

fn read_radio(entry: RadioEntry, picker_ids: Map<Text, PickerId>) -> Conditions {
  Conditions {
    loss: entry.loss_percent,
    repeats: entry.repeat_percent,
    max_delay: duration(entry.max_delay_seconds),
    outages: entry.outages.map(outage => read_outage(outage, picker_ids)),
  }
}

fn read_outage(entry: OutageEntry, picker_ids: Map<Text, PickerId>) -> Outage {
  outage = Outage { span: read_span(entry.at, entry.seconds) }
  name = entry.picker else return outage
  picker = picker_ids.get(name)
    else fail Invalid { reason: "an outage names {json.quote(name)}, who isn't a picker" }
  Outage { ..outage, picker }
}
