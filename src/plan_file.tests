import random
import ./random_plans { line_for }

const sample = `
  {
    "line_metres": 20,
    "shelves": [{"item": "milk", "at": 12.5, "stock": 3}, {"item": "eggs", "at": 4}],
    "pickers": [
      {"name": "Ann", "speed": 0.8, "breaks": [{"at": 90, "seconds": 5}, {"at": 9, "seconds": 7}]},
      {"name": "Bo", "speed": 1.25, "pick_seconds": 3.5, "dead_batteries": [{"at": 1, "seconds": 2}]}
    ],
    "orders": [{"name": "A", "items": {"milk": 2, "eggs": 1}}, {"name": "B", "items": {}}],
    "radio": {"loss_percent": 10, "outages": [{"at": 60, "seconds": 30, "picker": "Bo"}]}
  }
  `

test "a plan is read, with its defaults" {
  expect read(sample) == Plan {
    line_length: 20_000,
    cart_length: 1000,
    handover_time: 2s,
    items: [
      Item { name: "milk", shelves: [Shelf { position: 12_500, stock: 3 }] },
      Item { name: "eggs", shelves: [Shelf { position: 4000 }] },
    ],
    pickers: [
      Picker {
        name: "Ann",
        speed: 800,
        pick_time: 5s,
        breaks: [Span { from: 9s, until: 16s }, Span { from: 90s, until: 95s }],
      },
      Picker {
        name: "Bo",
        speed: 1250,
        pick_time: 3.5s,
        dead_batteries: [Span { from: 1s, until: 3s }],
      },
    ],
    orders: [
      Order { name: "A", list: PickList([line_for(0, [12_500], 2), line_for(1, [4000], 1)]) },
      Order { name: "B", list: PickList([]) },
    ],
    radio: Conditions {
      loss: 10,
      outages: [Outage { span: Span { from: 60s, until: 90s }, picker: 1 }],
    },
  }
}

test "an item's shelves can be listed in any order" {
  more = `"at": 4}, {"item": "milk", "at": 12.51}, {"item": "milk", "at": 0, "stock": 0}`
  plan = read(sample.replace(`"at": 4}`, more))
  expect plan.items.map(item => item.name) == ["milk", "eggs"]
  expect plan.items[0].shelves == [
    Shelf { position: 0, stock: 0 },
    Shelf { position: 12_500, stock: 3 },
    Shelf { position: 12_510 },
  ]
  expect plan.orders[0].list.lines[0] == line_for(0, [0, 12_500, 12_510], 2)
}

test "breaks that overlap by a tenth of a second are joined, and those that only touch aren't" {
  touching = read(sample.replace(`"at": 90`, `"at": 16`)).pickers[0].breaks
  expect touching == [Span { from: 9s, until: 16s }, Span { from: 16s, until: 21s }]
  overlapping = read(sample.replace(`"at": 90`, `"at": 15.9`)).pickers[0].breaks
  expect overlapping == [Span { from: 9s, until: 20.9s }]
}

test "an order can arrive during the shift" {
  plan = read(sample.replace(`"name": "B"`, `"name": "B", "arrives": 20.5`))
  expect plan.orders.map(order => order.arrives) == [0s, 20.5s]
}

test "an order can be for a van, even one that leaves before it arrives" {
  vans = `"vans": [{"name": "North", "leaves": 90}, {"name": "South", "leaves": 0.5}], "orders"`
  plan = read(sample.replace(`"orders"`, vans).replace(`"B"`, `"B", "van": "South", "arrives": 9`))
  expect plan.vans == [Van { name: "North", leaves: 90s }, Van { name: "South", leaves: 0.5s }]
  expect plan.orders.map(order => order.van) == [none, 1]
}

test "a plan can say how its orders start" {
  rule = each(StartRule.all)
  expect read(
    sample.replace(`"orders"`, "\"start_orders\": \"{rule.name}\", \"orders\"")
  ).start_orders == rule
}

test "each default can be overridden" {
  settings = `"cart_metres": 1.5, "pick_seconds": 7, "handover_seconds": 0.3, "line_metres"`
  plan = read(
    sample
      .replace(`"line_metres"`, settings)
      .replace(`"loss_percent": 10`, `"repeat_percent": 20, "max_delay_seconds": 4`)
      .replace(`, "picker": "Bo"`, "")
  )
  expect plan.cart_length == 1500 and plan.handover_time == 0.3s
  expect plan.pickers.map(picker => picker.pick_time) == [7s, 3.5s]
  expect plan.radio == Conditions {
    repeats: 20,
    max_delay: 4s,
    outages: [Outage { span: Span { from: 60s, until: 90s } }],
  }
}

// Why the sample is refused once `from` is replaced by `to`.
fn refusal(from: Str, to: Str) -> Text {
  _ = read(sample.replace(from, to)) catch e { return e.reason }
  "accepted"
}

test refusal {
  `"at": 12.5`, `"at": 20`                    => "accepted"
  `"at": 12.5`, `"at": 20.01`                 => `the shelf for "milk" is past the end of the line`
  `"eggs", "at": 4`, `"milk", "at": 12.50`    => `two shelves for "milk" are at the same place`
  `"at": 4`, `"at": 12.5`                     => "accepted"
  `"name": "Bo"`, `"name": "Ann"`             => `two pickers are called "Ann"`
  `"name": "B"`, `"name": "A"`                => `two orders are called "A"`
  `"eggs": 1`, `"ham": 1`                     => `order "A" wants "ham", which has no shelf`
  `"picker": "Bo"`, `"picker": "Cy"`          => `an outage names "Cy", who isn't a picker`
  `"eggs": 1`, `"eggs": 0`                    => `"orders[0].items.*, line 8": must be 1 to 1000000 units`
  `"eggs": 1`, `"milk": 1`                    => `"orders[0].items.*, line 8": appears twice`
  `0.8`, `0`                                  => `"pickers[0].speed": must be 0.01 to 1000000`
  `0.8`, `0.805`                              => `"pickers[0].speed": must have at most 2 digits after the point`
  `"Ann"`, `"A\nn"`                           => `"pickers[0].name": can't be blank or have control characters`
  `"loss_percent": 10`, `"loss_percent": 100` => `"radio.loss_percent": must be 0 to 99`
  `"B"`, `"B", "arrives": -1`                 => `"orders[1].arrives": must be 0 to 1000000`
  `"B"`, `"B", "arrives": 0.05`               => `"orders[1].arrives": must have at most 1 digits after the point`
  `"stock"`, `"stok"`                         => `"shelves[0]": line 3: stok isn't allowed here. Did you mean stock?`
}

test "a wrong van or rule is refused" {
  (field, reason) = each(
    (`"start_orders": "soonest"`, `"start_orders": must be as_listed or by_urgency`),
    (`"start_orders": 1`, `"start_orders": must be as_listed or by_urgency`),
    (`"start_orders": null`, `"start_orders": is null`),
    (`"vans": [{"name": "North"}]`, `"vans[0].leaves": is needed`),
    (`"vans": [{"name": "North", "leaves": 1000000.1}]`, `"vans[0].leaves": must be 0 to 1000000`),
    (
      `"vans": [{"name": " ", "leaves": 1}]`,
      `"vans[0].name": can't be blank or have control characters`,
    ),
  )
  expect refusal(`"orders"`, "{field}, \"orders\"") == reason
}

test "each limit is allowed, and the least bit more is refused" {
  (from, most, more, reason) = each(
    (
      `"line_metres": 20`,
      `"line_metres": 10000`,
      `"line_metres": 10000.01`,
      `"line_metres": must be 0.01 to 10000`,
    ),
    (
      `"shelves"`,
      `"pick_seconds": 600, "shelves"`,
      `"pick_seconds": 600.1, "shelves"`,
      `"pick_seconds": must be 0.1 to 600`,
    ),
    (`3.5`, `600`, `600.1`, `"pickers[1].pick_seconds": must be 0.1 to 600`),
    (
      `"loss_percent": 10`,
      `"max_delay_seconds": 600`,
      `"max_delay_seconds": 600.1`,
      `"radio.max_delay_seconds": must be 0 to 600`,
    ),
    (`{}`, `{"eggs": 999997}`, `{"eggs": 999998}`, "the orders have over 1000000 units in all"),
    (
      `"milk": 2, "eggs": 1`,
      `"milk": 1000000`,
      `"milk": 1000001`,
      `"orders[0].items.*, line 8": must be 1 to 1000000 units`,
    ),
  )
  expect refusal(from, most) == "accepted"
  expect refusal(from, more) == reason
}

expect read(`{"line_metres": 9, "shelves": [], "pickers": [], "orders": []}`) fails Invalid {
  reason: "there are no pickers",
}

test "an outage follows its picker into a new lineup" {
  changed = read(sample).with_lineup([1, 0])
  expect changed.pickers.map(picker => picker.name) == ["Bo", "Ann"]
  expect changed.radio.outages[0].picker == 0
}

// No two of these are one item, though some are near misses of other kinds.
const distinct_names: List<Text> = [
  "az",
  "a z",
  "a  z",
  "az.",
  "az\u{a0}",
  "áz",
  "Áz",
  "a\u{301}z",
  "@z",
  "`z",
]

// The same name, perhaps with capitals from A to Z, and with spaces at either end.
fn mistyped(edit rng: random.Rng, name: Str) -> Text {
  var typed = " ".repeat(rng.below(3))
  for c in name.chars {
    typed.add(if rng.chance(0.3) { "{c}".upper_ascii() } else { "{c}" })
  }

  typed + " ".repeat(rng.below(3))
}

test "a plan is refused just if it has two spellings of one item, and both are quoted" (seed: u32) {
  var rng = random.new(seed), shelves = List<Text>(), spellings = Map<Text, List<Text>>()
  for place in 0..rng.between(2, 7) {
    name = distinct_names[rng.below(distinct_names.size)]
    typed = if rng.chance(0.5) { mistyped(edit rng, name) } else { name }
    shelves.push("\{\"item\": \"{typed}\", \"at\": {place}}")
    spellings.get_or_insert(name, []).push_unique(typed)
  }

  reason = refusal(`"shelves": [`, "\"shelves\": [{shelves.join(", ")}, ")
  if spellings.all((_, typed) => typed.size == 1) {
    expect reason == "accepted"
  } else {
    expect spellings.any((_, typed) => typed.count(one => reason.contains(json.quote(one))) == 2)
  }
}
