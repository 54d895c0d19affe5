// These tests run the real main on a simulated machine.
import random
import server/scenarios { CommandResult, run_command }

pub const small_plan = `
  {
    "line_metres": 30,
    "shelves": [{"item": "eggs", "at": 6}, {"item": "milk", "at": 21, "stock": 2}],
    "pickers": [{"name": "Ann", "speed": 1}, {"name": "Bo", "speed": 0.5}],
    "orders": [
      {"name": "A", "items": {"milk": 1, "eggs": 2}},
      {"name": "B", "items": {"milk": 3}},
      {"name": "C", "items": {"eggs": 1}}
    ]
  }
  `

pub const small_report = """
  Finished 3 orders in 0:02:35.
  Units: 5 picked, 2 missing, 0 to recount.
  Messages: 471 sent, 0 lost.

  Finished orders
  Order  Started  Finished  By  Picked  Missing  Recount
  A      0:00:00   0:01:17  Bo       3        0        0
  B      0:00:04   0:01:23  Bo       1        2        0
  C      0:01:32   0:02:35  Bo       1        0        0

  Units to follow up
  Order  Item  Missing  Recount  Of those, in the cart
  B      milk        2        0

  Handovers
     Time  Order      At  From  To  Why
  0:01:18  B      28.6 m  Ann   Bo  met
  0:01:46  C       6.9 m  Ann   Bo  met

  Handover points
  From  To  Count  Nearest  Median  Farthest
  Ann   Bo      2    6.9 m  17.8 m    28.6 m

  Pickers' time
  Picker  Working  Blocked  Walking  Handover    Radio     Away     Idle
  Ann     0:00:50  0:00:37  0:00:14   0:00:04  0:00:00  0:00:00  0:00:48
  Bo      0:02:04  0:00:00  0:00:24   0:00:06  0:00:00  0:00:00  0:00:00

  Proposed lineup, from the start of the line
  Picker  Pace for an average order
  Bo                         71.7 s
  Ann                        41.7 s
  With that lineup the shift takes 0:01:58 instead of 0:02:35,
  and pickers are blocked for 0:00:05 instead of 0:00:37.

  """

pub fn with_tool(scene: fn()) {
  scenarios.run(main, autostart: false, files: [("plan.json", small_plan)], scene)
}

pub fn expect_report(input: Str, stdout: Str) {
  with_tool(() => {
    expect run_command("-", input: input) == CommandResult { stdout }
  })
}

pub fn expect_refusal(input: Str, reason: Str) {
  with_tool(() => {
    expect run_command("-", input: input)
      == CommandResult { exit_code: 2, stderr: "brigade: {reason}\n" }
  })
}

test "a plan comes from a file or from standard input" with scenarios {
  with_tool(() => {
    expected = CommandResult { stdout: small_report }
    expect run_command("plan.json") == expected
    expect run_command("-", input: small_plan) == expected
  })
}

test "the report names the units to recount, and says why a cart changed hands" with scenarios {
  with_tool(() => {
    faulty = small_plan.replace(`0.5}`, `0.5, "dead_batteries": [{"at": 21, "seconds": 900}]}`)
    report = run_command("-", input: faulty).stdout
    expect report.contains("Units: 4 picked, 2 missing, 1 to recount.")
    expect report.contains("A      eggs        0        1                      0\n")
    expect report.contains("6.0 m  Bo    Ann  dead battery\n")
  })
}

// Bo picks the eggs at 19 s and 24 s, and the desk hears of the first only if the outage is late.
test "the report says how many of the units to recount are really in the cart" with scenarios {
  (outage_at, death_at, row) = each(
    (15, 21, "A      eggs        0        2                      1\n"),
    (15, 26, "A      eggs        0        2                      2\n"),
    (21, 26, "A      eggs        0        1                      1\n"),
  )
  faulty = small_plan
    .replace(`0.5}`, `0.5, "dead_batteries": [{"at": DEATH, "seconds": 900}]}`)
    .replace(`"orders"`, `"radio": {"outages": [{"at": OUTAGE, "seconds": 20}]}, "orders"`)
    .replace("DEATH", "{death_at}")
    .replace("OUTAGE", "{outage_at}")
  with_tool(() => { expect run_command("-", input: faulty).stdout.contains(row) })
}

test "the seed decides which messages are lost" with scenarios {
  with_tool(() => {
    lossy = small_plan.replace(`"line_metres"`, `"radio": {"loss_percent": 40}, "line_metres"`)
    first = run_command("- --seed 7", input: lossy)
    expect first.exit_code == 0
    expect run_command("- --seed 7", input: lossy) == first
    expect run_command("- --seed 8", input: lossy) != first
  })
}

test "a plan that can't be read or is wrong is refused" with scenarios {
  with_tool(() => {
    expect run_command("x")
      == CommandResult { exit_code: 2, stderr: "brigade: \"x\": no such file or folder\n" }
    expect run_command("-", input: small_plan.replace("Bo", "Ann"))
      == CommandResult { exit_code: 2, stderr: "brigade: two pickers are called \"Ann\"\n" }
    expect run_command("").exit_code == 2
  })
}

test "a pick of over 600 s is refused" with scenarios {
  slow = `
    {
      "line_metres": 10,
      "shelves": [{"item": "eggs", "at": 5, "stock": 0}],
      "pickers": [{"name": "Ann", "speed": 1, "pick_seconds": 600.1}],
      "orders": [{"name": "A", "items": {"eggs": 1}}]
    }
    `
  expect_refusal(slow, `"pickers[0].pick_seconds": must be 0.1 to 600`)
}

test "orders for over a million units in all are refused" with scenarios {
  huge = `
    {
      "line_metres": 10,
      "shelves": [{"item": "eggs", "at": 5, "stock": 0}],
      "pickers": [{"name": "Ann", "speed": 1}],
      "orders": [{"name": "A", "items": {"eggs": 1000000}}, {"name": "B", "items": {"eggs": 1}}]
    }
    `
  expect_refusal(huge, "the orders have over 1000000 units in all")
}

// Its pace would be 2000000000010.0 s, which is too long for a Duration.
test "a plan whose pace would be cut short is refused" with scenarios {
  absurd = `
    {
      "line_metres": 10,
      "pick_seconds": 1000000,
      "shelves": [{"item": "eggs", "at": 5, "stock": 0}, {"item": "milk", "at": 6, "stock": 0}],
      "pickers": [{"name": "Ann", "speed": 1}],
      "orders": [{"name": "A", "items": {"eggs": 1000000, "milk": 1000000}}]
    }
    `
  expect_refusal(absurd, `"pick_seconds": must be 0.1 to 600`)
}

test "the new fields' defaults change nothing in a report" with scenarios {
  spelled_out = small_plan
    .replace(`"orders"`, `"vans": [], "start_orders": "as_listed", "orders"`)
    .replace(`"items"`, `"arrives": 0, "items"`)
  expect_report(spelled_out, small_report)
}

test "a break within a late start adds no time away" with scenarios {
  input = `
    {
      "line_metres": 60,
      "shelves": [{"item": "milk", "at": 30}],
      "pickers": [
        {
          "name": "Ann",
          "speed": 1,
          "breaks": [{"at": 0, "seconds": 3600}, {"at": 1800, "seconds": 600}]
        }
      ],
      "orders": [{"name": "A", "items": {"milk": 1}}]
    }
    `
  report = """
    Finished 1 order in 1:01:37.
    Units: 1 picked, 0 missing, 0 to recount.
    Messages: 138 sent, 0 lost.

    Finished orders
    Order  Started  Finished  By   Picked  Missing  Recount
    A      1:00:30   1:01:37  Ann       1        0        0

    Pickers' time
    Picker  Working  Blocked  Walking  Handover    Radio     Away     Idle
    Ann     0:01:05  0:00:00  0:00:29   0:00:02  0:00:00  1:00:00  0:00:00

    Proposed lineup, from the start of the line
    Picker  Pace for an average order
    Ann                        65.0 s
    That's the lineup that was used.

    """
  expect_report(input, report)
}

// The chain waits for a pick and still lasts 100 s. The battery takes 100 s, and the last break 60.
test "a chain of breaks is one, and one that's due in a dead battery follows it" with scenarios {
  input = `
    {
      "line_metres": 60,
      "shelves": [{"item": "milk", "at": 8}],
      "pickers": [
        {
          "name": "Ann",
          "speed": 1,
          "breaks": [
            {"at": 90, "seconds": 22},
            {"at": 12, "seconds": 60},
            {"at": 12, "seconds": 60},
            {"at": 50, "seconds": 50},
            {"at": 160, "seconds": 60}
          ],
          "dead_batteries": [{"at": 150, "seconds": 100}]
        }
      ],
      "orders": [{"name": "A", "items": {"milk": 1}}]
    }
    `
  report = """
    Finished 1 order in 0:06:19.
    Units: 1 picked, 0 missing, 0 to recount.
    Messages: 402 sent, 0 lost.

    Finished orders
    Order  Started  Finished  By   Picked  Missing  Recount
    A      0:00:00   0:06:19  Ann       1        0        0

    Pickers' time
    Picker  Working  Blocked  Walking  Handover    Radio     Away     Idle
    Ann     0:01:05  0:00:00  0:00:48   0:00:06  0:00:00  0:04:20  0:00:00

    Proposed lineup, from the start of the line
    Picker  Pace for an average order
    Ann                        65.0 s
    That's the lineup that was used.

    """
  expect_report(input, report)
}

// Each is a start and an end, in seconds. They're in no order, and often overlap, touch or repeat.
fn random_breaks(edit rng: random.Rng) -> List<(Int, Int)> {
  List.filled_by(rng.between(1, 6), _ => {
    start = 5 * rng.below(12)
    (start, start + 5 * rng.between(1, 6))
  })
}

// The small plan, in which Ann has these breaks.
fn plan_with_breaks(breaks: [(Int, Int)]) -> Text {
  entries = breaks.map(((start, end)) => "\{\"at\": {start}, \"seconds\": {end - start}}")
  small_plan.replace(`"speed": 1`, "\"speed\": 1, \"breaks\": [{entries.join(", ")}]")
}

// The last order arrives after all the breaks, so none is cut short by the end of the shift.
test "a picker is away for as many seconds as any of their breaks covers" (seed: u32) {
  var rng = random.new(seed)
  breaks = random_breaks(edit rng)
  input = plan_with_breaks(breaks).replace(`"name": "C"`, `"name": "C", "arrives": 300`)
  seconds = List.filled_by(300, second => Int(second))
  covered = seconds.count(second => breaks.any(((start, end)) => start <= second < end))
  expect shift.run(plan.read(input), 1).workers[0].timesheet.time(:away) == 1s * covered
}

test "a break that lies within another changes nothing in a report" (seed: u32) {
  var rng = random.new(seed)
  breaks = random_breaks(edit rng)
  (start, end) = breaks[rng.below(breaks.size)]
  inner_start = rng.between(start, end - 1)
  var more = copy breaks
  more.insert(rng.below(breaks.size + 1), (inner_start, rng.between(inner_start + 1, end)))

  battery = "\"dead_batteries\": [\{\"at\": {rng.below(90)}, \"seconds\": 20}], \"breaks\""
  reports = [breaks, more].map(listed => {
    simulate_and_report(plan.read(plan_with_breaks(listed).replace(`"breaks"`, battery)), 1)
  })

  expect reports[0] == reports[1]
}
