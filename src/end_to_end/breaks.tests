// Breaks that overlap each other, or a dead battery. All but one of these tests run the command.
import random
import server/scenarios { run_command }
import ../main { expect_report, small_plan, with_tool }
import ../plan
import ../shift

test "a break within a late start adds no time away" with scenarios {
  input = `
    {
      "line_metres": 60,
      "shelves": [{"item": "milk", "at": 30}],
      "pickers": [
        {
          "name": "Ann",
          "speed": 1,
          "breaks": [{"at": 0, "seconds": 3600}, {"at": 1800, "seconds": 600}]
        }
      ],
      "orders": [{"name": "A", "items": {"milk": 1}}]
    }
    `
  report = """
    Finished 1 order in 1:01:37.
    Units: 1 picked, 0 missing, 0 to recount.
    Messages: 138 sent, 0 lost.

    Finished orders
    Order  Started  Finished  By   Picked  Missing  Recount
    A      1:00:30   1:01:37  Ann       1        0        0

    Pickers' time
    Picker  Working  Blocked  Walking  Handover    Radio     Away     Idle
    Ann     0:01:05  0:00:00  0:00:29   0:00:02  0:00:00  1:00:00  0:00:00

    Proposed lineup, from the start of the line
    Picker  Pace for an average order
    Ann                        65.0 s
    That's the lineup that was used.

    """
  expect_report(input, report)
}

// The chain waits for a pick and still lasts 100 s. The battery takes 100 s, and the last break 60.
test "a chain of breaks is one, and one that's due in a dead battery follows it" with scenarios {
  input = `
    {
      "line_metres": 60,
      "shelves": [{"item": "milk", "at": 8}],
      "pickers": [
        {
          "name": "Ann",
          "speed": 1,
          "breaks": [
            {"at": 90, "seconds": 22},
            {"at": 12, "seconds": 60},
            {"at": 12, "seconds": 60},
            {"at": 50, "seconds": 50},
            {"at": 160, "seconds": 60}
          ],
          "dead_batteries": [{"at": 150, "seconds": 100}]
        }
      ],
      "orders": [{"name": "A", "items": {"milk": 1}}]
    }
    `
  report = """
    Finished 1 order in 0:06:19.
    Units: 1 picked, 0 missing, 0 to recount.
    Messages: 402 sent, 0 lost.

    Finished orders
    Order  Started  Finished  By   Picked  Missing  Recount
    A      0:00:00   0:06:19  Ann       1        0        0

    Pickers' time
    Picker  Working  Blocked  Walking  Handover    Radio     Away     Idle
    Ann     0:01:05  0:00:00  0:00:48   0:00:06  0:00:00  0:04:20  0:00:00

    Proposed lineup, from the start of the line
    Picker  Pace for an average order
    Ann                        65.0 s
    That's the lineup that was used.

    """
  expect_report(input, report)
}

// Each is a start and an end, in seconds. They're in no order, and often overlap, touch or repeat.
fn random_breaks(edit rng: random.Rng) -> List<(Int, Int)> {
  List.filled_by(rng.between(1, 6), _ => {
    start = 5 * rng.below(12)
    (start, start + 5 * rng.between(1, 6))
  })
}

// The small plan, in which Ann has these breaks.
fn plan_with_breaks(breaks: [(Int, Int)]) -> Text {
  entries = breaks.map(((start, end)) => "\{\"at\": {start}, \"seconds\": {end - start}}")
  small_plan.replace(`"speed": 1`, "\"speed\": 1, \"breaks\": [{entries.join(", ")}]")
}

// The report rounds down to a second, so this one runs just the shift, and reads its timesheet.
// The last order arrives after all the breaks, so none is cut short by the end of the shift.
test "a picker is away for as many seconds as any of their breaks covers" (seed: u32) {
  var rng = random.new(seed)
  breaks = random_breaks(edit rng)
  input = plan_with_breaks(breaks).replace(`"name": "C"`, `"name": "C", "arrives": 300`)
  seconds = List.filled_by(300, second => Int(second))
  covered = seconds.count(second => breaks.any(((start, end)) => start <= second < end))
  expect shift.run(plan.read(input), 1).workers[0].timesheet.time(:away) == 1s * covered
}

test "a break that lies within another changes nothing in a report" (seed: u32) with scenarios {
  var rng = random.new(seed)
  breaks = random_breaks(edit rng)
  (start, end) = breaks[rng.below(breaks.size)]
  inner_start = rng.between(start, end - 1)
  var more = copy breaks
  more.insert(rng.below(breaks.size + 1), (inner_start, rng.between(inner_start + 1, end)))

  battery = "\"dead_batteries\": [\{\"at\": {rng.below(90)}, \"seconds\": 20}], \"breaks\""
  inputs = [breaks, more].map(listed => plan_with_breaks(listed).replace(`"breaks"`, battery))
  with_tool(() => {
    first = run_command("-", input: inputs[0])
    expect first.exit_code == 0 and run_command("-", input: inputs[1]) == first
  })
}
