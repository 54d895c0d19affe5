// Breaks, how they overlap, and the carts that they leave parked. All but one of these tests run
// the command.
import random
import server/scenarios { run_command }
import ../main { expect_report, small_plan, with_tool }
import ../plan_file
import ../shift

test "a break within a late start adds no time away" with scenarios {
  input = `
    {
      "line_metres": 60,
      "shelves": [{"item": "milk", "at": 30}],
      "pickers": [
        {
          "name": "Ann",
          "speed": 1,
          "breaks": [{"at": 0, "seconds": 3600}, {"at": 1800, "seconds": 600}]
        }
      ],
      "orders": [{"name": "A", "items": {"milk": 1}}]
    }
    `
  report = """
    Finished 1 order in 1:01:37.
    Units: 1 picked, 0 missing, 0 to recount.
    Messages: 138 sent, 0 lost.

    Finished orders
    Order  Started  Finished  By   Picked  Missing  Recount
    A      1:00:30   1:01:37  Ann       1        0        0

    Pickers' time
    Picker  Working  Blocked  Walking  Handover    Radio     Away     Idle
    Ann     0:01:05  0:00:00  0:00:29   0:00:02  0:00:00  1:00:00  0:00:00

    Proposed lineup, from the start of the line
    Picker  Pace for an average order
    Ann                        65.0 s
    That's the lineup that was used.

    """
  expect_report(input, report)
}

// The chain waits for a pick and still lasts 100 s. The battery takes 100 s, and the last break 60.
test "a chain of breaks is one, and one that's due in a dead battery follows it" with scenarios {
  input = `
    {
      "line_metres": 60,
      "shelves": [{"item": "milk", "at": 8}],
      "pickers": [
        {
          "name": "Ann",
          "speed": 1,
          "breaks": [
            {"at": 90, "seconds": 22},
            {"at": 12, "seconds": 60},
            {"at": 12, "seconds": 60},
            {"at": 50, "seconds": 50},
            {"at": 160, "seconds": 60}
          ],
          "dead_batteries": [{"at": 150, "seconds": 100}]
        }
      ],
      "orders": [{"name": "A", "items": {"milk": 1}}]
    }
    `
  report = """
    Finished 1 order in 0:06:19.
    Units: 1 picked, 0 missing, 0 to recount.
    Messages: 402 sent, 0 lost.

    Finished orders
    Order  Started  Finished  By   Picked  Missing  Recount
    A      0:00:00   0:06:19  Ann       1        0        0

    Pickers' time
    Picker  Working  Blocked  Walking  Handover    Radio     Away     Idle
    Ann     0:01:05  0:00:00  0:00:48   0:00:06  0:00:00  0:04:20  0:00:00

    Proposed lineup, from the start of the line
    Picker  Pace for an average order
    Ann                        65.0 s
    That's the lineup that was used.

    """
  expect_report(input, report)
}

test "a picker who's held up by a cart that's parked for a break leaves their own for it"
    with scenarios {
  input = `
    {
      "line_metres": 60,
      "shelves": [{"item": "eggs", "at": 10}, {"item": "milk", "at": 40}],
      "pickers": [
        {"name": "Ann", "speed": 0.5},
        {"name": "Bo", "speed": 1},
        {"name": "Cy", "speed": 1.5, "breaks": [{"at": 25, "seconds": 600}]}
      ],
      "orders": [
        {"name": "A", "items": {"eggs": 1, "milk": 1}},
        {"name": "B", "items": {"milk": 1}},
        {"name": "C", "items": {"milk": 1}}
      ]
    }
    `
  report = """
    Finished 3 orders in 0:02:32.
    Units: 4 picked, 0 missing, 0 to recount.
    Messages: 732 sent, 0 lost.

    Finished orders
    Order  Started  Finished  By  Picked  Missing  Recount
    A      0:00:00   0:01:11  Bo       2        0        0
    B      0:00:02   0:01:52  Bo       1        0        0
    C      0:00:05   0:02:32  Bo       1        0        0

    Handovers
       Time  Order      At  From  To   Why
    0:00:31  A      27.0 m  Cy    Bo   left for a break
    0:00:58  B      26.0 m  Bo    Ann  left for a parked cart ahead
    0:01:23  B      37.2 m  Ann   Bo   met
    0:02:03  C      38.3 m  Ann   Bo   met

    Handover points
    From  To  Count  Nearest  Median  Farthest
    Ann   Bo      2   37.2 m  37.8 m    38.3 m

    Pickers' time
    Picker  Working  Blocked  Walking  Handover    Radio     Away     Idle
    Ann     0:01:39  0:00:05  0:00:13   0:00:06  0:00:00  0:00:00  0:00:29
    Bo      0:01:58  0:00:02  0:00:22   0:00:08  0:00:00  0:00:00  0:00:00
    Cy      0:00:23  0:00:00  0:00:00   0:00:02  0:00:00  0:02:07  0:00:00

    Proposed lineup, from the start of the line
    Picker  Pace for an average order
    Ann                       126.7 s
    Bo                         66.7 s
    Cy                         46.7 s
    Ann never picked, so that pace is a guess.
    That's the lineup that was used.

    """
  expect_report(input, report)
}

// Each is a start and an end, in seconds. They're in no order, and often overlap, touch or repeat.
fn random_breaks(edit rng: random.Rng) -> List<(Int, Int)> {
  List.filled_by(rng.between(1, 6), _ => {
    start = 5 * rng.below(12)
    (start, start + 5 * rng.between(1, 6))
  })
}

// The small plan, in which Ann has these breaks.
fn plan_with_breaks(breaks: [(Int, Int)]) -> Text {
  entries = breaks.map(((start, end)) => "\{\"at\": {start}, \"seconds\": {end - start}}")
  small_plan.replace(`"speed": 1`, "\"speed\": 1, \"breaks\": [{entries.join(", ")}]")
}

// The report rounds down to a second, so this one runs just the shift, and reads its timesheet.
// The last order arrives after all the breaks, so none is cut short by the end of the shift.
test "a picker is away for as many seconds as any of their breaks covers" (seed: u32) {
  var rng = random.new(seed)
  breaks = random_breaks(edit rng)
  input = plan_with_breaks(breaks).replace(`"name": "C"`, `"name": "C", "arrives": 300`)
  seconds = List.filled_by(300, second => Int(second))
  covered = seconds.count(second => breaks.any(((start, end)) => start <= second < end))
  expect shift.run(plan_file.read(input), 1).workers[0].timesheet.time(:away) == 1s * covered
}

test "a break that lies within another changes nothing in a report" (seed: u32) with scenarios {
  var rng = random.new(seed)
  breaks = random_breaks(edit rng)
  (start, end) = breaks[rng.below(breaks.size)]
  inner_start = rng.between(start, end - 1)
  var more = copy breaks
  more.insert(rng.below(breaks.size + 1), (inner_start, rng.between(inner_start + 1, end)))

  battery = "\"dead_batteries\": [\{\"at\": {rng.below(90)}, \"seconds\": 20}], \"breaks\""
  inputs = [breaks, more].map(listed => plan_with_breaks(listed).replace(`"breaks"`, battery))
  with_tool(() => {
    first = run_command("-", input: inputs[0])
    expect first.exit_code == 0 and run_command("-", input: inputs[1]) == first
  })
}
