// These tests run the real main on a simulated machine, and try its input, its seed and its exit
// codes. Those in end_to_end/ use the helpers here, and have a file for each subject.
import server/scenarios { CommandResult, run_command }

pub const small_plan = `
  {
    "line_metres": 30,
    "shelves": [{"item": "eggs", "at": 6}, {"item": "milk", "at": 21, "stock": 2}],
    "pickers": [{"name": "Ann", "speed": 1}, {"name": "Bo", "speed": 0.5}],
    "orders": [
      {"name": "A", "items": {"milk": 1, "eggs": 2}},
      {"name": "B", "items": {"milk": 3}},
      {"name": "C", "items": {"eggs": 1}}
    ]
  }
  `

const small_report = """
  Finished 3 orders in 0:02:35.
  Units: 5 picked, 2 missing, 0 to recount.
  Messages: 471 sent, 0 lost.

  Finished orders
  Order  Started  Finished  By  Picked  Missing  Recount
  A      0:00:00   0:01:17  Bo       3        0        0
  B      0:00:04   0:01:23  Bo       1        2        0
  C      0:01:32   0:02:35  Bo       1        0        0

  Units to follow up
  Order  Item  Missing  Recount  Of those, in the cart
  B      milk        2        0

  Handovers
     Time  Order      At  From  To  Why
  0:01:18  B      28.6 m  Ann   Bo  met
  0:01:46  C       6.9 m  Ann   Bo  met

  Handover points
  From  To  Count  Nearest  Median  Farthest
  Ann   Bo      2    6.9 m  17.8 m    28.6 m

  Pickers' time
  Picker  Working  Blocked  Walking  Handover    Radio     Away     Idle
  Ann     0:00:50  0:00:37  0:00:14   0:00:04  0:00:00  0:00:00  0:00:48
  Bo      0:02:04  0:00:00  0:00:24   0:00:06  0:00:00  0:00:00  0:00:00

  Proposed lineup, from the start of the line
  Picker  Pace for an average order
  Bo                         71.7 s
  Ann                        41.7 s
  With that lineup the shift takes 0:01:58 instead of 0:02:35,
  and pickers are blocked for 0:00:05 instead of 0:00:37.

  """

pub fn with_tool(scene: fn()) {
  scenarios.run(main, autostart: false, files: [("plan.json", small_plan)], scene)
}

pub fn expect_report(input: Str, stdout: Str) {
  with_tool(() => {
    expect run_command("-", input: input) == CommandResult { stdout }
  })
}

pub fn expect_refusal(input: Str, reason: Str) {
  with_tool(() => {
    expect run_command("-", input: input)
      == CommandResult { exit_code: 2, stderr: "brigade: {reason}\n" }
  })
}

test "a plan comes from a file or from standard input" with scenarios {
  with_tool(() => {
    expected = CommandResult { stdout: small_report }
    expect run_command("plan.json") == expected
    expect run_command("-", input: small_plan) == expected
  })
}

test "the seed decides which messages are lost" with scenarios {
  with_tool(() => {
    lossy = small_plan.replace(`"line_metres"`, `"radio": {"loss_percent": 40}, "line_metres"`)
    first = run_command("- --seed 7", input: lossy)
    expect first.exit_code == 0
    expect run_command("- --seed 7", input: lossy) == first
    expect run_command("- --seed 8", input: lossy) != first
  })
}

// Any change to the radio's random draws, or to the order in which it delivers, shows up here.
test "a seed always gives the same report on a bad radio" with scenarios {
  input = `
    {
      "line_metres": 60,
      "shelves": [{"item": "eggs", "at": 10}, {"item": "milk", "at": 40, "stock": 2}],
      "pickers": [
        {"name": "Ann", "speed": 1.5, "pick_seconds": 4},
        {"name": "Bo", "speed": 1, "pick_seconds": 5},
        {"name": "Cy", "speed": 0.5, "pick_seconds": 6}
      ],
      "orders": [
        {"name": "A", "items": {"eggs": 2, "milk": 1}},
        {"name": "B", "items": {"milk": 2}},
        {"name": "C", "items": {"eggs": 1}},
        {"name": "D", "items": {"eggs": 1}}
      ],
      "radio": {
        "loss_percent": 30,
        "repeat_percent": 40,
        "max_delay_seconds": 2,
        "outages": [
          {"at": 20, "seconds": 0.5},
          {"at": 60, "seconds": 1, "picker": "Bo"},
          {"at": 140, "seconds": 0.3},
          {"at": 200, "seconds": 8, "picker": "Cy"}
        ]
      }
    }
    `
  report = """
    Finished 4 orders in 0:04:22.
    Units: 6 picked, 1 missing, 0 to recount.
    Messages: 1196 sent, 349 lost.

    Finished orders
    Order  Started  Finished  By  Picked  Missing  Recount
    A      0:00:00   0:02:21  Cy       3        0        0
    B      0:00:04   0:02:26  Cy       1        1        0
    C      0:00:07   0:02:42  Cy       1        0        0
    D      0:02:41   0:04:20  Cy       1        0        0

    Units to follow up
    Order  Item  Missing  Recount  Of those, in the cart
    B      milk        1        0

    Handovers
       Time  Order      At  From  To  Why
    0:02:21  B      59.5 m  Bo    Cy  met
    0:02:22  C      58.5 m  Ann   Bo  met
    0:02:32  C      59.5 m  Bo    Cy  met
    0:02:56  D      12.0 m  Ann   Bo  met
    0:03:14  D      28.8 m  Bo    Cy  met

    Handover points
    From  To  Count  Nearest  Median  Farthest
    Ann   Bo      2   12.0 m  35.2 m    58.5 m
    Bo    Cy      3   28.8 m  59.5 m    59.5 m

    Pickers' time
    Picker  Working  Blocked  Walking  Handover    Radio     Away     Idle
    Ann     0:00:55  0:01:35  0:00:19   0:00:04  0:00:01  0:00:00  0:01:26
    Bo      0:01:27  0:01:16  0:00:24   0:00:06  0:00:00  0:00:00  0:01:07
    Cy      0:03:22  0:00:00  0:00:32   0:00:08  0:00:19  0:00:00  0:00:00

    Proposed lineup, from the start of the line
    Picker  Pace for an average order
    Cy                        130.5 s
    Bo                         68.8 s
    Ann                        47.0 s
    With that lineup the shift takes 0:02:39 instead of 0:04:22,
    and pickers are blocked for 0:00:11 instead of 0:02:52.

    """
  scenarios.run(main, autostart: false, files: [("plan.json", input)], () => {
    expect run_command("plan.json --seed 7") == CommandResult { stdout: report }
  })
}

test "a plan that can't be read or is wrong is refused" with scenarios {
  with_tool(() => {
    expect run_command("x")
      == CommandResult { exit_code: 2, stderr: "brigade: \"x\": no such file or folder\n" }
    expect run_command("-", input: small_plan.replace("Bo", "Ann"))
      == CommandResult { exit_code: 2, stderr: "brigade: two pickers are called \"Ann\"\n" }
    expect run_command("").exit_code == 2
  })
}

test "spelling out the defaults for vans and arrivals changes nothing in a report" with scenarios {
  spelled_out = small_plan
    .replace(`"orders"`, `"vans": [], "start_orders": "as_listed", "orders"`)
    .replace(`"items"`, `"arrives": 0, "items"`)
  expect_report(spelled_out, small_report)
}

const readme: [u8] = embed "../README.md"

test "the README's first example gives the report that it shows" with scenarios {
  page = readme.utf8_lossy()
  input = try page.cut_text("<<'PLAN'\n").1
  report = try page.cut_text("```text\n").1
  expect_report(input.cut_text("PLAN\n").0, report.cut_text("```").0)
}
