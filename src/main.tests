// These tests run the real main on a simulated machine, and try its input, its seed and its exit
// codes. Those in end_to_end/ use the helpers here, and have a file for each subject.
import server/scenarios { CommandResult, run_command }

pub const small_plan = `
  {
    "line_metres": 30,
    "shelves": [{"item": "eggs", "at": 6}, {"item": "milk", "at": 21, "stock": 2}],
    "pickers": [{"name": "Ann", "speed": 1}, {"name": "Bo", "speed": 0.5}],
    "orders": [
      {"name": "A", "items": {"milk": 1, "eggs": 2}},
      {"name": "B", "items": {"milk": 3}},
      {"name": "C", "items": {"eggs": 1}}
    ]
  }
  `

pub const small_report = """
  Finished 3 orders in 0:02:35.
  Units: 5 picked, 2 missing, 0 to recount.
  Messages: 471 sent, 0 lost.

  Finished orders
  Order  Started  Finished  By  Picked  Missing  Recount
  A      0:00:00   0:01:17  Bo       3        0        0
  B      0:00:04   0:01:23  Bo       1        2        0
  C      0:01:32   0:02:35  Bo       1        0        0

  Units to follow up
  Order  Item  Missing  Recount  Of those, in the cart
  B      milk        2        0

  Handovers
     Time  Order      At  From  To  Why
  0:01:18  B      28.6 m  Ann   Bo  met
  0:01:46  C       6.9 m  Ann   Bo  met

  Handover points
  From  To  Count  Nearest  Median  Farthest
  Ann   Bo      2    6.9 m  17.8 m    28.6 m

  Pickers' time
  Picker  Working  Blocked  Walking  Handover    Radio     Away     Idle
  Ann     0:00:50  0:00:37  0:00:14   0:00:04  0:00:00  0:00:00  0:00:48
  Bo      0:02:04  0:00:00  0:00:24   0:00:06  0:00:00  0:00:00  0:00:00

  Proposed lineup, from the start of the line
  Picker  Pace for an average order
  Bo                         71.7 s
  Ann                        41.7 s
  With that lineup the shift takes 0:01:58 instead of 0:02:35,
  and pickers are blocked for 0:00:05 instead of 0:00:37.

  """

pub fn with_tool(scene: fn()) {
  scenarios.run(main, autostart: false, files: [("plan.json", small_plan)], scene)
}

pub fn expect_report(input: Str, stdout: Str) {
  with_tool(() => {
    expect run_command("-", input: input) == CommandResult { stdout }
  })
}

pub fn expect_refusal(input: Str, reason: Str) {
  with_tool(() => {
    expect run_command("-", input: input)
      == CommandResult { exit_code: 2, stderr: "brigade: {reason}\n" }
  })
}

test "a plan comes from a file or from standard input" with scenarios {
  with_tool(() => {
    expected = CommandResult { stdout: small_report }
    expect run_command("plan.json") == expected
    expect run_command("-", input: small_plan) == expected
  })
}

test "the seed decides which messages are lost" with scenarios {
  with_tool(() => {
    lossy = small_plan.replace(`"line_metres"`, `"radio": {"loss_percent": 40}, "line_metres"`)
    first = run_command("- --seed 7", input: lossy)
    expect first.exit_code == 0
    expect run_command("- --seed 7", input: lossy) == first
    expect run_command("- --seed 8", input: lossy) != first
  })
}

test "a plan that can't be read or is wrong is refused" with scenarios {
  with_tool(() => {
    expect run_command("x")
      == CommandResult { exit_code: 2, stderr: "brigade: \"x\": no such file or folder\n" }
    expect run_command("-", input: small_plan.replace("Bo", "Ann"))
      == CommandResult { exit_code: 2, stderr: "brigade: two pickers are called \"Ann\"\n" }
    expect run_command("").exit_code == 2
  })
}

test "spelling out the defaults for vans and arrivals changes nothing in a report" with scenarios {
  spelled_out = small_plan
    .replace(`"orders"`, `"vans": [], "start_orders": "as_listed", "orders"`)
    .replace(`"items"`, `"arrives": 0, "items"`)
  expect_report(spelled_out, small_report)
}
