// Runs the command on dead batteries, and the recounts that they cause.
import server/scenarios { run_command }
import ../main { expect_report, small_plan, with_tool }

test "the report names the units to recount, and says why a cart changed hands" with scenarios {
  with_tool(() => {
    faulty = small_plan.replace(`0.5}`, `0.5, "dead_batteries": [{"at": 21, "seconds": 900}]}`)
    report = run_command("-", input: faulty).stdout
    expect report.contains("Units: 4 picked, 2 missing, 1 to recount.")
    expect report.contains("A      eggs        0        1                      0\n")
    expect report.contains("6.0 m  Bo    Ann  dead battery\n")
  })
}

// Bo picks the eggs at 19 s and 24 s, and the desk hears of the first only if the outage is late.
test "the report says how many of the units to recount are really in the cart" with scenarios {
  (outage_at, death_at, row) = each(
    (15, 21, "A      eggs        0        2                      1\n"),
    (15, 26, "A      eggs        0        2                      2\n"),
    (21, 26, "A      eggs        0        1                      1\n"),
  )
  faulty = small_plan
    .replace(`0.5}`, `0.5, "dead_batteries": [{"at": DEATH, "seconds": 900}]}`)
    .replace(`"orders"`, `"radio": {"outages": [{"at": OUTAGE, "seconds": 20}]}, "orders"`)
    .replace("DEATH", "{death_at}")
    .replace("OUTAGE", "{outage_at}")
  with_tool(() => { expect run_command("-", input: faulty).stdout.contains(row) })
}

test "a dead battery costs no recount if the desk has heard that the first shelf is empty"
    with scenarios {
  input = `
    {
      "line_metres": 60,
      "shelves": [{"item": "milk", "at": 50}, {"item": "milk", "at": 3, "stock": 1}],
      "pickers": [{"name": "Ann", "speed": 1, "dead_batteries": [{"at": 30, "seconds": 20}]}],
      "orders": [{"name": "A", "items": {"milk": 3}}]
    }
    `
  report = """
    Finished 1 order in 0:02:05.
    Units: 3 picked, 0 missing, 0 to recount.
    Messages: 176 sent, 0 lost.

    Finished orders
    Order  Started  Finished  By   Picked  Missing  Recount
    A      0:00:00   0:02:05  Ann       3        0        0

    Pickers' time
    Picker  Working  Blocked  Walking  Handover    Radio     Away     Idle
    Ann     0:01:20  0:00:00  0:00:20   0:00:04  0:00:00  0:00:20  0:00:00

    Proposed lineup, from the start of the line
    Picker  Pace for an average order
    Ann                        75.0 s
    That's the lineup that was used.

    """
  expect_report(input, report)
}

test "an item is flagged if an outage kept the desk from hearing of its empty shelf"
    with scenarios {
  input = `
    {
      "line_metres": 60,
      "shelves": [{"item": "milk", "at": 50}, {"item": "milk", "at": 3, "stock": 1}],
      "pickers": [{"name": "Ann", "speed": 1, "dead_batteries": [{"at": 30, "seconds": 20}]}],
      "orders": [{"name": "A", "items": {"milk": 3}}],
      "radio": {"outages": [{"at": 6, "seconds": 25}]}
    }
    `
  report = """
    Finished 1 order in 0:01:55.
    Units: 0 picked, 0 missing, 3 to recount.
    Messages: 131 sent, 25 lost.

    Finished orders
    Order  Started  Finished  By   Picked  Missing  Recount
    A      0:00:00   0:01:55  Ann       0        0        3

    Units to follow up
    Order  Item  Missing  Recount  Of those, in the cart
    A      milk        0        3                      1

    Pickers' time
    Picker  Working  Blocked  Walking  Handover    Radio     Away     Idle
    Ann     0:01:10  0:00:00  0:00:20   0:00:04  0:00:00  0:00:20  0:00:00

    Proposed lineup, from the start of the line
    Picker  Pace for an average order
    Ann                        75.0 s
    That's the lineup that was used.

    """
  expect_report(input, report)
}
