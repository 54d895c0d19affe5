// Runs the command on radio outages: who waits, who leaves the line, and what's lost.
import server/scenarios { run_command }
import ../main { expect_report, with_tool }

// Ann pushes at 1 m/s and Bo at 2 m/s, down a 100 m line with one shelf. The orders are all alike.
fn outage_plan(outage: Str, eggs_at: Int = 90, eggs: Int = 1, order_count: Size = 2) -> Text {
  orders = ["A", "B", "C", "D"][..order_count].map(
    name => `{"name": "NAME", "items": {"eggs": EGGS}}`.replace("NAME", name)
  )
  `
    {
      "line_metres": 100,
      "shelves": [{"item": "eggs", "at": PLACE}],
      "pickers": [{"name": "Ann", "speed": 1}, {"name": "Bo", "speed": 2}],
      "orders": [ORDERS],
      "radio": {"outages": [OUTAGE]}
    }
    `
    .replace("PLACE", "{eggs_at}")
    .replace("ORDERS", orders.join(", "))
    .replace("EGGS", "{eggs}")
    .replace("OUTAGE", outage)
}

test "a teammate's wait during a short outage counts as Radio" with scenarios {
  report = """
    Finished 2 orders in 0:01:55.
    Units: 2 picked, 0 missing, 0 to recount.
    Messages: 304 sent, 59 lost.

    Finished orders
    Order  Started  Finished  By  Picked  Missing  Recount
    A      0:00:00   0:00:57  Bo       1        0        0
    B      0:00:02   0:01:55  Bo       1        0        0

    Handovers
       Time  Order      At  From  To  Why
    0:01:26  B      55.4 m  Ann   Bo  met

    Handover points
    From  To  Count  Nearest  Median  Farthest
    Ann   Bo      1   55.4 m  55.4 m    55.4 m

    Pickers' time
    Picker  Working  Blocked  Walking  Handover    Radio     Away     Idle
    Ann     0:00:55  0:00:02  0:00:00   0:00:02  0:00:26  0:00:00  0:00:29
    Bo      0:01:22  0:00:00  0:00:11   0:00:04  0:00:17  0:00:00  0:00:00

    Proposed lineup, from the start of the line
    Picker  Pace for an average order
    Ann                       105.0 s
    Bo                         55.0 s
    Ann never picked, so that pace is a guess.
    That's the lineup that was used.

    """
  expect_report(outage_plan(`{"at": 30, "seconds": 55, "picker": "Ann"}`), report)
}

test "a picker whose radio is out parks their cart, and a teammate takes it" with scenarios {
  report = """
    Finished 2 orders in 0:01:53.
    Units: 2 picked, 0 missing, 0 to recount.
    Messages: 330 sent, 110 lost.

    Finished orders
    Order  Started  Finished  By  Picked  Missing  Recount
    A      0:00:00   0:00:57  Bo       1        0        0
    B      0:00:02   0:01:52  Bo       1        0        0

    Handovers
       Time  Order      At  From  To  Why
    0:01:13  B      35.4 m  Ann   Bo  no radio

    Pickers' time
    Picker  Working  Blocked  Walking  Handover    Radio     Away     Idle
    Ann     0:00:35  0:00:02  0:00:00   0:00:02  0:01:13  0:00:00  0:00:00
    Bo      0:01:32  0:00:00  0:00:16   0:00:04  0:00:00  0:00:00  0:00:00

    Proposed lineup, from the start of the line
    Picker  Pace for an average order
    Ann                       105.0 s
    Bo                         55.0 s
    Ann never picked, so that pace is a guess.
    That's the lineup that was used.

    """
  expect_report(outage_plan(`{"at": 10, "seconds": 1800, "picker": "Ann"}`), report)
}

test "what only the silent handheld knew of is flagged for recount" with scenarios {
  report = """
    Finished 2 orders in 0:03:01.
    Units: 2 picked, 0 missing, 2 to recount.
    Messages: 668 sent, 182 lost.

    Finished orders
    Order  Started  Finished  By   Picked  Missing  Recount
    A      0:00:00   0:01:56  Ann       0        0        2
    B      0:00:02   0:03:01  Ann       2        0        0

    Units to follow up
    Order  Item  Missing  Recount  Of those, in the cart
    A      eggs        0        2                      2

    Handovers
       Time  Order      At  From  To   Why
    0:01:12  A      58.8 m  Bo    Ann  no radio

    Pickers' time
    Picker  Working  Blocked  Walking  Handover    Radio     Away     Idle
    Ann     0:02:31  0:00:02  0:00:21   0:00:06  0:00:00  0:00:00  0:00:00
    Bo      0:00:39  0:00:00  0:00:00   0:00:02  0:02:20  0:00:00  0:00:00

    Proposed lineup, from the start of the line
    Picker  Pace for an average order
    Ann                       110.0 s
    Bo                         60.0 s
    That's the lineup that was used.

    """
  expect_report(
    outage_plan(`{"at": 12, "seconds": 1800, "picker": "Bo"}`, eggs_at: 40, eggs: 2),
    report,
  )
}

test "a picker comes back in at packing once their outage is over" with scenarios {
  report = """
    Finished 4 orders in 0:04:30.
    Units: 4 picked, 0 missing, 0 to recount.
    Messages: 856 sent, 129 lost.

    Finished orders
    Order  Started  Finished  By   Picked  Missing  Recount
    A      0:00:00   0:01:51  Ann       1        0        0
    B      0:00:02   0:02:30  Bo        1        0        0
    C      0:02:55   0:03:54  Bo        1        0        0
    D      0:02:59   0:04:30  Bo        1        0        0

    Handovers
       Time  Order      At  From  To   Why
    0:01:18  A      74.8 m  Bo    Ann  no radio
    0:02:14  B      82.0 m  Ann   Bo   met
    0:02:57  C       0.0 m  Ann   Bo   met
    0:04:04  D      62.3 m  Ann   Bo   met

    Handover points
    From  To  Count  Nearest  Median  Farthest
    Ann   Bo      3    0.0 m  62.3 m    82.0 m

    Pickers' time
    Picker  Working  Blocked  Walking  Handover    Radio     Away     Idle
    Ann     0:02:54  0:00:04  0:00:54   0:00:10  0:00:00  0:00:00  0:00:26
    Bo      0:02:10  0:00:00  0:00:38   0:00:10  0:01:31  0:00:00  0:00:00

    Proposed lineup, from the start of the line
    Picker  Pace for an average order
    Ann                       105.0 s
    Bo                         55.0 s
    That's the lineup that was used.

    """
  expect_report(outage_plan(`{"at": 10, "seconds": 120, "picker": "Bo"}`, order_count: 4), report)
}

test "a break and a dead battery count as Away while their picker is off the line" with scenarios {
  input = `
    {
      "line_metres": 60,
      "shelves": [{"item": "milk", "at": 50}],
      "pickers": [
        {
          "name": "Ann",
          "speed": 1,
          "breaks": [{"at": 45, "seconds": 20}],
          "dead_batteries": [{"at": 120, "seconds": 40}]
        }
      ],
      "orders": [{"name": "A", "items": {"milk": 1}}],
      "radio": {"outages": [{"at": 10, "seconds": 200, "picker": "Ann"}]}
    }
    `
  report = """
    Finished 1 order in 0:04:11.
    Units: 1 picked, 0 missing, 0 to recount.
    Messages: 196 sent, 110 lost.

    Finished orders
    Order  Started  Finished  By   Picked  Missing  Recount
    A      0:00:00   0:04:10  Ann       1        0        0

    Pickers' time
    Picker  Working  Blocked  Walking  Handover    Radio     Away     Idle
    Ann     0:01:05  0:00:00  0:00:11   0:00:04  0:01:50  0:01:00  0:00:00

    Proposed lineup, from the start of the line
    Picker  Pace for an average order
    Ann                        65.0 s
    That's the lineup that was used.

    """
  expect_report(input, report)
}

test "nobody leaves for an outage that names no picker" with scenarios {
  report = """
    Finished 2 orders in 0:11:04.
    Units: 2 picked, 0 missing, 0 to recount.
    Messages: 1437 sent, 1240 lost.

    Finished orders
    Order  Started  Finished  By  Picked  Missing  Recount
    A      0:00:00   0:10:28  Bo       1        0        0
    B      0:00:02   0:11:03  Bo       1        0        0

    Handovers
       Time  Order      At  From  To  Why
    0:10:37  B      62.3 m  Ann   Bo  met

    Handover points
    From  To  Count  Nearest  Median  Farthest
    Ann   Bo      1   62.3 m  62.3 m    62.3 m

    Pickers' time
    Picker  Working  Blocked  Walking  Handover    Radio     Away     Idle
    Ann     0:01:02  0:00:02  0:00:00   0:00:02  0:09:31  0:00:00  0:00:26
    Bo      0:01:18  0:00:00  0:00:09   0:00:04  0:09:31  0:00:00  0:00:00

    Proposed lineup, from the start of the line
    Picker  Pace for an average order
    Ann                       105.0 s
    Bo                         55.0 s
    Ann never picked, so that pace is a guess.
    That's the lineup that was used.

    """
  expect_report(outage_plan(`{"at": 10, "seconds": 600}`), report)
}

// For half an hour, Ann has an outage of this many seconds in every 30.
fn regular_outages_plan(seconds: Str) -> Text {
  outage = `{"at": START, "seconds": LENGTH, "picker": "Ann"}`.replace("LENGTH", seconds)
  outages = List.filled_by(60, i => outage.replace("START", "{5 + 30 * i}"))
  `
    {
      "line_metres": 100,
      "shelves": [],
      "pickers": [{"name": "Bo", "speed": 1}, {"name": "Ann", "speed": 1}],
      "orders": [{"name": "A", "items": {}}, {"name": "B", "items": {}}],
      "radio": {"outages": [OUTAGES]}
    }
    `.replace("OUTAGES", outages.join(", "))
}

test "a picker leaves if their radio flickers and nothing gets through" with scenarios {
  report = """
    Finished 2 orders in 0:05:19.
    Units: 0 picked, 0 missing, 0 to recount.
    Messages: 1475 sent, 403 lost.

    Finished orders
    Order  Started  Finished  By  Picked  Missing  Recount
    A      0:00:00   0:04:25  Bo       0        0        0
    B      0:00:03   0:05:19  Bo       0        0        0

    Handovers
       Time  Order      At  From  To   Why
    0:01:05  A      32.4 m  Ann   Bo   no radio
    0:01:48  A      72.6 m  Bo    Ann  met
    0:03:21  A      72.6 m  Ann   Bo   no radio
    0:03:39  A      89.4 m  Bo    Ann  met
    0:04:12  A      89.4 m  Ann   Bo   no radio
    0:04:37  B      93.0 m  Bo    Ann  met
    0:05:10  B      93.0 m  Ann   Bo   no radio

    Handover points
    From  To   Count  Nearest  Median  Farthest
    Bo    Ann      3   72.6 m  89.4 m    93.0 m

    Pickers' time
    Picker  Working  Blocked  Walking  Handover    Radio     Away     Idle
    Bo      0:02:47  0:01:06  0:00:36   0:00:16  0:00:00  0:00:00  0:00:32
    Ann     0:00:32  0:00:00  0:00:35   0:00:10  0:04:01  0:00:00  0:00:00

    Proposed lineup, from the start of the line
    Picker  Pace for an average order
    Bo                        100.0 s
    Ann                       100.0 s
    That's the lineup that was used.

    """
  expect_report(regular_outages_plan("29.5"), report)
}

test "a picker stays if each gap between outages ends their wait" with scenarios {
  report = """
    Finished 2 orders in 0:02:33.
    Units: 0 picked, 0 missing, 0 to recount.
    Messages: 430 sent, 151 lost.

    Finished orders
    Order  Started  Finished  By   Picked  Missing  Recount
    A      0:00:00   0:02:03  Ann       0        0        0
    B      0:00:03   0:02:33  Ann       0        0        0

    Handovers
       Time  Order      At  From  To   Why
    0:02:03  B      99.4 m  Bo    Ann  met

    Handover points
    From  To   Count  Nearest  Median  Farthest
    Bo    Ann      1   99.4 m  99.4 m    99.4 m

    Pickers' time
    Picker  Working  Blocked  Walking  Handover    Radio     Away     Idle
    Bo      0:01:39  0:00:22  0:00:00   0:00:02  0:00:00  0:00:00  0:00:29
    Ann     0:01:40  0:00:00  0:00:00   0:00:04  0:00:48  0:00:00  0:00:00

    Proposed lineup, from the start of the line
    Picker  Pace for an average order
    Bo                        100.0 s
    Ann                       100.0 s
    That's the lineup that was used.

    """
  expect_report(regular_outages_plan("28"), report)
}

// Simulating this outage to its end would take longer than a test may.
test "a large team's report doesn't wait for a radio that's broken for good" with scenarios {
  names = List.filled_by(100, i => "P{i + 1}")
  pickers = names.map(name => `{"name": "NAME", "speed": 1}`.replace("NAME", name))
  input = `
    {
      "line_metres": 100,
      "shelves": [{"item": "milk", "at": 50}],
      "pickers": [PICKERS],
      "orders": [{"name": "A", "items": {"milk": 1}}],
      "radio": {"outages": [{"at": 10, "seconds": 999999, "picker": "P1"}]}
    }
    `.replace("PICKERS", pickers.join(", "))
  idle = "0:00:00  0:00:00  0:00:00   0:00:00  0:00:00  0:00:00  0:01:47"
  report = """
    Finished 1 order in 0:01:47.
    Units: 1 picked, 0 missing, 0 to recount.
    Messages: 30017 sent, 594 lost.

    Finished orders
    Order  Started  Finished  By    Picked  Missing  Recount
    A      0:00:00   0:01:47  P100       1        0        0

    Pickers' time
    Picker  Working  Blocked  Walking  Handover    Radio     Away     Idle
    {names[..99].map(name => "{name.pad_end(8)}{idle}").join("\n")}
    P100    0:01:45  0:00:00  0:00:00   0:00:02  0:00:00  0:00:00  0:00:00

    Proposed lineup, from the start of the line
    Picker  Pace for an average order
    {names.map(name => "{name.pad_end(26)}105.0 s").join("\n")}
    {names[..99].map(name => "{name} never pushed a cart, so that pace is a guess.").join("\n")}
    That's the lineup that was used.

    """
  expect_report(input, report)
}

// The shift takes 23 s, and ends with messages in the air.
test "an outage loses no message after the shift has ended" with scenarios {
  input = `
    {
      "line_metres": 10,
      "shelves": [],
      "pickers": [{"name": "Ann", "speed": 1}],
      "orders": [{"name": "A", "items": {}}],
      "radio": {"max_delay_seconds": 10, "outages": [{"at": 24, "seconds": LENGTH}]}
    }
    `.replace("LENGTH", each("1", "999"))
  with_tool(() => {
    expect run_command("-", input: input).stdout.lines()[2] == "Messages: 44 sent, 0 lost."
  })
}
