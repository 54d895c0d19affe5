// Runs the command on plans with vans: which orders are late, and how the reruns would do.
import server/scenarios { run_command }
import ../main { expect_refusal, expect_report, with_tool }

test "the report says which orders miss their vans, and how urgency would do" with scenarios {
  input = `
    {
      "line_metres": 60,
      "shelves": [{"item": "eggs", "at": 10}, {"item": "milk", "at": 40, "stock": 2}],
      "pickers": [{"name": "Ann", "speed": 1}, {"name": "Bo", "speed": 2}],
      "vans": [{"name": "South", "leaves": 300}, {"name": "North", "leaves": 70}],
      "orders": [
        {"name": "A", "items": {"eggs": 3, "milk": 2}, "van": "South"},
        {"name": "B", "items": {"eggs": 1}},
        {"name": "C", "items": {"eggs": 1, "milk": 1}, "van": "North"}
      ]
    }
    `
  report = """
    Finished 3 orders in 0:02:08.
    Units: 7 picked, 1 missing, 0 to recount.
    For the vans: 1 on time, 1 late.
    Messages: 373 sent, 0 lost.

    Vans
    Van     Leaves  Orders  Late  Last finished
    North  0:01:10       1     1        0:02:08
    South  0:05:00       1     0        0:00:57

    Late orders
    Order  Van    Late by
    C      North  0:00:58

    Finished orders
    Order  Started  Finished  By  Picked  Missing  Recount
    A      0:00:00   0:00:57  Bo       5        0        0
    B      0:00:02   0:01:11  Bo       1        0        0
    C      0:01:23   0:02:08  Bo       1        1        0

    Units to follow up
    Order  Item  Missing  Recount  Of those, in the cart
    C      milk        1        0

    Handovers
       Time  Order      At  From  To  Why
    0:01:01  B      43.4 m  Ann   Bo  met
    0:01:26  C       1.6 m  Ann   Bo  met

    Handover points
    From  To  Count  Nearest  Median  Farthest
    Ann   Bo      2    1.6 m  22.5 m    43.4 m

    Pickers' time
    Picker  Working  Blocked  Walking  Handover    Radio     Away     Idle
    Ann     0:00:50  0:00:10  0:00:21   0:00:04  0:00:00  0:00:00  0:00:41
    Bo      0:01:42  0:00:00  0:00:18   0:00:06  0:00:00  0:00:00  0:00:00

    Proposed lineup, from the start of the line
    Picker  Pace for an average order
    Ann                        73.3 s
    Bo                         43.3 s
    That's the lineup that was used.
    With that lineup and by_urgency, the shift takes 0:01:52, with 0 late.

    """
  expect_report(input, report)
}

// A is finished at 27.2 s and C at 39.8 s. C arrives while Ann is waiting for room, and passes B.
test "an order is late by a tenth of a second, but not if it's finished as its van leaves"
    with scenarios {
  input = `
    {
      "line_metres": 20,
      "start_orders": "by_urgency",
      "shelves": [{"item": "eggs", "at": 0}],
      "pickers": [{"name": "Ann", "speed": 1}, {"name": "Bo", "speed": 2}],
      "vans": [
        {"name": "North", "leaves": 27.2},
        {"name": "South", "leaves": 39.7},
        {"name": "West", "leaves": 300}
      ],
      "orders": [
        {"name": "A", "items": {"eggs": 3}, "van": "North"},
        {"name": "B", "items": {"eggs": 1}, "van": "West"},
        {"name": "C", "items": {"eggs": 1}, "van": "South", "arrives": 10}
      ]
    }
    `
  report = """
    Finished 3 orders in 0:00:54.
    Units: 5 picked, 0 missing, 0 to recount.
    For the vans: 2 on time, 1 late.
    Messages: 167 sent, 0 lost.

    Vans
    Van     Leaves  Orders  Late  Last finished
    North  0:00:27       1     0        0:00:27
    South  0:00:39       1     1        0:00:39
    West   0:05:00       1     0        0:00:54

    Late orders
    Order  Van    Late by
    C      South  0:00:01

    Finished orders
    Order  Started  Finished  By  Picked  Missing  Recount
    A      0:00:00   0:00:27  Bo       3        0        0
    C      0:00:17   0:00:39  Bo       1        0        0
    B      0:00:33   0:00:54  Bo       1        0        0

    Handovers
       Time  Order     At  From  To  Why
    0:00:30  C      6.3 m  Ann   Bo  met
    0:00:44  B      3.2 m  Ann   Bo  met

    Handover points
    From  To  Count  Nearest  Median  Farthest
    Ann   Bo      2    3.2 m   4.8 m     6.3 m

    Pickers' time
    Picker  Working  Blocked  Walking  Handover    Radio     Away     Idle
    Ann     0:00:19  0:00:17  0:00:03   0:00:04  0:00:00  0:00:00  0:00:10
    Bo      0:00:40  0:00:00  0:00:07   0:00:06  0:00:00  0:00:00  0:00:00

    Proposed lineup, from the start of the line
    Picker  Pace for an average order
    Ann                        28.3 s
    Bo                         18.3 s
    That's the lineup that was used.

    """
  expect_report(input, report)
}

test "an order is on time once the desk records it, even if its picker never hears of that"
    with scenarios {
  input = `
    {
      "line_metres": 20,
      "shelves": [],
      "vans": [{"name": "North", "leaves": 30}],
      "pickers": [{"name": "Ann", "speed": 1}, {"name": "Bo", "speed": 1}],
      "orders": [{"name": "A", "items": {}, "van": "North"}],
      "radio": {"outages": [{"at": 22.2, "seconds": 600, "picker": "Bo"}]}
    }
    `
  report = """
    Finished 1 order in 0:01:04.
    Units: 0 picked, 0 missing, 0 to recount.
    For the vans: 1 on time, 0 late.
    Messages: 98 sent, 48 lost.

    Vans
    Van     Leaves  Orders  Late  Last finished
    North  0:00:30       1     0        0:00:22

    Finished orders
    Order  Started  Finished  By  Picked  Missing  Recount
    A      0:00:00   0:00:22  Bo       0        0        0

    Handovers
       Time  Order      At  From  To   Why
    0:01:02  A      20.0 m  Bo    Ann  no radio

    Pickers' time
    Picker  Working  Blocked  Walking  Handover    Radio     Away     Idle
    Ann     0:00:00  0:00:00  0:00:10   0:00:02  0:00:00  0:00:00  0:00:52
    Bo      0:00:20  0:00:00  0:00:00   0:00:02  0:00:42  0:00:00  0:00:00

    Proposed lineup, from the start of the line
    Picker  Pace for an average order
    Ann                        20.0 s
    Bo                         20.0 s
    Ann never pushed a cart, so that pace is a guess.
    That's the lineup that was used.
    With that lineup and by_urgency, the shift takes 0:01:04, with 0 late.

    """
  expect_report(input, report)
}

test "a new lineup's late orders are set beside the plan's" with scenarios {
  input = `
    {
      "line_metres": 60,
      "shelves": [{"item": "eggs", "at": 10}, {"item": "milk", "at": 40, "stock": 2}],
      "pickers": [
        {"name": "Bo", "speed": 2},
        {"name": "Ann", "speed": 0.8, "dead_batteries": [{"at": 18, "seconds": 30}]}
      ],
      "vans": [{"name": "North", "leaves": 150}, {"name": "South", "leaves": 200}],
      "orders": [
        {"name": "A", "items": {"eggs": 3, "milk": 1}, "van": "South"},
        {"name": "B", "items": {"eggs": 2}, "van": "South"},
        {"name": "C", "items": {"eggs": 1, "milk": 1}, "van": "North", "arrives": 30.5}
      ]
    }
    `
  report = """
    Finished 3 orders in 0:03:02.
    Units: 5 picked, 0 missing, 3 to recount.
    For the vans: 2 on time, 1 late.
    Messages: 596 sent, 0 lost.

    Vans
    Van     Leaves  Orders  Late  Last finished
    North  0:02:30       1     1        0:03:02
    South  0:03:20       2     0        0:01:55

    Late orders
    Order  Van    Late by
    C      North  0:00:33

    Finished orders
    Order  Started  Finished  By   Picked  Missing  Recount
    A      0:00:00   0:01:36  Ann       1        0        3
    B      0:00:03   0:01:55  Ann       2        0        0
    C      0:01:54   0:03:02  Ann       2        0        0

    Units to follow up
    Order  Item  Missing  Recount  Of those, in the cart
    A      eggs        0        3                      0

    Handovers
       Time  Order      At  From  To   Why
    0:00:18  A      10.0 m  Ann   Bo   dead battery
    0:01:01  A      38.2 m  Bo    Ann  met
    0:01:42  B      51.0 m  Bo    Ann  met
    0:02:15  C      28.0 m  Bo    Ann  met

    Handover points
    From  To   Count  Nearest  Median  Farthest
    Bo    Ann      3   28.0 m  38.2 m    51.0 m

    Pickers' time
    Picker  Working  Blocked  Walking  Handover    Radio     Away     Idle
    Bo      0:01:08  0:00:11  0:00:20   0:00:08  0:00:27  0:00:00  0:00:47
    Ann     0:01:44  0:00:00  0:00:39   0:00:08  0:00:00  0:00:30  0:00:00

    Proposed lineup, from the start of the line
    Picker  Pace for an average order
    Ann                        88.3 s
    Bo                         43.3 s
    With that lineup the shift takes 0:02:22 instead of 0:03:02,
    and pickers are blocked for 0:00:04 instead of 0:00:11.
    Late orders: 0 instead of 1.
    With that lineup and by_urgency, the shift takes 0:02:22, with 0 late.

    """
  expect_report(input, report)
}

// Its lineup is the wrong way round, and its urgent orders are listed last.
const van_plan = `
  {
    "line_metres": 30,
    "shelves": [{"item": "eggs", "at": 6}, {"item": "milk", "at": 21}],
    "pickers": [{"name": "Ann", "speed": 1}, {"name": "Bo", "speed": 0.5}],
    "radio": {"loss_percent": 70},
    "vans": [{"name": "North", "leaves": 130}, {"name": "South", "leaves": 900}],
    "start_orders": "as_listed",
    "orders": [
      {"name": "A", "items": {"milk": 4, "eggs": 2}, "van": "South"},
      {"name": "B", "items": {"milk": 3}},
      {"name": "C", "items": {"eggs": 1}, "van": "North"},
      {"name": "D", "items": {"eggs": 2}, "van": "North", "arrives": 3}
    ]
  }
  `

// How long a report says that its shift took, and how many orders were late.
fn length_and_late(report: Str) -> (Text, Text) {
  lines = report.lines()
  length = lines[0].trim_prefix("Finished 4 orders in ").trim_suffix(".")
  (length, lines[2].cut(',').1?.trim().trim_suffix(" late.") else panic("the plan has vans"))
}

test "each rerun is what the manager gets from its lineup and rule, and the same seed"
    with scenarios {
  (ann, bo) = (`{"name": "Ann", "speed": 1}`, `{"name": "Bo", "speed": 0.5}`)
  swapped = van_plan.replace("{ann}, {bo}", "{bo}, {ann}")
  with_tool(() => {
    var outcomes = Set<(Text, Text)>()
    for seed in 1..=2 {
      var reports = List<Text>()
      for input in [van_plan, swapped] {
        for rule in ["as_listed", "by_urgency"] {
          reports.push(
            run_command("- --seed {seed}", input: input.replace("as_listed", rule)).stdout
          )
        }
      }

      results = reports.map(report => length_and_late(report))
      for used in 0..2 {
        (was, rerun) = (results[used], results[used + 2])
        expect reports[used].contains("the shift takes {rerun.0} instead of {was.0},")
        expect reports[used].contains("Late orders: {rerun.1} instead of {was.1}.")
      }

      last_line = "by_urgency, the shift takes {results[3].0}, with {results[3].1} late.\n"
      expect reports[0].ends_with(last_line) and reports[2].ends_with(last_line)
      expect not reports[1].contains("by_urgency") and not reports[3].contains("by_urgency")
      outcomes.extend(results)
    }

    expect outcomes.size == 8  // Otherwise the wrong run could give the right answer.
  })
}

test "an order for an unknown van is refused" with scenarios {
  input = `
    {
      "line_metres": 10,
      "shelves": [{"item": "eggs", "at": 5}],
      "pickers": [{"name": "Ann", "speed": 1}],
      "vans": [{"name": "North", "leaves": 60}],
      "orders": [{"name": "A", "items": {"eggs": 1}, "van": "Nroth"}]
    }
    `
  expect_refusal(input, `order "A" is for "Nroth", which isn't a van`)
}

test "two vans with one name are refused" with scenarios {
  input = `
    {
      "line_metres": 10,
      "shelves": [{"item": "eggs", "at": 5}],
      "pickers": [{"name": "Ann", "speed": 1}],
      "vans": [{"name": "North", "leaves": 60}, {"name": "North", "leaves": 90}],
      "orders": [{"name": "A", "items": {"eggs": 1}, "van": "North"}]
    }
    `
  expect_refusal(input, `two vans are called "North"`)
}
