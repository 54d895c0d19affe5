// Runs the command to see which order starts next, who starts it, and what people do until then.
import server/scenarios
import ../main { expect_report }

test "by urgency, the earliest van goes first, then the fewest units, and no van goes last"
    with scenarios {
  input = `
    {
      "line_metres": 60,
      "start_orders": "by_urgency",
      "shelves": [{"item": "eggs", "at": 10}, {"item": "milk", "at": 40, "stock": 2}],
      "pickers": [{"name": "Ann", "speed": 1}, {"name": "Bo", "speed": 2}],
      "vans": [
        {"name": "South", "leaves": 200},
        {"name": "North", "leaves": 70},
        {"name": "East", "leaves": 200}
      ],
      "orders": [
        {"name": "A", "items": {"eggs": 3, "milk": 2}, "van": "South"},
        {"name": "B", "items": {"eggs": 1}},
        {"name": "C", "items": {"eggs": 1, "milk": 1}, "van": "North"},
        {"name": "D", "items": {"eggs": 2}, "van": "East"},
        {"name": "E", "items": {"eggs": 2}, "van": "South"}
      ]
    }
    `
  report = """
    Finished 5 orders in 0:03:05.
    Units: 11 picked, 1 missing, 0 to recount.
    For the vans: 4 on time, 0 late.
    Messages: 601 sent, 0 lost.

    Vans
    Van     Leaves  Orders  Late  Last finished
    North  0:01:10       1     0        0:00:42
    South  0:03:20       2     0        0:02:32
    East   0:03:20       1     0        0:01:03

    Finished orders
    Order  Started  Finished  By  Picked  Missing  Recount
    C      0:00:00   0:00:42  Bo       2        0        0
    D      0:00:02   0:01:03  Bo       2        0        0
    E      0:01:05   0:01:54  Bo       2        0        0
    A      0:01:21   0:02:32  Bo       4        1        0
    B      0:02:15   0:03:04  Bo       1        0        0

    Units to follow up
    Order  Item  Missing  Recount  Of those, in the cart
    A      milk        1        0

    Handovers
       Time  Order      At  From  To  Why
    0:00:48  D      34.3 m  Ann   Bo  met
    0:01:16  E       8.8 m  Ann   Bo  met
    0:02:03  A      25.2 m  Ann   Bo  met
    0:02:42  B      20.1 m  Ann   Bo  met

    Handover points
    From  To  Count  Nearest  Median  Farthest
    Ann   Bo      4    8.8 m  22.7 m    34.3 m

    Pickers' time
    Picker  Working  Blocked  Walking  Handover    Radio     Away     Idle
    Ann     0:01:58  0:00:02  0:00:34   0:00:08  0:00:00  0:00:00  0:00:22
    Bo      0:02:15  0:00:00  0:00:37   0:00:10  0:00:01  0:00:00  0:00:00

    Proposed lineup, from the start of the line
    Picker  Pace for an average order
    Ann                        72.0 s
    Bo                         42.0 s
    That's the lineup that was used.

    """
  expect_report(input, report)
}

test "of those who wait for room at the start, the last in the lineup goes first" with scenarios {
  input = `
    {
      "line_metres": 10,
      "cart_metres": 3,
      "shelves": [{"item": "eggs", "at": 1}],
      "pickers": [
        {"name": "Ann", "speed": 1},
        {"name": "Bo", "speed": 2},
        {"name": "Cy", "speed": 1},
        {"name": "Di", "speed": 1, "breaks": [{"at": 6, "seconds": 3}]}
      ],
      "orders": [{"name": "A", "items": {"eggs": 1}}, {"name": "B", "items": {"eggs": 2}}]
    }
    `
  report = """
    Finished 2 orders in 0:00:35.
    Units: 3 picked, 0 missing, 0 to recount.
    Messages: 131 sent, 0 lost.

    Finished orders
    Order  Started  Finished  By  Picked  Missing  Recount
    A      0:00:00   0:00:18  Di       1        0        0
    B      0:00:11   0:00:35  Di       2        0        0

    Handovers
       Time  Order     At  From  To  Why
    0:00:08  A      1.0 m  Di    Bo  left for a break
    0:00:13  A      6.2 m  Bo    Di  met
    0:00:24  B      1.0 m  Cy    Di  met

    Handover points
    From  To  Count  Nearest  Median  Farthest
    Bo    Di      1    6.2 m   6.2 m     6.2 m
    Cy    Di      1    1.0 m   1.0 m     1.0 m

    Pickers' time
    Picker  Working  Blocked  Walking  Handover    Radio     Away     Idle
    Ann     0:00:00  0:00:10  0:00:00   0:00:00  0:00:00  0:00:00  0:00:24
    Bo      0:00:02  0:00:08  0:00:01   0:00:02  0:00:00  0:00:00  0:00:21
    Cy      0:00:11  0:00:10  0:00:00   0:00:02  0:00:00  0:00:00  0:00:11
    Di      0:00:18  0:00:00  0:00:06   0:00:07  0:00:00  0:00:03  0:00:00

    Proposed lineup, from the start of the line
    Picker  Pace for an average order
    Ann                        17.5 s
    Cy                         17.5 s
    Di                         17.5 s
    Bo                         12.5 s
    Ann never pushed a cart, so that pace is a guess.
    Bo never picked, so that pace is a guess.
    With that lineup the shift takes 0:00:28 instead of 0:00:35,
    and pickers are blocked for 0:00:22 instead of 0:00:29.

    """
  expect_report(input, report)
}

test "pickers wait for orders to arrive, and urgency is shown even when it's no better"
    with scenarios {
  input = `
    {
      "line_metres": 60,
      "shelves": [{"item": "eggs", "at": 10}, {"item": "milk", "at": 40, "stock": 2}],
      "pickers": [{"name": "Ann", "speed": 1}, {"name": "Bo", "speed": 2}],
      "vans": [{"name": "North", "leaves": 180}, {"name": "Spare", "leaves": 600}],
      "orders": [
        {"name": "A", "items": {"eggs": 1}, "van": "North", "arrives": 200.5},
        {"name": "B", "items": {"eggs": 1}, "van": "North", "arrives": 20.5}
      ]
    }
    `
  report = """
    Finished 2 orders in 0:03:57.
    Units: 2 picked, 0 missing, 0 to recount.
    For the vans: 1 on time, 1 late.
    Messages: 172 sent, 0 lost.

    Vans
    Van     Leaves  Orders  Late  Last finished
    North  0:03:00       2     1        0:03:57
    Spare  0:10:00       0     0

    Late orders
    Order  Van    Late by
    A      North  0:00:58

    Finished orders
    Order  Started  Finished  By  Picked  Missing  Recount
    B      0:00:20   0:00:57  Bo       1        0        0
    A      0:03:20   0:03:57  Bo       1        0        0

    Pickers' time
    Picker  Working  Blocked  Walking  Handover    Radio     Away     Idle
    Ann     0:00:00  0:00:00  0:00:00   0:00:00  0:00:00  0:00:00  0:03:57
    Bo      0:01:10  0:00:00  0:00:14   0:00:04  0:00:00  0:00:00  0:02:28

    Proposed lineup, from the start of the line
    Picker  Pace for an average order
    Ann                        65.0 s
    Bo                         35.0 s
    Ann never pushed a cart, so that pace is a guess.
    That's the lineup that was used.
    With that lineup and by_urgency, the shift takes 0:03:57, with 1 late.

    """
  expect_report(input, report)
}

test "a picker who's waiting for an order goes for a parked cart" with scenarios {
  input = `
    {
      "line_metres": 60,
      "shelves": [{"item": "eggs", "at": 10}, {"item": "milk", "at": 40, "stock": 2}],
      "pickers": [
        {"name": "Ann", "speed": 1},
        {"name": "Bo", "speed": 2, "breaks": [{"at": 20, "seconds": 600}]}
      ],
      "orders": [
        {"name": "A", "items": {"eggs": 1, "milk": 1}},
        {"name": "B", "items": {"eggs": 1}, "arrives": 300.5}
      ]
    }
    `
  report = """
    Finished 2 orders in 0:06:07.
    Units: 3 picked, 0 missing, 0 to recount.
    Messages: 321 sent, 0 lost.

    Finished orders
    Order  Started  Finished  By   Picked  Missing  Recount
    A      0:00:00   0:01:14  Ann       2        0        0
    B      0:05:00   0:06:07  Ann       1        0        0

    Handovers
       Time  Order      At  From  To   Why
    0:00:33  A      26.0 m  Bo    Ann  left for a break

    Pickers' time
    Picker  Working  Blocked  Walking  Handover    Radio     Away     Idle
    Ann     0:01:44  0:00:00  0:00:42   0:00:04  0:00:00  0:00:00  0:03:36
    Bo      0:00:18  0:00:00  0:00:00   0:00:02  0:00:00  0:05:47  0:00:00

    Proposed lineup, from the start of the line
    Picker  Pace for an average order
    Ann                        67.5 s
    Bo                         37.5 s
    That's the lineup that was used.

    """
  expect_report(input, report)
}
