// Runs the command on items that have several shelves, and on shelves that make a plan wrong.
import server/scenarios
import ../main { expect_refusal, expect_report }

test "what an empty shelf can't give is picked at the item's next one" with scenarios {
  input = `
    {
      "line_metres": 20,
      "shelves": [{"item": "milk", "at": 5, "stock": 1}, {"item": "milk", "at": 15}],
      "pickers": [{"name": "Ann", "speed": 1}],
      "orders": [{"name": "A", "items": {"milk": 3}}]
    }
    `
  report = """
    Finished 1 order in 0:00:42.
    Units: 3 picked, 0 missing, 0 to recount.
    Messages: 88 sent, 0 lost.

    Finished orders
    Order  Started  Finished  By   Picked  Missing  Recount
    A      0:00:00   0:00:42  Ann       3        0        0

    Pickers' time
    Picker  Working  Blocked  Walking  Handover    Radio     Away     Idle
    Ann     0:00:40  0:00:00  0:00:00   0:00:02  0:00:00  0:00:00  0:00:00

    Proposed lineup, from the start of the line
    Picker  Pace for an average order
    Ann                        35.0 s
    That's the lineup that was used.

    """
  expect_report(input, report)
}

test "each order finds out for itself that a shelf is empty" with scenarios {
  input = `
    {
      "line_metres": 20,
      "shelves": [
        {"item": "milk", "at": 16, "stock": 5},
        {"item": "eggs", "at": 10},
        {"item": "milk", "at": 4, "stock": 2}
      ],
      "pickers": [{"name": "Ann", "speed": 1}],
      "orders": [
        {"name": "A", "items": {"milk": 2, "eggs": 1}},
        {"name": "B", "items": {"eggs": 1, "milk": 1}},
        {"name": "C", "items": {"milk": 1}}
      ]
    }
    `
  report = """
    Finished 3 orders in 0:02:06.
    Units: 6 picked, 0 missing, 0 to recount.
    Messages: 224 sent, 0 lost.

    Finished orders
    Order  Started  Finished  By   Picked  Missing  Recount
    A      0:00:00   0:00:37  Ann       3        0        0
    B      0:00:47   0:01:24  Ann       2        0        0
    C      0:01:34   0:02:06  Ann       1        0        0

    Pickers' time
    Picker  Working  Blocked  Walking  Handover    Radio     Away     Idle
    Ann     0:01:40  0:00:00  0:00:19   0:00:06  0:00:00  0:00:00  0:00:00

    Proposed lineup, from the start of the line
    Picker  Pace for an average order
    Ann                        30.0 s
    That's the lineup that was used.

    """
  expect_report(input, report)
}

test "units are missing only after the last shelf, and rows go by first shelves" with scenarios {
  input = `
    {
      "line_metres": 20,
      "shelves": [
        {"item": "eggs", "at": 8, "stock": 1},
        {"item": "milk", "at": 20, "stock": 1},
        {"item": "milk", "at": 0, "stock": 1},
        {"item": "milk", "at": 12, "stock": 0},
        {"item": "tea", "at": 3},
        {"item": "tea", "at": 18, "stock": 0}
      ],
      "pickers": [{"name": "Ann", "speed": 1}],
      "orders": [
        {"name": "A", "items": {"eggs": 2, "milk": 4, "tea": 1}},
        {"name": "B", "items": {"milk": 1}}
      ]
    }
    `
  report = """
    Finished 2 orders in 0:01:49.
    Units: 4 picked, 4 missing, 0 to recount.
    Messages: 206 sent, 0 lost.

    Finished orders
    Order  Started  Finished  By   Picked  Missing  Recount
    A      0:00:00   0:01:02  Ann       4        3        0
    B      0:01:12   0:01:49  Ann       0        1        0

    Units to follow up
    Order  Item  Missing  Recount  Of those, in the cart
    A      milk        2        0
    A      eggs        1        0
    B      milk        1        0

    Pickers' time
    Picker  Working  Blocked  Walking  Handover    Radio     Away     Idle
    Ann     0:01:35  0:00:00  0:00:09   0:00:04  0:00:00  0:00:00  0:00:00

    Proposed lineup, from the start of the line
    Picker  Pace for an average order
    Ann                        40.0 s
    That's the lineup that was used.

    """
  expect_report(input, report)
}

test "an item's later shelves serve a team of pickers" with scenarios {
  input = `
    {
      "line_metres": 40,
      "shelves": [
        {"item": "milk", "at": 4, "stock": 3},
        {"item": "eggs", "at": 12},
        {"item": "milk", "at": 34, "stock": 2}
      ],
      "pickers": [{"name": "Ann", "speed": 0.5}, {"name": "Bo", "speed": 1}],
      "orders": [
        {"name": "A", "items": {"milk": 2}},
        {"name": "B", "items": {"milk": 2, "eggs": 1}},
        {"name": "C", "items": {"milk": 2, "eggs": 1}}
      ]
    }
    `
  report = """
    Finished 3 orders in 0:02:34.
    Units: 7 picked, 1 missing, 0 to recount.
    Messages: 459 sent, 0 lost.

    Finished orders
    Order  Started  Finished  By  Picked  Missing  Recount
    A      0:00:00   0:00:52  Bo       2        0        0
    B      0:00:03   0:01:31  Bo       3        0        0
    C      0:01:21   0:02:34  Bo       2        1        0

    Units to follow up
    Order  Item  Missing  Recount  Of those, in the cart
    C      milk        1        0

    Handovers
       Time  Order      At  From  To  Why
    0:01:02  B      18.9 m  Ann   Bo  met
    0:01:46  C       9.0 m  Ann   Bo  met

    Handover points
    From  To  Count  Nearest  Median  Farthest
    Ann   Bo      2    9.0 m  14.0 m    18.9 m

    Pickers' time
    Picker  Working  Blocked  Walking  Handover    Radio     Away     Idle
    Ann     0:01:15  0:00:07  0:00:18   0:00:04  0:00:00  0:00:00  0:00:48
    Bo      0:02:02  0:00:00  0:00:25   0:00:06  0:00:00  0:00:00  0:00:00

    Proposed lineup, from the start of the line
    Picker  Pace for an average order
    Ann                        93.3 s
    Bo                         53.3 s
    That's the lineup that was used.

    """
  expect_report(input, report)
}

test "a cart that changes hands goes on to its item's next shelf" with scenarios {
  input = `
    {
      "line_metres": 30,
      "shelves": [{"item": "milk", "at": 5, "stock": 1}, {"item": "milk", "at": 25, "stock": 4}],
      "pickers": [
        {"name": "Ann", "speed": 1},
        {"name": "Bo", "speed": 2, "breaks": [{"at": 18, "seconds": 60}]}
      ],
      "vans": [{"name": "North", "leaves": 55}],
      "orders": [{"name": "A", "items": {"milk": 2}, "van": "North"}]
    }
    `
  report = """
    Finished 1 order in 0:00:49.
    Units: 2 picked, 0 missing, 0 to recount.
    For the vans: 1 on time, 0 late.
    Messages: 110 sent, 0 lost.

    Vans
    Van     Leaves  Orders  Late  Last finished
    North  0:00:55       1     0        0:00:49

    Finished orders
    Order  Started  Finished  By   Picked  Missing  Recount
    A      0:00:00   0:00:49  Ann       2        0        0

    Handovers
       Time  Order      At  From  To   Why
    0:00:24  A      12.0 m  Bo    Ann  left for a break

    Pickers' time
    Picker  Working  Blocked  Walking  Handover    Radio     Away     Idle
    Ann     0:00:23  0:00:00  0:00:06   0:00:02  0:00:00  0:00:00  0:00:18
    Bo      0:00:16  0:00:00  0:00:00   0:00:02  0:00:00  0:00:31  0:00:00

    Proposed lineup, from the start of the line
    Picker  Pace for an average order
    Ann                        40.0 s
    Bo                         25.0 s
    That's the lineup that was used.
    With that lineup and by_urgency, the shift takes 0:00:49, with 0 late.

    """
  expect_report(input, report)
}

test "items at one place go as the order names them, whichever shelves they are" with scenarios {
  input = `
    {
      "line_metres": 20,
      "shelves": [
        {"item": "milk", "at": 2, "stock": 0},
        {"item": "eggs", "at": 10, "stock": 0},
        {"item": "milk", "at": 10, "stock": 1},
        {"item": "eggs", "at": 14, "stock": 1},
        {"item": "milk", "at": 17, "stock": 0}
      ],
      "pickers": [{"name": "Ann", "speed": 1}],
      "orders": [{"name": "A", "items": {"eggs": 3, "milk": 2}}]
    }
    `
  report = """
    Finished 1 order in 0:00:57.
    Units: 2 picked, 3 missing, 0 to recount.
    Messages: 118 sent, 0 lost.

    Finished orders
    Order  Started  Finished  By   Picked  Missing  Recount
    A      0:00:00   0:00:57  Ann       2        3        0

    Units to follow up
    Order  Item  Missing  Recount  Of those, in the cart
    A      milk        1        0
    A      eggs        2        0

    Pickers' time
    Picker  Working  Blocked  Walking  Handover    Radio     Away     Idle
    Ann     0:00:55  0:00:00  0:00:00   0:00:02  0:00:00  0:00:00  0:00:00

    Proposed lineup, from the start of the line
    Picker  Pace for an average order
    Ann                        45.0 s
    That's the lineup that was used.

    """
  expect_report(input, report)
}

test "two shelves of one item at the same place are refused" with scenarios {
  input = `
    {
      "line_metres": 20,
      "shelves": [
        {"item": "milk", "at": 5, "stock": 1},
        {"item": "eggs", "at": 5},
        {"item": "milk", "at": 15},
        {"item": "milk", "at": 5, "stock": 4}
      ],
      "pickers": [{"name": "Ann", "speed": 1}],
      "orders": [{"name": "A", "items": {"eggs": 1}}]
    }
    `
  expect_refusal(input, `two shelves for "milk" are at the same place`)
}

test "a slip in a shelf's name is refused" with scenarios {
  input = `
    {
      "line_metres": 60,
      "shelves": [{"item": "milk", "at": 3, "stock": 0}, {"item": "Milk ", "at": 40}],
      "pickers": [{"name": "Ann", "speed": 1}],
      "orders": [{"name": "A", "items": {"milk": 6}}]
    }
    `
  expect_refusal(input, `items "milk" and "Milk " differ only in capitals or outer spaces`)
}

test "an order that spells an item unlike its shelves is refused" with scenarios {
  input = `
    {
      "line_metres": 20,
      "shelves": [{"item": "milk", "at": 5}],
      "pickers": [{"name": "Ann", "speed": 1}],
      "orders": [{"name": "A", "items": {"Milk": 1}}]
    }
    `
  expect_refusal(input, `order "A" wants "Milk", which has no shelf`)
}
