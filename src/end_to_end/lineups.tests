// Runs the command to see the paces, the guesses and the lineup that it proposes.
import server/scenarios { run_command }
import ../main { expect_report, small_plan, with_tool }

test "a lineup that's already right is left alone, and so is one that did no work" with scenarios {
  with_tool(() => {
    in_order = run_command("-", input: small_plan.replace(`"speed": 0.5`, `"speed": 2`))
    expect in_order.stdout.ends_with("That's the lineup that was used.\n")

    no_orders =
      `{"line_metres": 9, "shelves": [], "pickers": [{"name": "Ann", "speed": 1}], "orders": []}`
    report = run_command("-", input: no_orders).stdout
    expect report.starts_with("Finished 0 orders in 0:00:00.") and report.contains("not measured")
    expect not report.contains("guess")
  })
}

test "with no orders, nobody has a pace, and the lineup stays as it is" with scenarios {
  input = `
    {
      "line_metres": 20,
      "shelves": [{"item": "milk", "at": 5}],
      "pickers": [{"name": "Ann", "speed": 2}, {"name": "Bo", "speed": 1}],
      "orders": []
    }
    `
  report = """
    Finished 0 orders in 0:00:00.
    Units: 0 picked, 0 missing, 0 to recount.
    Messages: 0 sent, 0 lost.

    Pickers' time
    Picker  Working  Blocked  Walking  Handover    Radio     Away     Idle
    Ann     0:00:00  0:00:00  0:00:00   0:00:00  0:00:00  0:00:00  0:00:00
    Bo      0:00:00  0:00:00  0:00:00   0:00:00  0:00:00  0:00:00  0:00:00

    Proposed lineup, from the start of the line
    Picker  Pace for an average order
    Ann                  not measured
    Bo                   not measured
    That's the lineup that was used.

    """
  expect_report(input, report)
}

// An average order takes each of them 26.25 s, so the least difference would round the other way.
test "equally fast pickers get the same pace and keep their order, though some were blocked"
    with scenarios {
  equals = `
    {
      "line_metres": 30,
      "shelves": [{"item": "eggs", "at": 27}],
      "pickers": [
        {"name": "Ann", "speed": 1.5}, {"name": "Bo", "speed": 1.5}, {"name": "Cy", "speed": 1.5}
      ],
      "orders": [
        {"name": "A", "items": {"eggs": 1}}, {"name": "B", "items": {"eggs": 2}},
        {"name": "C", "items": {"eggs": 1}}, {"name": "D", "items": {"eggs": 1}}
      ]
    }
    `
  with_tool(() => {
    expect run_command("-", input: equals).stdout.lines().last_items(5) == [
      "Ann                        26.3 s",
      "Bo                         26.3 s",
      "Cy                         26.3 s",
      "Ann never picked, so that pace is a guess.",
      "That's the lineup that was used.",
    ]
  })
}

// Ann would really need 110 s.
test "the report owns up to a pace that's a guess" with scenarios {
  unseen = `
    {
      "line_metres": 60,
      "shelves": [{"item": "eggs", "at": 55}],
      "pickers": [
        {"name": "Ann", "speed": 1.2, "pick_seconds": 30, "breaks": [{"at": 30, "seconds": 600}]},
        {"name": "Bo", "speed": 1, "pick_seconds": 2}
      ],
      "orders": [{"name": "A", "items": {"eggs": 2}}, {"name": "B", "items": {"eggs": 2}}]
    }
    `
  report = """
    Finished 2 orders in 0:02:02.
    Units: 4 picked, 0 missing, 0 to recount.
    Messages: 391 sent, 0 lost.

    Finished orders
    Order  Started  Finished  By  Picked  Missing  Recount
    A      0:00:00   0:01:06  Bo       2        0        0
    B      0:00:03   0:02:01  Bo       2        0        0

    Handovers
       Time  Order      At  From  To  Why
    0:01:22  B      27.0 m  Ann   Bo  left for a break

    Pickers' time
    Picker  Working  Blocked  Walking  Handover    Radio     Away     Idle
    Ann     0:00:22  0:00:05  0:00:00   0:00:02  0:00:00  0:01:32  0:00:00
    Bo      0:01:41  0:00:00  0:00:16   0:00:04  0:00:00  0:00:00  0:00:00

    Proposed lineup, from the start of the line
    Picker  Pace for an average order
    Bo                         64.0 s
    Ann                        54.0 s
    Ann never picked, so that pace is a guess.
    With that lineup the shift takes 0:01:57 instead of 0:02:02,
    and pickers are blocked for 0:00:02 instead of 0:00:05.

    """
  expect_report(unseen, report)
}

test "on a quiet day, a fast picker who got no order is proposed for the front" with scenarios {
  input = `
    {
      "line_metres": 100,
      "shelves": [{"item": "milk", "at": 50}],
      "pickers": [{"name": "Ann", "speed": 1.5}, {"name": "Bo", "speed": 0.5}],
      "vans": [{"name": "North", "leaves": 120}, {"name": "South", "leaves": 720}],
      "orders": [
        {"name": "A", "items": {"milk": 1}, "van": "North"},
        {"name": "B", "items": {"milk": 1}, "van": "South", "arrives": 600}
      ]
    }
    `
  report = """
    Finished 2 orders in 0:13:27.
    Units: 2 picked, 0 missing, 0 to recount.
    For the vans: 0 on time, 2 late.
    Messages: 890 sent, 0 lost.

    Vans
    Van     Leaves  Orders  Late  Last finished
    North  0:02:00       1     1        0:03:27
    South  0:12:00       1     1        0:13:27

    Late orders
    Order  Van    Late by
    A      North  0:01:28
    B      South  0:01:28

    Finished orders
    Order  Started  Finished  By  Picked  Missing  Recount
    A      0:00:00   0:03:27  Bo       1        0        0
    B      0:10:00   0:13:27  Bo       1        0        0

    Pickers' time
    Picker  Working  Blocked  Walking  Handover    Radio     Away     Idle
    Ann     0:00:00  0:00:00  0:00:00   0:00:00  0:00:00  0:00:00  0:13:27
    Bo      0:06:50  0:00:00  0:01:39   0:00:04  0:00:00  0:00:00  0:04:52

    Proposed lineup, from the start of the line
    Picker  Pace for an average order
    Bo                        205.0 s
    Ann                        71.7 s
    Ann never pushed a cart, so that pace is a guess.
    With that lineup the shift takes 0:11:14 instead of 0:13:27,
    and pickers are blocked for 0:00:00 instead of 0:00:00.
    Late orders: 0 instead of 2.
    With that lineup and by_urgency, the shift takes 0:11:14, with 0 late.

    """
  expect_report(input, report)
}

// Di makes the only pick, at the very start of the line, and leaves without moving the cart.
test "someone who never pushed a cart has their own pick time, or else the team's" with scenarios {
  input = `
    {
      "line_metres": 30,
      "shelves": [{"item": "milk", "at": 0}],
      "pickers": [
        {"name": "Ann", "speed": 1, "pick_seconds": 9},
        {"name": "Bo", "speed": 0.5},
        {"name": "Cy", "speed": 1, "pick_seconds": 2},
        {"name": "Di", "speed": 2, "pick_seconds": 8, "breaks": [{"at": 5, "seconds": 600}]}
      ],
      "orders": [{"name": "A", "items": {"milk": 1}}]
    }
    `
  report = """
    Finished 1 order in 0:00:42.
    Units: 1 picked, 0 missing, 0 to recount.
    Messages: 110 sent, 0 lost.

    Finished orders
    Order  Started  Finished  By  Picked  Missing  Recount
    A      0:00:00   0:00:42  Cy       1        0        0

    Handovers
       Time  Order     At  From  To  Why
    0:00:10  A      0.0 m  Di    Cy  left for a break

    Pickers' time
    Picker  Working  Blocked  Walking  Handover    Radio     Away     Idle
    Ann     0:00:00  0:00:00  0:00:00   0:00:00  0:00:00  0:00:00  0:00:42
    Bo      0:00:00  0:00:00  0:00:00   0:00:00  0:00:00  0:00:00  0:00:42
    Cy      0:00:30  0:00:00  0:00:00   0:00:02  0:00:00  0:00:00  0:00:10
    Di      0:00:08  0:00:00  0:00:00   0:00:02  0:00:00  0:00:32  0:00:00

    Proposed lineup, from the start of the line
    Picker  Pace for an average order
    Bo                         68.0 s
    Ann                        38.0 s
    Cy                         38.0 s
    Di                         23.0 s
    Bo never pushed a cart, so that pace is a guess.
    Ann never pushed a cart, so that pace is a guess.
    Cy never picked, so that pace is a guess.
    Di never pushed a cart, so that pace is a guess.
    With that lineup the shift takes 0:00:42 instead of 0:00:42,
    and pickers are blocked for 0:00:00 instead of 0:00:00.

    """
  expect_report(input, report)
}

test "the rerun is what the manager gets from the proposed lineup and the same seed"
    with scenarios {
  ann = `{"name": "Ann", "speed": 1, "breaks": [{"at": 30, "seconds": 20}]}`
  bo = `{"name": "Bo", "speed": 0.5}`
  cy = `{"name": "Cy", "speed": 0.7, "dead_batteries": [{"at": 50, "seconds": 9}]}`
  radio = `"radio": {"loss_percent": 70, "outages": [{"at": 0, "seconds": 25, "picker": "Ann"}]}`
  lossy = small_plan.replace(`"orders"`, "{radio}, \"orders\"")
  pickers = `{"name": "Ann", "speed": 1}, {"name": "Bo", "speed": 0.5}`
  with_tool(() => {
    var lengths = Set<Text>()
    for seed in 1..=3 {
      used = run_command("- --seed {seed}", input: lossy.replace(pickers, "{ann}, {bo}, {cy}"))
      proposed = run_command("- --seed {seed}", input: lossy.replace(pickers, "{bo}, {cy}, {ann}"))
      length = proposed.stdout.lines()[0].trim_prefix("Finished 3 orders in ").trim_suffix(".")
      expect used.stdout.contains("With that lineup the shift takes {length} instead of")
      lengths.add(length)
    }

    expect lengths.size == 3  // Otherwise the wrong seed could give the right answer.
  })
}
