// These tests run the real main on a simulated machine.
import server/scenarios { CommandResult, run_command }

const small_plan = `
  {
    "line_metres": 30,
    "shelves": [{"item": "eggs", "at": 6}, {"item": "milk", "at": 21, "stock": 2}],
    "pickers": [{"name": "Ann", "speed": 1}, {"name": "Bo", "speed": 0.5}],
    "orders": [
      {"name": "A", "items": {"milk": 1, "eggs": 2}},
      {"name": "B", "items": {"milk": 3}},
      {"name": "C", "items": {"eggs": 1}}
    ]
  }
  `

const small_report: [u8] = embed "../test/small_report.txt"

fn with_tool(scene: fn()) {
  scenarios.run(main, autostart: false, files: [("plan.json", small_plan)], scene)
}

test "a plan comes from a file or from standard input" with scenarios {
  with_tool(() => {
    expected = CommandResult { stdout: small_report.utf8_lossy() }
    expect run_command("plan.json") == expected
    expect run_command("-", input: small_plan) == expected
  })
}

test "a lineup that's already right is left alone, and so is one that did no work" with scenarios {
  with_tool(() => {
    in_order = run_command("-", input: small_plan.replace(`"speed": 0.5`, `"speed": 2`))
    expect in_order.stdout.ends_with("That's the lineup that was used.\n")

    no_orders =
      `{"line_metres": 9, "shelves": [], "pickers": [{"name": "Ann", "speed": 1}], "orders": []}`
    report = run_command("-", input: no_orders).stdout
    expect report.starts_with("Finished 0 orders in 0:00:00.") and report.contains("not measured")
  })
}

test "the report names the units to recount, and says why a cart changed hands" with scenarios {
  with_tool(() => {
    faulty = small_plan.replace(`0.5}`, `0.5, "dead_batteries": [{"at": 21, "seconds": 900}]}`)
    report = run_command("-", input: faulty).stdout
    expect report.contains("Units: 4 picked, 2 missing, 1 to recount.")
    expect report.contains("A      eggs        0        1                      0\n")
    expect report.contains("6.0 m  Bo    Ann  dead battery\n")
  })
}

test "the seed decides which messages are lost" with scenarios {
  with_tool(() => {
    lossy = small_plan.replace(`"line_metres"`, `"radio": {"loss_percent": 40}, "line_metres"`)
    first = run_command("- --seed 7", input: lossy)
    expect first.exit_code == 0
    expect run_command("- --seed 7", input: lossy) == first
    expect run_command("- --seed 8", input: lossy) != first
  })
}

test "a plan that can't be read or is wrong is refused" with scenarios {
  with_tool(() => {
    expect run_command("x")
      == CommandResult { exit_code: 2, stderr: "brigade: \"x\": no such file or folder\n" }
    expect run_command("-", input: small_plan.replace("Bo", "Ann"))
      == CommandResult { exit_code: 2, stderr: "brigade: two pickers are called \"Ann\"\n" }
    expect run_command("").exit_code == 2
  })
}
