// Runs the command on dead batteries, and the recounts that they cause.
import server/scenarios { run_command }
import ../main { small_plan, with_tool }

test "the report names the units to recount, and says why a cart changed hands" with scenarios {
  with_tool(() => {
    faulty = small_plan.replace(`0.5}`, `0.5, "dead_batteries": [{"at": 21, "seconds": 900}]}`)
    report = run_command("-", input: faulty).stdout
    expect report.contains("Units: 4 picked, 2 missing, 1 to recount.")
    expect report.contains("A      eggs        0        1                      0\n")
    expect report.contains("6.0 m  Bo    Ann  dead battery\n")
  })
}

// Bo picks the eggs at 19 s and 24 s, and the desk hears of the first only if the outage is late.
test "the report says how many of the units to recount are really in the cart" with scenarios {
  (outage_at, death_at, row) = each(
    (15, 21, "A      eggs        0        2                      1\n"),
    (15, 26, "A      eggs        0        2                      2\n"),
    (21, 26, "A      eggs        0        1                      1\n"),
  )
  faulty = small_plan
    .replace(`0.5}`, `0.5, "dead_batteries": [{"at": DEATH, "seconds": 900}]}`)
    .replace(`"orders"`, `"radio": {"outages": [{"at": OUTAGE, "seconds": 20}]}, "orders"`)
    .replace("DEATH", "{death_at}")
    .replace("OUTAGE", "{outage_at}")
  with_tool(() => { expect run_command("-", input: faulty).stdout.contains(row) })
}
