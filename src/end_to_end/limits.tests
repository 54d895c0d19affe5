// Runs the command on plans that are over a limit. plan_file.tests tries the very edge of each.
import server/scenarios
import ../main { expect_refusal }

test "a picker's pick of over 600 s is refused" with scenarios {
  slow = `
    {
      "line_metres": 10,
      "shelves": [{"item": "eggs", "at": 5, "stock": 0}],
      "pickers": [{"name": "Ann", "speed": 1, "pick_seconds": 600.1}],
      "orders": [{"name": "A", "items": {"eggs": 1}}]
    }
    `
  expect_refusal(slow, `"pickers[0].pick_seconds": must be 0.1 to 600`)
}

test "orders for over a million units in all are refused" with scenarios {
  huge = `
    {
      "line_metres": 10,
      "shelves": [{"item": "eggs", "at": 5, "stock": 0}],
      "pickers": [{"name": "Ann", "speed": 1}],
      "orders": [{"name": "A", "items": {"eggs": 1000000}}, {"name": "B", "items": {"eggs": 1}}]
    }
    `
  expect_refusal(huge, "the orders have over 1000000 units in all")
}

test "a plan with too long a pick and too many units is refused for the pick" with scenarios {
  absurd = `
    {
      "line_metres": 10,
      "pick_seconds": 1000000,
      "shelves": [{"item": "eggs", "at": 5, "stock": 0}, {"item": "milk", "at": 6, "stock": 0}],
      "pickers": [{"name": "Ann", "speed": 1}],
      "orders": [{"name": "A", "items": {"eggs": 1000000, "milk": 1000000}}]
    }
    `
  expect_refusal(absurd, `"pick_seconds": must be 0.1 to 600`)
}
