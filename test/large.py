#!/usr/bin/env python3
# Runs the built program on a long, crowded shift with every kind of fault, without vans, with them
# and with more shelves for each item, and on the largest numbers that a plan may have.
import json
import os
import random
import re
import subprocess


def run(plan):
    """Checks that the report accounts for every order and every unit, and returns it."""
    report = subprocess.run(
        [os.environ["PROGRAM"], "-"],
        input=json.dumps(plan), stdout=subprocess.PIPE, text=True, check=True,
    ).stdout
    assert re.match(r"Finished ([\d,]+) ", report)[1].replace(",", "") == str(len(plan["orders"]))
    counts = re.search(r"(\d+) picked, (\d+) missing, (\d+) to recount", report).groups()
    assert sum(map(int, counts)) == sum(sum(order["items"].values()) for order in plan["orders"])
    return report


rng = random.Random(1)


def spans(count):
    return [{"at": rng.randrange(80_000), "seconds": rng.randint(30, 900)} for _ in range(count)]


speeds = rng.sample(range(60, 160), 20)
day = {
    "line_metres": 1000,
    "shelves": [{"item": f"item{i}", "at": i / 5, "stock": rng.randrange(60)} for i in range(5000)],
    "pickers": [
        {"name": f"speed{speed}", "speed": speed / 100, "breaks": spans(4), "dead_batteries": spans(3)}
        for speed in speeds
    ],
    "orders": [
        {"name": f"order{i}", "items": {f"item{n}": rng.randint(1, 3) for n in rng.sample(range(5000), 30)}}
        for i in range(1000)
    ],
    "radio": {"loss_percent": 30, "repeat_percent": 10, "max_delay_seconds": 2, "outages": spans(5)},
}
report = run(day)
proposed = re.findall(r"speed(\d+)", report.split("Proposed lineup")[1])
assert list(map(int, proposed)) == sorted(speeds)

day["vans"] = [{"name": f"van{i}", "leaves": 4000 * (i + 1)} for i in range(24)]
for order in day["orders"]:
    order.update(van=f"van{rng.randrange(24)}", arrives=rng.randrange(80_000))
report = run(day)
on_time, late = map(int, re.search(r"(\d+) on time, (\d+) late", report).groups())
assert on_time + late == 1000 and late == len(re.findall(r"^order\d+ +van", report, re.M))
starts = re.findall(r"^order(\d+) +(\d+):(\d+):(\d+) ", report, re.M)
assert sorted(int(order) for order, *_ in starts) == list(range(1000))
for order, hours, minutes, seconds in (map(int, start) for start in starts):
    assert 3600 * hours + 60 * minutes + seconds >= day["orders"][order]["arrives"]

# Each item gets two more shelves. The last never runs out, so nothing is missing any more.
assert " 0 missing" not in report
for i in range(5000):
    day["shelves"].append({"item": f"item{i}", "at": 1000})
    day["shelves"].append({"item": f"item{i}", "at": rng.randrange(1000) + 0.05, "stock": 2})
assert " 0 missing" in run(day)

most = 1_000_000

# One item is at every place that the longest line has, and every other shelf has a unit.
report = run({
    "line_metres": 10_000, "pick_seconds": 0.1,
    "shelves": [{"item": "rice", "at": n / 100, "stock": n % 2} for n in range(most, -1, -1)],
    "pickers": [{"name": "Ann", "speed": 1}],
    "orders": [{"name": "A", "items": {"rice": most}}],
})
assert "500000 picked, 500000 missing" in report

run({
    "line_metres": 10_000, "cart_metres": most, "pick_seconds": 600,
    "shelves": [{"item": "rice", "at": 10_000, "stock": 0}],
    "pickers": [{"name": "Ann", "speed": most}],
    "orders": [{"name": "A", "items": {"rice": most}}],
    "radio": {"max_delay_seconds": 600},
})

# The longest pace that a plan can have is a million seconds of pushing, and a million picks.
report = run({
    "line_metres": 10_000, "pick_seconds": 600,
    "shelves": [{"item": "rice", "at": 10_000, "stock": 0}],
    "pickers": [{"name": "Ann", "speed": 0.01}],
    "orders": [{"name": "A", "items": {"rice": most}}],
})
assert " 601000000.0 s\n" in report

# An order can arrive at the last moment, for a van that left at the first. It takes 12.2 s.
report = run({
    "line_metres": 10, "shelves": [],
    "pickers": [{"name": "Ann", "speed": 1}],
    "vans": [{"name": "First", "leaves": 0}, {"name": "Last", "leaves": most}],
    "orders": [{"name": "A", "items": {}, "van": "First", "arrives": most}],
})
assert "A      First  277:46:53\n" in report
