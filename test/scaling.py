#!/usr/bin/env python3
# Checks that a plan which is large in one way doesn't take far longer than an ordinary one. It
# compares processor times, so it doesn't depend on how fast or how busy the machine is.
import json
import os
import random
import subprocess
import sys

MOST_TIMES_SLOWER = 5


def plan(pickers=20, orders=400, shelves=5000):
    rng = random.Random(1)
    return {
        "line_metres": 1000,
        "shelves": [{"item": f"item{i}", "at": rng.randrange(1000)} for i in range(shelves)],
        "pickers": [{"name": f"picker{i}", "speed": rng.randint(60, 160) / 100} for i in range(pickers)],
        "orders": [
            {"name": f"order{i}", "items": {f"item{n}": 2 for n in rng.sample(range(shelves), 30)}}
            for i in range(orders)
        ],
    }


def seconds_to_run(plan):
    before = os.times()
    subprocess.run(
        [os.environ["PROGRAM"], "-"],
        input=json.dumps(plan), stdout=subprocess.DEVNULL, text=True, check=True,
    )
    return os.times().children_user - before.children_user


large_plans = {
    "a large team, most of it idle": plan(pickers=160, orders=50),
}

ordinary = seconds_to_run(plan())
ratios = {name: seconds_to_run(large) / ordinary for name, large in large_plans.items()}
for name, ratio in ratios.items():
    print(f"{name}: {ratio:.1f} times as long as an ordinary plan")
sys.exit(max(ratios.values()) > MOST_TIMES_SLOWER)
