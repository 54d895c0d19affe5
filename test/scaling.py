#!/usr/bin/env python3
# Checks that a plan which is large in one way doesn't take far longer than an ordinary one. It
# compares processor times, so it doesn't depend on how fast or how busy the machine is.
import json
import os
import random
import subprocess
import sys

MOST_TIMES_SLOWER = 5


def plan(pickers=20, orders=400, shelves=5000, lines=30, breaks=0, dead_batteries=0, outages=0,
         vans=0, arriving_until=0, more_shelves_each=0, broken_radios=0):
    rng = random.Random(1)

    def spans(count):
        return [{"at": rng.randrange(40_000), "seconds": 3} for _ in range(count)]

    def timing():
        van = {"van": f"van{rng.randrange(vans)}"} if vans else {}
        return {**van, "arrives": rng.randrange(arriving_until)} if arriving_until else van

    return {
        "line_metres": 1000,
        "shelves": [{"item": f"item{i}", "at": rng.randrange(1000)} for i in range(shelves)] + [
            {"item": f"item{i}", "at": n + 0.5} for i in range(shelves) for n in range(more_shelves_each)
        ],
        "pickers": [
            {
                "name": f"picker{i}", "speed": rng.randint(60, 160) / 100,
                "breaks": spans(breaks), "dead_batteries": spans(dead_batteries),
            }
            for i in range(pickers)
        ],
        "orders": [
            {
                "name": f"order{i}", **timing(),
                "items": {f"item{n}": 2 for n in rng.sample(range(shelves), lines)},
            }
            for i in range(orders)
        ],
        "vans": [{"name": f"van{i}", "leaves": rng.randrange(40_000)} for i in range(vans)],
        "radio": {"outages": [{**span, "picker": f"picker{rng.randrange(pickers)}"} for span in spans(outages)] + [
            {"at": 600, "seconds": 1_000_000, "picker": f"picker{i}"} for i in range(broken_radios)
        ]},
    }


def seconds_to_run(plan):
    before = os.times()
    subprocess.run(
        [os.environ["PROGRAM"], "-"],
        input=json.dumps(plan), stdout=subprocess.DEVNULL, text=True, check=True,
    )
    return os.times().children_user - before.children_user


# There's one for each list that a plan has.
large_plans = {
    "a large team, most of it idle": plan(pickers=160, orders=50),
    "a large team, all of it busy": plan(pickers=60),
    "many small orders": plan(orders=800, lines=1),
    "long orders": plan(orders=60, lines=200),
    "many shelves": plan(shelves=100_000),
    "many shelves for each item": plan(shelves=100, more_shelves_each=1000),
    "many breaks": plan(breaks=30),
    "many dead batteries": plan(dead_batteries=30),
    "many outages": plan(outages=3000),
    "a radio that's broken for good": plan(pickers=40, broken_radios=1),
    "many vans": plan(vans=100_000),
    "orders that arrive all day": plan(vans=20, arriving_until=86_400),
}

ordinary = seconds_to_run(plan())
ratios = {name: seconds_to_run(large) / ordinary for name, large in large_plans.items()}
for name, ratio in ratios.items():
    print(f"{name}: {ratio:.1f} times as long as an ordinary plan")
sys.exit(max(ratios.values()) > MOST_TIMES_SLOWER)
