#!/usr/bin/env python3
"""Checks the bag lists of 20,000 batches, whose clay comes through two silos and along a belt."""
from datetime import datetime, timedelta

from measure import trace

EQUIPMENT = ["silo store", "silo day", "mixer M keeps 5kg", "belt C takes 1m to M"]
BATCHES = 20_000


def events():
    yield "start C"
    yield "fill store with 400kg of opening"
    yield "draw 400kg from store to day"
    yield "fill store with 400kg of opening"
    for batch in range(BATCHES):
        if batch % 50 == 0:
            yield f"fill store with 20t of K{batch // 50}"
        yield "draw 400kg from store to day"
        yield "draw 400kg from day to C"
        yield f"batch B{batch} from M"
        yield f"bag {batch * 10 + 1}-{batch * 10 + 10} with 39.5kg of B{batch}"
        yield "clean M"


def a_minute_apart(events):
    for minute, event in enumerate(events):
        yield f"{(datetime(2027, 1, 1) + timedelta(minutes=minute)).isoformat()}Z {event}"


result = trace(EQUIPMENT, a_minute_apart(events()), lot="K1", mingling="400kg", piped=True)
rows = list(result.rows())

# K1 follows two batches of opening stock and 50 of K0. Each silo can move it by one batch.
assert rows[3:6] == [
    "affected 500 521-1020",
    "possibly affected 40 501-520, 1021-1040",
    "clear 199460 1-500, 1041-200000",
], rows[3:6]
assert rows[-1] == "All lots 8000800 800 0 7900000 100000", rows[-1]
