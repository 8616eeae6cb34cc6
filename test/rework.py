#!/usr/bin/env python3
"""Checks the report on a chain of 50,000 batches, each reworked into the next.

Then the chain is broken, and most of its bags come back, some singly and the rest on one line.
"""
import random

from measure import at_once, trace

EQUIPMENT = ["silo S", "mixer M keeps 0g"]
BATCHES = 50_000


def events():
    yield "fill S with 100kg of bad"
    yield "draw 100kg from S to M"
    for batch in range(BATCHES):
        if batch % 50 == 0:
            yield f"fill S with 20t of K{batch // 50}"
        yield "draw 400kg from S to M"
        yield f"batch B{batch} from M"
        yield f"bag {batch * 10 + 1}-{batch * 10 + 10} with 40kg of B{batch}"
        yield "clean M"
        yield f"rework 100kg of B{batch} to {'M' if batch < BATCHES - 1 else 'waste'}"

    yield "fill S with 400kg of last"
    yield "draw 400kg from S to M"
    yield "batch fresh from M"
    yield "bag 500001-500010 with 40kg of fresh"

    for bag in random.Random(0).sample(range(1, 50_001), 50_000):
        yield f"empty {bag} to waste"
    yield "empty 50001-499990 to S"
    yield "draw 1t from S to M"
    yield "batch returned from M"


rows = list(trace(EQUIPMENT, at_once(events()), lot="bad", mingling="0g", piped=True).rows())

# The lot's last gram was bagged long before the chain ended, but the chain stayed suspect.
assert rows[3:7] == [
    "affected 0",
    "possibly affected 10 499991-500000",
    "clear 10 500001-500010",
    "emptied 499990 1-499990",
], rows[3:7]

at = rows.index("Batch returned: possibly affected, even with no mingling")
assert rows[at + 2] == "with rework of " + ", ".join(f"B{batch}" for batch in range(5000, 49_999))
assert "bad 100 0 0 0 100" in rows
assert rows[-1] == "All lots 20000500 17998600 1000 800 2000100", rows[-1]
