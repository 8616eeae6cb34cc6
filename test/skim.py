#!/usr/bin/env python3
"""Checks the bag lists of a log with 150,000 skims.

First a silo is given 100,000 suspect layers, which are skimmed off one by one. Then the bad lot is
delivered and skimmed off again between batches.
"""
from measure import at_once, trace

EQUIPMENT = ["silo S", "mixer M keeps 0g"]
LAYERS = 100_000
BATCHES = 50_000


def events():
    yield "fill S with 800kg of good"
    yield from ["fill S with 25kg of bad"] * LAYERS
    yield from ["skim 25kg from S"] * LAYERS
    for batch in range(BATCHES):
        # The skim goes 100 kg below the bad lot, but for one that's a gram short of that.
        margin = 99_999 if batch == 1000 else 100_000
        yield f"fill S with {400_000 + margin}g of good"
        yield "fill S with 1t of bad"
        yield f"skim {1_000_000 + margin}g from S"
        yield "draw 400kg from S to M"
        yield f"batch B{batch} from M"
        yield f"bag {batch * 10 + 1}-{batch * 10 + 10} with 40kg of B{batch}"
        yield "clean M"


rows = list(trace(EQUIPMENT, at_once(events()), lot="bad", mingling="100kg", piped=True).rows())

# The batch on each side of a cut is suspect, if the skim didn't go deep enough.
assert rows[3:6] == [
    "affected 0",
    "possibly affected 40 11-30, 10021-10040",
    "clear 499960 1-10, 31-10020, 10041-500000",
], rows[3:6]
assert "bad 52500000 0 0 0 52500000" in rows
assert rows[-1] == "All lots 77500799.999 800 0 20000000 57499999.999", rows[-1]
