#!/usr/bin/env python3
"""Runs large recalls through the built program, and measures their memory against their reports."""
import random

from measure import at_once, trace

EQUIPMENT = ["silo S", "silo day", "silo hopper", "mixer M keeps 0g"]


def bagged(batches):
    yield f"fill S with {batches}t of X"
    for batch in range(batches):
        yield "draw 1t from S to M"
        yield f"batch B{batch} from M"
        yield f"bag {batch * 40}-{batch * 40 + 39} with 25kg of B{batch}"


def one_recall():
    """One line empties 80,000 bags from 2,000 batches, and 20,000 more each use 100 kg of it."""
    yield from bagged(2000)
    yield "empty 0-79999 to day"
    for batch in range(20_000):
        yield "draw 100kg from day to M"
        yield f"batch R{batch} from M"


def two_recalls(seed, batches, later_batches):
    """Each later batch has small draws of both, in any order, and some come through a hopper."""
    rng = random.Random(seed)
    yield from bagged(batches)
    cut = rng.randrange(batches * 10, batches * 30)
    yield f"empty 0-{cut} to S"
    yield f"empty {cut + 1}-{batches * 40 - 1} to day"
    for batch in range(later_batches):
        for silo in rng.sample(["S", "day"], 2) * rng.randint(1, 3):
            grams = rng.randint(1, 10_000)
            if rng.random() < 0.5:
                yield f"draw {grams}g from {silo} to M"
            else:
                yield f"draw {grams}g from {silo} to hopper"
                yield f"draw {grams}g from hopper to M"
        yield f"batch R{batch} from M"
        if rng.random() < 0.5:
            yield "clean M"


def check(events, batches, later_batches):
    """Checks a log in which each of the later batches has rework of all the first ones."""
    result = trace(EQUIPMENT, at_once(events), lot="X", mingling="0g")
    assert result.peak_bytes < 3 * result.report_bytes, result

    names = "with rework of " + ", ".join(f"B{batch}" for batch in range(batches))
    assert sum(row == names for row in result.rows()) == later_batches


for seed in range(3):
    check(two_recalls(seed, 1000, 8000), batches=1000, later_batches=8000)

check(one_recall(), batches=2000, later_batches=20_000)
