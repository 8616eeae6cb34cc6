#!/usr/bin/env python3
"""Runs a large recall through the built program, and measures its memory against its report."""
from measure import at_once, trace


def bagged(batches):
    yield f"fill S with {batches}t of X"
    for batch in range(batches):
        yield "draw 1t from S to M"
        yield f"batch B{batch} from M"
        yield f"bag {batch * 40}-{batch * 40 + 39} with 25kg of B{batch}"


def one_recall():
    """One line empties 80,000 bags from 2,000 batches. Each of 20,000 batches uses 100 kg of that."""
    yield from bagged(2000)
    yield "empty 0-79999 to day"
    for batch in range(20_000):
        yield "draw 100kg from day to M"
        yield f"batch R{batch} from M"


def check(events, batches, later_batches):
    """Checks a log in which each of the later batches has rework of all the first ones."""
    result = trace(at_once(events))
    assert result.peak_bytes < 3 * result.report_bytes, result

    names = "with rework of " + ", ".join(f"B{batch}" for batch in range(batches))
    assert sum(row == names for row in result.rows()) == later_batches


check(one_recall(), batches=2000, later_batches=20_000)
