#!/usr/bin/env python3
"""Checks that a large log takes about as long whatever the order of its bag numbers."""
import random
from itertools import islice

from measure import at_once, trace

EQUIPMENT = ["silo S", "mixer M keeps 0g"]
BAGS = 500_000


def filled_singly(numbers):
    """Makes batches of 40 bags, and logs each bag on its own line."""
    yield "fill S with 50000t of X"
    for count, number in enumerate(numbers):
        batch = count // 40
        if count % 40 == 0:
            yield "draw 1t from S to M"
            yield f"batch B{batch} from M"
        yield f"bag {number} with 25kg of B{batch}"


def emptied_singly(numbers, bags_per_line):
    yield "fill S with 50000t of X"
    yield "draw 50000t from S to M"
    yield "batch B from M"
    for first in range(0, BAGS, bags_per_line):
        yield f"bag {first}-{first + bags_per_line - 1} with 25kg of B"
    for number in numbers:
        yield f"empty {number} to waste"


def other_orders():
    rng = random.Random(0)
    yield "falling", reversed(range(BAGS))
    yield "shuffled", rng.sample(range(BAGS), BAGS)
    yield "from both ends", (bag for low in range(BAGS // 2) for bag in (low, BAGS - 1 - low))


def trace_x(events):
    return trace(EQUIPMENT, at_once(events), lot="X", mingling="0g")


def check_every_order(kind, events):
    rising = trace_x(events(range(BAGS)))
    report = list(rising.rows())
    for order, numbers in other_orders():
        result = trace_x(events(numbers))
        assert result.is_about_as_quick_as(rising), (kind, order, result, rising)
        assert list(result.rows()) == report, (kind, order)


def affected(result):
    return next(islice(result.rows(), 3, None))


check_every_order("emptied from one line", lambda numbers: emptied_singly(numbers, BAGS))
check_every_order("emptied from many lines", lambda numbers: emptied_singly(numbers, 40))
check_every_order("filled", filled_singly)

# Two bagging machines take turns at 50,000 batches, and each has its own series of numbers.
firsts = (batch % 2 * 10_000_000 + batch // 2 * 40 for batch in range(50_000))
result = trace_x(filled_singly(first + bag for first in firsts for bag in range(40)))
assert affected(result) == "affected 2000000 0-999999, 10000000-10999999", affected(result)

result = trace_x(filled_singly(range(1_000_000, 0, -1)))
assert affected(result) == "affected 1000000 1-1000000", affected(result)
