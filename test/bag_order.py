#!/usr/bin/env python3
"""Runs logs whose bag numbers don't rise through the built program. Each should take seconds."""
from itertools import islice

from measure import at_once, trace


def filled_singly(numbers):
    """Makes batches of 40 bags, and logs each bag on its own line."""
    yield "fill S with 50000t of X"
    for count, number in enumerate(numbers):
        batch = count // 40
        if count % 40 == 0:
            yield "draw 1t from S to M"
            yield f"batch B{batch} from M"
        yield f"bag {number} with 25kg of B{batch}"


def affected(result):
    return next(islice(result.rows(), 3, None))


# Two bagging machines take turns at 50,000 batches, and each has its own series of numbers.
series = [0, 10_000_000]
numbers = (series[batch % 2] + batch // 2 * 40 + bag for batch in range(50_000) for bag in range(40))
result = trace(at_once(filled_singly(numbers)))
assert affected(result) == "affected 2000000 0-999999, 10000000-10999999", affected(result)

result = trace(at_once(filled_singly(range(1_000_000, 0, -1))))
assert affected(result) == "affected 1000000 1-1000000", affected(result)
