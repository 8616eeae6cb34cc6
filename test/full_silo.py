#!/usr/bin/env python3
"""Checks that how full a silo is makes little difference to the time that a large log takes."""
import random
from datetime import date, timedelta

from measure import at_once, trace

EQUIPMENT = ["silo S", "silo day", "mixer M keeps 0g"]
LAYERS = 200_000


def seconds(days):
    clock = [f"T{h:02}:{m:02}:{s:02}Z" for h in range(24) for m in range(60) for s in range(60)]
    for day in range(days):
        today = str(date(2027, 1, 4) + timedelta(days=day))
        yield from (today + time for time in clock)


def weigh_feeders(days, stock):
    """Feeds the day silo 1 kg a second. Once it holds its stock, it feeds the mixer as fast."""
    for second, now in enumerate(seconds(days)):
        if second % 20_000 == 0:
            yield f"{now} fill S with 20t of {f'L{second}' if second else 'X'}"
        yield f"{now} draw 1kg from S to day"
        if second >= stock:
            yield f"{now} draw 1kg from day to M"
        if second > stock and second % 1000 == 0:
            yield f"{now} batch B{second} from M"


def returned_bags(bags):
    """Empties bags into the day silo one by one, and then draws them out 100 kg at a time."""
    yield f"fill S with {bags * 25}kg of X"
    for batch in range(bags // 40):
        yield "draw 1t from S to M"
        yield f"batch B{batch} from M"
        yield f"bag {batch * 40}-{batch * 40 + 39} with 25kg of B{batch}"
    for bag in range(bags):
        yield f"empty {bag} to day"
    for batch in range(bags // 4):
        yield "draw 100kg from day to M"
        yield f"batch R{batch} from M"


def busy_silo(seed, stock):
    """Gives the day silo layers of every kind, and keeps about this many kg as more come and go."""
    rng = random.Random(seed)
    yield from ["fill S with 1000t of good", "fill S with 1000t of X", "fill S with 1000t of good"]
    yield from ["draw 1900t from S to M", "batch B from M", f"bag 0-{2 * LAYERS} with 1kg of B"]
    for layer in range(2 * LAYERS):
        yield rng.choice([
            "fill day with 1kg of good",
            "fill day with 1kg of X",
            "draw 1kg from S to day",
            "rework 1kg of B to day",
            f"empty {layer} to day",
        ])
        if layer == LAYERS:
            yield f"draw {LAYERS + 1 - stock}kg from day to waste"
        if layer > LAYERS:
            grams = rng.randint(1, 999)
            for part in [grams, 1000 - grams]:
                yield rng.choice([
                    f"draw {part}g from day to M",
                    f"draw {part}g from day to S",
                    f"skim {part}g from day",
                ])


def trace_x(events, mingling="0g"):
    return trace(EQUIPMENT, events, lot="X", mingling=mingling)


for seed in range(2):
    nearly_empty = trace_x(at_once(busy_silo(seed, stock=100)))
    full = trace_x(at_once(busy_silo(seed, stock=LAYERS)))
    assert full.is_about_as_quick_as(nearly_empty), (seed, full, nearly_empty)

result = trace_x(weigh_feeders(days=30, stock=60_000), mingling="200kg")
assert result.totals() == "All lots 2600000 68999 2531001 0 0", result.totals()

result = trace_x(at_once(returned_bags(400_000)))
assert result.totals() == "All lots 10000000 0 10000000 0 0", result.totals()
