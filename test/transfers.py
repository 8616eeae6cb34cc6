#!/usr/bin/env python3
"""Checks that logs which move the same clay from silo to silo many times are traced in time.

Each draw cuts a layer in two, so the silos end up with thousands of thin layers, all suspect.
"""
import random

from measure import at_once, trace


def check(routes, draws, seed):
    """Makes so many draws of about 500 kg along these routes, and empties no silo."""
    rng = random.Random(seed)
    held = {silo: 21_000_000 for route in routes for silo in route}
    events = [f"fill {silo} with 7t of {lot}" for silo in held for lot in ["a", "K", "b"]]
    for _ in range(draws):
        source, destination = rng.choice([route for route in routes if held[route[0]] > 1_000_000])
        grams = rng.randint(490_000, 510_000)
        held[source] -= grams
        held[destination] += grams
        events.append(f"draw {grams}g from {source} to {destination}")

    equipment = [f"silo {silo}" for silo in held]
    result = trace(equipment, at_once(events), lot="K", mingling="100kg", piped=True)
    total = 21_000 * len(held)
    assert result.totals() == f"All lots {total} {total} 0 0 0", result.totals()


# A silo that's blended by running its clay back to the top.
check([("S", "S")], 8000, 0)

# Any plant of two to four silos, in a ring with some shortcuts.
for seed in range(6):
    rng = random.Random(seed)
    silos = [f"S{number}" for number in range(2 + seed % 3)]
    ring = list(zip(silos, silos[1:] + silos[:1]))
    shortcuts = [(rng.choice(silos), rng.choice(silos)) for _ in range(rng.randrange(4))]
    check(ring + shortcuts, 5000 * len(silos), seed)
