#!/usr/bin/env python3
"""Checks that requiring the sheltered summit weeds out gusts, except while it's offline."""
import random

from synthetic import STATIONS, Quake, draw_arrivals, run_and_check, stamp, write_inputs

rng = random.Random(5)
flanks = [name for name in STATIONS if name != "PEAK"]

# Two hours have 100 quakes, and 20 gusts between them. The summit is down for quakes 80 to 99.
quakes = [Quake(72 * i, (rng.gauss(0, 0.3), rng.gauss(0, 0.3), rng.gauss(5, 0.3))) for i in range(100)]
down = 72 * 80 - 10
outages = [("PEAK", down, 7200)]
truth = draw_arrivals(rng, quakes, 0, 7200, outages)
for i in range(20):
    for _ in range(30):
        truth[rng.choice(flanks), rng.choice("PS"), stamp(360 * i + 36 + rng.random())] = None
write_inputs(truth, outages)


def listed(*options):
    """Returns the real quakes that are listed, and the times of the false ones."""
    _, printed, picks = run_and_check(truth, *options)
    sources = {number: {truth[pick] for pick in picks[number]} for number in printed}
    assert all(len(source) == 1 for source in sources.values())
    real = sorted(index for (index,) in sources.values() if index is not None)
    false = sorted(printed[number].time for number in printed if sources[number] == {None})
    print(f"{options}: {len(real)} real, {len(false)} false")
    return real, false


real, false = listed()
assert real == list(range(100)) and min(false) < down < max(false)

heard = {index for (station, _, _), index in truth.items() if station == "PEAK"}
assert len(heard) < 80, "the summit should miss a real quake too"
assert listed("--require", "PEAK") == (
    sorted(heard) + list(range(80, 100)),
    [time for time in false if time > down],
)
