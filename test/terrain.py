#!/usr/bin/env python3
"""Checks that a busy swarm is followed up into a summit with no station, from 529 spot heights."""
import math
import random
import re

from synthetic import STATIONS, draw_arrivals, run_and_score, swarm, write, write_inputs

stations = {name: position for name, position in STATIONS.items() if name not in ("PEAK", "RIM")}
write("terrain.csv", "east_km,north_km,elevation_km",
      [(x, y, max(4 - 0.8 * math.hypot(x, y), 0)) for x in range(-11, 12) for y in range(-11, 12)])

rng = random.Random(1)
quakes = swarm(rng, 500, 5000, (0, 0, -2.2), (0, 0, -3.2), scatter=0.1)
outages = [("HUT", 1000, 2000)]
truth = draw_arrivals(rng, quakes, 1500, 5000, outages, stations=stations)
write_inputs(truth, outages, stations)
score = run_and_score(quakes, truth, "--terrain", "terrain.csv", stations=stations)
rise = float(re.search(r"depth +(\S+) ± \S+ km upward", score.catalog.split("\n\n")[1])[1])
print(f"rising {rise} km")

# The arrivals' own errors are worth 0.24 km here, by least squares on the true picks.
assert score.found >= 0.98 and score.false <= 0.01 and score.error <= 0.3 and abs(rise - 1) < 0.2
