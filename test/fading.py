#!/usr/bin/env python3
"""Checks that a wide network finds a swarm of small quakes, which its outer stations never hear."""
import math
import random

from synthetic import STATIONS, check_rules, draw_arrivals, run, score, swarm, write_inputs

stations = dict(STATIONS)
for i in range(10):
    angle = i * math.tau / 10
    stations[f"OUT{i}"] = (round(12 * math.cos(angle), 2), round(12 * math.sin(angle), 2), 0.0)

rng = random.Random(1)
quakes = swarm(rng, 200, 1000, (0, 0, 3), (0.5, 0.5, 1))
truth = draw_arrivals(rng, quakes, 600, 1000, fading=True, stations=stations)
write_inputs(truth, stations=stations)
found, false, error = score(quakes, truth, *check_rules(truth, run(), run("--assignments"), stations))
print(f"{found:.1%} found, {false:.1%} false, {error:.2f} km off")
assert found >= 0.98 and false <= 0.01 and error <= 0.25
