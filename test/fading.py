#!/usr/bin/env python3
"""Checks that a wide network finds a swarm of small quakes, which its outer stations never hear."""
import math
import random

from synthetic import STATIONS, draw_arrivals, run_and_score, swarm, write_inputs

stations = dict(STATIONS)
for i in range(10):
    angle = i * math.tau / 10
    stations[f"OUT{i}"] = (round(12 * math.cos(angle), 2), round(12 * math.sin(angle), 2), 0.0)

rng = random.Random(1)
quakes = swarm(rng, 200, 1000, (0, 0, 3), (0.5, 0.5, 1))
truth = draw_arrivals(rng, quakes, 600, 1000, fading=True, stations=stations)
write_inputs(truth, stations=stations)
score = run_and_score(quakes, truth, stations=stations)
assert score.found >= 0.98 and score.false <= 0.01 and score.error <= 0.25
