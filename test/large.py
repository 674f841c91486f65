#!/usr/bin/env python3
"""Checks the rules on six hours of a busy swarm, which is some 42,000 arrivals."""
import random

from synthetic import draw_arrivals, run_and_score, swarm, write_inputs

rng = random.Random(3)
span = 6 * 3600
quakes = swarm(rng, 2160, span, (0, 0, 9), (2, 1, 1))
outages = [("PEAK", span / 3, span / 2)]
truth = draw_arrivals(rng, quakes, 6500, span, outages)
write_inputs(truth, outages)
score = run_and_score(quakes, truth)
assert score.found >= 0.98 and score.false <= 0.01 and score.error <= 0.25
