#!/usr/bin/env python3
"""Checks the rules on six hours of a busy swarm, which is some 42,000 arrivals."""
import random

from synthetic import check_rules, draw_arrivals, run, score, swarm, write_inputs

rng = random.Random(3)
span = 6 * 3600
quakes = swarm(rng, 2160, span, (0, 0, 9), (2, 1, 1))
outages = [("PEAK", span / 3, span / 2)]
truth = draw_arrivals(rng, quakes, 6500, span, outages)
write_inputs(truth, outages)
found, false, error = score(quakes, truth, *check_rules(truth, run(), run("--assignments")))
print(f"{len(truth)} arrivals: {found:.1%} found, {false:.1%} false, {error:.2f} km off")
assert found >= 0.98 and false <= 0.01 and error <= 0.25
