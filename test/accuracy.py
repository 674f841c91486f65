#!/usr/bin/env python3
"""Checks the rules, and how much of a made-up swarm the built program recovers."""
import random

from synthetic import draw_arrivals, run_and_score, swarm, write_inputs


def check(gap, false_per_quake, least_found, most_false):
    """Tries two swarms at once, with a quake every `gap` seconds and two stations down for a time."""
    rng = random.Random(1)
    span = 200 * gap
    quakes = swarm(rng, 100, span, (0, 0, 7), (1.5, 1, 2)) + swarm(rng, 100, span, (-3, -3, 4), (-3, -3, 4))
    outages = [("RIM", 0, span / 2), ("HUT", span / 4, span)]
    truth = draw_arrivals(rng, quakes, 200 * false_per_quake, span, outages)
    write_inputs(truth, outages)
    print(f"a quake every {gap} s, with {false_per_quake} false arrivals each")
    score = run_and_score(quakes, truth)
    assert score.found >= least_found and score.false <= most_false and score.error <= 0.25


check(gap=20, false_per_quake=3, least_found=0.99, most_false=0.01)
check(gap=5, false_per_quake=3, least_found=0.97, most_false=0.02)
check(gap=2, false_per_quake=3, least_found=0.95, most_false=0.04)
check(gap=5, false_per_quake=16, least_found=0.95, most_false=0.04)
