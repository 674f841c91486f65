#!/usr/bin/env python3
"""Checks that an offline station costs a swarm no quakes, by being listed or by being down."""
import random

from synthetic import draw_arrivals, run_and_score, swarm, write_inputs


def check_dead_station(row, gap, start, end):
    """Compares a swarm's catalog before and after a station that never works is listed."""
    rng = random.Random(1)
    quakes = swarm(rng, 150, 150 * gap, start, end)
    truth = draw_arrivals(rng, quakes, 450, 150 * gap)
    write_inputs(truth)
    without = run_and_score(quakes, truth)
    with open("stations.csv", "a") as stations, open("outages.csv", "a") as outages:
        stations.write(f"DEAD,{row}\n")
        outages.write("DEAD,,\n")
    with_dead = run_and_score(quakes, truth)
    assert with_dead.found >= without.found >= 0.9 and with_dead.error <= without.error + 0.01


def check_summit_down():
    """The quakes are above every other station, and the summit's is down for most of the time."""
    rng = random.Random(1)
    quakes = swarm(rng, 150, 1500, (0, 0, -1.85), (0, 0, -1.85), scatter=0.08)
    outages = [("PEAK", 100, 1500)]
    truth = draw_arrivals(rng, quakes, 450, 1500, outages)
    write_inputs(truth, outages)
    score = run_and_score(quakes, truth)
    assert score.found >= 0.99 and score.error <= 0.3


check_dead_station("0.5,0.5,-1.5", gap=4, start=(0.5, 0.5, -0.9), end=(0.5, 0.5, -0.9))
check_dead_station("33,0,0", gap=1.2, start=(0, 0, 7), end=(1.5, 1, 2))
check_summit_down()
