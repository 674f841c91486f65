#!/usr/bin/env python3
"""Checks that an offline station costs a swarm no quakes, by being listed or by being down."""
import random

from synthetic import check_rules, draw_arrivals, run, score, swarm, write_inputs


def found(quakes, truth):
    share, _, error = score(quakes, truth, *check_rules(truth, run(), run("--assignments")))
    print(f"{share:.1%} found, {error:.2f} km off")
    return share, error


def check_dead_station(row, gap, start, end):
    """Compares a swarm's catalog before and after a station that never works is listed."""
    rng = random.Random(1)
    quakes = swarm(rng, 150, 150 * gap, start, end)
    truth = draw_arrivals(rng, quakes, 450, 150 * gap)
    write_inputs(truth)
    share, error = found(quakes, truth)
    with open("stations.csv", "a") as stations, open("outages.csv", "a") as outages:
        stations.write(f"DEAD,{row}\n")
        outages.write("DEAD,,\n")
    share_with_dead, error_with_dead = found(quakes, truth)
    assert share_with_dead >= share >= 0.9 and error_with_dead <= error + 0.01


def check_summit_down():
    """The quakes are above every other station, and the summit's is down for most of the time."""
    rng = random.Random(1)
    quakes = swarm(rng, 150, 1500, (0, 0, -1.85), (0, 0, -1.85), scatter=0.08)
    outages = [("PEAK", 100, 1500)]
    truth = draw_arrivals(rng, quakes, 450, 1500, outages)
    write_inputs(truth, outages)
    share, error = found(quakes, truth)
    assert share >= 0.99 and error <= 0.3


check_dead_station("0.5,0.5,-1.5", gap=4, start=(0.5, 0.5, -0.9), end=(0.5, 0.5, -0.9))
check_dead_station("33,0,0", gap=1.2, start=(0, 0, 7), end=(1.5, 1, 2))
check_summit_down()
