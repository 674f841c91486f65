#!/usr/bin/env python3
"""Checks how often a clean, small quake is misplaced or lost, if another or a stray overlaps it."""
import csv
import math
import random
from collections import defaultdict

from synthetic import Quake, exact_arrivals, nearest_first, run, seconds_of, stamp, write_inputs

rng = random.Random(1)
APART = 100  # The seconds from one scene to the next.


def quake_in(scene):
    return Quake(APART * scene + 20, (rng.uniform(-3, 3), rng.uniform(-3, 3), rng.uniform(2, 8)))


def pair(scene):
    """Two quakes, 0.2 to 2 s and under 1 km apart."""
    first = quake_in(scene)
    position = tuple(km + rng.uniform(-0.55, 0.55) for km in first.position)
    return [first, Quake(first.time + rng.uniform(0.2, 2), position)], []


def with_stray(scene):
    """One quake, and a stray at a farther station in the next 5 s."""
    quake = quake_in(scene)
    stray = rng.choice(nearest_first(quake)[4:]), rng.choice("PS"), stamp(quake.time + rng.uniform(0, 5))
    return [quake], [stray]


def check(make, count, most_misplaced, most_short):
    """Each quake is heard exactly by its four nearest stations. A scene is misplaced if it has an
    unmarked quake over 2 km from every real one, and short if it has too few quakes."""
    scenes = [make(scene) for scene in range(count)]
    write_inputs([row for _, strays in scenes for row in strays]
                 + exact_arrivals([quake for quakes, _ in scenes for quake in quakes], 4))
    listed = defaultdict(list)
    for row in csv.DictReader(run("--quakes").splitlines()):
        listed[seconds_of(row["time"]) // APART].append(row)

    def is_misplaced(row, quakes):
        position = [float(row[column]) for column in ("east_km", "north_km", "depth_km")]
        is_marked = "1" in (row["at_edge"], row["in_line"])
        return not is_marked and all(math.dist(position, quake.position) > 2 for quake in quakes)

    misplaced = sum(any(is_misplaced(row, quakes) for row in listed[i]) for i, (quakes, _) in enumerate(scenes))
    short = sum(len(listed[i]) < len(quakes) for i, (quakes, _) in enumerate(scenes))
    print(f"{make.__name__}: of {count}, {misplaced} misplaced and {short} short")
    return misplaced <= most_misplaced and short <= most_short


assert all([
    check(pair, 4000, most_misplaced=16, most_short=100),
    check(with_stray, 20_000, most_misplaced=5, most_short=0),
])
