#!/usr/bin/env python3
"""Checks that a swarm's peak, which is too busy to sort, gets a caution and its flanks don't."""
import random

from synthetic import exact_arrivals, run, stamp, swarm, write_inputs

rng = random.Random(1)
center = (0, 0, 5)

# A small quake comes every 10 s for half an hour, but twice a second in the middle ten minutes.
quakes = swarm(rng, 180, 1800, center, center)
quakes += [quake._replace(time=quake.time + 598) for quake in swarm(rng, 1140, 600, center, center)]
write_inputs(exact_arrivals(quakes, 5))

preface = run().split("\n\n")[0].splitlines()
print("\n".join(preface))
assert preface[1:] == [
    f"  caution   quakes may be missing for 10 minutes from {stamp(600)}, with too many arrivals to sort"
]
