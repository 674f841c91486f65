#!/usr/bin/env python3
"""Checks that the built program follows a rising swarm, while another stays put beside it."""
import random
import re

from synthetic import draw_arrivals, run, swarm, write_inputs

rng = random.Random(2)
span = 1800

# The first moves 2.5 km on a bearing of 37 degrees, and rises by 5 km.
quakes = swarm(rng, 120, span, (0, 0, 7), (1.5, 2, 2)) + swarm(rng, 80, span, (-3, -3, 4), (-3, -3, 4))
write_inputs(draw_arrivals(rng, quakes, 600, span))
swarms = [part for part in run().split("\n\n") if part.startswith("Swarm")]
print("\n".join(swarms))
still, rising = sorted(swarms, key=lambda text: int(text.split()[2]))

assert still.count("no clear drift") == 2
km, bearing = re.search(r"position +(\S+) ± \S+ km to the NE \((\d+)°\)", rising).groups()
assert abs(float(km) - 2.5) < 0.3 and abs(int(bearing) - 37) < 8
assert abs(float(re.search(r"depth +(\S+) ± \S+ km upward", rising)[1]) - 5) < 0.3
