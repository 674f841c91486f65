#!/usr/bin/env python3
"""Checks the legs of a day's swarm of 17,000 quakes, and that --quakes agrees with the catalog."""
import random
import re

from synthetic import draw_arrivals, run, seconds_of, swarm, write_inputs

rng = random.Random(4)
hour = 3600

# It sits at 5 km for 23 hours, and then rises to sea level in one. Another stays put beside it.
quakes = swarm(rng, 16300, 23 * hour, (0, 0, 5), (0, 0, 5))
quakes += [q._replace(time=q.time + 23 * hour) for q in swarm(rng, 700, hour, (0, 0, 5), (0, 0, 0))]
quakes += swarm(rng, 60, 24 * hour, (-5, -5, 12), (-5, -5, 12))
write_inputs(draw_arrivals(rng, quakes, 0, 24 * hour))

# A small, coarse grid keeps the search short.
options = ["--spacing", "2", "--margin", "1", "--max-depth", "14"]
catalog = run(*options)


def rows_of(section):
    """Yields the row that --quakes should have for each quake in this part of the catalog."""
    table = section.split("rms s\n")[1].splitlines()
    number = re.match(r"Swarm (\d+)", section)
    sizes = [int(size.replace(",", "")) for size in re.findall(r"Leg \d+: (\S+) quakes", section)]
    assert all(size >= 10 for size in sizes)
    legs = [leg for leg, size in enumerate(sizes or [len(table)], 1) for _ in range(size)]
    assert len(legs) == len(table)
    for line, leg in zip(table, legs):
        marks = [str(int(mark in line)) for mark in ("at edge", "in line")]
        yield line.split()[:8] + marks + ([number[1], str(leg)] if number else ["", ""])


sections = re.split(r"\n(?=Swarm|In no swarm)", catalog)[1:]
expected = sorted((row for section in sections for row in rows_of(section)), key=lambda row: int(row[0]))
assert [line.split(",") for line in run("--quakes", *options).splitlines()[1:]] == expected

largest = max(sections, key=len).split("\n\n")[:-1]
print("\n\n".join(largest))
_, still, rising = largest
assert float(re.search(r"\n +depth +\D*(\S+) ±", still)[1]) < 0.05
assert abs(seconds_of(re.search(r"starting (\S+)", rising)[1]) - 23 * hour) < 300
assert abs(float(re.search(r"upward, at (\S+) km/h", rising)[1]) - 5) < 0.2
