#!/usr/bin/env python3
"""Checks that steady noise gives at most twice as many quakes as --max-chance allows."""
import random

from synthetic import draw_arrivals, run, write_inputs


def check(count, span, options, chances):
    write_inputs(draw_arrivals(random.Random(1), [], count, span))
    for chance in chances:
        listed = len(run("--quakes", "--max-chance", str(chance), *options.split()).splitlines()) - 1
        print(f"{count} in {span} s [{options}] at {chance}: {listed} quakes")
        assert listed <= 2 * count * chance


for options in ("", "--max-depth 3 --margin 0", "--tolerance 500ms"):
    check(43_200, 6 * 3600, options, [1e-3, 1e-4, 1e-9])
check(200_000, 300_000, "", [1e-3, 1e-5, 1e-9, 1e-300])
