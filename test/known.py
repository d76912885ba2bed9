#!/usr/bin/env python3
"""Runs $PROGRAM on mines where its search stops early, and where a valid plan is known.

The claims allow any answer there, so this holds the recommendation to within 3% of the known plan.
"""
import itertools
import random
import sys

sys.dont_write_bytecode = True
from large import make_site
from report import judge, run_and_check


def recommended_tonnes(site):
    """Returns -1 if there's no recommendation."""
    _, plan = run_and_check(site)
    return -1 if plan is None else judge(site, plan)[0]


def add_pump(site, rng, name):
    """It's loud, it must run, and it can do so at either of two sumps."""
    sumps = [
        dict(name=f"{name} sump {n}", east=rng.randint(-1200, 1200), north=rng.randint(-1200, 1200), shielding=0)
        for n in range(2)
    ]
    modes = [dict(name=sump["name"], place=sump["name"], sound_power=113, tonnes_per_hour=0) for sump in sumps]
    site["places"] += sumps
    site["others"].append(dict(name=name, must_run=True, modes=modes))


def check_pumps(seed, count):
    """A plan that holds each pump to one sump is still valid when the pumps have a choice."""
    site, rng = make_site(seed, diggers=6, trucks_each=7, others=14, homes=30), random.Random(seed)
    for n in range(count):
        add_pump(site, rng, f"Pump {n}")

    others, pumps = site["others"][:-count], site["others"][-count:]
    held = itertools.product(*([dict(pump, modes=[mode]) for mode in pump["modes"]] for pump in pumps))
    known = max(recommended_tonnes(dict(site, others=others + list(choice))) for choice in held)
    tonnes = recommended_tonnes(site)
    assert tonnes >= min(known, 0.97 * known), f"seed {seed}: {tonnes} t/h, but {known} is possible"


if __name__ == "__main__":
    for seed in range(12):
        check_pumps(seed, count=1 + seed % 2)
