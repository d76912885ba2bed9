#!/usr/bin/env python3
"""Runs $PROGRAM on mines where its search stops early, and where a valid plan is known.

The claims allow any answer there, so this holds the recommendation to within 3% of the known plan.
"""
import itertools
import math
import random
import sys

sys.dont_write_bytecode = True
from large import make_site
from report import heard, judge, roster, run_and_check


def recommended_tonnes(site):
    """Returns -1 if there's no recommendation."""
    _, plan = run_and_check(site)
    return -1 if plan is None else judge(site, plan)[0]


def add_pump(site, rng, name):
    """It's loud, it must run, and it can do so at either of two sumps."""
    sumps = [
        dict(name=f"{name} sump {n}", east=rng.randint(-1200, 1200), north=rng.randint(-1200, 1200), shielding=0)
        for n in range(2)
    ]
    modes = [dict(name=sump["name"], place=sump["name"], sound_power=113, tonnes_per_hour=0) for sump in sumps]
    site["places"] += sumps
    site["others"].append(dict(name=name, must_run=True, modes=modes))


def check_pumps(seed, count):
    """A plan that holds each pump to one sump is still valid when the pumps have a choice."""
    site, rng = make_site(seed, diggers=6, trucks_each=7, others=14, homes=30), random.Random(seed)
    for n in range(count):
        add_pump(site, rng, f"Pump {n}")

    others, pumps = site["others"][:-count], site["others"][-count:]
    held = itertools.product(*([dict(pump, modes=[mode]) for mode in pump["modes"]] for pump in pumps))
    known = max(recommended_tonnes(dict(site, others=others + list(choice))) for choice in held)
    tonnes = recommended_tonnes(site)
    assert tonnes >= min(known, 0.97 * known), f"seed {seed}: {tonnes} t/h, but {known} is possible"


def make_fleet(rng, truck_count):
    """One digger needs all of its trucks, and each has three speeds on each of three roads."""
    roads = [
        dict(name=f"road {n}", east=rng.randint(-900, 900), north=rng.randint(-900, 900), shielding=rng.randint(0, 3))
        for n in range(3)
    ]

    def truck(name):
        power, tonnes = rng.uniform(111, 115), rng.randint(300, 400)
        return dict(names=[name], modes=[
            dict(name=f"{speed} on {road['name']}", place=road["name"], loads_at="face",
                 sound_power=round(power - drop, 1), tonnes_per_hour=round(tonnes * rate * (1 - 0.05 * rank)))
            for rank, road in enumerate(roads)
            for speed, drop, rate in [("full", 0, 1), ("steady", 2, 0.87), ("slow", 4, 0.74)]
        ])

    digging = dict(name="full", place="face", sound_power=113, tonnes_per_hour=400 * truck_count)
    trucks = [truck(f"T{n}") for n in range(truck_count)]
    angles = [rng.uniform(0, math.tau) for _ in range(8)]
    return dict(
        weather=dict(wind_from=270, wind_speed=3, inversion=False),
        homes=[dict(name=f"H{n}", east=2500 * math.sin(a), north=2500 * math.cos(a)) for n, a in enumerate(angles)],
        places=[dict(name="face", east=0, north=0, shielding=5), *roads],
        diggers=[dict(name="EX1", trucks_needed=truck_count, modes=[digging], trucks=trucks)],
        others=[],
    )


def check_fleet(seed, spare=0):
    """The limits allow every truck to go slowly on one road, with only `spare` dB left."""
    site = make_fleet(random.Random(seed), truck_count=8 + seed % 13)
    plan = {name: modes[-1] for name, modes in roster(site).items()}
    for home in site["homes"]:
        home["limit"] = round(heard(site, plan, home) + spare, 1)

    known, faults = judge(site, plan)
    tonnes = recommended_tonnes(site)
    assert not faults and tonnes >= 0.97 * known, f"seed {seed}: {tonnes} t/h, but {known} is possible"


if __name__ == "__main__":
    for seed in range(12):
        check_pumps(seed, count=1 + seed % 2)
    for seed in range(40):
        check_fleet(seed)

    # On these, the beam search alone has been seen to park everything.
    for seed in (54, 140, 168, 218, 230, 292, 362, 380, 441, 472, 557, 576, 584, 596, 609, 674):
        check_fleet(seed)
    check_fleet(140, spare=0.5)
    check_fleet(609, spare=0.2)
