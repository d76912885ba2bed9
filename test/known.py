#!/usr/bin/env python3
"""Runs $PROGRAM on mines where its search stops early, and where a valid plan is known.

The claims allow any answer there, so this holds the recommendation to within 3% of the known plan.
"""
import itertools
import random
import sys

sys.dont_write_bytecode = True
from support.mines import one_digger_mine, two_face_mine
from support.reports import checked_answer
from support.rules import heard, judge, roster


def add_pump(site, rng, name):
    """It's loud, it must run, and it can do so at either of two sumps."""
    sumps = [
        dict(name=f"{name} sump {n}", east=rng.randint(-1200, 1200), north=rng.randint(-1200, 1200), shielding=0)
        for n in range(2)
    ]
    modes = [dict(name=sump["name"], place=sump["name"], sound_power=113, tonnes_per_hour=0) for sump in sumps]
    site["places"] += sumps
    site["others"].append(dict(name=name, must_run=True, modes=modes))


def check_pumps(seed, count):
    """A plan that holds each pump to one sump is still valid when the pumps have a choice."""
    site, rng = two_face_mine(seed, diggers=6, trucks_each=7, others=14, homes=30), random.Random(seed)
    for n in range(count):
        add_pump(site, rng, f"Pump {n}")

    others, pumps = site["others"][:-count], site["others"][-count:]
    held = itertools.product(*([dict(pump, modes=[mode]) for mode in pump["modes"]] for pump in pumps))
    known = max(checked_answer(dict(site, others=others + list(choice))).tonnes for choice in held)
    tonnes = checked_answer(site).tonnes
    assert tonnes >= min(known, 0.97 * known), f"seed {seed}: {tonnes} t/h, but {known} is possible"


def check_fleet(seed, spare=0):
    """The limits allow every truck to go slowly on one road, with only `spare` dB left."""
    site = one_digger_mine(random.Random(seed), truck_count=8 + seed % 13)
    plan = {name: modes[-1] for name, modes in roster(site).items()}
    for home in site["homes"]:
        home["limit"] = round(heard(site, plan, home) + spare, 1)

    known, faults = judge(site, plan)
    tonnes = checked_answer(site).tonnes
    assert not faults and tonnes >= 0.97 * known, f"seed {seed}: {tonnes} t/h, but {known} is possible"


for seed in range(12):
    check_pumps(seed, count=1 + seed % 2)
for seed in range(40):
    check_fleet(seed)

# On these, the beam search alone has been seen to park everything.
for seed in (54, 140, 168, 218, 230, 292, 362, 380, 441, 472, 557, 576, 584, 596, 609, 674):
    check_fleet(seed)
check_fleet(140, spare=0.5)
check_fleet(609, spare=0.2)
