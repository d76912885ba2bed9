#!/usr/bin/env python3
"""Runs $PROGRAM on small mines with outlooks, and works out every printed cell afresh, in every wind.

The recommendation and each "Alone" are compared with best.py's exact search.
"""
import random
import sys

sys.dont_write_bytecode = True
from best import most_tonnes
from report import judge, odd_site, roster, run_with_outlooks, tonnes_in, weathers


def odd_outlook(rng, name, widest):
    """Many cross north, and some are calm, so that their directions tie."""
    outlook = dict(
        name=name,
        wind_from=rng.choice([0, 360, rng.uniform(-10, 10) % 360, rng.uniform(0, 360), rng.randint(0, 360)]),
        wind_speed=rng.choice([0, rng.uniform(0, 4), rng.uniform(0, 4)]),
    )
    if rng.random() < 0.7:
        outlook["inversion"] = rng.random() < 0.5
    if rng.random() < 0.8:
        outlook["swing"] = widest if rng.random() < 0.1 else rng.randint(0, 23)
    return outlook


def changeable_site(seed):
    rng, site = random.Random(seed), odd_site(seed)
    widest = 180 if len(roster(site)) <= 6 else 25  # The exact search is slow in many winds.
    site["outlooks"] = [odd_outlook(rng, f"outlook {n}", widest) for n in range(rng.randint(1, 3))]
    if rng.random() < 0.2:
        site["outlooks"].append(dict(site["weather"], name="as forecast"))
    return site


def check(site):
    """Returns the recommended plan, or None if there's none."""
    headline, plan, cells = run_with_outlooks(site)
    assert not any(hedge in headline + str(cells) for hedge in ["may exist", "at least", "none found"]), site
    best = [(site, -1 if plan is None else judge(site, plan)[0])]
    for mine, tonnes in best + list(zip(weathers(site).values(), map(tonnes_in, cells))):
        assert most_tonnes(mine, known=max(tonnes - 1, -1)) == tonnes, site
    return plan


if __name__ == "__main__":
    plans = [check(changeable_site(seed)) for seed in range(60)]
    assert None in plans and {} in plans and any(plans), "the mines no longer reach every outcome"
