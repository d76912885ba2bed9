#!/usr/bin/env python3
"""Runs $PROGRAM on ordinary fleets, whose trucks have too many ways to run for it to try them all."""
import math
import random
import sys

sys.dont_write_bytecode = True
from known import recommended_tonnes
from report import heard, roster


def make_mine(seed, diggers, trucks, roads, homes, outlooks):
    """Each truck has three speeds on each road, and each limit is 2 dB under the usual shift."""
    rng, places = random.Random(seed), []
    site = dict(weather=dict(wind_from=270, wind_speed=3, inversion=False),
                places=places, diggers=[], others=[], homes=[])

    def place():
        places.append(dict(name=f"p{len(places)}", east=rng.randint(-1200, 1200),
                           north=rng.randint(-1200, 1200), shielding=rng.randint(0, 4)))
        return places[-1]["name"]

    def modes(spots, tonnes):
        power, tonnes = rng.uniform(111, 115), tonnes * rng.uniform(0.85, 1.15)
        return [dict(spot, name=f"{spot['place']} speed {k}", sound_power=round(power - 2 * k, 1),
                     tonnes_per_hour=round(tonnes * (1 - 0.13 * k) * (1 - 0.02 * n)))
                for n, spot in enumerate(spots) for k in range(3)]

    for d in range(diggers):
        face = place()
        ways = [dict(place=place(), loads_at=face) for _ in range(roads)]
        site["diggers"].append(dict(
            name=f"EX{d}", trucks_needed=2, modes=modes([dict(place=face)], 340 * trucks),
            trucks=[dict(names=[f"T{d}-{n}"], modes=modes(ways, 350)) for n in range(trucks)]))

    usual = {name: each[0] for name, each in roster(site).items()}
    for n in range(homes):
        angle, far = rng.uniform(0, math.tau), rng.uniform(2000, 3500)
        home = dict(name=f"H{n}", east=round(far * math.sin(angle)), north=round(far * math.cos(angle)))
        site["homes"].append(dict(home, limit=round(heard(site, usual, home) - 2, 1)))

    site["outlooks"] = [dict(name=f"from {bearing}", wind_from=bearing, wind_speed=3, swing=20)
                        for bearing in (240, 300, 180)[:outlooks]]
    return site


def ordinary_mine(seed):
    return make_mine(seed, diggers=2, trucks=14, roads=4, homes=20, outlooks=0)


if __name__ == "__main__":
    # With only each truck's first road listed, this mine gets 8,383 tonnes/h.
    tonnes = recommended_tonnes(ordinary_mine(49))
    assert tonnes >= 0.97 * 8383, f"seed 49: {tonnes} t/h, but 8383 is possible"
