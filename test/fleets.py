#!/usr/bin/env python3
"""Runs $PROGRAM on ordinary fleets, whose trucks have too many ways to run for it to try them all."""
import math
import random
import sys

sys.dont_write_bytecode = True
from known import recommended_tonnes
from report import heard, roster

# The tonnes that slow/shortfall.py's separate search finds for each ordinary mine, from seed 0.
SEARCHED = [
    8250, 8595, 8321, 8391, 8282, 8317, 8554, 8057, 8399, 8632,
    8469, 8386, 8391, 8615, 8160, 8382, 8376, 9003, 8582, 8873,
    7843, 8378, 8712, 7957, 8637, 8336, 9462, 8475, 8711, 8207,
    8405, 8866, 7986, 8648, 8361, 8644, 8561, 8358, 8469, 8413,
    8529, 8540, 8427, 8960, 8510, 8485, 8441, 7997, 8454, 8368,
    7976, 8516, 8495, 8965, 8459, 8486, 8625, 7916, 8019, 8464,
    8668, 8658, 8527, 8443, 8415, 8400, 8422, 8395, 8482, 8611,
    8590, 8379, 8470, 8130, 8437, 8167, 8395, 9463, 8576, 8592,
    8418, 8360, 8360, 8366, 8504, 8655, 7349, 8595, 8668, 8280,
    8267, 7920, 8464, 8800, 7832, 8286, 8530, 8450, 8375, 8825,
]


def make_mine(seed, diggers, trucks, roads, homes, outlooks):
    """Each truck has three speeds on each road, and each limit is 2 dB under the usual shift."""
    rng, places = random.Random(seed), []
    site = dict(weather=dict(wind_from=270, wind_speed=3, inversion=False),
                places=places, diggers=[], others=[], homes=[])

    def place():
        places.append(dict(name=f"p{len(places)}", east=rng.randint(-1200, 1200),
                           north=rng.randint(-1200, 1200), shielding=rng.randint(0, 4)))
        return places[-1]["name"]

    def modes(spots, tonnes):
        power, tonnes = rng.uniform(111, 115), tonnes * rng.uniform(0.85, 1.15)
        return [dict(spot, name=f"{spot['place']} speed {k}", sound_power=round(power - 2 * k, 1),
                     tonnes_per_hour=round(tonnes * (1 - 0.13 * k) * (1 - 0.02 * n)))
                for n, spot in enumerate(spots) for k in range(3)]

    for d in range(diggers):
        face = place()
        ways = [dict(place=place(), loads_at=face) for _ in range(roads)]
        site["diggers"].append(dict(
            name=f"EX{d}", trucks_needed=2, modes=modes([dict(place=face)], 340 * trucks),
            trucks=[dict(names=[f"T{d}-{n}"], modes=modes(ways, 350)) for n in range(trucks)]))

    usual = {name: each[0] for name, each in roster(site).items()}
    for n in range(homes):
        angle, far = rng.uniform(0, math.tau), rng.uniform(2000, 3500)
        home = dict(name=f"H{n}", east=round(far * math.sin(angle)), north=round(far * math.cos(angle)))
        site["homes"].append(dict(home, limit=round(heard(site, usual, home) - 2, 1)))

    site["outlooks"] = [dict(name=f"from {bearing}", wind_from=bearing, wind_speed=3, swing=20)
                        for bearing in (240, 300, 180)[:outlooks]]
    return site


def ordinary_mine(seed):
    return make_mine(seed, diggers=2, trucks=14, roads=4, homes=20, outlooks=0)


if __name__ == "__main__":
    # With only each truck's first road listed, this mine gets 8,383 tonnes/h.
    tonnes = recommended_tonnes(ordinary_mine(49))
    assert tonnes >= 0.97 * 8383, f"seed 49: {tonnes} t/h, but 8383 is possible"

    for seed, known in enumerate(SEARCHED):
        tonnes = recommended_tonnes(ordinary_mine(seed))
        assert tonnes >= 0.97 * known, f"seed {seed}: {tonnes} t/h, but {known} is possible"
