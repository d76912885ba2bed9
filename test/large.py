#!/usr/bin/env python3
"""Runs the built program, $PROGRAM, on a large made-up mine, and checks the printed plan afresh."""
import json
import math
import os
import random
import re
import subprocess
import sys
from pathlib import Path

sys.dont_write_bytecode = True
sys.path.insert(0, str(Path(__file__).resolve().parent.parent / "legacy"))
import mine_noise


def make_site(seed, diggers, trucks_each, others, homes):
    """No two machines are alike, and the homes are all round the mine, which is the hard case."""
    rng = random.Random(seed)
    places = []

    def new_place():
        east, north, shielding = rng.randint(-1200, 1200), rng.randint(-1200, 1200), rng.randint(0, 8)
        places.append(dict(name=f"place {len(places)}", east=east, north=north, shielding=shielding))
        return places[-1]["name"]

    def modes(spots, tonnes):
        power, tonnes = rng.uniform(110, 115), tonnes * rng.uniform(0.8, 1.2)
        return [
            dict(spot, name=f"{speed} at {spot['place']}", sound_power=round(power - drop, 1),
                 tonnes_per_hour=round(tonnes * rate * (1 - 0.15 * rank)))
            for rank, spot in enumerate(spots)
            for speed, drop, rate in [("full", 0, 1), ("slow", 3.5, 0.7)]
        ]

    def digger(name):
        faces = [new_place(), new_place()]
        roads = [dict(place=new_place(), loads_at=face) for face in faces]
        trucks = [dict(names=[f"{name}-T{n}"], modes=modes(roads, 350)) for n in range(trucks_each)]
        digging = modes([dict(place=face) for face in faces], 330 * trucks_each)
        return dict(name=name, trucks_needed=2, modes=digging, trucks=trucks)

    def other(n):
        spots = [dict(place=new_place()), dict(place=new_place())]
        return dict(name=f"D{n}", must_run=n == 0, modes=modes(spots, 200))

    weather = dict(wind_from=270, wind_speed=3, inversion=True)
    site = dict(weather=weather, places=places, homes=[])
    site["diggers"] = [digger(f"EX{n}") for n in range(diggers)]
    site["others"] = [other(n) for n in range(others)]

    # Each limit is a few decibels below what the usual shift makes there.
    usual = [machine_modes[0] for machine_modes in modes_by_machine(site).values()]
    for n in range(homes):
        angle, distance = rng.uniform(0, math.tau), rng.uniform(2000, 3500)
        home = dict(name=f"H{n}", east=distance * math.sin(angle), north=distance * math.cos(angle))
        site["homes"].append(dict(home, limit=round(level(site, usual, home) - rng.uniform(3, 7), 1)))
    return site


def modes_by_machine(site):
    modes = {machine["name"]: machine["modes"] for machine in site["diggers"] + site["others"]}
    for digger in site["diggers"]:
        modes |= {name: trucks["modes"] for trucks in digger["trucks"] for name in trucks["names"]}
    return modes


def level(site, modes, home):
    places = {place["name"]: place for place in site["places"]}
    energy = 0
    for mode in modes:
        place = places[mode["place"]]
        energy += 10 ** (0.1 * mine_noise.predict(
            mode["sound_power"], place["shielding"], (place["east"], place["north"]),
            (home["east"], home["north"]), **site["weather"]))
    return 10 * math.log10(energy)


def check(site, report):
    _, plans, machines, _ = [
        {row[0]: row[1:] for row in (re.split("  +", line.strip()) for line in section.splitlines())}
        for section in report.split("\n\n")
    ]
    working = {
        name: next(mode for mode in modes if mode["name"] == machines[name][2])
        for name, modes in modes_by_machine(site).items()
        if machines[name][2] != "parked"
    }
    for home in site["homes"]:
        assert level(site, working.values(), home) <= home["limit"], home

    assert all(other["name"] in working for other in site["others"] if other["must_run"])
    tonnes = sum(working[o["name"]]["tonnes_per_hour"] for o in site["others"] if o["name"] in working)
    for digger in site["diggers"]:
        if digging := working.get(digger["name"]):
            trucks = [working[n] for trucks in digger["trucks"] for n in trucks["names"] if n in working]
            hauls = [t["tonnes_per_hour"] for t in trucks if t["loads_at"] == digging["place"]]
            assert len(hauls) >= digger["trucks_needed"], digger["name"]
            tonnes += min(digging["tonnes_per_hour"], sum(hauls))

    assert plans["Recommended"][0] == f"{tonnes:,}"
    assert tonnes > int(plans["Old plan"][0].replace(",", ""))


if __name__ == "__main__":
    site = make_site(seed=1, diggers=12, trucks_each=10, others=30, homes=60)
    Path("site.json").write_text(json.dumps(site))
    check(site, subprocess.check_output([os.environ["PROGRAM"], "site.json"], text=True))
