#!/usr/bin/env python3
"""Times $PROGRAM on mines of the size that's promised a minute at most, in many shapes.

Each has about 160 machines, 60 homes and three outlooks that swing 20 degrees. Run it on an idle
machine, as: stet build && PROGRAM=$PWD/tmp/main slow/times.py
"""
import contextlib
import random
import sys
import tempfile
import time
from pathlib import Path

sys.dont_write_bytecode = True
sys.path.insert(0, str(Path(__file__).resolve().parent.parent / "test"))
from support import program
from support.mines import many_road_mine
from support.rules import heard, usual_shift


def make_alike(site, _):
    for digger in site["diggers"]:
        names = [name for trucks in digger["trucks"] for name in trucks["names"]]
        digger["trucks"] = [dict(digger["trucks"][0], names=names)]


def move_homes_in(site, rng):
    """Among the machines, few limits follow from others."""
    usual = usual_shift(site)
    for home in site["homes"]:
        home.update(east=rng.randint(-1500, 1500), north=rng.randint(-1500, 1500))
        home["limit"] = round(heard(dict(site, outlooks=[]), usual, home) - 2, 1)


def leave(*_):
    pass


# Trucks for each digger, and roads for each truck. Small crews aren't thinned, and large ones are.
SHAPES = [(1, 9), (2, 9), (3, 3), (4, 1), (4, 6), (9, 1), (9, 3), (9, 9), (19, 6), (79, 6)]

for seed, (trucks, roads) in enumerate(SHAPES):
    for alter in (leave, make_alike, move_homes_in):
        site = many_road_mine(seed, 160 // (1 + trucks), trucks, roads, homes=60, outlooks=3)
        for digger in site["diggers"]:
            digger["trucks_needed"] = min(trucks, 2)
        alter(site, random.Random(seed))
        with tempfile.TemporaryDirectory() as folder, contextlib.chdir(folder):
            start = time.monotonic()
            exit_code, _ = program.run(site, timeout=program.PROMISED_SECONDS)
        assert exit_code == 0
        print(f"{trucks} trucks, {roads} roads, {alter.__name__}: {time.monotonic() - start:.0f} s", flush=True)
