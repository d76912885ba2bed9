#!/usr/bin/env python3
"""Measures how far $PROGRAM's plans fall short of a plain, separate search's, for README.md.

It takes a few minutes. Run it as: stet build && PROGRAM=$PWD/tmp/main slow/shortfall.py
The search shares nothing with the program but the old module. test/support/mines.py keeps its answers.
"""
import math
import multiprocessing
import os
import random
import statistics
import sys
import tempfile
from pathlib import Path

sys.dont_write_bytecode = True
sys.path.insert(0, str(Path(__file__).resolve().parent.parent / "test"))
from support.mines import SEARCHED, many_road_mine, ordinary_mine
from support.reports import checked_answer
from support.rules import judge, level, roster


def annealed_tonnes(site, runs=4, moves=250_000):
    """Changes one machine at a time, from the usual shift, with a fixed fine for too much noise.

    The site can have only diggers and trucks, with one face for each digger and no outlooks.
    """
    def energies(mode):
        return [mode and 10 ** ((level(site, [mode], home) - home["limit"]) / 10) or 0 for home in site["homes"]]

    def output(crew):
        digging, *hauling = (plan[name] and plan[name]["tonnes_per_hour"] for name in crew["names"])
        hauls = [tonnes for tonnes in hauling if tonnes]
        return min(digging, sum(hauls)) if digging and len(hauls) >= crew["needed"] else 0

    options = {name: [(mode, energies(mode)) for mode in modes + [None]] for name, modes in roster(site).items()}
    crews = {}
    for digger in site["diggers"]:
        names = [digger["name"]] + [name for trucks in digger["trucks"] for name in trucks["names"]]
        crews |= dict.fromkeys(names, dict(names=names, needed=digger["trucks_needed"]))

    rng, names, best, best_plan = random.Random(0), list(options), 0, {}
    for run in range(runs):
        plan, noise = ({name: options[name][0][part] for name in names} for part in (0, 1))
        loads = [sum(at_home) for at_home in zip(*noise.values())]
        tonnes, excess = judge(site, plan)[0], max(max(loads) - 1, 0)
        fine = tonnes * (0.6, 1.5)[run % 2]
        for move in range(moves):
            name = rng.choice(names)
            was, before = plan[name], output(crews[name])
            plan[name], added = rng.choice(options[name])
            gain = output(crews[name]) - before
            trial = [load + more - less for load, more, less in zip(loads, added, noise[name])]
            over = max(max(trial) - 1, 0)
            heat = 100 * 0.01 ** (move / moves)
            if gain - fine * (over - excess) < heat * math.log(1 - rng.random()):
                plan[name] = was
                continue
            loads, noise[name], tonnes, excess = trial, added, tonnes + gain, over
            if over == 0 and tonnes > best:
                best, best_plan = tonnes, {n: mode for n, mode in plan.items() if mode and output(crews[n])}

    assert judge(site, best_plan) == (best, [])
    return best


def varied_mine(seed):
    """It has tighter and uneven limits, and a digger may need all of its trucks."""
    rng = random.Random(seed)
    site = many_road_mine(seed, rng.randint(1, 6), rng.randint(6, 14), rng.randint(2, 5), rng.randint(5, 30), 0)
    tighter = rng.choice([0, 1, 3, 5])
    for home in site["homes"]:
        home["limit"] = round(home["limit"] - tighter + rng.uniform(-1, 1), 1)
    for digger in site["diggers"]:
        digger["trucks_needed"] = rng.randint(1, len(digger["trucks"]))
    return site


def compare(site):
    with tempfile.TemporaryDirectory() as folder:
        os.chdir(folder)
        return checked_answer(site).tonnes, annealed_tonnes(site)


def measure(make_site):
    """Prints the shortfalls on 100 mines, and returns what the separate search found."""
    with multiprocessing.Pool() as pool:
        pairs = pool.map(compare, map(make_site, range(100)), chunksize=1)
    short = [max(100 * (1 - ours / theirs), 0) if theirs else 0 for ours, theirs in pairs]
    print(f"{make_site.__name__}: {sum(ours > theirs for ours, theirs in pairs)} better,",
          f"{sum(each > 0 for each in short)} short, {sum(each > 3 for each in short)} by over 3%,",
          f"by {statistics.mean(short):.2f}% on average and {max(short):.2f}% at worst",
          f"(seed {short.index(max(short))})")
    return [theirs for _, theirs in pairs]


if __name__ == "__main__":
    searched = measure(ordinary_mine)
    measure(varied_mine)
    assert searched == SEARCHED, f"test/support/mines.py should have {searched}"
