#!/usr/bin/env python3
"""Runs $PROGRAM with machines down, and compares the report with one for a file that has them cut out.

On small mines, that one is worked out cell by cell, and compared with an exact search.
"""
import json
import os
import random
import re
import subprocess
import sys
from pathlib import Path

sys.dont_write_bytecode = True
from support.exact_search import check_is_best
from support.mines import changeable_site, make_site, odd_site
from support.rules import roster


def cut_out(site, down):
    """What the liaison used to do by hand."""
    def trucks_left(digger):
        groups = [dict(group, names=[n for n in group["names"] if n not in down]) for group in digger["trucks"]]
        return [group for group in groups if group["names"]]

    return dict(
        site,
        diggers=[dict(d, trucks=trucks_left(d)) for d in site["diggers"] if d["name"] not in down],
        others=[other for other in site["others"] if other["name"] not in down],
    )


def run(site, before=(), after=()):
    """Returns the exit code, and each of the report's sections as a list of lines."""
    Path("site.json").write_text(json.dumps(site))
    done = subprocess.run([os.environ["PROGRAM"], *before, "site.json", *after], stdout=subprocess.PIPE, text=True)
    return done.returncode, [section.splitlines() for section in done.stdout.split("\n\n")]


def cells(lines):
    """A truck's indent is kept."""
    return [re.split("(?<=[^ ])  +", line) for line in lines]


def check_down(site, rng, share):
    """Takes about `share` of the machines down, and returns the site that's left."""
    names = list(roster(site))
    must_run = {other["name"] for other in site["others"] if other["must_run"]}
    down = [name for name in names if name not in must_run and rng.random() < share]
    typed = [rng.choice([name, name.lower(), f" {name}  "]) for name in down + down[:2]]
    rng.shuffle(typed)
    options = [[word for name in half for word in ("--down", name)] for half in (typed[::2], typed[1::2])]
    code, sections = run(site, *options)

    left = cut_out(site, down)
    expected_code, expected = run(left)
    if down:
        expected[0].append("Down tonight: " + ", ".join(down))

    titles, *rows = cells(expected[2])
    rows = {row[0].strip(): row[1:] for row in rows}
    leaders = {machine["name"] for machine in site["diggers"] + site["others"]}
    parked = ["parked"] * (len(titles) - 1)
    expected[2] = [titles] + [["  " * (name not in leaders) + name, *rows.get(name, parked)] for name in names]
    sections[2] = cells(sections[2])
    assert (code, sections) == (expected_code, expected), f"{sections}\nexpected {expected}"
    return left


plans = []
for seed in range(80):
    rng, site = random.Random(-seed), changeable_site(seed) if seed % 2 else odd_site(seed)
    plans.append(check_is_best(check_down(site, rng, share=rng.choice([0.15, 0.3, 0.7]))))
assert None in plans and {} in plans and any(plans), "the mines no longer reach every outcome"

# The search stops early here, and still has to do as well as it does with the machines cut out.
site = make_site(seed=1, diggers=12, trucks_each=10, others=28, homes=60)
site["outlooks"] = [dict(name="backing", wind_from=240, wind_speed=3, inversion=True, swing=20)]
check_down(site, random.Random(1), share=0.1)
