#!/usr/bin/env python3
"""Runs $PROGRAM with machines down, and compares the report with one for a file that has them cut out.

On small mines, that one is worked out cell by cell, and compared with an exact search.
"""
import random
import sys

sys.dont_write_bytecode = True
from support import program
from support.exact_search import check_is_best
from support.mines import changeable_mine, odd_mine, two_face_mine
from support.reports import checked_answer, name_cell
from support.rules import roster


def cut_out(site, down):
    """What the liaison used to do by hand."""
    def trucks_left(digger):
        groups = [dict(group, names=[n for n in group["names"] if n not in down]) for group in digger["trucks"]]
        return [group for group in groups if group["names"]]

    return dict(
        site,
        diggers=[dict(d, trucks=trucks_left(d)) for d in site["diggers"] if d["name"] not in down],
        others=[other for other in site["others"] if other["name"] not in down],
    )


def check_down(site, rng, share):
    """Takes about `share` of the machines down, and returns the site that's left."""
    names = list(roster(site))
    must_run = {other["name"] for other in site["others"] if other["must_run"]}
    down = [name for name in names if name not in must_run and rng.random() < share]
    typed = [rng.choice([name, name.lower(), f" {name}  "]) for name in down + down[:2]]
    rng.shuffle(typed)
    options = [[word for name in half for word in ("--down", name)] for half in (typed[::2], typed[1::2])]
    code, report = program.run(site, *options)

    left = cut_out(site, down)
    expected_code, expected_report = program.run(left)
    sections, expected = program.sections(report), program.sections(expected_report)
    if down:
        expected[0].append("Down tonight: " + ", ".join(down))

    titles, *rows = program.cells(expected[2])
    rows = {row[0].strip(): row[1:] for row in rows}
    parked = ["parked"] * (len(titles) - 1)
    expected[2] = [titles] + [[name_cell(site, name), *rows.get(name, parked)] for name in names]
    sections[2] = program.cells(sections[2])
    assert (code, sections) == (expected_code, expected), f"{sections}\nexpected {expected}"
    return left


plans = []
for seed in range(80):
    rng, site = random.Random(-seed), changeable_mine(seed) if seed % 2 else odd_mine(seed)
    left = check_down(site, rng, share=rng.choice([0.15, 0.3, 0.7]))
    answer = checked_answer(left)
    check_is_best(left, answer)
    plans.append(answer.plan)
assert None in plans and {} in plans and any(plans), "the mines no longer reach every outcome"

# The search stops early here, and still has to do as well as it does with the machines cut out.
site = two_face_mine(seed=1, diggers=12, trucks_each=10, others=28, homes=60)
site["outlooks"] = [dict(name="backing", wind_from=240, wind_speed=3, inversion=True, swing=20)]
check_down(site, random.Random(1), share=0.1)
