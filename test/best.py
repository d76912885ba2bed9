#!/usr/bin/env python3
"""Checks "no valid plan produces more" on mines of the sizes for which $PROGRAM prints it.

They have far too many plans to try, so support/exact_search.py finds the most that each can
produce. That search is itself checked by trying every plan of small mines.
"""
import itertools
import sys

sys.dont_write_bytecode = True
from support.exact_search import check_is_best, most_tonnes
from support.mines import odd_mine, two_face_mine
from support.reports import checked_answer
from support.rules import judge, roster


def check_the_reference():
    sites = [site for site in map(odd_mine, range(400)) if len(roster(site)) <= 6]
    for site in sites:
        modes = roster(site)
        every_plan = itertools.product(*([None] + choices for choices in modes.values()))
        judged = (judge(site, {name: mode for name, mode in zip(modes, plan) if mode}) for plan in every_plan)
        assert most_tonnes(site) == max((tonnes for tonnes, faults in judged if not faults), default=-1)
    assert len(sites) >= 100


def is_called_best(site):
    """Returns whether the program says that nothing is better, and if so checks that."""
    answer = checked_answer(site)
    if "may exist" in answer.headline:
        return False
    check_is_best(site, answer)
    return True


check_the_reference()
assert all(is_called_best(odd_mine(seed)) for seed in range(40))

# These have 14, 20, 27 and 36 machines. README.md gives how often the search stops early.
shapes = [(2, 4, 4, 10), (3, 4, 5, 12), (3, 6, 6, 20), (4, 6, 8, 20)]
stopped_early = [sum(not is_called_best(two_face_mine(seed, *shape)) for seed in range(20)) for shape in shapes]
assert stopped_early == [0, 0, 0, 4], stopped_early
