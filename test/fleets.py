#!/usr/bin/env python3
"""Runs $PROGRAM on ordinary fleets, whose trucks have too many ways to run for it to try them all."""
import sys

sys.dont_write_bytecode = True
from support.mines import SEARCHED, ordinary_mine
from support.reports import checked_answer

# With only each truck's first road listed, this mine gets 8,383 tonnes/h.
tonnes = checked_answer(ordinary_mine(49)).tonnes
assert tonnes >= 0.97 * 8383, f"seed 49: {tonnes} t/h, but 8383 is possible"

for seed, known in enumerate(SEARCHED):
    tonnes = checked_answer(ordinary_mine(seed)).tonnes
    assert tonnes >= 0.97 * known, f"seed {seed}: {tonnes} t/h, but {known} is possible"
