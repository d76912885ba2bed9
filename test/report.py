#!/usr/bin/env python3
"""Runs the built program, $PROGRAM, on small odd mines, and works out every printed cell afresh.

The old module is called directly, so a number that's altered anywhere on its way there shows up.
"""
import sys

sys.dont_write_bytecode = True
from support.mines import odd_mine
from support.reports import checked_answer

plans = [checked_answer(odd_mine(seed)).plan for seed in range(100)]
assert None in plans and {} in plans and any(plans), "the mines no longer reach every outcome"
