#!/usr/bin/env python3
"""Runs $PROGRAM on small mines with outlooks, and works out every printed cell afresh, in every wind.

The recommendation and each "Alone" are compared with an exact search.
"""
import sys

sys.dont_write_bytecode = True
from support.exact_search import check_is_best
from support.mines import changeable_mine
from support.reports import checked_answer

plans = []
for site in map(changeable_mine, range(60)):
    answer = checked_answer(site)
    check_is_best(site, answer)
    plans.append(answer.plan)
assert None in plans and {} in plans and any(plans), "the mines no longer reach every outcome"
