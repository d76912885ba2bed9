#!/usr/bin/env python3
"""Runs $PROGRAM on small mines with outlooks, and works out every printed cell afresh, in every wind.

The recommendation and each "Alone" are compared with an exact search.
"""
import sys

sys.dont_write_bytecode = True
from support.exact_search import check_is_best
from support.mines import changeable_site

plans = [check_is_best(changeable_site(seed)) for seed in range(60)]
assert None in plans and {} in plans and any(plans), "the mines no longer reach every outcome"
