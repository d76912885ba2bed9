#!/usr/bin/env python3
"""Runs $PROGRAM on 160 machines with many modes, 60 homes and three outlooks, for a minute at most."""
import sys

sys.dont_write_bytecode = True
from support.mines import many_road_mine
from support.program import PROMISED_SECONDS
from support.reports import checked_answer

for roads, least in [(6, 27_068), (4, 26_314)]:
    site = many_road_mine(seed=1, diggers=16, trucks=9, roads=roads, homes=60, outlooks=3)
    tonnes = checked_answer(site, timeout=PROMISED_SECONDS).tonnes
    assert tonnes >= least, f"{roads} roads: {tonnes} t/h"
