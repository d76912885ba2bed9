#!/usr/bin/env python3
"""Runs $PROGRAM on 160 machines, 60 homes and three outlooks, which should take a minute at most."""
import sys

sys.dont_write_bytecode = True
from support.mines import two_face_mine
from support.program import PROMISED_SECONDS
from support.reports import checked_answer, tonnes_in

site = two_face_mine(seed=1, diggers=12, trucks_each=10, others=28, homes=60)
site["outlooks"] = [
    dict(name=f"from {bearing}", wind_from=bearing, wind_speed=3, inversion=bearing < 300, swing=20)
    for bearing in (240, 300, 180)
]
answer = checked_answer(site, timeout=PROMISED_SECONDS)

# The search stops early here, so this holds it near the least that any one weather allows.
assert answer.tonnes >= 0.9 * min(map(tonnes_in, answer.alone_cells))
