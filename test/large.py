#!/usr/bin/env python3
"""Runs the built program, $PROGRAM, on a large made-up mine, and checks its report afresh."""
import sys

sys.dont_write_bytecode = True
from support.mines import two_face_mine
from support.reports import checked_answer
from support.rules import judge, old_plan

site = two_face_mine(seed=1, diggers=12, trucks_each=10, others=30, homes=60)
old_tonnes, _ = judge(site, old_plan(site))
assert checked_answer(site).tonnes > old_tonnes
