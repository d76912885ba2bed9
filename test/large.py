#!/usr/bin/env python3
"""Runs the built program, $PROGRAM, on a large made-up mine, and checks the printed plan afresh."""
import json
import os
import re
import subprocess
import sys
from pathlib import Path

sys.dont_write_bytecode = True
from support.mines import make_site
from support.rules import level, modes_by_machine


def check(site, report):
    _, plans, machines, _ = [
        {row[0]: row[1:] for row in (re.split("  +", line.strip()) for line in section.splitlines())}
        for section in report.split("\n\n")
    ]
    working = {
        name: next(mode for mode in modes if mode["name"] == machines[name][2])
        for name, modes in modes_by_machine(site).items()
        if machines[name][2] != "parked"
    }
    for home in site["homes"]:
        assert level(site, working.values(), home) <= home["limit"], home

    assert all(other["name"] in working for other in site["others"] if other["must_run"])
    tonnes = sum(working[o["name"]]["tonnes_per_hour"] for o in site["others"] if o["name"] in working)
    for digger in site["diggers"]:
        if digging := working.get(digger["name"]):
            trucks = [working[n] for trucks in digger["trucks"] for n in trucks["names"] if n in working]
            hauls = [t["tonnes_per_hour"] for t in trucks if t["loads_at"] == digging["place"]]
            assert len(hauls) >= digger["trucks_needed"], digger["name"]
            tonnes += min(digging["tonnes_per_hour"], sum(hauls))

    assert plans["Recommended"][0] == f"{tonnes:,}"
    assert tonnes > int(plans["Old plan"][0].replace(",", ""))


site = make_site(seed=1, diggers=12, trucks_each=10, others=30, homes=60)
Path("site.json").write_text(json.dumps(site))
check(site, subprocess.check_output([os.environ["PROGRAM"], "site.json"], text=True))
