"""Runs $PROGRAM on a site, and works out every cell of its report afresh."""
import json
import math
import os
import re
import subprocess
from pathlib import Path

from .rules import heard, judge, old_plan, roster, weathers


def production_rows(site, plans):
    yield ["Plan", "Tonnes/h", "Kept", "Rules"]
    usual_tonnes, _ = judge(site, plans["Usual shift"])
    for title, plan in plans.items():
        tonnes, faults = judge(site, plan)
        kept = f"{100 * tonnes // usual_tonnes}%" if usual_tonnes else "-"
        yield [title, f"{tonnes:,}", kept, "BROKEN: " + "; ".join(faults) if faults else "all met"]


def machine_rows(site, plans):
    yield ["Machine", *plans]
    for name in roster(site):
        yield [name] + [plan[name]["name"] if name in plan else "parked" for plan in plans.values()]


def home_rows(site, plans):
    last = list(plans.values())[-1]
    margins = [(round(home["limit"] - heard(site, last, home), 1), home) for home in site["homes"]]
    margins.sort(key=lambda pair: pair[0])
    shown = [(margin, home) for rank, (margin, home) in enumerate(margins) if rank < 5 or margin < 0]
    yield [f"Homes closest to their limits ({len(shown)} of {len(margins)}), in dB(A)"]
    has_outlooks = bool(site.get("outlooks"))
    yield ["Home", "Limit", *plans, "Margin"] + ["Worst in"] * has_outlooks
    for margin, home in shown:
        levels = [heard(site, plan, home) for plan in plans.values()]
        cells = ["silent" if db == -math.inf else f"{'over ' * (db > home['limit'])}{db:.1f}" for db in levels]
        worst, _ = max(weathers(site).items(), key=lambda pair: heard(pair[1], last, home))
        ending = [f"{margin:.1f}", worst] if last else ["-", "-"]
        yield [home["name"], f"{home['limit']:.1f}", *cells, *ending[:1 + has_outlooks]]


def weather_rows(site, plans, alone_cells):
    yield ["Least margin in each weather, in dB(A), and tonnes/h if planned for alone"]
    yield ["Weather", *plans, "Closest home", "Alone"]
    for (name, alone), cell in zip(weathers(site).items(), alone_cells, strict=True):
        cells = []
        for plan in plans.values():
            margins = {home["name"]: round(home["limit"] - heard(alone, plan, home), 1) for home in site["homes"]}
            closest = min(margins, key=margins.get) if plan else "-"
            cells.append(f"{margins[closest]:.1f}" if plan else "-")
            tonnes, faults = judge(alone, plan)
            assert faults or tonnes <= tonnes_in(cell), f"{name} alone gives {cell}, but a plan has {tonnes}"
        yield [name, *cells, closest, cell]


def tonnes_in(alone_cell):
    """Returns -1 if it has no plan."""
    if alone_cell in ("no plan", "none found"):
        return -1
    return int(alone_cell.removeprefix("at least ").replace(",", ""))


def run_and_check(site):
    """Returns the report's first line, and the recommended plan, or None if there's none."""
    return run_with_outlooks(site)[:2]


def run_with_outlooks(site, timeout=None):
    """Also returns the cells under "Alone", which are only checked against the plans in the report."""
    Path("site.json").write_text(json.dumps(site))
    run = subprocess.run([os.environ["PROGRAM"], "site.json"], stdout=subprocess.PIPE, text=True, timeout=timeout)
    headline, *sections = run.stdout.split("\n\n")
    tables = [[re.split("  +", line.strip()) for line in section.splitlines()] for section in sections]

    modes = roster(site)
    usual = {name: choices[0] for name, choices in modes.items()}
    plans = {"Usual shift": usual, "Old plan": old_plan(site, usual)}
    valid_tonnes = [tonnes for tonnes, faults in (judge(site, plan) for plan in plans.values()) if not faults]
    if headline.startswith("The recommended plan meets every limit"):
        plans["Recommended"] = {
            name: next(mode for mode in modes[name] if mode["name"] == chosen)
            for name, _, _, chosen in tables[1][1:]
            if chosen != "parked"
        }
        tonnes, faults = judge(site, plans["Recommended"])
        assert run.returncode == 0 and not faults and tonnes >= max(valid_tonnes, default=0), run.stdout
    else:
        assert run.returncode == 1 and not valid_tonnes, run.stdout

    expected = [list(rows(site, plans)) for rows in (production_rows, machine_rows, home_rows)]
    alone_cells = []
    if site.get("outlooks"):
        alone_cells = [row[-1] for row in tables[3][2:]]
        expected.append(list(weather_rows(site, plans, alone_cells)))
    assert tables == expected, f"{run.stdout}\nexpected {expected}"
    return headline, plans.get("Recommended"), alone_cells


def recommended_tonnes(site):
    """Returns -1 if there's no recommendation."""
    _, plan = run_and_check(site)
    return -1 if plan is None else judge(site, plan)[0]
