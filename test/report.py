#!/usr/bin/env python3
"""Runs the built program, $PROGRAM, on small odd mines, and works out every printed cell afresh.

The old module is called directly, so a number that's altered anywhere on its way there shows up.
"""
import itertools
import json
import math
import os
import random
import re
import subprocess
import sys
from pathlib import Path

sys.dont_write_bytecode = True
from large import level, mine_noise


def odd_site(seed):
    """Every number that can have a fraction has one, and a digger may need more trucks than it has."""
    rng = random.Random(seed)
    names = (f"M{n}" for n in itertools.count())
    places = [
        dict(name=f"place {n}", east=rng.uniform(-500, 500), north=rng.uniform(-500, 500),
             shielding=rng.randint(0, 90) / 10)
        for n in range(3)
    ]

    def modes(faces=None):
        return [
            dict(name=f"mode {n}", place=rng.choice(places)["name"],
                 sound_power=rng.randint(1030, 1150) / 10, tonnes_per_hour=rng.randint(0, 9) * 137,
                 **(dict(loads_at=rng.choice(faces)) if faces else {}))
            for n in range(rng.randint(1, 5))
        ]

    def digger():
        digging = modes()
        faces = [mode["place"] for mode in digging[:2]]
        trucks = [
            dict(names=list(itertools.islice(names, rng.randint(1, 3))), modes=modes(faces))
            for _ in range(rng.randint(0, 3))
        ]
        return dict(name=next(names), trucks_needed=rng.randint(1, 5), modes=digging, trucks=trucks)

    site = dict(
        weather=dict(wind_from=rng.uniform(0, 360), wind_speed=rng.uniform(0, 4), inversion=rng.random() < 0.5),
        places=places,
        diggers=[digger() for _ in range(rng.randint(0, 3))],
        others=[dict(name=next(names), must_run=rng.random() < 0.3, modes=modes()) for _ in range(rng.randint(1, 4))],
        homes=[],
    )
    usual, excess = [modes[0] for modes in roster(site).values()], rng.uniform(-3, 16)
    for n in range(rng.randint(1, 9)):
        home = dict(name=f"H{n}", east=rng.uniform(-2000, 2000), north=rng.uniform(-2000, 2000))
        limit = level(site, usual, home) - excess + rng.uniform(-2, 2)
        site["homes"].append(dict(home, limit=max(round(limit, 1), 0)))
    return site


def roster(site):
    """Each machine's modes, in the report's order."""
    modes = {}
    for digger in site["diggers"]:
        modes[digger["name"]] = digger["modes"]
        modes |= {name: trucks["modes"] for trucks in digger["trucks"] for name in trucks["names"]}
    return modes | {other["name"]: other["modes"] for other in site["others"]}


def weathers(site):
    """For each weather's name, a copy of the site in which only that weather has to be met."""
    alone = {"forecast": dict(site, outlooks=[])}
    for outlook in site.get("outlooks", []):
        alone[outlook["name"]] = dict(site, weather=None, outlooks=[outlook])
    return alone


def winds(site):
    """A copy of the site for each direction of each weather, with that wind as its forecast."""
    found = [site["weather"]] if site["weather"] else []
    for outlook in site.get("outlooks", []):
        swing = outlook.get("swing", 0)
        turns = {side * size for side in (-1, 1) for size in [*range(0, swing, 5), swing]}
        found += [
            dict(wind_from=(outlook["wind_from"] + turn) % 360, wind_speed=outlook["wind_speed"],
                 inversion=outlook.get("inversion", False))
            for turn in turns
        ]
    return [dict(site, weather=wind, outlooks=[]) for wind in found]


# A plan maps each working machine's name to its mode.
def heard(site, plan, home):
    """The highest level in any wind, rounded up to 0.1 dB, or minus infinity for silence."""
    if not plan:
        return -math.inf
    return math.ceil(round(10 * max(level(wind, plan.values(), home) for wind in winds(site)), 9)) / 10


def judge(site, plan):
    """Returns a plan's tonnes, and the rules that it breaks."""
    over = sum(heard(site, plan, home) > home["limit"] for home in site["homes"])
    tonnes, faults = 0, [f"over the limit at {over} home{'s' * (over > 1)}"] if over else []
    for digger in site["diggers"]:
        if digging := plan.get(digger["name"]):
            trucks = [plan[n] for trucks in digger["trucks"] for n in trucks["names"] if n in plan]
            hauls = [t["tonnes_per_hour"] for t in trucks if t["loads_at"] == digging["place"]]
            if len(hauls) < digger["trucks_needed"]:
                faults.append(f"{digger['name']} lacks trucks")
            else:
                tonnes += min(digging["tonnes_per_hour"], sum(hauls))
    for other in site["others"]:
        if other["name"] in plan:
            tonnes += plan[other["name"]]["tonnes_per_hour"]
        elif other["must_run"]:
            faults.append(f"{other['name']} must run")
    return tonnes, faults


def old_plan(site, usual):
    essential = {other["name"] for other in site["others"] if other["must_run"]}
    parks = mine_noise.loudest_first(
        [[round(level(site, [mode], home), 1) for home in site["homes"]] for mode in usual.values()],
        [home["limit"] for home in site["homes"]],
        [name in essential for name in usual],
    )
    return {name: mode for (name, mode), is_parked in zip(usual.items(), parks) if not is_parked}


def production_rows(site, plans):
    yield ["Plan", "Tonnes/h", "Kept", "Rules"]
    usual_tonnes, _ = judge(site, plans["Usual shift"])
    for title, plan in plans.items():
        tonnes, faults = judge(site, plan)
        kept = f"{100 * tonnes // usual_tonnes}%" if usual_tonnes else "-"
        yield [title, f"{tonnes:,}", kept, "BROKEN: " + "; ".join(faults) if faults else "all met"]


def machine_rows(site, plans):
    yield ["Machine", *plans]
    for name in roster(site):
        yield [name] + [plan[name]["name"] if name in plan else "parked" for plan in plans.values()]


def home_rows(site, plans):
    last = list(plans.values())[-1]
    margins = [(round(home["limit"] - heard(site, last, home), 1), home) for home in site["homes"]]
    margins.sort(key=lambda pair: pair[0])
    shown = [(margin, home) for rank, (margin, home) in enumerate(margins) if rank < 5 or margin < 0]
    yield [f"Homes closest to their limits ({len(shown)} of {len(margins)}), in dB(A)"]
    has_outlooks = bool(site.get("outlooks"))
    yield ["Home", "Limit", *plans, "Margin"] + ["Worst in"] * has_outlooks
    for margin, home in shown:
        levels = [heard(site, plan, home) for plan in plans.values()]
        cells = ["silent" if db == -math.inf else f"{'over ' * (db > home['limit'])}{db:.1f}" for db in levels]
        worst, _ = max(weathers(site).items(), key=lambda pair: heard(pair[1], last, home))
        ending = [f"{margin:.1f}", worst] if last else ["-", "-"]
        yield [home["name"], f"{home['limit']:.1f}", *cells, *ending[:1 + has_outlooks]]


def weather_rows(site, plans, alone_cells):
    yield ["Least margin in each weather, in dB(A), and tonnes/h if planned for alone"]
    yield ["Weather", *plans, "Closest home", "Alone"]
    for (name, alone), cell in zip(weathers(site).items(), alone_cells, strict=True):
        cells = []
        for plan in plans.values():
            margins = {home["name"]: round(home["limit"] - heard(alone, plan, home), 1) for home in site["homes"]}
            closest = min(margins, key=margins.get) if plan else "-"
            cells.append(f"{margins[closest]:.1f}" if plan else "-")
            tonnes, faults = judge(alone, plan)
            assert faults or tonnes <= tonnes_in(cell), f"{name} alone gives {cell}, but a plan has {tonnes}"
        yield [name, *cells, closest, cell]


def tonnes_in(alone_cell):
    """Returns -1 if it has no plan."""
    if alone_cell in ("no plan", "none found"):
        return -1
    return int(alone_cell.removeprefix("at least ").replace(",", ""))


def run_and_check(site):
    """Returns the report's first line, and the recommended plan, or None if there's none."""
    return run_with_outlooks(site)[:2]


def run_with_outlooks(site, timeout=None):
    """Also returns the cells under "Alone", which are only checked against the plans in the report."""
    Path("site.json").write_text(json.dumps(site))
    run = subprocess.run([os.environ["PROGRAM"], "site.json"], stdout=subprocess.PIPE, text=True, timeout=timeout)
    headline, *sections = run.stdout.split("\n\n")
    tables = [[re.split("  +", line.strip()) for line in section.splitlines()] for section in sections]

    modes = roster(site)
    usual = {name: choices[0] for name, choices in modes.items()}
    plans = {"Usual shift": usual, "Old plan": old_plan(site, usual)}
    valid_tonnes = [tonnes for tonnes, faults in (judge(site, plan) for plan in plans.values()) if not faults]
    if headline.startswith("The recommended plan meets every limit"):
        plans["Recommended"] = {
            name: next(mode for mode in modes[name] if mode["name"] == chosen)
            for name, _, _, chosen in tables[1][1:]
            if chosen != "parked"
        }
        tonnes, faults = judge(site, plans["Recommended"])
        assert run.returncode == 0 and not faults and tonnes >= max(valid_tonnes, default=0), run.stdout
    else:
        assert run.returncode == 1 and not valid_tonnes, run.stdout

    expected = [list(rows(site, plans)) for rows in (production_rows, machine_rows, home_rows)]
    alone_cells = []
    if site.get("outlooks"):
        alone_cells = [row[-1] for row in tables[3][2:]]
        expected.append(list(weather_rows(site, plans, alone_cells)))
    assert tables == expected, f"{run.stdout}\nexpected {expected}"
    return headline, plans.get("Recommended"), alone_cells


if __name__ == "__main__":
    plans = [run_and_check(odd_site(seed))[1] for seed in range(100)]
    assert None in plans and {} in plans and any(plans), "the mines no longer reach every outcome"
