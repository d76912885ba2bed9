"""Runs $PROGRAM on a site, and works out every cell of its report afresh."""
import math
from typing import NamedTuple

from . import program
from .rules import heard, judge, old_plan, roster, usual_shift, weathers


class Answer(NamedTuple):
    headline: str
    plan: dict | None  # the recommended one, or None if there's none
    tonnes: int  # what it produces, or -1 if there's none
    alone_cells: list  # These are only checked against the plans in the report.


def checked_answer(site, timeout=None):
    """Runs the program, and fails unless the whole report is right for the plan that it recommends."""
    exit_code, report = program.run(site, timeout=timeout)
    [headline], *sections = program.sections(report)
    tables = [program.cells(lines) for lines in sections]

    plans = {"Usual shift": usual_shift(site), "Old plan": old_plan(site)}
    valid_tonnes = [tonnes for tonnes, faults in (judge(site, plan) for plan in plans.values()) if not faults]
    if headline.startswith("The recommended plan meets every limit"):
        plans["Recommended"] = recommended_plan(site, machine_table=tables[1])
        tonnes, faults = judge(site, plans["Recommended"])
        assert exit_code == 0 and not faults and tonnes >= max(valid_tonnes, default=0), report
    else:
        tonnes = -1
        assert exit_code == 1 and not valid_tonnes, report

    expected = [list(rows(site, plans)) for rows in (production_rows, machine_rows, home_rows)]
    alone_cells = []
    if site.get("outlooks"):
        alone_cells = [row[-1] for row in tables[3][2:]]
        expected.append(list(weather_rows(site, plans, alone_cells)))
    assert tables == expected, f"{report}\nexpected {expected}"
    return Answer(headline, plans.get("Recommended"), tonnes, alone_cells)


def recommended_plan(site, machine_table):
    modes = roster(site)
    return {
        name.strip(): next(mode for mode in modes[name.strip()] if mode["name"] == chosen)
        for name, _, _, chosen in machine_table[1:]
        if chosen != "parked"
    }


def production_rows(site, plans):
    yield ["Plan", "Tonnes/h", "Kept", "Rules"]
    usual_tonnes, _ = judge(site, plans["Usual shift"])
    for title, plan in plans.items():
        tonnes, faults = judge(site, plan)
        kept = f"{100 * tonnes // usual_tonnes}%" if usual_tonnes else "-"
        yield [title, f"{tonnes:,}", kept, "BROKEN: " + "; ".join(faults) if faults else "all met"]


def machine_rows(site, plans):
    yield ["Machine", *plans]
    for name in roster(site):
        modes = [plan[name]["name"] if name in plan else "parked" for plan in plans.values()]
        yield [name_cell(site, name), *modes]


def name_cell(site, name):
    is_truck = all(machine["name"] != name for machine in site["diggers"] + site["others"])
    return "  " * is_truck + name


def home_rows(site, plans):
    last = list(plans.values())[-1]
    margins = [(round(home["limit"] - heard(site, last, home), 1), home) for home in site["homes"]]
    margins.sort(key=lambda pair: pair[0])
    shown = [(margin, home) for rank, (margin, home) in enumerate(margins) if rank < 5 or margin < 0]
    yield [f"Homes closest to their limits ({len(shown)} of {len(margins)}), in dB(A)"]
    has_outlooks = bool(site.get("outlooks"))
    yield ["Home", "Limit", *plans, "Margin"] + ["Worst in"] * has_outlooks
    for margin, home in shown:
        levels = [heard(site, plan, home) for plan in plans.values()]
        cells = ["silent" if db == -math.inf else f"{'over ' * (db > home['limit'])}{db:.1f}" for db in levels]
        worst, _ = max(weathers(site).items(), key=lambda pair: heard(pair[1], last, home))
        ending = [f"{margin:.1f}", worst] if last else ["-", "-"]
        yield [home["name"], f"{home['limit']:.1f}", *cells, *ending[:1 + has_outlooks]]


def weather_rows(site, plans, alone_cells):
    yield ["Least margin in each weather, in dB(A), and tonnes/h if planned for alone"]
    yield ["Weather", *plans, "Closest home", "Alone"]
    for (name, alone), cell in zip(weathers(site).items(), alone_cells, strict=True):
        cells = []
        for plan in plans.values():
            margins = {home["name"]: round(home["limit"] - heard(alone, plan, home), 1) for home in site["homes"]}
            closest = min(margins, key=margins.get) if plan else "-"
            cells.append(f"{margins[closest]:.1f}" if plan else "-")
            tonnes, faults = judge(alone, plan)
            assert faults or tonnes <= tonnes_in(cell), f"{name} alone gives {cell}, but a plan has {tonnes}"
        yield [name, *cells, closest, cell]


def tonnes_in(alone_cell):
    """Returns -1 if it has no plan."""
    if alone_cell in ("no plan", "none found"):
        return -1
    return int(alone_cell.removeprefix("at least ").replace(",", ""))
