#!/usr/bin/env python3
"""Checks "no valid plan produces more" on mines of the sizes for which $PROGRAM prints it.

They have far too many plans to try, so a plain depth-first search finds the most that each can
produce. It has no prices and no beam, and is itself checked by trying every plan of small mines.
"""
import bisect
import itertools
import math
import operator
import sys

sys.dont_write_bytecode = True
from large import level, make_site
from report import judge, odd_site, roster, run_and_check, winds


def lineups_by_crew(site):
    """Every way to run each digger with its trucks, and each other machine, as (tonnes, energies).

    The energies are fractions of each home's limit, in each wind.
    """
    def energies(mode):
        return [10 ** (round(level(wind, [mode], home) - home["limit"], 1) / 10) for wind, home in hearings]

    hearings = list(itertools.product(winds(site), site["homes"]))
    parked = (0, [0.0] * len(hearings))
    for digger in site["diggers"]:
        lineups = [parked]
        for digging in digger["modes"]:
            noise = energies(digging)
            choices = [
                [None] + [(m["tonnes_per_hour"], energies(m)) for m in trucks["modes"] if m["loads_at"] == digging["place"]]
                for trucks in digger["trucks"]
                for _ in trucks["names"]
            ]
            for chosen in itertools.product(*choices):
                working = [truck for truck in chosen if truck]
                if len(working) >= digger["trucks_needed"]:
                    hauls, sounds = zip(*working)
                    tonnes = min(digging["tonnes_per_hour"], sum(hauls))
                    lineups.append((tonnes, [sum(at_home) for at_home in zip(noise, *sounds)]))
        yield lineups
    for other in site["others"]:
        running = [(mode["tonnes_per_hour"], energies(mode)) for mode in other["modes"]]
        yield running if other["must_run"] else running + [parked]


def unbeaten(lineups):
    kept = []
    for tonnes, energies in sorted(lineups, key=lambda lineup: (-lineup[0], lineup[1])):
        if max(energies) <= 1 and not any(all(map(operator.le, other, energies)) for _, other in kept):
            kept.append((tonnes, energies))
    return kept


def bounds_for(crews, home):
    """For each tail of the crews, the tonnes that each amount of energy allows if only this home counts."""
    bounds = [((0.0,), (0,))]
    for crew in reversed(crews):
        energies, tonnes = [-math.inf], [-math.inf]
        later = [pair for pair in zip(*bounds[0]) if pair[1] >= 0]
        for energy, total in sorted((e + added[home], t + more) for e, t in later for more, added in crew):
            if total > tonnes[-1] and energy <= 1.000001:
                energies.append(energy)
                tonnes.append(total)
        bounds.insert(0, (energies, tonnes))
    return bounds


def most_tonnes(site, known=-1):
    """Returns `known` if no valid plan produces more than that."""
    crews = [unbeaten(lineups) for lineups in lineups_by_crew(site)]
    limit_count = len(winds(site)) * len(site["homes"])
    bounds = list(zip(*(bounds_for(crews, home) for home in range(limit_count))))

    def visit(at, tonnes, room, best):
        for left, (energies, most) in zip(room, bounds[at]):
            if left < 0 or tonnes + most[bisect.bisect(energies, left + 1e-9) - 1] <= best:
                return best
        if at == len(crews):
            return tonnes
        for more, energies in crews[at]:
            best = visit(at + 1, tonnes + more, list(map(operator.sub, room, energies)), best)
        return best

    return visit(0, 0, [1.0] * limit_count, known)


def check_the_reference():
    sites = [site for site in map(odd_site, range(400)) if len(roster(site)) <= 6]
    for site in sites:
        modes = roster(site)
        every_plan = itertools.product(*([None] + choices for choices in modes.values()))
        judged = (judge(site, {name: mode for name, mode in zip(modes, plan) if mode}) for plan in every_plan)
        assert most_tonnes(site) == max((tonnes for tonnes, faults in judged if not faults), default=-1)
    assert len(sites) >= 100


def is_called_best(site):
    """Returns whether the program says that nothing is better, and if so checks that."""
    headline, plan = run_and_check(site)
    if "may exist" in headline:
        return False
    tonnes = -1 if plan is None else judge(site, plan)[0]

    # Starting one tonne lower shows that the reference can find the program's plan too.
    assert most_tonnes(site, known=max(tonnes - 1, -1)) == tonnes
    return True


if __name__ == "__main__":
    check_the_reference()
    assert all(is_called_best(odd_site(seed)) for seed in range(40))

    # These have 14, 20, 27 and 36 machines. README.md gives how often the search stops early.
    shapes = [(2, 4, 4, 10), (3, 4, 5, 12), (3, 6, 6, 20), (4, 6, 8, 20)]
    stopped_early = [sum(not is_called_best(make_site(seed, *shape)) for seed in range(20)) for shape in shapes]
    assert stopped_early == [0, 0, 0, 4], stopped_early
