"""Finds the most that a mine can produce, by a plain depth-first search with no prices and no beam.

It shares nothing with the program but the old module. test/best.py checks it on small mines.
"""
import bisect
import itertools
import math
import operator

from .reports import tonnes_in
from .rules import level, weathers, winds


def lineups_by_crew(site):
    """Every way to run each digger with its trucks, and each other machine, as (tonnes, energies).

    The energies are fractions of each home's limit, in each wind.
    """
    def energies(mode):
        return [10 ** (round(level(wind, [mode], home) - home["limit"], 1) / 10) for wind, home in hearings]

    hearings = list(itertools.product(winds(site), site["homes"]))
    parked = (0, [0.0] * len(hearings))
    for digger in site["diggers"]:
        lineups = [parked]
        for digging in digger["modes"]:
            noise = energies(digging)
            choices = [
                [None] + [(m["tonnes_per_hour"], energies(m)) for m in trucks["modes"] if m["loads_at"] == digging["place"]]
                for trucks in digger["trucks"]
                for _ in trucks["names"]
            ]
            for chosen in itertools.product(*choices):
                working = [truck for truck in chosen if truck]
                if len(working) >= digger["trucks_needed"]:
                    hauls, sounds = zip(*working)
                    tonnes = min(digging["tonnes_per_hour"], sum(hauls))
                    lineups.append((tonnes, [sum(at_home) for at_home in zip(noise, *sounds)]))
        yield lineups
    for other in site["others"]:
        running = [(mode["tonnes_per_hour"], energies(mode)) for mode in other["modes"]]
        yield running if other["must_run"] else running + [parked]


def unbeaten(lineups):
    kept = []
    for tonnes, energies in sorted(lineups, key=lambda lineup: (-lineup[0], lineup[1])):
        if max(energies) <= 1 and not any(all(map(operator.le, other, energies)) for _, other in kept):
            kept.append((tonnes, energies))
    return kept


def bounds_for(crews, home):
    """For each tail of the crews, the tonnes that each amount of energy allows if only this home counts."""
    bounds = [((0.0,), (0,))]
    for crew in reversed(crews):
        energies, tonnes = [-math.inf], [-math.inf]
        later = [pair for pair in zip(*bounds[0]) if pair[1] >= 0]
        for energy, total in sorted((e + added[home], t + more) for e, t in later for more, added in crew):
            if total > tonnes[-1] and energy <= 1.000001:
                energies.append(energy)
                tonnes.append(total)
        bounds.insert(0, (energies, tonnes))
    return bounds


def most_tonnes(site, known=-1):
    """Returns `known` if no valid plan produces more than that."""
    crews = [unbeaten(lineups) for lineups in lineups_by_crew(site)]
    limit_count = len(winds(site)) * len(site["homes"])
    bounds = list(zip(*(bounds_for(crews, home) for home in range(limit_count))))

    def visit(at, tonnes, room, best):
        for left, (energies, most) in zip(room, bounds[at]):
            if left < 0 or tonnes + most[bisect.bisect(energies, left + 1e-9) - 1] <= best:
                return best
        if at == len(crews):
            return tonnes
        for more, energies in crews[at]:
            best = visit(at + 1, tonnes + more, list(map(operator.sub, room, energies)), best)
        return best

    return visit(0, 0, [1.0] * limit_count, known)


def is_most(site, tonnes):
    """Starting one tonne lower shows that this search can find the program's plan too."""
    return most_tonnes(site, known=max(tonnes - 1, -1)) == tonnes


def check_is_best(site, answer):
    """Fails unless the recommendation and each "Alone" are called the best, and are."""
    printed = answer.headline + str(answer.alone_cells)
    assert not any(hedge in printed for hedge in ["may exist", "at least", "none found"]), site
    assert is_most(site, answer.tonnes), site
    for alone, cell in zip(weathers(site).values(), answer.alone_cells):
        assert is_most(alone, tonnes_in(cell)), site
