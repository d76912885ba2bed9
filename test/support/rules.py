"""What the rules make of a plan, worked out from a site with the old module and none of the program.

A site is a site file's JSON. A plan maps each working machine's name to its mode.
"""
import math
import sys
from pathlib import Path

sys.path.insert(0, str(Path(__file__).resolve().parents[2] / "legacy"))
import mine_noise


def roster(site):
    """Each machine's modes, in the report's order."""
    modes = {}
    for digger in site["diggers"]:
        modes[digger["name"]] = digger["modes"]
        modes |= {name: trucks["modes"] for trucks in digger["trucks"] for name in trucks["names"]}
    return modes | {other["name"]: other["modes"] for other in site["others"]}


def usual_shift(site):
    return {name: modes[0] for name, modes in roster(site).items()}


def weathers(site):
    """For each weather's name, a copy of the site in which only that weather has to be met."""
    alone = {"forecast": dict(site, outlooks=[])}
    for outlook in site.get("outlooks", []):
        alone[outlook["name"]] = dict(site, weather=None, outlooks=[outlook])
    return alone


def winds(site):
    """A copy of the site for each direction of each weather, with that wind as its forecast."""
    found = [site["weather"]] if site["weather"] else []
    for outlook in site.get("outlooks", []):
        swing = outlook.get("swing", 0)
        turns = {side * size for side in (-1, 1) for size in [*range(0, swing, 5), swing]}
        found += [
            dict(wind_from=(outlook["wind_from"] + turn) % 360, wind_speed=outlook["wind_speed"],
                 inversion=outlook.get("inversion", False))
            for turn in turns
        ]
    return [dict(site, weather=wind, outlooks=[]) for wind in found]


def level(site, modes, home):
    places = {place["name"]: place for place in site["places"]}
    energy = 0
    for mode in modes:
        place = places[mode["place"]]
        energy += 10 ** (0.1 * mine_noise.predict(
            mode["sound_power"], place["shielding"], (place["east"], place["north"]),
            (home["east"], home["north"]), **site["weather"]))
    return 10 * math.log10(energy)


def heard(site, plan, home):
    """The highest level in any wind, rounded up to 0.1 dB, or minus infinity for silence."""
    if not plan:
        return -math.inf
    return math.ceil(round(10 * max(level(wind, plan.values(), home) for wind in winds(site)), 9)) / 10


def judge(site, plan):
    """Returns a plan's tonnes, and the rules that it breaks."""
    over = sum(heard(site, plan, home) > home["limit"] for home in site["homes"])
    tonnes, faults = 0, [f"over the limit at {over} home{'s' * (over > 1)}"] if over else []
    for digger in site["diggers"]:
        if digging := plan.get(digger["name"]):
            trucks = [plan[n] for trucks in digger["trucks"] for n in trucks["names"] if n in plan]
            hauls = [t["tonnes_per_hour"] for t in trucks if t["loads_at"] == digging["place"]]
            if len(hauls) < digger["trucks_needed"]:
                faults.append(f"{digger['name']} lacks trucks")
            else:
                tonnes += min(digging["tonnes_per_hour"], sum(hauls))
    for other in site["others"]:
        if other["name"] in plan:
            tonnes += plan[other["name"]]["tonnes_per_hour"]
        elif other["must_run"]:
            faults.append(f"{other['name']} must run")
    return tonnes, faults


def old_plan(site):
    usual = usual_shift(site)
    essential = {other["name"] for other in site["others"] if other["must_run"]}
    parks = mine_noise.loudest_first(
        [[round(level(site, [mode], home), 1) for home in site["homes"]] for mode in usual.values()],
        [home["limit"] for home in site["homes"]],
        [name in essential for name in usual],
    )
    return {name: mode for (name, mode), is_parked in zip(usual.items(), parks) if not is_parked}
