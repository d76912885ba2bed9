"""The old noise model: predicts each machine's sound at each home, and parks the loudest.

This is a stand-in for the mine's own module, and hasn't been calibrated against measurements.
Positions are (east, north) in metres, and levels are in dB(A).
"""
import math

AIR_ABSORPTION = 0.003  # dB for each metre
WIND_GAIN = 1.5  # dB for each m/s of wind that blows toward the home
MAX_WIND_GAIN = 5.0
INVERSION_GAIN = 3.0
WEATHER_RANGE = 1000.0  # The weather has its full effect from this many metres.


def predict(sound_power, shielding, source, home, wind_from, wind_speed, inversion):
    """Returns one machine's level at one home, to 0.1 dB."""
    east, north = home[0] - source[0], home[1] - source[1]
    distance = max(math.hypot(east, north), 1.0)
    spreading = 20 * math.log10(distance) + 8  # over a hemisphere

    tailwind = -wind_speed * math.cos(math.atan2(east, north) - math.radians(wind_from))
    weather = max(-MAX_WIND_GAIN, min(WIND_GAIN * tailwind, MAX_WIND_GAIN))
    if inversion:
        weather += INVERSION_GAIN
    weather *= min(distance / WEATHER_RANGE, 1.0)

    return round(sound_power - spreading - AIR_ABSORPTION * distance - shielding + weather, 1)


def loudest_first(levels, limits, essential):
    """Returns whether to park each machine. levels[machine][home] is its level as it usually works.

    It parks the loudest machine at the home that's furthest over its limit, until every limit is
    met or only essential machines are left. It doesn't know that diggers need trucks.
    """
    # Each machine's sound energy at each home, as a fraction of what the limit allows.
    energy = [[10 ** ((level - limit) / 10) for level, limit in zip(row, limits)] for row in levels]
    running = list(range(len(levels)))
    while True:
        totals = [math.fsum(energy[m][home] for m in running) for home in range(len(limits))]
        spare = [m for m in running if not essential[m]]
        if max(totals) <= 1 or not spare:
            return [m not in running for m in range(len(levels))]
        worst = totals.index(max(totals))
        running.remove(max(spare, key=lambda m: levels[m][worst]))
