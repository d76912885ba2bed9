"""The Python side of old_module.stet. It only converts values for the old module."""
from decimal import ROUND_CEILING, Decimal

import mine_noise


def predict(sound_power, place, homes, weather):
    levels = (
        mine_noise.predict(
            float(sound_power),
            float(place.shielding),
            (place.east, place.north),
            (home.east, home.north),
            weather.wind_from,
            weather.wind_speed,
            weather.inversion,
        )
        for home in homes
    )
    # A level finer than 0.1 dB is rounded up, so that rounding can't hide a breach.
    return [Decimal(str(level)).quantize(Decimal("0.1"), ROUND_CEILING) for level in levels]


def loudest_first(levels, limits, must_run):
    return mine_noise.loudest_first(
        [[float(level) for level in row] for row in levels],
        [float(limit) for limit in limits],
        must_run,
    )
