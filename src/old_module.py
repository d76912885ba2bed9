"""The Python side of old_module.stet. It only converts values for the old module."""
from decimal import ROUND_CEILING, Decimal
from functools import lru_cache

import mine_noise


def predict(sound_power, place, homes, weather):
    power, shielding, source = float(sound_power), float(place.shielding), (place.east, place.north)
    wind = (weather.wind_from, weather.wind_speed, weather.inversion)
    return [
        rounded_up(mine_noise.predict(power, shielding, source, (home.east, home.north), *wind))
        for home in homes
    ]


@lru_cache(maxsize=4096, typed=True)  # A large mine has millions of levels, but few different ones.
def rounded_up(level):
    """A level finer than 0.1 dB is rounded up, so that rounding can't hide a breach."""
    return Decimal(str(level)).quantize(Decimal("0.1"), ROUND_CEILING)


def loudest_first(levels, limits, must_run):
    return mine_noise.loudest_first(
        [[float(level) for level in row] for row in levels],
        [float(limit) for limit in limits],
        must_run,
    )
