#!/usr/bin/env python3
"""Checks that src/old_module.py hands every number to the old module, and back, unchanged.

A recorder stands in for the old module, so this doesn't depend on its acoustics.
"""
import random
import sys
from decimal import Decimal
from pathlib import Path
from types import SimpleNamespace
from unittest.mock import Mock, call

sys.dont_write_bytecode = True
sys.path.insert(0, str(Path(__file__).resolve().parent.parent / "src"))
recorder = sys.modules["mine_noise"] = Mock()
import old_module


def decibels(rng, low=0, high=200):
    return rng.randint(10 * low, 10 * high) / 10


def as_stet(value):
    """Stet's decibels reach the glue as Decimals, and the old module takes floats."""
    return [as_stet(item) for item in value] if isinstance(value, list) else Decimal(repr(value))


def check_predict(rng):
    power, shielding = decibels(rng), decibels(rng)
    source, *homes = [(rng.uniform(-1e8, 1e8), rng.uniform(-1e8, 1e8)) for _ in range(rng.randint(2, 80))]
    wind_from, wind_speed, inversion = rng.uniform(0, 360), rng.uniform(0, 100), rng.random() < 0.5
    levels = [decibels(rng, low=-1000) for _ in homes]
    recorder.predict = Mock(side_effect=levels)

    answer = old_module.predict(
        as_stet(power),
        SimpleNamespace(east=source[0], north=source[1], shielding=as_stet(shielding)),
        [SimpleNamespace(east=east, north=north) for east, north in homes],
        SimpleNamespace(wind_from=wind_from, wind_speed=wind_speed, inversion=inversion),
    )
    assert recorder.predict.mock_calls == [
        call(power, shielding, source, home, wind_from, wind_speed, inversion) for home in homes
    ]
    assert answer == as_stet(levels)


def check_loudest_first(rng):
    limits = [decibels(rng) for _ in range(rng.randint(1, 20))]
    levels = [[decibels(rng, low=-1000) for _ in limits] for _ in range(rng.randint(0, 40))]
    must_run, parks = ([rng.random() < 0.5 for _ in levels] for _ in range(2))
    recorder.loudest_first = Mock(return_value=list(parks))

    answer = old_module.loudest_first(as_stet(levels), as_stet(limits), list(must_run))
    assert recorder.loudest_first.mock_calls == [call(levels, limits, must_run)]
    assert answer == parks


def check_rounding():
    """The stand-in predicts to 0.1 dB, but the mine's own module may be finer."""
    recorder.predict = Mock(side_effect=[40.04, 40.1, 39.96, -3.06, 1e-9, 40])
    spot = SimpleNamespace(east=0.0, north=0.0, shielding=Decimal(0))
    calm = SimpleNamespace(wind_from=0.0, wind_speed=0.0, inversion=False)
    answer = old_module.predict(Decimal(100), spot, [spot] * 6, calm)
    assert answer == as_stet([40.1, 40.1, 40.0, -3.0, 0.1, 40.0]), answer


check_rounding()
for seed in range(200):
    check_predict(random.Random(seed))
    check_loudest_first(random.Random(seed))
