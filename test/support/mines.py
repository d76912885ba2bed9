"""Made-up mines. Each function gives the same site for the same arguments."""
import itertools
import math
import random

from .rules import heard, level, roster, usual_shift


def odd_mine(seed):
    """Every number that can have a fraction has one, and a digger may need more trucks than it has."""
    rng = random.Random(seed)
    names = (f"M{n}" for n in itertools.count())
    places = [
        dict(name=f"place {n}", east=rng.uniform(-500, 500), north=rng.uniform(-500, 500),
             shielding=rng.randint(0, 90) / 10)
        for n in range(3)
    ]

    def modes(faces=None):
        return [
            dict(name=f"mode {n}", place=rng.choice(places)["name"],
                 sound_power=rng.randint(1030, 1150) / 10, tonnes_per_hour=rng.randint(0, 9) * 137,
                 **(dict(loads_at=rng.choice(faces)) if faces else {}))
            for n in range(rng.randint(1, 5))
        ]

    def digger():
        digging = modes()
        faces = [mode["place"] for mode in digging[:2]]
        trucks = [
            dict(names=list(itertools.islice(names, rng.randint(1, 3))), modes=modes(faces))
            for _ in range(rng.randint(0, 3))
        ]
        return dict(name=next(names), trucks_needed=rng.randint(1, 5), modes=digging, trucks=trucks)

    site = dict(
        weather=dict(wind_from=rng.uniform(0, 360), wind_speed=rng.uniform(0, 4), inversion=rng.random() < 0.5),
        places=places,
        diggers=[digger() for _ in range(rng.randint(0, 3))],
        others=[dict(name=next(names), must_run=rng.random() < 0.3, modes=modes()) for _ in range(rng.randint(1, 4))],
        homes=[],
    )
    usual, excess = usual_shift(site).values(), rng.uniform(-3, 16)
    for n in range(rng.randint(1, 9)):
        home = dict(name=f"H{n}", east=rng.uniform(-2000, 2000), north=rng.uniform(-2000, 2000))
        limit = level(site, usual, home) - excess + rng.uniform(-2, 2)
        site["homes"].append(dict(home, limit=max(round(limit, 1), 0)))
    return site


def odd_outlook(rng, name, widest):
    """Many cross north, and some are calm, so that their directions tie."""
    outlook = dict(
        name=name,
        wind_from=rng.choice([0, 360, rng.uniform(-10, 10) % 360, rng.uniform(0, 360), rng.randint(0, 360)]),
        wind_speed=rng.choice([0, rng.uniform(0, 4), rng.uniform(0, 4)]),
    )
    if rng.random() < 0.7:
        outlook["inversion"] = rng.random() < 0.5
    if rng.random() < 0.8:
        outlook["swing"] = widest if rng.random() < 0.1 else rng.randint(0, 23)
    return outlook


def changeable_mine(seed):
    """An odd mine with one to four outlooks."""
    rng, site = random.Random(seed), odd_mine(seed)
    widest = 180 if len(roster(site)) <= 6 else 25  # The exact search is slow in many winds.
    site["outlooks"] = [odd_outlook(rng, f"outlook {n}", widest) for n in range(rng.randint(1, 3))]
    if rng.random() < 0.2:
        site["outlooks"].append(dict(site["weather"], name="as forecast"))
    return site


def two_face_mine(seed, diggers, trucks_each, others, homes):
    """Each digger has two faces, and each machine has two speeds at each of two places.

    No two machines are alike, and the homes are all round the mine, which is the hard case.
    """
    rng = random.Random(seed)
    places = []

    def new_place():
        east, north, shielding = rng.randint(-1200, 1200), rng.randint(-1200, 1200), rng.randint(0, 8)
        places.append(dict(name=f"place {len(places)}", east=east, north=north, shielding=shielding))
        return places[-1]["name"]

    def modes(spots, tonnes):
        power, tonnes = rng.uniform(110, 115), tonnes * rng.uniform(0.8, 1.2)
        return [
            dict(spot, name=f"{speed} at {spot['place']}", sound_power=round(power - drop, 1),
                 tonnes_per_hour=round(tonnes * rate * (1 - 0.15 * rank)))
            for rank, spot in enumerate(spots)
            for speed, drop, rate in [("full", 0, 1), ("slow", 3.5, 0.7)]
        ]

    def digger(name):
        faces = [new_place(), new_place()]
        roads = [dict(place=new_place(), loads_at=face) for face in faces]
        trucks = [dict(names=[f"{name}-T{n}"], modes=modes(roads, 350)) for n in range(trucks_each)]
        digging = modes([dict(place=face) for face in faces], 330 * trucks_each)
        return dict(name=name, trucks_needed=2, modes=digging, trucks=trucks)

    def other(n):
        spots = [dict(place=new_place()), dict(place=new_place())]
        return dict(name=f"D{n}", must_run=n == 0, modes=modes(spots, 200))

    weather = dict(wind_from=270, wind_speed=3, inversion=True)
    site = dict(weather=weather, places=places, homes=[])
    site["diggers"] = [digger(f"EX{n}") for n in range(diggers)]
    site["others"] = [other(n) for n in range(others)]

    # Each limit is a few decibels below what the usual shift makes there.
    usual = usual_shift(site).values()
    for n in range(homes):
        angle, distance = rng.uniform(0, math.tau), rng.uniform(2000, 3500)
        home = dict(name=f"H{n}", east=distance * math.sin(angle), north=distance * math.cos(angle))
        site["homes"].append(dict(home, limit=round(level(site, usual, home) - rng.uniform(3, 7), 1)))
    return site


def one_digger_mine(rng, truck_count):
    """One digger needs all of its trucks, and each has three speeds on each of three roads.

    The caller gives the homes their limits.
    """
    roads = [
        dict(name=f"road {n}", east=rng.randint(-900, 900), north=rng.randint(-900, 900), shielding=rng.randint(0, 3))
        for n in range(3)
    ]

    def truck(name):
        power, tonnes = rng.uniform(111, 115), rng.randint(300, 400)
        return dict(names=[name], modes=[
            dict(name=f"{speed} on {road['name']}", place=road["name"], loads_at="face",
                 sound_power=round(power - drop, 1), tonnes_per_hour=round(tonnes * rate * (1 - 0.05 * rank)))
            for rank, road in enumerate(roads)
            for speed, drop, rate in [("full", 0, 1), ("steady", 2, 0.87), ("slow", 4, 0.74)]
        ])

    digging = dict(name="full", place="face", sound_power=113, tonnes_per_hour=400 * truck_count)
    trucks = [truck(f"T{n}") for n in range(truck_count)]
    angles = [rng.uniform(0, math.tau) for _ in range(8)]
    return dict(
        weather=dict(wind_from=270, wind_speed=3, inversion=False),
        homes=[dict(name=f"H{n}", east=2500 * math.sin(a), north=2500 * math.cos(a)) for n, a in enumerate(angles)],
        places=[dict(name="face", east=0, north=0, shielding=5), *roads],
        diggers=[dict(name="EX1", trucks_needed=truck_count, modes=[digging], trucks=trucks)],
        others=[],
    )


def many_road_mine(seed, diggers, trucks, roads, homes, outlooks):
    """Each truck has three speeds on each road, and each limit is 2 dB under the usual shift."""
    rng, places = random.Random(seed), []
    site = dict(weather=dict(wind_from=270, wind_speed=3, inversion=False),
                places=places, diggers=[], others=[], homes=[])

    def place():
        places.append(dict(name=f"p{len(places)}", east=rng.randint(-1200, 1200),
                           north=rng.randint(-1200, 1200), shielding=rng.randint(0, 4)))
        return places[-1]["name"]

    def modes(spots, tonnes):
        power, tonnes = rng.uniform(111, 115), tonnes * rng.uniform(0.85, 1.15)
        return [dict(spot, name=f"{spot['place']} speed {k}", sound_power=round(power - 2 * k, 1),
                     tonnes_per_hour=round(tonnes * (1 - 0.13 * k) * (1 - 0.02 * n)))
                for n, spot in enumerate(spots) for k in range(3)]

    for d in range(diggers):
        face = place()
        ways = [dict(place=place(), loads_at=face) for _ in range(roads)]
        site["diggers"].append(dict(
            name=f"EX{d}", trucks_needed=2, modes=modes([dict(place=face)], 340 * trucks),
            trucks=[dict(names=[f"T{d}-{n}"], modes=modes(ways, 350)) for n in range(trucks)]))

    usual = usual_shift(site)
    for n in range(homes):
        angle, far = rng.uniform(0, math.tau), rng.uniform(2000, 3500)
        home = dict(name=f"H{n}", east=round(far * math.sin(angle)), north=round(far * math.cos(angle)))
        site["homes"].append(dict(home, limit=round(heard(site, usual, home) - 2, 1)))

    site["outlooks"] = [dict(name=f"from {bearing}", wind_from=bearing, wind_speed=3, swing=20)
                        for bearing in (240, 300, 180)[:outlooks]]
    return site


def ordinary_mine(seed):
    """Its two diggers have too many ways to run their trucks for the program to try them all."""
    return many_road_mine(seed, diggers=2, trucks=14, roads=4, homes=20, outlooks=0)


# The tonnes that slow/shortfall.py's separate search finds for each ordinary mine, from seed 0.
SEARCHED = [
    8250, 8595, 8321, 8391, 8282, 8317, 8554, 8057, 8399, 8632,
    8469, 8386, 8391, 8615, 8160, 8382, 8376, 9003, 8582, 8873,
    7843, 8378, 8712, 7957, 8637, 8336, 9462, 8475, 8711, 8207,
    8405, 8866, 7986, 8648, 8361, 8644, 8561, 8358, 8469, 8413,
    8529, 8540, 8427, 8960, 8510, 8485, 8441, 7997, 8454, 8368,
    7976, 8516, 8495, 8965, 8459, 8486, 8625, 7916, 8019, 8464,
    8668, 8658, 8527, 8443, 8415, 8400, 8422, 8395, 8482, 8611,
    8590, 8379, 8470, 8130, 8437, 8167, 8395, 9463, 8576, 8592,
    8418, 8360, 8360, 8366, 8504, 8655, 7349, 8595, 8668, 8280,
    8267, 7920, 8464, 8800, 7832, 8286, 8530, 8450, 8375, 8825,
]
