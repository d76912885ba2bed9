# Quieter Night at the Mine
When the wind turns toward town, a mine has to make its night shift quieter. This command chooses
which machines to slow, move or park, so that the noise limit is met at every home and as much
production as possible is kept.

The mine's old Python module still predicts how loud each machine is at each home. That module's own
plan is to park the loudest machines first, which can leave a digger with no trucks. The command
prints that plan beside the one that it recommends, so that you can compare them.

**legacy/mine_noise.py is an uncalibrated stand-in for the mine's own module.** Before you rely on a
plan, replace it, and adjust the calls to it in src/old_module.py, test/support/rules.py and
test/glue.py.

## Planning a night
You describe the night in a *site file*, which is JSON. It gives the weather, the homes and their
limits, the places where machines can work, and the machines. Each machine has a list of *modes*,
which are the ways that it can work, such as at full speed or down in the pit. Its first mode is its
usual one, and parking needs no mode.

This is [examples/one_digger.json](examples/one_digger.json), which has one home, and one digger with
two trucks.

    {
      "weather": {"wind_from": 270, "wind_speed": 2},
      "homes": [{"name": "Hillview", "east": 1700, "north": 200, "limit": 40}],
      "places": [
        {"name": "bench", "east": 300, "north": 0},
        {"name": "pit floor", "east": -100, "north": 0, "shielding": 7}
      ],
      "diggers": [{
        "name": "EX1",
        "trucks_needed": 2,
        "modes": [
          {"name": "high", "place": "bench", "sound_power": 112, "tonnes_per_hour": 1000},
          {"name": "deep", "place": "pit floor", "sound_power": 112, "tonnes_per_hour": 700}
        ],
        "trucks": [{
          "names": ["T1", "T2"],
          "modes": [
            {"name": "high", "place": "bench", "sound_power": 111, "tonnes_per_hour": 500},
            {"name": "deep", "place": "pit floor", "sound_power": 111, "tonnes_per_hour": 350}
          ]
        }]
      }]
    }

To build the command, you need Stet, Python 3.11 or later and a C compiler. Run these from the
project's top folder. If you copy the command elsewhere, copy the whole of out/.

    stet release -o out/quieter-night
    out/quieter-night examples/one_digger.json

It prints this report.

    The recommended plan meets every limit, and no valid plan produces more.

    Plan         Tonnes/h  Kept  Rules
    Usual shift     1,000  100%  BROKEN: over the limit at 1 home
    Old plan            0    0%  all met
    Recommended       700   70%  all met

    Machine  Usual shift  Old plan  Recommended
    EX1      high         parked    deep
      T1     high         parked    deep
      T2     high         high      deep

    Homes closest to their limits (1 of 1), in dB(A)
    Home      Limit  Usual shift  Old plan  Recommended  Margin
    Hillview   40.0    over 43.9      38.7         33.6     6.4

The usual shift is too loud at Hillview. The old plan meets the limit by parking the digger, so it
produces nothing. The recommendation moves all three machines to the pit floor, and keeps 70% of the
usual production.
[examples/westerly.json](examples/westerly.json) is a larger mine to start your own file from
([its report](test/westerly.out)).

The command exits with 0 if it recommends a plan, and with 1 if it found none. It exits with 2 for bad
input or a Python module that can't be imported, with 3 if the module fails after that, and with 4 if
the report can't be written.

## The site file
Positions are in metres, and sound is in dB(A). A field marked ? is optional.

| Part | Fields |
|-|-|
| `weather` | `wind_from` (degrees clockwise from north), `wind_speed` (m/s), `inversion`? |
| `outlooks`? | `name`, the fields of `weather`, `swing`? (0 to 180 whole degrees either way) |
| `homes` | `name`, `east`, `north`, `limit` |
| `places` | `name`, `east`, `north`, `shielding`? (what a pit wall or a bund takes off) |
| `diggers`? | `name`, `trucks_needed`, `modes`, and `trucks`, which are groups with `names` and `modes` |
| `others`? | `name`, `modes`, `must_run`? (for a machine that can't be parked, such as a pump) |
| a mode | `name`, `place`, `sound_power`, `tonnes_per_hour`, and for a truck `loads_at`? |

Each digger has its own trucks, and they never work for another. A truck is heard from its `place`,
and serves its digger only while that digs at `loads_at`, which is `place` unless it's given. A digger
can only work if at least `trucks_needed` serve it, and it produces the lesser of what it digs and what
they haul. [NOTES.md](NOTES.md) has the finer rules, such as how ties are broken.

## Planning around machines that are down
Leave a machine that's in the workshop in the site file, and name it with `--down NAME`, once for
each machine, before or after the file. Case and spaces at either end don't matter.

    out/quieter-night examples/westerly.json --down dozer --down T2

The report's second line then lists them, whether or not it recommends a plan. It begins like this.

    The recommended plan meets every limit, and no valid plan produces more.
    Down tonight: T2, Dozer

    Plan         Tonnes/h  Kept  Rules
    Usual shift     3,250  100%  BROKEN: over the limit at 5 homes
    Old plan          700   21%  all met
    Recommended     1,750   53%  all met

A machine that's down keeps its row, and is parked in every plan. A digger's trucks are parked with
it, but are only listed if they were named too. The rest of the report is what you'd get by cutting
those machines out of the file, so "Kept" is a share of tonight's usual shift.

A name that belongs to no machine is bad input. **So is a machine that has `must_run`,** since no
valid plan parks it, and the message names it. If the mine can work without it tonight, take its
`must_run` out of the file.

## Planning for other weathers
A forecast isn't exact, so a site may list other weathers as `outlooks`. A plan then has to meet every
limit in the site's own `weather`, which is named "forecast", and in each outlook.

    out/quieter-night examples/changeable.json

An outlook covers its own direction, every 5 degrees either side of it within its `swing`, and both
ends. So 355 with a swing of 12 covers 343, 345, 350, 355, 0, 5 and 7. **Directions in between aren't
tried,** and a plan may be louder in one of those. All machines are heard together in one wind at a
time.

The old plan is still made from the forecast alone, but is judged in every weather. If that breaks
it, the recommendation may produce less. The homes' table gives each plan's highest level in any
weather, and "Worst in" names the weather in which the last plan is loudest. One more table shows
what the safety costs ([the whole report](test/changeable.out), which recommends 1,290 tonnes/h).

    Least margin in each weather, in dB(A), and tonnes/h if planned for alone
    Weather           Usual shift  Old plan  Recommended  Closest home  Alone
    forecast                 -8.0       0.7          3.2  Old Dairy     2,230
    backing                  -9.0      -0.9          1.9  Old Dairy     2,050
    inversion               -11.0      -2.3          0.2  Old Dairy     1,540
    southerly change         -8.4      -1.6          0.6  Westbrook     2,140

A margin is the least at any home, and is negative if the plan is over a limit. "Closest home" is
where the last plan has its margin. "Alone" is the most that could be produced if only that weather,
with its swing, had to be met, or "no plan".

## Large mines
A large mine has too many plans to try, so the search may stop before it has ruled out a better one.
The first line then says that one "may exist", and "Alone" says "at least 1,234" or "none found". No
number of machines is safe from this, since it depends on the modes and the homes too. On made-up
mines with four modes a machine and 20 homes, the search stopped early on none of 20 that had 27
machines, and on 4 of 20 that had 36.

Such a plan still keeps every rule, and no *easy change* can beat it. In an easy change, one machine
takes another of its modes. Or else one digger takes any of its modes, and each of its trucks takes
its mode of one chosen name, or parks if it has none of that name.

A change to several machines may still gain. [slow/shortfall.py](slow/shortfall.py) compares the
recommendation with the plan from a plain, separate search, which may itself miss the best.

| 100 made-up mines of | Better | Equal | Short | Worst shortfall |
|-|-|-|-|-|
| 2 diggers, with 14 trucks each and 12 modes a truck | 83 | 14 | 3 | 0.3% |
| 1 to 6 diggers, with tighter limits and more trucks needed | 74 | 23 | 3 | 3.6% |

**The time that a run takes depends on the computer.** These times were measured on one with four
cores, where they varied by half from run to run. On another, a mine with 27 modes a truck took 50
seconds, where this table says 25 at most. Each outlook here swings 20 degrees, and
[slow/times.py](slow/times.py) times 30 such mines on your own computer.

| Machines | Homes | Outlooks | Modes a truck | Time |
|-|-|-|-|-|
| 30 | 20 | 0 | 12 | under a second |
| 160 | 60 | 0 | 4 | about a second |
| 160 | 60 | 3 | 3 or 4 | about 5 seconds |
| 160 | 60 | 3 | 9 to 27 | 5 to 25 seconds |
| 160 | 60, among the machines | 3 | 3 to 27 | 10 to 50 seconds |
| 1,600 | 400 | 0 | 4 | about 85 seconds |

Much of that time is spent in the old module, so a slower module will add to it.

## What is proved, and what is only tested
Nothing here shows that the predictions match the real sound at a home, and nothing checks the
directions between an outlook's steps.

A plan is *valid* if it keeps three rules, in the forecast and in each direction that an outlook
covers. The predicted sound of all the machines together is within the limit at every home. Each
machine has exactly one mode or is parked, and none that must run is parked. Each working digger has
the trucks that it needs.

**It's proved,** for a mine of any size, that whenever a report is printed:
- The recommended plan is valid. This is checked on every run, and the proof shows that the check is
  right and can't be skipped.
- If the old plan or the usual shift is valid, a plan is recommended that produces at least as much.
  A valid usual shift is only changed for more production.
- No easy change to the recommended plan gives a valid plan that produces more.
- The first line is true when it says that no valid plan produces more, or that there's none.
- Each "Alone" is true in the same way, and is never below a plan in the report that's valid in its
  weather. No easy change beats the plan behind it there.
- A machine that's down works in no plan, and nor do the trucks of a digger that's down.
- The report is about the site that was read, and nothing else is left out of it or changed. The
  predictions and the old plan are the ones that src/old_module.py gave for that site.
- The tables give each plan's real tonnes and modes, and say "all met" exactly if it's valid. They say
  "over" wherever a plan breaks the limit of a home that's listed.
- The command exits with 0 exactly if it has printed a recommendation in full.

The rules about easy changes, the first line and "Alone" rely on the search's count of its tonnes,
which is checked on every run.

**These are only tested,** and the proofs rely on the first three:
- The JSON is read correctly, a bad site is refused, and `--down` finds the machines that it names.
- src/old_module.py passes each number to the old module and back, and rounds each prediction up to
  0.1 dB.
- The table that turns decibels into energy is right.
- A run finishes, and doesn't stop at one of its own checks.
- A search that stops early still finds a plan, and a good one. On 170 made-up mines, it's within 3% of
  a plan that's known to be valid.
- If the machines that must run are too loud by themselves, the rest of the mine doesn't hide that.
- The search's plan runs no machine for nothing.
- The rest of the report is right, such as "Kept", the levels, the margins and which homes are listed.
  The scripts in test/ work out every cell afresh for hundreds of mines.
- A run finishes within a minute on three made-up mines of 160 machines, 60 homes and three outlooks.

## Working on the code
Start at src/main.stet, which reads the site and prints the report. The top of src/search.stet lists
the search's steps in order, and src/rulebook.stet says what a valid plan is. The longer proofs are in
src/proofs/, and the Python scripts in test/ and slow/ share the helpers in test/support/.

    stet prove --thorough
    stet test --thorough --scripts
