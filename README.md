# Quieter Night at the Mine
Chooses which machines to slow, move or park so that a night shift meets the noise limit at every
home, in every weather that the night may bring, and keeps as much production as it can. The old
Python module still predicts the sound, and its loudest-first plan is printed beside the new one.

**legacy/mine_noise.py is an uncalibrated stand-in for the mine's own module.** Replace it, and
adjust the two calls in src/old_module.py and in test/'s scripts, before you rely on a plan.

## Running it
Building needs Python 3.11 or later and a C compiler. Ship the whole of out/.

    stet release -o out/quieter-night
    out/quieter-night examples/westerly.json

It prints this, and then each machine's mode in each plan and the homes closest to their limits
([the whole report](test/westerly.out)).

    The recommended plan meets every limit, and no valid plan produces more.

    Plan         Tonnes/h  Kept  Rules
    Usual shift     4,000  100%  BROKEN: over the limit at 5 homes
    Old plan          700   17%  all met
    Recommended     2,230   55%  all met

The search may stop before it has ruled out a better plan, and the first line then says so. That
depends on the modes and the homes too, so no number of machines is safe. On made-up mines with four
modes a machine and 20 homes, it stopped early on none of 20 with 27 machines, and on 4 of 20 with
36.

A search that stops early still keeps every rule, and **no easy change can beat its plan.** That is,
with the other machines left as they are, neither of these gives a valid plan that produces more:
- One machine, parked or not, takes another of its modes.
- One digger, parked or not, takes any of its modes, and each of its trucks takes its mode of one
  chosen name, or parks if it has none of that name.

A change to several machines may still gain. This is how far plans fell short of those from a plain,
separate search ([slow/shortfall.py](slow/shortfall.py)), which may itself miss the best.

| 100 made-up mines of | Better | Equal | Short | Worst shortfall |
|-|-|-|-|-|
| 2 diggers, with 14 trucks each and 12 modes a truck | 83 | 14 | 3 | 0.3% |
| 1 to 6 diggers, with tighter limits and more trucks needed | 74 | 23 | 3 | 3.6% |

These times were measured on four cores, where they varied by half from one run to the next. Each
outlook swings 20 degrees, and [slow/times.py](slow/times.py) has 30 such mines.

| Machines | Homes | Outlooks | Modes a truck | Time |
|-|-|-|-|-|
| 30 | 20 | 0 | 12 | under a second |
| 160 | 60 | 0 | 4 | about a second |
| 160 | 60 | 3 | 3 or 4 | about 5 seconds |
| 160 | 60 | 3 | 9 to 27 | 5 to 25 seconds |
| 160 | 60, among the machines | 3 | 3 to 27 | 10 to 50 seconds |
| 1,600 | 400 | 0 | 4 | about 85 seconds |

Much of that is spent in the old module, which is asked about each mode at each home in each wind, so
a slower module will add to it.

It exits with 0 if it recommends a plan, 1 if it found none, 2 for bad input or a Python module that
can't be imported, 3 if the module fails after that, and 4 if the report can't be written.

## Planning around machines that are down
Leave a machine that's in the workshop in the site file, and name it with `--down NAME`, once for
each machine, before or after the file. Case and spaces at either end don't matter.

    out/quieter-night examples/westerly.json --down dozer --down T2

The report's second line then lists them, whether or not it recommends a plan.

    The recommended plan meets every limit, and no valid plan produces more.
    Down tonight: T2, Dozer

    Plan         Tonnes/h  Kept  Rules
    Usual shift     3,250  100%  BROKEN: over the limit at 5 homes
    Old plan          700   21%  all met
    Recommended     1,750   53%  all met

A machine that's down keeps its row, and is parked in every plan. A digger's trucks are parked with
it, but are only listed if they were named too. The rest of the report is what you'd get by cutting
those machines out of the file, so "Kept" is a share of tonight's usual shift, and the first line and
"Alone" count only plans that leave them parked.

A name that belongs to no machine is bad input. **So is a machine that has `must_run`,** since no
valid plan parks it. If the mine can work without it tonight, take its `must_run` out of the file.

## Planning for other weathers
A forecast isn't exact, so a site may list `outlooks`, as
[examples/changeable.json](examples/changeable.json) does. A plan is then valid only if it meets every
limit in the site's own `weather`, which is named "forecast", and in each outlook.

An outlook covers its own direction, every 5 degrees either side of it within its `swing`, and both
ends. So 355 with a swing of 12 covers 343, 345, 350, 355, 0, 5 and 7. **Directions in between aren't
tried,** and a plan may be louder in one of those. All machines are heard together in one wind at a
time.

The old plan is still made from the forecast alone, but is judged in every weather. If that breaks
it, the recommendation may produce less. The homes' table gives each plan's highest level in any
weather, and "Worst in" names the weather in which the last plan is loudest. One more table shows
what the safety costs ([the whole report](test/changeable.out), which recommends 1,290 tonnes/h).

    Least margin in each weather, in dB(A), and tonnes/h if planned for alone
    Weather           Usual shift  Old plan  Recommended  Closest home  Alone
    forecast                 -8.0       0.7          3.2  Old Dairy     2,230
    backing                  -9.0      -0.9          1.9  Old Dairy     2,050
    inversion               -11.0      -2.3          0.2  Old Dairy     1,540
    southerly change         -8.4      -1.6          0.6  Westbrook     2,140

A margin is the least at any home, and is negative if the plan is over a limit. "Closest home" is
where the last plan has its margin. "Alone" is the most that could be produced if only that weather,
with its swing, had to be met, or "no plan". If that search stopped early, it says "at least 1,234"
or "none found". No easy change beats the plan behind it in that weather.

## The site file
Start from [examples/westerly.json](examples/westerly.json). Positions are in metres, and sound is
in dB(A). A field marked ? is optional.

| Part | Fields |
|-|-|
| `weather` | `wind_from` (degrees clockwise from north), `wind_speed` (m/s), `inversion`? |
| `outlooks`? | `name`, the fields of `weather`, `swing`? (0 to 180 whole degrees either way) |
| `homes` | `name`, `east`, `north`, `limit` |
| `places` | `name`, `east`, `north`, `shielding`? (what a pit wall or a bund takes off) |
| `diggers`? | `name`, `trucks_needed`, `modes`, and `trucks`, which are groups with `names` and `modes` |
| `others`? | `name`, `modes`, `must_run`? (for a machine that can't be parked, such as a pump) |
| a mode | `name`, `place`, `sound_power`, `tonnes_per_hour`, and for a truck `loads_at`? |

A machine's first mode is its usual one, and parking needs no mode. A truck is heard from its
`place`, and serves its digger only while that digs at `loads_at`, which is `place` unless it's
given. A digger produces the lesser of what it digs and what its trucks haul.

## How sure is it?
A "wind" here is the forecast, or one of the directions that an outlook covers. Directions in between
are never checked.

**Checked on every run.** No plan is recommended until it has passed a check. It's proved that the
check can't be skipped, and that it accepts exactly the *valid* plans, in which:
- the predicted sound of all the machines together is within the limit at every home, in each wind
- each machine has exactly one mode, and none that must run is parked
- each working digger has the trucks that it needs, loading where it digs.

**Proved,** for a run that prints a report, whatever the old module answers. Reading the JSON and
finding the machines that `--down` names are only tested, and these rules rely on both.
- The report is for the file that was named, with its homes, limits, machines and modes unchanged.
- A machine that's down works in no plan that's shown or counted, and its row says "parked" under
  each. The same goes for the trucks of a digger that's down. No other machine is left out, and nor is
  one that must run. The rules below are about the machines that are left.
- Each outlook is tried in its own direction, every 5 degrees either side within its swing, and at
  both ends.
- The predictions and the old plan are what src/old_module.py answered for this site. The old plan is
  made from the forecast alone.
- If the old plan or the usual shift is valid, a plan is recommended that produces at least as much.
  A valid usual shift is only changed for more production.
- No easy change to a recommended plan gives a valid plan that produces more, and the same goes for
  the plan behind each "Alone" in its own weather. That holds whether or not case, and spaces at
  either end, count in a mode's name. It relies on no tonnes being lost when spare machines are
  parked after a change, which is checked on every run.
- In a recommended plan, no single machine is predicted above a home's limit in any wind, and no
  digger works with all of its trucks parked.
- The first line is true, for a mine of any size. It speaks of a recommended plan exactly if there
  is one. If it says that no valid plan produces more, none does. If it says "No plan meets every
  limit", there's no valid plan, and some machine must run. This relies on the search's count of its
  plan's tonnes, which is checked on every run.
- "Alone" is true. A number is what some plan produces that's valid in that weather. Without "at
  least", no such plan produces more, and with "no plan" there's none. It's never below a plan in the
  report that's valid in that weather.
- The tables give each plan's real tonnes and each machine's real mode, under the right plan's title.
  They say "all met" exactly for a valid plan, and "over" wherever a plan breaks the limit of a home
  that's listed.
- It exits with 0 exactly if the report has a recommended plan and was written in full.

**Only tested:**
- How good the plan is when the search stops early, and that it finds one at all. All that's proved
  there is that no easy change beats it, and nor does a valid old plan or usual shift. It's within 3%
  of a known plan on test/known.py's 70 mines, and of the separate search on test/fleets.py's 100.
- That the first line and "Alone" say there's no plan whenever they would for the machines that must
  run by themselves. It's proved that they're right when they say so.
- That the search is right to skip a limit in one wind where it has a stricter one. If its plan broke
  a skipped limit, the check would stop the run, and no report would be printed.
- Turning decibels into energy. The proofs use a table of energies, rounded up, and every value in
  it is compared with exact arithmetic.
- Decoding the JSON, and refusing a bad site.
- Finding the machine that `--down` names, and the "Down tonight" line. test/down.py compares the
  whole report with one for a file that has those machines cut out, on 80 small mines and a large one.
- The Python in src/old_module.py. test/glue.py checks each number that it hands to the old module,
  and back. It rounds each prediction up to 0.1 dB, and the proofs are about those rounded levels.
- The rest of the report: its layout, "Kept", what follows "BROKEN", which homes are listed, and
  their printed limits, levels and margins. test/report.py works out every cell afresh for 100 mines.
- "Worst in", "Closest home" and the margins in each weather. test/outlooks.py works out every cell
  for 60 mines with outlooks, and compares the recommendation and each "Alone" with an exact search.
  test/large_outlooks.py and test/large_fleets.py check the report and the time for 160 machines.
- That a run finishes without a panic, and how often the search stops early. test/best.py counts
  that on 80 mines of 14 to 36 machines, and checks each plan that's called the best against a
  separate exact search.
- That the search's plan runs no machine for nothing.

Nothing here shows that the predictions match the real sound at a home.
