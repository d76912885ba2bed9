# Notes

## Open questions about the spec
None.

## Rules that must always hold
1. A recommended plan meets the limit at every home, in the forecast and in every direction that each
   outlook covers. All machines are counted together, in one wind at a time.
2. Each machine has exactly one mode, and a machine that must run is never parked.
3. No digger works without its required trucks.
4. Production is never below that of an old plan that's valid in every weather.
5. The predictions are the old module's for each wind, rounded up to 0.1 dB, and every plan is judged
   by them. The old plan is made from the forecast's alone, for the machines that are left.
6. Neither the first line nor "Alone" rules out a better plan for the machines that are left, when
   one exists. A search may stop early, so long as the report says so.
7. "Alone" is never below a plan in the report that's valid in that weather.
8. A machine that's down works in no plan that the report shows or counts, and nor do the trucks of
   a digger that's down.
9. No easy change to a recommended plan gives a valid plan that produces more, and the plan behind
   each "Alone" keeps that rule in its own weather. In an easy change, one machine takes another of
   its modes, or one digger takes any of its modes while each of its trucks takes its mode of one
   chosen name, or parks if it has none. The other machines stay as they are.

## Other rules
- legacy/mine_noise.py stays as a stand-in for the mine's own module, and README.md warns of that.
- Each digger has its own trucks, and needs a given number of them loading at the place where it
  digs. Trucks don't change diggers.
- Production is in tonnes an hour. A digger yields the lesser of what it digs and what its trucks
  haul.
- A limit covers the mine's machines alone, and a level equal to the limit meets it.
- Rounding goes against the mine. Each machine's energy is rounded up to a trillionth of the limit,
  for the old plan too. A printed level is rounded up to 0.1 dB, and so is a finer prediction. So
  with a finer module, a plan that's less than 0.1 dB inside a limit may be called broken.
- An outlook's steps of 5 degrees are counted from its own direction, so 352.5 with a swing of 6
  covers 346.5, 347.5, 352.5, 357.5 and 358.5. It takes nothing from the forecast: without
  `inversion`, it has none.
- The old plan starts from the usual shift and only parks machines. It's printed even if it breaks a
  rule, and a digger that it leaves short of trucks counts as producing nothing.
- If plans tie on production, the usual shift is preferred, then the search's plan, then the old one,
  then one that was found for a weather alone and suits them all. So a night that's already quiet
  enough is left alone, unless another mode would produce more.
- The search's plan parks any machine that adds no production, unless it has `must_run`. Only a
  machine in `others` can have that.
- If two trucks' modes have names that differ only in case, or in spaces at either end, an easy
  change may count those as one name or as two. Neither way can beat the recommendation.
- The search doesn't try for the widest margin among equally productive plans.
- If a digger has too many ways to run its trucks to try them all, a recommendation always says that
  a better plan "may exist".
- The first line says "No plan meets every limit", and "Alone" says "no plan", whenever it would for
  the machines that must run by themselves. If a plan would be found for them, one is found.
- The first line speaks for the search over every weather. If that stops early, it says "may exist",
  even where a weather's "Alone" shows that nothing better does.
- A mine of 160 machines, 60 homes and three outlooks that swing 20 degrees takes a minute at most.
- The search is bounded by counts and not by time, and its random moves have a fixed seed, so
  the same file always gives the same report.
- "Kept" is a share of tonight's usual shift's production, rounded down.
- A digger isn't parked just because its trucks are down. If that leaves it short, tonight's usual
  shift is broken, and the digger is heard but produces nothing. "Kept" may then be over 100%, or "-".
- Naming a machine that must run as down is refused as bad input, with a message that names it.
- The whole site file is checked, so a mistake in a machine that's down is still refused.
- The report lists the five homes with the least margin, and any others that are over their limits.
  Margins are for the recommended plan, or for the old plan if there's none.
- "Worst in" and "Closest home" go by printed levels, and a tie goes to the earlier weather or home.
  For a plan that parks everything, they and its margins are "-".
- Two machines, homes, places, weathers or modes of one machine can't have names that differ only in
  case, or in spaces at either end. No mode can be named "parked", and no outlook "forecast".
- An unknown field is refused, and so is a number outside these ranges: 0 to 200 dB with one decimal
  place, 0 to 1,000,000 whole tonnes an hour, 0 to 100 m/s, and 100,000 km from the origin.
