# Notes

## Rules that must always hold
1. A recommended plan meets the limit at every home, in the forecast and in every direction that each
   outlook covers. All machines are counted together, in one wind at a time.
2. Each machine has exactly one mode, and a machine that must run is never parked.
3. No digger works without its required trucks.
4. Production is never below that of an old plan that's valid in every weather, and "Alone" is never
   below a plan in the report that's valid in that weather.
5. The predictions are the old module's for each wind, rounded up to 0.1 dB, and every plan is judged
   by them. The old plan is made from the forecast's alone, for the machines that are left.
6. Neither the first line nor "Alone" rules out a better plan for the machines that are left, when
   one exists. A search may stop early, so long as the report says so.
7. A machine that's down works in no plan that the report shows or counts, and nor do the trucks of
   a digger that's down.
8. No easy change to a recommended plan gives a valid plan that produces more, and the plan behind
   each "Alone" keeps that rule in its own weather. In an easy change, one machine takes another of
   its modes, or one digger takes any of its modes while each of its trucks takes its mode of one
   chosen name, or parks if it has none. The other machines stay as they are. This holds whether or
   not case, and spaces at either end, count in a mode's name.

## Other rules
The site file:
- The whole file is checked, so a mistake in a machine that's down is still refused.
- Two machines, homes, places, weathers or modes of one machine can't have names that differ only in
  case, or in spaces at either end. No mode can be named "parked", and no outlook "forecast".
- An unknown field is refused, and so is a number outside these ranges: 0 to 200 dB with one decimal
  place, 0 to 1,000,000 whole tonnes an hour, 0 to 100 m/s, and 100,000 km from the origin.
- An outlook takes nothing from the forecast: without `inversion`, it has none.

Noise:
- A limit covers the mine's machines alone, and a level equal to the limit meets it.
- Rounding goes against the mine, in every plan. Each machine's energy is rounded up to a trillionth
  of the limit, and a printed level is rounded up to 0.1 dB. With a module that's finer than that, a
  plan that's less than 0.1 dB inside a limit may be called broken.

The plans:
- The old plan starts from the usual shift and only parks machines. Both are printed even if they
  break a rule. In either, a digger that's short of trucks isn't parked for that, even if its trucks
  are down. It's heard, and produces nothing.
- If plans tie on production, the usual shift is preferred, then the search's plan, then the old one,
  then one that was found for a weather alone and suits them all. A wider margin doesn't break a tie.
- The search's plan parks any machine that adds no production, unless it has `must_run`.
- The same file always gives the same report, since the search is bounded by counts and not by time,
  and its random moves have a fixed seed.
- A mine of 160 machines, 60 homes and three outlooks that swing 20 degrees takes a minute at most.

The report:
- The first line speaks for the search over every weather. It says that a better plan "may exist"
  whenever that search stops early, as it does if a digger has too many ways to run its trucks to try
  them all. It says so even where a weather's "Alone" shows that nothing better does.
- The first line says "No plan meets every limit", and "Alone" says "no plan", whenever it would for
  the machines that must run by themselves. If a plan would be found for them, one is found.
- "Kept" is rounded down. It may be over 100%, and it's "-" if the usual shift produces nothing.
- The report lists the five homes with the least margin, and any others that are over their limits.
  Margins are for the recommended plan, or for the old plan if there's none.
- "Worst in" and "Closest home" go by printed levels, and a tie goes to the earlier weather or home.
  For a plan that parks everything, they and its margins are "-".
