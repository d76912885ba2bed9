# Notes

## Open questions about the spec
- **The old Python module wasn't supplied.** legacy/mine_noise.py is a stand-in, written from
  SPEC.md's description. Its acoustics are simple and haven't been calibrated, so put the mine's own
  module behind src/old_module.py before anyone relies on a plan.
- **What are a digger's "required trucks"?** Here each digger has its own trucks, and needs a given
  number of them loading at the place where it digs. Trucks don't change diggers.
- **What is production?** Here it's tonnes an hour. A digger yields the lesser of what it digs and
  what its trucks haul.
- **Does a limit cover other noise, or want a safety margin?** Here it covers the mine's machines
  alone, and a level equal to the limit meets it. For a margin, supply a lower limit.
- **Does the mine's own module predict more finely than 0.1 dB?** Here each prediction is rounded up
  to that before anything is added, for the old plan too. So with a finer module, a plan that's less
  than 0.1 dB inside a limit may be called broken: two pumps that make 39.93 dB together get "No
  plan meets every limit" at 40. The alternative is to carry more places. The stand-in is unaffected.

## Rules that must always hold
1. A recommended plan meets the limit at every home, with all machines counted together.
2. Each machine has exactly one mode, and a machine that must run is never parked.
3. No digger works without its required trucks.
4. Production is never below that of a valid old plan.
5. The predictions are the old module's, rounded up to 0.1 dB, and both plans are judged by them.
6. The report says that no better plan exists only when that's so.

## Other rules
- Rounding goes against the mine. Each machine's energy is rounded up to a trillionth of the limit,
  for the old plan too. A printed level is rounded up to 0.1 dB, and so is a finer prediction.
- The old plan starts from the usual shift and only parks machines. It's printed even if it breaks a
  rule, and a digger that it leaves short of trucks counts as producing nothing.
- If plans tie on production, the usual shift is preferred, then the search's plan, then the old one.
  So a night that's already quiet enough is left alone, unless another mode would produce more.
- The search's plan parks any machine that adds no production, unless it has `must_run`. Only a
  machine in `others` can have that.
- The search doesn't try for the widest margin among equally productive plans.
- If a digger has too many ways to run its trucks to try them all, the first line always says that a
  plan, or a better one, "may exist". It says so even if the machines that must run are too loud
  together, though not if one of them is too loud alone.
- The search is bounded by counts and not by time, so the same file always gives the same report.
- "Kept" is a share of the usual shift's production, rounded down.
- The report lists the five homes with the least margin, and any others that are over their limits.
  Margins are for the recommended plan, or for the old plan if there's none.
- Two machines, homes, places or modes of one machine can't have names that differ only in case. No
  mode can be named "parked".
- An unknown field is refused, and so is a number outside these ranges: 0 to 200 dB with one decimal
  place, 0 to 1,000,000 whole tonnes an hour, 0 to 100 m/s, and 100,000 km from the origin.
