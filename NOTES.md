# Notes

## Open questions about the spec
- **The old Python module wasn't supplied.** legacy/mine_noise.py is a stand-in, written from
  SPEC.md's description. Its acoustics are simple and haven't been calibrated, so put the mine's own
  module behind src/old_module.py before anyone relies on a plan.
- **What are a digger's "required trucks"?** Here each digger has its own trucks, and needs a given
  number of them loading at the place where it digs. Trucks don't change diggers.
- **What is production?** Here it's tonnes an hour. A digger yields the lesser of what it digs and
  what its trucks haul.
- **Does a limit cover other noise, or want a safety margin?** Here it covers the mine's machines
  alone, and a level equal to the limit meets it. For a margin, supply a lower limit.

## Rules that must always hold
1. A recommended plan meets the limit at every home, with all machines counted together.
2. Each machine has exactly one mode, and a machine that must run is never parked.
3. No digger works without its required trucks.
4. Production is never below that of a valid old plan.
5. The predictions are the old module's, unchanged, and both plans are judged by them.
6. The report says that no better plan exists only when that's so.

## Other rules
