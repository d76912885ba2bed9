// Adds up sound levels. Decibels don't add, but the energy behind them does, so each level becomes
// a share of the energy that a limit allows. Shares are whole numbers, so a total doesn't depend on
// the order of the machines, and they're rounded up, so rounding can't hide a breach.

pub type Decibels = Decimal(1)

// A level in dB(A). A prediction for a distant home can be far below zero.
pub type Level = Decibels where -10_000_000 <= it <= 10_000_000

// All the energy that a limit allows.
pub const whole = 1_000_000_000_000

// Any level above the limit counts as `whole + 1`, since it's a breach by itself.
pub type Share = Int where 1 <= it <= whole + 1

// Indexed by tenths of a decibel below the limit. At 120 dB below, a share is down to 1.
const shares_below_limit: List<Share> = List.filled_by(1201, tenths => share_at_depth(tenths))

fn share_at_depth(tenths: Int) -> Share {
  energy = F64(10).pow(F64(1200 - tenths) / 100.0)
  energy.ceil().to_int(1, whole) else panic("a level within the limit has at most the whole share")
}

pub fn share(level: Level, limit: Level) -> Share {
  claim if level > limit { result > whole }

  // The rulebook calls this too, so it's pinned to the table, whose values are tested.
  claim if level <= limit {
    result == (shares_below_limit.get(limit.units - level.units) else 1)
  }

  if level > limit { return whole + 1 }
  tenths = limit.units - level.units
  if tenths < shares_below_limit.size { shares_below_limit[tenths] } else { 1 }
}

// Whether these sounds, heard all at once, meet the limit.
pub fn is_within(levels: [Level], limit: Level) -> Bool {
  levels.sum(level => share(level, limit)) <= whole
}

// Returns the level of all these sounds together, or none for silence. It's the lowest limit that
// they meet, so a printed level always agrees with `is_within`.
pub fn combined(levels: [Level]) -> Level? {
  claim (result is none) == levels.is_empty()
  claim if result is some(total) {
    every limit: Level { (total <= limit) == (total_share(levels, limit) <= whole) }
  }

  var total: Level = try levels.max()
  prove every limit: Level {
    if limit < total { total_share(levels, limit) > whole }
  }

  while not is_within(levels, total) {
    invariant every limit: Level {
      if limit < total { total_share(levels, limit) > whole }
    }

    total += 0.1
  }

  prove every limit: Level {
    if total <= limit { total_share(levels, limit) <= whole }
  } by {
    a_higher_limit_is_easier(levels, total, limit)
  }

  total
}

pub spec fn total_share(levels: [Level], limit: Level) -> Int {
  levels.sum(level => share(level, limit))
}

proof fn a_higher_limit_is_easier(levels: [Level], low: Level, high: Level) {
  require low <= high
  claim total_share(levels, high) <= total_share(levels, low)

  prove every level in levels { share(level, high) <= share(level, low) } by {
    if level <= low and high.units - level.units < shares_below_limit.size {
      shares_fall(low.units - level.units, high.units - level.units)
    }
  }
}

// The prover can't work the table out, so the build looks at it.
const is_table_falling: Bool = is_falling(shares_below_limit)

fn is_falling(shares: [Share]) -> Bool {
  every deeper in 0..shares.size {
    every tenths in 0..deeper { shares[deeper] <= shares[tenths] }
  }
}

proof fn shares_fall(tenths: Int, deeper: Int) {
  require 0 <= tenths <= deeper < shares_below_limit.size
  claim shares_below_limit[deeper] <= shares_below_limit[tenths]

  prove is_table_falling
  prove is_falling(shares_below_limit)
}
