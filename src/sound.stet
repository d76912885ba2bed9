// Adds up sound levels. Decibels don't add, but the energy behind them does, so each level becomes
// a share of the energy that a limit allows. Shares are whole numbers, so a total doesn't depend on
// the order of the machines, and they're rounded up, so rounding can't hide a breach.

pub type Decibels = Decimal(1)

// A level in dB(A). A prediction for a distant home can be far below zero.
pub type Level = Decibels where -10_000_000 <= it <= 10_000_000

// All the energy that a limit allows.
pub const whole = 1_000_000_000_000

// Any level above the limit counts as `whole + 1`, since it's a breach by itself.
pub type Share = Int where 1 <= it <= whole + 1

// Indexed by tenths of a decibel below the limit. At 120 dB below, a share is down to 1.
const shares_below_limit: List<Share> = List.filled_by(1201, tenths => share_at_depth(tenths))

fn share_at_depth(tenths: Int) -> Share {
  energy = F64(10).pow(F64(1200 - tenths) / 100.0)
  energy.ceil().to_int(1, whole) else panic("a level within the limit has at most the whole share")
}

pub fn share(level: Level, limit: Level) -> Share {
  claim if level > limit { result > whole }

  if level > limit { return whole + 1 }
  tenths = limit.units - level.units
  if tenths < shares_below_limit.size { shares_below_limit[tenths] } else { 1 }
}

// Whether these sounds, heard all at once, meet the limit.
pub fn is_within(levels: [Level], limit: Level) -> Bool {
  levels.sum(level => share(level, limit)) <= whole
}

// Returns the level of all these sounds together, or none for silence. It's the lowest limit that
// they meet, so a printed level always agrees with `is_within`.
pub fn combined(levels: [Level]) -> Level? {
  var total: Level = try levels.max()
  while not is_within(levels, total) { total += 0.1 }
  total
}
