// Puts a price on noise at each home, in tonnes, so that a lineup has a profit: what it produces,
// less the price of its noise. Good prices let the beam rule plans out sooner, but it's right with
// any, so nothing is proved about how they're chosen.
import ./crews { Crew, Lineup }
import ./sound { whole }

// An amount of production, in tiny parts of a tonne. These are whole numbers, so that no rounding
// error can rule out a better plan.
pub type Worth = i128
pub const tonne = 1_000_000_000_000_000_000

// What one share of a home's limit is worth.
pub type Price = Int where it >= 0

// The prices are found in rounds, and each moves them by a smaller step than the last. The first
// moves the price of a whole limit by a tenth of the most that the mine could produce, and all the
// steps add up to five times that most, which leaves room to overshoot and come back. By the last
// round a step is four millionths of it, and more rounds would hardly change anything.
const first_step = 0.1
const step_decay = 0.98
const round_count = 500

// About how many shares a round may look at, on average.
const shares_per_round = 10_000_000

// Most homes have room to spare and so a price of zero. `priced` lists the few others, so that
// `cost_of` can skip the rest.
pub type Prices { pub readonly by_home: List<Price>, priced: List<Size> }
  claim @priced == priced_below(@by_home, @by_home.size)

pub spec fn Prices.at(self, home: Int) -> Int { @by_home.get(home) else 0 }

pub spec fn Prices.exact_cost(self, shares: [Int]) -> Int {
  range_list(0, @by_home.size).sum(home => @at(home) * (shares.get(home) else 0))
}

pub spec fn Prices.exact_profit(self, lineup: Lineup) -> Int {
  lineup.tonnes * tonne - @exact_cost(lineup.shares)
}

fn Prices.new(take by_home: List<Price>) -> Prices {
  claim result.by_home == old by_home

  var priced = List<Size>()
  for home, price in by_home {
    if price > 0 { priced.push(home) }
  }

  Prices { by_home, priced }
}

pub fn worth_of(tonnes: Int) -> Worth { i128(tonnes) * tonne }

pub fn Prices.cost_of(self, shares: [Int]) -> Worth {
  require shares.size == @by_home.size
  claim result == @exact_cost(shares)

  var total: Worth = 0
  for home in @priced { total += i128(@by_home[home]) * shares[home] }
  proof only_priced_homes_cost(self, shares, @by_home.size)
  total
}

pub fn Prices.profit_of(self, lineup: Lineup) -> Worth {
  worth_of(lineup.tonnes) - @cost_of(lineup.shares)
}

// Lets each crew pick its most profitable lineup, raises the price at the homes that are then over
// their limits, lowers it at the others, and repeats.
pub fn noise_prices(listed: [Crew], home_count: Int) -> Prices {
  claim result.by_home.size == home_count

  most_tonnes = listed.sum(crew => crew.lineups.map(lineup => lineup.tonnes).max() else 0)
  var step = first_step * F64(most_tonnes) * F64(tonne / whole)
  var prices = Prices.new(List.filled(home_count, Price(0)))
  var picker = Picker.new(listed, home_count)
  for round in 0..round_count {
    var excess = List.filled(home_count, -F64(whole))
    for at, crew in listed {
      lineup = crew.lineups[picker.pick(round, at, crew.lineups, prices)]
      for home, share in lineup.shares { excess[home] += F64(share) }
    }

    prices = prices.moved(excess, step) else break
    step *= step_decay
  }

  prices
}

// Shares the step among the homes, by how far each is over or under its limit. Returns none if no
// price has a reason to move.
fn Prices.moved(self, take excess: List<F64>, step: F64) -> Prices? {
  for home, price in @by_home {
    if price == 0 { excess[home] = max(excess[home], 0.0) }  // It can't fall any further.
  }

  length = excess.sum(over => over * over).sqrt()
  if length == 0.0 { return none }
  var by_home = copy @by_home
  for home, over in excess {
    rise = (step * over / length).round().to_int() else panic("a change in price fits an Int")
    by_home[home] = max(by_home[home] + rise, 0)
  }

  Prices.new(by_home)
}

// A very large mine has too many lineups to look at in every round. So only one round in `stride`
// looks at them all, and the others choose from a shortlist of each crew's earlier picks.
data Picker { stride: Int, shortlists: List<List<Size>> }

fn Picker.new(listed: [Crew], home_count: Int) -> Picker {
  Picker {
    stride: 1 + listed.sum(crew => crew.lineups.size) * home_count / shares_per_round,
    shortlists: List.filled(listed.size, List<Size>()),
  }
}

// Returns the position of the most profitable lineup that this round looks at.
fn Picker.pick(edit self, round: Int, crew: Size, lineups: [Lineup], prices: Prices) -> Size {
  edit shortlist = @shortlists[crew]
  if round % @stride != 0 {
    return shortlist.max_by(at => prices.profit_of(lineups[at])) else panic("round 0 picked one")
  }

  best = lineups.find_max_by(lineup => prices.profit_of(lineup)) else panic("it has a lineup")
  shortlist.push_unique(best)
  best
}

spec fn priced_below(by_home: [Price], end: Int) -> [Int] {
  range_list(0, end).filter(home => (by_home.get(home) else 0) > 0)
}

proof fn only_priced_homes_cost(prices: Prices, shares: [Int], end: Size) {
  claim priced_below(prices.by_home, end).sum(home => prices.at(home) * (shares.get(home) else 0))
    == range_list(0, end).sum(home => prices.at(home) * (shares.get(home) else 0))

  if end > 0 { only_priced_homes_cost(prices, shares, end - 1) }
}
