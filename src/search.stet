// The second half of the search, which picks one lineup for each crew.
//
// It puts a price on noise at each home, in tonnes. Whatever the prices are, a plan can't produce
// more than each crew's best profit plus the price of all the noise that's allowed (a Lagrangian
// bound). A beam search then adds one crew at a time, and keeps the partial plans with the highest
// such ceilings. It's repeated with a wider beam until none that could win had to be dropped.
import ./crews { Crew, Lineup }
import ./night { Night }
import ./plan { Choice }
import ./sound { whole }

// Bounds the work by counts and not by the clock, so that the same night gets the same plan.
pub data Effort { lineups: Int = 1000, partial_plans: Int = 500_000 }

// If `is_exhaustive`, no valid plan produces more, and with no `choices` there's no valid plan.
pub data Outcome { choices: List<Choice>?, is_exhaustive: Bool }

// An amount of production, in tiny parts of a tonne. These are whole numbers, so that no rounding
// error can rule out a better plan.
type Worth = i128
const tonne = 1_000_000_000_000_000_000

// What one share of a home's limit is worth.
type Price = Int where it >= 0

// A crew, with what the crews after it could add. The shares are for each home.
data Stage {
  crew: Crew,
  profits: List<Worth>,  // of each lineup, highest first
  later_profit: Worth,
  later_least_shares: List<Int>,
  later_most_shares: List<Int>,
}

// A plan for the first few crews. `room` is what's left of each home's limit.
data Partial { tonnes: Int, room: List<Int> }

// Adds a lineup to one of the previous stage's partial plans.
data Step { from: Size, lineup: Size, ceiling: Worth }

data Best { tonnes: Int = -1, choices: List<Choice>? = none }

pub fn best_plan(night: Night, effort: Effort = Effort {}) -> Outcome {
  listed = crews.list(night, effort.lineups)
  if listed.any(crew => crew.lineups.is_empty()) {
    return Outcome { choices: none, is_exhaustive: true }  // A machine that must run is too loud.
  }

  prices = noise_prices(listed, night.homes.size)
  stages = stages_of(listed, prices)
  max_width = effort.partial_plans.ceil_div(max(stages.size, 1))
  var best = Best {}, width = 1
  loop {
    saw_all = beam_search(night, stages, prices, width, edit best)
    if saw_all or width == max_width {
      is_exhaustive = saw_all and not listed.any(crew => crew.is_thinned)
      return Outcome { choices: best.choices, is_exhaustive }
    }

    width = min(width * 8, max_width)
  }
}

fn worth_of(tonnes: Int) -> Worth { i128(tonnes) * tonne }

fn price_of(shares: [Int], prices: [Price]) -> Worth {
  var total: Worth = 0
  for home, share in shares { total += i128(prices[home]) * share }
  total
}

fn profit(lineup: Lineup, prices: [Price]) -> Worth {
  worth_of(lineup.tonnes) - price_of(lineup.shares, prices)
}

// Lets each crew pick its most profitable lineup, raises the price at the homes that are then over
// their limits, lowers it at the others, and repeats with smaller and smaller changes.
fn noise_prices(listed: [Crew], home_count: Int) -> List<Price> {
  most_tonnes = listed.sum(crew => crew.lineups.map(lineup => lineup.tonnes).max() else 0)
  var prices = List.filled(home_count, Price(0))
  var change = 0.1 * F64(most_tonnes) * F64(tonne / whole)
  for _ in 0..500 {
    var excess = List.filled(home_count, -F64(whole))
    for crew in listed {
      lineup = crew.lineups.max_by(lineup => profit(lineup, prices)) else panic("it has a lineup")
      for home, share in lineup.shares { excess[home] += F64(share) }
    }

    for home, price in prices {
      if price == 0 { excess[home] = max(excess[home], 0.0) }
    }

    length = excess.sum(over => over * over).sqrt()
    if length == 0.0 { break }
    for home, over in excess {
      rise = (change * over / length).round().to_int() else panic("a change in price fits an Int")
      prices[home] = max(prices[home] + rise, 0)
    }

    change *= 0.98
  }

  prices
}

// The crews with the most lineups go first, which leaves the small ones to fill the gaps.
fn stages_of(listed: [Crew], prices: [Price]) -> List<Stage> {
  var stages = List<Stage>(), later_profit: Worth = 0
  var least = List.filled(prices.size, 0), most = List.filled(prices.size, 0)
  for unsorted in listed.sorted_by(crew => crew.lineups.size) {
    lineups = unsorted.lineups.sorted_by(lineup => -profit(lineup, prices))
    profits = lineups.map(lineup => profit(lineup, prices))
    stages.push(Stage {
      crew: Crew { ..unsorted, lineups },
      profits,
      later_profit,
      later_least_shares: least,
      later_most_shares: most,
    })

    later_profit += profits[0]
    for home in 0..prices.size {
      shares = lineups.map(lineup => lineup.shares[home]).sorted()
      least[home] += shares[0]
      most[home] += shares[shares.size - 1]
    }
  }

  stages.reverse()
  stages
}

// Improves on `best` if it can. Returns whether the beam had room for every promising step.
fn beam_search(
  night: Night,
  stages: [Stage],
  prices: [Price],
  width: Int,
  edit best: Best,
) -> Bool {
  var beam: List<Partial> = [Partial { tonnes: 0, room: List.filled(prices.size, whole) }]
  var history = List<List<Step>>(), saw_all = true
  for stage in stages {
    // A better plan has at least one more tonne.
    floor = worth_of(best.tonnes + 1) - 1
    (steps, were_all_kept) = stage.best_steps(beam, prices, width, floor)
    if not were_all_kept { saw_all = false }

    // Identical crews reach the same partial plan in several ways.
    var reached = Set<Partial>()
    history.push(steps.filter(step => {
      reached.add(beam[step.from].after(stage.crew.lineups[step.lineup]))
    }))

    beam = reached.keys()
  }

  if beam.find_max_by(partial => partial.tonnes) is some(winner) {
    best = Best { tonnes: beam[winner].tonnes, choices: retrace(night, stages, history, winner) }
  }

  saw_all
}

fn Partial.after(self, lineup: Lineup) -> Partial {
  Partial {
    tonnes: @tonnes + lineup.tonnes,
    room: List.filled_by(@room.size, home => @room[home] - lineup.shares[home]),
  }
}

// Returns up to `width` steps whose ceilings are above `floor`, and whether that's all of them.
fn Stage.best_steps(
  self,
  beam: [Partial],
  prices: [Price],
  width: Int,
  floor: Worth,
) -> (List<Step>, Bool) {
  var steps = Heap<Step>(), cutoff = floor, were_all_kept = true
  for from, partial in beam {
    worth = worth_of(partial.tonnes) + price_of(partial.room, prices) + @later_profit
    for at, lineup in @crew.lineups {
      if worth + @profits[at] <= cutoff { break }  // This is never below the ceiling.
      ceiling = @ceiling(partial, lineup, prices) else continue
      if ceiling <= cutoff { continue }
      steps.push(Step { from, lineup: at, ceiling }, is_lower)
      if steps.size > width and steps.pop(is_lower) is some(dropped) {
        cutoff = dropped.ceiling
        were_all_kept = false
      }
    }
  }

  (steps.into_list().sorted_by(step => -step.ceiling), were_all_kept)
}

fn is_lower(a: Step, b: Step) -> Bool { a.ceiling < b.ceiling }

// The most that a whole plan could produce after this step, or none if it would break a limit. Room
// that the later crews can't use up is worth nothing.
fn Stage.ceiling(self, partial: Partial, lineup: Lineup, prices: [Price]) -> Worth? {
  var total = worth_of(partial.tonnes + lineup.tonnes) + @later_profit
  for home, share in lineup.shares {
    room = partial.room[home] - share
    if room < @later_least_shares[home] { return none }
    total += i128(prices[home]) * min(room, @later_most_shares[home])
  }

  total
}

fn retrace(night: Night, stages: [Stage], history: [List<Step>], winner: Size) -> List<Choice> {
  var choices = List.filled(night.machines.size, Choice.parked), position = winner
  for at, stage in reverse stages {
    step = history[at][position]
    for member, choice in stage.crew.lineups[step.lineup].choices {
      choices[stage.crew.machines[member]] = choice
    }

    position = step.from
  }

  choices
}
