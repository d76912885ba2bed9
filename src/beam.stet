// Picks one lineup for each crew, so that together they meet every limit and produce the most.
//
// Whatever the prices of noise are, a plan can't produce more than each crew's best profit plus the
// price of all the noise that's allowed (a Lagrangian bound). A beam search adds one crew at a
// time, and keeps the partial plans with the highest such ceilings. It's repeated with a wider beam
// until none that could win had to be dropped.
part proofs/beam

import ./crews { Crew, Lineup }
import ./effort { Effort }
import ./night { Night }
import ./outcome { Outcome }
import ./plan { Choice }
import ./pricing { Prices, Worth, tonne, worth_of }
import ./rulebook
import ./sound { whole }

// The most shares that the beam's partial plans may have in all, if a crew was thinned.
const max_thinned_shares = 150_000_000

data Stage {
  crew: Crew,
  profits: List<Worth>,  // of each lineup, highest first
  later: Potential,      // for the crews after this one
}

// The most profit that some crews could add, and their least and most noise at each home.
data Potential { profit: Worth, least_shares: List<Int>, most_shares: List<Int> }

// A plan for the first few crews. `room` is what's left of each home's limit.
data Partial { tonnes: Int, room: List<Int> }

// Adds a lineup to one of the previous stage's partial plans.
data Step { from: Size, lineup: Size, ceiling: Worth }

data Best { tonnes: Int = -1, choices: List<Choice>? = none }

pub fn best_plan(night: Night, effort: Effort = Effort {}) -> Outcome {
  claim if result.is_exhaustive { rulebook.is_best(night, result.choices) }

  listed = crews.list(night, effort.lineups)
  is_thinned = listed.any(crew => crew.is_thinned)
  if listed.any(crew => crew.lineups.is_empty()) {
    return Outcome { choices: none, is_exhaustive: true }  // A machine that must run is too loud.
  }

  prices = pricing.noise_prices(listed, night.homes.size)
  stages = stages_of(night, listed, prices)
  proof if not is_thinned { every_valid_plan_can_be_reached(night, listed, stages) }

  // With a thinned crew, no width rules out a better plan, so the widest isn't worth much time.
  affordable = max_thinned_shares.ceil_div(max(prices.by_home.size, 1))
  plan_count = if is_thinned { min(effort.partial_plans, affordable) } else { effort.partial_plans }
  max_width = plan_count.ceil_div(max(stages.size, 1))
  var best = Best {}, width = 1
  loop {
    invariant best.is_real(night)

    saw_all = beam_search(night, stages, prices, width, edit best)
    if saw_all or width == max_width {
      return Outcome { choices: best.choices, is_exhaustive: saw_all and not is_thinned }
    }

    width = min(width * 8, max_width)
  }
}

// The machines that must run go first. Any partial plan that has them can be finished by parking
// the rest, so the beam can't fill up with dead ends. Then come the crews with the most lineups,
// which leaves the small ones to fill the gaps.
fn stages_of(night: Night, listed: [Crew], prices: Prices) -> List<Stage> {
  claim are_sound(result, prices) and have_crews(result, listed)

  var stages = List<Stage>(), later = Potential.of_nothing(prices.by_home.size)
  in_order =
    listed.sorted_by(crew => (night.machines[crew.machines[0]].must_run(), crew.lineups.size))
  for done, unsorted in in_order {
    invariant are_sound(stages, prices) and later.is_sound(stages, prices)
    invariant have_crews(stages, in_order[..done])

    stage = Stage.new(unsorted, later, prices)
    later = stage.potential(prices)
    proof one_more_stage_is_sound(stage, stages, later, prices)
    proof one_more_crew(stage, stages, in_order, done)
    stages.insert(0, stage)
  }

  stages
}

fn Potential.of_nothing(home_count: Size) -> Potential {
  no_shares = List.filled(home_count, 0)
  Potential { profit: 0, least_shares: no_shares, most_shares: no_shares }
}

fn Stage.new(crew: Crew, later: Potential, prices: Prices) -> Stage {
  claim result.has_crew(crew) and result.has_profits(prices) and result.later == later

  lineups = crew.lineups.sorted_by(lineup => -prices.profit_of(lineup))
  profits = lineups.map(lineup => prices.profit_of(lineup))
  Stage { crew: Crew { ..crew, lineups }, profits, later }
}

// For this crew and the later ones together.
fn Stage.potential(self, prices: Prices) -> Potential {
  require @later.least_shares.size == @later.most_shares.size == prices.by_home.size
  claim @is_within(result, prices)

  var least = @later.least_shares, most = @later.most_shares
  for home in 0..prices.by_home.size {
    shares = @crew.lineups.map(lineup => lineup.shares[home])
    least[home] += shares.min() else panic("it has a lineup")
    most[home] += shares.max() else panic("it has a lineup")
  }

  Potential { profit: @later.profit + @profits[0], least_shares: least, most_shares: most }
}

// Improves on `best` if it can. Returns whether the beam had room for every promising step.
fn beam_search(night: Night, stages: [Stage], prices: Prices, width: Int, edit best: Best) -> Bool {
  proved require are_sound(stages, prices) and best.is_real(night)
  claim best.is_real(night)
  claim every goal: Goal {
    if result and goal.is_whole(prices.by_home.size) and can_reach(stages, goal) {
      goal.tonnes <= best.tonnes
    }
  }

  var beam: List<Partial> = [Partial { tonnes: 0, room: List.filled(prices.by_home.size, whole) }]
  var history = List<List<Step>>(), saw_all = true
  for done, stage in stages {
    invariant if saw_all {
      holds_every_winner(beam, stages, done, prices.by_home.size, best.tonnes)
    }

    // A better plan has at least one more tonne.
    floor = worth_of(best.tonnes + 1) - 1
    (steps, were_all_kept) = stage.best_steps(beam, prices, width, floor)
    if not were_all_kept { saw_all = false }

    (taken, next_beam) = stage.take_steps(beam, steps)
    proof if saw_all {
      no_winner_is_lost(beam, steps, next_beam, stages, done, prices, best.tonnes)
    }

    history.push(taken)
    beam = next_beam
  }

  if beam.find_max_by(partial => partial.tonnes) is some(winner) {
    var choices = retrace(night, stages, history, winner)

    // In a crew that was thinned, the lineup that does as well without a truck may be missing.
    plan.park_spares(night, edit choices)
    tonnes = plan.production(night, choices)
    if tonnes != beam[winner].tonnes { panic("the search's plan doesn't produce what it counted") }
    if tonnes > best.tonnes { best = Best { tonnes, choices } }
  }

  saw_all
}

// Returns the partial plans that the steps lead to, and the step for each. Identical crews reach
// the same one in several ways, and only the first is kept.
fn Stage.take_steps(self, beam: [Partial], steps: [Step]) -> (List<Step>, List<Partial>) {
  claim @has_taken(steps, beam, result.1)

  var taken = List<Step>(), reached = Set<Partial>()
  for step in steps {
    if reached.add(beam[step.from].after(@crew.lineups[step.lineup])) { taken.push(step) }
  }

  (taken, reached.into_list())
}

fn Partial.after(self, lineup: Lineup) -> Partial {
  claim result.follows(self, lineup)

  Partial {
    tonnes: @tonnes + lineup.tonnes,
    room: List.filled_by(@room.size, home => @room[home] - lineup.shares[home]),
  }
}

// Returns up to `width` steps whose ceilings are above `floor`, and whether that's all of them.
fn Stage.best_steps(
  self,
  beam: [Partial],
  prices: Prices,
  width: Int,
  floor: Worth,
) -> (List<Step>, Bool) {
  proved require @has_profits(prices)
  claim if result.1 { @has_promising_steps(result.0, beam, prices, floor) }

  var steps = Heap<Step>(), cutoff = floor, were_all_kept = true
  for from, partial in beam {
    invariant if were_all_kept {
      cutoff == floor and @has_promising_steps(steps.items(), beam[..from], prices, floor)
    }

    worth = worth_of(partial.tonnes) + prices.cost_of(partial.room) + @later.profit
    for at, lineup in @crew.lineups {
      invariant if were_all_kept {
        cutoff == floor and @has_promising_steps(steps.items(), beam[..from], prices, floor)
      }

      invariant if were_all_kept {
        every done in 0..at {
          if @is_promising(partial, @crew.lineups[done], prices, floor) {
            has_step(steps.items(), from, done)
          }
        }
      }

      proof profits_limit_ceilings(self, partial, at, prices, floor)
      if worth + @profits[at] <= cutoff { break }  // This is never below the ceiling.
      ceiling = @ceiling(partial, lineup, prices) else continue
      if ceiling <= cutoff { continue }
      steps.push(Step { from, lineup: at, ceiling }, is_lower)
      if steps.size > width and steps.pop(is_lower) is some(dropped) {
        cutoff = dropped.ceiling
        were_all_kept = false
      }
    }
  }

  (steps.into_list().sorted_by(step => -step.ceiling), were_all_kept)
}

fn is_lower(a: Step, b: Step) -> Bool { a.ceiling < b.ceiling }

// The most that a whole plan could produce after this step, or none if it would break a limit. Room
// that the later crews can't use up is worth nothing.
fn Stage.ceiling(self, partial: Partial, lineup: Lineup, prices: Prices) -> Worth? {
  require lineup.shares.size == prices.by_home.size
  claim if @leaves_room(partial, lineup, prices) {
    result is some(ceiling) and ceiling == @exact_ceiling(partial, lineup, prices)
  }

  var total = worth_of(partial.tonnes + lineup.tonnes) + @later.profit
  for home, share in lineup.shares {
    invariant total
      == (partial.tonnes + lineup.tonnes) * tonne
        + @later.profit
        + range_list(0, home)
          .sum(each => @later.worth_at(room_after(partial.room, lineup), prices, each))

    room = partial.room[home] - share
    if room < @later.least_shares[home] { return none }
    if prices.by_home[home] == 0 { continue }  // Most are, and this is quicker than a wide product.
    total += i128(prices.by_home[home]) * min(room, @later.most_shares[home])
  }

  total
}

fn retrace(night: Night, stages: [Stage], history: [List<Step>], winner: Size) -> List<Choice> {
  var choices = List.filled(night.machines.size, Choice.parked), position = winner
  for at, stage in reverse stages {
    step = history[at][position]
    for member, choice in stage.crew.lineups[step.lineup].choices {
      choices[stage.crew.machines[member]] = choice
    }

    position = step.from
  }

  choices
}
