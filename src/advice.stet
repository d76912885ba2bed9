// Decides what to recommend. The old module's plan and the usual shift may break a rule, so every
// plan is checked here, and the claims say that no Advice can skip that check.
import parallel
import ./all_winds
import ./night { Night }
import ./plan { Choice }
import ./prospects { Prospects }
import ./rulebook
import ./search { Effort, Outcome }

pub type Advice {
  pub readonly prospects: Prospects,
  pub readonly old_plan: List<Choice>,
  pub readonly recommended: List<Choice>?,  // none if no valid plan was found
  pub readonly is_exhaustive: Bool,  // whether the search ruled out anything better
  pub readonly alone: List<Outcome>,  // for each weather, the best plan if only it had to be met
}
  // In every wind, every home's limit is met, each machine has one mode, and no digger lacks
  // trucks.
  claim if @recommended is some(choices) {
    rulebook.is_valid_in_all(@prospects.every_night(), choices)
  }

  // Neither the old plan nor the usual shift is valid and more productive.
  claim is_no_worse(@prospects.every_night(), @recommended, @old_plan)
  claim is_no_worse(@prospects.every_night(), @recommended, plan.usual_shift(@prospects.forecast()))

  // If the search wasn't cut short, no valid plan at all is more productive.
  claim if @is_exhaustive {
    rulebook.is_best_in_all(@prospects.every_night(), @recommended)
  }

  // With no outlooks, there's nothing to plan for alone.
  claim @alone.size == if @prospects.has_outlooks() { @prospects.weathers.size } else { 0 }
  claim @alone.size <= @prospects.weathers.size and every at, own in @alone {
    is_fair_alone(@prospects.weathers[at].nights, own, @recommended, @old_plan)
  }

// The same rules hold for one weather's own plan, and no plan in the report beats it there.
spec fn is_fair_alone(
  nights: [Night],
  alone: Outcome,
  recommended: List<Choice>?,
  old_plan: [Choice],
) -> Bool {
  night = nights.first() else return false
  (if alone.choices is some(choices) { rulebook.is_valid_in_all(nights, choices) })
    and (if alone.is_exhaustive { rulebook.is_best_in_all(nights, alone.choices) })
    and is_no_worse(nights, alone.choices, plan.usual_shift(night))
    and is_no_worse(nights, alone.choices, old_plan)
    and (if recommended is some(choices) { is_no_worse(nights, alone.choices, choices) })
}

spec fn is_no_worse(nights: [Night], best: List<Choice>?, other: [Choice]) -> Bool {
  night = nights.first() else return false
  if not rulebook.is_valid_in_all(nights, other) { return true }
  choices = best else return false
  rulebook.production(night, choices) >= rulebook.production(night, other)
}

pub fn Advice.new(prospects: Prospects, old_plan: [Choice], effort: Effort = Effort {}) -> Advice {
  claim result.prospects == prospects and result.old_plan == old_plan

  // A usual shift that's valid is only changed for more production.
  spec night = prospects.forecast()
  spec usual = plan.usual_shift(night)
  claim if rulebook.is_valid_in_all(prospects.every_night(), usual)
      and result.recommended is some(choices) {
    choices == usual or rulebook.production(night, choices) > rulebook.production(night, usual)
  }

  nights = prospects.nights()
  weathers =
    prospects.weathers[..if prospects.has_outlooks() { prospects.weathers.size } else { 0 }]
  (together, apart) = parallel.both_complete(
    () => best_for(nights, old_plan, effort),
    () => parallel.map(weathers, winds => best_for(winds.nights, old_plan, effort)),
  )

  // A search that stops early may be beaten by a plan that was found for other weathers.
  var best = together
  for own in apart { best = improved(nights, best, own.choices) }
  alone = List.filled_by(apart.size, at => improved(weathers[at].nights, apart[at], best.choices))
  Advice {
    prospects,
    old_plan,
    recommended: best.choices,
    is_exhaustive: best.is_exhaustive,
    alone,
  }
}

// On a tie, the usual shift comes first, since nothing has to change. The search's plan comes next,
// since the old one may have trucks running for a digger that's parked.
fn best_for(nights: [Night], old_plan: [Choice], effort: Effort) -> Outcome {
  found = all_winds.best_plan(nights, effort)
  var best = better_of(nights, none, plan.usual_shift(nights[0]))
  if found.choices is some(choices) { best = better_of(nights, best, choices) }
  Outcome { choices: better_of(nights, best, old_plan), is_exhaustive: found.is_exhaustive }
}

fn improved(nights: [Night], best: Outcome, rival: List<Choice>?) -> Outcome {
  choices = rival else return best
  Outcome { ..best, choices: better_of(nights, best.choices, choices) }
}

fn better_of(nights: [Night], best: List<Choice>?, rival: [Choice]) -> List<Choice>? {
  if not plan.is_valid_in_all(nights, rival) { return best }
  night = nights[0]
  if best is some(choices) and plan.production(night, choices) >= plan.production(night, rival) {
    return best
  }

  rival
}

// The harms, as a neighbour or a shift boss would put them, without the rulebook's sums.

// Whichever weather comes, and however quiet the others are, no machine is heard above a limit.
pub proof fn no_machine_is_too_loud(
  advice: Advice,
  weather: Size,
  wind: Size,
  machine: Size,
  home: Size,
) {
  claim if advice.recommended is some(choices)
      and advice.prospects.weathers.get(weather) is some(winds)
      and winds.nights.get(wind) is some(night)
      and rulebook.mode_of(night, choices, machine) is some(mode)
      and home < night.homes.size {
    mode.levels[home] <= night.homes[home].limit
  }
}

// Nobody is sent to dig with no truck to load.
pub proof fn no_digger_works_alone(advice: Advice, digger: Size) {
  claim if advice.recommended is some(choices)
      and digger < choices.size
      and advice.prospects.forecast().machines[digger].role is :digger(_)
      and choices[digger] != :parked {
    any truck in 0..choices.size {
      advice.prospects.forecast().machines[truck].role == :truck(digger)
        and choices[truck] != :parked
    }
  }
}

// Nobody is told that no plan exists when parking everything would do.
pub proof fn silence_is_never_ruled_out(advice: Advice, all_parked: List<Choice>) {
  require all_parked == advice.prospects.forecast().machines.map(_ => Choice.parked)
  claim if advice.is_exhaustive and advice.recommended is none {
    any machine in advice.prospects.forecast().machines { machine.role == :other(true) }
  }

  prove every night in advice.prospects.every_night() {
    every home in 0..night.homes.size { rulebook.meets_limit(night, all_parked, home) }
  }
}
