// Decides what to recommend. The old module's plan and the usual shift may break a rule, so every
// plan is checked here, and the claims say that no Advice can skip that check.
import parallel
import ./easy_changes
import ./effort { Effort }
import ./night { Night }
import ./outcome { Outcome }
import ./plan { Choice }
import ./prospects { Prospects, Winds }
import ./rulebook
import ./search

pub type Advice {
  pub readonly prospects: Prospects,
  pub readonly old_plan: List<Choice>,
  pub readonly recommended: List<Choice>?,  // none if no valid plan was found
  pub readonly is_exhaustive: Bool,  // whether the search ruled out anything better
  pub readonly alone: List<Outcome>,  // for each weather, the best plan if only it had to be met
}
  // In every wind, every home's limit is met, each machine has one mode, and no digger lacks
  // trucks.
  claim if @recommended is some(choices) {
    rulebook.is_valid_in_all(@prospects.every_night(), choices)
  }

  // Neither the old plan nor the usual shift is valid and more productive.
  claim is_no_worse(@prospects.every_night(), @recommended, @old_plan)
  claim is_no_worse(@prospects.every_night(), @recommended, plan.usual_shift(@prospects.forecast()))

  // If the search wasn't cut short, no valid plan at all is more productive.
  claim if @is_exhaustive {
    rulebook.is_best_in_all(@prospects.every_night(), @recommended)
  }

  // Even if it was, no easy change gives a valid plan that's more productive.
  claim if @recommended is some(choices) {
    rulebook.is_best_of_easy_changes(@prospects.every_night(), choices)
  }

  // With no outlooks, there's nothing to plan for alone.
  claim @alone.size == if @prospects.has_outlooks() { @prospects.weathers.size } else { 0 }
  claim @alone.size <= @prospects.weathers.size and every at, own in @alone {
    is_fair_alone(@prospects.weathers[at].nights, own, @recommended, @old_plan)
  }

// The same rules hold for one weather's own plan, and no plan in the report beats it there.
spec fn is_fair_alone(
  nights: [Night],
  alone: Outcome,
  recommended: List<Choice>?,
  old_plan: [Choice],
) -> Bool {
  night = nights.first() else return false
  is_sound(nights, alone)
    and resists_easy_changes(nights, alone.choices)
    and is_no_worse(nights, alone.choices, plan.usual_shift(night))
    and is_no_worse(nights, alone.choices, old_plan)
    and (if recommended is some(choices) { is_no_worse(nights, alone.choices, choices) })
}

spec fn is_sound(nights: [Night], best: Outcome) -> Bool {
  (if best.choices is some(choices) { rulebook.is_valid_in_all(nights, choices) })
    and (if best.is_exhaustive { rulebook.is_best_in_all(nights, best.choices) })
}

spec fn resists_easy_changes(nights: [Night], best: List<Choice>?) -> Bool {
  if best is some(choices) { rulebook.is_best_of_easy_changes(nights, choices) }
}

spec fn is_no_worse(nights: [Night], best: List<Choice>?, other: [Choice]) -> Bool {
  night = nights.first() else return false
  if not rulebook.is_valid_in_all(nights, other) { return true }
  choices = best else return false
  rulebook.production(night, choices) >= rulebook.production(night, other)
}

spec fn keeps_usual(nights: [Night], best: List<Choice>?) -> Bool {
  night = nights.first() else return false
  usual = plan.usual_shift(night)
  if not rulebook.is_valid_in_all(nights, usual) { return true }
  choices = best else return false
  choices == usual or rulebook.production(night, choices) > rulebook.production(night, usual)
}

// What holds of the best plan for some winds, whether they're one weather's or every weather's.
spec fn is_settled(nights: [Night], best: Outcome, old_plan: [Choice]) -> Bool {
  is_sound(nights, best)
    and resists_easy_changes(nights, best.choices)
    and keeps_usual(nights, best.choices)
    and is_no_worse(nights, best.choices, old_plan)
}

pub fn Advice.new(prospects: Prospects, old_plan: [Choice], effort: Effort = Effort {}) -> Advice {
  claim result.prospects == prospects and result.old_plan == old_plan

  // A usual shift that's valid is only changed for more production.
  claim keeps_usual(prospects.every_night(), result.recommended)

  nights = prospects.nights()
  weathers =
    prospects.weathers[..if prospects.has_outlooks() { prospects.weathers.size } else { 0 }]
  (together, apart) = parallel.both_complete(
    () => best_for(nights, old_plan, effort),
    () => best_for_each(weathers, old_plan, effort),
  )

  // A search that stops early may be beaten by a plan that was found for other weathers. Easy
  // changes may then improve on that plan, so they're passed back and forth until none gains.
  var best = together, alone = apart
  loop {
    invariant is_settled(nights, best, old_plan) and are_settled(weathers, alone, old_plan)

    for own in alone {
      invariant is_settled(nights, best, old_plan)

      best = improved(nights, best, own.choices)
    }

    next = improved_each(weathers, alone, best.choices)
    if next == alone { break }
    alone = next
  }

  prove every at, own in alone {
    is_fair_alone(weathers[at].nights, own, best.choices, old_plan)
  }

  Advice {
    prospects,
    old_plan,
    recommended: best.choices,
    is_exhaustive: best.is_exhaustive,
    alone,
  }
}

spec fn are_settled(weathers: [Winds], alone: [Outcome], old_plan: [Choice]) -> Bool {
  alone.size == weathers.size
    and every at, own in alone { is_settled(weathers[at].nights, own, old_plan) }
}

fn best_for_each(weathers: [Winds], old_plan: [Choice], effort: Effort) -> List<Outcome> {
  proved require every winds in weathers { rulebook.is_one_mine(winds.nights) }
  claim are_settled(weathers, result, old_plan)

  parallel.filled_by(weathers.size, at => best_for(weathers[at].nights, old_plan, effort))
}

// On a tie, the usual shift comes first, since nothing has to change. The search's plan comes next,
// since the old one may have trucks running for a digger that's parked.
fn best_for(nights: [Night], old_plan: [Choice], effort: Effort) -> Outcome {
  proved require rulebook.is_one_mine(nights)
  claim is_settled(nights, result, old_plan)

  found = search.find_plan(nights, effort)
  var best = better_of(nights, none, plan.usual_shift(nights[0]))
  if found.choices is some(choices) { best = better_of(nights, best, choices) }
  best = better_of(nights, best, old_plan)
  after_easy_changes(nights, Outcome { choices: best, is_exhaustive: found.is_exhaustive })
}

fn after_easy_changes(nights: [Night], best: Outcome) -> Outcome {
  proved require rulebook.is_one_mine(nights) and is_sound(nights, best)
  claim is_sound(nights, result) and resists_easy_changes(nights, result.choices)
  claim if keeps_usual(nights, best.choices) { keeps_usual(nights, result.choices) }
  claim every other: List<Choice> {
    if is_no_worse(nights, best.choices, other) { is_no_worse(nights, result.choices, other) }
  }

  if best.is_exhaustive { return best }
  choices = best.choices else return best
  Outcome { ..best, choices: easy_changes.make_all(nights, choices) }
}

fn improved_each(weathers: [Winds], alone: [Outcome], rival: List<Choice>?) -> List<Outcome> {
  proved require every winds in weathers { rulebook.is_one_mine(winds.nights) }
  proved require alone.size == weathers.size
    and every at, own in alone { is_sound(weathers[at].nights, own) }
  claim every old_plan: List<Choice> {
    if are_settled(weathers, alone, old_plan) { are_settled(weathers, result, old_plan) }
  }

  claim result.size == weathers.size
    and if rival is some(choices) {
      every at, own in result { is_no_worse(weathers[at].nights, own.choices, choices) }
    }

  List.filled_by(alone.size, at => improved(weathers[at].nights, alone[at], rival))
}

fn improved(nights: [Night], best: Outcome, rival: List<Choice>?) -> Outcome {
  proved require rulebook.is_one_mine(nights) and is_sound(nights, best)
  claim every old_plan: List<Choice> {
    if is_settled(nights, best, old_plan) { is_settled(nights, result, old_plan) }
  }

  claim if rival is some(choices) { is_no_worse(nights, result.choices, choices) }

  choices = rival else return best
  better = better_of(nights, best.choices, choices)
  if better == best.choices { return best }
  after_easy_changes(nights, Outcome { ..best, choices: better })
}

fn better_of(nights: [Night], best: List<Choice>?, rival: [Choice]) -> List<Choice>? {
  if not plan.is_valid_in_all(nights, rival) { return best }
  night = nights[0]
  if best is some(choices) and plan.production(night, choices) >= plan.production(night, rival) {
    return best
  }

  rival
}

// The harms, as a neighbour or a shift boss would put them, without the rulebook's sums.

// Whichever weather comes, and from whichever of its directions, the plan keeps every rule.
pub proof fn no_wind_is_missed(advice: Advice, weather: Size, wind: Size) {
  claim if advice.recommended is some(choices)
      and advice.prospects.weathers.get(weather) is some(winds)
      and winds.nights.get(wind) is some(night) {
    rulebook.is_valid(night, choices)
  }
}

// However quiet the others are, no machine is heard above a home's limit.
pub proof fn no_machine_is_too_loud(
  advice: Advice,
  weather: Size,
  wind: Size,
  machine: Size,
  home: Size,
) {
  claim if advice.recommended is some(choices)
      and advice.prospects.weathers.get(weather) is some(winds)
      and winds.nights.get(wind) is some(night)
      and rulebook.mode_of(night, choices, machine) is some(mode)
      and home < night.homes.size {
    mode.levels[home] <= night.homes[home].limit
  }

  if advice.recommended is some(choices)
      and advice.prospects.weathers.get(weather) is some(winds)
      and winds.nights.get(wind) is some(night) {
    one_is_within_the_limit(night, choices, machine, home)
  }
}

proof fn one_is_within_the_limit(night: Night, choices: [Choice], machine: Size, home: Size) {
  require rulebook.is_valid(night, choices)
  claim if rulebook.mode_of(night, choices, machine) is some(mode) and home < night.homes.size {
    mode.levels[home] <= night.homes[home].limit
  }
}

// Nobody is sent to dig with no truck to load.
pub proof fn no_digger_works_alone(advice: Advice, digger: Size) {
  claim if advice.recommended is some(choices)
      and digger < choices.size
      and advice.prospects.forecast().machines[digger].role is :digger(_)
      and choices[digger] != :parked {
    any truck in 0..choices.size {
      advice.prospects.forecast().machines[truck].role == :truck(digger)
        and choices[truck] != :parked
    }
  }

  no_wind_is_missed(advice, 0, 0)
}

// No dozer or drill stands idle that could be producing, with nothing else changed.
pub proof fn no_tonnes_are_left_idle(advice: Advice, started: List<Choice>, machine: Size) {
  spec night = advice.prospects.forecast()

  require advice.recommended is some(choices)
    and machine < choices.size
    and choices[machine] == :parked
    and rulebook.changes_only(choices, started, machine)
  require machine < night.machines.size and night.machines[machine].role is :other(_)
  require rulebook.mode_of(night, started, machine) is some(mode) and mode.tonnes > 0

  claim not rulebook.is_valid_in_all(advice.prospects.every_night(), started)

  advice.prospects.lists_each_night()
  if advice.recommended is some(choices) { starting_adds_tonnes(night, choices, started, machine) }
}

proof fn starting_adds_tonnes(night: Night, choices: [Choice], started: [Choice], machine: Size) {
  require machine < choices.size, choices[machine] == :parked
  require rulebook.changes_only(choices, started, machine)
  require machine < night.machines.size and night.machines[machine].role is :other(_)
  require rulebook.mode_of(night, started, machine) is some(mode) and mode.tonnes > 0
  claim rulebook.production(night, started) > rulebook.production(night, choices)

  prove every at in 0..choices.size {
    at == machine
      or rulebook.output_of(night, started, at) == rulebook.output_of(night, choices, at)
  } by {
    prove every truck in 0..choices.size {
      at == machine
        or (rulebook.serves(night, started, truck, at) == rulebook.serves(night, choices, truck, at)
          and rulebook.hauled_by(night, started, truck, at)
            == rulebook.hauled_by(night, choices, truck, at))
    }
  }

  prove rulebook.output_of(night, started, machine) > rulebook.output_of(night, choices, machine)
}

// Nobody is told that no plan exists when parking everything would do.
pub proof fn silence_is_never_ruled_out(advice: Advice, all_parked: List<Choice>) {
  require all_parked == advice.prospects.forecast().machines.map(_ => Choice.parked)
  claim if advice.is_exhaustive and advice.recommended is none {
    any machine in advice.prospects.forecast().machines { machine.role == :other(true) }
  }

  advice.prospects.lists_each_night()
  prove every night in advice.prospects.every_night() {
    every home in 0..night.homes.size { rulebook.meets_limit(night, all_parked, home) }
  }

  if not advice.prospects.forecast().machines.any(machine => machine.role == :other(true)) {
    prove every night in advice.prospects.every_night() { rulebook.is_valid(night, all_parked) }
  }
}
