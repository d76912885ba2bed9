// Searches for one plan that's valid in several winds. These are the steps, in order.
//
// 1. `all_winds` merges the winds into one night, which has a limit for each home in each wind.
// 2. `beam` looks for that night's best plan. It has `crews` list the ways to run each crew, and
//    `pricing` put a price on their noise. It may stop before it has ruled out a better plan.
// 3. If it stopped early with no plan, steps 1 and 2 are repeated for the machines that must run,
//    which `must_run` cuts out of the mine.
// 4. If it stopped early, `anneal` improves the plan by random moves.
// 5. The usual shift or the old plan takes its place, if that's valid and better.
// 6. If it stopped early, `easy_changes` makes any easy change that gains.
//
// `settle` takes them all, and `find_plan` the first four. If the site has outlooks, `exchange`
// then offers other weathers' plans to `resettle`, which repeats the last two for each.
import ./all_winds
import ./anneal
import ./beam
import ./easy_changes
import ./effort { Effort }
import ./must_run
import ./night { Night }
import ./outcome { Outcome, is_no_worse, is_settled, is_sound, keeps_usual, resists_easy_changes }
import ./plan { Choice }
import ./rulebook

// On a tie, the usual shift comes first, since nothing has to change. The search's plan comes next,
// since the old one may have trucks running for a digger that's parked.
pub fn settle(nights: [Night], old_plan: [Choice], effort: Effort) -> Outcome {
  proved require rulebook.is_one_mine(nights)
  claim is_settled(nights, result, old_plan)

  found = find_plan(nights, effort)
  var best = keep_or_replace(nights, none, plan.usual_shift(nights[0]))
  if found.choices is some(choices) { best = keep_or_replace(nights, best, choices) }
  best = keep_or_replace(nights, best, old_plan)
  make_easy_changes(nights, Outcome { choices: best, is_exhaustive: found.is_exhaustive })
}

// Starts again from the rival, if that's valid here and produces more than the settled plan.
pub fn resettle(nights: [Night], best: Outcome, rival: List<Choice>?) -> Outcome {
  proved require rulebook.is_one_mine(nights) and is_sound(nights, best)
  claim every old_plan: List<Choice> {
    if is_settled(nights, best, old_plan) { is_settled(nights, result, old_plan) }
  }

  claim if rival is some(choices) { is_no_worse(nights, result.choices, choices) }

  choices = rival else return best
  better = keep_or_replace(nights, best.choices, choices)
  if better == best.choices { return best }
  make_easy_changes(nights, Outcome { ..best, choices: better })
}

pub fn find_plan(nights: [Night], effort: Effort = Effort {}) -> Outcome {
  proved require rulebook.is_one_mine(nights)
  claim if result.choices is some(choices) { rulebook.is_valid_in_all(nights, choices) }
  claim if result.is_exhaustive { rulebook.is_best_in_all(nights, result.choices) }

  night = all_winds.merge(nights)
  var found = beam.best_plan(night, effort)
  if found.choices is none and not found.is_exhaustive { found = plan_for_must_run(nights, effort) }
  if found.choices is some(choices) and not found.is_exhaustive {
    found.choices = anneal.improve(night, choices, effort.moves)
  }

  if found.choices is some(choices) and not plan.is_valid_in_all(nights, choices) {
    panic("the search's plan breaks a rule")
  }

  found
}

// There's a valid plan exactly if the machines that must run have one with the rest parked. They're
// searched just as if the file had no others, so that those can't hide the answer.
fn plan_for_must_run(nights: [Night], effort: Effort) -> Outcome {
  proved require rulebook.is_one_mine(nights)
  claim if result.is_exhaustive { rulebook.is_best_in_all(nights, result.choices) }

  // If there are no others, this search has been made already.
  if nights[0].machines.all(machine => machine.must_run()) {
    return Outcome { choices: none, is_exhaustive: false }
  }

  found = beam.best_plan(all_winds.merge(must_run.by_themselves(nights)), effort)
  choices = found.choices else return found
  Outcome { choices: must_run.with_the_rest_parked(nights[0], choices), is_exhaustive: false }
}

// The rival only replaces the best plan so far if it's valid and produces more.
fn keep_or_replace(nights: [Night], best: List<Choice>?, rival: [Choice]) -> List<Choice>? {
  if not plan.is_valid_in_all(nights, rival) { return best }
  night = nights[0]
  if best is some(choices) and plan.production(night, choices) >= plan.production(night, rival) {
    return best
  }

  rival
}

fn make_easy_changes(nights: [Night], best: Outcome) -> Outcome {
  proved require rulebook.is_one_mine(nights) and is_sound(nights, best)
  claim is_sound(nights, result) and resists_easy_changes(nights, result.choices)
  claim if keeps_usual(nights, best.choices) { keeps_usual(nights, result.choices) }
  claim every other: List<Choice> {
    if is_no_worse(nights, best.choices, other) { is_no_worse(nights, result.choices, other) }
  }

  if best.is_exhaustive { return best }
  choices = best.choices else return best
  Outcome { ..best, choices: easy_changes.make_all(nights, choices) }
}
