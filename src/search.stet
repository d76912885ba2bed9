// Searches for one plan that's valid in several winds. These are the steps, in order.
//
// 1. `all_winds` merges the winds into one night, which has a limit for each home in each wind.
// 2. `beam` looks for that night's best plan. It has `crews` list the ways to run each crew, and
//    `pricing` put a price on their noise. It may stop before it has ruled out a better plan.
// 3. If it stopped early with no plan, steps 1 and 2 are repeated for the machines that must run,
//    which `must_run` cuts out of the mine.
// 4. If it stopped early, `anneal` improves the plan by random moves.
import ./all_winds
import ./anneal
import ./beam
import ./effort { Effort }
import ./must_run
import ./night { Night }
import ./outcome { Outcome }
import ./plan
import ./rulebook

pub fn find_plan(nights: [Night], effort: Effort = Effort {}) -> Outcome {
  proved require rulebook.is_one_mine(nights)
  claim if result.choices is some(choices) { rulebook.is_valid_in_all(nights, choices) }
  claim if result.is_exhaustive { rulebook.is_best_in_all(nights, result.choices) }

  night = all_winds.merge(nights)
  var found = beam.best_plan(night, effort)
  if found.choices is none and not found.is_exhaustive { found = plan_for_must_run(nights, effort) }
  if found.choices is some(choices) and not found.is_exhaustive {
    found.choices = anneal.improve(night, choices, effort.moves)
  }

  if found.choices is some(choices) and not plan.is_valid_in_all(nights, choices) {
    panic("the search's plan breaks a rule")
  }

  found
}

// There's a valid plan exactly if the machines that must run have one with the rest parked. They're
// searched just as if the file had no others, so that those can't hide the answer.
fn plan_for_must_run(nights: [Night], effort: Effort) -> Outcome {
  proved require rulebook.is_one_mine(nights)
  claim if result.is_exhaustive { rulebook.is_best_in_all(nights, result.choices) }

  // If there are no others, this search has been made already.
  if nights[0].machines.all(machine => machine.must_run()) {
    return Outcome { choices: none, is_exhaustive: false }
  }

  found = beam.best_plan(all_winds.merge(must_run.by_themselves(nights)), effort)
  choices = found.choices else return found
  Outcome { choices: must_run.with_the_rest_parked(nights[0], choices), is_exhaustive: false }
}
