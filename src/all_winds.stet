// Searches for one plan that's valid in several winds. A home's limit in each wind is a limit of
// its own, so the search is given one Night that lists the home again for each wind.
part proofs/all_winds

import ./anneal
import ./beam
import ./effort { Effort }
import ./must_run
import ./night { Machine, Mode, Night }
import ./outcome { Outcome }
import ./plan { Choice }
import ./rulebook
import ./sound { Level }

// One home in one wind, by their positions.
data Hearing { wind: Size, home: Size }

pub fn best_plan(nights: [Night], effort: Effort = Effort {}) -> Outcome {
  proved require rulebook.is_one_mine(nights)
  claim if result.choices is some(choices) { rulebook.is_valid_in_all(nights, choices) }
  claim if result.is_exhaustive { rulebook.is_best_in_all(nights, result.choices) }

  hearings = hearings_of(nights)
  night = merged(nights, hearings)
  var found = beam.best_plan(night, effort)
  proof if found.is_exhaustive {
    the_best_is_best_in_all(night, nights, hearings, found.choices)
  }

  if found.choices is none and not found.is_exhaustive { found = plan_for_must_run(nights, effort) }
  if found.choices is some(choices) and not found.is_exhaustive {
    found.choices = anneal.improve(night, choices, effort.moves)
  }

  if found.choices is some(choices) and not plan.is_valid_in_all(nights, choices) {
    panic("the search's plan breaks a rule")
  }

  found
}

// There's a valid plan exactly if the machines that must run have one with the rest parked. They're
// searched just as if the file had no others, so that those can't hide the answer.
fn plan_for_must_run(nights: [Night], effort: Effort) -> Outcome {
  proved require rulebook.is_one_mine(nights)
  claim if result.is_exhaustive { rulebook.is_best_in_all(nights, result.choices) }

  // If there are no others, this search has been made already.
  if nights[0].machines.all(machine => machine.must_run()) {
    return Outcome { choices: none, is_exhaustive: false }
  }

  cut = must_run.by_themselves(nights)
  hearings = hearings_of(cut)
  night = merged(cut, hearings)
  found = beam.best_plan(night, effort)
  proof if found.is_exhaustive { the_best_is_best_in_all(night, cut, hearings, found.choices) }
  choices = found.choices else return found
  Outcome { choices: must_run.with_the_rest_parked(nights[0], choices), is_exhaustive: false }
}

// Leaves out a wind at a home if every mode is at least as loud there in another. A plan that meets
// the limit in that one meets it in both, and the search is slower for each limit that it's given.
// The search is slower for each limit that it's given, and most follow from others, so those are
// left out. A single wind keeps every home, since a search that stops early could answer
// differently.
fn hearings_of(nights: [Night]) -> List<Hearing> {
  claim are_within(result, nights)

  home_count = nights[0].homes.size
  if nights.size == 1 {
    return List.filled_by(home_count, home => Hearing { wind: 0, home })
  }

  var hearings = List<Hearing>()
  for home in 0..home_count {
    for wind in 0..nights.size {
      hearing = Hearing { wind, home }
      if hearings.any(kept => kept.is_as_strict_as(hearing, nights)) { continue }
      hearings.retain(kept => not hearing.is_as_strict_as(kept, nights))
      hearings.push(hearing)
    }
  }

  hearings
}

// Whether every mode comes at least as close to this limit, so that a plan that meets it meets
// both.
fn Hearing.is_as_strict_as(self, other: Hearing, nights: [Night]) -> Bool {
  gap = nights[0].homes[@home].limit - nights[0].homes[other.home].limit
  every at, machine in nights[0].machines {
    every mode in 0..machine.modes.size {
      @level(nights, at, mode) >= other.level(nights, at, mode) + gap
    }
  }
}

fn Hearing.level(self, nights: [Night], machine: Size, mode: Size) -> Level {
  nights[@wind].machines[machine].modes[mode].levels[@home]
}

fn merged(nights: [Night], hearings: [Hearing]) -> Night {
  claim is_merged(result, nights, hearings)

  mine = nights[0]
  Night {
    homes: hearings.map(hearing => mine.homes[hearing.home]),
    machines: List.filled_by(mine.machines.size, at => merged_machine(nights, hearings, at)),
  }
}

fn merged_machine(nights: [Night], hearings: [Hearing], at: Size) -> Machine {
  claim is_merged_machine(result, nights, hearings, at)

  machine = nights[0].machines[at]
  modes = List.filled_by(machine.modes.size, mode => Mode {
    ..machine.modes[mode],
    levels: hearings.map(each => each.level(nights, at, mode)),
  })

  Machine { name: machine.name, role: machine.role, modes }
}
