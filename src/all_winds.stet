// Searches for one plan that's valid in several winds. A home's limit in each wind is a limit of
// its own, so the search is given one Night that lists the home again for each wind.
import ./night { Machine, Mode, Night }
import ./plan
import ./rulebook
import ./search { Effort, Outcome }

// One home in one wind, by their positions.
data Hearing { wind: Size, home: Size }

// Each night is the same mine in another wind.
pub fn best_plan(nights: [Night], effort: Effort = Effort {}) -> Outcome {
  require nights.size > 0 and every night in nights { night.is_same_mine(nights[0]) }
  claim if result.choices is some(choices) { rulebook.is_valid_in_all(nights, choices) }
  claim if result.is_exhaustive { rulebook.is_best_in_all(nights, result.choices) }

  found = search.best_plan(merged(nights, hearings_of(nights)), effort)
  if found.choices is some(choices) and not plan.is_valid_in_all(nights, choices) {
    panic("the search's plan breaks a rule")
  }

  found
}

fn hearings_of(nights: [Night]) -> List<Hearing> {
  var hearings = List<Hearing>()
  for home in 0..nights[0].homes.size {
    for wind in 0..nights.size { hearings.push(Hearing { wind, home }) }
  }

  hearings
}

fn merged(nights: [Night], hearings: [Hearing]) -> Night {
  mine = nights[0]
  Night {
    homes: hearings.map(hearing => mine.homes[hearing.home]),
    machines: List.filled_by(mine.machines.size, at => merged_machine(nights, hearings, at)),
  }
}

fn merged_machine(nights: [Night], hearings: [Hearing], at: Size) -> Machine {
  machine = nights[0].machines[at]
  modes = List.filled_by(machine.modes.size, mode => Mode {
    ..machine.modes[mode],
    levels: hearings.map(each => nights[each.wind].machines[at].modes[mode].levels[each.home]),
  })

  Machine { name: machine.name, role: machine.role, modes }
}
