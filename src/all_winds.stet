// Merges several winds into one Night. A home's limit in each wind is a limit of its own, so that
// Night lists the home again for each wind.
part proofs/all_winds

import ./night { Machine, Mode, Night }
import ./plan { Choice }
import ./rulebook
import ./sound { Level }

// One home in one wind, by their positions.
data Hearing { wind: Size, home: Size }

pub fn merge(nights: [Night]) -> Night {
  proved require rulebook.is_one_mine(nights)
  claim every best: List<Choice>? {
    if rulebook.is_best(result, best) { rulebook.is_best_in_all(nights, best) }
  }

  hearings = hearings_of(nights)
  night = night_of(nights, hearings)
  prove every best: List<Choice>? {
    if rulebook.is_best(night, best) { rulebook.is_best_in_all(nights, best) }
  } by {
    the_best_is_best_in_all(night, nights, hearings, best)
  }

  night
}

// The search is slower for each limit that it's given, so this leaves out any that follows from a
// stricter one, at any home in any wind. A single wind keeps every home, since leaving some out
// could change the answer of a search that stops early.
fn hearings_of(nights: [Night]) -> List<Hearing> {
  claim are_within(result, nights)

  home_count = nights[0].homes.size
  if nights.size == 1 {
    return List.filled_by(home_count, home => Hearing { wind: 0, home })
  }

  var hearings = List<Hearing>()
  for home in 0..home_count {
    for wind in 0..nights.size {
      hearing = Hearing { wind, home }
      if hearings.any(kept => kept.is_as_strict_as(hearing, nights)) { continue }
      hearings.retain(kept => not hearing.is_as_strict_as(kept, nights))
      hearings.push(hearing)
    }
  }

  hearings
}

// Whether every mode comes at least as close to this limit, so that a plan that meets it meets
// both.
fn Hearing.is_as_strict_as(self, other: Hearing, nights: [Night]) -> Bool {
  gap = nights[0].homes[@home].limit - nights[0].homes[other.home].limit
  every at, machine in nights[0].machines {
    every mode in 0..machine.modes.size {
      @level(nights, at, mode) >= other.level(nights, at, mode) + gap
    }
  }
}

fn Hearing.level(self, nights: [Night], machine: Size, mode: Size) -> Level {
  nights[@wind].machines[machine].modes[mode].levels[@home]
}

fn night_of(nights: [Night], hearings: [Hearing]) -> Night {
  claim is_merged(result, nights, hearings)

  mine = nights[0]
  Night {
    homes: hearings.map(hearing => mine.homes[hearing.home]),
    machines: List.filled_by(mine.machines.size, at => merged_machine(nights, hearings, at)),
  }
}

fn merged_machine(nights: [Night], hearings: [Hearing], at: Size) -> Machine {
  claim is_merged_machine(result, nights, hearings, at)

  machine = nights[0].machines[at]
  modes = List.filled_by(machine.modes.size, mode => Mode {
    ..machine.modes[mode],
    levels: hearings.map(each => each.level(nights, at, mode)),
  })

  Machine { name: machine.name, role: machine.role, modes }
}
