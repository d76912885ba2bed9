// Small random nights, and a slow model of SPEC.md that calls none of the program's code.
import random
import ./night { Home, Machine, Mode, Night, Role }
import ./plan { Choice }
import ./prospects { Prospects, Winds }
import ./sound { Decibels }

// It has up to eight machines. With so few values, ties and identical machines are common.
pub fn random_night(seed: u64) -> Night {
  var rng = random.new(seed), homes = List<Home>(), machines = List<Machine>()
  for at in 0..1 + rng.below(3) {
    homes.push(Home { name: "home {at}", limit: Decibels(34 + rng.below(8)) })
  }

  var roles = List<Role>()
  for _ in 0..rng.below(3) {
    digger = roles.size
    roles.push(:digger(1 + rng.below(2)))
    for _ in 0..min(1 + rng.below(3), 7 - digger) { roles.push(:truck(digger)) }
  }

  for _ in 0..rng.below(9 - roles.size) { roles.push(:other(rng.below(4) == 0)) }
  for at, role in roles {
    var modes = List<Mode>()
    for position in 0..1 + rng.below(2) {
      modes.push(Mode {
        name: "mode {position}",
        face: if rng.below(4) == 0 { "floor" } else { "top" },
        tonnes: rng.below(6) * 50 + rng.below(2),
        levels: homes.map(_ => Decibels(22 + rng.below(15))),
      })
    }

    is_twin = at > 0 and roles[at - 1] == role and rng.below(2) == 0
    if is_twin { modes = machines[at - 1].modes }
    machines.push(Machine { name: "machine {at}", role, modes })
  }

  Night { homes, machines }
}

pub fn every_plan(night: Night) -> List<List<Choice>> {
  var plans: List<List<Choice>> = [[]]
  for machine in night.machines {
    var longer = plans.map(start => start + [:parked])
    for mode in 0..machine.modes.size {
      longer.append(plans.map(start => start + [:running(mode)]))
    }

    plans = longer
  }

  plans
}

// Returns none if the plan breaks a rule.
pub fn tonnes(night: Night, choices: [Choice]) -> Int? {
  var working = List<(Size, Role, Mode)>(), total = 0
  for at, machine in night.machines {
    match choices[at] {
      :parked => if machine.role == :other(true) { return none }
      :running(mode) => working.push((at, machine.role, machine.modes[mode]))
    }
  }

  for at, home in night.homes {
    energy = working.sum(each => F64(10).pow(F64(each.2.levels[at] - home.limit) / 10.0))
    if energy > 1.0 { return none }
  }

  for (at, role, mode) in working {
    if role is :other(_) { total += mode.tonnes }
    if role is :digger(needed) {
      trucks = working.filter(each => each.1 == :truck(at) and each.2.face == mode.face)
      if trucks.size < needed { return none }
      total += min(mode.tonnes, trucks.sum(each => each.2.tonnes))
    }
  }

  total
}

pub fn most_tonnes(night: Night) -> Int? {
  every_plan(night).filter_map(choices => tonnes(night, choices)).max()
}

// A random night in up to four winds. A wind moves a home's levels together, and in some winds each
// mode is a little louder or quieter as well.
pub fn random_winds(seed: u64) -> List<Night> {
  var rng = random.new(~seed)
  List.filled_by(1 + rng.below(4), _ => {
    var night = random_night(seed)
    gains = night.homes.map(_ => rng.below(5) - 2)
    spread = 1 + rng.below(4)
    for edit machine in night.machines {
      for edit mode in machine.modes {
        for home, gain in gains { mode.levels[home] += Decibels(gain + rng.below(spread)) }
      }
    }

    night
  })
}

// The first wind is the forecast, and the others are outlooks of one or two winds.
pub fn random_prospects(seed: u64) -> Prospects {
  nights = random_winds(seed)
  var weathers: List<Winds> = [Winds { name: "forecast", nights: [nights[0]] }]
  for swing in nights[1..].chunks(2) {
    weathers.push(Winds { name: "outlook {weathers.size}", nights: copy swing })
  }

  Prospects { weathers }
}

// Returns none if the plan breaks a rule in any wind.
pub fn tonnes_in_all(nights: [Night], choices: [Choice]) -> Int? {
  if nights.any(night => tonnes(night, choices) is none) { return none }
  tonnes(nights[0], choices)
}

pub fn most_tonnes_in_all(nights: [Night]) -> Int? {
  every_plan(nights[0]).filter_map(choices => tonnes_in_all(nights, choices)).max()
}

// Whether an easy change to a valid plan gives a valid plan that produces more.
pub fn has_easy_gain(nights: [Night], choices: [Choice]) -> Bool {
  before = tonnes_in_all(nights, choices) else panic("the plan breaks a rule")
  easy_changes(nights[0], choices).any(rival => (tonnes_in_all(nights, rival) else -1) > before)
}

// Every plan, valid or not, in which one machine takes any of its modes and the rest stay as they
// are. If it's a digger, its trucks may also all take their modes of one name, and those that have
// none of that name park.
fn easy_changes(night: Night, choices: [Choice]) -> List<List<Choice>> {
  names = Set.of(night.machines.flat_map(machine => machine.modes.map(mode => mode.name)))
  var rivals = List<List<Choice>>()
  for at, machine in night.machines {
    for mode in 0..machine.modes.size {
      var rival = copy choices
      rival[at] = :running(mode)
      rivals.push(rival)
      for name in names {
        for truck, other in night.machines {
          if other.role != :truck(at) { continue }
          rival[truck] = :parked
          for position, hauling in other.modes {
            if hauling.name == name { rival[truck] = :running(position) }
          }
        }

        rivals.push(rival)
      }
    }
  }

  rivals
}

// Whether a machine could be parked, or a whole crew, with no rule broken and no tonnes lost.
pub fn has_spare(night: Night, choices: [Choice]) -> Bool {
  any at, choice in choices {
    fewer = List.filled_by(choices.size, other => {
      if other == at or night.machines[other].role == :truck(at) { :parked } else { choices[other] }
    })

    choice != :parked and tonnes(night, fewer) == tonnes(night, choices)
  }
}
