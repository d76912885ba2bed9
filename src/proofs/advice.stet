// The harms that no Advice can do, as a neighbour or a shift boss would put them, without the
// rulebook's sums.
part of advice

// Whichever weather comes, and from whichever of its directions, the plan keeps every rule.
pub proof fn no_wind_is_missed(advice: Advice, weather: Size, wind: Size) {
  claim if advice.recommended.choices is some(choices)
      and advice.prospects.weathers.get(weather) is some(winds)
      and winds.nights.get(wind) is some(night) {
    rulebook.is_valid(night, choices)
  }
}

// However quiet the others are, no machine is heard above a home's limit.
pub proof fn no_machine_is_too_loud(
  advice: Advice,
  weather: Size,
  wind: Size,
  machine: Size,
  home: Size,
) {
  claim if advice.recommended.choices is some(choices)
      and advice.prospects.weathers.get(weather) is some(winds)
      and winds.nights.get(wind) is some(night)
      and rulebook.mode_of(night, choices, machine) is some(mode)
      and home < night.homes.size {
    mode.levels[home] <= night.homes[home].limit
  }

  if advice.recommended.choices is some(choices)
      and advice.prospects.weathers.get(weather) is some(winds)
      and winds.nights.get(wind) is some(night) {
    one_is_within_the_limit(night, choices, machine, home)
  }
}

proof fn one_is_within_the_limit(night: Night, choices: [Choice], machine: Size, home: Size) {
  require rulebook.is_valid(night, choices)
  claim if rulebook.mode_of(night, choices, machine) is some(mode) and home < night.homes.size {
    mode.levels[home] <= night.homes[home].limit
  }
}

// Nobody is sent to dig with no truck to load.
pub proof fn no_digger_works_alone(advice: Advice, digger: Size) {
  claim if advice.recommended.choices is some(choices)
      and digger < choices.size
      and advice.prospects.forecast().machines[digger].role is :digger(_)
      and choices[digger] != :parked {
    any truck in 0..choices.size {
      advice.prospects.forecast().machines[truck].role == :truck(digger)
        and choices[truck] != :parked
    }
  }

  no_wind_is_missed(advice, 0, 0)
}

// No dozer or drill stands idle that could be producing, with nothing else changed.
pub proof fn no_tonnes_are_left_idle(advice: Advice, started: List<Choice>, machine: Size) {
  spec night = advice.prospects.forecast()

  require advice.recommended.choices is some(choices)
    and machine < choices.size
    and choices[machine] == :parked
    and rulebook.changes_only(choices, started, machine)
  require machine < night.machines.size and night.machines[machine].role is :other(_)
  require rulebook.mode_of(night, started, machine) is some(mode) and mode.tonnes > 0

  claim not rulebook.is_valid_in_all(advice.prospects.every_night(), started)

  advice.prospects.lists_each_night()
  if advice.recommended.choices is some(choices) {
    starting_adds_tonnes(night, choices, started, machine)
  }
}

proof fn starting_adds_tonnes(night: Night, choices: [Choice], started: [Choice], machine: Size) {
  require machine < choices.size, choices[machine] == :parked
  require rulebook.changes_only(choices, started, machine)
  require machine < night.machines.size and night.machines[machine].role is :other(_)
  require rulebook.mode_of(night, started, machine) is some(mode) and mode.tonnes > 0
  claim rulebook.production(night, started) > rulebook.production(night, choices)

  prove every at in 0..choices.size {
    at == machine
      or rulebook.output_of(night, started, at) == rulebook.output_of(night, choices, at)
  } by {
    prove every truck in 0..choices.size {
      at == machine
        or (rulebook.serves(night, started, truck, at) == rulebook.serves(night, choices, truck, at)
          and rulebook.hauled_by(night, started, truck, at)
            == rulebook.hauled_by(night, choices, truck, at))
    }
  }

  prove rulebook.output_of(night, started, machine) > rulebook.output_of(night, choices, machine)
}

// Nobody is told that no plan exists when parking everything would do.
pub proof fn silence_is_never_ruled_out(advice: Advice, all_parked: List<Choice>) {
  require all_parked == advice.prospects.forecast().machines.map(_ => Choice.parked)
  claim if advice.recommended.is_exhaustive and advice.recommended.choices is none {
    any machine in advice.prospects.forecast().machines { machine.role == :other(true) }
  }

  advice.prospects.lists_each_night()
  prove every night in advice.prospects.every_night() {
    every home in 0..night.homes.size { rulebook.meets_limit(night, all_parked, home) }
  }

  if not advice.prospects.forecast().machines.any(machine => machine.role == :other(true)) {
    prove every night in advice.prospects.every_night() { rulebook.is_valid(night, all_parked) }
  }
}
