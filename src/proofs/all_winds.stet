// Why the merged night's best plan is the best in all the winds. Each of its limits is a real one,
// so it allows every plan that the winds do, whichever limits were left out.
part of all_winds

spec fn are_within(hearings: [Hearing], nights: [Night]) -> Bool {
  every hearing in hearings {
    hearing.wind < nights.size and hearing.home < nights[0].homes.size
  }
}

spec fn given_level(nights: [Night], hearing: Hearing, machine: Int, mode: Int) -> Level? {
  (try (try (try nights.get(hearing.wind)).machines.get(machine)).modes.get(mode)).levels.get(
    hearing.home
  )
}

spec fn is_merged_machine(machine: Machine, nights: [Night], hearings: [Hearing], at: Int) -> Bool {
  nights.size > 0
    and 0 <= at < nights[0].machines.size
    and machine.is_same_as(nights[0].machines[at])
    and every position, mode in machine.modes {
      mode.levels.size == hearings.size and every home, hearing in hearings {
        given_level(nights, hearing, at, position) == mode.levels[home]
      }
    }
}

spec fn is_merged(night: Night, nights: [Night], hearings: [Hearing]) -> Bool {
  nights.size > 0
    and night.machines.size == nights[0].machines.size
    and night.homes.size == hearings.size
    and every home, hearing in hearings { nights[0].homes.get(hearing.home) == night.homes[home] }
    and every at, machine in night.machines { is_merged_machine(machine, nights, hearings, at) }
}

proof fn a_merged_limit_is_real(
  night: Night,
  nights: [Night],
  hearings: [Hearing],
  rival: [Choice],
  home: Size,
) {
  require rulebook.is_one_mine(nights), is_merged(night, nights, hearings)
  require home < hearings.size, are_within(hearings, nights)

  spec hearing = hearings[home]
  claim rulebook.meets_limit(night, rival, home)
    == rulebook.meets_limit(nights[hearing.wind], rival, hearing.home)

  prove every machine in 0..rival.size {
    rulebook.share_of(night, rival, machine, home)
      == rulebook.share_of(nights[hearing.wind], rival, machine, hearing.home)
  }
}

proof fn a_valid_plan_is_allowed(
  night: Night,
  nights: [Night],
  hearings: [Hearing],
  rival: [Choice],
) {
  require rulebook.is_one_mine(nights),
    is_merged(night, nights, hearings),
    are_within(hearings, nights)
  require rulebook.is_valid_in_all(nights, rival)
  claim rulebook.is_valid(night, rival)

  rulebook.only_noise_differs(night, nights[0], rival)
  prove every home in 0..hearings.size { rulebook.meets_limit(night, rival, home) } by {
    a_merged_limit_is_real(night, nights, hearings, rival, home)
  }
}

proof fn the_best_is_best_in_all(
  night: Night,
  nights: [Night],
  hearings: [Hearing],
  best: List<Choice>?,
) {
  require rulebook.is_one_mine(nights),
    is_merged(night, nights, hearings),
    are_within(hearings, nights)
  require rulebook.is_best(night, best)
  claim rulebook.is_best_in_all(nights, best)

  if best is some(choices) { rulebook.only_noise_differs(night, nights[0], choices) }
  prove every rival: List<Choice> {
    if rulebook.is_valid_in_all(nights, rival) {
      rulebook.is_valid(night, rival)
        and rulebook.production(night, rival) == rulebook.production(nights[0], rival)
    }
  } by {
    a_valid_plan_is_allowed(night, nights, hearings, rival)
    rulebook.only_noise_differs(night, nights[0], rival)
  }
}
