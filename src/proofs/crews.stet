// Why a crew that wasn't thinned has a lineup as good as its part in any valid plan. The proof
// follows that rival plan one truck at a time, and shows that some lineup always keeps up with it.
part of crews

spec fn fits(target: Target) -> Bool {
  every share in target.shares { share <= whole }
}

spec fn mode_share(night: Night, mode: Mode, home: Int) -> Int {
  opaque

  claim result >= 0

  level = mode.levels.get(home) else return 0
  listener = night.homes.get(home) else return 0
  sound.share(level, listener.limit)
}

spec fn silence(night: Night) -> Target {
  Target { tonnes: 0, shares: range_list(0, night.homes.size).map(_ => 0) }
}

spec fn alone(night: Night, mode: Mode) -> Target {
  Target {
    tonnes: mode.tonnes,
    shares: range_list(0, night.homes.size).map(home => mode_share(night, mode, home)),
  }
}

spec fn plus_truck(target: Target, night: Night, digging: Mode, hauling: Mode) -> Target {
  Target {
    tonnes: min(target.tonnes + hauling.tonnes, digging.tonnes),
    shares: range_list(0, night.homes.size).map(home => {
      (target.shares.get(home) else 0) + mode_share(night, hauling, home)
    }),
    trucks_missing: max(target.trucks_missing - 1, 0),
  }
}

// Whether `longer` lets one more truck park, or haul in any of these modes.
spec fn extends(
  longer: [Lineup],
  lineups: [Lineup],
  night: Night,
  digging: Mode,
  modes: [Mode],
) -> Bool {
  every target: Target {
    if covers(lineups, target) and target.shares.size == night.homes.size {
      covers(longer, target) and every hauling in modes {
        if hauling.face == digging.face {
          covers(longer, plus_truck(target, night, digging, hauling))
        }
      }
    }
  }
}

spec fn trucks_needed_by(night: Night, digger: Int) -> Int {
  if night.machines.get(digger)?.role is some(:digger(needed)) { needed } else { 0 }
}

spec fn needs(night: Night, digger: Int, trucks_needed: Int) -> Bool {
  trucks_needed_by(night, digger) == trucks_needed and trucks_needed > 0
}

spec fn hauls_for(night: Night, truck: Int, digger: Int) -> Bool {
  night.machines.get(truck)?.role is some(:truck(owner)) and owner == digger
}

// What the rival does with a digger and some of its trucks.
spec fn target_so_far(night: Night, rival: [Choice], digger: Int, trucks: [Size]) -> Target {
  opaque
  dug = rulebook.mode_of(night, rival, digger)?.tonnes else 0
  serving = trucks.count(truck => rulebook.serves(night, rival, truck, digger))
  Target {
    tonnes: min(dug, trucks.sum(truck => rulebook.hauled_by(night, rival, truck, digger))),
    shares: range_list(0, night.homes.size)
      .map(home => share_so_far(night, rival, digger, trucks, home)),
    trucks_missing: max(trucks_needed_by(night, digger) - serving, 0),
  }
}

spec fn share_so_far(night: Night, rival: [Choice], digger: Int, trucks: [Size], home: Int) -> Int {
  rulebook.share_of(night, rival, digger, home)
    + trucks.sum(truck => rulebook.share_of(night, rival, truck, home))
}

spec fn runs_in(rival: [Choice], machine: Int, position: Int) -> Bool {
  rival.get(machine) is some(:running(mode)) and mode == position
}

// Whether the lineups cover each rival that digs in this mode, and that could still turn out valid.
spec fn keeps_up(
  lineups: [Lineup],
  night: Night,
  digger: Int,
  position: Int,
  trucks: [Size],
  trucks_left: Int,
) -> Bool {
  every rival: List<Choice> {
    target = target_so_far(night, rival, digger, trucks)
    if runs_in(rival, digger, position) and fits(target) and target.trucks_missing <= trucks_left {
      covers(lineups, target)
    }
  }
}

// Whether any lineup that meets `hard` meets `easy` too.
spec fn is_as_hard(hard: Target, easy: Target) -> Bool {
  hard.tonnes >= easy.tonnes
    and hard.trucks_missing <= easy.trucks_missing
    and hard.shares.size == easy.shares.size
    and every home, share in hard.shares { share <= easy.shares[home] }
}

proof fn one_more_truck(
  night: Night,
  rival: [Choice],
  digger: Size,
  digging: Mode,
  trucks: [Size],
  done: Size,
) {
  require done < trucks.size, rulebook.mode_of(night, rival, digger) == digging

  spec earlier = target_so_far(night, rival, digger, trucks[..done])
  spec later = target_so_far(night, rival, digger, trucks[..done + 1])
  claim earlier.shares.size == night.homes.size
    and earlier.trucks_missing <= later.trucks_missing + 1
  claim if fits(later) { fits(earlier) }
  claim if rulebook.serves(night, rival, trucks[done], digger) {
    rulebook.mode_of(night, rival, trucks[done]) is some(hauling)
      and is_as_hard(plus_truck(earlier, night, digging, hauling), later)
  } else {
    is_as_hard(earlier, later)
  }

  prove every home in 0..night.homes.size {
    later.shares[home] == earlier.shares[home] + rulebook.share_of(night, rival, trucks[done], home)
  }
}

proof fn a_truck_keeps_up(
  shorter: [Lineup],
  extended: [Lineup],
  kept: [Lineup],
  night: Night,
  digger: Size,
  position: Size,
  trucks: [Size],
  done: Size,
) {
  require digger < night.machines.size, position < night.machines[digger].modes.size
  require done < trucks.size, trucks[done] < night.machines.size

  spec digging = night.machines[digger].modes[position]
  spec left = trucks.size - done - 1

  require keeps_up(shorter, night, digger, position, trucks[..done], left + 1)
  require extends(extended, shorter, night, digging, night.machines[trucks[done]].modes)
  require every target: Target {
    if covers(extended, target) and fits(target) and target.trucks_missing <= left {
      covers(kept, target)
    }
  }

  claim keeps_up(kept, night, digger, position, trucks[..done + 1], left)

  prove every rival: List<Choice> {
    if runs_in(rival, digger, position)
        and fits(target_so_far(night, rival, digger, trucks[..done + 1]))
        and target_so_far(night, rival, digger, trucks[..done + 1]).trucks_missing <= left {
      covers(extended, target_so_far(night, rival, digger, trucks[..done + 1]))
    }
  } by {
    one_more_truck(night, rival, digger, digging, trucks, done)
  }
}

proof fn a_valid_target_fits(night: Night, rival: [Choice], leader: Int) {
  require rulebook.is_valid(night, rival)
  claim fits(target_for(night, rival, leader))

  prove every home in 0..night.homes.size { crew_share(night, rival, leader, home) <= whole }
}

proof fn valid_targets_fit(night: Night, leader: Int) {
  claim every rival: List<Choice> {
    if rulebook.is_valid(night, rival) { fits(target_for(night, rival, leader)) }
  }
}

proof fn a_crew_has_its_leaders_share(night: Night, rival: [Choice], leader: Size, home: Int) {
  require is_leader(night, leader)
  claim crew_share(night, rival, leader, home) >= rulebook.share_of(night, rival, leader, home) >= 0
}

proof fn lone_crew_is_complete(lineups: [Lineup], night: Night, at: Size) {
  require at < night.machines.size, night.machines[at].role is :other(_)
  require night.machines[at].role == :other(true) or covers(lineups, silence(night))
  require every mode in night.machines[at].modes { covers(lineups, alone(night, mode)) }
  claim is_complete(lineups, night, at)

  prove every rival: List<Choice> {
    if rulebook.is_valid(night, rival) { covers(lineups, target_for(night, rival, at)) }
  } by {
    a_leader_alone_is_as_hard(night, rival, at)
  }
}

proof fn a_leader_alone_is_as_hard(night: Night, rival: [Choice], leader: Size) {
  require is_leader(night, leader)
  claim match rulebook.mode_of(night, rival, leader) {
    some(mode) => is_as_hard(alone(night, mode), target_for(night, rival, leader))
    none => is_as_hard(silence(night), target_for(night, rival, leader))
  }

  prove every home in 0..night.homes.size {
    crew_share(night, rival, leader, home) >= rulebook.share_of(night, rival, leader, home)
  } by {
    a_crew_has_its_leaders_share(night, rival, leader, home)
  }
}

proof fn a_crew_is_a_digger_and_trucks(
  night: Night,
  rival: [Choice],
  digger: Size,
  home: Int,
  count: Size,
) {
  require is_leader(night, digger)
  claim range_list(0, count).sum(at => {
    if leader_of(night, at) == digger { rulebook.share_of(night, rival, at, home) } else { 0 }
  })
    == (if digger < count { rulebook.share_of(night, rival, digger, home) } else { 0 })
      + range_list(0, count)
        .filter(each => hauls_for(night, each, digger))
        .sum(truck => rulebook.share_of(night, rival, truck, home))

  if count > 0 {
    a_crew_is_a_digger_and_trucks(night, rival, digger, home, count - 1)
  }
}

proof fn only_its_trucks_serve(night: Night, rival: [Choice], digger: Size, count: Size) {
  spec machines = range_list(0, count)
  spec trucks = machines.filter(each => hauls_for(night, each, digger))
  claim trucks.count(truck => rulebook.serves(night, rival, truck, digger))
    == machines.count(truck => rulebook.serves(night, rival, truck, digger))
  claim trucks.sum(truck => rulebook.hauled_by(night, rival, truck, digger))
    == machines.sum(truck => rulebook.hauled_by(night, rival, truck, digger))

  if count > 0 { only_its_trucks_serve(night, rival, digger, count - 1) }
}

proof fn all_its_trucks_are_as_hard(night: Night, rival: [Choice], digger: Size, trucks: [Size]) {
  require rulebook.is_valid(night, rival), trucks_needed_by(night, digger) > 0
  require rulebook.mode_of(night, rival, digger) is not none
  require trucks
    == range_list(0, night.machines.size).filter(each => hauls_for(night, each, digger))
  claim is_as_hard(target_so_far(night, rival, digger, trucks), target_for(night, rival, digger))

  unfold target_for(night, rival, digger)
  unfold target_so_far(night, rival, digger, trucks)
  only_its_trucks_serve(night, rival, digger, night.machines.size)
  prove not rulebook.lacks_trucks(night, rival, digger)
  prove every home in 0..night.homes.size {
    share_so_far(night, rival, digger, trucks, home) == crew_share(night, rival, digger, home)
  } by {
    a_crew_is_a_digger_and_trucks(night, rival, digger, home, night.machines.size)
  }
}

proof fn digging_crew_is_complete(lineups: [Lineup], night: Night, digger: Size, trucks: [Size]) {
  require trucks_needed_by(night, digger) > 0, covers(lineups, silence(night))
  require trucks
    == range_list(0, night.machines.size).filter(each => hauls_for(night, each, digger))
  require every position in 0..night.machines[digger].modes.size {
    keeps_up(lineups, night, digger, position, trucks, 0)
  }

  claim is_complete(lineups, night, digger)

  prove every rival: List<Choice> {
    if rulebook.is_valid(night, rival) { covers(lineups, target_for(night, rival, digger)) }
  } by {
    if rival[digger] is :running(position) {
      all_its_trucks_are_as_hard(night, rival, digger, trucks)
      a_valid_target_fits(night, rival, digger)
      prove keeps_up(lineups, night, digger, position, trucks, 0)
    } else {
      a_leader_alone_is_as_hard(night, rival, digger)
    }
  }
}
