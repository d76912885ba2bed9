// Tries on a plan the changes that a shift boss would, which the rulebook calls easy changes. A
// search that stopped early may have missed one.
part proofs/easy_changes

import unicode
import ./night { Machine, Mode, Night }
import ./plan { Choice }
import ./rulebook

// The limits that have refused a change, as a wind and a home. A few of them refuse nearly every
// change, so they're tried before the rest.
data Suspects { limits: List<(Size, Size)> = [] }

// Makes easy changes until none gives a valid plan that produces more.
pub fn make_all(nights: [Night], start: [Choice]) -> List<Choice> {
  proved require rulebook.is_one_mine(nights) and rulebook.is_valid_in_all(nights, start)
  claim result == start or is_gain(nights, start, result)
  claim rulebook.is_best_of_easy_changes(nights, result)

  var best = copy start, suspects = Suspects {}
  loop {
    // Each round gains, which is also why the loop ends.
    invariant best == start or is_gain(nights, start, best)

    var better = try_each_machine(nights, best, edit suspects) else return best
    tonnes = plan.production(nights[0], better)
    plan.park_spares(nights[0], edit better)
    if plan.production(nights[0], better) != tonnes or not plan.is_valid_in_all(nights, better) {
      panic("a machine that was parked wasn't spare")
    }

    best = better
  }
}

spec fn is_gain(nights: [Night], from: [Choice], to: [Choice]) -> Bool {
  nights.size > 0
    and rulebook.is_valid_in_all(nights, to)
    and rulebook.production(nights[0], to) > rulebook.production(nights[0], from)
}

// Makes each machine's best change in turn. Returns none if there was nothing to gain.
fn try_each_machine(nights: [Night], start: [Choice], edit suspects: Suspects) -> List<Choice>? {
  proved require rulebook.is_one_mine(nights) and rulebook.is_valid_in_all(nights, start)
  claim match result {
    some(better) => is_gain(nights, start, better)
    none => rulebook.is_best_of_easy_changes(nights, start)
  }

  var best: List<Choice>? = none
  for machine in 0..start.size {
    invariant match best {
      some(better) => is_gain(nights, start, better)
      none => every done in 0..machine { rulebook.is_best_of_changes_to(nights, start, done) }
    }

    current = if best is some(better) { better } else { copy start }
    rivals = changes_to(nights[0], current, machine)
    if best_gain(nights, current, rivals, edit suspects) is some(better) { best = better }
  }

  best
}

// Returns the most productive of the valid rivals, or none if none of them beats `current`.
fn best_gain(
  nights: [Night],
  current: [Choice],
  rivals: [List<Choice>],
  edit suspects: Suspects,
) -> List<Choice>? {
  claim match result {
    some(better) => is_gain(nights, current, better)
    none => every rival in rivals { not is_gain(nights, current, rival) }
  }

  var best: List<Choice>? = none, most = plan.production(nights[0], current)
  for done, rival in rivals {
    invariant most >= rulebook.production(nights[0], current) and match best {
      some(better) => is_gain(nights, current, better)
      none => most == rulebook.production(nights[0], current)
        and every tried in rivals[..done] { not is_gain(nights, current, tried) }
    }

    tonnes = plan.production(nights[0], rival)
    if tonnes > most and suspects.check(nights, rival) {
      best = rival
      most = tonnes
    }
  }

  best
}

// Returns whether the plan is valid, and remembers a limit that it breaks.
fn Suspects.check(edit self, nights: [Night], choices: [Choice]) -> Bool {
  claim result == rulebook.is_valid_in_all(nights, choices)

  for (wind, home) in @limits {
    if not plan.meets_limit(nights[wind], choices, home) { return false }
  }

  for wind, night in nights {
    if plan.is_valid(night, choices) { continue }
    for home in 0..night.homes.size {
      if not plan.meets_limit(night, choices, home) {
        @limits.push((wind, home))
        break
      }
    }

    return false
  }

  true
}

// Lists the easy changes in which this machine takes one of its modes.
fn changes_to(night: Night, current: [Choice], machine: Size) -> List<List<Choice>> {
  proved require machine < current.size == night.machines.size
  claim every rival: List<Choice> {
    if rulebook.is_easy_change(night, current, rival, machine) and rulebook.is_valid(night, rival) {
      result.has(rival)
    }
  }

  // Many names give the trucks the same modes, and each way is only tried once.
  starts = Set.of(ways_for_trucks(night, current, machine)).into_list()
  var rivals = List<List<Choice>>()
  for done, start in starts {
    invariant every earlier in starts[..done] { has_each_mode(rivals, night, earlier, machine) }

    rivals.append(with_each_mode(night, start, machine))
  }

  rivals
}

fn with_each_mode(night: Night, start: [Choice], machine: Size) -> List<List<Choice>> {
  require machine < start.size
  claim has_each_mode(result, night, start, machine)

  rivals = List.filled_by(night.machines[machine].modes.size, mode => {
    List.filled_by(start.size, at => if at == machine { :running(mode) } else { start[at] })
  })

  prove every rival: List<Choice> {
    if rulebook.changes_only(start, rival, machine)
        and rival[machine] is :running(mode)
        and mode < rivals.size {
      rivals[mode] == rival
    }
  }

  rivals
}

// The plan as it is, and with the digger's trucks in their modes of each name.
fn ways_for_trucks(night: Night, current: [Choice], digger: Size) -> List<List<Choice>> {
  proved require digger < current.size == night.machines.size
  claim every rival: List<Choice> {
    if rulebook.is_easy_change(night, current, rival, digger) and rulebook.is_valid(night, rival) {
      any way in result { rulebook.changes_only(way, rival, digger) }
    }
  }

  names = names_of_truck_modes(night, digger)
  var ways: List<List<Choice>> = [copy current]
  for name in names {
    ways.push(with_trucks_in(night, current, digger, name, is_exact: true))
    ways.push(with_trucks_in(night, current, digger, name, is_exact: false))
  }

  proof no_name_is_missed(ways, night, current, digger, names)
  ways
}

fn names_of_truck_modes(night: Night, digger: Size) -> List<Text> {
  claim has_truck_modes(result, night, digger)

  trucks = night.trucks_of(digger)
  Set.of(trucks.flat_map(truck => night.machines[truck].modes.map(mode => mode.name))).into_list()
}

fn with_trucks_in(
  night: Night,
  current: [Choice],
  digger: Size,
  name: Text,
  is_exact: Bool,
) -> List<Choice> {
  proved require current.size == night.machines.size
  claim has_trucks_in(result, night, current, digger, name, is_exact)

  List.filled_by(current.size, at => {
    machine = night.machines[at]
    if machine.role == :truck(digger) { choice_named(machine, name, is_exact) } else { current[at] }
  })
}

fn choice_named(truck: Machine, name: Text, is_exact: Bool) -> Choice {
  claim rulebook.takes_named(truck, result, name, is_exact)

  key = unicode.name_key(name)
  found = truck.modes.find_where(mode => {
    if is_exact { mode.name == name } else { unicode.name_key(mode.name) == key }
  })

  if found is some(position) { :running(position) } else { :parked }
}
