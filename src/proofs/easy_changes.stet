// Why no easy change is missed. A valid plan has a truck working for each digger that digs, so the
// name that was chosen is as good as that truck's own name for its mode, which is one that's tried.
part of easy_changes

spec fn has_each_mode(rivals: [List<Choice>], night: Night, start: [Choice], machine: Int) -> Bool {
  every rival: List<Choice> {
    if rulebook.changes_only(start, rival, machine)
        and rulebook.mode_of(night, rival, machine) is not none {
      rivals.has(rival)
    }
  }
}

spec fn has_truck_modes(names: [Text], night: Night, digger: Int) -> Bool {
  every machine in night.machines {
    if machine.role is :truck(owner) and owner == digger {
      every mode in machine.modes { names.has(mode.name) }
    }
  }
}

spec fn has_trucks_in(
  way: [Choice],
  night: Night,
  current: [Choice],
  digger: Int,
  name: Text,
  is_exact: Bool,
) -> Bool {
  way.size == current.size == night.machines.size and every at, machine in night.machines {
    if machine.role is :truck(owner) and owner == digger {
      rulebook.takes_named(machine, way[at], name, is_exact)
    } else {
      way[at] == current[at]
    }
  }
}

spec fn has_each_name(
  ways: [List<Choice>],
  night: Night,
  current: [Choice],
  digger: Int,
  names: [Text],
) -> Bool {
  every name in names {
    (any way in ways { has_trucks_in(way, night, current, digger, name, true) })
      and any way in ways { has_trucks_in(way, night, current, digger, name, false) }
  }
}

proof fn a_name_is_tried(
  ways: [List<Choice>],
  night: Night,
  current: [Choice],
  digger: Size,
  names: [Text],
  rival: [Choice],
  name: Text,
  is_exact: Bool,
) {
  require has_truck_modes(names, night, digger), has_each_name(ways, night, current, digger, names)
  require rulebook.is_valid(night, rival), rival.get(digger) is some(:running(_))
  claim if rulebook.changes_crew(night, current, rival, digger, name, is_exact) {
    any way in ways { rulebook.changes_only(way, rival, digger) }
  }

  if not rulebook.changes_crew(night, current, rival, digger, name, is_exact) { return }
  serving = range_list(0, rival.size).find_where(at => rulebook.serves(night, rival, at, digger))
  if serving is some(truck) and rulebook.mode_of(night, rival, truck) is some(mode) {
    found =
      ways.first_where(each => has_trucks_in(each, night, current, digger, mode.name, is_exact))
    if found is some(way) {
      prove every at in 0..rival.size { at == digger or rival[at] == way[at] } by {
        one_name_gives_one_choice(night.machines[at], rival[at], way[at], name, mode, is_exact)
      }
    }
  }
}

proof fn one_name_gives_one_choice(
  truck: Machine,
  chosen: Choice,
  tried: Choice,
  name: Text,
  namesake: Mode,
  is_exact: Bool,
) {
  require rulebook.is_named(namesake, name, is_exact)
  claim if rulebook.takes_named(truck, chosen, name, is_exact)
      and rulebook.takes_named(truck, tried, namesake.name, is_exact) {
    chosen == tried
  }
}

proof fn no_name_is_missed(
  ways: [List<Choice>],
  night: Night,
  current: List<Choice>,
  digger: Size,
  names: [Text],
) {
  require has_truck_modes(names, night, digger), has_each_name(ways, night, current, digger, names)
  require ways.has(current)
  claim every rival: List<Choice> {
    if rulebook.is_easy_change(night, current, rival, digger) and rulebook.is_valid(night, rival) {
      any way in ways { rulebook.changes_only(way, rival, digger) }
    }
  } by {
    prove every name: Text {
      if rulebook.changes_crew(night, current, rival, digger, name, true)
          or rulebook.changes_crew(night, current, rival, digger, name, false) {
        any way in ways { rulebook.changes_only(way, rival, digger) }
      }
    } by {
      a_name_is_tried(ways, night, current, digger, names, rival, name, true)
      a_name_is_tried(ways, night, current, digger, names, rival, name, false)
    }
  }
}
