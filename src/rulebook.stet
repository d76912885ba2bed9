// What SPEC.md asks of a plan, written for claims. None of this runs, and plan.stet has the code
// that's proved to agree with it.
import unicode
import ./night { Machine, Mode, Night }
import ./plan { Choice }
import ./sound

// The mode that a machine works in, or none if it's parked.
pub spec fn mode_of(night: Night, plan: [Choice], machine: Int) -> Mode? {
  :running(mode) = try plan.get(machine) else return none
  (try night.machines.get(machine)).modes.get(mode)
}

pub spec fn has_one_mode_each(night: Night, plan: [Choice]) -> Bool {
  plan.size == night.machines.size and every at in 0..plan.size {
    match plan[at] {
      :parked => night.machines[at].role != :other(true)
      :running(mode) => mode < night.machines[at].modes.size
    }
  }
}

// How much of a home's limit one machine uses.
pub spec fn share_of(night: Night, plan: [Choice], machine: Int, home: Int) -> Int {
  mode = mode_of(night, plan, machine) else return 0
  level = mode.levels.get(home) else return 0
  listener = night.homes.get(home) else return 0
  sound.share(level, listener.limit)
}

pub spec fn meets_limit(night: Night, plan: [Choice], home: Int) -> Bool {
  range_list(0, plan.size).sum(machine => share_of(night, plan, machine, home)) <= sound.whole
}

// Whether a machine is one of this digger's trucks, and is being loaded where the digger works.
pub spec fn serves(night: Night, plan: [Choice], truck: Int, digger: Int) -> Bool {
  hauling = mode_of(night, plan, truck) else return false
  digging = mode_of(night, plan, digger) else return false
  night.machines[truck].role is :truck(owner) and owner == digger and hauling.face == digging.face
}

pub spec fn lacks_trucks(night: Night, plan: [Choice], machine: Int) -> Bool {
  mode_of(night, plan, machine) is not none
    and night.machines[machine].role is :digger(needed)
    and range_list(0, plan.size).count(truck => serves(night, plan, truck, machine)) < needed
}

pub spec fn is_valid(night: Night, plan: [Choice]) -> Bool {
  has_one_mode_each(night, plan)
    and every home in 0..night.homes.size { meets_limit(night, plan, home) }
    and every machine in 0..plan.size { not lacks_trucks(night, plan, machine) }
}

// Each night is the same mine in another wind.
pub spec fn is_one_mine(nights: [Night]) -> Bool {
  nights.size > 0 and every night in nights { night.is_same_mine(nights[0]) }
}

pub spec fn is_valid_in_all(nights: [Night], plan: [Choice]) -> Bool {
  every night in nights { is_valid(night, plan) }
}

pub spec fn hauled_by(night: Night, plan: [Choice], truck: Int, digger: Int) -> Int {
  mode = mode_of(night, plan, truck) else return 0
  if serves(night, plan, truck, digger) { mode.tonnes } else { 0 }
}

// A truck's tonnes are counted at its digger.
pub spec fn output_of(night: Night, plan: [Choice], machine: Int) -> Int {
  mode = mode_of(night, plan, machine) else return 0
  hauled = range_list(0, plan.size).sum(truck => hauled_by(night, plan, truck, machine))
  match night.machines[machine].role {
    :digger(_) => if lacks_trucks(night, plan, machine) { 0 } else { min(mode.tonnes, hauled) }
    :truck(_) => 0
    :other(_) => mode.tonnes
  }
}

pub spec fn production(night: Night, plan: [Choice]) -> Int {
  range_list(0, plan.size).sum(machine => output_of(night, plan, machine))
}

// No valid plan produces more than this one. If it's none, there's no valid plan at all.
pub spec fn is_best(night: Night, plan: List<Choice>?) -> Bool {
  every rival: List<Choice> {
    if is_valid(night, rival) {
      plan is some(choices) and production(night, rival) <= production(night, choices)
    }
  }
}

// The same, among the plans that are valid in every one of these winds.
pub spec fn is_best_in_all(nights: [Night], plan: List<Choice>?) -> Bool {
  nights.size > 0 and every rival: List<Choice> {
    if is_valid_in_all(nights, rival) {
      plan is some(choices) and production(nights[0], rival) <= production(nights[0], choices)
    }
  }
}

// Two trucks may spell a mode's name differently, and a shift boss may or may not overlook that.
pub spec fn is_named(mode: Mode, name: Text, is_exact: Bool) -> Bool {
  if is_exact { mode.name == name } else { unicode.name_key(mode.name) == unicode.name_key(name) }
}

// The truck takes its mode of this name, or parks if it has none.
pub spec fn takes_named(truck: Machine, choice: Choice, name: Text, is_exact: Bool) -> Bool {
  match truck.modes.find_where(mode => is_named(mode, name, is_exact)) {
    some(named) => choice is :running(position) and position == named
    none => choice == :parked
  }
}

pub spec fn changes_only(plan: [Choice], rival: [Choice], machine: Int) -> Bool {
  rival.size == plan.size and every at in 0..plan.size { at == machine or rival[at] == plan[at] }
}

pub spec fn changes_crew(
  night: Night,
  plan: [Choice],
  rival: [Choice],
  digger: Int,
  name: Text,
  is_exact: Bool,
) -> Bool {
  rival.size == plan.size == night.machines.size and every at, machine in night.machines {
    if at == digger {
      machine.role is :digger(_)
    } else if machine.role is :truck(owner) and owner == digger {
      takes_named(machine, rival[at], name, is_exact)
    } else {
      rival[at] == plan[at]
    }
  }
}

// This machine takes any of its modes. If it's a digger, its trucks may all take their modes of one
// name too. The other machines are left as they are.
pub spec fn is_easy_change(night: Night, plan: [Choice], rival: [Choice], machine: Int) -> Bool {
  rival.get(machine) is some(:running(_))
    and (changes_only(plan, rival, machine) or any name: Text {
      changes_crew(night, plan, rival, machine, name, true)
        or changes_crew(night, plan, rival, machine, name, false)
    })
}

pub spec fn is_best_of_changes_to(nights: [Night], plan: [Choice], machine: Int) -> Bool {
  nights.size > 0 and every rival: List<Choice> {
    if is_easy_change(nights[0], plan, rival, machine) and is_valid_in_all(nights, rival) {
      production(nights[0], rival) <= production(nights[0], plan)
    }
  }
}

pub spec fn is_best_of_easy_changes(nights: [Night], plan: [Choice]) -> Bool {
  every machine in 0..plan.size { is_best_of_changes_to(nights, plan, machine) }
}

// The wind changes nothing about a plan but whether it meets the limits.
pub proof fn only_noise_differs(night: Night, other: Night, plan: [Choice]) {
  require night.has_machines_of(other)
  claim has_one_mode_each(night, plan) == has_one_mode_each(other, plan)
  claim every machine in 0..plan.size {
    lacks_trucks(night, plan, machine) == lacks_trucks(other, plan, machine)
  }

  claim production(night, plan) == production(other, plan)

  prove every machine in 0..plan.size {
    lacks_trucks(night, plan, machine) == lacks_trucks(other, plan, machine)
      and output_of(night, plan, machine) == output_of(other, plan, machine)
  } by {
    a_machine_works_the_same(night, other, plan, machine)
  }
}

proof fn a_machine_works_the_same(night: Night, other: Night, plan: [Choice], machine: Int) {
  require night.has_machines_of(other)
  claim lacks_trucks(night, plan, machine) == lacks_trucks(other, plan, machine)
  claim output_of(night, plan, machine) == output_of(other, plan, machine)

  prove every truck in 0..plan.size {
    serves(night, plan, truck, machine) == serves(other, plan, truck, machine)
      and hauled_by(night, plan, truck, machine) == hauled_by(other, plan, truck, machine)
  }
}
