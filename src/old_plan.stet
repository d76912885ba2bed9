// Gets the old module's plan, which is kept as it is, even if it breaks a rule.
import ./night { Night }
import ./old_module { OldModule }
import ./plan { Choice }

pub fn loudest_first(night: Night) -> List<Choice> {
  claim if succeeds { is_from_old_module(night, result) }

  levels = night.machines.map(machine => machine.modes[0].levels)
  limits = night.homes.map(home => home.limit)
  must_run = night.machines.map(machine => machine.must_run())
  parks = old_module.ask(() => OldModule.loudest_first(levels, limits, must_run))
  if parks.size != night.machines.size {
    fail old_module.Failed { message: "its plan doesn't have one choice for each machine" }
  }

  parks.map(is_parked => if is_parked { Choice.parked } else { plan.usual })
}

// The old module was told the limits, each machine's usual levels and which machines must run. The
// plan parks the machines that it chose, and leaves the rest in their usual modes.
pub spec fn is_from_old_module(night: Night, choices: [Choice]) -> Bool {
  any OldModule.loudest_first(levels, limits, must_run) returned parks {
    levels == night.machines.map(machine => machine.modes[0].levels)
      and limits == night.homes.map(home => home.limit)
      and must_run == night.machines.map(machine => machine.role == :other(true))
      and parks.size == choices.size == night.machines.size
      and every at, choice in choices {
        choice == if parks[at] { :parked } else { :running(0) }
      }
  }
}
