// Gets the old module's plan, which is kept as it is, even if it breaks a rule.
import ./night { Night }
import ./old_module { OldModule }
import ./plan { Choice }

pub fn loudest_first(night: Night) -> List<Choice> {
  levels = night.machines.map(machine => machine.modes[0].levels)
  limits = night.homes.map(home => home.limit)
  must_run = night.machines.map(machine => machine.must_run())
  parks = OldModule.loudest_first(levels, limits, must_run) catch e {
    fail old_module.Failed { message: "{e.message}" }
  }

  if parks.size != night.machines.size {
    fail old_module.Failed { message: "its plan doesn't have one choice for each machine" }
  }

  parks.map(is_parked => if is_parked { Choice.parked } else { plan.usual })
}
