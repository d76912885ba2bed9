// Decides what to recommend. The plans of the search and the old module aren't proved to be valid,
// so they're checked here, and the claims say that no Advice can skip that check.
import ./night { Night }
import ./plan { Choice }
import ./rulebook
import ./search { Effort }

pub type Advice {
  pub readonly night: Night,
  pub readonly old_plan: List<Choice>,
  pub readonly recommended: List<Choice>?,  // none if no valid plan was found
  pub readonly is_exhaustive: Bool,         // whether the search ruled out anything better
}
  // Every home's limit is met, each machine has one mode, and no digger lacks its trucks.
  claim if @recommended is some(choices) { rulebook.is_valid(@night, choices) }

  // Neither the old plan nor the usual shift is valid and more productive.
  claim is_no_worse(@night, @recommended, @old_plan)
  claim is_no_worse(@night, @recommended, plan.usual_shift(@night))

  // If the search wasn't cut short, no valid plan at all is more productive.
  claim if @is_exhaustive { rulebook.is_best(@night, @recommended) }

spec fn is_no_worse(night: Night, recommended: List<Choice>?, other: [Choice]) -> Bool {
  if not rulebook.is_valid(night, other) { return true }
  choices = recommended else return false
  rulebook.production(night, choices) >= rulebook.production(night, other)
}

pub fn Advice.new(night: Night, old_plan: [Choice], effort: Effort = Effort {}) -> Advice {
  claim result.night == night and result.old_plan == old_plan

  // A usual shift that's valid is only changed for more production.
  spec usual = plan.usual_shift(night)
  claim if rulebook.is_valid(night, usual) and result.recommended is some(choices) {
    choices == usual or rulebook.production(night, choices) > rulebook.production(night, usual)
  }

  found = search.best_plan(night, effort)
  if found.choices is some(choices) and not plan.is_valid(night, choices) {
    panic("the search's plan breaks a rule")
  }

  // On a tie, the usual shift comes first, since nothing has to change. The search's plan comes
  // next, since the old one may have trucks running for a digger that's parked.
  var recommended = better_of(night, none, plan.usual_shift(night))
  if found.choices is some(choices) { recommended = better_of(night, recommended, choices) }
  recommended = better_of(night, recommended, old_plan)
  Advice { night, old_plan, recommended, is_exhaustive: found.is_exhaustive }
}

fn better_of(night: Night, best: List<Choice>?, rival: [Choice]) -> List<Choice>? {
  if not plan.is_valid(night, rival) { return best }
  if best is some(choices) and plan.production(night, choices) >= plan.production(night, rival) {
    return best
  }

  rival
}

// The harms, as a neighbour or a shift boss would put them, without the rulebook's sums.

// However quiet the others are, no machine is heard above a home's limit.
pub proof fn no_machine_is_too_loud(advice: Advice, machine: Size, home: Size) {
  claim if advice.recommended is some(choices)
      and rulebook.mode_of(advice.night, choices, machine) is some(mode)
      and home < advice.night.homes.size {
    mode.levels[home] <= advice.night.homes[home].limit
  }
}

// Nobody is sent to dig with no truck to load.
pub proof fn no_digger_works_alone(advice: Advice, digger: Size) {
  claim if advice.recommended is some(choices)
      and digger < choices.size
      and advice.night.machines[digger].role is :digger(_)
      and choices[digger] != :parked {
    any truck in 0..choices.size {
      advice.night.machines[truck].role == :truck(digger) and choices[truck] != :parked
    }
  }
}

// Nobody is told that no plan exists when parking everything would do.
pub proof fn silence_is_never_ruled_out(advice: Advice, all_parked: List<Choice>) {
  require all_parked == advice.night.machines.map(_ => Choice.parked)
  claim if advice.is_exhaustive and advice.recommended is none {
    any machine in advice.night.machines { machine.role == :other(true) }
  }

  prove every home in 0..advice.night.homes.size {
    rulebook.meets_limit(advice.night, all_parked, home)
  }
}
