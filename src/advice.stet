// Decides what to recommend. Nothing is proved about the search or the old module, so their plans
// are checked here, and the claims say that no Advice can skip that check.
import ./night { Night }
import ./plan { Choice }
import ./rulebook
import ./search { Effort }

pub type Advice {
  pub readonly night: Night,
  pub readonly old_plan: List<Choice>,
  pub readonly recommended: List<Choice>?,  // none if no valid plan was found
  pub readonly is_exhaustive: Bool,         // whether the search ruled out anything better
}
  // Every home's limit is met, each machine has one mode, and no digger lacks its trucks.
  claim if @recommended is some(choices) { rulebook.is_valid(@night, choices) }

  // Neither the old plan nor the usual shift is valid and more productive.
  claim is_no_worse(@night, @recommended, @old_plan)
  claim is_no_worse(@night, @recommended, plan.usual_shift(@night))

spec fn is_no_worse(night: Night, recommended: List<Choice>?, other: [Choice]) -> Bool {
  if not rulebook.is_valid(night, other) { return true }
  choices = recommended else return false
  rulebook.production(night, choices) >= rulebook.production(night, other)
}

pub fn Advice.new(night: Night, old_plan: [Choice], effort: Effort = Effort {}) -> Advice {
  claim result.night == night and result.old_plan == old_plan

  found = search.best_plan(night, effort)
  if found.choices is some(choices) and not plan.is_valid(night, choices) {
    panic("the search's plan breaks a rule")
  }

  // On a tie, the usual shift comes first, since nothing has to change. The search's plan comes
  // next, since the old one may have trucks running for a digger that's parked.
  var recommended = better_of(night, none, plan.usual_shift(night))
  if found.choices is some(choices) { recommended = better_of(night, recommended, choices) }
  recommended = better_of(night, recommended, old_plan)
  Advice { night, old_plan, recommended, is_exhaustive: found.is_exhaustive }
}

fn better_of(night: Night, best: List<Choice>?, rival: [Choice]) -> List<Choice>? {
  if not plan.is_valid(night, rival) { return best }
  if best is some(choices) and plan.production(night, choices) >= plan.production(night, rival) {
    return best
  }

  rival
}

// The harms, as a neighbour or a shift boss would put them, without the rulebook's sums.

// However quiet the others are, no machine is heard above a home's limit.
pub proof fn no_machine_is_too_loud(advice: Advice, machine: Size, home: Size) {
  claim if advice.recommended is some(choices)
      and rulebook.mode_of(advice.night, choices, machine) is some(mode)
      and home < advice.night.homes.size {
    mode.levels[home] <= advice.night.homes[home].limit
  }
}

// Nobody is sent to dig with no truck to load.
pub proof fn no_digger_works_alone(advice: Advice, digger: Size) {
  claim if advice.recommended is some(choices)
      and digger < choices.size
      and advice.night.machines[digger].role is :digger(_)
      and choices[digger] != :parked {
    any truck in 0..choices.size {
      advice.night.machines[truck].role == :truck(digger) and choices[truck] != :parked
    }
  }
}
