// What the report has to say. The old module's plan and the usual shift may break a rule, so every
// plan is checked, and the claims here say that no Advice can skip that check.
part proofs/advice

import ./effort { Effort }
import ./exchange { are_no_worse, are_settled }
import ./night { Night }
import ./outcome { Outcome, is_settled }
import ./plan { Choice }
import ./prospects { Prospects }
import ./rulebook
import ./search

pub type Advice {
  pub readonly prospects: Prospects,
  pub readonly old_plan: List<Choice>,
  pub readonly recommended: Outcome,  // the best plan that suits every weather
  pub readonly alone: List<Outcome>,  // for each weather, the best plan if only it had to be met
}
  // The recommendation keeps every rule, in every wind.
  claim is_settled(@prospects.every_night(), @recommended, @old_plan)

  // With no outlooks, there's nothing to plan for alone.
  claim @alone.size == if @prospects.has_outlooks() { @prospects.weathers.size } else { 0 }

  // A weather's own plan keeps the same rules there, and the recommendation doesn't beat it.
  claim if @prospects.has_outlooks() {
    are_settled(@prospects.weathers, @alone, @old_plan)
      and are_no_worse(@prospects.weathers, @alone, @recommended.choices)
  }

pub fn Advice.new(prospects: Prospects, old_plan: [Choice], effort: Effort = Effort {}) -> Advice {
  claim result.prospects == prospects and result.old_plan == old_plan

  if not prospects.has_outlooks() {
    recommended = search.settle(prospects.nights(), old_plan, effort)
    return Advice { prospects, old_plan, recommended, alone: [] }
  }

  (recommended, alone) = exchange.settle_weathers(prospects, old_plan, effort)
  Advice { prospects, old_plan, recommended, alone }
}
