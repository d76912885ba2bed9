// What a search comes to, and the rules that it keeps before it's reported.
import ./night { Night }
import ./plan { Choice }
import ./rulebook

// `choices` is none if no valid plan was found. If `is_exhaustive`, no valid plan produces more,
// and with no `choices` there's no valid plan.
pub data Outcome { choices: List<Choice>?, is_exhaustive: Bool }

// The rules are the same whether the winds are one weather's or every weather's.
pub spec fn is_settled(nights: [Night], best: Outcome, old_plan: [Choice]) -> Bool {
  is_sound(nights, best)
    and resists_easy_changes(nights, best.choices)
    and keeps_usual(nights, best.choices)
    and is_no_worse(nights, best.choices, old_plan)
}

// In every wind, every home's limit is met, each machine has one mode, and no digger lacks trucks.
// If the search wasn't cut short, no valid plan at all is more productive.
pub spec fn is_sound(nights: [Night], best: Outcome) -> Bool {
  (if best.choices is some(choices) { rulebook.is_valid_in_all(nights, choices) })
    and (if best.is_exhaustive { rulebook.is_best_in_all(nights, best.choices) })
}

// Even if it was cut short, no easy change gives a valid plan that's more productive.
pub spec fn resists_easy_changes(nights: [Night], best: List<Choice>?) -> Bool {
  if best is some(choices) { rulebook.is_best_of_easy_changes(nights, choices) }
}

// A usual shift that's valid is kept, unless it's changed for more production.
pub spec fn keeps_usual(nights: [Night], best: List<Choice>?) -> Bool {
  night = nights.first() else return false
  usual = plan.usual_shift(night)
  if not rulebook.is_valid_in_all(nights, usual) { return true }
  choices = best else return false
  choices == usual or rulebook.production(night, choices) > rulebook.production(night, usual)
}

// If the other plan is valid, there's a plan that produces at least as much.
pub spec fn is_no_worse(nights: [Night], best: List<Choice>?, other: [Choice]) -> Bool {
  night = nights.first() else return false
  if not rulebook.is_valid_in_all(nights, other) { return true }
  choices = best else return false
  rulebook.production(night, choices) >= rulebook.production(night, other)
}
