// Decides what to recommend. The old module's plan and the usual shift may break a rule, so every
// plan is checked here, and the claims say that no Advice can skip that check.
part proofs/advice

import parallel
import ./easy_changes
import ./effort { Effort }
import ./night { Night }
import ./outcome { Outcome, is_no_worse, is_settled, is_sound, keeps_usual, resists_easy_changes }
import ./plan { Choice }
import ./prospects { Prospects, Winds }
import ./rulebook
import ./search

pub type Advice {
  pub readonly prospects: Prospects,
  pub readonly old_plan: List<Choice>,
  pub readonly recommended: Outcome,  // the best plan that suits every weather
  pub readonly alone: List<Outcome>,  // for each weather, the best plan if only it had to be met
}
  // The recommendation keeps every rule, in every wind.
  claim is_settled(@prospects.every_night(), @recommended, @old_plan)

  // With no outlooks, there's nothing to plan for alone.
  claim @alone.size == if @prospects.has_outlooks() { @prospects.weathers.size } else { 0 }

  // A weather's own plan keeps the same rules there, and the recommendation doesn't beat it.
  claim if @prospects.has_outlooks() {
    are_settled(@prospects.weathers, @alone, @old_plan)
      and are_no_worse(@prospects.weathers, @alone, @recommended.choices)
  }

pub fn Advice.new(prospects: Prospects, old_plan: [Choice], effort: Effort = Effort {}) -> Advice {
  claim result.prospects == prospects and result.old_plan == old_plan

  nights = prospects.nights()
  if not prospects.has_outlooks() {
    return Advice {
      prospects,
      old_plan,
      recommended: best_for(nights, old_plan, effort),
      alone: [],
    }
  }

  weathers = prospects.weathers
  (together, apart) = parallel.both_complete(
    () => best_for(nights, old_plan, effort),
    () => best_for_each(weathers, old_plan, effort),
  )

  // A search that stops early may be beaten by a plan that was found for other weathers. Easy
  // changes may then improve on that plan, so they're passed back and forth until none gains.
  var best = together, alone = apart
  loop {
    invariant is_settled(nights, best, old_plan) and are_settled(weathers, alone, old_plan)

    for own in alone {
      invariant is_settled(nights, best, old_plan)

      best = improved(nights, best, own.choices)
    }

    next = improved_each(weathers, alone, best.choices)
    if next == alone { break }
    alone = next
  }

  Advice { prospects, old_plan, recommended: best, alone }
}

spec fn are_no_worse(weathers: [Winds], alone: [Outcome], rival: List<Choice>?) -> Bool {
  alone.size == weathers.size
    and if rival is some(choices) {
      every at, own in alone { is_no_worse(weathers[at].nights, own.choices, choices) }
    }
}

spec fn are_settled(weathers: [Winds], alone: [Outcome], old_plan: [Choice]) -> Bool {
  alone.size == weathers.size
    and every at, own in alone { is_settled(weathers[at].nights, own, old_plan) }
}

fn best_for_each(weathers: [Winds], old_plan: [Choice], effort: Effort) -> List<Outcome> {
  proved require every winds in weathers { rulebook.is_one_mine(winds.nights) }
  claim are_settled(weathers, result, old_plan)

  parallel.filled_by(weathers.size, at => best_for(weathers[at].nights, old_plan, effort))
}

// On a tie, the usual shift comes first, since nothing has to change. The search's plan comes next,
// since the old one may have trucks running for a digger that's parked.
fn best_for(nights: [Night], old_plan: [Choice], effort: Effort) -> Outcome {
  proved require rulebook.is_one_mine(nights)
  claim is_settled(nights, result, old_plan)

  found = search.find_plan(nights, effort)
  var best = better_of(nights, none, plan.usual_shift(nights[0]))
  if found.choices is some(choices) { best = better_of(nights, best, choices) }
  best = better_of(nights, best, old_plan)
  after_easy_changes(nights, Outcome { choices: best, is_exhaustive: found.is_exhaustive })
}

fn after_easy_changes(nights: [Night], best: Outcome) -> Outcome {
  proved require rulebook.is_one_mine(nights) and is_sound(nights, best)
  claim is_sound(nights, result) and resists_easy_changes(nights, result.choices)
  claim if keeps_usual(nights, best.choices) { keeps_usual(nights, result.choices) }
  claim every other: List<Choice> {
    if is_no_worse(nights, best.choices, other) { is_no_worse(nights, result.choices, other) }
  }

  if best.is_exhaustive { return best }
  choices = best.choices else return best
  Outcome { ..best, choices: easy_changes.make_all(nights, choices) }
}

fn improved_each(weathers: [Winds], alone: [Outcome], rival: List<Choice>?) -> List<Outcome> {
  proved require every winds in weathers { rulebook.is_one_mine(winds.nights) }
  proved require alone.size == weathers.size
    and every at, own in alone { is_sound(weathers[at].nights, own) }
  claim every old_plan: List<Choice> {
    if are_settled(weathers, alone, old_plan) { are_settled(weathers, result, old_plan) }
  }

  claim are_no_worse(weathers, result, rival)

  List.filled_by(alone.size, at => improved(weathers[at].nights, alone[at], rival))
}

fn improved(nights: [Night], best: Outcome, rival: List<Choice>?) -> Outcome {
  proved require rulebook.is_one_mine(nights) and is_sound(nights, best)
  claim every old_plan: List<Choice> {
    if is_settled(nights, best, old_plan) { is_settled(nights, result, old_plan) }
  }

  claim if rival is some(choices) { is_no_worse(nights, result.choices, choices) }

  choices = rival else return best
  better = better_of(nights, best.choices, choices)
  if better == best.choices { return best }
  after_easy_changes(nights, Outcome { ..best, choices: better })
}

fn better_of(nights: [Night], best: List<Choice>?, rival: [Choice]) -> List<Choice>? {
  if not plan.is_valid_in_all(nights, rival) { return best }
  night = nights[0]
  if best is some(choices) and plan.production(night, choices) >= plan.production(night, rival) {
    return best
  }

  rival
}
