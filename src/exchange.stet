// Searches for every weather together and for each one alone, and passes the plans between them. A
// search that stops early may be beaten by a plan that was found for other weathers.
import parallel
import ./effort { Effort }
import ./outcome { Outcome, is_no_worse, is_settled, is_sound }
import ./plan { Choice }
import ./prospects { Prospects, Winds }
import ./rulebook
import ./search

pub spec fn are_settled(weathers: [Winds], alone: [Outcome], old_plan: [Choice]) -> Bool {
  alone.size == weathers.size
    and every at, own in alone { is_settled(weathers[at].nights, own, old_plan) }
}

pub spec fn are_no_worse(weathers: [Winds], alone: [Outcome], rival: List<Choice>?) -> Bool {
  alone.size == weathers.size
    and if rival is some(choices) {
      every at, own in alone { is_no_worse(weathers[at].nights, own.choices, choices) }
    }
}

// Returns the best plan that suits every weather, and then each weather's own.
pub fn settle_weathers(
  prospects: Prospects,
  old_plan: [Choice],
  effort: Effort,
) -> (Outcome, List<Outcome>) {
  claim is_settled(prospects.every_night(), result.0, old_plan)
  claim are_settled(prospects.weathers, result.1, old_plan)
  claim are_no_worse(prospects.weathers, result.1, result.0.choices)

  nights = prospects.nights()
  weathers = prospects.weathers
  (together, apart) = parallel.both_complete(
    () => search.settle(nights, old_plan, effort),
    () => settle_each(weathers, old_plan, effort),
  )

  // Easy changes may improve on a plan that's passed over, so this goes on until none gains.
  var best = together, alone = apart
  loop {
    invariant is_settled(nights, best, old_plan) and are_settled(weathers, alone, old_plan)

    for own in alone {
      invariant is_settled(nights, best, old_plan)

      best = search.resettle(nights, best, own.choices)
    }

    next = resettle_each(weathers, alone, best.choices)
    if next == alone { return (best, alone) }
    alone = next
  }
}

fn settle_each(weathers: [Winds], old_plan: [Choice], effort: Effort) -> List<Outcome> {
  proved require every winds in weathers { rulebook.is_one_mine(winds.nights) }
  claim are_settled(weathers, result, old_plan)

  parallel.filled_by(weathers.size, at => search.settle(weathers[at].nights, old_plan, effort))
}

fn resettle_each(weathers: [Winds], alone: [Outcome], rival: List<Choice>?) -> List<Outcome> {
  proved require every winds in weathers { rulebook.is_one_mine(winds.nights) }
  proved require alone.size == weathers.size
    and every at, own in alone { is_sound(weathers[at].nights, own) }
  claim every old_plan: List<Choice> {
    if are_settled(weathers, alone, old_plan) { are_settled(weathers, result, old_plan) }
  }

  claim are_no_worse(weathers, result, rival)

  List.filled_by(alone.size, at => search.resettle(weathers[at].nights, alone[at], rival))
}
