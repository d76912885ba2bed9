import ./beam
import ./model
import ./plan { usual }
import ./samples { advice_for, feeble, only, small_night }

test "a night that's quiet enough is left alone, even with a truck to spare" {
  var night = small_night("45")
  night.machines[0].role = :digger(1)
  night.machines[0].modes[0].tonnes = 500
  night.machines[0].modes[1].tonnes = 500
  expect Advice.new(only(night), [usual, usual, usual, usual]).recommended.choices
    == [usual, usual, usual, usual]
}

test "an old plan that produces more isn't used if it breaks a rule" {
  expect Advice.new(only(small_night()), [usual, usual, usual, usual]).recommended.choices
    == [:running(1), :running(1), :running(1), usual]
}

test "on a tie, the old plan's idle trucks are parked" {
  expect Advice.new(only(small_night("34")), [
    :parked,
    :running(1),
    :parked,
    usual,
  ]).recommended.choices == [:parked, :parked, :parked, usual]
}

test "even a feeble search never loses to a valid old plan" {
  var rescues = 0
  for seed in 0..600 {
    night = model.random_night(u64(seed))
    advice = advice_for(only(night), feeble)
    old_tonnes = model.tonnes(night, advice.old_plan) else continue
    choices = advice.recommended.choices else panic("there's a valid plan")
    expect model.tonnes(night, choices) is some(tonnes) and tonnes >= old_tonnes
    if choices == advice.old_plan and beam.best_plan(night, feeble).choices != choices {
      rescues += 1
    }
  }

  expect rescues > 0
}

test "the check agrees with the model about every plan" {
  for seed in 0..100 {
    night = model.random_night(u64(seed))
    for choices in model.every_plan(night) {
      tonnes = if plan.is_valid(night, choices) {
        some(plan.production(night, choices))
      } else {
        none
      }

      expect tonnes == model.tonnes(night, choices)
    }
  }
}

test "the old plan is judged in every weather, and one that an outlook breaks may produce more" {
  effort = each(Effort {}, feeble)
  var losses = 0
  for seed in 0..400 {
    nights = model.random_winds(u64(seed))
    advice = advice_for(model.random_prospects(u64(seed)), effort)
    tonnes = advice.recommended.choices.map(
      choices => model.tonnes_in_all(nights, choices) else panic("the plan breaks a rule")
    )
    expect (tonnes else -1) >= (model.tonnes_in_all(nights, advice.old_plan) else -1)
    if (tonnes else -1) < (model.tonnes(nights[0], advice.old_plan) else -1) { losses += 1 }
  }

  expect losses > 0
}

test "each weather's own plan is the best there is for it, unless the search says otherwise" {
  effort = each(Effort {}, feeble)
  var misses = 0
  for seed in 0..300 {
    prospects = model.random_prospects(u64(seed))
    advice = advice_for(prospects, effort)
    var shown: List<List<Choice>> = [plan.usual_shift(prospects.forecast()), advice.old_plan]
    if advice.recommended.choices is some(choices) { shown.push(choices) }
    expect advice.alone.size == prospects.weathers.size or not prospects.has_outlooks()
    for at, own in advice.alone {
      winds = prospects.weathers[at]
      tonnes = own.choices.map(choices => {
        model.tonnes_in_all(winds.nights, choices) else panic("the plan breaks a rule")
      })

      for choices in shown {
        expect (tonnes else -1) >= (model.tonnes_in_all(winds.nights, choices) else -1)
      }

      if tonnes != model.most_tonnes_in_all(winds.nights) {
        expect not own.is_exhaustive
        misses += 1
      }
    }
  }

  expect (misses == 0) == (effort == Effort {})
}

test "a plan that was found for one weather is recommended if it's better and suits them all" {
  var rescues = 0
  for seed in 0..600 {
    nights = model.random_winds(u64(seed))
    advice = advice_for(model.random_prospects(u64(seed)), feeble)
    tonnes = advice.recommended.choices.map(choices => plan.production(nights[0], choices)) else -1
    for own in advice.alone {
      expect tonnes >= (model.tonnes_in_all(nights, own.choices else continue) else -1)
    }

    if advice.recommended.choices != search.settle(nights, advice.old_plan, feeble).choices {
      rescues += 1
    }
  }

  expect rescues > 0
}

test "no easy change beats the recommendation or a weather's own plan, however feeble the search" {
  for seed in 0..600 {
    prospects = model.random_prospects(u64(seed))
    advice = advice_for(prospects, feeble)
    if advice.recommended.choices is some(choices) {
      expect not model.has_easy_gain(model.random_winds(u64(seed)), choices)
    }

    for at, own in advice.alone {
      expect not model.has_easy_gain(prospects.weathers[at].nights, own.choices else continue)
    }
  }
}
