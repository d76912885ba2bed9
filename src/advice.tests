import ./model
import ./old_plan
import ./plan { usual }
import ./samples { small_night }

test "a night that's quiet enough is left alone, even with a truck to spare" {
  var night = small_night("45")
  night.machines[0].role = :digger(1)
  night.machines[0].modes[0].tonnes = 500
  night.machines[0].modes[1].tonnes = 500
  expect Advice.new(night, [usual, usual, usual, usual]).recommended == [usual, usual, usual, usual]
}

test "an old plan that produces more isn't used if it breaks a rule" {
  expect Advice.new(small_night(), [usual, usual, usual, usual]).recommended
    == [:running(1), :running(1), :running(1), usual]
}

test "on a tie, the old plan's idle trucks are parked" {
  expect Advice.new(small_night("34"), [:parked, :running(1), :parked, usual]).recommended
    == [:parked, :parked, :parked, usual]
}

test "even a feeble search never loses to a valid old plan" {
  feeble = Effort { lineups: 1, partial_plans: 1 }
  var rescues = 0
  for seed in 0..600 {
    night = model.random_night(u64(seed))
    old_choices = old_plan.loudest_first(night)
    old_tonnes = model.tonnes(night, old_choices) else continue
    choices = Advice.new(night, old_choices, feeble).recommended else panic("there's a valid plan")
    expect model.tonnes(night, choices) is some(tonnes) and tonnes >= old_tonnes
    if choices == old_choices and search.best_plan(night, feeble).choices != choices {
      rescues += 1
    }
  }

  expect rescues > 0
}

test "the check agrees with the model about every plan" {
  for seed in 0..100 {
    night = model.random_night(u64(seed))
    for choices in model.every_plan(night) {
      tonnes = if plan.is_valid(night, choices) {
        some(plan.production(night, choices))
      } else {
        none
      }

      expect tonnes == model.tonnes(night, choices)
    }
  }
}
