import ./model
import ./plan { usual }
import ./samples { small_night }

const only_the_pump: List<Choice> = [:parked, :parked, :parked, usual]

test "a parked digger starts with all of its trucks in their modes of one name" {
  expect make_all([small_night()], only_the_pump) == [:running(1), :running(1), :running(1), usual]
}

test "a name is matched whatever its case, and whatever spaces are at its ends" {
  var night = small_night()
  night.machines[2].modes[1].name = " LOW"
  expect make_all([night], only_the_pump) == [:running(1), :running(1), :running(1), usual]
}

// Either truck is enough for the digger, and both are too loud.
test "a truck is parked if it has no mode of the name, or spells it differently" {
  var night = small_night("36")
  night.machines[0].role = :digger(1)
  night.machines[2].modes[1].name = each("crawl", "LOW")
  expect make_all([night], only_the_pump) == [:running(1), :running(1), :parked, usual]
}

test "from any valid plan, changes end where none gains, with no machine running for nothing" {
  var gains = 0
  for seed in 0..150 {
    nights = model.random_winds(u64(seed))
    starts = model.every_plan(nights[0]).filter(each => plan.is_valid_in_all(nights, each))
    for at in 0..starts.size by 7 {
      choices = make_all(nights, starts[at])
      tonnes = model.tonnes_in_all(nights, choices) else panic("the plan breaks a rule")
      expect not model.has_easy_gain(nights, choices)
      if choices == starts[at] { continue }
      expect model.tonnes_in_all(nights, starts[at]) is some(before) and before < tonnes
      expect not model.has_spare(nights[0], choices)
      gains += 1
    }
  }

  expect gains > 100
}
