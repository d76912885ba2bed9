import ./model
import ./plan { usual }
import ./samples { small_night }

test "a parked digger starts with all of its trucks, whatever their modes are named" {
  var night = small_night()
  night.machines[2].modes[1].name = "crawl"
  expect improve(night, [:parked, :parked, :parked, usual], 1000)
    == [:running(1), :running(1), :running(1), usual]
}

test "however soon it stops, the plan is valid and no worse, and no machine runs for nothing" {
  max_moves = each(0, 3, 300)
  for seed in 0..300 {
    night = model.random_night(u64(seed))
    starts = model.every_plan(night).filter(each => plan.is_valid(night, each))
    for at in 0..starts.size by 50 {
      choices = improve(night, starts[at], max_moves)
      tonnes = model.tonnes(night, choices) else panic("the plan breaks a rule")
      expect model.tonnes(night, starts[at]) is some(before) and before <= tonnes
      expect not model.has_spare(night, choices)
    }
  }
}

test "from the least productive plan, it finds the best for a small mine" {
  for seed in 0..200 {
    night = model.random_night(u64(seed))
    starts = model.every_plan(night).filter(each => plan.is_valid(night, each))
    start = starts.min_by(each => plan.production(night, each)) else continue
    expect model.tonnes(night, improve(night, start, 20_000)) == model.most_tonnes(night)
  }
}
