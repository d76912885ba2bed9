import ./samples { small_night }

const moved: Choice = :running(1)

test "machines that each meet the limit can break it together" {
  night = small_night()
  expect levels_at(night, usual_shift(night), 0) == [37.0, 38.0, 38.0, 19.0]
  expect not is_valid(night, usual_shift(night))
  expect is_valid(night, [moved, moved, moved, usual])
}

test "the usual shift comes to between 42.4 and 42.5 dB" {
  expect is_valid(small_night("42.5"), [usual, usual, usual, usual])
  expect not is_valid(small_night("42.4"), [usual, usual, usual, usual])
}

test "each machine needs exactly one of its own modes" {
  night = small_night("90")
  expect is_valid(night, [:parked, :parked, :parked, usual])
  expect not is_valid(night, [:parked, :parked, :parked])
  expect not is_valid(night, [:parked, :parked, :parked, usual, usual])
  expect not is_valid(night, [:parked, :parked, :parked, moved])
  expect not is_valid(night, [:parked, :parked, :parked, :parked])
}

test "a digger needs its trucks, at the place where it digs" {
  night = small_night("90")
  plan: List<Choice> = [usual, usual, each(:parked, moved), usual]
  expect lacks_trucks(night, plan, 0) and not is_valid(night, plan)
  expect production(night, plan) == 0
}

test "production is the lesser of what's dug and what's hauled" {
  var night = small_night()
  expect production(night, [moved, moved, moved, usual]) == 700
  night.machines[0].role = :digger(1)
  expect production(night, [moved, moved, :parked, usual]) == 400
  expect production(night, [:parked, usual, usual, usual]) == 0
}
