import ./plan { usual }
import ./samples { small_night }

test "nothing is parked if the limit is met" {
  expect loudest_first(small_night("45")) == [usual, usual, usual, usual]
}

test "fractions of a limit and of a level reach the old module" {
  expect loudest_first(small_night("42.4")) == [usual, :parked, usual, usual]

  var night = small_night("42.5")
  expect loudest_first(night) == [usual, usual, usual, usual]
  night.machines[2].modes[0].levels[0] = 38.9
  expect loudest_first(night) == [usual, usual, :parked, usual]
}

test "parking the loudest machine can leave a digger short of trucks" {
  night = small_night("41")
  expect loudest_first(night) == [usual, :parked, usual, usual]
  expect plan.lacks_trucks(night, loudest_first(night), 0)
}

test "a machine that must run is left running, even over the limit" {
  expect loudest_first(small_night("10")) == [:parked, :parked, :parked, usual]
}

test "a plan that leaves out a machine is refused" {
  OldModule.loudest_first.answer_next([false])
  expect loudest_first(small_night()) fails old_module.Failed { .. }
}
