import ./plan { usual }
import ./samples { small_night }

test "nothing is parked if the limit is met" {
  expect loudest_first(small_night("45")) == [usual, usual, usual, usual]
}

test "parking the loudest machine can leave a digger short of trucks" {
  night = small_night("41")
  expect loudest_first(night) == [usual, :parked, usual, usual]
  expect plan.lacks_trucks(night, loudest_first(night), 0)
}

test "a machine that must run is left running, even over the limit" {
  expect loudest_first(small_night("10")) == [:parked, :parked, :parked, usual]
}

test "a plan that leaves out a machine is refused" {
  OldModule.loudest_first.answer_next([false])
  expect loudest_first(small_night()) fails old_module.Failed { .. }
}
