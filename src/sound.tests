import big

type Audible = Decibels where -20 <= it <= 120

expect combined([]) is none
expect combined([34.5]) == 34.5
expect combined([30.0, 30.0]) == 33.1  // 33.01, rounded up
expect combined([30.0, -500.0]) == 30.1

test "a level equal to the limit meets it" {
  expect is_within([35.0], 35.0)
  expect not is_within([35.1], 35.0)
}

test "sounds that each meet a limit can break it together" {
  quiet: Level = 25.0
  expect is_within(List.filled(10, quiet), 35.0)
  expect not is_within(List.filled(11, quiet), 35.0)
}

// A share should be 10^((1200 - tenths) / 100). Raised to the 100th power, that needs no floats.
test "every share is the exact energy, rounded up" {
  for tenths, rounded in shares_below_limit {
    exact = big.Integer.from_int(10).pow(1200 - tenths)
    expect big.Integer.from_int(rounded).pow(100).compare(exact) >= 0
    expect big.Integer.from_int(rounded - 1).pow(100).compare(exact) < 0
  }
}

test "a combined level follows the textbook formula" (first: Audible, rest: List<Audible>) {
  var levels: List<Level> = [first]
  for level in rest { levels.push(level) }

  exact = 10.0 * levels.sum(level => F64(10).pow(F64(level) / 10.0)).log10()
  total = combined(levels) else panic("there's a sound")
  expect -0.000001 <= F64(total) - exact <= 0.100001
}
