import ./samples { small_night }

fn tonnes_of(crew: Crew) -> List<Int> { crew.lineups.map(lineup => lineup.tonnes).sorted() }

test "a digger works with both of its trucks, or the whole crew is parked" {
  [digging, pumping] = list(small_night("45"), 100) else panic("there are two crews")
  expect digging.machines == [0, 1, 2] and not digging.is_thinned
  expect tonnes_of(digging) == [0, 700, 1000]
  for lineup in digging.lineups {
    expect lineup.choices.all(choice => choice == lineup.choices[0])
  }

  expect pumping.machines == [3]
  expect pumping.lineups.map(lineup => lineup.choices) == [[plan.usual]]
}

test "a lineup that breaks a limit by itself is left out" {
  expect tonnes_of(list(small_night("40"), 100)[0]) == [0, 700]
  expect list(small_night("10"), 100)[1].lineups.is_empty()
}

// One truck on top hauls 500 tonnes, but two on the floor haul more with less noise.
test "a lineup is left out if another is better, or only swaps identical trucks" {
  var night = small_night("45")
  night.machines[0].role = :digger(1)
  expect tonnes_of(list(night, 100)[0]) == [0, 400, 700, 1000]
}

test "a digger that has too few trucks can only be parked" {
  var night = small_night("45")
  night.machines[0].role = :digger(3)
  expect list(night, 100)[0].lineups.map(lineup => lineup.choices) == [[:parked, :parked, :parked]]
}

test "a crew says when it's been thinned, and keeps its most productive lineup" {
  var night = small_night("45")
  night.machines[0].role = :digger(1)
  crew = list(night, 1)[0]
  expect crew.is_thinned and tonnes_of(crew) == [0, 700, 1000]
}

test "a sample is smaller the more modes the mine's trucks have" {
  var night = small_night()
  expect affordable_sample(night) > 1000

  modes = List.filled(300, night.machines[1].modes[0])
  night.machines[1].modes = modes
  expect affordable_sample(night) == 57
}
