import ./model
import ./night { Home }
import ./search

fn dozers_heard_at(levels: [Level]) -> Night {
  machines = levels.map(level => Machine {
    name: "Dozer",
    role: :other(false),
    modes: [Mode { name: "on", face: "dump", tonnes: 100, levels: [level] }],
  })

  Night { homes: [Home { name: "Farm", limit: 40.0 }], machines }
}

test "machines that are loudest in different winds aren't added together" {
  nights = [dozers_heard_at([39.0, 30.0]), dozers_heard_at([30.0, 39.0])]
  expect search.find_plan(nights).choices == [plan.usual, plan.usual]
}

test "a limit is left out only if another is as strict for every machine" {
  winds: List<List<Level>> = [[30.0, 35.0], [31.0, 35.0], [31.1, 20.0], [31.0, 35.0], [31.0, 34.9]]
  nights = winds.map(levels => dozers_heard_at(levels))
  expect hearings_of(nights).map(hearing => hearing.wind) == [1, 2]
}

test "the limits that are kept allow exactly the plans that all of them do" {
  var left_out = 0
  for seed in 0..100 {
    nights = model.random_winds(u64(seed))
    night = merge(nights)
    left_out += nights.size * nights[0].homes.size - night.homes.size
    for choices in model.every_plan(night) {
      expect model.tonnes(night, choices) == model.tonnes_in_all(nights, choices)
    }
  }

  expect left_out > 100
}

test "one wind is searched just as it is" {
  for seed in 0..100 {
    night = model.random_night(u64(seed))
    expect merge([night]) == night
  }
}
