import ./model
import ./night { Home }

fn dozers_heard_at(levels: [Level]) -> Night {
  machines = levels.map(level => Machine {
    name: "Dozer",
    role: :other(false),
    modes: [Mode { name: "on", face: "dump", tonnes: 100, levels: [level] }],
  })

  Night { homes: [Home { name: "Farm", limit: 40.0 }], machines }
}

test "machines that are loudest in different winds aren't added together" {
  nights = [dozers_heard_at([39.0, 30.0]), dozers_heard_at([30.0, 39.0])]
  expect best_plan(nights).choices == [plan.usual, plan.usual]
}

test "a limit is left out only if another is as strict for every machine" {
  winds: List<List<Level>> = [[30.0, 35.0], [31.0, 35.0], [31.1, 20.0], [31.0, 35.0], [31.0, 34.9]]
  nights = winds.map(levels => dozers_heard_at(levels))
  expect hearings_of(nights).map(hearing => hearing.wind) == [1, 2]
}

test "the limits that are kept allow exactly the plans that all of them do" {
  var left_out = 0
  for seed in 0..100 {
    nights = model.random_winds(u64(seed))
    night = merged(nights, hearings_of(nights))
    left_out += nights.size * nights[0].homes.size - night.homes.size
    for choices in model.every_plan(night) {
      expect model.tonnes(night, choices) == model.tonnes_in_all(nights, choices)
    }
  }

  expect left_out > 100
}

test "one wind is searched just as it is" {
  for seed in 0..100 {
    night = model.random_night(u64(seed))
    expect merged([night], hearings_of([night])) == night
  }
}

test "the search finds as much as trying every plan in every wind does" {
  var costly = 0
  for seed in 0..400 {
    nights = model.random_winds(u64(seed))
    outcome = best_plan(nights)
    tonnes = outcome.choices.map(choices => model.tonnes_in_all(nights, choices) else -1)
    expect outcome.is_exhaustive and tonnes == model.most_tonnes_in_all(nights)
    if tonnes != model.most_tonnes(nights[0]) { costly += 1 }
  }

  expect costly > 50
}

test "the other machines never hide that those that must run have no plan, or that they have one" {
  effort = Effort { lineups: 1, partial_plans: each(1, 4, 1000), moves: 10 }
  var ruled_out = 0
  for seed in 0..3000 {
    var nights = model.random_winds(u64(seed))
    for edit night in nights {
      for edit machine in night.machines {
        if machine.role is :other(_) and seed % 2 == 0 { machine.role = :other(true) }
      }
    }

    cut = nights.map(night => Night {
      homes: night.homes,
      machines: night.machines.filter(machine => machine.role == :other(true)),
    })

    by_themselves = best_plan(cut, effort)
    if by_themselves.choices is not none {
      expect best_plan(nights, effort).choices is not none
    } else if by_themselves.is_exhaustive {
      expect best_plan(nights, effort) == Outcome { choices: none, is_exhaustive: true }
      ruled_out += 1
    }
  }

  expect ruled_out > 100
}
