import ./model

test "the search finds as much as trying every plan in every wind does" {
  var costly = 0
  for seed in 0..400 {
    nights = model.random_winds(u64(seed))
    outcome = find_plan(nights)
    tonnes = outcome.choices.map(choices => model.tonnes_in_all(nights, choices) else -1)
    expect outcome.is_exhaustive and tonnes == model.most_tonnes_in_all(nights)
    if tonnes != model.most_tonnes(nights[0]) { costly += 1 }
  }

  expect costly > 50
}

test "the other machines never hide that those that must run have no plan, or that they have one" {
  effort = Effort { lineups: 1, partial_plans: each(1, 4, 1000), moves: 10 }
  var ruled_out = 0
  for seed in 0..3000 {
    var nights = model.random_winds(u64(seed))
    for edit night in nights {
      for edit machine in night.machines {
        if machine.role is :other(_) and seed % 2 == 0 { machine.role = :other(true) }
      }
    }

    cut = nights.map(night => Night {
      homes: night.homes,
      machines: night.machines.filter(machine => machine.role == :other(true)),
    })

    by_themselves = find_plan(cut, effort)
    if by_themselves.choices is not none {
      expect find_plan(nights, effort).choices is not none
    } else if by_themselves.is_exhaustive {
      expect find_plan(nights, effort) == Outcome { choices: none, is_exhaustive: true }
      ruled_out += 1
    }
  }

  expect ruled_out > 100
}
