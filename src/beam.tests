import random
import ./model
import ./night { Home, Machine, Mode }
import ./samples { small_night }
import ./sound { Decibels }

fn tonnes_of(night: Night, outcome: Outcome) -> Int? {
  model.tonnes(night, try outcome.choices) else panic("the plan breaks a rule")
}

test "a digger moves with its trucks" {
  outcome = best_plan(small_night())
  expect outcome.choices == [:running(1), :running(1), :running(1), :running(0)]
  expect outcome.is_exhaustive
}

test "there's no plan if a machine that must run is too loud" {
  expect best_plan(small_night("18.9")) == Outcome { choices: none, is_exhaustive: true }
}

test "a machine that's too loud rules out every plan, even if another crew was thinned" {
  var night = small_night("45")
  night.machines[0].role = :digger(1)
  night.machines[3].modes[0].levels[0] = 45.1
  expect crews.list(night, 1)[0].is_thinned
  expect best_plan(night, Effort { lineups: 1 }) == Outcome { choices: none, is_exhaustive: true }
}

test "there's no plan if two machines that must run are too loud together" {
  modes: List<Mode> = [Mode { name: "on", face: "sump", tonnes: 0, levels: [33.0] }]
  pump = Machine { name: "Pump", role: :other(true), modes }
  night = Night { homes: [Home { name: "Farm", limit: 35.0 }], machines: [pump, pump] }
  expect best_plan(night) == Outcome { choices: none, is_exhaustive: true }
}

test "a mine with no machines has an empty plan" {
  night = Night { homes: [Home { name: "Farm", limit: 35.0 }], machines: [] }
  expect best_plan(night) == Outcome { choices: some([]), is_exhaustive: true }
}

test "the search finds as much as trying every plan does" {
  for seed in 0..600 {
    night = model.random_night(u64(seed))
    outcome = best_plan(night)
    expect outcome.is_exhaustive and tonnes_of(night, outcome) == model.most_tonnes(night)
  }
}

test "a search that's cut short still keeps the rules, and admits it when it misses the best" {
  var misses = 0
  effort = each(Effort { lineups: 1 }, Effort { partial_plans: 1 })
  for seed in 0..600 {
    night = model.random_night(u64(seed))
    outcome = best_plan(night, effort)
    if tonnes_of(night, outcome) != model.most_tonnes(night) {
      expect not outcome.is_exhaustive
      misses += 1
    }
  }

  expect misses > 0
}

test "one tonne still decides when every machine produces about a million" {
  for seed in 0..200 {
    var night = model.random_night(u64(seed))
    for edit machine in night.machines {
      for edit mode in machine.modes { mode.tonnes = 1_000_000 - mode.tonnes % 3 }
    }

    outcome = best_plan(night)
    expect outcome.is_exhaustive and tonnes_of(night, outcome) == model.most_tonnes(night)
  }
}

test "no machine runs for nothing, even if the search was cut short" {
  effort = each(Effort {}, Effort { lineups: 1 }, Effort { partial_plans: 1 })
  for seed in 0..600 {
    night = model.random_night(u64(seed))
    choices = best_plan(night, effort).choices else continue
    expect not model.has_spare(night, choices)
  }
}

// At either sump, the pump uses most of one home's limit and almost none of the other's.
test "a large mine leaves room for a pump that must run at one of two sumps" {
  var machines = List.filled_by(60, at => Machine {
    name: "Dozer {at}",
    role: :other(false),
    modes: List.filled_by(2, gear => Mode {
      name: "gear {gear}",
      face: "dump",
      tonnes: 100 + 50 * gear + at,
      levels: [Decibels(20 + 3 * gear + at % 3), Decibels(20 + 3 * gear + at % 4)],
    }),
  })

  sumps: List<Mode> = [
    Mode { name: "east", face: "east", tonnes: 0, levels: [39.0, 20.0] },
    Mode { name: "west", face: "west", tonnes: 0, levels: [20.0, 39.0] },
  ]

  machines.push(Machine { name: "Pump", role: :other(true), modes: sumps })
  homes: List<Home> = [Home { name: "East", limit: 40.0 }, Home { name: "West", limit: 40.0 }]
  night = Night { homes, machines }
  expect tonnes_of(night, best_plan(night)) is some(tonnes) and tonnes > 0
}

// Whatever else is at the mine can be parked, so it mustn't stand in the way.
test "a search with room for each way to run the machines that must run finds a plan if any" {
  for seed in 0..2000 {
    night = model.random_night(u64(seed))
    var ways = 1
    for machine in night.machines {
      if machine.must_run() { ways *= machine.modes.size }
    }

    crew_count = night.machines.count(machine => machine.role is not :truck(_))
    outcome = best_plan(night, Effort { lineups: 1, partial_plans: ways * max(crew_count, 1) })
    expect (tonnes_of(night, outcome) is none) == (model.most_tonnes(night) is none)
  }
}

// Each short cut hauls a little more, and takes one home over its limit.
test "a digger isn't parked if it can work with all of its trucks slowed" {
  homes = List.filled_by(6, at => Home { name: "home {at}", limit: 40.0 })
  var hauling = List.filled_by(homes.size, near => Mode {
    name: "short cut {near}",
    face: "top",
    tonnes: 320,
    levels: List.filled_by(homes.size, at => if at == near { 30.0 } else { 29.0 }),
  })

  hauling.push(Mode { name: "slow", face: "top", tonnes: 300, levels: homes.map(_ => 29.0) })
  digging = Mode { name: "full", face: "top", tonnes: 4000, levels: homes.map(_ => 26.0) }
  var machines =
    List.filled_by(12, at => Machine { name: "T{at}", role: :truck(0), modes: hauling })
  machines.insert(0, Machine { name: "EX1", role: :digger(12), modes: [digging] })
  night = Night { homes, machines }
  expect tonnes_of(night, best_plan(night)) == 3600
}

// A digger, a pump, and trucks that share one road. The limits only just allow the digger to work
// with as many trucks as it needs, if those are the quietest.
fn tight_fleet(seed: u64) -> Night {
  var rng = random.new(seed), machines = List<Machine>(), quietest = List<Mode>()
  truck_count = 2 + rng.below(9)
  needed = 1 + rng.below(truck_count)
  road = List.filled_by(1 + rng.below(4), _ => rng.below(10))
  for at in 0..truck_count {
    modes = List.filled_by(1 + rng.below(4), position => {
      power = 20 + rng.below(8)
      Mode {
        name: "mode {position}",
        face: "top",
        tonnes: 10 * power + rng.below(20),
        levels: road.map(gain => Decibels(power + gain)),
      }
    })

    quietest.push(modes.min_by(mode => mode.levels[0]) else panic("it has a mode"))
    machines.push(Machine { name: "T{at}", role: :truck(0), modes })
  }

  on = Mode { name: "on", face: "top", tonnes: 5000, levels: road.map(_ => 28.0) }
  machines.insert(0, Machine { name: "EX1", role: :digger(needed), modes: [on] })
  machines.push(Machine { name: "Pump", role: :other(true), modes: [Mode { ..on, tonnes: 0 }] })
  var working = quietest.sorted_by(mode => mode.levels[0])
  working.truncate(needed)
  working.extend([on, on])
  homes = List.filled_by(road.size, at => Home {
    name: "home {at}",
    limit: sound.combined(working.map(mode => mode.levels[at])) else panic("there's a sound"),
  })

  Night { homes, machines }
}

test "a digger that can work with its quietest trucks does so, even if its crew was thinned" {
  effort = Effort { lineups: each(4, 20) }
  var thinned = 0
  for seed in 0..300 {
    night = tight_fleet(u64(seed))
    expect tonnes_of(night, best_plan(night, effort)) is some(tonnes) and tonnes > 0
    if crews.list(night, effort.lineups)[0].is_thinned { thinned += 1 }
  }

  expect thinned > 20
}
