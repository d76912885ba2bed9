import ./samples { forecast_of, small_site, small_site_with }

fn digger_level(source: Str) -> Level { forecast_of(source).machines[0].modes[0].levels[0] }

// At 1 km, spreading takes off 68 dB and the air 3 dB.
test "every machine is listed, with Python's prediction for each mode" {
  night = forecast_of(small_site)
  expect night.homes == [Home { name: "Farm", limit: 40.0 }]
  expect night.machines.map(machine => machine.name) == ["EX1", "T1", "T2", "Pump"]
  expect night.machines.map(machine => machine.role)
    == [:digger(2), :truck(0), :truck(0), :other(true)]
  expect night.machines[2].modes == [
    Mode { name: "fast", face: "top", tonnes: 500, levels: [38.0] },
    Mode { name: "low", face: "floor", tonnes: 400, levels: [33.0] },
  ]
}

test "a digger needs as many trucks as the site says" (needed: TruckCount) {
  source = small_site_with(`"trucks_needed": 2`, "\"trucks_needed\": {needed}")
  expect forecast_of(source).machines[0].role == :digger(needed)
}

test "the weather reaches the old module" {
  calm = `270, "wind_speed": 0`
  expect digger_level(small_site) == 37.0
  expect digger_level(small_site_with(calm, `270, "wind_speed": 2`)) == 40.0
  expect digger_level(small_site_with(calm, `90, "wind_speed": 2`)) == 34.0
  expect digger_level(small_site_with(calm, `0, "wind_speed": 2`)) == 37.0
  expect digger_level(small_site_with(calm, `270, "wind_speed": 9, "inversion": true`)) == 45.0
}

test "fractions reach the old module" {
  top = `"top", "east": 0, "north": 0`
  expect digger_level(small_site_with(`"wind_speed": 0`, `"wind_speed": 0.6`)) == 37.9
  expect digger_level(small_site_with(`270, "wind_speed": 0`, `0.5, "wind_speed": 80`)) == 36.0
  expect digger_level(small_site_with(`108`, `108.7`)) == 37.7
  expect digger_level(small_site_with(top, top + `, "shielding": 0.4`)) == 36.6
  expect digger_level(small_site_with(top, `"top", "east": 998.8, "north": 1.6`)) == 94.0
}

test "a home may be on top of a machine, or very far away" {
  expect digger_level(small_site_with(`"east": 1000`, `"east": 0`)) == 100.0
  expect digger_level(small_site_with(`"east": 1000`, `"east": 1e8`)) == -300_060.0
}

test "a prediction of minus zero is zero" {
  far = small_site_with(`"east": 1000`, `"east": 1001`)
  expect digger_level(far.replace("108", "71")) == 0.0
}

test "a prediction that leaves out a home is refused" {
  OldModule.predict.answer_next([])
  expect forecast_of(small_site) fails old_module.Failed { .. }
}

test "only a digger has trucks" {
  night = forecast_of(small_site)
  expect List.filled_by(night.machines.size, at => night.trucks_of(at)) == [[1, 2], [], [], []]
}
