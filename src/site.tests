import ./samples { small_site, small_site_under, small_site_with }

fn mistake_with(before: Str, after: Str) -> Text {
  _ = read(small_site_with(before, after)) catch e { return e.message }
  "no mistake"
}

test "a site is read" {
  site = read(small_site)
  expect site.machine_names() == ["Pump", "EX1", "T1", "T2"]
  expect site.homes[0].limit == 40.0 and not site.weather.inversion
  expect site.diggers[0].trucks[0].modes.map(mode => mode.face()) == ["top", "floor"]
}

test "a name can't be used twice" {
  expect mistake_with(`"T2"`, `"t1"`) == `two machines are named "t1"`
  expect mistake_with(`"Pump"`, `"T2"`) == `two machines are named "T2"`
  expect mistake_with(`"deep"`, `"full"`) == `two modes of EX1 are named "full"`
  expect mistake_with(`"name": "ramp"`, `"name": "top"`) == `two places are named "top"`
  expect mistake_with(`40}`, `40}, {"name": "Farm", "east": 0, "north": 0, "limit": 1}`)
    == `two homes are named "Farm"`
  expect mistake_with(`"on"`, `"Parked"`) == `Pump lists a mode "parked", but parking is built in`
}

test "a mode has to be somewhere that makes sense" {
  expect mistake_with(`"place": "ramp"`, `"place": "rump"`)
    == `T1 works at "rump", which isn't in the places`
  expect mistake_with(`"loads_at": "floor",`, "") == `T1 loads at "ramp", where EX1 never digs`
  expect mistake_with(`"name": "on",`, `"name": "on", "loads_at": "top",`)
    == "Pump has loads_at, which is only for trucks"
}

test "a bad value is refused, with where it is" {
  expect mistake_with(`"limit": 40`, `"limit": 400`).contains("homes[0].limit")
  expect mistake_with(`"limit": 40`, `"limit": 39.96`).contains("homes[0].limit")
  expect mistake_with(`"east": 1000`, `"east": 1e999`).contains("homes[0].east")
  expect mistake_with(`"trucks_needed": 2`, `"trucks_needed": 0`).contains("trucks_needed")
  expect mistake_with(`700`, `-700`).contains("diggers[0].modes[1].tonnes_per_hour")
  expect mistake_with(`"must_run"`, `"mustrun"`).contains("mustrun")
  expect mistake_with(`{"name": "Farm", "east": 1000, "north": 0, "limit": 40}`, "")
    .contains("needs at least one home")
}

test "each range takes its ends, and nothing beyond them" {
  (field, usual, inside, outside) = each(
    (`"limit": `, "40", ["0", "200"], ["-0.1", "200.1"]),
    (`"shielding": `, "6", ["0", "200"], ["-0.1", "200.1"]),
    (`"sound_power": `, "96", ["0", "200"], ["-0.1", "200.1"]),
    (`"tonnes_per_hour": `, "700", ["0", "1000000"], ["0.5", "1000001"]),
    (`"wind_from": `, "270", ["0", "360"], ["-0.1", "360.1"]),
    (`"wind_speed": `, "0", ["0", "100"], ["-0.1", "100.1"]),
    (`"east": `, "1000", ["-1e8", "1e8"], ["-100000001", "100000001"]),
    (`"north": `, "0", ["-1e8", "1e8"], ["-100000001", "100000001"]),
  )

  for value in inside {
    expect mistake_with(field + usual, field + value) == "no mistake"
  }

  for value in outside {
    expect mistake_with(field + usual, field + value) != "no mistake"
  }
}

test "a digger's and another machine's places are checked too" {
  expect mistake_with(`"full", "place": "top"`, `"full", "place": "Top"`)
    == `EX1 works at "Top", which isn't in the places`
  expect mistake_with(`"on", "place": "floor"`, `"on", "place": "sump"`)
    == `Pump works at "sump", which isn't in the places`
}

// Their modes would go unchecked, since each is checked under a truck's name.
test "a group of trucks can't be empty" {
  expect mistake_with(`["T1", "T2"]`, "[]").contains("needs at least one name")
}

const gale = `{"name": "Gale", "wind_from": 90, "wind_speed": 20, "swing": 10}`

fn mistake_under(outlooks: Str) -> Text {
  _ = read(small_site_under(outlooks)) catch e { return e.message }
  "no mistake"
}

fn directions(wind_from: Bearing, swing: Swing) -> List<Bearing> {
  Outlook { name: "any", wind_from, wind_speed: 1.0, swing }.winds().map(wind => wind.wind_from)
}

test "the forecast is the first weather, and has no swing" {
  frost = `{"name": "frost", "wind_from": 0, "wind_speed": 0.5, "inversion": true}`
  expect read(small_site_under("{gale}, {frost}")).weathers() == [
    Outlook { name: "forecast", wind_from: 270.0, wind_speed: 0.0, inversion: false, swing: 0 },
    Outlook { name: "Gale", wind_from: 90.0, wind_speed: 20.0, inversion: false, swing: 10 },
    Outlook { name: "frost", wind_from: 0.0, wind_speed: 0.5, inversion: true, swing: 0 },
  ]

  expect mistake_with(`"wind_speed": 0`, `"wind_speed": 0, "swing": 5`).contains("swing")
}

test "an outlook covers every 5 degrees of its swing and both ends, wrapping at north" {
  expect directions(355.0, 12) == [343.0, 345.0, 350.0, 355.0, 0.0, 5.0, 7.0]
  expect directions(2.5, 6) == [356.5, 357.5, 2.5, 7.5, 8.5]
  expect directions(90.0, 5) == [85.0, 90.0, 95.0]
  expect directions(0.0, 1) == [359.0, 0.0, 1.0]
  expect directions(360.0, 0) == [360.0]
  expect directions(90.0, 180) == List.filled_by(73, at => F64((270 + 5 * at) % 360))
}

test "only the direction changes in a swing" (outlook: Outlook) {
  for wind in outlook.winds() {
    expect wind.wind_speed == outlook.wind_speed and wind.inversion == outlook.inversion
    apart = (wind.wind_from - outlook.wind_from).abs()
    expect min(apart, 360.0 - apart) <= F64(outlook.swing) + 0.000001
  }
}

test "two weathers can't share a name, and the message has it as it was written" {
  expect mistake_under(gale + "," + gale.replace("Gale", "GALE")) == `two weathers are named "GALE"`
  expect mistake_under(gale.replace("Gale", "Forecast")) == `two weathers are named "Forecast"`
}

test "an outlook's bad field is named" {
  expect mistake_under(gale.replace("Gale", each("", " "))).contains("outlooks[0].name")
  expect mistake_under(gale.replace("10", each("-1", "181", "2.5"))).contains("outlooks[0].swing")
  expect mistake_under(gale.replace("90", "361")).contains("outlooks[0].wind_from")
  expect mistake_under(gale.replace("20", "101")).contains("outlooks[0].wind_speed")
  expect mistake_under(gale.replace(`"wind_speed": 20,`, "")).contains("wind_speed")
  expect mistake_under(gale.replace("swing", "sway")).contains("sway")
  expect mistake_under(gale.replace("10", each("0", "180"))) == "no mistake"
}
