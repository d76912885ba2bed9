import ./effort { Effort }
import ./model
import ./night { Home, Machine, Mode }
import ./samples { advice_for, only, small_site, small_site_under, small_site_with }
import ./site

// The report for a night with nothing down.
fn text_of(advice: Advice) -> Text {
  roll = advice.prospects.forecast().machines.map(machine => {
    Listed { name: machine.name, is_truck: machine.role is :truck(_), status: :left }
  })

  text(advice, roll)
}

// One machine, which each of the homes A to G hears at 30 dB.
fn report_for(limits: [Level], must_run: Bool) -> Text {
  homes = List.filled_by(7, at => Home { name: "{Char("ABCDEFG"[at])}", limit: limits[at] })
  mode = Mode { name: "on", face: "sump", tonnes: 0, levels: homes.map(_ => 30.0) }
  night = Night {
    homes,
    machines: [Machine { name: "Pump", role: :other(must_run), modes: [mode] }],
  }

  text_of(advice_for(only(night)))
}

fn homes_in(report: Str) -> Text {
  rows = (report.cut_text("Margin\n").1 else panic("there's a table of homes")).lines()
  rows.map(row => row[..1]).join("")
}

test "the five homes with the least margin are shown, closest first" {
  report = report_for([39.0, 31.0, 50.0, 30.0, 31.0, 45.0, 35.0], must_run: true)
  expect homes_in(report) == "DBEGA" and report.contains("(5 of 7)")
}

test "every home that's over its limit is shown" {
  expect homes_in(report_for([29.0, 28.0, 27.0, 30.0, 26.0, 25.0, 24.0], must_run: true))
    == "GFECBA"
}

test "a mine that's all parked is silent, and no percentage is taken of nothing" {
  report = report_for([20.0; 7], must_run: false)
  expect report.contains("A      20.0    over 30.0    silent       silent       -\n")
  expect report.contains("Recommended         0     -  all met\n")
}

test "a search that was cut short isn't reported as the best" {
  var cut_short = 0
  for seed in 0..200 {
    night = model.random_night(u64(seed))
    advice = advice_for(only(night), Effort { partial_plans: 1 })
    expect text_of(advice).contains("may exist") == not advice.recommended.is_exhaustive
    if not advice.recommended.is_exhaustive { cut_short += 1 }
  }

  expect cut_short > 0
}

// Each side of the mine has room for one pump, so three don't fit.
fn night_with_pumps(count: Int) -> Night {
  modes: List<Mode> = [
    Mode { name: "east", face: "east", tonnes: 0, levels: [33.0, 20.0] },
    Mode { name: "west", face: "west", tonnes: 0, levels: [20.0, 33.0] },
  ]

  Night {
    homes: [Home { name: "East", limit: 35.0 }, Home { name: "West", limit: 35.0 }],
    machines: List.filled_by(count, at => Machine { name: "P{at}", role: :other(true), modes }),
  }
}

test "a search that found no plan says so, and whether it was cut short" {
  night = night_with_pumps(3)
  cut_short = text_of(advice_for(only(night), Effort { partial_plans: 1 }))
  finished = text_of(advice_for(only(night)))
  expect cut_short.lines()[0] == "No plan that meets every limit was found, though one may exist."
  expect finished.lines()[0]
    == "No plan meets every limit. The machines that must run are too loud."
  expect not cut_short.contains("Recommended") and not finished.contains("Recommended")
}

test "an old plan that parks a machine that must run is shown as broken" {
  report = text_of(Advice.new(only(night_with_pumps(1)), [:parked]))
  expect report.contains("Old plan            0     -  BROKEN: P0 must run\n")
}

fn report_under(outlooks: Str) -> Text {
  text_of(advice_for(Prospects.predict(site.read(small_site_under(outlooks)))))
}

test "a home is counted once, at its highest level, and a tie goes to the earlier weather" {
  frost = `{"name": "frost", "wind_from": 0, "wind_speed": 0, "inversion": true, "swing": 10}`
  report = report_under(frost + "," + frost.replace("frost", "more frost"))
  expect report.contains("Old plan            0    0%  BROKEN: over the limit at 1 home; EX1 lacks")
  expect report.contains("Home  Limit  Usual shift   Old plan  Recommended  Margin  Worst in\n")
  expect report.contains("Farm   40.0    over 45.5  over 40.1         22.0    18.0  frost\n")
}

test "a weather's own search says when it was cut short" {
  var crowded = night_with_pumps(3)
  for edit machine in crowded.machines {
    for edit mode in machine.modes { mode.tonnes = 500 }
  }

  var roomy = copy crowded
  for edit machine in roomy.machines {
    for edit mode in machine.modes { mode.levels = mode.levels.map(level => level - 2.0) }
  }

  weathers: List<Winds> = [
    Winds { name: "forecast", nights: [roomy] },
    Winds { name: "frost", nights: [crowded] },
  ]
  prospects = Prospects { weathers }
  cut_short = text_of(advice_for(prospects, Effort { partial_plans: 1 }))
  expect cut_short.ends_with("""
    forecast         -0.8      -0.8  East          at least 1,500
    frost            -2.8      -2.8  East              none found

    """)
  expect text_of(advice_for(prospects)).ends_with("""
    forecast         -0.8      -0.8  East            1,500
    frost            -2.8      -2.8  East          no plan

    """)
}

fn report_without(source: Str, typed: [Text]) -> Text {
  mine = site.read(source)
  down = workshop.look_up(mine, typed)
  prospects = Prospects.predict(workshop.what_is_left(mine, down))
  text(advice_for(prospects), workshop.roll_of(mine, down))
}

test "a digger that's down is named on the second line, and its trucks keep their rows too" {
  report = report_without(small_site, ["ex1"])
  expect report.lines()[1..3] == ["Down tonight: EX1", ""]
  expect report.contains("""
    EX1      parked       parked    parked
      T1     parked       parked    parked
      T2     parked       parked    parked
    Pump     on           on        on
    """)
}

test "a truck that's down can leave its digger short in the usual shift, but not in the plan" {
  report = report_without(small_site_with(`"limit": 40`, `"limit": 45`), ["T1"])
  expect report.contains("Usual shift         0     -  BROKEN: EX1 lacks trucks\n")
  expect report.contains("""
    EX1      full         full      parked
      T1     parked       parked    parked
      T2     fast         fast      parked
    """)
}

test "a name can't break the second line, and reads as it does in the table" {
  report = report_without(small_site_with(`"T1"`, `"T\n1"`), ["t\n1"])
  expect report.lines()[1] == "Down tonight: T\u{fffd}1" and report.contains("\n  T\u{fffd}1  ")
}
