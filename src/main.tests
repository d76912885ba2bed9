// These tests run the real main, and the real Python, on a simulated machine.
import glue
import server/scenarios { CommandResult, run_command, start_command }
import ./cases
import ./old_module { OldModule }
import ./samples { advice_for, small_site, small_site_with, with_outlooks }

fn expect_result(source: Str, expected: CommandResult, args: Str = "site.json") {
  scenarios.run(main, autostart: false, files: [("site.json", source)], () => {
    expect run_command(args) == expected
  })
}

test "the plans are printed side by side" with scenarios {
  stdout = """
    The recommended plan meets every limit, and no valid plan produces more.

    Plan         Tonnes/h  Kept  Rules
    Usual shift     1,000  100%  BROKEN: over the limit at 1 home
    Old plan            0    0%  BROKEN: EX1 lacks trucks
    Recommended       700   70%  all met

    Machine  Usual shift  Old plan  Recommended
    EX1      full         full      deep
      T1     fast         parked    low
      T2     fast         parked    low
    Pump     on           on        on

    Homes closest to their limits (1 of 1), in dB(A)
    Home  Limit  Usual shift  Old plan  Recommended  Margin
    Farm   40.0    over 42.5      37.1         37.3     2.7

    """
  expect_result(small_site, CommandResult { stdout })
}

test "nothing is recommended if no plan meets the limit" with scenarios {
  stdout = """
    No plan meets every limit. The machines that must run are too loud.

    Plan         Tonnes/h  Kept  Rules
    Usual shift     1,000  100%  BROKEN: over the limit at 1 home
    Old plan            0    0%  BROKEN: over the limit at 1 home

    Machine  Usual shift  Old plan
    EX1      full         parked
      T1     fast         parked
      T2     fast         parked
    Pump     on           on

    Homes closest to their limits (1 of 1), in dB(A)
    Home  Limit  Usual shift   Old plan  Margin
    Farm   18.0    over 42.5  over 19.0    -1.0

    """
  source = small_site_with(`"limit": 40`, `"limit": 18`)
  expect_result(source, CommandResult { exit_code: 1, stdout })
}

test "a mistake in the site is reported" with scenarios {
  stderr = "quieter-night: two machines are named \"T1\"\n"
  expect_result(small_site_with(`"T2"`, `"T1"`), CommandResult { exit_code: 2, stderr })
}

test "a missing file is reported" with scenarios {
  scenarios.run(main, autostart: false, () => {
    expect run_command("x")
      == CommandResult { exit_code: 2, stderr: "quieter-night: \"x\": no such file or folder\n" }
  })
}

test "a failure in the old module is reported, and no plan is printed" with scenarios {
  OldModule.loudest_first.answer_next([])
  stderr = "quieter-night: the old Python module failed: "
    + "its plan doesn't have one choice for each machine\n"
  expect_result(small_site, CommandResult { exit_code: 3, stderr })
}

test "an exception in the old module is reported, and no plan is printed" with scenarios {
  exception = glue.LibraryError { message: "math domain error" }
  if each(true, false) {
    OldModule.predict.answer_next(exception)
  } else {
    OldModule.loudest_first.answer_next(exception)
  }

  stderr = "quieter-night: the old Python module failed: math domain error\n"
  expect_result(small_site, CommandResult { exit_code: 3, stderr })
}

test "a report that can't be written isn't a success" with scenarios {
  scenarios.run(main, autostart: false, files: [("site.json", small_site)], () => {
    process = start_command("site.json")
    process.close_output()
    expect process.wait_for_exit(1m) == 4
  })
}

test "a damaged site is refused or planned, and never panics" {
  for at in 0..small_site.size {
    for byte in "09-x".bytes {
      var source = copy small_site.bytes
      source[at] = byte
      mine = site.read(source) catch _ { continue }
      advice = advice_for(Prospects.predict(mine))
      expect report.text(advice, workshop.roll_of(mine, [])).contains("Usual shift")
    }
  }
}

test "one plan meets every limit in every weather" with scenarios {
  stdout = """
    The recommended plan meets every limit, and no valid plan produces more.

    Plan         Tonnes/h  Kept  Rules
    Usual shift     1,130  100%  BROKEN: over the limit at 2 homes
    Old plan          880   77%  BROKEN: over the limit at 1 home
    Recommended       800   70%  all met

    Machine  Usual shift  Old plan  Recommended
    EX1      full         full      full
      T1     full         full      slow
      T2     full         full      slow
    Dozer    top dump     parked    low dump

    Homes closest to their limits (2 of 2), in dB(A)
    Home       Limit  Usual shift   Old plan  Recommended  Margin  Worst in
    Old Dairy   40.5    over 43.0  over 41.5         40.0     0.5  backing
    Hillview    41.0    over 42.6       37.9         36.8     4.2  forecast

    Least margin in each weather, in dB(A), and tonnes/h if planned for alone
    Weather   Usual shift  Old plan  Recommended  Closest home  Alone
    forecast         -1.6       2.6          4.0  Old Dairy     1,050
    backing          -2.5      -1.0          0.5  Old Dairy       850
    still            -2.4      -0.6          1.0  Old Dairy       800

    """
  source = with_outlooks(cases.bench_and_dumps, [
    `{"name": "backing", "wind_from": 230, "wind_speed": 3, "swing": 10}`,
    `{"name": "still", "wind_from": 270, "wind_speed": 0, "inversion": true}`,
  ])
  expect_result(source, CommandResult { stdout })
}

test "a swing is tried every 5 degrees and at both ends, across north" with scenarios {
  stdout = """
    The recommended plan meets every limit, and no valid plan produces more.

    Plan         Tonnes/h  Kept  Rules
    Usual shift       300  100%  BROKEN: over the limit at 2 homes
    Old plan          300  100%  BROKEN: over the limit at 2 homes
    Recommended       230   76%  all met

    Machine  Usual shift  Old plan  Recommended
    Dozer    full         full      first gear

    Homes closest to their limits (2 of 2), in dB(A)
    Home           Limit  Usual shift   Old plan  Recommended  Margin  Worst in
    Creek Cottage   36.0    over 38.4  over 38.4         36.0     0.0  northerly
    Southgate       38.0    over 40.3  over 40.3         37.9     0.1  northerly

    Least margin in each weather, in dB(A), and tonnes/h if planned for alone
    Weather    Usual shift  Old plan  Recommended  Closest home   Alone
    forecast           1.7       1.7          4.1  Southgate        300
    northerly         -2.4      -2.4          0.0  Creek Cottage    230

    """
  source = with_outlooks(cases.dozer_with_gears, [
    `{"name": "northerly", "wind_from": 355, "wind_speed": 3, "swing": 22}`,
  ])
  expect_result(source, CommandResult { stdout })
}

test "there's no plan if no one plan suits every weather" with scenarios {
  stdout = """
    No plan meets every limit. The machines that must run are too loud.

    Plan         Tonnes/h  Kept  Rules
    Usual shift       200  100%  BROKEN: over the limit at 1 home
    Old plan          200  100%  BROKEN: over the limit at 1 home

    Machine  Usual shift  Old plan
    Pump     west sump    west sump
    Dozer    on           on

    Homes closest to their limits (2 of 2), in dB(A)
    Home       Limit  Usual shift   Old plan  Margin  Worst in
    Westbrook   35.0    over 41.1  over 41.1    -6.1  easterly
    Eastleigh   35.0         33.9       33.9     1.1  forecast

    Least margin in each weather, in dB(A), and tonnes/h if planned for alone
    Weather   Usual shift  Old plan  Closest home    Alone
    forecast          1.1       1.1  Eastleigh         200
    easterly         -6.1      -6.1  Westbrook           0
    frost            -4.6      -4.6  Westbrook     no plan

    """
  source = with_outlooks(cases.pump_between_homes, [
    `{"name": "easterly", "wind_from": 90, "wind_speed": 3}`,
    `{"name": "frost", "wind_from": 0, "wind_speed": 0, "inversion": true}`,
  ])
  expect_result(source, CommandResult { exit_code: 1, stdout })
}

test "machines are heard together in one wind at a time" with scenarios {
  stdout = """
    The recommended plan meets every limit, and no valid plan produces more.

    Plan         Tonnes/h  Kept  Rules
    Usual shift       410  100%  all met
    Old plan          410  100%  all met
    Recommended       410  100%  all met

    Machine  Usual shift  Old plan  Recommended
    D1       full         full      full
    D2       full         full      full

    Homes closest to their limits (5 of 6), in dB(A)
    Home    Limit  Usual shift  Old plan  Recommended  Margin  Worst in
    Midway   41.1         41.1      41.1         41.1     0.0  forecast
    C        35.0         27.3      27.3         27.3     7.7  forecast
    D        35.0         26.2      26.2         26.2     8.8  easterly
    A        35.0         21.9      21.9         21.9    13.1  forecast
    B        35.0         20.9      20.9         20.9    14.1  forecast

    Least margin in each weather, in dB(A), and tonnes/h if planned for alone
    Weather   Usual shift  Old plan  Recommended  Closest home  Alone
    forecast          0.0       0.0          0.0  Midway          410
    easterly          0.0       0.0          0.0  Midway          410

    """
  source = with_outlooks(cases.home_between_dozers, [
    `{"name": "easterly", "wind_from": 90, "wind_speed": 3}`,
  ])
  expect_result(source, CommandResult { stdout })
}

test "a plan that parks everything has no margins" with scenarios {
  stdout = """
    The recommended plan meets every limit, and no valid plan produces more.

    Plan         Tonnes/h  Kept  Rules
    Usual shift       300  100%  BROKEN: over the limit at 1 home
    Old plan          300  100%  BROKEN: over the limit at 1 home
    Recommended         0    0%  all met

    Machine  Usual shift  Old plan  Recommended
    Dozer    full         full      parked

    Homes closest to their limits (1 of 1), in dB(A)
    Home      Limit  Usual shift   Old plan  Recommended  Margin  Worst in
    Hillview   35.0    over 43.3  over 43.3       silent       -  -

    Least margin in each weather, in dB(A), and tonnes/h if planned for alone
    Weather   Usual shift  Old plan  Recommended  Closest home  Alone
    forecast          0.7       0.7            -  -               300
    change           -8.3      -8.3            -  -                 0

    """
  source =
    with_outlooks(cases.lone_dozer, [`{"name": "change", "wind_from": 270, "wind_speed": 3}`])
  expect_result(source, CommandResult { stdout })
}

test "an empty list of outlooks changes nothing" with scenarios {
  stdout = """
    The recommended plan meets every limit, and no valid plan produces more.

    Plan         Tonnes/h  Kept  Rules
    Usual shift     1,130  100%  BROKEN: over the limit at 1 home
    Old plan          880   77%  all met
    Recommended     1,050   92%  all met

    Machine  Usual shift  Old plan  Recommended
    EX1      full         full      full
      T1     full         full      full
      T2     full         full      full
    Dozer    top dump     parked    low dump

    Homes closest to their limits (2 of 2), in dB(A)
    Home       Limit  Usual shift  Old plan  Recommended  Margin
    Old Dairy   40.5         39.4      37.9         38.4     2.1
    Hillview    41.0    over 42.6      37.9         38.6     2.4

    """
  source = with_outlooks(cases.bench_and_dumps, [])
  expect_result(source, CommandResult { stdout })
}

test "an outlook can't be named as the forecast is" with scenarios {
  outlook = `{"name": "Forecast", "wind_from": 270, "wind_speed": 3}`
  stderr = "quieter-night: two weathers are named \"Forecast\"\n"
  expect_result(with_outlooks(cases.lone_dozer, [outlook]), CommandResult { exit_code: 2, stderr })
}

test "a swing can't be more than 180 degrees" with scenarios {
  outlook = `{"name": "change", "wind_from": 270, "wind_speed": 3, "swing": 181}`
  stderr = "quieter-night: \"outlooks[0].swing\": must be 0 to 180\n"
  expect_result(with_outlooks(cases.lone_dozer, [outlook]), CommandResult { exit_code: 2, stderr })
}

test "a truck that's down is parked in every plan" with scenarios {
  stdout = """
    The recommended plan meets every limit, and no valid plan produces more.
    Down tonight: T1

    Plan         Tonnes/h  Kept  Rules
    Usual shift     1,040  100%  BROKEN: over the limit at 2 homes
    Old plan          380   36%  all met
    Recommended       840   80%  all met

    Machine  Usual shift  Old plan  Recommended
    EX1      full         parked    slow
      T1     parked       parked    parked
      T2     full         full      slow
    Loader   full         full      full
      T3     full         full      full
    Dozer    full         parked    first gear
    Pump     on           on        on

    Homes closest to their limits (2 of 2), in dB(A)
    Home           Limit  Usual shift  Old plan  Recommended  Margin
    Hillview        41.0    over 44.8      38.4         40.6     0.4
    Creek Cottage   40.0    over 41.4      37.0         38.3     1.7

    """
  source = cases.two_diggers_and_pump()
  expect_result(source, CommandResult { stdout }, "site.json --down T1")
}

test "a digger that's down parks its trucks, which aren't listed" with scenarios {
  stdout = """
    The recommended plan meets every limit, and no valid plan produces more.
    Down tonight: EX1

    Plan         Tonnes/h  Kept  Rules
    Usual shift       620  100%  BROKEN: over the limit at 1 home
    Old plan          380   61%  all met
    Recommended       530   85%  all met

    Machine  Usual shift  Old plan  Recommended
    EX1      parked       parked    parked
      T1     parked       parked    parked
      T2     parked       parked    parked
    Loader   full         full      full
      T3     full         full      full
    Dozer    full         parked    first gear
    Pump     on           on        on

    Homes closest to their limits (2 of 2), in dB(A)
    Home           Limit  Usual shift  Old plan  Recommended  Margin
    Hillview        41.0    over 42.6      32.5         37.7     3.3
    Creek Cottage   40.0         39.8      34.8         36.7     3.3

    """
  source = cases.two_diggers_and_pump()
  expect_result(source, CommandResult { stdout }, "site.json --down EX1")
}

test "machines that are down are listed once each, as the file spells and orders them"
    with scenarios {
  stdout = """
    The recommended plan meets every limit, and no valid plan produces more.
    Down tonight: T2, Dozer

    Plan         Tonnes/h  Kept  Rules
    Usual shift       880  100%  BROKEN: over the limit at 2 homes
    Old plan          380   43%  all met
    Recommended       740   84%  all met

    Machine  Usual shift  Old plan  Recommended
    EX1      full         parked    slow
      T1     full         parked    slow
      T2     parked       parked    parked
    Loader   full         full      full
      T3     full         full      full
    Dozer    parked       parked    parked
    Pump     on           on        on

    Homes closest to their limits (2 of 2), in dB(A)
    Home           Limit  Usual shift  Old plan  Recommended  Margin
    Hillview        39.0    over 41.7      32.5         38.8     0.2
    Creek Cottage   38.0    over 39.0      34.8         37.2     0.8

    """
  source = cases.two_diggers_and_pump(hillview: 39, creek_cottage: 38)
  expect_result(
    source,
    CommandResult { stdout },
    "--down dozer site.json --down ' t2' --down Dozer",
  )
}

test "tonight's usual shift is kept if it's valid and nothing produces more" with scenarios {
  stdout = """
    The recommended plan meets every limit, and no valid plan produces more.
    Down tonight: Dozer

    Plan         Tonnes/h  Kept  Rules
    Usual shift     1,300  100%  all met
    Old plan        1,300  100%  all met
    Recommended     1,300  100%  all met

    Machine  Usual shift  Old plan  Recommended
    EX1      full         full      full
      T1     full         full      full
      T2     full         full      full
    Loader   full         full      full
      T3     full         full      full
    Dozer    parked       parked    parked
    Pump     on           on        on

    Homes closest to their limits (2 of 2), in dB(A)
    Home           Limit  Usual shift  Old plan  Recommended  Margin
    Hillview        44.0         43.0      43.0         43.0     1.0
    Creek Cottage   42.0         39.9      39.9         39.9     2.1

    """
  source = cases.two_diggers_and_pump(hillview: 44, creek_cottage: 42)
  expect_result(source, CommandResult { stdout }, "site.json --down Dozer")
}

test "machines are down in every weather, and for each weather alone" with scenarios {
  stdout = """
    The recommended plan meets every limit, and no valid plan produces more.
    Down tonight: Loader, T3

    Plan         Tonnes/h  Kept  Rules
    Usual shift     1,160  100%  BROKEN: over the limit at 2 homes
    Old plan            0    0%  BROKEN: over the limit at 2 homes
    Recommended       360   31%  all met

    Machine  Usual shift  Old plan  Recommended
    EX1      full         parked    slow
      T1     full         full      slow
      T2     full         full      parked
    Loader   parked       parked    parked
      T3     parked       parked    parked
    Dozer    full         parked    parked
    Pump     on           on        on

    Homes closest to their limits (2 of 2), in dB(A)
    Home           Limit  Usual shift   Old plan  Recommended  Margin  Worst in
    Hillview        41.0    over 48.4  over 43.7         40.7     0.3  inversion
    Creek Cottage   40.0    over 45.3  over 40.2         37.3     2.7  northerly

    Least margin in each weather, in dB(A), and tonnes/h if planned for alone
    Weather    Usual shift  Old plan  Recommended  Closest home   Alone
    forecast          -4.4       0.3          3.3  Hillview         820
    northerly         -5.3      -0.2          2.7  Creek Cottage    700
    inversion         -7.4      -2.7          0.3  Hillview         360

    """
  source = with_outlooks(cases.two_diggers_and_pump(), [
    `{"name": "northerly", "wind_from": 350, "wind_speed": 3, "swing": 15}`,
    `{"name": "inversion", "wind_from": 270, "wind_speed": 2, "inversion": true}`,
  ])
  expect_result(source, CommandResult { stdout }, "site.json --down Loader --down T3")
}

test "every machine can be down" with scenarios {
  stdout = """
    The recommended plan meets every limit, and no valid plan produces more.
    Down tonight: EX1, Loader, Dozer

    Plan         Tonnes/h  Kept  Rules
    Usual shift         0     -  all met
    Old plan            0     -  all met
    Recommended         0     -  all met

    Machine  Usual shift  Old plan  Recommended
    EX1      parked       parked    parked
      T1     parked       parked    parked
      T2     parked       parked    parked
    Loader   parked       parked    parked
      T3     parked       parked    parked
    Dozer    parked       parked    parked

    Homes closest to their limits (2 of 2), in dB(A)
    Home           Limit  Usual shift  Old plan  Recommended  Margin
    Hillview        41.0       silent    silent       silent       -
    Creek Cottage   40.0       silent    silent       silent       -

    """
  source = cases.two_diggers()
  expect_result(source, CommandResult { stdout }, "site.json --down Loader --down Dozer --down EX1")
}

test "the machines that are down are listed even if there's no plan" with scenarios {
  stdout = """
    No plan meets every limit. The machines that must run are too loud.
    Down tonight: Dozer

    Plan         Tonnes/h  Kept  Rules
    Usual shift     1,300  100%  BROKEN: over the limit at 1 home
    Old plan            0    0%  BROKEN: over the limit at 1 home

    Machine  Usual shift  Old plan
    EX1      full         parked
      T1     full         parked
      T2     full         parked
    Loader   full         parked
      T3     full         parked
    Dozer    parked       parked
    Pump     on           on

    Homes closest to their limits (2 of 2), in dB(A)
    Home           Limit  Usual shift   Old plan  Margin
    Hillview        14.0    over 43.0  over 16.1    -2.1
    Creek Cottage   40.0         39.9       16.1    23.9

    """
  source = cases.two_diggers_and_pump(hillview: 14, creek_cottage: 40)
  expect_result(source, CommandResult { exit_code: 1, stdout }, "site.json --down Dozer")
}

test "a name that belongs to no machine is bad input" with scenarios {
  stderr = "quieter-night: no machine is named \"T7\"\n"
  expect_result(
    cases.two_diggers_and_pump(),
    CommandResult { exit_code: 2, stderr },
    "site.json --down T1 --down T7",
  )
}

test "no plan is printed with a machine down that must run" with scenarios {
  stderr = "quieter-night: Pump has must_run, so no shift can be planned with it down\n"
  source = each(Text(small_site), cases.two_diggers_and_pump())
  expect_result(source, CommandResult { exit_code: 2, stderr }, "site.json --down pump")
}

test "a digger that's left short of trucks counts as nothing in the usual shift" with scenarios {
  stdout = """
    The recommended plan meets every limit, and no valid plan produces more.
    Down tonight: T3

    Plan         Tonnes/h  Kept  Rules
    Usual shift     1,160  100%  BROKEN: over the limit at 2 homes; Loader lacks trucks
    Old plan            0    0%  BROKEN: Loader lacks trucks
    Recommended       820   70%  all met

    Machine  Usual shift  Old plan  Recommended
    EX1      full         parked    slow
      T1     full         full      slow
      T2     full         full      slow
    Loader   full         full      parked
      T3     parked       parked    parked
    Dozer    full         parked    first gear
    Pump     on           on        on

    Homes closest to their limits (2 of 2), in dB(A)
    Home           Limit  Usual shift  Old plan  Recommended  Margin
    Hillview        41.0    over 45.5      41.0         40.9     0.1
    Creek Cottage   40.0    over 41.7      37.6         36.7     3.3

    """
  expect_result(cases.two_diggers_and_pump(), CommandResult { stdout }, "site.json --down T3")
}

test "a mistake in a machine that's down is still reported" with scenarios {
  stderr = "quieter-night: two machines are named \"T1\"\n"
  expect_result(
    small_site_with(`"T2"`, `"T1"`),
    CommandResult { exit_code: 2, stderr },
    "site.json --down EX1",
  )
}

test "the help describes --down" with scenarios {
  scenarios.run(main, autostart: false, () => {
    expect run_command("--help").stdout.contains("--down NAME")
  })
}

test "a mine isn't parked when slowing all of its trucks would do" with scenarios {
  stdout = """
    The recommended plan meets every limit. A more productive one may exist.

    Plan         Tonnes/h  Kept  Rules
    Usual shift     3,416  100%  BROKEN: over the limit at 8 homes
    Old plan            0    0%  BROKEN: EX1 lacks trucks
    Recommended     2,274   66%  all met

    Machine  Usual shift     Old plan        Recommended
    EX1      full            full            full
      T0     full on road 0  parked          slow on road 2
      T1     full on road 0  parked          slow on road 2
      T2     full on road 0  parked          slow on road 2
      T3     full on road 0  parked          slow on road 2
      T4     full on road 0  parked          slow on road 2
      T5     full on road 0  parked          slow on road 2
      T6     full on road 0  parked          slow on road 2
      T7     full on road 0  full on road 0  slow on road 2
      T8     full on road 0  full on road 0  slow on road 2
      T9     full on road 0  full on road 0  slow on road 2

    Homes closest to their limits (5 of 8), in dB(A)
    Home  Limit  Usual shift  Old plan  Recommended  Margin
    H0     34.4    over 38.3      32.5         34.4     0.0
    H1     33.4    over 38.0      32.0         33.4     0.0
    H2     35.0    over 38.4      32.8         35.0     0.0
    H3     32.7    over 37.6      31.5         32.7     0.0
    H4     35.7    over 38.7      33.4         35.7     0.0

    """
  expect_result(cases.ten_trucks(), CommandResult { stdout })
}

test "the trucks that are left are slowed, and one that's down stays parked" with scenarios {
  stdout = """
    The recommended plan meets every limit. A more productive one may exist.
    Down tonight: Spare

    Plan         Tonnes/h  Kept  Rules
    Usual shift     3,416  100%  BROKEN: over the limit at 8 homes
    Old plan            0    0%  BROKEN: EX1 lacks trucks
    Recommended     2,274   66%  all met

    Machine  Usual shift     Old plan        Recommended
    EX1      full            full            full
      T0     full on road 0  parked          slow on road 2
      T1     full on road 0  parked          slow on road 2
      T2     full on road 0  parked          slow on road 2
      T3     full on road 0  parked          slow on road 2
      T4     full on road 0  parked          slow on road 2
      T5     full on road 0  parked          slow on road 2
      T6     full on road 0  parked          slow on road 2
      T7     full on road 0  full on road 0  slow on road 2
      T8     full on road 0  full on road 0  slow on road 2
      T9     full on road 0  full on road 0  slow on road 2
      Spare  parked          parked          parked

    Homes closest to their limits (5 of 8), in dB(A)
    Home  Limit  Usual shift  Old plan  Recommended  Margin
    H0     34.4    over 38.3      32.5         34.4     0.0
    H1     33.4    over 38.0      32.0         33.4     0.0
    H2     35.0    over 38.4      32.8         35.0     0.0
    H3     32.7    over 37.6      31.5         32.7     0.0
    H4     35.7    over 38.7      33.4         35.7     0.0

    """
  source = cases.ten_trucks_and_spare()
  expect_result(source, CommandResult { stdout }, "site.json --down Spare")
}

test "there's no plan if the pumps are too loud together, even beside a fleet" with scenarios {
  stdout = """
    No plan meets every limit. The machines that must run are too loud.

    Plan         Tonnes/h  Kept  Rules
    Usual shift     3,416  100%  BROKEN: over the limit at 9 homes
    Old plan            0    0%  BROKEN: over the limit at 1 home

    Machine  Usual shift     Old plan
    EX1      full            parked
      T0     full on road 0  parked
      T1     full on road 0  parked
      T2     full on road 0  parked
      T3     full on road 0  parked
      T4     full on road 0  parked
      T5     full on road 0  parked
      T6     full on road 0  parked
      T7     full on road 0  parked
      T8     full on road 0  parked
      T9     full on road 0  parked
    Pump 1   weir            weir
    Pump 2   weir            weir

    Homes closest to their limits (5 of 9), in dB(A)
    Home        Limit  Usual shift   Old plan  Margin
    Weir House   40.0    over 41.6  over 41.6    -1.6
    H1           35.4    over 38.0       13.5    21.9
    H4           37.7    over 38.7       13.4    24.3
    H3           34.7    over 37.6        6.4    28.3
    H6           34.4    over 37.5        2.8    31.6

    """
  expect_result(cases.ten_trucks_and_pumps(["weir"]), CommandResult { exit_code: 1, stdout })
}

test "a weather alone has no plan if the pumps are too loud together in it" with scenarios {
  stdout = """
    No plan meets every limit. The machines that must run are too loud.

    Plan         Tonnes/h  Kept  Rules
    Usual shift     3,416  100%  BROKEN: over the limit at 9 homes
    Old plan            0    0%  BROKEN: over the limit at 1 home

    Machine  Usual shift     Old plan
    EX1      full            parked
      T0     full on road 0  parked
      T1     full on road 0  parked
      T2     full on road 0  parked
      T3     full on road 0  parked
      T4     full on road 0  parked
      T5     full on road 0  parked
      T6     full on road 0  parked
      T7     full on road 0  parked
      T8     full on road 0  parked
      T9     full on road 0  parked
    Pump 1   weir            weir
    Pump 2   weir            weir

    Homes closest to their limits (5 of 9), in dB(A)
    Home        Limit  Usual shift   Old plan  Margin  Worst in
    Weir House   40.0    over 43.1  over 43.1    -3.1  still
    H1           35.4    over 42.4       18.2    17.2  still
    H3           34.7    over 44.4       11.4    23.3  still
    H4           37.7    over 38.7       14.4    23.3  still
    H6           34.4    over 44.9        7.8    26.6  still

    Least margin in each weather, in dB(A), and tonnes/h if planned for alone
    Weather   Usual shift  Old plan  Closest home    Alone
    forecast         -3.1      -1.6  Weir House    no plan
    still           -10.5      -3.1  Weir House    no plan

    """
  outlook = `{"name": "still", "wind_from": 0, "wind_speed": 0, "inversion": true}`
  source = with_outlooks(cases.ten_trucks_and_pumps(["weir", "upper weir"]), [outlook])
  expect_result(source, CommandResult { exit_code: 1, stdout })
}

test "a digger moves to the pit floor with all of its trucks" with scenarios {
  stdout = """
    The recommended plan meets every limit, and no valid plan produces more.

    Plan         Tonnes/h  Kept  Rules
    Usual shift     1,300  100%  BROKEN: over the limit at 1 home
    Old plan            0    0%  BROKEN: EX1 lacks trucks
    Recommended       960   73%  all met

    Machine  Usual shift  Old plan   Recommended
    EX1      top bench    top bench  pit floor
      T1     top road     parked     low road
      T2     top road     parked     low road
      T3     top road     parked     low road

    Homes closest to their limits (1 of 1), in dB(A)
    Home      Limit  Usual shift  Old plan  Recommended  Margin
    Hillview   40.0    over 46.6      39.7         37.0     3.0

    """
  expect_result(cases.bench_or_floor(), CommandResult { stdout })
}

test "a valid usual shift is changed for one that produces more" with scenarios {
  stdout = """
    The recommended plan meets every limit, and no valid plan produces more.

    Plan         Tonnes/h  Kept  Rules
    Usual shift       200  100%  all met
    Old plan          200  100%  all met
    Recommended       260  130%  all met

    Machine  Usual shift  Old plan     Recommended
    Dozer    second gear  second gear  third gear

    Homes closest to their limits (1 of 1), in dB(A)
    Home      Limit  Usual shift  Old plan  Recommended  Margin
    Hillview   39.0         35.2      35.2         37.2     1.8

    """
  expect_result(cases.dozer_in_second_gear, CommandResult { stdout })
}

test "a valid usual shift keeps even the machines that add nothing" with scenarios {
  stdout = """
    The recommended plan meets every limit, and no valid plan produces more.

    Plan         Tonnes/h  Kept  Rules
    Usual shift       900  100%  all met
    Old plan          900  100%  all met
    Recommended       900  100%  all met

    Machine     Usual shift  Old plan   Recommended
    EX1         top bench    top bench  top bench
      T1        top road     top road   top road
      T2        top road     top road   top road
      T3        top road     top road   top road
    Water cart  on           on         on

    Homes closest to their limits (1 of 1), in dB(A)
    Home      Limit  Usual shift  Old plan  Recommended  Margin
    Hillview   48.0         46.7      46.7         46.7     1.3

    """
  mode = `{"name": "on", "place": "top road", "sound_power": 100, "tonnes_per_hour": 0}`
  source = cases.bench_or_floor(
    limit: 48,
    trucks_needed: 2,
    bench_tonnes: 900,
    floor_tonnes: 700,
    others: [`{"name": "Water cart", "modes": [` + mode + `]}`],
  )
  expect_result(source, CommandResult { stdout })
}

test "a level that equals the limit meets it, and the least productive drill is parked"
    with scenarios {
  stdout = """
    The recommended plan meets every limit, and no valid plan produces more.

    Plan         Tonnes/h  Kept  Rules
    Usual shift     1,640  100%  BROKEN: over the limit at 1 home
    Old plan        1,530   93%  all met
    Recommended     1,550   94%  all met

    Machine   Usual shift  Old plan  Recommended
    Drill 1   on           parked    on
    Drill 2   on           on        on
    Drill 3   on           on        on
    Drill 4   on           on        on
    Drill 5   on           on        on
    Drill 6   on           on        parked
    Drill 7   on           on        on
    Drill 8   on           on        on
    Drill 9   on           on        on
    Drill 10  on           on        on
    Drill 11  on           on        on

    Homes closest to their limits (1 of 1), in dB(A)
    Home  Limit  Usual shift  Old plan  Recommended  Margin
    Farm   35.0    over 35.5      35.0         35.0     0.0

    """
  expect_result(cases.eleven_drills(), CommandResult { stdout })
}

test "every home that's over its limit is listed, even beyond five" with scenarios {
  stdout = """
    No plan meets every limit. The machines that must run are too loud.

    Plan         Tonnes/h  Kept  Rules
    Usual shift       240  100%  BROKEN: over the limit at 7 homes
    Old plan            0    0%  BROKEN: over the limit at 7 homes

    Machine  Usual shift  Old plan
    Pump     on           on
    Dozer    full         parked

    Homes closest to their limits (7 of 8), in dB(A)
    Home          Limit  Usual shift   Old plan  Margin
    1 Creek Road   30.0    over 45.6  over 36.9    -6.9
    2 Creek Road   30.0    over 45.2  over 36.5    -6.5
    3 Creek Road   30.0    over 44.6  over 35.9    -5.9
    5 Creek Road   30.0    over 43.0  over 34.3    -4.3
    6 Creek Road   30.0    over 42.2  over 33.5    -3.5
    7 Creek Road   30.0    over 41.3  over 32.6    -2.6
    8 Creek Road   30.0    over 40.4  over 31.7    -1.7

    """
  expect_result(cases.creek_road(), CommandResult { exit_code: 1, stdout })
}

test "a machine that must run is moved to make room for another" with scenarios {
  stdout = """
    The recommended plan meets every limit, and no valid plan produces more.

    Plan         Tonnes/h  Kept  Rules
    Usual shift       240  100%  BROKEN: over the limit at 1 home
    Old plan            0    0%  all met
    Recommended       240  100%  all met

    Machine  Usual shift  Old plan   Recommended
    Pump     east sump    east sump  west sump
    Dozer    full         parked     full

    Homes closest to their limits (2 of 2), in dB(A)
    Home       Limit  Usual shift  Old plan  Recommended  Margin  Worst in
    Eastleigh   37.0    over 38.7      34.9         36.7     0.3  northerly
    Westbrook   37.0         28.5      23.9         32.3     4.7  forecast

    Least margin in each weather, in dB(A), and tonnes/h if planned for alone
    Weather    Usual shift  Old plan  Recommended  Closest home  Alone
    forecast          -0.5       3.1          1.5  Eastleigh       240
    northerly         -1.7       2.1          0.3  Eastleigh       240

    """
  outlook = `{"name": "northerly", "wind_from": 352.5, "wind_speed": 3, "swing": 6}`
  expect_result(with_outlooks(cases.pump_and_dozer, [outlook]), CommandResult { stdout })
}

test "trucks are slowed together even if they spell the mode differently" with scenarios {
  stdout = """
    The recommended plan meets every limit. A more productive one may exist.

    Plan         Tonnes/h  Kept  Rules
    Usual shift     3,416  100%  BROKEN: over the limit at 8 homes
    Old plan            0    0%  BROKEN: EX1 lacks trucks
    Recommended     2,274   66%  all met

    Machine  Usual shift     Old plan        Recommended
    EX1      full            full            full
      T0     full on road 0  parked          slow on road 2
      T1     full on road 0  parked          Slow on road 2
      T2     full on road 0  parked          slow on road 2
      T3     full on road 0  parked          Slow on road 2
      T4     full on road 0  parked          slow on road 2
      T5     full on road 0  parked          Slow on road 2
      T6     full on road 0  parked          slow on road 2
      T7     full on road 0  full on road 0  Slow on road 2
      T8     full on road 0  full on road 0  slow on road 2
      T9     full on road 0  full on road 0  Slow on road 2

    Homes closest to their limits (5 of 8), in dB(A)
    Home  Limit  Usual shift  Old plan  Recommended  Margin  Worst in
    H0     34.4    over 38.3      32.5         34.4     0.0  forecast
    H1     33.4    over 38.0      32.0         33.4     0.0  forecast
    H2     35.0    over 38.4      32.8         35.0     0.0  forecast
    H3     32.7    over 37.6      31.5         32.7     0.0  forecast
    H4     35.7    over 38.7      33.4         35.7     0.0  forecast

    Least margin in each weather, in dB(A), and tonnes/h if planned for alone
    Weather         Usual shift  Old plan  Recommended  Closest home           Alone
    forecast               -5.1       1.0          0.0  H0            at least 2,274
    after midnight         -5.1       1.0          0.0  H0            at least 2,274

    """
  outlook = `{"name": "after midnight", "wind_from": 270, "wind_speed": 3, "inversion": false}`
  source = with_outlooks(cases.ten_trucks_in_mixed_case(), [outlook])
  expect_result(source, CommandResult { stdout })
}

test "a truck can't load where its digger never digs" with scenarios {
  stderr = "quieter-night: T1 loads at \"low road\", where EX1 never digs\n"
  expect_result(cases.bench_or_floor(has_loads_at: false), CommandResult { exit_code: 2, stderr })
}
