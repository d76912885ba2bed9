// These tests run the real main, and the real Python, on a simulated machine.
import glue
import server/scenarios { CommandResult, run_command, start_command }
import ./old_module { OldModule }
import ./samples { small_site, small_site_with }

fn expect_result(source: Str, expected: CommandResult) {
  scenarios.run(main, autostart: false, files: [("site.json", source)], () => {
    expect run_command("site.json") == expected
  })
}

test "the plans are printed side by side" with scenarios {
  stdout = """
    The recommended plan meets every limit, and no valid plan produces more.

    Plan         Tonnes/h  Kept  Rules
    Usual shift     1,000  100%  BROKEN: over the limit at 1 home
    Old plan            0    0%  BROKEN: EX1 lacks trucks
    Recommended       700   70%  all met

    Machine  Usual shift  Old plan  Recommended
    EX1      full         full      deep
      T1     fast         parked    low
      T2     fast         parked    low
    Pump     on           on        on

    Homes closest to their limits (1 of 1), in dB(A)
    Home  Limit  Usual shift  Old plan  Recommended  Margin
    Farm   40.0    over 42.5      37.1         37.3     2.7

    """
  expect_result(small_site, CommandResult { stdout })
}

test "nothing is recommended if no plan meets the limit" with scenarios {
  stdout = """
    No plan meets every limit. The machines that must run are too loud.

    Plan         Tonnes/h  Kept  Rules
    Usual shift     1,000  100%  BROKEN: over the limit at 1 home
    Old plan            0    0%  BROKEN: over the limit at 1 home

    Machine  Usual shift  Old plan
    EX1      full         parked
      T1     fast         parked
      T2     fast         parked
    Pump     on           on

    Homes closest to their limits (1 of 1), in dB(A)
    Home  Limit  Usual shift   Old plan  Margin
    Farm   18.0    over 42.5  over 19.0    -1.0

    """
  source = small_site_with(`"limit": 40`, `"limit": 18`)
  expect_result(source, CommandResult { exit_code: 1, stdout })
}

test "a mistake in the site is reported" with scenarios {
  stderr = "quieter-night: two machines are named \"T1\"\n"
  expect_result(small_site_with(`"T2"`, `"T1"`), CommandResult { exit_code: 2, stderr })
}

test "a missing file is reported" with scenarios {
  scenarios.run(main, autostart: false, () => {
    expect run_command("x")
      == CommandResult { exit_code: 2, stderr: "quieter-night: \"x\": no such file or folder\n" }
  })
}

test "a failure in the old module is reported, and no plan is printed" with scenarios {
  OldModule.loudest_first.answer_next([])
  stderr = "quieter-night: the old Python module failed: "
    + "its plan doesn't have one choice for each machine\n"
  expect_result(small_site, CommandResult { exit_code: 3, stderr })
}

test "an exception in the old module is reported, and no plan is printed" with scenarios {
  exception = glue.LibraryError { message: "math domain error" }
  if each(true, false) {
    OldModule.predict.answer_next(exception)
  } else {
    OldModule.loudest_first.answer_next(exception)
  }

  stderr = "quieter-night: the old Python module failed: math domain error\n"
  expect_result(small_site, CommandResult { exit_code: 3, stderr })
}

test "a report that can't be written isn't a success" with scenarios {
  scenarios.run(main, autostart: false, files: [("site.json", small_site)], () => {
    process = start_command("site.json")
    process.close_output()
    expect process.wait_for_exit(1m) == 4
  })
}

test "a damaged site is refused or planned, and never panics" {
  for at in 0..small_site.size {
    for byte in "09-x".bytes {
      var source = copy small_site.bytes
      source[at] = byte
      prospects = Prospects.predict(site.read(source) catch _ { continue })
      advice = Advice.new(prospects, old_plan.loudest_first(prospects.forecast()))
      expect report.text(advice).contains("Usual shift")
    }
  }
}
