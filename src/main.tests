// These tests run the real main, and the real Python, on a simulated machine.
import server/scenarios { CommandResult, run_command }
import ./samples { small_site, small_site_with }

fn expect_result(source: Str, expected: CommandResult) {
  scenarios.run(main, autostart: false, files: [("site.json", source)], () => {
    expect run_command("site.json") == expected
  })
}

test "the plans are printed side by side" with scenarios {
  stdout = """
    Plan         Tonnes/h  Kept  Rules
    Usual shift     1,000  100%  BROKEN: over the limit at 1 home
    Old plan            0    0%  BROKEN: EX1 lacks trucks

    Machine  Usual shift  Old plan
    EX1      full         full
      T1     fast         parked
      T2     fast         parked
    Pump     on           on

    Homes closest to their limits (1 of 1), in dB(A)
    Home  Limit  Usual shift  Old plan  Margin
    Farm   40.0    over 42.5      37.1     2.9

    """
  expect_result(small_site, CommandResult { stdout })
}

test "a mistake in the site is reported" with scenarios {
  stderr = "quieter-night: two machines are named \"T1\"\n"
  expect_result(small_site_with(`"T2"`, `"T1"`), CommandResult { exit_code: 2, stderr })
}

test "a missing file is reported" with scenarios {
  scenarios.run(main, autostart: false, () => {
    expect run_command("x")
      == CommandResult { exit_code: 2, stderr: "quieter-night: \"x\": no such file or folder\n" }
  })
}
