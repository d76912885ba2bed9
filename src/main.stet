// quieter-night SITE
//
// Reads a mine's machines and neighbours from a JSON file, and prints plans for the night shift.
import cli
import io
import system
import ./advice { Advice }
import ./night { Night }
import ./old_module
import ./old_plan
import ./report
import ./site

// Plans a night shift that meets the noise limit at every home.
data Options {
  site: cli.File,  // a JSON file of the weather, homes, places and machines
}

Options is cli.Cli { site as "SITE" }

fn main() -> u8 {
  options = cli.read<Options>("quieter-night") catch e { return cli.report(e) }
  advice = plan_night(options.site.path()) catch failure {
    return match failure {
      io.Error(e) => complain(2, "{e}")
      site.Mistake(e) => complain(2, e.message)
      old_module.Failed(e) => complain(3, "the old Python module failed: {e.message}")
    }
  }

  io.write_stdout(report.text(advice)) catch e {
    return complain(4, "the report is incomplete: {e}")
  }

  if advice.recommended is none { 1 } else { 0 }
}

fn plan_night(path: Path) -> Advice {
  night = Night.predict(site.read(io.read(path)))
  Advice.new(night, old_plan.loudest_first(night))
}

fn complain(exit_code: u8, message: Str) -> u8 {
  io.report(exit_code, "quieter-night: {system.unquoted_line(message)}")
}
