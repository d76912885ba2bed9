// quieter-night [--down NAME]... SITE
//
// Reads a mine's machines and neighbours from a JSON file, and prints plans for the night shift.
import cli
import io
import system
import ./advice { Advice }
import ./old_module
import ./old_plan
import ./prospects { Prospects }
import ./report
import ./roster
import ./site
import ./workshop { Listed }

// Plans a night shift that meets the noise limit at every home, in the forecast and each outlook.
// An outlook's swing is tried every 5 degrees and at both ends, and not in between.
// A machine that's down is parked in every plan. One that has must_run can't be down.
data Options {
  site: cli.File,    // a JSON file of the weather, outlooks, homes, places and machines
  down: List<Text>,  // a machine that can't work tonight; a digger's trucks are parked with it
}

Options is cli.Cli { site as "SITE", down as "--down NAME" }

// The advice is for the machines that are left, and the roll has every machine in the file.
data Tonight { advice: Advice, roll: List<Listed> }

fn main() -> u8 {
  // All that's printed, apart from the help, is one report on the file that the user named.
  claim never uses Stdout except [cli.read, cli.report, io.write_stdout]
  claim io.write_stdout.calls.size <= 1
  claim before io.write_stdout(printed) {
    any cli.read<Options> returned options {
      any plan_night(path, down) returned tonight {
        path == options.site.path()
          and down == options.down
          and printed == report.text(tonight.advice, tonight.roll).bytes
      }
    }
  }

  // It exits with 0 exactly if it has printed a recommendation.
  claim if succeeds {
    (result == 0)
      == (io.write_stdout returned _
        and any plan_night returned tonight { tonight.advice.recommended.choices is not none })
  }

  options = cli.read<Options>("quieter-night") catch e { return cli.report(e) }
  tonight = plan_night(options.site.path(), options.down) catch failure {
    return match failure {
      io.Error(e) => complain(2, "{e}")
      site.Mistake(e) => complain(2, e.message)
      old_module.Failed(e) => complain(3, "the old Python module failed: {e.message}")
    }
  }

  io.write_stdout(report.text(tonight.advice, tonight.roll)) catch e {
    return complain(4, "the report is incomplete: {e}")
  }

  if tonight.advice.recommended.choices is none { 1 } else { 0 }
}

fn plan_night(path: Path, typed: [Text]) -> Tonight {
  // The advice is about the site in this file, less the machines that were named, and its old plan
  // is the old module's for the forecast.
  claim if succeeds {
    any io.read(from) returned source {
      from == path and any site.read(read_from) returned mine {
        read_from == source and any workshop.look_up(within, names) returned down {
          identical(within, mine) and names == typed and is_about(result, mine, down)
        }
      }
    }
  }

  claim if succeeds {
    old_plan.is_from_old_module(result.advice.prospects.forecast(), result.advice.old_plan)
  }

  mine = site.read(io.read(path))
  down = workshop.look_up(mine, typed)
  left = workshop.what_is_left(mine, down)
  roll = workshop.roll_of(mine, down)
  proof workshop.the_roll_has_what_is_left(roll, left, mine, down)
  prospects = Prospects.predict(left)
  Tonight { advice: Advice.new(prospects, old_plan.loudest_first(prospects.forecast())), roll }
}

spec fn is_about(tonight: Tonight, mine: site.Site, down: [Text]) -> Bool {
  prospects = tonight.advice.prospects
  workshop.is_roll_of(tonight.roll, mine, down)
    and workshop.has_only_whats_left(prospects.forecast(), tonight.roll, down)
    and any workshop.what_is_left(whole, names) returned left {
      identical(whole, mine)
        and names == down
        and workshop.is_left_of(left, mine, down)
        and roster.are_prospects_at(prospects, left)
    }
}

fn complain(exit_code: u8, message: Str) -> u8 {
  io.report(exit_code, "quieter-night: {system.unquoted_line(message)}")
}
