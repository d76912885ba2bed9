// The first half of the search. A crew is a digger with its trucks, or a machine that works alone,
// and a lineup is one way to run it. No lineup has a digger without its trucks, so any lineups can
// be put together, and only their noise is left to check.
import ./night { Mode, Night }
import ./plan { Choice }
import ./sound { whole }

pub data Lineup {
  choices: List<Choice>,  // in the order of the crew's machines
  tonnes: Int = 0,
  shares: List<Int>,        // of each home's limit
  trucks_missing: Int = 0,  // above zero only while the lineup is being built
}

pub data Crew {
  machines: List<Size>,
  lineups: List<Lineup>,
  is_thinned: Bool = false,  // whether lineups that might be useful were left out
}

// Leaves out a lineup if it breaks a limit by itself, or if another is as good in every way. If
// that leaves more than `max_lineups` for one of a digger's modes, it keeps a sample.
pub fn list(night: Night, max_lineups: Int) -> List<Crew> {
  var crews = List<Crew>()
  for at, machine in night.machines {
    match machine.role {
      :digger(needed) => crews.push(digging_crew(night, at, needed, max_lineups))
      :truck(_) => {}
      :other(_) => crews.push(lone_crew(night, at))
    }
  }

  crews
}

fn lone_crew(night: Night, at: Size) -> Crew {
  machine = night.machines[at]
  var lineups = List<Lineup>()
  if not machine.must_run() { lineups.push(all_parked(night, 1)) }
  for position, mode in machine.modes {
    shares = shares_of(night, mode)
    lineups.push(Lineup { choices: [:running(position)], tonnes: mode.tonnes, shares })
  }

  Crew { machines: [at], lineups: worth_keeping(lineups) }
}

fn digging_crew(night: Night, digger: Size, trucks_needed: Int, max_lineups: Int) -> Crew {
  var trucks = List<Size>()
  for at, machine in night.machines {
    if machine.role == :truck(digger) { trucks.push(at) }
  }

  var finished: List<Lineup> = [all_parked(night, 1 + trucks.size)], is_thinned = false
  for position, digging in night.machines[digger].modes {
    shares = shares_of(night, digging)
    var lineups: List<Lineup> = [
      Lineup { choices: [:running(position)], shares, trucks_missing: trucks_needed },
    ]

    for done, truck in trucks {
      lineups = with_truck(night, lineups, digging, truck)
      lineups.retain(lineup => lineup.trucks_missing < trucks.size - done)
      lineups = worth_keeping(lineups)
      if lineups.size > max_lineups {
        lineups = sample(lineups, max_lineups)
        is_thinned = true
      }
    }

    finished.append(lineups.filter(lineup => lineup.trucks_missing == 0))
  }

  var machines = trucks
  machines.insert(0, digger)
  Crew { machines, lineups: worth_keeping(finished), is_thinned }
}

// Extends each lineup with each choice for one more truck.
fn with_truck(night: Night, lineups: [Lineup], digging: Mode, truck: Size) -> List<Lineup> {
  var extended = lineups.map(lineup => Lineup { ..lineup, choices: lineup.choices + [:parked] })
  for position, hauling in night.machines[truck].modes {
    if hauling.face != digging.face { continue }
    added = shares_of(night, hauling)
    for lineup in lineups {
      extended.push(Lineup {
        choices: lineup.choices + [:running(position)],
        tonnes: min(lineup.tonnes + hauling.tonnes, digging.tonnes),
        shares: List.filled_by(added.size, home => lineup.shares[home] + added[home]),
        trucks_missing: max(lineup.trucks_missing - 1, 0),
      })
    }
  }

  extended
}

fn all_parked(night: Night, machine_count: Int) -> Lineup {
  Lineup {
    choices: List.filled(machine_count, Choice.parked),
    shares: List.filled(night.homes.size, 0),
  }
}

fn shares_of(night: Night, mode: Mode) -> List<Int> {
  List.filled_by(mode.levels.size, at => Int(sound.share(mode.levels[at], night.homes[at].limit)))
}

fn worth_keeping(take lineups: List<Lineup>) -> List<Lineup> {
  lineups.retain(lineup => lineup.shares.all(share => share <= whole))

  // In this order, a lineup comes after any that's better.
  lineups.sort_by(lineup => (lineup.shares[..], -lineup.tonnes, lineup.trucks_missing))
  var kept = List<Lineup>()
  for lineup in take lineups {
    if kept.find_last_where(other => other.is_as_good_as(lineup)) is none { kept.push(lineup) }
  }

  kept
}

fn Lineup.is_as_good_as(self, other: Lineup) -> Bool {
  if @tonnes < other.tonnes or @trucks_missing > other.trucks_missing { return false }
  for home, share in @shares {
    if share > other.shares[home] { return false }
  }

  true
}

// Keeps an even spread from the most productive lineup to the least.
fn sample(take lineups: List<Lineup>, size: Int) -> List<Lineup> {
  lineups.sort_by(lineup => (lineup.trucks_missing, -lineup.tonnes))
  List.filled_by(size, at => lineups[at * lineups.size / size])
}
