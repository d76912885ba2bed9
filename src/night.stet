// The problem to solve: every machine in one list, with each mode's predicted level at each home.
import ./old_module { OldModule }
import ./roster
import ./site { Site, Tonnes, TruckCount }
import ./sound { Level }

pub data Home { name: Text, limit: Level }

// `levels` is in the order of the homes. A digger and a truck work together if they share a `face`.
pub data Mode { name: Text, face: Text, tonnes: Tonnes, levels: List<Level> }

// A truck holds its digger's position in the list of machines.
pub type Role = digger(trucks_needed: TruckCount) | truck(digger: Size) | other(must_run: Bool)

// The first mode is the usual one.
pub data Machine { name: Text, role: Role, modes: List<Mode> } where modes.size > 0

pub data Night { homes: List<Home>, machines: List<Machine> }
  where every machine in machines {
    every mode in machine.modes { mode.levels.size == homes.size }
  }

pub fn Machine.must_run(self) -> Bool { @role == :other(true) }

pub fn Night.predict(mine: Site) -> Night {
  // The night has the site's homes, limits, machines and modes, with the old module's predictions.
  claim if succeeds { roster.is_night_at(result, mine) }

  var machines = List<Machine>()
  for done, digger in mine.diggers {
    invariant roster.agrees(machines, roster.of_diggers(mine.diggers[..done]), mine)

    position = machines.size
    role: Role = :digger(digger.trucks_needed)
    machines.push(Machine { name: digger.name, role, modes: predict_modes(mine, digger.modes) })
    machines.append(predict_trucks(mine, digger.trucks, position))
  }

  for done, other in mine.others {
    spec entries = roster.of_diggers(mine.diggers) + roster.of_others(mine.others[..done])

    invariant roster.agrees(machines, entries, mine)

    modes = predict_modes(mine, other.modes)
    machines.push(Machine { name: other.name, role: :other(other.must_run), modes })
  }

  Night { homes: mine.homes.map(home => Home { name: home.name, limit: home.limit }), machines }
}

fn predict_trucks(mine: Site, groups: [site.Trucks], digger: Size) -> List<Machine> {
  claim if succeeds {
    roster.agrees(result, roster.of_trucks(groups, digger), mine)
  }

  var machines = List<Machine>()
  for done, trucks in groups {
    invariant roster.agrees(machines, roster.of_trucks(groups[..done], digger), mine)

    modes = predict_modes(mine, trucks.modes)
    machines.append(trucks.names.map(name => Machine { name, role: :truck(digger), modes }))
  }

  machines
}

fn predict_modes(mine: Site, modes: [site.Mode]) -> List<Mode> {
  claim if succeeds { roster.has_modes(result, modes, mine) }

  modes.map(mode => Mode {
    name: mode.name,
    face: mode.face(),
    tonnes: mode.tonnes_per_hour,
    levels: predict_levels(mine, mode),
  })
}

fn predict_levels(mine: Site, mode: site.Mode) -> List<Level> {
  claim if succeeds { roster.were_predicted(result, mode, mine) }

  place = mine.place_named(mode.place) else panic("places are checked when a site is read")
  levels =
    old_module.ask(() => OldModule.predict(mode.sound_power, place, mine.homes, mine.weather))
  if levels.size != mine.homes.size {
    fail old_module.Failed { message: "it didn't predict one level for each home" }
  }

  levels
}
