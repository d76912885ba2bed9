// The mine in one wind: every machine in one list, with each mode's predicted level at each home.
import ./old_module { OldModule }
import ./roster
import ./site { Site, Tonnes, TruckCount, Weather }
import ./sound { Level }

pub data Home { name: Text, limit: Level }

// `levels` is in the order of the homes. A digger and a truck work together if they share a `face`.
pub data Mode { name: Text, face: Text, tonnes: Tonnes, levels: List<Level> }

// A truck holds its digger's position in the list of machines. A crew is a digger with its trucks,
// or a machine that works alone, and its leader is the machine in it that isn't a truck.
pub type Role = digger(trucks_needed: TruckCount) | truck(digger: Size) | other(must_run: Bool)

// The first mode is the usual one.
pub data Machine { name: Text, role: Role, modes: List<Mode> } where modes.size > 0

pub data Night { homes: List<Home>, machines: List<Machine> }
  where every machine in machines {
    every mode in machine.modes { mode.levels.size == homes.size }
  }

pub fn Machine.must_run(self) -> Bool { @role == :other(true) }

// The positions of a digger's trucks, in order. Any other machine has none.
pub fn Night.trucks_of(self, digger: Size) -> List<Size> {
  claim every at in 0..@machines.size { result.has(at) == (@machines[at].role == :truck(digger)) }

  var trucks = List<Size>()
  for at, machine in @machines {
    if machine.role == :truck(digger) { trucks.push(at) }
  }

  trucks
}

// Whether only the predicted levels differ.
pub fn Night.is_same_mine(self, other: Night) -> Bool {
  @homes == other.homes and @has_machines_of(other)
}

pub fn Night.has_machines_of(self, other: Night) -> Bool {
  @machines.size == other.machines.size
    and every at, machine in @machines { machine.is_same_as(other.machines[at]) }
}

pub fn Machine.is_same_as(self, other: Machine) -> Bool {
  @name == other.name
    and @role == other.role
    and @modes.size == other.modes.size
    and every at, mode in @modes {
      mode.name == other.modes[at].name
        and mode.face == other.modes[at].face
        and mode.tonnes == other.modes[at].tonnes
    }
}

pub fn Night.predict(mine: Site, wind: Weather) -> Night {
  // The night has the site's homes, limits, machines and modes, with the old module's predictions.
  claim if succeeds { roster.is_night_at(result, mine, wind) }

  var machines = List<Machine>()
  for done, digger in mine.diggers {
    invariant roster.agrees(machines, roster.of_diggers(mine.diggers[..done]), mine, wind)

    position = machines.size
    role: Role = :digger(digger.trucks_needed)
    machines.push(Machine {
      name: digger.name,
      role,
      modes: predict_modes(mine, wind, digger.modes),
    })

    machines.append(predict_trucks(mine, wind, digger.trucks, position))
  }

  for done, other in mine.others {
    spec entries = roster.of_diggers(mine.diggers) + roster.of_others(mine.others[..done])

    invariant roster.agrees(machines, entries, mine, wind)

    modes = predict_modes(mine, wind, other.modes)
    machines.push(Machine { name: other.name, role: :other(other.must_run), modes })
  }

  Night { homes: mine.homes.map(home => Home { name: home.name, limit: home.limit }), machines }
}

fn predict_trucks(mine: Site, wind: Weather, groups: [site.Trucks], digger: Size) -> List<Machine> {
  claim if succeeds {
    roster.agrees(result, roster.of_trucks(groups, digger), mine, wind)
  }

  var machines = List<Machine>()
  for done, trucks in groups {
    invariant roster.agrees(machines, roster.of_trucks(groups[..done], digger), mine, wind)

    modes = predict_modes(mine, wind, trucks.modes)
    machines.append(trucks.names.map(name => Machine { name, role: :truck(digger), modes }))
  }

  machines
}

fn predict_modes(mine: Site, wind: Weather, modes: [site.Mode]) -> List<Mode> {
  claim if succeeds { roster.has_modes(result, modes, mine, wind) }

  modes.map(mode => Mode {
    name: mode.name,
    face: mode.face(),
    tonnes: mode.tonnes_per_hour,
    levels: predict_levels(mine, wind, mode),
  })
}

fn predict_levels(mine: Site, wind: Weather, mode: site.Mode) -> List<Level> {
  claim if succeeds { roster.were_predicted(result, mode, mine, wind) }

  place = mine.place_named(mode.place) else panic("places are checked when a site is read")
  levels = old_module.ask(() => OldModule.predict(mode.sound_power, place, mine.homes, wind))
  if levels.size != mine.homes.size {
    fail old_module.Failed { message: "it didn't predict one level for each home" }
  }

  levels
}
