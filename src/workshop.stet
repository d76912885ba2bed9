// The machines that are down tonight. They're taken out of the site before anything is predicted or
// planned, so no plan can use them. `down` is always their names, as the user typed them.
import unicode
import ./site { Digger, Mistake, Names, Site, Trucks }

// A truck is `idle` if it isn't down itself, but its digger is.
pub type Status = left | down | idle

// A machine on the roll, which has every machine in the file, for the report.
pub data Listed { name: Text, is_truck: Bool, status: Status }

// Returns the site without those machines, and without the trucks of a digger that's down.
pub fn what_is_left(mine: Site, down: [Text]) -> Site {
  check_names(mine, down)
  diggers = mine.diggers.filter(digger => not is_named(digger.name, down))
  Site {
    ..mine,
    diggers: diggers.map(digger => Digger { ..digger, trucks: trucks_left(digger.trucks, down) }),
    others: mine.others.filter(other => not is_named(other.name, down)),
  }
}

fn check_names(mine: Site, down: [Text]) {
  machines = mine.machine_names()
  for name in down {
    if not is_named(name, machines) { fail Mistake { message: "no machine is named \"{name}\"" } }
  }

  for other in mine.others {
    if other.must_run and is_named(other.name, down) {
      fail Mistake { message: "{other.name} has must_run, so no shift can be planned with it down" }
    }
  }
}

fn trucks_left(groups: [Trucks], down: [Text]) -> List<Trucks> {
  groups.filter_map(trucks => {
    names = try Names.of(trucks.names.filter(name => not is_named(name, down)))
    Trucks { names, modes: trucks.modes }
  })
}

// Each digger is followed by its trucks, and the others come last, as in a Night.
pub fn roll_of(mine: Site, down: [Text]) -> List<Listed> {
  mine.diggers.flat_map(digger => crew_roll(digger, down))
    + mine.others.map(other => listed(other.name, down, is_truck: false, otherwise: :left))
}

fn crew_roll(digger: Digger, down: [Text]) -> List<Listed> {
  leader = listed(digger.name, down, is_truck: false, otherwise: :left)
  otherwise: Status = if leader.status == :down { :idle } else { :left }
  trucks = digger.trucks.flat_map(group => group.names)
  [leader] + trucks.map(name => listed(name, down, is_truck: true, otherwise))
}

fn listed(name: Str, down: [Text], is_truck: Bool, otherwise: Status) -> Listed {
  Listed { name, is_truck, status: if is_named(name, down) { :down } else { otherwise } }
}

fn is_named(name: Str, names: [Text]) -> Bool {
  key = unicode.name_key(name)
  names.any(each => unicode.name_key(each) == key)
}
