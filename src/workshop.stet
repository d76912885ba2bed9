// The machines that are down tonight. They're taken out of the site before anything is predicted or
// planned, so no plan can use them. `down` is always their names, as the user typed them.
import unicode
import ./site { Digger, Mistake, Names, Site, Trucks }

// Returns the site without those machines, and without the trucks of a digger that's down.
pub fn what_is_left(mine: Site, down: [Text]) -> Site {
  check_names(mine, down)
  diggers = mine.diggers.filter(digger => not is_named(digger.name, down))
  Site {
    ..mine,
    diggers: diggers.map(digger => Digger { ..digger, trucks: trucks_left(digger.trucks, down) }),
    others: mine.others.filter(other => not is_named(other.name, down)),
  }
}

fn check_names(mine: Site, down: [Text]) {
  machines = mine.machine_names()
  for name in down {
    if not is_named(name, machines) { fail Mistake { message: "no machine is named \"{name}\"" } }
  }

  for other in mine.others {
    if other.must_run and is_named(other.name, down) {
      fail Mistake { message: "{other.name} has must_run, so no shift can be planned with it down" }
    }
  }
}

fn trucks_left(groups: [Trucks], down: [Text]) -> List<Trucks> {
  groups.filter_map(trucks => {
    names = try Names.of(trucks.names.filter(name => not is_named(name, down)))
    Trucks { names, modes: trucks.modes }
  })
}

fn is_named(name: Str, names: [Text]) -> Bool {
  key = unicode.name_key(name)
  names.any(each => unicode.name_key(each) == key)
}
