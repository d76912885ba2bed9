// The machines that are down tonight. They're taken out of the site before anything is predicted or
// planned, so no plan can use them. `down` is always their names, as the file spells them.
part proofs/workshop

import unicode
import ./night { Night }
import ./roster { Entry }
import ./site { Digger, Mistake, Site, Trucks }

// A truck is `idle` if it isn't down itself, but its digger is.
pub type Status = left | down | idle

// A machine on the roll, which has every machine in the file, for the report.
pub data Listed { name: Text, is_truck: Bool, status: Status }

// Returns the file's spelling of each name that the user typed.
pub fn look_up(mine: Site, typed: [Text]) -> List<Text> {
  claim if succeeds {
    result.size == typed.size
      and every at, name in result { unicode.name_key(name) == unicode.name_key(typed[at]) }
  }

  machines = mine.machine_names()
  typed.map(name => {
    key = unicode.name_key(name)
    found = machines.first_where(machine => unicode.name_key(machine) == key)
    Text(found else fail Mistake { message: "no machine is named \"{name}\"" })
  })
}

// Returns the site without those machines, and without the trucks of a digger that's down.
pub fn what_is_left(mine: Site, down: [Text]) -> Site {
  claim if succeeds { is_left_of(result, mine, down) }

  // A machine that must run is never left out, and nothing else is refused.
  claim fails == mine.others.any(other => other.must_run and down.has(other.name))

  if mine.others.first_where(other => other.must_run and down.has(other.name)) is some(other) {
    fail Mistake { message: "{other.name} has must_run, so no shift can be planned with it down" }
  }

  diggers = mine.diggers.filter(digger => not down.has(digger.name))
  Site {
    ..mine,
    diggers: diggers.map(digger => Digger { ..digger, trucks: trucks_left(digger.trucks, down) }),
    others: mine.others.filter(other => not down.has(other.name)),
  }
}

fn trucks_left(groups: [Trucks], down: [Text]) -> List<Trucks> {
  claim are_trucks_left(result, groups, down)

  var left = List<Trucks>()
  for done, trucks in groups {
    invariant are_trucks_left(left, groups[..done], down)

    names = trucks.names.filter(name => not down.has(name))
    proof a_group_is_filtered(trucks.names, trucks.modes, down)
    if not names.is_empty() { left.push(Trucks { names, modes: trucks.modes }) }
  }

  left
}

// Each digger is followed by its trucks, and the others come last, as in a Night.
pub fn roll_of(mine: Site, down: [Text]) -> List<Listed> {
  claim is_roll_of(result, mine, down)

  mine.diggers.flat_map(digger => crew_roll(digger, down))
    + mine.others.map(other => listed(other.name, down, is_truck: false, otherwise: :left))
}

fn crew_roll(digger: Digger, down: [Text]) -> List<Listed> {
  claim result == crew_listing(digger, down)

  leader = listed(digger.name, down, is_truck: false, otherwise: :left)
  otherwise: Status = if leader.status == :down { :idle } else { :left }
  trucks = digger.trucks.flat_map(group => group.names)
  [leader] + trucks.map(name => listed(name, down, is_truck: true, otherwise))
}

fn listed(name: Str, down: [Text], is_truck: Bool, otherwise: Status) -> Listed {
  Listed { name, is_truck, status: if down.has(name) { :down } else { otherwise } }
}
