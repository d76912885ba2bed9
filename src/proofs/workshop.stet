// What's left of a site, and its roll, written for claims. None of this runs.
part of workshop

// Only the machines that are down, and their trucks, are left out. Nothing is added or altered.
pub spec fn is_left_of(left: Site, mine: Site, down: [Text]) -> Bool {
  identical(left, Site { ..mine, diggers: left.diggers, others: left.others })
    and left.others == mine.others.filter(other => not down.has(other.name))
    and are_diggers_left(
      left.diggers,
      mine.diggers.filter(digger => not down.has(digger.name)),
      down,
    )
}

spec fn are_diggers_left(left: [Digger], working: [Digger], down: [Text]) -> Bool {
  left.size == working.size and every at, digger in working {
    left[at] == Digger { ..digger, trucks: left[at].trucks }
      and are_trucks_left(left[at].trucks, digger.trucks, down)
  }
}

spec fn are_trucks_left(left: [Trucks], groups: [Trucks], down: [Text]) -> Bool {
  roster.of_trucks(left, 0) == roster.of_trucks(groups, 0).filter(truck => not down.has(truck.name))
}

pub spec fn is_roll_of(roll: [Listed], mine: Site, down: [Text]) -> Bool {
  roll
    == mine.diggers.flat_map(digger => crew_listing(digger, down))
      + mine.others.map(other => leader_listing(other.name, down))
}

spec fn crew_listing(digger: Digger, down: [Text]) -> [Listed] {
  [leader_listing(digger.name, down)] + digger.trucks
    .flat_map(trucks => trucks.names)
    .map(name => truck_listing(name, digger.name, down))
}

spec fn leader_listing(name: Text, down: [Text]) -> Listed {
  Listed { name, is_truck: false, status: if down.has(name) { :down } else { :left } }
}

spec fn truck_listing(name: Text, digger: Text, down: [Text]) -> Listed {
  status: Status = if down.has(name) { :down } else if down.has(digger) { :idle } else { :left }

  Listed { name, is_truck: true, status }
}

proof fn a_group_is_filtered(names: [site.Name], modes: site.Modes, down: [Text]) {
  claim names.filter(name => not down.has(name)).map(name => Entry { name, duty: :hauls(0), modes })
    == names
      .map(name => Entry { name, duty: :hauls(0), modes })
      .filter(truck => not down.has(truck.name))

  if names.size > 0 { a_group_is_filtered(names[..names.size - 1], modes, down) }
}
