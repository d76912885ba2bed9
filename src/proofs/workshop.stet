// What's left of a site, and its roll, written for claims. None of this runs.
part of workshop

// Only the machines that are down, and their trucks, are left out. Nothing is added or altered.
pub spec fn is_left_of(left: Site, mine: Site, down: [Text]) -> Bool {
  opaque
  identical(left, Site { ..mine, diggers: left.diggers, others: left.others })
    and left.others == mine.others.filter(other => not down.has(other.name))
    and are_diggers_left(
      left.diggers,
      mine.diggers.filter(digger => not down.has(digger.name)),
      down,
    )
}

spec fn are_diggers_left(left: [Digger], working: [Digger], down: [Text]) -> Bool {
  left.size == working.size and every at, digger in working {
    left[at] == Digger { ..digger, trucks: left[at].trucks }
      and are_trucks_left(left[at].trucks, digger.trucks, down)
  }
}

spec fn are_trucks_left(left: [Trucks], groups: [Trucks], down: [Text]) -> Bool {
  roster.of_trucks(left, 0) == roster.of_trucks(groups, 0).filter(truck => not down.has(truck.name))
}

pub spec fn is_roll_of(roll: [Listed], mine: Site, down: [Text]) -> Bool {
  opaque
  roll
    == mine.diggers.flat_map(digger => crew_listing(digger, down))
      + mine.others.map(other => leader_listing(other.name, down))
}

spec fn crew_listing(digger: Digger, down: [Text]) -> [Listed] {
  [leader_listing(digger.name, down)] + digger.trucks
    .flat_map(trucks => trucks.names)
    .map(name => truck_listing(name, digger.name, down))
}

spec fn leader_listing(name: Text, down: [Text]) -> Listed {
  Listed { name, is_truck: false, status: if down.has(name) { :down } else { :left } }
}

spec fn truck_listing(name: Text, digger: Text, down: [Text]) -> Listed {
  status: Status = if down.has(name) { :down } else if down.has(digger) { :idle } else { :left }

  Listed { name, is_truck: true, status }
}

proof fn a_group_is_filtered(names: [site.Name], modes: site.Modes, down: [Text]) {
  claim names.filter(name => not down.has(name)).map(name => Entry { name, duty: :hauls(0), modes })
    == names
      .map(name => Entry { name, duty: :hauls(0), modes })
      .filter(truck => not down.has(truck.name))

  if names.size > 0 { a_group_is_filtered(names[..names.size - 1], modes, down) }
}

spec fn names_left(roll: [Listed]) -> [Text] {
  opaque
  roll.filter(machine => machine.status == :left).map(machine => machine.name)
}

// The machines that the roll has as left are the night's, in order, and none of them is down.
pub spec fn has_only_whats_left(night: Night, roll: [Listed], down: [Text]) -> Bool {
  names = names_left(roll)
  night.machines.size == names.size and every at, machine in night.machines {
    machine.name == names[at] and not down.has(machine.name)
  }
}

pub proof fn the_roll_has_what_is_left(roll: [Listed], left: Site, mine: Site, down: [Text]) {
  require is_left_of(left, mine, down), is_roll_of(roll, mine, down)

  spec entries = roster.of_diggers(left.diggers) + roster.of_others(left.others)
  claim names_left(roll).size == entries.size
  claim every at, entry in entries {
    entry.name == names_left(roll)[at] and not down.has(entry.name)
  }

  diggers_are_listed(left.diggers, mine.diggers, down)
  others_are_listed(mine.others, down)
}

spec fn names_of(entries: [Entry]) -> [Text] { entries.map(entry => entry.name) }

proof fn others_are_listed(others: [site.Other], down: [Text]) {
  spec names = names_left(others.map(other => leader_listing(other.name, down)))
  claim names == names_of(roster.of_others(others.filter(other => not down.has(other.name))))
  claim every name in names { not down.has(name) }

  if others.size > 0 { others_are_listed(others[..others.size - 1], down) }
}

proof fn diggers_are_listed(left: [Digger], diggers: [Digger], down: [Text]) {
  require are_diggers_left(left, diggers.filter(digger => not down.has(digger.name)), down)

  spec names = names_left(diggers.flat_map(digger => crew_listing(digger, down)))
  claim names == names_of(roster.of_diggers(left))
  claim every name in names { not down.has(name) }

  if diggers.last() is some(digger) {
    spec earlier = diggers[..diggers.size - 1]
    spec crew = names_left(crew_listing(digger, down))
    prove names == names_left(earlier.flat_map(each => crew_listing(each, down))) + crew
    trucks_are_listed(digger.trucks.flat_map(trucks => trucks.names), digger.name, down)
    if down.has(digger.name) {
      diggers_are_listed(left, earlier, down)
      prove crew.size == 0
    } else {
      spec before = left[..left.size - 1]
      spec trucks = left[left.size - 1].trucks
      diggers_are_listed(before, earlier, down)
      trucks_keep_their_names(trucks, digger.trucks, roster.of_diggers(before).size, down)
      prove crew
        == [digger.name] + names_of(roster.of_trucks(trucks, roster.of_diggers(before).size))
    }
  }
}

proof fn trucks_are_listed(names: [site.Name], digger: Text, down: [Text]) {
  claim names_left(names.map(name => truck_listing(name, digger, down)))
    == if down.has(digger) { [] } else { names.filter(name => not down.has(name)) }

  if names.size > 0 { trucks_are_listed(names[..names.size - 1], digger, down) }
}

proof fn trucks_keep_their_names(left: [Trucks], groups: [Trucks], digger: Int, down: [Text]) {
  require are_trucks_left(left, groups, down)
  claim names_of(roster.of_trucks(left, digger))
    == groups.flat_map(trucks => trucks.names).filter(name => not down.has(name))

  groups_are_named(left, 0)
  groups_are_named(groups, 0)
  entries_are_filtered(roster.of_trucks(groups, 0), down)
}

proof fn groups_are_named(groups: [Trucks], digger: Int) {
  claim names_of(roster.of_trucks(groups, digger)) == groups.flat_map(trucks => trucks.names)

  if groups.size > 0 { groups_are_named(groups[..groups.size - 1], digger) }
}

proof fn entries_are_filtered(entries: [Entry], down: [Text]) {
  claim names_of(entries.filter(entry => not down.has(entry.name)))
    == names_of(entries).filter(name => not down.has(name))

  if entries.size > 0 { entries_are_filtered(entries[..entries.size - 1], down) }
}
