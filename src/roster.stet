// What it means for Prospects to be the mine in a site file, written for claims. None of this runs.
import ./night { Machine, Mode, Night }
import ./old_module { OldModule }
import ./prospects { Prospects, Winds }
import ./site { Digger, Other, Outlook, Site, Trucks, Weather }
import ./sound { Level }

// A machine, as the file gives it. A truck holds its digger's position in the roster.
pub spec data Entry { name: Text, duty: Duty, modes: List<site.Mode> }
pub spec type Duty = digs(trucks_needed: Int) | hauls(digger: Int) | works_alone(must_run: Bool)

// The forecast comes first, in its one wind, and then each outlook.
pub spec fn are_prospects_at(prospects: Prospects, mine: Site) -> Bool {
  prospects.weathers.size == 1 + mine.outlooks.size
    and prospects.weathers[0].name == "forecast"
    and prospects.weathers[0].nights is [forecast]
    and is_night_at(forecast, mine, mine.weather)
    and every at, outlook in mine.outlooks {
      are_winds_of(prospects.weathers[1 + at], mine, outlook)
    }
}

// There's a night for each direction that the outlook covers, and for no other.
pub spec fn are_winds_of(winds: Winds, mine: Site, outlook: Outlook) -> Bool {
  turns = site.turns_within(outlook.swing)
  winds.name == outlook.name and winds.nights.size == turns.size and every at, turn in turns {
    is_night_at(winds.nights[at], mine, outlook.wind_after(turn))
  }
}

// No home or machine is left out, added or altered.
pub spec fn is_night_at(night: Night, mine: Site, wind: Weather) -> Bool {
  night.homes.size == mine.homes.size
    and every at, home in mine.homes {
      night.homes[at].name == home.name and night.homes[at].limit == home.limit
    }
    and agrees(night.machines, of_diggers(mine.diggers) + of_others(mine.others), mine, wind)
}

// Each digger is followed by its trucks.
pub spec fn of_diggers(diggers: [Digger]) -> [Entry] {
  digger = diggers.last() else return []
  earlier = of_diggers(diggers[..diggers.size - 1])
  earlier
    + [Entry { name: digger.name, duty: :digs(digger.trucks_needed), modes: digger.modes }]
    + of_trucks(digger.trucks, earlier.size)
}

pub spec fn of_trucks(groups: [Trucks], digger: Int) -> [Entry] {
  groups.flat_map(trucks => {
    trucks.names.map(name => Entry { name, duty: :hauls(digger), modes: trucks.modes })
  })
}

pub spec fn of_others(others: [Other]) -> [Entry] {
  others.map(other => {
    Entry { name: other.name, duty: :works_alone(other.must_run), modes: other.modes }
  })
}

pub spec fn agrees(machines: [Machine], entries: [Entry], mine: Site, wind: Weather) -> Bool {
  machines.size == entries.size and every at, machine in machines {
    machine.name == entries[at].name
      and duty_of(machine) == entries[at].duty
      and has_modes(machine.modes, entries[at].modes, mine, wind)
  }
}

spec fn duty_of(machine: Machine) -> Duty {
  match machine.role {
    :digger(trucks_needed) => :digs(trucks_needed)
    :truck(digger) => :hauls(digger)
    :other(must_run) => :works_alone(must_run)
  }
}

pub spec fn has_modes(modes: [Mode], given: [site.Mode], mine: Site, wind: Weather) -> Bool {
  modes.size == given.size and every at, mode in modes {
    mode.name == given[at].name
      and mode.face == (given[at].loads_at else given[at].place)
      and mode.tonnes == given[at].tonnes_per_hour
      and were_predicted(mode.levels, given[at], mine, wind)
  }
}

// The old module gave these levels for this mode's sound power and place, and for the site's homes
// in this wind.
pub spec fn were_predicted(levels: [Level], mode: site.Mode, mine: Site, wind: Weather) -> Bool {
  any OldModule.predict(sound_power, place, homes, weather) returned answer {
    answer == levels
      and sound_power == mode.sound_power
      and place.name == mode.place
      and any listed in mine.places { identical(listed, place) }
      and identical(homes, mine.homes)
      and identical(weather, wind)
  }
}
