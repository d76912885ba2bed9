// The input file: tonight's weathers, the homes and their limits, and what each machine can do.
import json { Json }
import unicode
import ./sound { Decibels }

// These ranges are far wider than any real mine needs. They catch slips, such as the wrong unit.
pub type Metres = F64 where -100_000_000.0 <= it <= 100_000_000.0
pub type Bearing = F64 where 0.0 <= it <= 360.0
pub type Swing = Int where 0 <= it <= 180
pub type Turn = Int where -180 <= it <= 180  // degrees clockwise
pub type WindSpeed = F64 where 0.0 <= it <= 100.0
pub type Rating = Decibels where 0 <= it <= 200
pub type Tonnes = Int where 0 <= it <= 1_000_000
pub type TruckCount = Int where it >= 1
pub type Name = Text where not it.is_blank(), "can't be blank"

// The wind comes from `wind_from` degrees, clockwise from north, at `wind_speed` metres a second.
pub data Weather { wind_from: Bearing, wind_speed: WindSpeed, inversion: Bool = false }

// A weather that the night may bring, whose wind may turn up to `swing` degrees either way.
pub data Outlook {
  name: Name,
  wind_from: Bearing,
  wind_speed: WindSpeed,
  inversion: Bool = false,
  swing: Swing = 0,
}

pub data Home { name: Name, east: Metres, north: Metres, limit: Rating }

// `shielding` is how much of a machine's sound the pit's wall or a bund takes off.
pub data Place { name: Name, east: Metres, north: Metres, shielding: Rating = 0 }

pub data Mode {
  name: Name,
  place: Name,
  loads_at: Name?,  // for a truck that's heard from its road, and not from where it's loaded
  sound_power: Rating,
  tonnes_per_hour: Tonnes,
}

// The first mode is the usual one. Parking isn't listed.
pub type Modes = List<Mode> where it.size > 0, "needs at least one mode"

pub data Digger { name: Name, trucks_needed: TruckCount, modes: Modes, trucks: List<Trucks> }

// Trucks that have the same modes. Each one is planned separately.
pub data Trucks { names: Names, modes: Modes }
pub type Names = List<Name> where it.size > 0, "needs at least one name"

// A machine that works alone, such as a dozer, a drill or a pump.
pub data Other { name: Name, must_run: Bool = false, modes: Modes }

// With no homes, any plan would pass.
pub type Homes = List<Home> where it.size > 0, "needs at least one home"

pub data Site {
  weather: Weather,
  outlooks: List<Outlook> = [],
  homes: Homes,
  places: List<Place>,
  diggers: List<Digger> = [],
  others: List<Other> = [],
}

pub Weather is Json
pub Outlook is Json
pub Home is Json
pub Place is Json
pub Mode is Json
pub Digger is Json
pub Trucks is Json
pub Other is Json
pub Site is Json

pub data Mistake { message: Text }

// Reads a site, and checks that its names make sense. A misspelled field is refused too.
pub fn read(source: [u8]) -> Site {
  // Nothing is changed once it has been decoded.
  claim if succeeds {
    any json.decode_strict<Site>(text) returned decoded {
      text == source and identical(result, decoded)
    }
  }

  site = json.decode_strict<Site>(source, accepts_non_finite: false) catch e {
    fail Mistake { message: describe(e) }
  }

  check_distinct("weathers", site.weathers().map(weather => weather.name))
  check_distinct("homes", site.homes.map(home => home.name))
  check_distinct("places", site.places.map(place => place.name))
  check_distinct("machines", site.machine_names())
  for digger in site.diggers {
    site.check_modes(digger.name, digger.modes, is_truck: false)
    for trucks in digger.trucks {
      for name in trucks.names {
        site.check_modes(name, trucks.modes, is_truck: true)
        digger.check_loading(name, trucks.modes)
      }
    }
  }

  for other in site.others { site.check_modes(other.name, other.modes, is_truck: false) }

  site
}

// The library's own message may give an unknown field's line and column, and not its name.
fn describe(e: json.Error) -> Text {
  is_outlook_field = e.path.starts_with("outlooks[") or e.path == "weather.swing"
  if is_outlook_field { "\"{e.path}\": {e.reason}" } else { "{e}" }
}

// The forecast, as an outlook with no swing, and then the others.
pub fn Site.weathers(self) -> List<Outlook> {
  claim result.size == 1 + @outlooks.size and identical(result[1..], @outlooks[..])
  claim result[0].name == "forecast" and result[0].swing == 0
  claim identical(result[0].wind_after(0), @weather)

  Weather { wind_from, wind_speed, inversion } = @weather
  [Outlook { name: "forecast", wind_from, wind_speed, inversion }] + @outlooks
}

// The weather in each direction that the outlook covers.
pub fn Outlook.winds(self) -> List<Weather> {
  spec turns = turns_within(@swing)
  claim result.size == turns.size
  claim every at, turn in turns { identical(result[at], @wind_after(turn)) }

  turns_within(@swing).map(turn => @wind_after(turn))
}

pub fn Outlook.wind_after(self, turn: Turn) -> Weather {
  claim identical(result.wind_speed, @wind_speed) and result.inversion == @inversion
  claim if turn == 0 {
    identical(result.wind_from, @wind_from)
  } else {
    [-360.0, 0.0, 360.0].any(lap => result.wind_from == @wind_from + F64(turn) + lap)
  }

  Weather { wind_from: turned(@wind_from, turn), wind_speed: @wind_speed, inversion: @inversion }
}

// Both ends of the swing, and every multiple of 5 between them.
pub fn turns_within(swing: Swing) -> List<Turn> {
  claim if swing == 0 { result == [0] }
  claim every turn: Turn { result.has(turn) == is_covered(turn, swing) }

  var turns = List<Turn>()
  for turn in -swing..swing + 1 {
    invariant every each: Turn { turns.has(each) == (each < turn and is_covered(each, swing)) }

    if turn % 5 == 0 or turn.abs() == swing { turns.push(turn) }
  }

  turns
}

spec fn is_covered(turn: Int, swing: Int) -> Bool {
  turn == swing or turn == -swing or (-swing < turn < swing and turn % 5 == 0)
}

// A direction that isn't turned stays as it was written, even if that's 360.
fn turned(from: Bearing, turn: Turn) -> Bearing {
  if turn == 0 { return from }
  to = from + F64(turn)
  if to < 0.0 { to + 360.0 } else if to >= 360.0 { to - 360.0 } else { to }
}

// The place where a digger digs or a truck is loaded. They work together if theirs are the same.
pub fn Mode.face(self) -> Text { @loads_at else @place }

pub fn Site.place_named(self, name: Str) -> read Place? {
  @places.first_where(place => place.name == name)
}

pub fn Site.machine_names(self) -> List<Name> {
  var names = @others.map(other => other.name)
  for digger in @diggers {
    names.push(digger.name)
    for trucks in digger.trucks { names.extend(trucks.names) }
  }

  names
}

fn check_distinct(what: Str, names: [Name]) {
  var seen = Set<Text>()
  for name in names {
    if not seen.add(unicode.name_key(name)) {
      fail Mistake { message: "two {what} are named \"{name}\"" }
    }
  }
}

fn Site.check_modes(self, machine: Str, modes: [Mode], is_truck: Bool) {
  check_distinct("modes of {machine}", modes.map(mode => mode.name))
  for mode in modes {
    if unicode.name_key(mode.name) == "parked" {
      fail Mistake { message: "{machine} lists a mode \"parked\", but parking is built in" }
    }

    if @place_named(mode.place) is none {
      fail Mistake { message: "{machine} works at \"{mode.place}\", which isn't in the places" }
    }

    if mode.loads_at is not none and not is_truck {
      fail Mistake { message: "{machine} has loads_at, which is only for trucks" }
    }
  }
}

fn Digger.check_loading(self, truck: Str, modes: [Mode]) {
  for mode in modes {
    if not @modes.any(digging => digging.face() == mode.face()) {
      fail Mistake { message: "{truck} loads at \"{mode.face()}\", where {@name} never digs" }
    }
  }
}
