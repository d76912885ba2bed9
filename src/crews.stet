// Lists each crew's lineups, which are the ways to run it. No lineup has a digger without its
// trucks, so any lineups can be put together, and only their noise is left to check.
part proofs/crews

import ./night { Mode, Night }
import ./plan { Choice }
import ./rulebook
import ./sound { whole }

pub data Lineup {
  choices: List<Choice>,  // in the order of the crew's machines
  tonnes: Int = 0,
  shares: List<Int>,        // of each home's limit
  trucks_missing: Int = 0,  // above zero only while the lineup is being built
}

pub data Crew {
  machines: List<Size>,
  lineups: List<Lineup>,
  is_thinned: Bool = false,  // whether lineups that might be useful were left out
}

// A list of more than `max_lineups` is thinned to `sample_size`. The whole mine shares one Quota.
data Quota { max_lineups: Int, sample_size: Int }

// Samples are sized so that about this many pairs of lineups are compared in the whole mine.
const sample_comparisons = 300_000_000

// What a crew does in some other plan, called the rival, which a lineup has to equal or beat.
pub spec data Target { tonnes: Int, shares: List<Int>, trucks_missing: Int = 0 }

pub spec fn meets(lineup: Lineup, target: Target) -> Bool {
  lineup.tonnes >= target.tonnes
    and lineup.trucks_missing <= target.trucks_missing
    and lineup.shares.size == target.shares.size
    and every home, share in lineup.shares { share <= target.shares[home] }
}

pub spec fn covers(lineups: [Lineup], target: Target) -> Bool {
  any lineup in lineups { meets(lineup, target) }
}

// A crew is known by its leader, which is the machine in it that isn't a truck.
pub spec fn Crew.leader(self) -> Int { @machines.first() else 0 }

pub spec fn leader_of(night: Night, machine: Int) -> Int {
  if night.machines.get(machine)?.role is some(:truck(digger)) { digger } else { machine }
}

pub spec fn is_leader(night: Night, machine: Int) -> Bool {
  0 <= machine < night.machines.size and night.machines[machine].role is not :truck(_)
}

pub spec fn crew_share(night: Night, rival: [Choice], leader: Int, home: Int) -> Int {
  range_list(0, night.machines.size).sum(at => {
    if leader_of(night, at) == leader { rulebook.share_of(night, rival, at, home) } else { 0 }
  })
}

pub spec fn target_for(night: Night, rival: [Choice], leader: Int) -> Target {
  opaque
  Target {
    tonnes: rulebook.output_of(night, rival, leader),
    shares: range_list(0, night.homes.size).map(home => crew_share(night, rival, leader, home)),
  }
}

// However a valid plan runs this crew, one of the lineups produces as much, with no more noise.
pub spec fn is_complete(lineups: [Lineup], night: Night, leader: Int) -> Bool {
  every rival: List<Choice> {
    if rulebook.is_valid(night, rival) { covers(lineups, target_for(night, rival, leader)) }
  }
}

// Leaves out a lineup if it breaks a limit by itself, or if another is as good in every way. If
// that leaves more than `max_lineups` for one of a digger's modes, it keeps only samples from then
// on.
pub fn list(night: Night, max_lineups: Int) -> List<Crew> {
  claim result.map(crew => crew.leader())
    == range_list(0, night.machines.size).filter(each => is_leader(night, each))
  claim every crew in result {
    crew.is_thinned or is_complete(crew.lineups, night, crew.leader())
  }

  claim every crew in result { not (crew.is_thinned and crew.lineups.is_empty()) }

  var crews = List<Crew>()
  var quota = Quota { max_lineups, sample_size: min(affordable_sample(night), max_lineups) }
  for at, machine in night.machines {
    match machine.role {
      :digger(needed) => crews.push(digging_crew(night, at, needed, edit quota))
      :truck(_) => {}
      :other(_) => crews.push(lone_crew(night, at))
    }
  }

  crews
}

// For each of its digger's modes, a truck multiplies a sample by its number of choices, and then
// each pair of those lineups may be compared.
fn affordable_sample(night: Night) -> Int {
  var work = 1
  for truck in night.machines {
    :truck(digger) = truck.role else continue
    work += night.machines[digger].modes.size * (1 + truck.modes.size).pow(2)
  }

  max((2 * sample_comparisons / work).isqrt(), 1)
}

fn lone_crew(night: Night, at: Size) -> Crew {
  proved require at < night.machines.size and night.machines[at].role is :other(_)
  claim result.leader() == at and is_complete(result.lineups, night, at)

  machine = night.machines[at]
  var lineups = List<Lineup>()
  if not machine.must_run() { lineups.push(all_parked(night, 1)) }
  for position, mode in machine.modes {
    shares = shares_of(night, mode)
    lineups.push(Lineup { choices: [:running(position)], tonnes: mode.tonnes, shares })
  }

  proof lone_crew_is_complete(lineups, night, at)
  proof valid_targets_fit(night, at)
  Crew { machines: [at], lineups: worth_keeping(lineups) }
}

fn digging_crew(night: Night, digger: Size, trucks_needed: Int, edit quota: Quota) -> Crew {
  proved require needs(night, digger, trucks_needed)
  claim result.leader() == digger and not result.lineups.is_empty()
  claim result.is_thinned or is_complete(result.lineups, night, digger)

  trucks = night.trucks_of(digger)
  var finished: List<Lineup> = [all_parked(night, 1 + trucks.size)], is_thinned = false
  for position in 0..night.machines[digger].modes.size {
    invariant is_thinned
      or every done in 0..position { keeps_up(finished, night, digger, done, trucks, 0) }

    (lineups, were_thinned) =
      lineups_in_mode(night, digger, position, trucks, trucks_needed, edit quota)
    if were_thinned { is_thinned = true }
    finished.append(lineups)
  }

  prove if not is_thinned { is_complete(finished, night, digger) } by {
    digging_crew_is_complete(finished, night, digger, trucks)
  }

  var machines = trucks
  machines.insert(0, digger)
  Crew { machines, lineups: worth_keeping(finished), is_thinned }
}

// Returns the lineups for one of a digger's modes, and whether they were thinned. Thinning them
// lowers the quota.
fn lineups_in_mode(
  night: Night,
  digger: Size,
  position: Size,
  trucks: [Size],
  trucks_needed: Int,
  edit quota: Quota,
) -> (List<Lineup>, Bool) {
  proved require needs(night, digger, trucks_needed)
  claim result.1 or keeps_up(result.0, night, digger, position, trucks, 0)

  digging = night.machines[digger].modes[position]
  shares = shares_of(night, digging)
  var is_thinned = false
  var lineups: List<Lineup> = [
    Lineup { choices: [:running(position)], shares, trucks_missing: trucks_needed },
  ]

  for done, truck in trucks {
    invariant is_thinned
      or keeps_up(lineups, night, digger, position, trucks[..done], trucks.size - done)

    spec shorter = lineups
    lineups = with_truck(night, lineups, digging, truck)
    spec extended = lineups
    lineups = worth_keeping(can_finish(lineups, trucks.size - done - 1))
    prove if not is_thinned {
      keeps_up(lineups, night, digger, position, trucks[..done + 1], trucks.size - done - 1)
    } by {
      a_truck_keeps_up(shorter, extended, lineups, night, digger, position, trucks, done)
    }

    if lineups.size > quota.max_lineups {
      lineups = sample(lineups, quota.sample_size, spares_of(night, digging, trucks[done + 1..]))
      is_thinned = true

      // No better plan can be ruled out now, so long lists aren't worth their time. This lowers the
      // quota for the rest of this crew, and for every later crew too.
      quota.max_lineups = quota.sample_size
    }
  }

  (can_finish(lineups, 0), is_thinned)
}

fn can_finish(take lineups: List<Lineup>, trucks_left: Int) -> List<Lineup> {
  claim every target: Target {
    if covers(old lineups, target) and target.trucks_missing <= trucks_left {
      covers(result, target)
    }
  }

  lineups.retain(lineup => lineup.trucks_missing <= trucks_left)
  lineups
}

// Extends each lineup with each choice for one more truck.
fn with_truck(night: Night, lineups: [Lineup], digging: Mode, truck: Size) -> List<Lineup> {
  claim truck < night.machines.size
  claim extends(result, lineups, night, digging, night.machines[truck].modes)

  var extended = lineups.map(lineup => Lineup { ..lineup, choices: lineup.choices + [:parked] })
  for position, hauling in night.machines[truck].modes {
    invariant extends(extended, lineups, night, digging, night.machines[truck].modes[..position])

    if hauling.face != digging.face { continue }
    more = with_hauling(night, lineups, digging, hauling, position)
    extended.append(more)
  }

  extended
}

fn with_hauling(
  night: Night,
  lineups: [Lineup],
  digging: Mode,
  hauling: Mode,
  position: Size,
) -> List<Lineup> {
  claim every target: Target {
    if covers(lineups, target) and target.shares.size == night.homes.size == hauling.levels.size {
      covers(result, plus_truck(target, night, digging, hauling))
    }
  }

  added = shares_of(night, hauling)
  lineups.map(lineup => Lineup {
    choices: lineup.choices + [:running(position)],
    tonnes: min(lineup.tonnes + hauling.tonnes, digging.tonnes),
    shares: List.filled_by(added.size, home => lineup.shares[home] + added[home]),
    trucks_missing: max(lineup.trucks_missing - 1, 0),
  })
}

fn all_parked(night: Night, machine_count: Int) -> Lineup {
  claim meets(result, silence(night))

  Lineup {
    choices: List.filled(machine_count, Choice.parked),
    shares: List.filled(night.homes.size, 0),
  }
}

pub fn shares_of(night: Night, mode: Mode) -> List<Int> {
  claim result.size == mode.levels.size
  claim every home, share in result { share == mode_share(night, mode, home) }

  List.filled_by(mode.levels.size, at => Int(sound.share(mode.levels[at], night.homes[at].limit)))
}

fn worth_keeping(take lineups: List<Lineup>) -> List<Lineup> {
  claim every target: Target {
    if covers(old lineups, target) and fits(target) { covers(result, target) }
  }

  lineups.retain(lineup => lineup.shares.all(share => share <= whole))

  // In this order, a lineup comes after any that's better.
  lineups.sort_by(lineup => (lineup.shares[..], -lineup.tonnes, lineup.trucks_missing))
  var kept = List<Lineup>()
  spec sorted = lineups

  for done, lineup in take lineups {
    invariant every target: Target {
      if covers(sorted[..done], target) { covers(kept, target) }
    }

    if kept.find_last_where(other => other.is_as_good_as(lineup)) is none { kept.push(lineup) }
  }

  kept
}

fn Lineup.is_as_good_as(self, other: Lineup) -> Bool {
  require @shares.size == other.shares.size
  claim if result {
    every target: Target {
      if meets(other, target) { meets(self, target) }
    }
  }

  if @tonnes < other.tonnes or @trucks_missing > other.trucks_missing { return false }
  for home, share in @shares {
    if share > other.shares[home] { return false }
  }

  true
}

// The trucks that are still to be added to a lineup. `least[home][count]` is the least share of
// that home's limit that `count` of them could use.
data Spares { least: List<List<Int>> }

fn spares_of(night: Night, digging: Mode, trucks: [Size]) -> Spares {
  Spares {
    least: List.filled_by(night.homes.size, home => {
      var totals: List<Int> = [0]
      for share in trucks.map(truck => least_share(night, digging, truck, home)).sorted() {
        totals.push(totals[totals.size - 1] + share)
      }

      totals
    }),
  }
}

// A truck that can't load at this face is as useless as one that's too loud.
fn least_share(night: Night, digging: Mode, truck: Size, home: Size) -> Int {
  modes = night.machines[truck].modes
  levels =
    modes.filter_map(mode => if mode.face == digging.face { mode.levels[home] } else { none })
  level = levels.min() else return whole + 1
  sound.share(level, night.homes[home].limit)
}

// Once it has the trucks that it needs, a lineup uses at least this share of some home's limit.
fn Lineup.loudness(self, spares: Spares) -> Int {
  var most = 0
  for home, share in @shares {
    most = max(most, share + spares.least[home][@trucks_missing])
  }

  most
}

// Keeps up to `size` lineups. A quarter are the quietest, since a tight limit may allow no others.
// The rest are the most productive one, and the quietest at each level of production below it.
fn sample(take lineups: List<Lineup>, size: Int, spares: Spares) -> List<Lineup> {
  lineups.retain(lineup => lineup.loudness(spares) <= whole)
  if lineups.size <= size { return lineups }

  lineups.sort_by_int(lineup => lineup.loudness(spares))
  var louder = lineups.split_off(size / 4)
  louder.sort_by(lineup => (lineup.trucks_missing, -lineup.tonnes))
  band_count = size - lineups.size
  lineups.push(louder[0])
  for at in 1..band_count {
    band = louder[at * louder.size / band_count..(at + 1) * louder.size / band_count]
    lineups.push(band.min_by(lineup => lineup.loudness(spares)) else panic("no band is empty"))
  }

  lineups
}
