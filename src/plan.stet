// Judges a plan, which is a list with a choice for each of the night's machines.
import ./night { Mode, Night }
import ./rulebook
import ./site { Tonnes }
import ./sound { Level }

// `running` holds a position in the machine's modes.
pub type Choice = parked | running(Size)

pub const usual: Choice = :running(0)

pub fn usual_shift(night: Night) -> List<Choice> { List.filled(night.machines.size, usual) }

pub fn is_valid(night: Night, plan: [Choice]) -> Bool {
  claim result == rulebook.is_valid(night, plan)

  if not has_one_mode_each(night, plan) { return false }
  for home in 0..night.homes.size {
    if not meets_limit(night, plan, home) { return false }
  }

  for machine in 0..plan.size {
    if lacks_trucks(night, plan, machine) { return false }
  }

  true
}

pub fn is_valid_in_all(nights: [Night], plan: [Choice]) -> Bool {
  claim result == rulebook.is_valid_in_all(nights, plan)

  nights.all(night => is_valid(night, plan))
}

fn has_one_mode_each(night: Night, plan: [Choice]) -> Bool {
  claim result == rulebook.has_one_mode_each(night, plan)

  if plan.size != night.machines.size { return false }
  for at, machine in night.machines {
    match plan[at] {
      :parked => if machine.must_run() { return false }
      :running(mode) => if mode >= machine.modes.size { return false }
    }
  }

  true
}

// Returns none if the machine is parked.
pub fn mode_of(night: Night, plan: [Choice], machine: Size) -> read Mode? {
  :running(mode) = plan[machine] else return none
  night.machines[machine].modes[mode]
}

pub fn meets_limit(night: Night, plan: [Choice], home: Size) -> Bool {
  claim result == rulebook.meets_limit(night, plan, home)

  sound.is_within(levels_at(night, plan, home), night.homes[home].limit)
}

// What a home hears from each machine that's working.
pub fn levels_at(night: Night, plan: [Choice], home: Size) -> List<Level> {
  require home < night.homes.size
  spec limit = night.homes[home].limit
  claim result.sum(level => sound.share(level, limit))
    == range_list(0, plan.size).sum(machine => rulebook.share_of(night, plan, machine, home))

  var levels = List<Level>()
  for at in 0..plan.size {
    invariant levels.sum(level => sound.share(level, limit))
      == range_list(0, at).sum(machine => rulebook.share_of(night, plan, machine, home))

    if mode_of(night, plan, at) is some(mode) { levels.push(mode.levels[home]) }
  }

  levels
}

pub fn lacks_trucks(night: Night, plan: [Choice], machine: Size) -> Bool {
  claim result == rulebook.lacks_trucks(night, plan, machine)

  :digger(needed) = night.machines[machine].role else return false
  mode_of(night, plan, machine) is not none and hauls_for(night, plan, machine).size < needed
}

// What each truck that's working with this digger can haul.
fn hauls_for(night: Night, plan: [Choice], digger: Size) -> List<Tonnes> {
  claim result.size
    == range_list(0, plan.size).count(truck => rulebook.serves(night, plan, truck, digger))
  claim result.sum()
    == range_list(0, plan.size).sum(truck => rulebook.hauled_by(night, plan, truck, digger))

  var hauls = List<Tonnes>()
  for at in 0..plan.size {
    invariant hauls.size
      == range_list(0, at).count(truck => rulebook.serves(night, plan, truck, digger))

    if night.machines[at].role != :truck(digger) { continue }
    hauling = mode_of(night, plan, at) else continue
    digging = mode_of(night, plan, digger) else continue
    if hauling.face == digging.face { hauls.push(hauling.tonnes) }
  }

  hauls
}

// In tonnes an hour. A digger that lacks its trucks produces nothing.
pub fn production(night: Night, plan: [Choice]) -> Int {
  claim result == rulebook.production(night, plan)

  var total = 0
  for at in 0..plan.size { total += output_of(night, plan, at) }

  total
}

pub fn output_of(night: Night, plan: [Choice], machine: Size) -> Int {
  claim result == rulebook.output_of(night, plan, machine)

  mode = mode_of(night, plan, machine) else return 0
  if lacks_trucks(night, plan, machine) { return 0 }
  match night.machines[machine].role {
    :digger(_) => min(mode.tonnes, hauls_for(night, plan, machine).sum())
    :truck(_) => 0
    :other(_) => mode.tonnes
  }
}

// Parks each machine that adds no production to a valid plan, unless it must run.
pub fn park_spares(night: Night, edit plan: List<Choice>) {
  for at, machine in night.machines {
    if machine.role is :truck(_) or machine.must_run() { continue }
    if output_of(night, plan, at) == 0 { plan[at] = :parked }
  }

  for truck, machine in night.machines {
    :truck(digger) = machine.role else continue
    output = output_of(night, plan, digger)
    chosen = replace(edit plan[truck], Choice.parked)
    if lacks_trucks(night, plan, digger) or output_of(night, plan, digger) < output {
      plan[truck] = chosen
    }
  }
}
