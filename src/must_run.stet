// The machines that must run, as a mine of their own. Every valid plan has a valid plan for them in
// it, since taking machines away only makes the homes quieter.
part proofs/must_run

import ./night { Night }
import ./plan { Choice }
import ./rulebook

pub fn by_themselves(nights: [Night]) -> List<Night> {
  proved require rulebook.is_one_mine(nights)
  claim rulebook.is_one_mine(result)

  // If they have no valid plan, nor has the whole mine.
  claim if rulebook.is_best_in_all(result, none) { rulebook.is_best_in_all(nights, none) }

  kept = positions_in(nights[0])
  cut = nights.map(night => keeping(night, kept))
  proof a_valid_plan_has_one_for_them(nights, cut, kept)
  cut
}

fn keeping(night: Night, kept: [Size]) -> Night {
  claim is_cut(result, night, kept)

  Night { homes: night.homes, machines: kept.map(at => night.machines[at]) }
}

// Turns a plan for them into one for the whole mine.
pub fn with_the_rest_parked(night: Night, choices: [Choice]) -> List<Choice> {
  var whole = List.filled(night.machines.size, Choice.parked)
  for rank, at in positions_in(night) { whole[at] = choices[rank] }
  whole
}

fn positions_in(night: Night) -> List<Size> {
  claim result == those_below(night, night.machines.size)

  var positions = List<Size>()
  for at, machine in night.machines {
    if machine.must_run() { positions.push(at) }
  }

  positions
}
