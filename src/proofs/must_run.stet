// Why a mine has no valid plan if the machines that must run have none by themselves.
part of must_run

spec fn those_below(night: Night, end: Int) -> [Int] {
  range_list(0, end).filter(at => night.machines.get(at)?.role == :other(true))
}

spec fn is_cut(cut: Night, night: Night, kept: [Size]) -> Bool {
  cut.homes == night.homes
    and cut.machines.size == kept.size
    and every rank, at in kept { night.machines.get(at) == cut.machines[rank] }
}

proof fn fewer_are_quieter(night: Night, rival: [Choice], home: Int, end: Size) {
  claim those_below(night, end).sum(at => rulebook.share_of(night, rival, at, home))
    <= range_list(0, end).sum(at => rulebook.share_of(night, rival, at, home))

  if end > 0 { fewer_are_quieter(night, rival, home, end - 1) }
}

proof fn their_part_meets_a_limit(
  night: Night,
  cut: Night,
  kept: [Size],
  rival: [Choice],
  theirs: [Choice],
  home: Int,
) {
  require is_cut(cut, night, kept), kept == those_below(night, rival.size)
  require theirs.size == kept.size, every rank, at in kept { rival.get(at) == theirs[rank] }
  require rulebook.meets_limit(night, rival, home)
  claim rulebook.meets_limit(cut, theirs, home)

  fewer_are_quieter(night, rival, home, rival.size)
  prove range_list(0, kept.size).map(rank => rulebook.share_of(cut, theirs, rank, home))
    == kept.map(at => rulebook.share_of(night, rival, at, home))
}

spec fn part_of(rival: [Choice], kept: [Size]) -> [Choice] {
  kept.map(at => rival.get(at) else Choice.parked)
}

proof fn their_part_is_valid(night: Night, cut: Night, kept: [Size], rival: [Choice]) {
  require is_cut(cut, night, kept), kept == those_below(night, night.machines.size)
  require rulebook.is_valid(night, rival)
  claim rulebook.is_valid(cut, part_of(rival, kept))

  prove every home in 0..cut.homes.size {
    rulebook.meets_limit(cut, part_of(rival, kept), home)
  } by {
    their_part_meets_a_limit(night, cut, kept, rival, part_of(rival, kept), home)
  }
}

proof fn the_wind_keeps_the_same(night: Night, other: Night, end: Size) {
  require night.has_machines_of(other)
  claim those_below(night, end) == those_below(other, end)

  if end > 0 { the_wind_keeps_the_same(night, other, end - 1) }
}

proof fn a_valid_plan_has_one_for_them(nights: [Night], cut: [Night], kept: [Size]) {
  require rulebook.is_one_mine(nights), kept == those_below(nights[0], nights[0].machines.size)
  require cut.size == nights.size, every wind, night in nights { is_cut(cut[wind], night, kept) }
  claim if rulebook.is_best_in_all(cut, none) { rulebook.is_best_in_all(nights, none) }

  prove every night in nights { kept == those_below(night, night.machines.size) } by {
    the_wind_keeps_the_same(night, nights[0], night.machines.size)
  }

  prove every rival: List<Choice> {
    if rulebook.is_valid_in_all(nights, rival) {
      rulebook.is_valid_in_all(cut, part_of(rival, kept))
    }
  } by {
    prove every wind, night in cut { rulebook.is_valid(night, part_of(rival, kept)) } by {
      their_part_is_valid(nights[wind], night, kept, rival)
    }
  }
}
