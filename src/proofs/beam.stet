// Why a beam that had room for every promising step finds the best plan. Some choice of lineups is
// as good as any valid plan, and no ceiling on the way to it is below what it produces.
part of beam

// Some tonnes to produce, and the room to do it in at each home.
spec data Goal { tonnes: Int, room: List<Int> }

spec fn Goal.is_whole(self, home_count: Int) -> Bool {
  @room == range_list(0, home_count).map(_ => whole)
}

spec fn at_home(shares: [Int], home: Int) -> Int { shares.get(home) else 0 }

spec fn room_after(room: [Int], lineup: Lineup) -> [Int] {
  range_list(0, room.size).map(home => at_home(room, home) - at_home(lineup.shares, home))
}

spec fn Goal.after(self, lineup: Lineup) -> Goal {
  Goal { tonnes: @tonnes - lineup.tonnes, room: room_after(@room, lineup) }
}

// Whether one lineup from each stage can meet the goal.
spec fn can_reach(stages: [Stage], goal: Goal) -> Bool {
  if stages.is_empty() {
    return goal.tonnes <= 0 and every left in goal.room { left >= 0 }
  }

  any lineup in stages[0].crew.lineups { can_reach(stages[1..], goal.after(lineup)) }
}

spec fn Best.is_real(self, night: Night) -> Bool {
  @tonnes == if @choices is some(choices) { rulebook.production(night, choices) } else { -1 }
}

// First, a potential is never too gloomy.

spec fn Potential.worth_at(self, room: [Int], prices: Prices, home: Int) -> Int {
  prices.at(home) * min(at_home(room, home), at_home(@most_shares, home))
}

spec fn Potential.room_worth(self, room: [Int], prices: Prices) -> Int {
  range_list(0, prices.by_home.size).sum(home => @worth_at(room, prices, home))
}

spec fn Potential.fits_in(self, room: [Int], prices: Prices) -> Bool {
  every home in 0..prices.by_home.size { at_home(@least_shares, home) <= at_home(room, home) }
}

spec fn Potential.allows(self, goal: Goal, prices: Prices) -> Bool {
  @fits_in(goal.room, prices) and goal.tonnes * tonne <= @profit + @room_worth(goal.room, prices)
}

spec fn Potential.is_sound(self, stages: [Stage], prices: Prices) -> Bool {
  @least_shares.size == @most_shares.size == prices.by_home.size and every goal: Goal {
    if goal.room.size == prices.by_home.size and can_reach(stages, goal) { @allows(goal, prices) }
  }
}

spec fn Stage.has_profits(self, prices: Prices) -> Bool {
  @profits.size == @crew.lineups.size
    and every at, lineup in @crew.lineups { @profits[at] == prices.exact_profit(lineup) }
    and every later in 0..@profits.size {
      every at in 0..later { @profits[later] <= @profits[at] }
    }
}

spec fn are_sound(stages: [Stage], prices: Prices) -> Bool {
  every at, stage in stages {
    stage.has_profits(prices) and stage.later.is_sound(stages[at + 1..], prices)
  }
}

spec fn Stage.is_between(self, least: Int, most: Int, home: Int) -> Bool {
  every lineup in @crew.lineups {
    least <= at_home(@later.least_shares, home) + at_home(lineup.shares, home)
      and at_home(@later.most_shares, home) + at_home(lineup.shares, home) <= most
  }
}

spec fn Stage.is_within(self, potential: Potential, prices: Prices) -> Bool {
  @profits.size > 0
    and potential.profit == @later.profit + @profits[0]
    and potential.least_shares.size == potential.most_shares.size == prices.by_home.size
    and every home in 0..prices.by_home.size {
      @is_between(potential.least_shares[home], potential.most_shares[home], home)
    }
}

proof fn one_more_lineup_is_allowed(
  stage: Stage,
  at: Size,
  potential: Potential,
  goal: Goal,
  prices: Prices,
) {
  require stage.has_profits(prices), stage.is_within(potential, prices)
  require at < stage.crew.lineups.size, goal.room.size == prices.by_home.size

  spec lineup = stage.crew.lineups[at]

  require stage.later.allows(goal.after(lineup), prices)

  claim potential.allows(goal, prices)

  left = room_after(goal.room, lineup)
  prove every home in 0..prices.by_home.size {
    stage.later.worth_at(left, prices, home) + prices.at(home) * at_home(lineup.shares, home)
      <= potential.worth_at(goal.room, prices, home)
  }

  prove stage.later.room_worth(left, prices) + prices.exact_cost(lineup.shares)
    <= potential.room_worth(goal.room, prices)
}

proof fn one_more_stage_is_sound(
  stage: Stage,
  stages: [Stage],
  potential: Potential,
  prices: Prices,
) {
  require are_sound(stages, prices), stage.later.is_sound(stages, prices)
  require stage.has_profits(prices), stage.is_within(potential, prices)
  claim are_sound([stage] + stages, prices)
  claim potential.is_sound([stage] + stages, prices)

  prove every goal: Goal {
    if goal.room.size == prices.by_home.size and can_reach([stage] + stages, goal) {
      potential.allows(goal, prices)
    }
  } by {
    if stage.crew.lineups.find_where(lineup => can_reach(stages, goal.after(lineup))) is some(at) {
      one_more_lineup_is_allowed(stage, at, potential, goal, prices)
    }
  }
}

// Second, a beam with room loses no plan that would beat the best so far.

spec fn Stage.leaves_room(self, partial: Partial, lineup: Lineup, prices: Prices) -> Bool {
  @later.fits_in(room_after(partial.room, lineup), prices)
}

spec fn Stage.exact_ceiling(self, partial: Partial, lineup: Lineup, prices: Prices) -> Int {
  (partial.tonnes + lineup.tonnes) * tonne
    + @later.profit
    + @later.room_worth(room_after(partial.room, lineup), prices)
}

spec fn Stage.is_promising(
  self,
  partial: Partial,
  lineup: Lineup,
  prices: Prices,
  floor: Int,
) -> Bool {
  @leaves_room(partial, lineup, prices) and @exact_ceiling(partial, lineup, prices) > floor
}

spec fn has_step(steps: [Step], from: Int, lineup: Int) -> Bool {
  any step in steps { step.from == from and step.lineup == lineup }
}

spec fn Stage.has_promising_steps(
  self,
  steps: [Step],
  beam: [Partial],
  prices: Prices,
  floor: Int,
) -> Bool {
  every from, partial in beam {
    every at, lineup in @crew.lineups {
      if @is_promising(partial, lineup, prices, floor) { has_step(steps, from, at) }
    }
  }
}

spec fn Partial.follows(self, earlier: Partial, lineup: Lineup) -> Bool {
  @tonnes == earlier.tonnes + lineup.tonnes and @room == room_after(earlier.room, lineup)
}

spec fn Stage.has_taken(self, steps: [Step], beam: [Partial], next_beam: [Partial]) -> Bool {
  every step in steps {
    step.from < beam.size
      and step.lineup < @crew.lineups.size
      and any next in next_beam { next.follows(beam[step.from], @crew.lineups[step.lineup]) }
  }
}

spec fn Goal.left_by(self, partial: Partial) -> Goal {
  Goal { tonnes: @tonnes - partial.tonnes, room: partial.room }
}

spec fn holds_every_winner(
  beam: [Partial],
  stages: [Stage],
  done: Int,
  home_count: Int,
  to_beat: Int,
) -> Bool {
  0 <= done <= stages.size and every goal: Goal {
    if goal.is_whole(home_count) and goal.tonnes > to_beat and can_reach(stages, goal) {
      any partial in beam {
        partial.room.size == home_count and can_reach(stages[done..], goal.left_by(partial))
      }
    }
  }
}

proof fn a_profit_limits_a_ceiling(stage: Stage, partial: Partial, lineup: Lineup, prices: Prices) {
  require partial.room.size == prices.by_home.size
  claim stage.later.room_worth(room_after(partial.room, lineup), prices)
      + prices.exact_cost(lineup.shares)
    <= prices.exact_cost(partial.room)
}

proof fn profits_limit_ceilings(
  stage: Stage,
  partial: Partial,
  at: Size,
  prices: Prices,
  floor: Int,
) {
  require stage.has_profits(prices),
    partial.room.size == prices.by_home.size,
    at < stage.profits.size
  claim every later in at..stage.profits.size {
    if stage.is_promising(partial, stage.crew.lineups[later], prices, floor) {
      partial.tonnes * tonne
          + prices.exact_cost(partial.room)
          + stage.later.profit
          + stage.profits[at]
        > floor
    }
  } by {
    a_profit_limits_a_ceiling(stage, partial, stage.crew.lineups[later], prices)
  }
}

proof fn a_winner_moves_on(
  beam: [Partial],
  steps: [Step],
  next_beam: [Partial],
  stages: [Stage],
  prices: Prices,
  to_beat: Int,
  goal: Goal,
  from: Size,
) {
  require stages.size > 0, stages[0].later.is_sound(stages[1..], prices)
  require stages[0].has_promising_steps(steps, beam, prices, (to_beat + 1) * tonne - 1)
  require stages[0].has_taken(steps, beam, next_beam)
  require from < beam.size, beam[from].room.size == prices.by_home.size
  require goal.tonnes > to_beat, can_reach(stages, goal.left_by(beam[from]))
  claim any next in next_beam {
    next.room.size == prices.by_home.size and can_reach(stages[1..], goal.left_by(next))
  }

  left = goal.left_by(beam[from])
  lineups = stages[0].crew.lineups

  // The potential allows for the rest of the winning plan, so its next step is promising and is
  // taken.
  if lineups.find_where(lineup => can_reach(stages[1..], left.after(lineup))) is some(at) {
    prove stages[0].later.allows(left.after(lineups[at]), prices)
    prove stages[0].is_promising(beam[from], lineups[at], prices, (to_beat + 1) * tonne - 1)
    prove any next in next_beam { next.follows(beam[from], lineups[at]) }
  }
}

proof fn no_winner_is_lost(
  beam: [Partial],
  steps: [Step],
  next_beam: [Partial],
  stages: [Stage],
  done: Size,
  prices: Prices,
  to_beat: Int,
) {
  require done < stages.size, are_sound(stages, prices)
  require holds_every_winner(beam, stages, done, prices.by_home.size, to_beat)
  require stages[done].has_promising_steps(steps, beam, prices, (to_beat + 1) * tonne - 1)
  require stages[done].has_taken(steps, beam, next_beam)
  claim holds_every_winner(next_beam, stages, done + 1, prices.by_home.size, to_beat)

  prove every goal: Goal {
    if goal.is_whole(prices.by_home.size) and goal.tonnes > to_beat and can_reach(stages, goal) {
      any next in next_beam {
        next.room.size == prices.by_home.size and can_reach(stages[done + 1..], goal.left_by(next))
      }
    }
  } by {
    if beam.find_where(
      partial => partial.room.size == prices.by_home.size
        and can_reach(stages[done..], goal.left_by(partial))
    ) is some(from) {
      a_winner_moves_on(beam, steps, next_beam, stages[done..], prices, to_beat, goal, from)
    }
  }
}

// Third, the stages can do as well as any valid plan.

spec fn Stage.has_crew(self, crew: Crew) -> Bool {
  @crew.leader() == crew.leader() and every lineup in crew.lineups { @crew.lineups.has(lineup) }
}

spec fn have_crews(stages: [Stage], listed: [Crew]) -> Bool {
  is_permutation(stages.map(stage => stage.crew.leader()), listed.map(crew => crew.leader()))
    and every stage in stages {
      any crew in listed { stage.has_crew(crew) }
    }
}

proof fn one_more_crew(stage: Stage, stages: [Stage], listed: [Crew], done: Size) {
  require done < listed.size, have_crews(stages, listed[..done]), stage.has_crew(listed[done])
  claim have_crews([stage] + stages, listed[..done + 1])
}

proof fn complete_stages_keep_up(night: Night, rival: List<Choice>, stages: [Stage], goal: Goal) {
  spec leaders = stages.map(stage => stage.crew.leader())

  require rulebook.is_valid(night, rival)
  require every stage in stages {
    crews.is_complete(stage.crew.lineups, night, stage.crew.leader())
  }

  require goal.tonnes <= leaders.sum(leader => rulebook.output_of(night, rival, leader))
  require goal.room.size == night.homes.size
  require every home, left in goal.room {
    leaders.sum(leader => crews.crew_share(night, rival, leader, home)) <= left
  }

  decreases stages.size

  claim can_reach(stages, goal)

  if stages.first() is some(stage) {
    target = crews.target_for(night, rival, stage.crew.leader())
    if stage.crew.lineups.first_where(each => crews.meets(each, target)) is some(lineup) {
      complete_stages_keep_up(night, rival, stages[1..], goal.after(lineup))
    }
  }
}

spec fn leaders_below(night: Night, end: Int) -> [Int] {
  range_list(0, end).filter(each => crews.is_leader(night, each))
}

proof fn leaders_produce_it_all(night: Night, rival: [Choice], end: Size) {
  claim leaders_below(night, end).sum(leader => rulebook.output_of(night, rival, leader))
    == range_list(0, end).sum(machine => rulebook.output_of(night, rival, machine))

  if end > 0 { leaders_produce_it_all(night, rival, end - 1) }
}

spec fn share_led_below(night: Night, rival: [Choice], home: Int, end: Int) -> Int {
  range_list(0, night.machines.size).sum(at => {
    if crews.leader_of(night, at) < end { rulebook.share_of(night, rival, at, home) } else { 0 }
  })
}

proof fn no_share_is_counted_twice(night: Night, rival: [Choice], home: Int, end: Size) {
  claim leaders_below(night, end).sum(leader => crews.crew_share(night, rival, leader, home))
    <= share_led_below(night, rival, home, end)

  if end > 0 {
    no_share_is_counted_twice(night, rival, home, end - 1)
    prove share_led_below(night, rival, home, end)
      == share_led_below(night, rival, home, end - 1)
        + crews.crew_share(night, rival, end - 1, home)
  }
}

proof fn some_machines_meet_the_limit(night: Night, rival: [Choice], home: Int, end: Int) {
  require rival.size == night.machines.size, rulebook.meets_limit(night, rival, home)
  claim share_led_below(night, rival, home, end) <= whole
}

proof fn a_valid_plan_can_be_reached(night: Night, rival: List<Choice>, stages: [Stage]) {
  spec leaders = stages.map(stage => stage.crew.leader())
  spec count = night.machines.size

  require rulebook.is_valid(night, rival), is_permutation(leaders, leaders_below(night, count))
  require every stage in stages {
    crews.is_complete(stage.crew.lineups, night, stage.crew.leader())
  }

  claim can_reach(stages, goal_of(night, rival)) and rulebook.production(night, rival) >= 0

  leaders_produce_it_all(night, rival, count)
  prove every machine in 0..count { rulebook.output_of(night, rival, machine) >= 0 }
  prove every home in 0..night.homes.size {
    leaders.sum(leader => crews.crew_share(night, rival, leader, home)) <= whole
  } by {
    no_share_is_counted_twice(night, rival, home, count)
    some_machines_meet_the_limit(night, rival, home, count)
  }

  complete_stages_keep_up(night, rival, stages, goal_of(night, rival))
}

spec fn goal_of(night: Night, rival: [Choice]) -> Goal {
  Goal {
    tonnes: rulebook.production(night, rival),
    room: range_list(0, night.homes.size).map(_ => whole),
  }
}

proof fn every_valid_plan_can_be_reached(night: Night, listed: [Crew], stages: [Stage]) {
  require have_crews(stages, listed)
  require listed.map(crew => crew.leader()) == leaders_below(night, night.machines.size)
  require every crew in listed { crews.is_complete(crew.lineups, night, crew.leader()) }
  claim every rival: List<Choice> {
    if rulebook.is_valid(night, rival) {
      can_reach(stages, goal_of(night, rival)) and rulebook.production(night, rival) >= 0
    }
  } by {
    a_valid_plan_can_be_reached(night, rival, stages)
  }

  prove every stage in stages {
    crews.is_complete(stage.crew.lineups, night, stage.crew.leader())
  }
}
