// How much work a search may do. These are counts and not times, so that the same night always gets
// the same plan.

pub data Effort {
  // The most lineups that `crews` keeps for one of a digger's modes. It thins a longer list.
  lineups: Int = 1000,

  // About the most partial plans that the widest pass of `beam` keeps, over all of its stages.
  partial_plans: Int = 500_000,

  // The most random moves that `anneal` tries.
  moves: Int = 3_000_000,
}
