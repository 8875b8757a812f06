// What the owner asks for, and the searches that it takes when that depends on cost.
import ./costs
import ./partial { Problem }
import ./search { Findings }
import ./site { Arrangement, Budget }

pub type Goal = lightest | cheapest | within(Budget)

// Looks for the cheapest arrangement whose load is `load_limit` or less. Ties go to the lightest,
// and then the fewest moves. It improves on `start`, which has to be within that limit.
pub fn cheapest(problem: Problem, load_limit: Int, start: Arrangement?, work: Size) -> Findings {
  by_cost = search.cheapest_within(problem, load_limit, start, work)
  found = by_cost.best else return by_cost
  by_load = search.lightest_within(problem, costs.of(problem.study.site, found), found, work / 3)
  Findings { best: by_load.best, is_complete: by_cost.is_complete and by_load.is_complete }
}

// Looks for the lightest arrangement within the budget. Ties go to the cheapest, and then the
// fewest moves. It improves on `start`, whose best has to be within the budget, and which is
// complete if nothing there is lighter. As in `search.search`, the answer may be over the load
// limit.
pub fn within(problem: Problem, budget: Budget, take start: Findings, work: Size) -> Findings {
  by_load = if start.is_complete {
    start
  } else {
    search.lightest_within(problem, budget, start.best, work)
  }

  if by_load.is_complete and by_load.best is some(found) and problem.study.allows(found) {
    return cheapest(problem, problem.study.worst_load(found), found, work)
  }

  by_load
}
