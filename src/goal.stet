// What the owner asks for, and the searches that it takes when that depends on cost.
import ./costs { cost_of }
import ./partial { Problem }
import ./rules
import ./score { is_as_good, move_count }
import ./search { Branching, Findings }
import ./site { Arrangement, Budget }
import ./study { Study, is_within_limit, worst_leverage }

pub type Goal = lightest | cheapest | within(Budget)

// Looks for the cheapest arrangement whose load is `load_limit` or less. Ties go to the lightest,
// and then the fewest moves. It improves on `start`, which has to be within that limit.
pub fn cheapest(
  problem: Problem,
  load_limit: Int,
  start: Arrangement?,
  work: Size,
  branching: Branching = :by_moves,
) -> Findings {
  spec study = problem.study
  proved require load_limit <= study.site.load_limit
  proved require if start is some(known) { rules.keeps_rules(study.site, known) }
  claim if result.best is some(best) {
    rules.keeps_rules(study.site, best) and worst_leverage(study, best) <= load_limit
  }

  claim if start is some(known) and worst_leverage(study, known) <= load_limit {
    result.best is some(best) and cost_of(study.site, best) <= cost_of(study.site, known)
  }

  claim every rival: Arrangement {
    if (result.is_complete or study.site.is_today(rival))
        and rules.keeps_rules(study.site, rival)
        and worst_leverage(study, rival) <= load_limit {
      result.best is some(best) and Goal.cheapest.is_as_well_met(study, best, rival)
    }
  }

  by_cost = search.cheapest_within(problem, load_limit, start, work, branching)
  found = by_cost.best else return by_cost
  by_load =
    search.lightest_within(problem, costs.of(problem.study.site, found), found, work / 3, branching)
  Findings { best: by_load.best, is_complete: by_cost.is_complete and by_load.is_complete }
}

// Looks for the lightest arrangement within the budget. Ties go to the cheapest, and then the
// fewest moves. It improves on `start`, whose best has to be within the budget, and which is
// complete if nothing there is lighter. As in `search.search`, the answer may be over the load
// limit.
pub fn within(problem: Problem, budget: Budget, take start: Findings, work: Size) -> Findings {
  spec study = problem.study
  spec wanted = Goal.within(budget)
  proved require if start.best is some(known) { wanted.admits(study, known) }
  proved require every rival: Arrangement {
    if start.is_complete and wanted.admits(study, rival) {
      start.best is some(known) and is_as_good(study, known, rival)
    }
  }

  claim if result.best is some(best) {
    rules.keeps_rules(study.site, best) and cost_of(study.site, best) <= budget
  }

  claim if (old start).best is not none {
    result.best is some(best) and is_within_limit(study, best)
  }

  claim every rival: Arrangement {
    if result.is_complete and wanted.admits(study, rival) {
      result.best is some(best) and wanted.is_as_well_met(study, best, rival)
    }
  }

  claim every today: Arrangement {
    if study.site.is_today(today) and wanted.admits(study, today) {
      result.best is some(best) and is_as_good(study, best, today)
    }
  } by {
    costs.no_moves_are_free(study.site, today)
  }

  // If the search by load alone settled this mast, its way is the quickest through the ties too.
  branching: Branching = if start.is_complete { :by_mounts } else { :by_moves }
  by_load = if start.is_complete {
    start
  } else {
    search.lightest_within(problem, budget, start.best, work)
  }

  if by_load.is_complete and by_load.best is some(found) and problem.study.allows(found) {
    return cheapest(problem, problem.study.worst_load(found), found, work, branching)
  }

  by_load
}

// The rest is for the claims.

// The arrangement could be offered.
pub spec fn Goal.admits(self, study: Study, arrangement: [Size?]) -> Bool {
  rules.keeps_rules(study.site, arrangement)
    and is_within_limit(study, arrangement)
    and if self is :within(budget) { cost_of(study.site, arrangement) <= budget }
}

// The arrangement comes no later than the rival, in the goal's order.
pub spec fn Goal.is_as_well_met(self, study: Study, arrangement: [Size?], rival: [Size?]) -> Bool {
  load = worst_leverage(study, arrangement) - worst_leverage(study, rival)
  cost = cost_of(study.site, arrangement) - cost_of(study.site, rival)
  moves = move_count(study.site, arrangement) - move_count(study.site, rival)
  match self {
    :lightest => load < 0 or load == 0 and moves <= 0
    :cheapest => cost < 0 or cost == 0 and (load < 0 or load == 0 and moves <= 0)
    :within(_) => load < 0 or load == 0 and (cost < 0 or cost == 0 and moves <= 0)
  }
}
