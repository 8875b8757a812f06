// What the owner asks for, and the searches that it takes when that depends on cost.
import ./costs { cost_of }
import ./partial { Problem }
import ./rules
import ./score { is_as_good, move_count }
import ./search { Branching, Findings }
import ./site { Arrangement, Budget, Site }
import ./study { Study, is_within_limit, worst_leverage }

pub type Goal = lightest | cheapest | within(Budget)

// Looks for the cheapest arrangement whose load is `load_limit` or less. Ties go to the lightest,
// and then the fewest moves. It improves on `start`, which has to be within that limit.
pub fn cheapest(
  problem: Problem,
  load_limit: Int,
  start: Arrangement?,
  work: Size,
  branching: Branching = :by_moves,
) -> Findings {
  spec study = problem.study
  proved require load_limit <= study.site.load_limit
  proved require if start is some(initial) { rules.keeps_rules(study.site, initial) }
  claim if result.best is some(best) {
    rules.keeps_rules(study.site, best) and worst_leverage(study, best) <= load_limit
  }

  claim if start is some(initial) and worst_leverage(study, initial) <= load_limit {
    result.best is some(best) and cost_of(study.site, best) <= cost_of(study.site, initial)
  }

  claim every rival: Arrangement {
    if (result.is_complete or study.site.is_today(rival))
        and rules.keeps_rules(study.site, rival)
        and worst_leverage(study, rival) <= load_limit {
      result.best is some(best) and Goal.cheapest.is_as_well_met(study, best, rival)
    }
  }

  by_cost = search.cheapest_within(problem, load_limit, start, work, branching)
  found = by_cost.best else return by_cost
  cost = costs.of(problem.study.site, found)
  by_load = search.lightest_within(problem, cost, found, share_for_ties(work), branching)
  Findings { best: by_load.best, is_complete: by_cost.is_complete and by_load.is_complete }
}

// Once the cost is settled, only the arrangements that tie on it are left to search.
fn share_for_ties(work: Size) -> Size { work / 3 }

// Looks for the lightest arrangement within the budget. Ties go to the cheapest, and then the
// fewest moves. It improves on `start`, whose best has to be within the budget, and which is
// complete if nothing there is lighter. As in `search.search`, the answer may be over the load
// limit.
pub fn within(problem: Problem, budget: Budget, take start: Findings, work: Size) -> Findings {
  spec study = problem.study
  spec wanted = Goal.within(budget)
  proved require if start.best is some(initial) { wanted.admits(study, initial) }
  proved require every rival: Arrangement {
    if start.is_complete and wanted.admits(study, rival) {
      start.best is some(initial) and is_as_good(study, initial, rival)
    }
  }

  claim if result.best is some(best) {
    rules.keeps_rules(study.site, best) and cost_of(study.site, best) <= budget
  }

  claim if (old start).best is not none {
    result.best is some(best) and is_within_limit(study, best)
  }

  claim every rival: Arrangement {
    if result.is_complete and wanted.admits(study, rival) {
      result.best is some(best) and wanted.is_as_well_met(study, best, rival)
    }
  }

  claim every today: Arrangement {
    if study.site.is_today(today) and wanted.admits(study, today) {
      result.best is some(best) and is_as_good(study, best, today)
    }
  } by {
    costs.no_moves_are_free(study.site, today)
  }

  // If the search by load alone settled this mast, its way is the quickest through the ties too.
  branching: Branching = if start.is_complete { :by_mounts } else { :by_moves }
  by_load = if start.is_complete {
    start
  } else {
    search.lightest_within(problem, budget, start.best, work)
  }

  if by_load.is_complete and by_load.best is some(found) and problem.study.allows(found) {
    return cheapest(problem, problem.study.worst_load(found), found, work, branching)
  }

  by_load
}

// Puts the fallback in place of a search's best, if it's a candidate and ranks before it.
pub fn Goal.or_fallback(
  self,
  study: Study,
  take findings: Findings,
  fallback: Arrangement?,
) -> Findings {
  proved require if findings.best is some(best) { @is_candidate(study, best) }
  claim result.is_complete == (old findings).is_complete
  claim result.best == (old findings).best or result.best == fallback
  claim if result.best is some(best) { @is_candidate(study, best) }
  claim if (old findings).best is some(found) {
    result.best is some(best) and @is_as_well_met(study, best, found)
  }

  claim if fallback is some(rival) and @is_candidate(study, rival) {
    result.best is some(best) and @is_as_well_met(study, best, rival)
  }

  // A budget puts cost before moves, but that never trades today's mast for one as heavy.
  claim every today: Arrangement {
    if self is :within(_)
        and study.site.is_today(today)
        and (old findings).best is some(found)
        and is_as_good(study, found, today) {
      result.best is some(best) and is_as_good(study, best, today)
    }
  } by {
    if (old findings).best is some(found) {
      as_few_moves_as_today_are_free(study.site, found, today)
    }
  }

  rival = fallback else return findings
  site = study.site
  if not site.can_hold(rival) { return findings }
  if findings.best is some(best) and @rank(study, best) <= @rank(study, rival) { return findings }

  is_in_bounds = match self {
    :lightest => true
    :cheapest => study.worst_load(rival) <= site.load_limit
    :within(budget) => costs.of(site, rival) <= budget
  }

  if is_in_bounds and rules.breaches(site, rival).is_empty() { findings.best = rival }
  findings
}

// An arrangement's place in the goal's order. The least is the best.
fn Goal.rank(self, study: Study, arrangement: Arrangement) -> (Int, Int, Int) {
  load = study.worst_load(arrangement)
  cost = costs.of(study.site, arrangement)
  moves = costs.count_moves(study.site, arrangement)
  match self {
    :lightest => (load, moves, 0)
    :cheapest => (cost, load, moves)
    :within(_) => (load, cost, moves)
  }
}

// The rest is for the claims.

// The arrangement could be a search's best. Only the search for the cheapest keeps to the limit.
pub spec fn Goal.is_candidate(self, study: Study, arrangement: [Size?]) -> Bool {
  rules.keeps_rules(study.site, arrangement) and match self {
    :lightest => true
    :cheapest => is_within_limit(study, arrangement)
    :within(budget) => cost_of(study.site, arrangement) <= budget
  }
}

// The arrangement could be offered.
pub spec fn Goal.admits(self, study: Study, arrangement: [Size?]) -> Bool {
  rules.keeps_rules(study.site, arrangement)
    and is_within_limit(study, arrangement)
    and if self is :within(budget) { cost_of(study.site, arrangement) <= budget }
}

// The arrangement comes no later than the rival, in the goal's order.
pub spec fn Goal.is_as_well_met(self, study: Study, arrangement: [Size?], rival: [Size?]) -> Bool {
  load = worst_leverage(study, arrangement) - worst_leverage(study, rival)
  cost = cost_of(study.site, arrangement) - cost_of(study.site, rival)
  moves = move_count(study.site, arrangement) - move_count(study.site, rival)
  match self {
    :lightest => load < 0 or load == 0 and moves <= 0
    :cheapest => cost < 0 or cost == 0 and (load < 0 or load == 0 and moves <= 0)
    :within(_) => load < 0 or load == 0 and (cost < 0 or cost == 0 and moves <= 0)
  }
}

proof fn as_few_moves_as_today_are_free(site: Site, arrangement: [Size?], today: [Size?]) {
  claim if site.is_today(today) and move_count(site, arrangement) <= move_count(site, today) {
    cost_of(site, arrangement) == 0
  }

  if site.is_today(today) and move_count(site, arrangement) <= move_count(site, today) {
    prove move_count(site, today) == 0
    prove every antenna in 0..site.antennas.size { not costs.is_move(site, arrangement, antenna) }
  }
}
