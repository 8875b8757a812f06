// What every search keeps, which is the best arrangement so far and the work that's left, and the
// depth-first search that they're all made of.
part of search

// Each arrangement that's found lowers either the cutoff or the budget.
type Aim = lighter | cheaper

type Searcher {
  problem: read Problem,
  aim: Aim = :lighter,
  branching: Branching = :by_moves,
  work_left: Int,
  best: Arrangement? = none,
  cutoff: Int = Int.max_value(),  // Only a lower score than this is of interest.
  budget: Int? = none,            // Nor is a greater cost than this.
}
  claim if @best is some(best) { rules.keeps_rules(@problem.study.site, best) }
  // The cutoff only shuts out what's over the limit, or no better than the best so far.
  claim @aim is :cheaper
    or @cutoff >= @problem.overload
    or @best is some(best) and score_of(@problem.study, best) <= @cutoff
  // The best so far meets whichever of the two stays the same.
  claim if @best is some(best) {
    if @aim is :lighter { @can_afford(best) } else { score_of(@problem.study, best) < @cutoff }
  }

// Keeps a finished arrangement, if it's of interest.
fn Searcher.consider(edit self, arrangement: Arrangement, score: Int) {
  proved require rules.keeps_rules(@problem.study.site, arrangement)
  proved require score == score_of(@problem.study, arrangement)
  claim @follows(old self) and not @wants(arrangement)

  if score >= @cutoff { return }
  if @budget is some(budget) and costs.of(@problem.study.site, arrangement) > budget { return }
  @best = arrangement
  match @aim {
    :lighter => @cutoff = score
    :cheaper => @budget = costs.of(@problem.study.site, arrangement) - 1
  }
}

const tuning_rounds = 30

fn Searcher.tune(edit self, edit partial: Partial) {
  proved require partial.is_sound(@problem.study)
  claim @follows(old self)
  claim partial.is_sound(@problem.study) and partial.has_same_choices(old partial)

  @work_left -= tuning_rounds * partial.work(@problem)
  partial.tune(@problem, tuning_rounds)
}

// Tries every way to finish `start` that could be of interest. Returns false if that
// would take more than the allowed work.
fn Searcher.explore(edit self, take start: Partial, allowance: Int) -> Bool {
  proved require start.is_sound(@problem.study)
  claim @follows(old self)
  claim if result { @has_exhausted(start) }
  claim if (old start).is_placed() { result }

  @choose_moves(start, Rate(), @work_left - allowance, is_root: true)
}

fn Searcher.descend(edit self, take partial: Partial, stop_at: Int) -> Bool {
  proved require partial.is_sound(@problem.study)
  claim @follows(old self)
  claim if result { @has_exhausted(old partial) }
  claim if (old partial).is_placed() { result }

  var descent = Descent(partial)
  @resume(edit descent, stop_at)
}

// Goes on with a depth-first search. Returns true if it has nothing left to try.
fn Searcher.resume(edit self, edit descent: Descent, stop_at: Int) -> Bool {
  spec study = (old @problem).study
  proved require descent.is_sound(@problem.study)
  claim @follows(old self) and descent.is_sound(study)
  claim every rival: Arrangement {
    if (old descent).can_reach(study, rival) and @wants(rival) {
      not result and descent.can_reach(study, rival)
    }
  }

  claim if (old descent).is_placed() { result }

  loop {
    invariant if (old descent).is_placed() { descent.is_placed() }
    invariant every rival: Arrangement {
      if (old descent).can_reach(study, rival) and @wants(rival) { descent.can_reach(study, rival) }
    }

    partial = descent.next(@problem, @cutoff) else return true
    if partial.final_score() is some(score) {
      @consider(partial.arrangement, score)
      continue
    }

    prove not partial.is_placed()
    if @is_over_budget(partial) { continue }
    if @work_left <= stop_at {
      descent.put_back(@problem, partial)
      return false
    }

    @work_left -= partial.work(@problem)
    descent.branch_out(@problem, partial, @cutoff)
  }
}

fn Searcher.is_over_budget(self, partial: Partial) -> Bool {
  proved require partial.is_sound(@problem.study)
  claim if result { @has_exhausted(partial) }

  @budget is some(budget) and partial.least_cost(@problem.study.site) > budget
}

// The rest is for the claims.

spec fn Searcher.can_afford(self, rival: [Size?]) -> Bool {
  @budget is not some(budget) or cost_of(@problem.study.site, rival) <= budget
}

spec fn Searcher.wants(self, rival: [Size?]) -> Bool {
  score_of(@problem.study, rival) < @cutoff and @can_afford(rival)
}

// No way to finish `start` is of interest.
spec fn Searcher.has_exhausted(self, start: Partial) -> Bool {
  every rival: Arrangement {
    if start.can_become(@problem.study.site, rival) { not @wants(rival) }
  }
}

// The budget only shuts out what's no cheaper than the best so far.
spec fn Searcher.is_undercutting(self) -> Bool {
  if @best is some(best) {
    @budget is some(budget) and budget == cost_of(@problem.study.site, best) - 1
  } else {
    @budget is none
  }
}

// All that has changed is that better arrangements were found.
spec fn Searcher.follows(self, was: Searcher) -> Bool {
  @problem == was.problem
    and @aim == was.aim
    and if @aim is :lighter {
      @budget == was.budget
        and (@best == was.best and @cutoff <= was.cutoff
          or @best is some(best) and @cutoff <= score_of(@problem.study, best) < was.cutoff)
    } else {
      @cutoff == was.cutoff
        and (@best == was.best and @budget == was.budget
          or @is_undercutting() and @best is some(best) and was.can_afford(best))
    }
}
