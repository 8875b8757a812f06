// Looks for the best arrangement, by branch and bound. This file has the search by load alone.
// - searcher.stet has what every search keeps, and the depth-first search.
// - rounds.stet shares out the work among the passes of a search for the least load.
// - regrouping.stet has the pass that improves on an arrangement, a few antennas at a time.
// - search_costs.stet has the searches by cost, for `--cheapest` and `--budget`.
part searcher, rounds, regrouping, search_costs, proofs/rounds

import random
import ./assignment { Assignment }
import ./costs { cost_of }
import ./descent { Descent }
import ./partial { Choice, Partial, Problem, least_score }
import ./rules
import ./score { is_as_good, score_of }
import ./site { Arrangement }
import ./study { Study, is_within_limit, worst_leverage }
import ./tolls { Rate }

pub data Findings {
  // The best arrangement that was seen to keep the placement rules. It may be over the load limit.
  best: Arrangement?,

  // True if no arrangement within the load limit is better than `best`.
  is_complete: Bool,
}

// The search counts its work instead of timing it, so that a site always gets the same answer.
pub data Effort { rounds: Size, work_per_round: Size }

pub fn Effort.work(self) -> Size { @rounds * @work_per_round }

// Looks for the arrangement with the least load, and then the fewest moves. A round doesn't know
// how many more there will be, so a greater effort does all that a lesser one does, and goes on.
pub fn search(study: Study, effort: Effort) -> Findings {
  claim if result.best is some(best) { rules.keeps_rules(study.site, best) }
  claim every rival: Arrangement {
    if (result.is_complete or study.site.is_today(rival))
        and rules.keeps_rules(study.site, rival)
        and is_within_limit(study, rival) {
      result.best is some(best) and is_as_good(study, best, rival)
    }
  } by {
    score.scores_show_an_overload(study, rival)
    if result.best is some(best) { score.scores_give_the_order(study, best, rival) }
  }

  claim findings_after(study, effort) == result

  problem = Problem(study)
  var run = Run.without_budget(problem)
  for done in 0..effort.rounds {
    invariant run.is_sound() and run.searcher.problem == problem and run.searcher.budget is none
    invariant identical(after_rounds(study, done, effort.work_per_round), some(run))

    run.advance(effort.work_per_round)
  }

  run.findings()
}
