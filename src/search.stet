// Looks for the arrangement with the least load, and then the fewest moves, by branch and bound.
import ./partial { Partial, Problem }
import ./site { Arrangement }
import ./study { Study }

pub data Findings {
  // The best arrangement that was seen to keep the placement rules. It may be over the load limit.
  best: Arrangement?,

  // True if no arrangement within the load limit is better than `best`.
  is_complete: Bool,
}

// The search counts its work instead of timing it, so that a site always gets the same answer.
pub fn search(study: Study, work: Size) -> Findings {
  problem = Problem(study)
  var searcher = Searcher { problem, work_left: work }
  is_complete = searcher.explore(Partial(problem))
  Findings { best: searcher.best, is_complete }
}

const tuning_rounds = 30

type Searcher {
  problem: read Problem,
  work_left: Int,
  best: Arrangement? = none,
  cutoff: Int = Int.max_value(),  // Only a lower score than this is of interest.
}

// Tries every way to finish `start` that could score below the cutoff. Returns false if the work
// ran out first.
fn Searcher.explore(edit self, take start: Partial) -> Bool {
  @work_left -= tuning_rounds * start.work(@problem)
  start.tune(@problem, tuning_rounds)
  @descend(start)
}

fn Searcher.descend(edit self, take partial: Partial) -> Bool {
  if partial.final_score() is some(score) {
    if score < @cutoff {
      @best = partial.arrangement
      @cutoff = score
    }

    return true
  }

  if @work_left <= 0 { return false }
  @work_left -= partial.work(@problem)
  for branch in partial.branches(@problem, @cutoff) {
    if branch.bound >= @cutoff { break }
    var next = copy partial
    next.place(@problem, branch.antenna, branch.mount)
    if not @descend(next) { return false }
  }

  true
}
