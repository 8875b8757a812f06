// Why more rounds never find a worse arrangement.
part of search

// A proof can call code that may not return only through a function whose result is optional.
fn problem_for(study: Study) -> Problem? { Problem(study) }

fn started(problem: Problem) -> Run? { Run.without_budget(problem) }

fn advanced(run: Run, work: Size) -> Run? {
  proved require run.is_sound()

  var next = copy run
  next.advance(work)
  next
}

spec fn after_rounds(study: Study, rounds: Int, work: Size) -> Run? {
  claim if result is some(run) { run.is_sound() and run.searcher.problem.study == study }

  if rounds <= 0 { return started(try problem_for(study)) }
  advanced(try after_rounds(study, rounds - 1, work), work)
}

// What `search` returns, if it does.
pub spec fn findings_after(study: Study, effort: Effort) -> Findings? {
  run = try after_rounds(study, effort.rounds, effort.work_per_round)
  run.findings()
}

pub spec fn Effort.covers(self, lesser: Effort) -> Bool {
  @rounds >= lesser.rounds and @work_per_round == lesser.work_per_round
}

pub proof fn more_rounds_find_no_worse(study: Study, lesser: Effort, greater: Effort) {
  require greater.covers(lesser)
  claim if findings_after(study, lesser)?.best is some(found)
      and findings_after(study, greater) is some(later) {
    later.best is some(best) and is_as_good(study, best, found)
  }

  later_rounds_follow(study, lesser.rounds, greater.rounds, lesser.work_per_round)
  if findings_after(study, lesser)?.best is some(found)
      and findings_after(study, greater)?.best is some(best) {
    score.scores_give_the_order(study, best, found)
  }
}

proof fn later_rounds_follow(study: Study, fewer: Size, more: Size, work: Size) {
  require fewer <= more
  decreases more
  claim if after_rounds(study, more, work) is some(later) {
    after_rounds(study, fewer, work) is some(earlier) and later.searcher.follows(earlier.searcher)
  }

  if fewer < more { later_rounds_follow(study, fewer, more - 1, work) }
}
