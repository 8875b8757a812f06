// The passes of a search for the least load, and each one's share of a round's work.
part of search

// The passes of `lighten`, each of which goes on in the next round from where it stopped.
type Run {
  searcher: Searcher,
  empty: Partial,
  work_given: Int = 0,
  without_moves: Pass,
  without_limit: Pass,
  regrouping: Regrouping = Regrouping(),
  within_limit: Pass,
}

type Pass { descent: Descent, work_done: Int = 0, is_exhausted: Bool = false }

fn Run.new(problem: Problem) -> Run {
  claim result.is_sound() and result.searcher.problem == problem

  var searcher = Searcher { problem, work_left: 0 }, empty = Partial(problem)
  searcher.tune(edit empty)

  // Today's arrangement takes no work, if it's whole.
  var without_moves = Pass { descent: Descent(unmoved(problem, empty)) }
  searcher.continue_pass(edit without_moves, 0)
  Run {
    searcher,
    empty,
    without_moves,
    without_limit: Pass { descent: Descent(empty) },
    within_limit: Pass { descent: Descent(empty) },
  }
}

fn Run.findings(self) -> Findings {
  Findings {
    best: @searcher.best,
    is_complete: @without_limit.is_exhausted or @within_limit.is_exhausted,
  }
}

// Once room is ruled out, the search still goes on lowering the limit that would be needed.
fn Run.is_over(self) -> Bool {
  @without_limit.is_exhausted
    or @within_limit.is_exhausted and @searcher.cutoff < @searcher.problem.overload
}

// Brings each pass up to its share of all the work so far.
fn Run.advance(edit self, work: Size) {
  proved require @is_sound()
  claim @is_sound() and @searcher.follows(old @searcher)

  if @is_over() { return }
  @work_given += work
  @searcher.work_left += work
  @searcher.continue_pass(edit @without_moves, @work_given / 20 - @without_moves.work_done)

  share = first_pass_share(@searcher.problem, @empty, @work_given)
  @searcher.continue_pass(
    edit @without_limit,
    min(share - @without_limit.work_done, @searcher.work_left),
  )
  if @without_limit.is_exhausted { return }

  // Regrouping gets two thirds of what those two passes have left, and the last pass the remainder.
  rest = @searcher.work_left + @regrouping.work_done + @within_limit.work_done
  allowance = min(rest * 2 / 3 - @regrouping.work_done, @searcher.work_left)
  @searcher.regroup(edit @regrouping, @empty, allowance)
  @searcher.continue_within_limit(edit @within_limit)
}

// On a very large site, placing each antenna once takes more than the first pass's usual share.
fn first_pass_share(problem: Problem, empty: Partial, work: Int) -> Int {
  one_descent = problem.study.site.antennas.size * empty.work(problem) / 2
  max(work / 4, one_descent)
}

// Leaves each antenna where it is today, if the rules allow that.
fn unmoved(problem: Problem, empty: Partial) -> Partial {
  spec site = problem.study.site
  proved require empty.is_sound(problem.study) and empty.can_become_any(site)
  claim result.is_sound(problem.study)
  claim every today: Arrangement {
    if site.is_today(today) and rules.keeps_rules(site, today) {
      result.can_become(site, today) and result.is_placed()
    }
  }

  var rest = copy empty
  for antenna, place in problem.study.site.today() {
    invariant rest.is_sound(problem.study)
    invariant every today: Arrangement {
      if site.is_today(today) and rules.keeps_rules(site, today) {
        rest.can_become(site, today)
          and every earlier in 0..antenna { rest.arrangement[earlier] is not none }
      }
    }

    if place is some(mount) and rest.may_place(antenna, mount) {
      rest.place(problem, antenna, mount)
    }
  }

  rest
}

fn Searcher.continue_pass(edit self, edit pass: Pass, allowance: Int) {
  spec study = (old @problem).study
  proved require pass.descent.is_sound(@problem.study)
  claim @follows(old self) and pass.descent.is_sound(study)
  claim every rival: Arrangement {
    if (old pass).descent.can_reach(study, rival) and @wants(rival) { pass.has_ahead(study, rival) }
  }

  claim if (old pass).descent.is_placed() { pass.is_exhausted }

  before = @work_left
  pass.is_exhausted = @resume(edit pass.descent, @work_left - allowance)
  pass.work_done += before - @work_left
}

// Lowers the cutoff for just this pass, since the others can improve on what's over the limit.
fn Searcher.continue_within_limit(edit self, edit pass: Pass) {
  spec study = (old @problem).study
  proved require @aim is :lighter and pass.descent.is_sound(@problem.study)
  claim @follows(old self) and pass.descent.is_sound(study)
  claim every rival: Arrangement {
    if (old pass).descent.can_reach(study, rival)
        and @wants(rival)
        and score_of(study, rival) < @problem.overload {
      pass.has_ahead(study, rival)
    }
  }

  cutoff = @cutoff
  @cutoff = min(cutoff, @problem.overload)
  @continue_pass(edit pass, @work_left)
  if @cutoff == @problem.overload { @cutoff = cutoff }
}

// The rest is for the claims.

spec fn Pass.has_ahead(self, study: Study, rival: [Size?]) -> Bool {
  not @is_exhausted and @descent.can_reach(study, rival)
}

// Whatever is better than the best so far is still ahead of the passes that should come to it.
spec fn Run.is_sound(self) -> Bool {
  study = @searcher.problem.study
  @searcher.aim is :lighter
    and @searcher.budget is none
    and (if @searcher.best is some(best) { @searcher.cutoff <= score_of(study, best) })
    and @empty.is_sound(study)
    and @empty.can_become_any(study.site)
    and @without_moves.descent.is_sound(study)
    and @without_limit.descent.is_sound(study)
    and @within_limit.descent.is_sound(study)
    and every rival: Arrangement {
      if rules.keeps_rules(study.site, rival) and score_of(study, rival) < @searcher.cutoff {
        not study.site.is_today(rival)
          and @without_limit.has_ahead(study, rival)
          and if score_of(study, rival) < @searcher.problem.overload {
            @within_limit.has_ahead(study, rival)
          }
      }
    }
}
