// The passes of a search for the least load, and each one's share of a round's work. `search` runs
// a round for each step of the effort, and `lightest_within` a single round under its budget.
part of search

// The four passes, in their order.
type Run {
  searcher: Searcher,
  empty: Partial,
  work_given: Int = 0,

  // Places the other antennas around those that can stay where they are today. A search that's cut
  // short may never come to these arrangements by itself.
  without_moves: Pass,

  // Ignores the load limit, since an arrangement that's too heavy can still be improved.
  without_limit: Pass,

  // Improves on the best that those two found.
  regrouping: Regrouping = Regrouping(),

  // Looks only within the load limit, which can rule out a lot more.
  within_limit: Pass,
}

fn Run.new(take searcher: Searcher, take empty: Partial) -> Run {
  proved require searcher.aim is :lighter
    and if searcher.best is some(best) { searcher.cutoff <= score_of(searcher.problem.study, best) }
  proved require empty.is_sound(searcher.problem.study)
    and empty.can_become_any(searcher.problem.study.site)
  claim result.is_sound() and result.searcher.follows(old searcher)

  // Today's arrangement takes no work, if it's whole.
  var without_moves = Pass(searcher, unmoved(searcher.problem, empty))
  searcher.continue_pass(edit without_moves, 0)
  without_limit = Pass(searcher, empty)
  within_limit = Pass(searcher, empty)
  Run { searcher, empty, without_moves, without_limit, within_limit }
}

// The winds' weights are tuned once, for all the passes. A search within a budget doesn't begin
// that way, since `Searcher.narrow` has to tune them together with its tolls.
fn Run.without_budget(problem: Problem) -> Run {
  claim result.is_sound() and result.searcher.problem == problem and result.searcher.budget is none

  var searcher = Searcher { problem, work_left: 0 }, empty = Partial(problem)
  searcher.tune(edit empty)
  Run(searcher, empty)
}

fn Run.findings(self) -> Findings {
  Findings {
    best: @searcher.best,
    is_complete: @without_limit.is_exhausted or @within_limit.is_exhausted,
  }
}

// Once room is ruled out, the search still goes on lowering the limit that would be needed.
fn Run.is_over(self) -> Bool {
  @without_limit.is_exhausted
    or @within_limit.is_exhausted and @searcher.cutoff < @searcher.problem.overload
}

// Runs a round, which brings each pass up to its share of all the work so far.
fn Run.advance(edit self, work: Size) {
  proved require @is_sound()
  claim @is_sound() and @searcher.follows(old @searcher)

  if @is_over() { return }
  @work_given += work
  @searcher.work_left += work
  @searcher.continue_pass(
    edit @without_moves,
    share_without_moves(@work_given) - @without_moves.work_done,
  )

  share = share_without_limit(@searcher.problem, @empty, @work_given)
  @searcher.continue_pass(
    edit @without_limit,
    min(share - @without_limit.work_done, @searcher.work_left),
  )
  if @without_limit.is_exhausted { return }

  rest = @searcher.work_left + @regrouping.work_done + @within_limit.work_done
  allowance = min(share_for_regrouping(rest) - @regrouping.work_done, @searcher.work_left)
  @searcher.regroup(edit @regrouping, @empty, allowance)
  @searcher.continue_within_limit(edit @within_limit)
}

// With most antennas left where they are, there's little to search.
fn share_without_moves(work: Int) -> Int { work / 20 }

// On a very large site, placing each antenna once takes more than the usual quarter.
fn share_without_limit(problem: Problem, empty: Partial, work: Int) -> Int {
  one_descent = problem.study.site.antennas.size * empty.work(problem) / 2
  max(work / 4, one_descent)
}

// `rest` is what the earlier passes have left. The last pass gets all that regrouping doesn't use.
fn share_for_regrouping(rest: Int) -> Int { rest * 2 / 3 }

// Leaves each antenna where it is today, if the rules allow that.
fn unmoved(problem: Problem, empty: Partial) -> Partial {
  spec site = problem.study.site
  proved require empty.is_sound(problem.study) and empty.can_become_any(site)
  claim result.is_sound(problem.study)
  claim every today: Arrangement {
    if site.is_today(today) and rules.keeps_rules(site, today) {
      result.can_become(site, today) and result.is_placed()
    }
  }

  var rest = copy empty
  for antenna, place in problem.study.site.today() {
    invariant rest.is_sound(problem.study)
    invariant every today: Arrangement {
      if site.is_today(today) and rules.keeps_rules(site, today) {
        rest.can_become(site, today)
          and every earlier in 0..antenna { rest.arrangement[earlier] is not none }
      }
    }

    if place is some(mount) and rest.may_place(antenna, mount) {
      rest.place(problem, antenna, mount)
    }
  }

  rest
}

// A pass that tries every way to finish one partial arrangement, as far as its share allows.
type Pass { remaining: Remaining, work_done: Int = 0, is_exhausted: Bool = false }

// With no budget, a pass is a depth-first search, which goes on in the next round from where it
// stopped. With one, it first settles which antennas move. That's a recursion, which keeps no
// record of where it stopped, so a search within a budget takes all its work in one round.
type Remaining = leads(Descent) | all_of(Partial)

fn Pass.new(searcher: Searcher, take start: Partial) -> Pass {
  spec study = searcher.problem.study
  proved require start.is_sound(searcher.problem.study)
  claim result.is_sound(study) and if start.is_placed() { result.is_placed() }
  claim every rival: Arrangement {
    if start.can_become(study.site, rival) { result.has_ahead(study, rival) }
  }

  Pass { remaining: if searcher.budget is none { :leads(Descent(start)) } else { :all_of(start) } }
}

fn Searcher.continue_pass(edit self, edit pass: Pass, allowance: Int) {
  spec study = (old @problem).study
  proved require pass.is_sound(@problem.study)
  claim @follows(old self) and pass.is_sound(study)
  claim every rival: Arrangement {
    if (old pass).has_ahead(study, rival) and @wants(rival) { pass.has_ahead(study, rival) }
  }

  claim if (old pass).is_placed() { pass.is_exhausted }

  before = @work_left
  is_exhausted = match edit pass.remaining {
    :leads(descent) => @resume(edit descent, @work_left - allowance)
    :all_of(start) => @explore(start, allowance)
  }

  pass.is_exhausted = is_exhausted
  pass.work_done += before - @work_left
}

// Lowers the cutoff for just this pass, since the others can improve on what's over the limit.
fn Searcher.continue_within_limit(edit self, edit pass: Pass) {
  spec study = (old @problem).study
  proved require @aim is :lighter and pass.is_sound(@problem.study)
  claim @follows(old self) and pass.is_sound(study)
  claim every rival: Arrangement {
    if (old pass).has_ahead(study, rival)
        and @wants(rival)
        and score_of(study, rival) < @problem.overload {
      pass.has_ahead(study, rival)
    }
  }

  cutoff = @cutoff
  @cutoff = min(cutoff, @problem.overload)
  @continue_pass(edit pass, @work_left)
  if @cutoff == @problem.overload { @cutoff = cutoff }
}

// The rest is for the claims.

spec fn Pass.is_sound(self, study: Study) -> Bool {
  match @remaining {
    :leads(descent) => descent.is_sound(study)
    :all_of(start) => start.is_sound(study)
  }
}

// All that's left is a finished arrangement, which takes no work.
spec fn Pass.is_placed(self) -> Bool {
  match @remaining {
    :leads(descent) => descent.is_placed()
    :all_of(start) => start.is_placed()
  }
}

spec fn Pass.has_ahead(self, study: Study, rival: [Size?]) -> Bool {
  not @is_exhausted and match @remaining {
    :leads(descent) => descent.can_reach(study, rival)
    :all_of(start) => start.can_become(study.site, rival)
  }
}

// Whatever is better than the best so far is still ahead of the passes that should come to it.
spec fn Run.is_sound(self) -> Bool {
  study = @searcher.problem.study
  @searcher.aim is :lighter
    and (if @searcher.best is some(best) { @searcher.cutoff <= score_of(study, best) })
    and @empty.is_sound(study)
    and @empty.can_become_any(study.site)
    and @without_moves.is_sound(study)
    and @without_limit.is_sound(study)
    and @within_limit.is_sound(study)
    and every rival: Arrangement {
      if rules.keeps_rules(study.site, rival) and @searcher.wants(rival) {
        not study.site.is_today(rival)
          and @without_limit.has_ahead(study, rival)
          and if score_of(study, rival) < @searcher.problem.overload {
            @within_limit.has_ahead(study, rival)
          }
      }
    }
}
