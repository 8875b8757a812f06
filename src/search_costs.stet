// The searches by cost: for the least load within a budget, and for the least cost within a limit.
part of search

// How a search by cost goes on while the budget could run out. It's usually quicker to settle which
// antennas move before asking where to, unless the load alone rules out nearly everything.
pub type Branching = by_moves | by_mounts

// Like one round of `search`, among the arrangements that cost no more than the budget. It improves
// on `start`, which has to be one of those.
pub fn lightest_within(
  problem: Problem,
  budget: Int,
  start: Arrangement?,
  work: Size,
  branching: Branching = :by_moves,
) -> Findings {
  spec study = problem.study
  proved require if start is some(initial) { rules.keeps_rules(study.site, initial) }
  claim if result.best is some(best) {
    rules.keeps_rules(study.site, best) and cost_of(study.site, best) <= budget
  }

  claim every rival: Arrangement {
    if (result.is_complete or study.site.is_today(rival) or start == rival)
        and rules.keeps_rules(study.site, rival)
        and is_within_limit(study, rival)
        and cost_of(study.site, rival) <= budget {
      result.best is some(best) and is_as_good(study, best, rival)
    }
  } by {
    // A cutoff at the limit shuts out nothing that's within it.
    score.scores_show_an_overload(study, rival)
    if result.best is some(best) { score.scores_give_the_order(study, best, rival) }
  }

  var searcher = Searcher { problem, branching, work_left: 0, budget }
  if start is some(initial) { searcher.consider(initial, problem.score(initial)) }
  var run = Run(searcher, Partial(problem))
  run.advance(work)
  run.findings()
}

// Looks for the least cost among the arrangements whose load is `load_limit` or less, without
// regard to ties. It improves on `start`, which has to be one of those.
pub fn cheapest_within(
  problem: Problem,
  load_limit: Int,
  start: Arrangement?,
  work: Size,
  branching: Branching = :by_moves,
) -> Findings {
  spec study = problem.study
  proved require if start is some(initial) { rules.keeps_rules(study.site, initial) }
  claim if result.best is some(best) {
    rules.keeps_rules(study.site, best) and worst_leverage(study, best) <= load_limit
  }

  claim every rival: Arrangement {
    if (result.is_complete or study.site.is_today(rival) or start == rival)
        and rules.keeps_rules(study.site, rival)
        and worst_leverage(study, rival) <= load_limit {
      result.best is some(best) and cost_of(study.site, best) <= cost_of(study.site, rival)
    }
  }

  site = problem.study.site
  var searcher = Searcher {
    problem,
    aim: :cheaper,
    branching,
    work_left: work,
    cutoff: least_score(site, load_limit + 1),
  }

  if start is some(initial) { searcher.consider(initial, problem.score(initial)) }
  is_complete = searcher.cheapen(Partial(problem), work)
  prove every rival: Arrangement {
    (score_of(study, rival) < searcher.cutoff) == (worst_leverage(study, rival) <= load_limit)
  }

  Findings { best: searcher.best, is_complete }
}

// Returns true if nothing cheaper is left. This can't be a `Run`, though two of its passes have the
// same shares. Its cutoff is the load limit from the start, so no pass ignores the limit, and its
// budget falls with each find, so each pass starts over with what that rules out.
fn Searcher.cheapen(edit self, empty: Partial, work: Size) -> Bool {
  spec study = (old @problem).study
  proved require @aim is :cheaper and empty.is_sound(study) and empty.can_become_any(study.site)
  claim @follows(old self)
  claim every rival: Arrangement {
    if (result or study.site.is_today(rival)) and rules.keeps_rules(study.site, rival) {
      not @wants(rival)
    }
  }

  _ = @explore(unmoved(@problem, empty), share_without_moves(work))
  if @branching is :by_moves {
    @try_small_budgets(empty, share_for_small_budgets(@work_left))
  }

  if @explore(empty, share_before_regrouping(@work_left)) { return true }

  var regrouping = Regrouping()
  @regroup(edit regrouping, empty, share_for_regrouping(@work_left))
  @explore(empty, @work_left)
}

// Each of these is a share of what the earlier passes have left.
fn share_for_small_budgets(rest: Int) -> Int { rest * 3 / 4 }
fn share_before_regrouping(rest: Int) -> Int { rest / 3 }

// A small budget leaves few ways to choose the moves, so a cheap arrangement is found sooner by
// doubling a budget than by lowering one.
fn Searcher.try_small_budgets(edit self, empty: Partial, allowance: Int) {
  proved require @aim is :cheaper and empty.is_sound(@problem.study)
  claim @follows(old self)

  stop_at = @work_left - allowance
  budget = @budget
  site = @problem.study.site
  nothing = List.filled(site.antennas.size, false)
  single_moves =
    List.filled_by(nothing.size, antenna => costs.of_also_moving(site, nothing, antenna))
  var trial = single_moves.filter(cost => cost > 0).min() else return
  while trial < (budget else costs.of_moving(site, List.filled(nothing.size, true))) {
    @budget = trial
    _ = @explore(empty, (@work_left - stop_at) / 2)
    if @budget != trial { return }
    @budget = budget
    trial *= 2
  }
}

// Settles which antennas move, and leaves it to `descend` to say where to. There are far fewer ways
// to choose two antennas than to choose two moves.
fn Searcher.choose_moves(
  edit self,
  take partial: Partial,
  take rate: Rate,
  stop_at: Int,
  is_root: Bool = false,
) -> Bool {
  proved require partial.is_sound(@problem.study)
  claim @follows(old self)
  claim if result { @has_exhausted(old partial) }
  claim if (old partial).is_placed() { result }

  budget = @budget else return @descend(partial, stop_at)
  if partial.final_score() is not none { return @descend(partial, stop_at) }
  if @is_over_budget(partial) { return true }
  if @work_left <= stop_at { return false }
  prove not partial.is_placed()

  relaxed = @narrow(edit partial, edit rate, budget, is_root) else return true
  is_by_mounts = @branching is :by_mounts
    or @aim is :lighter and partial.greatest_cost(@problem.study.site) <= budget
  choice = if is_by_mounts { none } else { partial.most_urgent_choice(@problem, relaxed) }
  Choice { antenna, home, is_moved } = choice else {
    @tune(edit partial)
    return @descend(partial, stop_at)
  }

  var staying = copy partial
  staying.place(@problem, antenna, home)
  partial.forbid(antenna, home)
  if is_moved {
    @choose_moves(partial, rate, stop_at) and @choose_moves(staying, rate, stop_at)
  } else {
    @choose_moves(staying, rate, stop_at) and @choose_moves(partial, rate, stop_at)
  }
}

const drifting_rounds = 2
const drifting_parts = 16

// Rules out what it can by cost and by load, in rounds. The rate and the winds' weights are found
// at the root, and then only drift. Returns the last relaxed assignment, or none if nothing is
// left.
fn Searcher.narrow(
  edit self,
  edit partial: Partial,
  edit rate: Rate,
  budget: Int,
  is_root: Bool,
) -> Assignment? {
  proved require partial.is_sound(@problem.study) and @budget == budget
  claim identical(self, Searcher { ..old self, work_left: @work_left })
  claim partial.is_sound(@problem.study)
  claim every rival: Arrangement {
    if (old partial).can_become(@problem.study.site, rival) and @wants(rival) {
      result is not none and partial.can_become(@problem.study.site, rival)
    }
  }

  site = @problem.study.site
  var round = 1
  loop {
    invariant every rival: Arrangement {
      if (old partial).can_become(site, rival) and @wants(rival) { partial.can_become(site, rival) }
    }

    @work_left -= partial.narrowing_work(site)
    if not partial.keep_within(@problem, budget) { return none }
    cost_shares = partial.cost_shares(site, budget)
    relaxed = try partial.narrow(@problem, @cutoff, rate.tolls_for(cost_shares))

    // When the aim is a lower cost, a move is only worth making to get under the cutoff.
    has_load_to_spare =
      @aim is :cheaper and partial.relaxed_totals(@problem, relaxed).all(total => total < @cutoff)
    rate.adjust(has_load_to_spare or partial.overspends(site, relaxed, cost_shares))
    partial.shift_weight(@problem, relaxed, if is_root { round + 1 } else { drifting_parts })
    if round >= (if is_root { tuning_rounds } else { drifting_rounds }) { return relaxed }
    round += 1
  }
}
