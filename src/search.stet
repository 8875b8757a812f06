// Looks for the arrangement with the least load, and then the fewest moves, by branch and bound.
part rounds, proofs/rounds

import random
import ./assignment { Assignment }
import ./costs { cost_of }
import ./descent { Descent }
import ./partial { Choice, Partial, Problem, least_score }
import ./rules
import ./score { is_as_good, score_of }
import ./site { Arrangement }
import ./study { Study, is_within_limit, worst_leverage }
import ./tolls { Rate }

pub data Findings {
  // The best arrangement that was seen to keep the placement rules. It may be over the load limit.
  best: Arrangement?,

  // True if no arrangement within the load limit is better than `best`.
  is_complete: Bool,
}

// How a search by cost goes on while the budget could run out. It's usually quicker to settle which
// antennas move before asking where to, unless the load alone rules out nearly everything.
pub type Branching = by_moves | by_mounts

// Like `search`, among the arrangements that cost no more than the budget. It improves on `start`,
// which has to be one of those.
pub fn lightest_within(
  problem: Problem,
  budget: Int,
  start: Arrangement?,
  work: Size,
  branching: Branching = :by_moves,
) -> Findings {
  spec study = problem.study
  proved require if start is some(known) { rules.keeps_rules(study.site, known) }
  claim if result.best is some(best) {
    rules.keeps_rules(study.site, best) and cost_of(study.site, best) <= budget
  }

  claim every rival: Arrangement {
    if (result.is_complete or study.site.is_today(rival) or start == rival)
        and rules.keeps_rules(study.site, rival)
        and is_within_limit(study, rival)
        and cost_of(study.site, rival) <= budget {
      result.best is some(best) and is_as_good(study, best, rival)
    }
  }

  var searcher = Searcher { problem, branching, work_left: work, budget }
  if start is some(known) { searcher.consider(known, problem.score(known)) }
  is_complete = searcher.lighten(Partial(problem), work)
  Findings { best: searcher.best, is_complete }
}

// Looks for the least cost among the arrangements whose load is `load_limit` or less, without
// regard to ties. It improves on `start`, which has to be one of those.
pub fn cheapest_within(
  problem: Problem,
  load_limit: Int,
  start: Arrangement?,
  work: Size,
  branching: Branching = :by_moves,
) -> Findings {
  spec study = problem.study
  proved require if start is some(known) { rules.keeps_rules(study.site, known) }
  claim if result.best is some(best) {
    rules.keeps_rules(study.site, best) and worst_leverage(study, best) <= load_limit
  }

  claim every rival: Arrangement {
    if (result.is_complete or study.site.is_today(rival) or start == rival)
        and rules.keeps_rules(study.site, rival)
        and worst_leverage(study, rival) <= load_limit {
      result.best is some(best) and cost_of(study.site, best) <= cost_of(study.site, rival)
    }
  }

  site = problem.study.site
  var searcher = Searcher {
    problem,
    aim: :cheaper,
    branching,
    work_left: work,
    cutoff: least_score(site, load_limit + 1),
  }

  if start is some(known) { searcher.consider(known, problem.score(known)) }
  is_complete = searcher.cheapen(Partial(problem), work)
  prove every rival: Arrangement {
    (score_of(study, rival) < searcher.cutoff) == (worst_leverage(study, rival) <= load_limit)
  }

  Findings { best: searcher.best, is_complete }
}

const tuning_rounds = 30
const drifting_rounds = 2
const drifting_parts = 16
const largest_group = 14
const groups_without_gain = 1000

// Each arrangement that's found lowers either the cutoff or the budget.
type Aim = lighter | cheaper

type Searcher {
  problem: read Problem,
  aim: Aim = :lighter,
  branching: Branching = :by_moves,
  work_left: Int,
  best: Arrangement? = none,
  cutoff: Int = Int.max_value(),  // Only a lower score than this is of interest.
  budget: Int? = none,            // Nor is a greater cost than this.
}
  claim if @best is some(best) { rules.keeps_rules(@problem.study.site, best) }
  // The cutoff only shuts out what's over the limit, or no better than the best so far.
  claim @aim is :cheaper
    or @cutoff >= @problem.overload
    or @best is some(best) and score_of(@problem.study, best) <= @cutoff
  // The best so far meets whichever of the two stays the same.
  claim if @best is some(best) {
    if @aim is :lighter { @can_afford(best) } else { score_of(@problem.study, best) < @cutoff }
  }

spec fn Searcher.can_afford(self, rival: [Size?]) -> Bool {
  @budget is not some(budget) or cost_of(@problem.study.site, rival) <= budget
}

spec fn Searcher.wants(self, rival: [Size?]) -> Bool {
  score_of(@problem.study, rival) < @cutoff and @can_afford(rival)
}

// No way to finish `start` is of interest.
spec fn Searcher.has_exhausted(self, start: Partial) -> Bool {
  every rival: Arrangement {
    if start.can_become(@problem.study.site, rival) { not @wants(rival) }
  }
}

// The budget only shuts out what's no cheaper than the best so far.
spec fn Searcher.is_undercutting(self) -> Bool {
  if @best is some(best) {
    @budget is some(budget) and budget == cost_of(@problem.study.site, best) - 1
  } else {
    @budget is none
  }
}

// All that has changed is that better arrangements were found.
spec fn Searcher.follows(self, was: Searcher) -> Bool {
  @problem == was.problem
    and @aim == was.aim
    and if @aim is :lighter {
      @budget == was.budget
        and (@best == was.best and @cutoff <= was.cutoff
          or @best is some(best) and @cutoff <= score_of(@problem.study, best) < was.cutoff)
    } else {
      @cutoff == was.cutoff
        and (@best == was.best and @budget == was.budget
          or @is_undercutting() and @best is some(best) and was.can_afford(best))
    }
}

fn Searcher.tune(edit self, edit partial: Partial) {
  proved require partial.is_sound(@problem.study)
  claim @follows(old self)
  claim partial.is_sound(@problem.study) and partial.has_same_choices(old partial)

  @work_left -= tuning_rounds * partial.work(@problem)
  partial.tune(@problem, tuning_rounds)
}

fn Searcher.lighten(edit self, empty: Partial, work: Size) -> Bool {
  spec study = (old @problem).study
  proved require @aim is :lighter and empty.is_sound(study) and empty.can_become_any(study.site)
  claim @follows(old self)
  claim every rival: Arrangement {
    if (result or study.site.is_today(rival) or score_of(study, rival) >= old @cutoff)
        and rules.keeps_rules(study.site, rival)
        and is_within_limit(study, rival)
        and @can_afford(rival) {
      @best is some(best) and is_as_good(study, best, rival)
    }
  } by {
    // A cutoff at the limit shuts out nothing that's within it.
    score.scores_show_an_overload(study, rival)
    if @best is some(best) { score.scores_give_the_order(study, best, rival) }
  }

  @explore_without_moves(empty, work / 20)

  // The limit is ignored at first, since an arrangement that's too heavy can still be improved.
  if @explore(empty, min(first_pass_share(@problem, empty, work), @work_left)) { return true }

  @improve(empty, @work_left * 2 / 3)
  @explore_within_limit(empty)
}

// On a very large site, placing each antenna once takes more than the first pass's usual share.
fn first_pass_share(problem: Problem, empty: Partial, work: Int) -> Int {
  one_descent = problem.study.site.antennas.size * empty.work(problem) / 2
  max(work / 4, one_descent)
}

fn Searcher.cheapen(edit self, empty: Partial, work: Size) -> Bool {
  spec study = (old @problem).study
  proved require @aim is :cheaper and empty.is_sound(study) and empty.can_become_any(study.site)
  claim @follows(old self)
  claim every rival: Arrangement {
    if (result or study.site.is_today(rival)) and rules.keeps_rules(study.site, rival) {
      not @wants(rival)
    }
  }

  @explore_without_moves(empty, work / 20)
  if @branching is :by_moves { @try_small_budgets(empty, @work_left * 3 / 4) }
  if @explore(empty, @work_left / 3) { return true }

  @improve(empty, @work_left * 2 / 3)
  @explore(empty, @work_left)
}

// A small budget leaves few ways to choose the moves, so a cheap arrangement is found sooner by
// doubling a budget than by lowering one.
fn Searcher.try_small_budgets(edit self, empty: Partial, allowance: Int) {
  proved require @aim is :cheaper and empty.is_sound(@problem.study)
  claim @follows(old self)

  stop_at = @work_left - allowance
  budget = @budget
  site = @problem.study.site
  nothing = List.filled(site.antennas.size, false)
  single_moves =
    List.filled_by(nothing.size, antenna => costs.of_also_moving(site, nothing, antenna))
  var trial = single_moves.filter(cost => cost > 0).min() else return
  while trial < (budget else costs.of_moving(site, List.filled(nothing.size, true))) {
    @budget = trial
    _ = @explore(empty, (@work_left - stop_at) / 2)
    if @budget != trial { return }
    @budget = budget
    trial *= 2
  }
}

// Keeps a finished arrangement, if it's of interest.
fn Searcher.consider(edit self, arrangement: Arrangement, score: Int) {
  proved require rules.keeps_rules(@problem.study.site, arrangement)
  proved require score == score_of(@problem.study, arrangement)
  claim @follows(old self) and not @wants(arrangement)

  if score >= @cutoff { return }
  if @budget is some(budget) and costs.of(@problem.study.site, arrangement) > budget { return }
  @best = arrangement
  match @aim {
    :lighter => @cutoff = score
    :cheaper => @budget = costs.of(@problem.study.site, arrangement) - 1
  }
}

// Tries every way to finish `start` that could be of interest. Returns false if that
// would take more than the allowed work.
fn Searcher.explore(edit self, take start: Partial, allowance: Int) -> Bool {
  proved require start.is_sound(@problem.study)
  claim @follows(old self)
  claim if result { @has_exhausted(start) }
  claim if (old start).is_placed() { result }

  @choose_moves(start, Rate(), @work_left - allowance, is_root: true)
}

// Places the other antennas around those that can stay where they are today. A search that's cut
// short may never come to these arrangements by itself.
fn Searcher.explore_without_moves(edit self, empty: Partial, allowance: Int) {
  proved require empty.is_sound(@problem.study) and empty.can_become_any(@problem.study.site)
  claim @follows(old self)
  claim every today: Arrangement {
    if @problem.study.site.is_today(today) and rules.keeps_rules(@problem.study.site, today) {
      not @wants(today)
    }
  }

  _ = @explore(unmoved(@problem, empty), allowance)
}

// Leaves each antenna where it is today, if the rules allow that.
fn unmoved(problem: Problem, empty: Partial) -> Partial {
  spec site = problem.study.site
  proved require empty.is_sound(problem.study) and empty.can_become_any(site)
  claim result.is_sound(problem.study)
  claim every today: Arrangement {
    if site.is_today(today) and rules.keeps_rules(site, today) {
      result.can_become(site, today) and result.is_placed()
    }
  }

  var rest = copy empty
  for antenna, place in problem.study.site.today() {
    invariant rest.is_sound(problem.study)
    invariant every today: Arrangement {
      if site.is_today(today) and rules.keeps_rules(site, today) {
        rest.can_become(site, today)
          and every earlier in 0..antenna { rest.arrangement[earlier] is not none }
      }
    }

    if place is some(mount) and rest.may_place(antenna, mount) {
      rest.place(problem, antenna, mount)
    }
  }

  rest
}

// Spends the remaining work on arrangements within the load limit, which can rule out a lot more.
fn Searcher.explore_within_limit(edit self, start: Partial) -> Bool {
  proved require @aim is :lighter and start.is_sound(@problem.study)
  claim @follows(old self)
  claim if result { @has_exhausted(start) }

  @cutoff = min(@cutoff, @problem.overload)
  @explore(start, @work_left)
}

// Settles which antennas move, and leaves it to `descend` to say where to. There are far fewer ways
// to choose two antennas than to choose two moves.
fn Searcher.choose_moves(
  edit self,
  take partial: Partial,
  take rate: Rate,
  stop_at: Int,
  is_root: Bool = false,
) -> Bool {
  proved require partial.is_sound(@problem.study)
  claim @follows(old self)
  claim if result { @has_exhausted(old partial) }
  claim if (old partial).is_placed() { result }

  budget = @budget else return @descend(partial, stop_at)
  if partial.final_score() is not none { return @descend(partial, stop_at) }
  if @is_over_budget(partial) { return true }
  if @work_left <= stop_at { return false }
  prove not partial.is_placed()

  relaxed = @narrow(edit partial, edit rate, budget, is_root) else return true
  is_by_mounts = @branching is :by_mounts
    or @aim is :lighter and partial.greatest_cost(@problem.study.site) <= budget
  choice = if is_by_mounts { none } else { partial.most_urgent_choice(@problem, relaxed) }
  Choice { antenna, home, is_moved } = choice else {
    @tune(edit partial)
    return @descend(partial, stop_at)
  }

  var staying = copy partial
  staying.place(@problem, antenna, home)
  partial.forbid(antenna, home)
  if is_moved {
    @choose_moves(partial, rate, stop_at) and @choose_moves(staying, rate, stop_at)
  } else {
    @choose_moves(staying, rate, stop_at) and @choose_moves(partial, rate, stop_at)
  }
}

// Rules out what it can by cost and by load, in rounds. The rate and the winds' weights are found
// at the root, and then only drift. Returns the last relaxed assignment, or none if nothing is
// left.
fn Searcher.narrow(
  edit self,
  edit partial: Partial,
  edit rate: Rate,
  budget: Int,
  is_root: Bool,
) -> Assignment? {
  proved require partial.is_sound(@problem.study) and @budget == budget
  claim identical(self, Searcher { ..old self, work_left: @work_left })
  claim partial.is_sound(@problem.study)
  claim every rival: Arrangement {
    if (old partial).can_become(@problem.study.site, rival) and @wants(rival) {
      result is not none and partial.can_become(@problem.study.site, rival)
    }
  }

  site = @problem.study.site
  var round = 1
  loop {
    invariant every rival: Arrangement {
      if (old partial).can_become(site, rival) and @wants(rival) { partial.can_become(site, rival) }
    }

    @work_left -= partial.narrowing_work(site)
    if not partial.keep_within(@problem, budget) { return none }
    prices = partial.prices(site, budget)
    relaxed = try partial.narrow(@problem, @cutoff, rate.tolls_for(prices))

    // When the aim is a lower cost, a move is only worth making to get under the cutoff.
    has_load_to_spare =
      @aim is :cheaper and partial.relaxed_totals(@problem, relaxed).all(total => total < @cutoff)
    rate.adjust(has_load_to_spare or partial.overspends(site, relaxed, prices))
    partial.shift_weight(@problem, relaxed, if is_root { round + 1 } else { drifting_parts })
    if round >= (if is_root { tuning_rounds } else { drifting_rounds }) { return relaxed }
    round += 1
  }
}

fn Searcher.is_over_budget(self, partial: Partial) -> Bool {
  proved require partial.is_sound(@problem.study)
  claim if result { @has_exhausted(partial) }

  @budget is some(budget) and partial.least_cost(@problem.study.site) > budget
}

fn Searcher.descend(edit self, take partial: Partial, stop_at: Int) -> Bool {
  proved require partial.is_sound(@problem.study)
  claim @follows(old self)
  claim if result { @has_exhausted(old partial) }
  claim if (old partial).is_placed() { result }

  var descent = Descent(partial)
  @resume(edit descent, stop_at)
}

// Goes on with a depth-first search. Returns true if it has nothing left to try.
fn Searcher.resume(edit self, edit descent: Descent, stop_at: Int) -> Bool {
  spec study = (old @problem).study
  proved require descent.is_sound(@problem.study)
  claim @follows(old self) and descent.is_sound(study)
  claim every rival: Arrangement {
    if (old descent).can_reach(study, rival) and @wants(rival) {
      not result and descent.can_reach(study, rival)
    }
  }

  claim if (old descent).is_placed() { result }

  loop {
    invariant if (old descent).is_placed() { descent.is_placed() }
    invariant every rival: Arrangement {
      if (old descent).can_reach(study, rival) and @wants(rival) { descent.can_reach(study, rival) }
    }

    partial = descent.next(@problem, @cutoff) else return true
    if partial.final_score() is some(score) {
      @consider(partial.arrangement, score)
      continue
    }

    prove not partial.is_placed()
    if @is_over_budget(partial) { continue }
    if @work_left <= stop_at {
      descent.put_back(@problem, partial)
      return false
    }

    @work_left -= partial.work(@problem)
    descent.branch_out(@problem, partial, @cutoff)
  }
}

// On a large site, a depth-first search never gets back to its early choices. This revisits them,
// by placing a small group of antennas afresh while the rest stay as in the best arrangement.
fn Searcher.improve(edit self, empty: Partial, allowance: Int) {
  proved require empty.is_sound(@problem.study) and empty.can_become_any(@problem.study.site)
  claim @follows(old self)

  var regrouping = Regrouping()
  @regroup(edit regrouping, empty, allowance)
}

// How far `improve` has got. `misses` counts the groups since the last one that gained anything.
type Regrouping { rng: random.Rng, misses: Int = 0, work_done: Int = 0 }

fn Regrouping.new() -> Regrouping { Regrouping { rng: random.new(1) } }

fn Searcher.regroup(edit self, edit regrouping: Regrouping, empty: Partial, allowance: Int) {
  proved require empty.is_sound(@problem.study) and empty.can_become_any(@problem.study.site)
  claim @follows(old self)

  start_at = @work_left
  while start_at - @work_left < allowance and regrouping.misses < groups_without_gain {
    best = @best else break
    group = choose_group(@problem.study, best, edit regrouping.rng)
    var rest = copy empty
    @work_left -= empty.work(@problem)
    for antenna, place in best {
      invariant rest.is_sound(@problem.study) and rest.can_become(@problem.study.site, best)
      invariant every later in antenna..best.size { rest.arrangement[later] is none }

      if place is some(mount) and not group.has(antenna) { rest.place(@problem, antenna, mount) }
    }

    @tune(edit rest)
    before = (@cutoff, @budget)
    _ = @explore(rest, 200 * rest.work(@problem))
    regrouping.misses = if (@cutoff, @budget) != before { 0 } else { regrouping.misses + 1 }
  }

  regrouping.work_done += start_at - @work_left
}

// Chooses antennas that are mostly near one another in height, as those get in each other's way.
fn choose_group(study: Study, arrangement: Arrangement, edit rng: random.Rng) -> List<Size> {
  heights = arrangement.filter_map(place => study.site.mounts[try place].height.units)
  centre = rng.choice(heights) else return []
  spread = 1 + rng.below(1 + (heights.max() else centre) - (heights.min() else centre))
  distances = heights.map(height => (height - centre).abs() + rng.below(spread))
  var group = List.filled_by(heights.size, antenna => Size(antenna))
  group.sort_by(antenna => distances[antenna])
  group.truncate(rng.between(2, largest_group))
  group
}
