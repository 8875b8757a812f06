// Decides what to tell the owner. The search only proposes, and its answer is checked here.
//
// It takes up to three steps, each of which starts from the verdict of the one before:
// 1. `decide` asks whether there's room, without regard to cost.
// 2. With a budget, `afford_room` asks whether any of that room is within it.
// 3. With a budget or `--cheapest`, that goal has its own search, and `revised` has the last word.
//
// The `fallback` is the old rule's arrangement, which may break any rule. A search that's cut short
// can miss it, so each step compares it with what was found. That comes after the step's search, so
// that it can't steer a search that would have done as well without it.
import ./costs { cost_of }
import ./goal { Goal }
import ./partial { Problem }
import ./rules
import ./score { is_as_good }
import ./search { Effort, Findings }
import ./site { Arrangement, Budget, Site }
import ./study { Study, is_within_limit, worst_leverage }

pub data Offer {
  arrangement: Arrangement,
  is_best: Bool,  // This is false if the search stopped before it had ruled out a better one.
}

// `lightest` is the least load that was seen among arrangements that keep the placement rules.
// `needed` is the least cost that was seen among those that are also within the load limit.
pub type Verdict =
  | fits(Offer)
  | no_room(lightest: Int?)
  | undecided(lightest: Int?)
  | over_budget(needed: Int)
  | maybe_over_budget(needed: Int)  // The search stopped before it had ruled out a cheaper one.

// If the rival could be offered, the offer comes no later in the goal's order. If it's just over
// the budget or the limit, no more is said to be needed than the rival needs.
pub spec fn Verdict.is_as_good_as(self, study: Study, wanted: Goal, rival: [Size?]) -> Bool {
  if not rules.keeps_rules(study.site, rival) { return true }

  match self {
    :fits(offer) => {
      not wanted.admits(study, rival) or wanted.is_as_well_met(study, offer.arrangement, rival)
    }
    :no_room(lightest) | :undecided(lightest) => {
      not is_within_limit(study, rival)
        and lightest is some(load)
        and load <= worst_leverage(study, rival)
    }
    :over_budget(needed) | :maybe_over_budget(needed) => {
      not wanted.admits(study, rival)
        and (not is_within_limit(study, rival) or needed <= cost_of(study.site, rival))
    }
  }
}

// Says whether there's room, and offers the lightest arrangement.
pub fn decide(study: Study, effort: Effort, fallback: Arrangement? = none) -> Verdict {
  claim if result is :fits(offer) {
    rules.keeps_rules(study.site, offer.arrangement) and is_within_limit(study, offer.arrangement)
  }

  // Nobody is sent to hang an antenna on a mount that another has been given.
  claim if result is :fits(offer) {
    every a in 0..offer.arrangement.size {
      every b in 0..a { offer.arrangement[a] != offer.arrangement[b] }
    }
  }

  // A tenant is turned away only if no arrangement at all could be offered.
  claim if result is :no_room(_) {
    every arrangement: Arrangement {
      not (rules.keeps_rules(study.site, arrangement) and is_within_limit(study, arrangement))
    }
  }

  // It's undecided only if the search was cut short, and nothing was found that could be offered.
  claim every search.search(_, _) returned found {
    (result is :undecided(_))
      == (not found.is_complete
        and not (found.best is some(best) and is_within_limit(study, best))
        and not (fallback is some(rival) and Goal.lightest.admits(study, rival)))
  }

  // An offer is the better of what the search finds and the fallback.
  claim if fallback is some(rival) { result.is_as_good_as(study, :lightest, rival) }
  claim search.findings_after(study, effort) is some(found)
    and (if found.best is some(best) { result.is_as_good_as(study, :lightest, best) })
    and if result is :fits(offer) {
      offer.arrangement == found.best or offer.arrangement == fallback
    }

  // If it's called the best, none is lighter, and none that's as light has fewer moves.
  claim if result is :fits(offer) and offer.is_best {
    every rival: Arrangement {
      if rules.keeps_rules(study.site, rival) { is_as_good(study, offer.arrangement, rival) }
    }
  }

  // However short the search, a mast that's fine as it stands has room, and isn't made worse.
  claim every today: Arrangement {
    if study.site.is_today(today)
        and rules.keeps_rules(study.site, today)
        and is_within_limit(study, today) {
      result is :fits(offer) and is_as_good(study, offer.arrangement, today)
    }
  }

  // The limit that's said to be needed is above the given one, and is just enough for some
  // arrangement.
  claim if result is :no_room(some(load)) | :undecided(some(load)) {
    load > study.site.load_limit and any arrangement: Arrangement {
      rules.keeps_rules(study.site, arrangement) and worst_leverage(study, arrangement) == load
    }
  }

  findings = Goal.lightest.or_fallback(study, search.search(study, effort), fallback)
  if offer_in(study, findings) is some(offer) { return :fits(offer) }

  lightest = findings.best.map(best => study.worst_load(best))
  if lightest is some(load) and load <= study.site.load_limit {
    panic("the search proposed an arrangement that breaks a placement rule")
  }

  if findings.is_complete { :no_room(lightest) } else { :undecided(lightest) }
}

// A greater effort finds room whenever a lesser one does, and its offer is no heavier.
pub proof fn more_effort_loses_nothing(
  study: Study,
  fallback: Arrangement?,
  lesser: Effort,
  greater: Effort,
) {
  require greater.covers(lesser)
  claim if decide(study, lesser, fallback) returns :fits(first) {
    if decide(study, greater, fallback) returns verdict {
      verdict is :fits(second) and is_as_good(study, second.arrangement, first.arrangement)
    }
  }

  search.more_rounds_find_no_worse(study, lesser, greater)
}

// Whether there's room is asked first, without regard to cost. So a mast that has none gets the
// same verdict whatever the goal, and the searches by cost can start from an arrangement that fits.
pub fn decide_for(
  study: Study,
  wanted: Goal,
  effort: Effort,
  fallback: Arrangement? = none,
) -> Verdict {
  // An offer keeps the rules, the limit and the budget.
  claim if result is :fits(offer) { wanted.admits(study, offer.arrangement) }

  // If it's called the best, none that could be offered comes before it, even in a tie.
  claim if result is :fits(offer) and offer.is_best {
    every rival: Arrangement {
      if wanted.admits(study, rival) { wanted.is_as_well_met(study, offer.arrangement, rival) }
    }
  }

  // The owner is asked for more money only if nothing could be offered without it.
  claim if result is :over_budget(_) {
    every arrangement: Arrangement { not wanted.admits(study, arrangement) }
  }

  // The budget that's said to be needed is above the given one, and is what some room costs.
  claim if result is :over_budget(needed) | :maybe_over_budget(needed) {
    wanted is :within(budget) and needed > budget and any arrangement: Arrangement {
      Goal.lightest.admits(study, arrangement) and cost_of(study.site, arrangement) == needed
    }
  }

  // Cost never turns a tenant away, or leaves room in doubt: those verdicts are `decide`'s. So is
  // every verdict with no option, and on a mast that has no room.
  claim if wanted is :lightest
      or result is :no_room(_) | :undecided(_)
      or (every arrangement: Arrangement { not Goal.lightest.admits(study, arrangement) }) {
    decide(study, effort, fallback) returned result
  }

  // The budget is left in doubt only if the search within it was cut short.
  claim if result is :maybe_over_budget(_) {
    any goal.within returned found { not found.is_complete }
  }

  // No search's find is held back if it could be offered.
  claim every decide returned first {
    if first is :fits(offer) and wanted.admits(study, offer.arrangement) { result is :fits(_) }
  }

  claim every goal.cheapest returned found {
    if found.best is some(best) and wanted.admits(study, best) { result is :fits(_) }
  }

  claim every goal.within returned found {
    if found.best is some(best) and wanted.admits(study, best) { result is :fits(_) }
  }

  claim if fallback is some(rival) { result.is_as_good_as(study, wanted, rival) }

  // Nobody is charged to make worse a mast that's fine as it stands.
  claim every today: Arrangement {
    if study.site.is_today(today) and Goal.lightest.admits(study, today) {
      result is :fits(offer)
        and is_as_good(study, offer.arrangement, today)
        and if wanted is :cheapest { cost_of(study.site, offer.arrangement) == 0 }
    }
  } by {
    costs.no_moves_are_free(study.site, today)
  }

  by_load = decide(study, effort, fallback)
  if by_load is :no_room(_) { return by_load }

  work = effort.work()
  match wanted {
    :lightest => by_load
    :cheapest => {
      findings = goal.cheapest(Problem(study), study.site.load_limit, by_load.as_start().best, work)
      by_load.revised(study, wanted, findings, fallback)
    }
    :within(budget) => {
      problem = Problem(study)
      so_far = afford_room(problem, budget, by_load, work, fallback)
      if so_far is :over_budget(_) { return so_far }

      // This gets half of the work, since it may spend as much again on ties.
      findings = goal.within(problem, budget, so_far.as_start(), work / 2)
      so_far.revised(study, wanted, findings, fallback)
    }
  }
}

// Turns the verdict by load into a first verdict on the budget. That offers any room that's found
// within the budget, or else says what the cheapest room that was found would cost.
inline fn afford_room(
  problem: Problem,
  budget: Budget,
  by_load: Verdict,
  work: Size,
  fallback: Arrangement?,
) -> Verdict {
  study = problem.study
  if by_load is :fits(offer) and costs.of(study.site, offer.arrangement) <= budget {
    return by_load
  }

  // This search doesn't depend on the budget, so asking again with the needed one gets an offer.
  var by_cost =
    search.cheapest_within(problem, study.site.load_limit, by_load.as_start().best, work)

  // If it's complete, the fallback can't be cheaper. It could still win a tie, which this search
  // ignores, but that would only give the next search another start, and so perhaps another offer.
  if not by_cost.is_complete {
    by_cost = Goal.cheapest.or_fallback(study, by_cost, fallback)
  }

  room = by_cost.best else return by_load
  cost = costs.of(study.site, room)
  if cost <= budget { return :fits(Offer { arrangement: room, is_best: false }) }
  if by_cost.is_complete { :over_budget(cost) } else { :maybe_over_budget(cost) }
}

// Offers the best that a search for the goal found. If there's nothing to offer, the earlier
// verdict stands, except that a complete search removes any doubt about the budget.
inline fn Verdict.revised(
  self,
  study: Study,
  wanted: Goal,
  take findings: Findings,
  fallback: Arrangement?,
) -> Verdict {
  final = wanted.or_fallback(study, findings, fallback)
  if offer_in(study, final) is some(offer) { return :fits(offer) }
  if self is :maybe_over_budget(needed) and final.is_complete { return :over_budget(needed) }
  self
}

// Checks the best arrangement against every rule, and returns it if it may be offered.
fn offer_in(study: Study, findings: Findings) -> Offer? {
  best = try findings.best
  if not study.allows(best) { return none }
  Offer { arrangement: best, is_best: findings.is_complete }
}

// Returns the verdict's offer, if it has one, as a start for the next search.
fn Verdict.as_start(self) -> Findings {
  :fits(offer) = self else return Findings { best: none, is_complete: false }
  Findings { best: offer.arrangement, is_complete: offer.is_best }
}

// An antenna goes to another mount. `from` is none if it's a new antenna.
pub data Move { antenna: Size, from: Size?, to: Size }

pub fn moves(site: Site, arrangement: Arrangement) -> List<Move> {
  require site.can_hold(arrangement)

  // Each move starts where its antenna is today, and ends at a different mount, which is its new
  // one.
  claim every move in result {
    move.antenna < site.antennas.size
      and move.from == site.antennas[move.antenna].mount_today()
      and arrangement[move.antenna] == some(move.to)
      and move.from != some(move.to)
  }

  // No move is left out.
  claim every antenna in 0..site.antennas.size {
    if arrangement[antenna] is some(to) and site.antennas[antenna].mount_today() != some(to) {
      any move in result { move.antenna == antenna }
    }
  }

  // The antennas that are paid for are just those that are listed as leaving a mount.
  claim every antenna in 0..site.antennas.size {
    costs.is_move(site, arrangement, antenna)
      == any move in result { move.antenna == antenna and move.from is not none }
  }

  // No antenna is listed twice.
  claim every later in 0..result.size {
    every earlier in 0..later { result[earlier].antenna < result[later].antenna }
  }

  // Nobody is sent to take down a fixed antenna.
  claim if rules.keeps_rules(site, arrangement) {
    every move in result { site.antennas[move.antenna].standing is not :fixed(_) }
  }

  var found = List<Move>()
  for antenna, place in arrangement {
    from = site.antennas[antenna].mount_today()
    if place is some(to) and from != place { found.push(Move { antenna, from, to }) }
  }

  found
}
