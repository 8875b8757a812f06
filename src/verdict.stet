// Decides what to tell the owner. The search only proposes, and its answer is checked here.
import ./costs { cost_of }
import ./goal { Goal }
import ./partial { Problem }
import ./rules
import ./score { is_as_good }
import ./search { Effort, Findings }
import ./site { Arrangement, Budget, Site }
import ./study { Study, is_within_limit, worst_leverage }

pub data Offer {
  arrangement: Arrangement,
  is_best: Bool,  // This is false if the search stopped before it had ruled out a better one.
}

// `lightest` is the least load that was seen among arrangements that keep the placement rules.
// `needed` is the least cost that was seen among those that are also within the load limit.
pub type Verdict =
  | fits(Offer)
  | no_room(lightest: Int?)
  | undecided(lightest: Int?)
  | over_budget(needed: Int)
  | maybe_over_budget(needed: Int)  // The search stopped before it had ruled out a cheaper one.

// If the rival could be offered, the offer comes no later in the goal's order. If it's just over
// the budget or the limit, no more is said to be needed than the rival needs.
pub spec fn Verdict.is_as_good_as(self, study: Study, wanted: Goal, rival: [Size?]) -> Bool {
  if not rules.keeps_rules(study.site, rival) { return true }

  match self {
    :fits(offer) => {
      not wanted.admits(study, rival) or wanted.is_as_well_met(study, offer.arrangement, rival)
    }
    :no_room(lightest) | :undecided(lightest) => {
      not is_within_limit(study, rival)
        and lightest is some(load)
        and load <= worst_leverage(study, rival)
    }
    :over_budget(needed) | :maybe_over_budget(needed) => {
      not wanted.admits(study, rival)
        and (not is_within_limit(study, rival) or needed <= cost_of(study.site, rival))
    }
  }
}

// `known` is an arrangement to fall back on. It may break any rule.
pub fn decide(study: Study, effort: Effort, known: Arrangement? = none) -> Verdict {
  claim if result is :fits(offer) {
    rules.keeps_rules(study.site, offer.arrangement) and is_within_limit(study, offer.arrangement)
  }

  // Nobody is sent to hang an antenna on a mount that another has been given.
  claim if result is :fits(offer) {
    every a in 0..offer.arrangement.size {
      every b in 0..a { offer.arrangement[a] != offer.arrangement[b] }
    }
  }

  // A tenant is turned away only if no arrangement at all could be offered.
  claim if result is :no_room(_) {
    every arrangement: Arrangement {
      not (rules.keeps_rules(study.site, arrangement) and is_within_limit(study, arrangement))
    }
  }

  // It's undecided only if the search was cut short, and nothing was found that could be offered.
  claim every search.search(_, _) returned found {
    (result is :undecided(_))
      == (not found.is_complete
        and not (found.best is some(best) and is_within_limit(study, best))
        and not (known is some(rival) and Goal.lightest.admits(study, rival)))
  }

  // An offer is the better of what the search finds and what's known.
  claim if known is some(rival) { result.is_as_good_as(study, :lightest, rival) }
  claim search.findings_after(study, effort) is some(found)
    and (if found.best is some(best) { result.is_as_good_as(study, :lightest, best) })
    and if result is :fits(offer) {
      offer.arrangement == found.best or offer.arrangement == known
    }

  // If it's called the best, none is lighter, and none that's as light has fewer moves.
  claim if result is :fits(offer) and offer.is_best {
    every rival: Arrangement {
      if rules.keeps_rules(study.site, rival) { is_as_good(study, offer.arrangement, rival) }
    }
  }

  // However short the search, a mast that's fine as it stands has room, and isn't made worse.
  claim every today: Arrangement {
    if study.site.is_today(today)
        and rules.keeps_rules(study.site, today)
        and is_within_limit(study, today) {
      result is :fits(offer) and is_as_good(study, offer.arrangement, today)
    }
  }

  // The limit that's said to be needed is above the given one, and is just enough for some
  // arrangement.
  claim if result is :no_room(some(load)) | :undecided(some(load)) {
    load > study.site.load_limit and any arrangement: Arrangement {
      rules.keeps_rules(study.site, arrangement) and worst_leverage(study, arrangement) == load
    }
  }

  findings = Goal.lightest.with_known(study, search.search(study, effort), known)
  if findings.best is some(best) and study.allows(best) {
    return :fits(Offer { arrangement: best, is_best: findings.is_complete })
  }

  lightest = findings.best.map(best => study.worst_load(best))
  if lightest is some(load) and load <= study.site.load_limit {
    panic("the search proposed an arrangement that breaks a placement rule")
  }

  if findings.is_complete { :no_room(lightest) } else { :undecided(lightest) }
}

// A greater effort finds room whenever a lesser one does, and its offer is no heavier.
pub proof fn more_effort_loses_nothing(
  study: Study,
  known: Arrangement?,
  lesser: Effort,
  greater: Effort,
) {
  require greater.covers(lesser)
  claim if decide(study, lesser, known) returns :fits(first) {
    if decide(study, greater, known) returns verdict {
      verdict is :fits(second) and is_as_good(study, second.arrangement, first.arrangement)
    }
  }

  search.more_rounds_find_no_worse(study, lesser, greater)
}

// Whether there's room is asked first, without regard to cost. So a mast that has none gets the
// same verdict whatever the goal, and the searches by cost can start from an arrangement that fits.
pub fn decide_for(
  study: Study,
  wanted: Goal,
  effort: Effort,
  known: Arrangement? = none,
) -> Verdict {
  // An offer keeps the rules, the limit and the budget.
  claim if result is :fits(offer) { wanted.admits(study, offer.arrangement) }

  // If it's called the best, none that could be offered comes before it, even in a tie.
  claim if result is :fits(offer) and offer.is_best {
    every rival: Arrangement {
      if wanted.admits(study, rival) { wanted.is_as_well_met(study, offer.arrangement, rival) }
    }
  }

  // The owner is asked for more money only if nothing could be offered without it.
  claim if result is :over_budget(_) {
    every arrangement: Arrangement { not wanted.admits(study, arrangement) }
  }

  // The budget that's said to be needed is above the given one, and is what some room costs.
  claim if result is :over_budget(needed) | :maybe_over_budget(needed) {
    wanted is :within(budget) and needed > budget and any arrangement: Arrangement {
      Goal.lightest.admits(study, arrangement) and cost_of(study.site, arrangement) == needed
    }
  }

  // Cost never turns a tenant away, or leaves room in doubt: those verdicts are `decide`'s. So is
  // every verdict with no option, and on a mast that has no room.
  claim if wanted is :lightest
      or result is :no_room(_) | :undecided(_)
      or (every arrangement: Arrangement { not Goal.lightest.admits(study, arrangement) }) {
    decide(study, effort, known) returned result
  }

  // The budget is left in doubt only if the search within it was cut short.
  claim if result is :maybe_over_budget(_) {
    any goal.within returned found { not found.is_complete }
  }

  // No search's find is held back if it could be offered.
  claim every decide returned first {
    if first is :fits(offer) and wanted.admits(study, offer.arrangement) { result is :fits(_) }
  }

  claim every goal.cheapest returned found {
    if found.best is some(best) and wanted.admits(study, best) { result is :fits(_) }
  }

  claim every goal.within returned found {
    if found.best is some(best) and wanted.admits(study, best) { result is :fits(_) }
  }

  claim if known is some(rival) { result.is_as_good_as(study, wanted, rival) }

  // Nobody is charged to make worse a mast that's fine as it stands.
  claim every today: Arrangement {
    if study.site.is_today(today) and Goal.lightest.admits(study, today) {
      result is :fits(offer)
        and is_as_good(study, offer.arrangement, today)
        and if wanted is :cheapest { cost_of(study.site, offer.arrangement) == 0 }
    }
  } by {
    costs.no_moves_are_free(study.site, today)
  }

  by_load = decide(study, effort, known)
  if by_load is :no_room(_) { return by_load }

  work = effort.work()
  match wanted {
    :lightest => by_load
    :cheapest => {
      findings = goal.cheapest(Problem(study), study.site.load_limit, by_load.offered(), work)
      offer_in(study, wanted.with_known(study, findings, known)) else by_load
    }
    :within(budget) => decide_within(Problem(study), budget, by_load, work, known)
  }
}

fn Verdict.offered(self) -> Arrangement? {
  if self is :fits(offer) { offer.arrangement } else { none }
}

inline fn decide_within(
  problem: Problem,
  budget: Budget,
  by_load: Verdict,
  work: Size,
  known: Arrangement?,
) -> Verdict {
  study = problem.study
  var start = Findings { best: none, is_complete: false }, needed: Int? = none
  if by_load is :fits(offer) and costs.of(study.site, offer.arrangement) <= budget {
    start = Findings { best: offer.arrangement, is_complete: offer.is_best }
  } else {
    // This search doesn't depend on the budget, so asking again with the needed one gets an offer.
    var cheapest = search.cheapest_within(problem, study.site.load_limit, by_load.offered(), work)
    if not cheapest.is_complete { cheapest = Goal.cheapest.with_known(study, cheapest, known) }
    if cheapest.best is some(found) {
      cost = costs.of(study.site, found)
      if cost > budget and cheapest.is_complete { return :over_budget(cost) }
      if cost > budget { needed = cost } else { start.best = found }
    }
  }

  findings =
    Goal.within(budget).with_known(study, goal.within(problem, budget, start, work / 2), known)
  offer_in(study, findings) else {
    cost = needed else return by_load
    if findings.is_complete { :over_budget(cost) } else { :maybe_over_budget(cost) }
  }
}

fn offer_in(study: Study, findings: Findings) -> Verdict? {
  best = try findings.best
  if not study.allows(best) { return none }
  :fits(Offer { arrangement: best, is_best: findings.is_complete })
}

// An antenna goes to another mount. `from` is none if it's a new antenna.
pub data Move { antenna: Size, from: Size?, to: Size }

pub fn moves(site: Site, arrangement: Arrangement) -> List<Move> {
  require site.can_hold(arrangement)

  // Each move starts where its antenna is today, and ends at a different mount, which is its new
  // one.
  claim every move in result {
    move.antenna < site.antennas.size
      and move.from == site.antennas[move.antenna].mount_today()
      and arrangement[move.antenna] == some(move.to)
      and move.from != some(move.to)
  }

  // No move is left out.
  claim every antenna in 0..site.antennas.size {
    if arrangement[antenna] is some(to) and site.antennas[antenna].mount_today() != some(to) {
      any move in result { move.antenna == antenna }
    }
  }

  // The antennas that are paid for are just those that are listed as leaving a mount.
  claim every antenna in 0..site.antennas.size {
    costs.is_move(site, arrangement, antenna)
      == any move in result { move.antenna == antenna and move.from is not none }
  }

  // No antenna is listed twice.
  claim every later in 0..result.size {
    every earlier in 0..later { result[earlier].antenna < result[later].antenna }
  }

  // Nobody is sent to take down a fixed antenna.
  claim if rules.keeps_rules(site, arrangement) {
    every move in result { site.antennas[move.antenna].standing is not :fixed(_) }
  }

  var found = List<Move>()
  for antenna, place in arrangement {
    from = site.antennas[antenna].mount_today()
    if place is some(to) and from != place { found.push(Move { antenna, from, to }) }
  }

  found
}
