import ./efforts { ample_effort, ample_work }
import ./generated
import ./model

test "the search finds the least load, and then the fewest moves" (seed: u64) {
  study = generated.small_study(seed)
  valid = model.every_arrangement(study.site)
  findings = search(study, ample_effort)
  expect findings.is_complete
  expect findings.best.map(best => model.load_and_moves(study, best))
    == valid.map(arrangement => model.load_and_moves(study, arrangement)).min()
  if findings.best is some(best) { expect valid.has(best) }
}

// With no budget, a pass is the depth-first search that `search` uses. With one, it settles which
// antennas move first, as in the searches by cost. Every arrangement is within this one.
fn no_budget_or_ample() -> Int? { each(none, some(1_000_000_000_000)) }

test "placing groups afresh takes the worst arrangement of a small site to the best" (seed: u64) {
  study = generated.small_study(seed)
  valid = model.every_arrangement(study.site)
  worst = valid.max_by(arrangement => model.load_and_moves(study, arrangement)) else return
  problem = Problem(study)
  var searcher = Searcher {
    problem,
    work_left: ample_work,
    best: worst,
    budget: no_budget_or_ample(),
  }

  var regrouping = Regrouping()
  searcher.regroup(edit regrouping, Partial(problem), 1_000_000)

  improved = searcher.best else panic("it began with one")
  expect valid.has(improved)
  expect model.load_and_moves(study, improved)
    == valid.map(arrangement => model.load_and_moves(study, arrangement)).min()
}

// A small site is settled before the last pass, so this runs that pass by itself.
test "the last pass finds an arrangement that's exactly at the limit, and none above" (seed: u64) {
  drawn = generated.small_study(seed)
  valid = model.every_arrangement(drawn.site)
  least = valid.map(arrangement => model.load_and_moves(drawn, arrangement)).min() else return
  budget = no_budget_or_ample()
  for load_limit in max(least.0 - 1, 0)..=least.0 {
    study = generated.with_limit(drawn, load_limit)
    problem = Problem(study)
    var searcher = Searcher { problem, work_left: ample_work, budget }
    var pass = Pass(searcher, Partial(problem))
    searcher.continue_within_limit(edit pass)
    expect pass.is_exhausted
    expect searcher.best.map(best => model.load_and_moves(study, best))
      == if load_limit == least.0 { least } else { none }
  }
}

test "within a budget, the search finds the least load, and then the fewest moves" (seed: u64) {
  study = generated.with_costs(generated.small_study(seed), seed)
  valid = model.every_arrangement(study.site)
  for budget in generated.telling_budgets(study, seed) {
    affordable = valid.filter(arrangement => model.cost(study.site, arrangement) <= budget)
    worst = affordable.max_by(arrangement => model.load_and_moves(study, arrangement))
    for start in [none, worst] {
      findings = lightest_within(Problem(study), budget, start, ample_work)
      expect findings.is_complete
      expect findings.best.map(best => model.load_and_moves(study, best))
        == affordable.map(arrangement => model.load_and_moves(study, arrangement)).min()
      if findings.best is some(best) { expect affordable.has(best) }
    }
  }
}

test "the search finds the least cost, whatever it starts from" (seed: u64) {
  study = generated.with_costs(generated.small_study(seed), seed)
  valid = model.every_arrangement(study.site)
  for load_limit in generated.telling_limits(study, seed) {
    allowed = valid.filter(it => model.load_and_moves(study, it).0 <= load_limit)
    dearest = allowed.max_by(arrangement => model.cost(study.site, arrangement))
    for start in [none, dearest] {
      findings = cheapest_within(Problem(study), load_limit, start, ample_work)
      expect findings.is_complete
      expect findings.best.map(best => model.cost(study.site, best))
        == allowed.map(arrangement => model.cost(study.site, arrangement)).min()
      if findings.best is some(best) { expect allowed.has(best) }
    }
  }
}

// These masts are too large for the model, so the two searches check each other.
test "a medium mast's least cost is settled, and buys just the load that it was asked for" (
  seed: u64,
) {
  study = generated.with_costs(generated.medium_study(seed), seed)
  problem = Problem(study)
  lightest = search(generated.with_limit(study, 1_000_000), ample_effort).best else return
  load_limit = study.worst_load(lightest) * 5 / 4
  findings = cheapest_within(problem, load_limit, none, ample_work)
  cheapest = findings.best else panic("the lightest is within the limit")
  expect findings.is_complete and study.worst_load(cheapest) <= load_limit

  cost = model.cost(study.site, cheapest)
  for budget in max(cost - 1, 0)..=cost {
    best = lightest_within(
      Problem(generated.with_limit(study, load_limit)),
      budget,
      none,
      ample_work,
    ).best
    expect (best is some(found) and study.worst_load(found) <= load_limit) == (budget == cost)
  }
}

test "one move is put to the best use, however many antennas have the greatest leverage" {
  antenna_count = each(2, 30, 1000)
  study = generated.heaviest_study(antenna_count)
  findings = lightest_within(Problem(study), 1, none, ample_work)
  var expected = study.site.today()
  expected[0] = antenna_count
  expect findings.is_complete and findings.best == expected
}
