import random
import ./efforts { ample_effort, one_round }
import ./generated
import ./model
import ./site { Separation }

fn allowed_scores(study: Study) -> List<(Int, Int)> {
  model.every_arrangement(study.site)
    .map(arrangement => model.load_and_moves(study, arrangement))
    .filter(((load, _)) => load <= study.site.load_limit)
}

fn expect_truthful(study: Study, verdict: Verdict) {
  best = allowed_scores(study).min()
  match verdict {
    :fits(offer) => {
      score = model.load_and_moves(study, offer.arrangement)
      expect model.every_arrangement(study.site).has(offer.arrangement)
      expect score.0 <= study.site.load_limit
      if offer.is_best { expect score == best }
    }
    :no_room(_) => expect best is none
    :undecided(_) => {}
    :over_budget(_) | :maybe_over_budget(_) => panic("there's no budget")
  }

  if verdict is :no_room(some(needed)) | :undecided(some(needed)) {
    expect needed > study.site.load_limit
    expect model.every_arrangement(study.site)
      .any(arrangement => model.load_and_moves(study, arrangement).0 == needed)
  }
}

test "with enough work, the verdict is the model's" (first_seed: u32) {
  for seed in 0..10 {
    study = generated.small_study(u64(first_seed) * 10 + u64(seed))
    verdict = decide(study, ample_effort)
    expect verdict is :fits(Offer { is_best: true, .. }) | :no_room(_)
    expect_truthful(study, verdict)
  }
}

test "a search that's cut short never says more than it knows" (seed: u64) {
  study = generated.small_study(seed)
  for work in 0..120_000 by 2000 { expect_truthful(study, decide(study, one_round(work))) }
}

test "a short search does as well as installing a new antenna and moving nothing" (seed: u64) {
  drawn = generated.small_study(seed)
  var rng = random.new(seed)
  valid = model.every_arrangement(drawn.site)
  built = rng.choice(valid) else return
  (load, _) = model.load_and_moves(drawn, built)

  // Each antenna in turn is the new one, and then none is.
  for new in 0..=built.size {
    today =
      List.filled_by(built.size, antenna => if antenna == new { none } else { built[antenna] })
    study = generated.with_today(generated.with_limit(drawn, load), today)
    expect decide(study, one_round(1000)) is :fits(offer)
      and model.load_and_moves(study, offer.arrangement) <= (load, 0)
  }
}

test "a short search sees that two antennas can't get far enough apart" (seed: u64) {
  drawn = generated.medium_study(seed)
  var rng = random.new(seed), site = copy drawn.site
  [first, second] = rng.sample(List.filled_by(site.antennas.size, antenna => antenna), 2)
    else panic("there are at least two antennas")
  heights = site.mounts.map(mount => mount.height).sorted()
  lowest = heights[rng.below(heights.size)]
  site.antennas[first].lowest_height = lowest
  site.antennas[second].lowest_height = lowest
  distance = heights[heights.size - 1] - lowest + 0.001
  site.separations.push(Separation { first, second, distance })

  study = Study.of(site, drawn.leverages) else panic("no antenna, mount or wind was added")
  expect decide(study, one_round(150_000)) == :no_room(none)
}

test "a short search fills the faces, and sees that one more antenna won't fit" (seed: u64) {
  expect decide(generated.full_study(seed, extra_antennas: 0), one_round(10_000_000)) is :fits(_)
  expect decide(generated.full_study(seed, extra_antennas: 1), one_round(10_000_000))
    == :no_room(none)
}

// The claims mostly allow `undecided`, so this shows that a mast of this size gets an answer.
test "a medium mast is settled, and the limit that it's said to need is just enough" (seed: u64) {
  study = generated.medium_study(seed)
  needed = match decide(generated.with_limit(study, 0), ample_effort) {
    :no_room(lightest) => lightest else return
    :fits(_) => 0
    :undecided(_) => panic("the work was ample")
    :over_budget(_) | :maybe_over_budget(_) => panic("there's no budget")
  }

  expect decide(generated.with_limit(study, needed), ample_effort) is :fits(offer)
    and offer.is_best
    and model.load_and_moves(study, offer.arrangement).0 == needed
  if needed == 0 { return }

  // With little work, the first pass is cut short and the later ones have to agree with it.
  for work in [300_000, 600_000, 1_200_000] {
    expect decide(generated.with_limit(study, needed), one_round(work)) is not :no_room(_)
    expect decide(generated.with_limit(study, needed - 1), one_round(work)) is not :fits(_)
  }
}

test "taking down what moves, and then putting it up, gives the offer with no mount shared" (
  seed: u64,
) {
  study = generated.small_study(seed)
  :fits(offer) = decide(study, ample_effort) else return
  var mast = study.site.today()
  planned = moves(study.site, offer.arrangement)
  for move in planned { expect replace(edit mast[move.antenna], none) == move.from }
  for move in planned {
    expect not mast.has(move.to)
    mast[move.antenna] = move.to
  }

  expect mast == offer.arrangement
}

fn expect_truthful_on_cost(
  study: Study,
  valid: [Arrangement],
  wanted: Goal,
  effort: Effort,
) -> Verdict {
  verdict = decide_for(study, wanted, effort)
  allowed = valid.filter(it => model.load_and_moves(study, it).0 <= study.site.load_limit)
  affordable =
    allowed.filter(it => wanted is not :within(budget) or model.cost(study.site, it) <= budget)
  match verdict {
    :fits(offer) => {
      expect affordable.has(offer.arrangement)
      if offer.is_best {
        expect model.rank(study, wanted, offer.arrangement)
          == affordable.map(it => model.rank(study, wanted, it)).min()
      }
    }
    :no_room(_) | :undecided(_) => expect verdict == decide(study, effort)
    :over_budget(needed) | :maybe_over_budget(needed) => {
      if verdict is :over_budget(_) { expect affordable.is_empty() }
      expect wanted is :within(budget) and needed > budget
      expect allowed.any(arrangement => model.cost(study.site, arrangement) == needed)
      expect decide_for(study, :within(needed), effort) is :fits(_)
    }
  }

  verdict
}

fn goals_for(study: Study, seed: u64) -> List<Goal> {
  generated.telling_budgets(study, seed).map(budget => Goal.within(budget)) + [Goal.cheapest]
}

test "with enough work, the verdict on cost is the model's" (seed: u64) {
  study = generated.with_costs(generated.small_study(seed), seed)
  valid = model.every_arrangement(study.site)
  least_cost = valid
    .filter(arrangement => model.load_and_moves(study, arrangement).0 <= study.site.load_limit)
    .map(arrangement => model.cost(study.site, arrangement))
    .min()
  for wanted in goals_for(study, seed) {
    verdict = expect_truthful_on_cost(study, valid, wanted, ample_effort)
    expect verdict is :fits(Offer { is_best: true, .. }) | :no_room(_) | :over_budget(_)
    if verdict is :over_budget(needed) { expect needed == least_cost }
  }
}

test "a search by cost that's cut short never says more than it knows" (seed: u64) {
  study = generated.with_costs(generated.small_study(seed), seed)
  valid = model.every_arrangement(study.site)
  var rng = random.new(seed)
  for wanted in goals_for(study, seed) {
    for work in [0, 10_000, 30_000, 100_000, 300_000] {
      _ = expect_truthful_on_cost(study, valid, wanted, one_round(work + rng.below(work + 1)))
    }
  }
}

test "an ample budget is settled on a medium mast, at the load that no budget gives" (seed: u64) {
  study = generated.with_costs(generated.with_limit(generated.medium_study(seed), 1_000_000), seed)
  :fits(lightest) = decide(study, ample_effort) else return
  expect decide_for(study, :within(1_000_000_000_000), ample_effort) is :fits(offer)
    and offer.is_best
    and study.worst_load(offer.arrangement) == study.worst_load(lightest.arrangement)
    and model.cost(study.site, offer.arrangement) <= model.cost(study.site, lightest.arrangement)
}

test "the top of a full face is cleared the cheaper way, whatever the costs and the limit" (
  seed: u64,
) {
  study = generated.top_filled_study(seed)
  on_mast = study.site.antennas.filter(antenna => antenna.standing is not :new)
  move_costs = on_mast.map(antenna => Int(antenna.move_cost))
  south = move_costs[move_costs.size - 1]
  least = min(south, move_costs.sum() - south)
  for wanted in [Goal.cheapest, Goal.within(least)] {
    expect decide_for(study, wanted, ample_effort) is :fits(offer)
      and offer.is_best
      and model.cost(study.site, offer.arrangement) == least
  }

  if least > 0 {
    expect decide_for(study, :within(least - 1), ample_effort) == :over_budget(least)
  }
}

test "however short the search, the verdict is as good as the fallback" (seed: u64) {
  study = generated.with_costs(generated.small_study(seed), seed)
  var rng = random.new(seed)
  fallback = rng.choice(model.every_arrangement(study.site)) else return
  (load, _) = model.load_and_moves(study, fallback)
  cost = model.cost(study.site, fallback)
  for wanted in goals_for(study, seed) + [Goal.lightest, Goal.within(cost)] {
    is_over_limit = load > study.site.load_limit
    is_over_budget = wanted is :within(budget) and cost > budget
    match decide_for(study, wanted, one_round(rng.below(2) * rng.below(100_000)), fallback) {
      :fits(offer) => {
        if is_over_limit or is_over_budget { continue }
        expect model.rank(study, wanted, offer.arrangement) <= model.rank(study, wanted, fallback)
      }
      :no_room(lightest) | :undecided(lightest) => {
        expect is_over_limit and lightest is some(needed) and needed <= load
      }
      :over_budget(needed) | :maybe_over_budget(needed) => {
        expect is_over_limit or is_over_budget and needed <= cost
      }
    }
  }
}

// Returns the load that's offered or said to be needed, and then the offer's moves.
fn quality_of(study: Study, verdict: Verdict) -> (Int, Int)? {
  match verdict {
    :fits(offer) => model.load_and_moves(study, offer.arrangement)
    :no_room(lightest) | :undecided(lightest) => (try lightest, 0)
    :over_budget(_) | :maybe_over_budget(_) => panic("there's no budget")
  }
}

test "a greater effort never gives a worse answer" (seed: u64) {
  drawn = generated.large_study(seed)
  var rng = random.new(seed)
  work_per_round = rng.between(50_000, 500_000)

  // A limit that a short search only just meets is the easiest one to miss.
  roomy = generated.with_limit(drawn, 1_000_000)
  (load, _) = quality_of(roomy, decide(roomy, Effort { rounds: 4, work_per_round })) else (0, 0)
  for study in [
    roomy,
    generated.with_limit(drawn, load),
    generated.with_limit(drawn, load * 9 / 10),
  ] {
    var lesser = decide(study, one_round(work_per_round))
    for rounds in 2..=12 {
      greater = decide(study, Effort { rounds, work_per_round })
      if lesser is :fits(_) { expect greater is :fits(_) }
      if lesser is :no_room(_) { expect greater is :no_room(_) }
      if quality_of(study, lesser) is some(was) {
        expect quality_of(study, greater) is some(now) and now <= was
      }

      lesser = greater
    }
  }
}
