import ./model
import ./study { Study }

const ample_work = 1_000_000_000

fn cost_first(study: Study, arrangement: Arrangement) -> (Int, Int, Int) {
  (load, moves) = model.load_and_moves(study, arrangement)
  (model.cost(study.site, arrangement), load, moves)
}

test "the cheapest wins, then the lightest, then the fewest moves" (
  seed: u64,
  branching: Branching,
) {
  drawn = model.with_costs(model.small_study(seed), seed)
  valid = model.every_arrangement(drawn.site)
  for load_limit in model.telling_limits(drawn, seed) {
    study = model.with_limit(drawn, load_limit)
    allowed = valid.filter(it => model.load_and_moves(study, it).0 <= load_limit)
    findings = cheapest(Problem(study), load_limit, none, ample_work, branching)
    expect findings.is_complete
    expect findings.best.map(best => cost_first(study, best))
      == allowed.map(arrangement => cost_first(study, arrangement)).min()
    if findings.best is some(best) { expect allowed.has(best) }
  }
}
