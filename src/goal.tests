import ./efforts { ample_work }
import ./generated
import ./model

test "the cheapest wins, then the lightest, then the fewest moves" (
  seed: u64,
  branching: Branching,
) {
  drawn = generated.with_costs(generated.small_study(seed), seed)
  valid = model.every_arrangement(drawn.site)
  for load_limit in generated.telling_limits(drawn, seed) {
    study = generated.with_limit(drawn, load_limit)
    allowed = valid.filter(it => model.load_and_moves(study, it).0 <= load_limit)
    findings = cheapest(Problem(study), load_limit, none, ample_work, branching)
    expect findings.is_complete
    expect findings.best.map(best => model.rank(study, :cheapest, best))
      == allowed.map(arrangement => model.rank(study, :cheapest, arrangement)).min()
    if findings.best is some(best) { expect allowed.has(best) }
  }
}
