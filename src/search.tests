import ./model

const ample_work = 1_000_000_000

test "the search finds the least load, and then the fewest moves" (seed: u64) {
  study = model.small_study(seed)
  valid = model.every_arrangement(study.site)
  findings = search(study, ample_work)
  expect findings.is_complete
  expect findings.best.map(best => model.load_and_moves(study, best))
    == valid.map(arrangement => model.load_and_moves(study, arrangement)).min()
  if findings.best is some(best) { expect valid.has(best) }
}
