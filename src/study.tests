import ./legacy
import ./samples { serra_json }
import ./site_file

const valid: Arrangement = [6, 4, 14, 8, 1, 9]

fn serra_with_limit(limit: Int) -> Study {
  legacy.study_site(site_file.parse(serra_json.replace("290000", "{limit}")))
}

test "a load is the sum over the antennas that are on the mast" {
  study = serra_with_limit(0)
  expect study.load([none, 4, none, none, none, none], 0) == 30482
  expect study.load([6, 4, none, none, none, none], 1) == 43353 + 34682
}

test "the limit may be reached, but not passed, in the worst wind" {
  worst = serra_with_limit(0).worst_load(valid)
  expect worst == serra_with_limit(0).load(valid, 3)
  expect serra_with_limit(worst).allows(valid)
  expect not serra_with_limit(worst - 1).allows(valid)
}

test "a light arrangement that breaks a rule isn't allowed" {
  study = serra_with_limit(1_000_000)
  expect not study.allows([6, 4, 14, 8, 1, none])
  expect not study.allows([6, 4, 14, 8, 1, 19])
  expect not study.allows([6, 4, 14, 8, 1])
}
