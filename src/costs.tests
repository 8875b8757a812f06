import ./generated
import ./model
import ./samples { ipe_json }
import ./site_file

// Today TV, FM and Link are on the mounts 8, 6 and 4, and Cell is new.
test "a tenant's outage is paid once, and installing is free" {
  site = site_file.parse(ipe_json)
  expect of(site, [8, 6, 4, 2]) == 0
  expect of(site, [8, 6, 1, 2]) == 5000 + 1500
  expect of(site, [8, 3, 1, 2]) == 5000 + 3000 + 1500
  expect of(site, [5, 6, 1, 2]) == 8000 + 2000 + 5000 + 1500
}

test "every arrangement costs what the model says" (seed: u64) {
  site = generated.with_costs(generated.small_study(seed), seed).site
  for arrangement in model.every_arrangement(site) {
    expect of(site, arrangement) == model.cost(site, arrangement)
  }
}

test "an outage is split among the undecided antennas, until one of the tenant's has moved" {
  site = site_file.parse(ipe_json)
  nothing = [false, false, false, false]
  expect split(site, nothing, [true, true, true, false]) == [10000, 5500, 4000, 0]
  expect split(site, nothing, [false, true, false, false]) == [0, 8000, 0, 0]
  expect split(site, [false, false, true, false], [true, true, false, false]) == [10000, 3000, 0, 0]
}
