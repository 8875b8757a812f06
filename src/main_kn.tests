// Runs the real main with `--kn`. The helpers are in main.tests.
import server/scenarios
import ./main { paragraph, run_on, saved }
import ./samples { ipe_json, serra_json }

// What's converted.

test "--kn gives the loads and the limit in kilonewton metres" with scenarios {
  run = run_on(ipe_json, "--kn")
  expect run.stdout.lines()[0].ends_with("is 182.0 kN·m, within the limit of 236.0 kN·m.")
  expect run.stdout.contains("Load in kN·m") and not run.stdout.contains(" N·m")
  expect run == saved("kn_ipe_lightest")
}

test "--kn leaves the costs as they are" with scenarios {
  run = run_on(serra_json, "--kn --cheapest")
  expect paragraph(run, "Cost") == ["Cost of the moves: 1", "  Rádio Ipê: 1 (outage 0, Link 1)"]
  expect run == saved("kn_serra_cheapest")
}

test "--kn leaves the budgets as they are" with scenarios {
  run = run_on(ipe_json, "--budget 9499 --kn")
  expect paragraph(run, "Over budget") == [
    "Over budget. No arrangement within the limit costs 9499 or less.",
    "The cheapest one found would need a budget of 9500.",
  ]

  expect run == saved("kn_ipe_over_budget", exit_code: 5)
}

// How a load is written.

// The loads are 22050, 149 and 0 N·m.
test "--kn rounds a half up, and shows a calm as 0.0" with scenarios {
  site = `
    {"load_limit_nm": 22100,
    "winds": [{"from_deg": 0, "speed_ms": 20},
              {"from_deg": 90, "speed_ms": 3},
              {"from_deg": 180, "speed_ms": 0}],
    "faces": [{"name": "N", "bearing_deg": 0, "mounts_m": [30]}],
    "antennas": [
      {"name": "TV", "tenant": "TV Serra", "length_m": 2.5, "width_m": 1, "depth_m": 0.3,
       "lowest_height_m": 30, "today": {"face": "N", "height_m": 30}}]}
    `
  run = run_on(site, "--kn")
  expect paragraph(run, "Load")[1..4] == [
    "From 0° at 20 m/s    22.1      22.1      22.1",
    "From 90° at 3 m/s     0.1       0.1       0.1",
    "From 180° at 0 m/s    0.0       0.0       0.0",
  ]

  expect run == saved("kn_half_and_calm")
}

// Today's load is 8820 N·m, which is 20 over the limit.
test "--kn shows a slight excess as 0.1" with scenarios {
  site = `
    {"load_limit_nm": 8800,
    "winds": [{"from_deg": 0, "speed_ms": 20}],
    "faces": [{"name": "N", "bearing_deg": 0, "mounts_m": [20, 30]}],
    "antennas": [
      {"name": "Link", "tenant": "Rádio Ipê", "length_m": 1, "width_m": 1, "depth_m": 0.3,
       "lowest_height_m": 20, "today": {"face": "N", "height_m": 30}}]}
    `
  run = run_on(site, "--kn")
  expect paragraph(run, "Today's")[1..] == ["  Its worst load is 0.1 kN·m over the limit."]
  expect run == saved("kn_slight_excess")
}

test "--kn has no thousands separator" with scenarios {
  site = `
    {"load_limit_nm": 1000000000000,
    "winds": [{"from_deg": 0, "speed_ms": 50}],
    "faces": [{"name": "N", "bearing_deg": 0, "mounts_m": [200, 300]}],
    "antennas": [
      {"name": "TV", "tenant": "TV Serra", "length_m": 12, "width_m": 2, "depth_m": 1,
       "lowest_height_m": 200, "today": {"face": "N", "height_m": 300}}]}
    `
  run = run_on(site, "--kn")
  expect run.stdout.lines()[0].ends_with("is 8820.0 kN·m, within the limit of 1000000000.0 kN·m.")
  expect run == saved("kn_large_loads")
}

// The limit that would be needed.

test "--kn gives the limit that would be needed" with scenarios {
  site = `
    {"load_limit_nm": 100000,
    "winds": [{"from_deg": 0, "speed_ms": 40}],
    "faces": [{"name": "N", "bearing_deg": 0, "mounts_m": [30, 36, 42]}],
    "antennas": [
      {"name": "TV", "tenant": "TV Serra", "length_m": 2, "width_m": 1, "depth_m": 0.3,
       "lowest_height_m": 42, "today": {"face": "N", "height_m": 42}, "fixed": true},
      {"name": "Cell", "tenant": "Sabiá Móvel", "length_m": 2, "width_m": 0.35, "depth_m": 0.3,
       "lowest_height_m": 30}]}
    `
  run = run_on(site, "--kn")
  expect run.stdout.lines()[1].ends_with("need a limit of 123.5 kN·m.")
  expect run == saved("kn_no_room", exit_code: 1)
}

test "the limit that --kn says is needed is enough, though the nearest tenth isn't" with scenarios {
  run = run_on(ipe_json.replace("236000", "182000"), "--kn")
  expect run.exit_code == 1 and run.stdout.lines()[1].ends_with("need a limit of 182.1 kN·m.")
}

test "--kn doesn't say that a limit is both too low and enough" with scenarios {
  run = run_on(serra_json.replace("290000", "270765"), "--kn")
  expect paragraph(run, "There is no room") == [
    "There is no room. No arrangement keeps the placement rules and the limit of 270.7 kN·m.",
    "The lightest one found that keeps the placement rules would need a limit of 270.8 kN·m.",
  ]

  expect run == saved("kn_serra_just_over", exit_code: 1)
}
