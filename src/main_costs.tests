// Runs the real main with `--cheapest` and `--budget`. The helpers are in main.tests.
import server/scenarios
import ./main { paragraph, run_on, saved }
import ./samples { ipe_json, ipe_with_tenants, serra_json, top_filled_json }

test "with no option, costs make no difference" with scenarios {
  run = run_on(ipe_json)
  expect paragraph(run, "There is room")[1] == "No arrangement is lighter."
  expect run.stdout.contains("Move TV") and not run.stdout.contains("Cost")  // TV is the dearest.
  expect run == saved("ipe_lightest")
}

// The cheapest offer.

test "the cheapest offer moves one antenna where that's enough" with scenarios {
  run = run_on(serra_json, "--cheapest")
  expect paragraph(run, "Cost") == ["Cost of the moves: 1", "  Rádio Ipê: 1 (outage 0, Link 1)"]
  expect run == saved("serra_cheapest")
}

test "the cheapest offer costs nothing where installing is enough" with scenarios {
  run = run_on(serra_json.replace("290000", "319417"), "--cheapest")
  expect paragraph(run, "Cost") == ["Cost of the moves: 0"]
  expect run == saved("serra_cheapest_free")
}

test "the cheapest way to clear the top of a full face is found" with scenarios {
  run = run_on(top_filled_json(), "--cheapest")
  expect paragraph(run, "Moves")[1..]
    == ["  Move FM from S 58 m to S 20 m.", "  Install New at S 60 m."]
  expect run == saved("top_filled_cheapest")
}

test "with more antennas than mounts, there's no room at any cost" with scenarios {
  site = `
    {"load_limit_nm": 500000,
    "winds": [{"from_deg": 0, "speed_ms": 35}],
    "faces": [{"name": "N", "bearing_deg": 0, "mounts_m": [30, 40]}],
    "antennas": [
      {"name": "FM", "tenant": "Rádio Ipê", "length_m": 2.4, "width_m": 0.5, "depth_m": 0.2,
       "lowest_height_m": 0, "today": {"face": "N", "height_m": 30}},
      {"name": "Pager", "tenant": "Defesa Civil", "length_m": 1, "width_m": 0.5, "depth_m": 0.2,
       "lowest_height_m": 0, "today": {"face": "N", "height_m": 40}},
      {"name": "Cell", "tenant": "Sabiá Móvel", "length_m": 2, "width_m": 0.35, "depth_m": 0.2,
       "lowest_height_m": 0}]}
    `
  run = run_on(site, "--cheapest")
  expect paragraph(run, "There is no room")[1] == "None was found that keeps the placement rules."
  expect paragraph(run, "The old rule's")[1..] == ["  Cell has no mount."]
  expect run == saved("too_few_mounts", exit_code: 1)
}

// A budget.

test "a budget buys the lightest arrangement that it covers" with scenarios {
  run = run_on(ipe_json, "--budget 16500")
  expect paragraph(run, "There is room") == [
    "There is room. The proposed arrangement's worst load is 207447 N·m, "
      + "within the limit of 236000 N·m.",
    "No arrangement within the budget of 16500 is lighter.",
  ]

  expect run == saved("ipe_budget")
}

test "a budget may be met exactly, and be as great as a million million" with scenarios {
  expect paragraph(run_on(ipe_json, "--budget 9500"), "Cost")[0] == "Cost of the moves: 9500"
  expect paragraph(run_on(ipe_json, "--budget 1000000000000"), "Cost") == [
    "Cost of the moves: 19500",
    "  TV Serra: 10000 (outage 8000, TV 2000)",
    "  Rádio Ipê: 9500 (outage 5000, FM 3000, Link 1500)",
  ]
}

// Moving both antennas down would be as light and as cheap.
test "a budget of 0 buys free moves, and no more of them than it needs" with scenarios {
  site = `
    {"load_limit_nm": 100000,
    "winds": [{"from_deg": 0, "speed_ms": 35}],
    "faces": [{"name": "N", "bearing_deg": 0, "mounts_m": [20, 30, 40]}],
    "antennas": [
      {"name": "A", "tenant": "Rádio Ipê", "length_m": 1, "width_m": 0.5, "depth_m": 0.2,
       "lowest_height_m": 20, "move_cost": 0, "today": {"face": "N", "height_m": 40}},
      {"name": "B", "tenant": "Defesa Civil", "length_m": 1, "width_m": 0.5, "depth_m": 0.2,
       "lowest_height_m": 20, "move_cost": 0, "today": {"face": "N", "height_m": 30}}],
    "tenants": []}
    `
  run = run_on(site, "--budget 0")
  expect paragraph(run, "Moves")[1..] == ["  Move A from N 40 m to N 20 m."]
  expect paragraph(run, "Cost") == ["Cost of the moves: 0", "  Rádio Ipê: 0 (outage 0, A 0)"]
  expect run == saved("free_move")
}

test "a budget that's one short is told what it would need" with scenarios {
  run = run_on(ipe_json, "--budget 9499")
  expect paragraph(run, "Over budget")[1] == "The cheapest one found would need a budget of 9500."
  expect run == saved("ipe_over_budget", exit_code: 5)
}

test "a budget that can't clear the top of a full face is told what it would need" with scenarios {
  run = run_on(top_filled_json(), "--budget 999")
  expect paragraph(run, "Over budget")[1] == "The cheapest one found would need a budget of 1000."
  expect run == saved("top_filled_over_budget", exit_code: 5)
}

test "where there's no room, the budget isn't blamed" with scenarios {
  run = run_on(ipe_json.replace("236000", "182044"), "--budget 0")
  expect run.stdout.starts_with("There is no room.") and not run.stdout.contains("budget")
  expect run == saved("ipe_no_room", exit_code: 1)
}

// Tenants and their outages.

test "the cheapest offer pays a tenant's outage once, however it's spelled" with scenarios {
  run = run_on(ipe_json, "--cheapest")
  expect paragraph(run, "Cost")
    == ["Cost of the moves: 9500", "  Rádio Ipê: 9500 (outage 5000, FM 3000, Link 1500)"]
  expect run == saved("ipe_cheapest")
}

test "an unlisted tenant has one line however it's spelled, even if its moves are free"
    with scenarios {
  site = ipe_with_tenants("")
    .replace("RÁDIO IPÊ", ` Ra\u0301dio Ipê `)
    .replace(`"move_cost": 3000`, `"move_cost": 0`)
    .replace(`"move_cost": 1500`, `"move_cost": 0`)
  expect paragraph(run_on(site, each("--cheapest", "--budget 0")), "Cost")
    == ["Cost of the moves: 0", "  Rádio Ipê: 0 (outage 0, FM 0, Link 0)"]
}

test "a tenant whose antennas are fixed or new needn't be listed" with scenarios {
  site = ipe_with_tenants(`{"name": "Rádio Ipê", "outage_cost": 5000}`)
    .replace("236000", "270000")
    .replace(`"move_cost": 2000`, `"move_cost": 2000, "fixed": true`)
  run = run_on(site, "--cheapest")
  expect run.stdout.starts_with("There is room.")
  expect run == saved("ipe_one_tenant_listed")
}
