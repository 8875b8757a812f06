// Runs the real main on command lines and sites that it refuses. site_file.tests has more of the
// messages, and the helpers are in main.tests.
import server/scenarios { CommandResult, run_command }
import ./main { run_on, with_site }
import ./samples { crowded_json, faces_json, ipe_json, serra_json }

fn refusal(message: Str) -> CommandResult {
  CommandResult { exit_code: 2, stderr: "mast: site.json: {message}\n" }
}

// The command line and the file.

test "a budget that's out of range, or given with --cheapest, exits with 2" with scenarios {
  options = each("--budget -1", "--budget 1000000000001", "--budget 1.5", "--cheapest --budget 0")
  run = run_on(ipe_json, options)
  expect run.exit_code == 2 and run.stdout == "" and run.stderr.contains("--budget")
}

test "--cheapest is refused even with a budget that would cover it" with scenarios {
  run = run_on(ipe_json, "--cheapest --budget 9500")
  expect run.exit_code == 2 and run.stdout == "" and run.stderr.contains("not both")
}

test "a missing or invalid site exits with 2" with scenarios {
  with_site(serra_json.replace("Pager", "FM"), () => {
    expect run_command("x")
      == CommandResult { exit_code: 2, stderr: "mast: \"x\": no such file or folder\n" }
    expect run_command("site.json") == refusal("two antennas are named FM")
  })
}

// Faces.

test "two faces with one bearing exit with 2" with scenarios {
  faces = `
    {"name": "N", "bearing_deg": 0, "mounts_m": [30]},
    {"name": "Norte", "bearing_deg": 0, "mounts_m": [30]}
    `
  expect run_on(faces_json(faces, ["A", "B"]), each("", "--budget 0 --kn"))
    == refusal("faces N and Norte have the same bearing")
}

test "two faces with one bearing exit with 2, even if their heights differ" with scenarios {
  faces = `
    {"name": "N", "bearing_deg": 0, "mounts_m": [30]},
    {"name": "SE", "bearing_deg": 120, "mounts_m": [30]},
    {"name": "Sudeste", "bearing_deg": 120.0, "mounts_m": [31]}
    `
  expect run_on(faces_json(faces, ["A", "B", "C"]), "--cheapest")
    == refusal("faces SE and Sudeste have the same bearing")
}

// Tenants and costs.

test "a new antenna with a move_cost exits with 2, even if that's 0" with scenarios {
  site = ipe_json.replace(`"name": "Cell"`, `"name": "Cell", "move_cost": 0`)
  expect run_on(site) == refusal("Cell is new, so it can't have a move_cost")
}

test "a listed tenant with no antenna exits with 2" with scenarios {
  site = ipe_json.replace(`"name": "TV Serra"`, `"name": "TV Sierra"`)
  expect run_on(site, each("--cheapest", "")) == refusal("tenant TV Sierra has no antenna")
}

test "a misspelled tenant exits with 2, whatever the options" with scenarios {
  tenant = each("Radio Ipe", "Rádio\u{a0}Ipê")
  site = ipe_json.replace("236000", "270000").replace("RÁDIO IPÊ", tenant)
  expect run_on(site, each("--budget 2000", ""))
    == refusal("Link could move, but its tenant {tenant} isn't listed")
}

// T5's antennas come first, but are fixed.
test "the first antenna that could move with an unlisted tenant is named" with scenarios {
  tenants = ["T0", "T2", "T3", "T4", "T6"].map(name => {
    `{"name": "NAME", "outage_cost": 0}`.replace("NAME", name)
  })

  site = crowded_json.replace(`"faces"`, "\"tenants\": [{tenants.join(", ")}], \"faces\"")
  expect run_on(site, "--effort 1") == refusal("a17 could move, but its tenant T7 isn't listed")
}
