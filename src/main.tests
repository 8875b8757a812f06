// These tests run the real main on a simulated machine.
import glue
import sim
import server/scenarios { CommandResult, run_command }
import ./legacy { Legacy }
import ./samples { serra_json }
import ./site { Site }

// Runs a test's commands on a machine that has this text in site.json.
fn with_site(site: Str, scene: fn()) {
  scenarios.run(main, autostart: false, files: [("site.json", site)], scene)
}

const serra_report: Str = embed "../examples/serra.txt"

test "the example's report" with scenarios {
  with_site(serra_json, () => {
    expect run_command("site.json") == CommandResult { stdout: serra_report }
  })
}

test "the lightest arrangement is offered when it meets the limit exactly" with scenarios {
  with_site(serra_json.replace("290000", "270766"), () => {
    expect run_command("site.json").exit_code == 0
  })
}

test "nothing is proposed when it's one newton metre over" with scenarios {
  with_site(serra_json.replace("290000", "270765"), () => {
    run = run_command("site.json")
    expect run.exit_code == 1 and run.stdout.starts_with("There is no room.")
    expect run.stdout.contains("would need a limit of 270766 N·m")
    expect run.stdout.contains(
      "Today's arrangement breaks these rules:\n  Its worst load is 8142 N·m"
    )
    expect not run.stdout.contains("Proposed") and not run.stdout.contains("Moves")
  })
}

// On either face the load is 0.735 × 1600 × 1 × 0.2 × 50 = 11760, but floats make the south's a
// little more.
test "a load that's a whole number costs neither a move nor the room" with scenarios {
  site = `
    {"load_limit_nm": 11760, "winds": [{"from_deg": 0, "speed_ms": 40}],
    "faces": [{"name": "N", "bearing_deg": 0, "mounts_m": [50]},
              {"name": "S", "bearing_deg": 180, "mounts_m": [50]}],
    "antennas": [{"name": "FM", "tenant": "t", "length_m": 1, "width_m": 0.2, "depth_m": 0.5,
                  "lowest_height_m": 0, "today": {"face": "S", "height_m": 50}, "fixed": false}]}
    `
  with_site(site.replace("false", each("false", "true")), () => {
    run = run_command("site.json")
    expect run.exit_code == 0 and run.stdout.contains("No moves are needed.")
  })
}

test "an antenna that no mount suits is named" with scenarios {
  too_high = serra_json.replace(`"lowest_height_m": 36`, `"lowest_height_m": 55`)
  with_site(
    too_high.replace(`"lowest_height_m": 55, "today"`, `"lowest_height_m": 61, "today"`),
    () => {
      run = run_command("site.json")
      expect run.exit_code == 1
      expect run.stdout.lines()[1..4] == [
        "None was found that keeps the placement rules.",
        "TV is fixed to a mount that's too low or points the wrong way.",
        "Cell-2 has no mount that's high enough and points the right way.",
      ]
    },
  )
}

test "an empty mast needs no moves" with scenarios {
  wind = `{"from_deg": 0, "speed_ms": 30}`
  with_site(`{"load_limit_nm": 0, "faces": [], "antennas": [], "winds": [` + wind + "]}", () => {
    run = run_command("site.json")
    expect run.exit_code == 0 and run.stdout.contains("No moves are needed.")
  })
}

test "a missing or invalid site exits with 2" with scenarios {
  with_site(serra_json.replace("Pager", "FM"), () => {
    expect run_command("x")
      == CommandResult { exit_code: 2, stderr: "mast: \"x\": no such file or folder\n" }
    expect run_command("site.json")
      == CommandResult { exit_code: 2, stderr: "mast: site.json: two antennas are named FM\n" }
  })
}

test "nothing is reported if the Python module fails" with scenarios {
  Legacy.leverages.answer_next(:failed(glue.LibraryError { message: "division by zero" }))
  with_site(serra_json, () => {
    expect run_command("site.json") == CommandResult {
      exit_code: 4,
      stderr: "mast: the Python module failed: division by zero\n",
    }
  })
}

// A call panics if Python's process ends during it, or if it calls `sys.exit`.
type DyingPython {}

DyingPython is Legacy {
  fn leverages(self, _site: Site) -> Legacy.leverages { panic("the process ended") }
  fn highest_free(self, _site: Site) -> Legacy.highest_free { panic("the process ended") }
}

test "a Python module that dies exits with 4" with scenarios, Legacy = DyingPython {} {
  sim.allow_panics(1)
  with_site(serra_json, () => {
    run = run_command("site.json")
    expect run.exit_code == 4 and run.stdout == ""
    expect run.stderr.contains("mast: the Python module failed: it crashed")
  })
}
