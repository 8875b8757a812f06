// These tests run the real main on a simulated machine, with no options. The rest are in
// main_costs.tests, main_kn.tests and main_refusals.tests, which share the helpers below.
//
// A test first expects the lines that it's about, and may then compare all of a saved report.
import glue
import sim
import server/scenarios { CommandResult, run_command }
import ./legacy { Legacy }
import ./samples { serra_json }
import ./site { Site }

// Runs a test's commands on a machine that has this text in site.json.
pub fn with_site(site: Str, scene: fn()) {
  scenarios.run(main, autostart: false, files: [("site.json", site)], scene)
}

// Runs the program with these options on a site file that has this text.
pub fn run_on(site: Str, options: Str = "") -> CommandResult {
  var run = CommandResult {}
  with_site(site, () => { run = run_command("{options} site.json") })
  run
}

// Returns the lines of the report's first paragraph that starts with these words.
pub fn paragraph(run: CommandResult, opening: Str) -> List<Text> {
  found = run.stdout.split_text("\n\n").first_where(text => text.starts_with(opening))
    else panic("no paragraph starts with {opening}")
  found.lines().map(line => "{line}")
}

const saved_reports = embed "../test/reports/"

// Returns a run that prints just this report from test/reports/.
pub fn saved(name: Str, exit_code: Int = 0) -> CommandResult {
  (_, report) = saved_reports.first_where(file => file.0 == "{name}.txt")
    else panic("no report is saved as {name}")
  CommandResult { exit_code, stdout: report.utf8_lossy() }
}

const serra_report: Str = embed "../examples/serra.txt"

// An offer.

test "the example's report" with scenarios {
  expect run_on(serra_json) == CommandResult { stdout: serra_report }
}

test "an empty mast needs no moves" with scenarios {
  wind = `{"from_deg": 0, "speed_ms": 30}`
  run = run_on(`{"load_limit_nm": 0, "faces": [], "antennas": [], "winds": [` + wind + "]}")
  expect run.exit_code == 0 and run.stdout.contains("No moves are needed.")
}

// The load limit.

test "the lightest arrangement is offered when it meets the limit exactly" with scenarios {
  expect run_on(serra_json.replace("290000", "270766")).exit_code == 0
}

test "nothing is proposed when it's one newton metre over" with scenarios {
  run = run_on(serra_json.replace("290000", "270765"))
  expect run.exit_code == 1 and run.stdout.starts_with("There is no room.")
  expect run.stdout.contains("would need a limit of 270766 N·m")
  expect run.stdout.contains(
    "Today's arrangement breaks these rules:\n  Its worst load is 8142 N·m"
  )
  expect not run.stdout.contains("Proposed") and not run.stdout.contains("Moves")
}

// On either face the load is 0.735 × 1600 × 1 × 0.2 × 50 = 11760, but floats make the south's a
// little more.
test "a load that's a whole number costs neither a move nor the room" with scenarios {
  site = `
    {"load_limit_nm": 11760, "winds": [{"from_deg": 0, "speed_ms": 40}],
    "faces": [{"name": "N", "bearing_deg": 0, "mounts_m": [50]},
              {"name": "S", "bearing_deg": 180, "mounts_m": [50]}],
    "antennas": [{"name": "FM", "tenant": "t", "length_m": 1, "width_m": 0.2, "depth_m": 0.5,
                  "lowest_height_m": 0, "today": {"face": "S", "height_m": 50}, "fixed": false}]}
    `
  run = run_on(site.replace("false", each("false", "true")))
  expect run.exit_code == 0 and run.stdout.contains("No moves are needed.")
}

// The placement rules.

test "an antenna that no mount suits is named" with scenarios {
  site = serra_json
    .replace(`"lowest_height_m": 36`, `"lowest_height_m": 55`)
    .replace(`"lowest_height_m": 55, "today"`, `"lowest_height_m": 61, "today"`)
  run = run_on(site)
  expect run.exit_code == 1
  expect paragraph(run, "There is no room")[1..] == [
    "None was found that keeps the placement rules.",
    "TV is fixed to a mount that's too low or points the wrong way.",
    "Cell-2 has no mount that's high enough and points the right way.",
  ]
}

// A Python module that fails.

test "nothing is reported if the Python module fails" with scenarios {
  Legacy.leverages.answer_next(:failed(glue.LibraryError { message: "division by zero" }))
  expect run_on(serra_json)
    == CommandResult { exit_code: 4, stderr: "mast: the Python module failed: division by zero\n" }
}

// A call panics if Python's process ends during it, or if it calls `sys.exit`.
type DyingPython {}

DyingPython is Legacy {
  fn leverages(self, _site: Site) -> Legacy.leverages { panic("the process ended") }
  fn highest_free(self, _site: Site) -> Legacy.highest_free { panic("the process ended") }
}

test "a Python module that dies exits with 4" with scenarios, Legacy = DyingPython {} {
  sim.allow_panics(1)
  run = run_on(serra_json)
  expect run.exit_code == 4 and run.stdout == ""
  expect run.stderr.contains("mast: the Python module failed: it crashed")
}
