// These tests run the real main on a simulated machine, with no options. The rest are in
// main_costs.tests, main_kn.tests and main_refusals.tests, which share the helpers below.
//
// A test first expects the lines that it's about, and may then compare all of a saved report.
import glue
import sim
import server/scenarios { CommandResult, run_command }
import ./legacy { Legacy }
import ./samples { serra_json }
import ./site { Site }

// Runs a test's commands on a machine that has this text in site.json.
pub fn with_site(site: Str, scene: fn()) {
  scenarios.run(main, autostart: false, files: [("site.json", site)], scene)
}

// Runs the program with these options on a site file that has this text.
pub fn run_on(site: Str, options: Str = "") -> CommandResult {
  var run = CommandResult {}
  with_site(site, () => { run = run_command("{options} site.json") })
  run
}

// Returns the lines of the report's first paragraph that starts with these words.
pub fn paragraph(run: CommandResult, opening: Str) -> List<Text> {
  found = run.stdout.split_text("\n\n").first_where(text => text.starts_with(opening))
    else panic("no paragraph starts with {opening}")
  found.lines().map(line => "{line}")
}

const saved_reports = embed "../test/reports/"

// Returns a run that prints just this report from test/reports/.
pub fn saved(name: Str, exit_code: Int = 0) -> CommandResult {
  (_, report) = saved_reports.first_where(file => file.0 == "{name}.txt")
    else panic("no report is saved as {name}")
  CommandResult { exit_code, stdout: report.utf8_lossy() }
}

const serra_report: Str = embed "../examples/serra.txt"

// An offer.

test "the example's report" with scenarios {
  expect run_on(serra_json) == CommandResult { stdout: serra_report }
}

test "an empty mast needs no moves" with scenarios {
  wind = `{"from_deg": 0, "speed_ms": 30}`
  run = run_on(`{"load_limit_nm": 0, "faces": [], "antennas": [], "winds": [` + wind + "]}")
  expect run.exit_code == 0 and run.stdout.contains("No moves are needed.")
}

// The dish needs all of its 10.1° across north, and the lower mount is just high enough.
test "lengths, bearings and speeds keep all their decimals" with scenarios {
  site = `
    {"load_limit_nm": 60000,
    "winds": [{"from_deg": 22.5, "speed_ms": 33.25}],
    "faces": [{"name": "N", "bearing_deg": 359.9, "mounts_m": [20.125, 30.5]}],
    "antennas": [
      {"name": "Dish", "tenant": "Rádio Ipê", "length_m": 1.2, "width_m": 1.2, "depth_m": 0.5,
       "lowest_height_m": 20.125, "points": {"bearing_deg": 10, "within_deg": 10.1},
       "today": {"face": "N", "height_m": 30.5}},
      {"name": "Whip", "tenant": "Defesa Civil", "length_m": 2, "width_m": 0.05, "depth_m": 0.05,
       "lowest_height_m": 0, "today": {"face": "N", "height_m": 20.125}}]}
    `
  run = run_on(site)
  expect paragraph(run, "Moves")[1] == "  Move Dish from N 30.5 m to N 20.125 m."
  expect paragraph(run, "Load")[1].starts_with("From 22.5° at 33.25 m/s")
  expect run == saved("finest_decimals")
}

// The load limit.

test "the lightest arrangement is offered when it meets the limit exactly" with scenarios {
  expect run_on(serra_json.replace("290000", "270766")).exit_code == 0
}

test "nothing is proposed when it's one newton metre over" with scenarios {
  run = run_on(serra_json.replace("290000", "270765"))
  expect run.exit_code == 1 and run.stdout.starts_with("There is no room.")
  expect run.stdout.contains("would need a limit of 270766 N·m")
  expect run.stdout.contains(
    "Today's arrangement breaks these rules:\n  Its worst load is 8142 N·m"
  )
  expect not run.stdout.contains("Proposed") and not run.stdout.contains("Moves")
}

// On either face the load is 0.735 × 1600 × 1 × 0.2 × 50 = 11760, but floats make the south's a
// little more.
test "a load that's a whole number costs neither a move nor the room" with scenarios {
  site = `
    {"load_limit_nm": 11760, "winds": [{"from_deg": 0, "speed_ms": 40}],
    "faces": [{"name": "N", "bearing_deg": 0, "mounts_m": [50]},
              {"name": "S", "bearing_deg": 180, "mounts_m": [50]}],
    "antennas": [{"name": "FM", "tenant": "t", "length_m": 1, "width_m": 0.2, "depth_m": 0.5,
                  "lowest_height_m": 0, "today": {"face": "S", "height_m": 50}, "fixed": false}]}
    `
  run = run_on(site.replace("false", each("false", "true")))
  expect run.exit_code == 0 and run.stdout.contains("No moves are needed.")
}

// The placement rules.

test "an antenna that no mount suits is named" with scenarios {
  site = serra_json
    .replace(`"lowest_height_m": 36`, `"lowest_height_m": 55`)
    .replace(`"lowest_height_m": 55, "today"`, `"lowest_height_m": 61, "today"`)
  run = run_on(site)
  expect run.exit_code == 1
  expect paragraph(run, "There is no room")[1..] == [
    "None was found that keeps the placement rules.",
    "TV is fixed to a mount that's too low or points the wrong way.",
    "Cell-2 has no mount that's high enough and points the right way.",
  ]
}

test "with no suitable mounts, the old rule's arrangement is still shown" with scenarios {
  site = `
    {"load_limit_nm": 500000,
    "winds": [{"from_deg": 0, "speed_ms": 35}],
    "faces": [
      {"name": "N", "bearing_deg": 0, "mounts_m": [30, 40]},
      {"name": "S", "bearing_deg": 180, "mounts_m": [30, 50]}],
    "antennas": [
      {"name": "TV", "tenant": "TV Serra", "length_m": 2, "width_m": 1, "depth_m": 0.2,
       "lowest_height_m": 45, "fixed": true, "today": {"face": "N", "height_m": 40}},
      {"name": "Cell", "tenant": "Sabiá Móvel", "length_m": 2, "width_m": 0.35, "depth_m": 0.2,
       "lowest_height_m": 45, "points": {"bearing_deg": 350, "within_deg": 30}}]}
    `
  run = run_on(site)
  expect paragraph(run, "The old rule's")[1..]
    == ["  TV is below its lowest useful height.", "  Cell points the wrong way."]
  expect run == saved("no_suitable_mounts", exit_code: 1)
}

test "an offer mends each rule that's broken today, even if it's heavier" with scenarios {
  site = `
    {"load_limit_nm": 200000,
    "winds": [{"from_deg": 0, "speed_ms": 35}, {"from_deg": 90, "speed_ms": 35}],
    "faces": [
      {"name": "N", "bearing_deg": 0, "mounts_m": [20, 21, 26, 27, 32]},
      {"name": "E", "bearing_deg": 90, "mounts_m": [20]}],
    "antennas": [
      {"name": "FM", "tenant": "Rádio Ipê", "length_m": 3, "width_m": 0.6, "depth_m": 0.2,
       "lowest_height_m": 20, "fixed": true, "today": {"face": "N", "height_m": 20}},
      {"name": "Cell", "tenant": "Sabiá Móvel", "length_m": 2, "width_m": 0.35, "depth_m": 0.2,
       "lowest_height_m": 25, "today": {"face": "N", "height_m": 21}},
      {"name": "Link", "tenant": "Rádio Ipê", "length_m": 1, "width_m": 1, "depth_m": 0.2,
       "lowest_height_m": 0, "points": {"bearing_deg": 0, "within_deg": 45},
       "today": {"face": "E", "height_m": 20}}],
    "separations": [
      {"between": ["FM", "Cell"], "distance_m": 3},
      {"between": ["Cell", "FM"], "distance_m": 12}]}
    `
  run = run_on(site)
  expect paragraph(run, "Today's")[1..] == [
    "  Cell is below its lowest useful height.",
    "  FM and Cell overlap on their face.",
    "  FM and Cell are closer than their required separation.",
    "  Link points the wrong way.",
  ]

  // Of the pair's two separations, the 12 m counts.
  expect paragraph(run, "Moves")[1] == "  Move Cell from N 21 m to N 32 m."
  expect run == saved("broken_today")
}

// A Python module that fails.

test "nothing is reported if the Python module fails" with scenarios {
  Legacy.leverages.answer_next(:failed(glue.LibraryError { message: "division by zero" }))
  expect run_on(serra_json)
    == CommandResult { exit_code: 4, stderr: "mast: the Python module failed: division by zero\n" }
}

// A call panics if Python's process ends during it, or if it calls `sys.exit`.
type DyingPython {}

DyingPython is Legacy {
  fn leverages(self, _site: Site) -> Legacy.leverages { panic("the process ended") }
  fn highest_free(self, _site: Site) -> Legacy.highest_free { panic("the process ended") }
}

test "a Python module that dies exits with 4" with scenarios, Legacy = DyingPython {} {
  sim.allow_panics(1)
  run = run_on(serra_json)
  expect run.exit_code == 4 and run.stdout == ""
  expect run.stderr.contains("mast: the Python module failed: it crashed")
}
