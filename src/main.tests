// These tests run the real main on a simulated machine.
import glue
import sim
import server/scenarios { CommandResult, run_command }
import ./legacy { Legacy }
import ./samples { crowded_json, faces_json, ipe_json, serra_json }
import ./site { Site }

// Runs a test's commands on a machine that has this text in site.json.
fn with_site(site: Str, scene: fn()) {
  scenarios.run(main, autostart: false, files: [("site.json", site)], scene)
}

// Runs the program with these options on a site file that has this text.
pub fn run_on(site: Str, options: Str = "") -> CommandResult {
  var run = CommandResult {}
  with_site(site, () => { run = run_command("{options} site.json") })
  run
}

// Returns the lines of the report's first paragraph that starts with these words.
pub fn paragraph(run: CommandResult, opening: Str) -> List<Text> {
  found = run.stdout.split_text("\n\n").first_where(text => text.starts_with(opening))
    else panic("no paragraph starts with {opening}")
  found.lines().map(line => "{line}")
}

const saved_reports = embed "../test/reports/"

// Returns a run that prints just this report from test/reports/.
pub fn saved(name: Str, exit_code: Int = 0) -> CommandResult {
  (_, report) = saved_reports.first_where(file => file.0 == "{name}.txt")
    else panic("no report is saved as {name}")
  CommandResult { exit_code, stdout: report.utf8_lossy() }
}

const serra_report: Str = embed "../examples/serra.txt"

test "the example's report" with scenarios {
  with_site(serra_json, () => {
    expect run_command("site.json") == CommandResult { stdout: serra_report }
  })
}

test "the lightest arrangement is offered when it meets the limit exactly" with scenarios {
  with_site(serra_json.replace("290000", "270766"), () => {
    expect run_command("site.json").exit_code == 0
  })
}

test "nothing is proposed when it's one newton metre over" with scenarios {
  with_site(serra_json.replace("290000", "270765"), () => {
    run = run_command("site.json")
    expect run.exit_code == 1 and run.stdout.starts_with("There is no room.")
    expect run.stdout.contains("would need a limit of 270766 N·m")
    expect run.stdout.contains(
      "Today's arrangement breaks these rules:\n  Its worst load is 8142 N·m"
    )
    expect not run.stdout.contains("Proposed") and not run.stdout.contains("Moves")
  })
}

// On either face the load is 0.735 × 1600 × 1 × 0.2 × 50 = 11760, but floats make the south's a
// little more.
test "a load that's a whole number costs neither a move nor the room" with scenarios {
  site = `
    {"load_limit_nm": 11760, "winds": [{"from_deg": 0, "speed_ms": 40}],
    "faces": [{"name": "N", "bearing_deg": 0, "mounts_m": [50]},
              {"name": "S", "bearing_deg": 180, "mounts_m": [50]}],
    "antennas": [{"name": "FM", "tenant": "t", "length_m": 1, "width_m": 0.2, "depth_m": 0.5,
                  "lowest_height_m": 0, "today": {"face": "S", "height_m": 50}, "fixed": false}]}
    `
  with_site(site.replace("false", each("false", "true")), () => {
    run = run_command("site.json")
    expect run.exit_code == 0 and run.stdout.contains("No moves are needed.")
  })
}

test "an antenna that no mount suits is named" with scenarios {
  too_high = serra_json.replace(`"lowest_height_m": 36`, `"lowest_height_m": 55`)
  with_site(
    too_high.replace(`"lowest_height_m": 55, "today"`, `"lowest_height_m": 61, "today"`),
    () => {
      run = run_command("site.json")
      expect run.exit_code == 1
      expect run.stdout.lines()[1..4] == [
        "None was found that keeps the placement rules.",
        "TV is fixed to a mount that's too low or points the wrong way.",
        "Cell-2 has no mount that's high enough and points the right way.",
      ]
    },
  )
}

test "an empty mast needs no moves" with scenarios {
  wind = `{"from_deg": 0, "speed_ms": 30}`
  with_site(`{"load_limit_nm": 0, "faces": [], "antennas": [], "winds": [` + wind + "]}", () => {
    run = run_command("site.json")
    expect run.exit_code == 0 and run.stdout.contains("No moves are needed.")
  })
}

test "a missing or invalid site exits with 2" with scenarios {
  with_site(serra_json.replace("Pager", "FM"), () => {
    expect run_command("x")
      == CommandResult { exit_code: 2, stderr: "mast: \"x\": no such file or folder\n" }
    expect run_command("site.json")
      == CommandResult { exit_code: 2, stderr: "mast: site.json: two antennas are named FM\n" }
  })
}

test "nothing is reported if the Python module fails" with scenarios {
  Legacy.leverages.answer_next(:failed(glue.LibraryError { message: "division by zero" }))
  with_site(serra_json, () => {
    expect run_command("site.json") == CommandResult {
      exit_code: 4,
      stderr: "mast: the Python module failed: division by zero\n",
    }
  })
}

// A call panics if Python's process ends during it, or if it calls `sys.exit`.
type DyingPython {}

DyingPython is Legacy {
  fn leverages(self, _site: Site) -> Legacy.leverages { panic("the process ended") }
  fn highest_free(self, _site: Site) -> Legacy.highest_free { panic("the process ended") }
}

test "a Python module that dies exits with 4" with scenarios, Legacy = DyingPython {} {
  sim.allow_panics(1)
  with_site(serra_json, () => {
    run = run_command("site.json")
    expect run.exit_code == 4 and run.stdout == ""
    expect run.stderr.contains("mast: the Python module failed: it crashed")
  })
}

test "a listed tenant with no antenna exits with 2" with scenarios {
  with_site(ipe_json.replace(`"name": "TV Serra"`, `"name": "TV Sierra"`), () => {
    expect run_command(each("--cheapest site.json", "site.json")) == CommandResult {
      exit_code: 2,
      stderr: "mast: site.json: tenant TV Sierra has no antenna\n",
    }
  })
}

test "a budget that's out of range, or given with --cheapest, exits with 2" with scenarios {
  with_site(ipe_json, () => {
    for options in [
      "--budget -1",
      "--budget 1000000000001",
      "--budget 1.5",
      "--cheapest --budget 0",
    ] {
      run = run_command("{options} site.json")
      expect run.exit_code == 2 and run.stdout == "" and run.stderr.contains("--budget")
    }
  })
}

test "--kn gives the loads and the limit in kilonewton metres" with scenarios {
  with_site(ipe_json, () => {
    run = run_command("--kn site.json")
    expect run.exit_code == 0 and run.stderr == ""
    expect run.stdout == """
      There is room. The proposed arrangement's worst load is 182.0 kN·m, within the limit of 236.0 kN·m.
      No arrangement is lighter.

      Antenna  Tenant       Today   Old rule  Proposed
      TV       TV Serra     N 60 m  N 60 m    N 42 m
      FM       Rádio Ipê    N 48 m  N 54 m    N 30 m
      Link     RÁDIO IPÊ    N 36 m  N 48 m    N 18 m
      Cell     Sabiá Móvel  -       N 42 m    N 24 m

      Load in kN·m       Today  Old rule  Proposed
      From 0° at 40 m/s  251.2     308.3     182.0
      Worst              251.2     308.3     182.0

      Moves (take down all that move before putting any up):
        Move TV from N 60 m to N 42 m.
        Move FM from N 48 m to N 30 m.
        Move Link from N 36 m to N 18 m.
        Install Cell at N 24 m.

      Today's arrangement breaks these rules:
        Its worst load is 15.2 kN·m over the limit.

      The old rule's arrangement, which is only for comparison, breaks these rules:
        Its worst load is 72.3 kN·m over the limit.

      """
  })
}

test "--kn leaves the costs as they are" with scenarios {
  with_site(serra_json, () => {
    run = run_command("--kn --cheapest site.json")
    expect run.exit_code == 0 and run.stderr == ""
    expect run.stdout == """
      There is room. The proposed arrangement's worst load is 280.0 kN·m, within the limit of 290.0 kN·m.
      No arrangement within the limit is cheaper.

      Antenna     Tenant        Today    Old rule  Proposed
      TV (fixed)  TV Serra      N 60 m   N 60 m    N 60 m
      FM          Rádio Ipê     N 48 m   N 54 m    N 48 m
      Link        Rádio Ipê     SW 54 m  SE 54 m   SW 30 m
      Pager       Defesa Civil  SE 30 m  SW 54 m   SE 30 m
      Cell-1      Sabiá Móvel   -        N 48 m    N 30 m
      Cell-2      Sabiá Móvel   -        SE 48 m   SE 36 m

      Load in kN·m         Today  Old rule  Proposed
      From 0° at 30 m/s    142.3     191.0     151.1
      From 90° at 32 m/s   145.5     191.7     144.9
      From 135° at 35 m/s  207.7     311.1     230.7
      From 225° at 38 m/s  278.9     318.2     280.0
      Worst                278.9     318.2     280.0

      Moves (take down all that move before putting any up):
        Move Link from SW 54 m to SW 30 m.
        Install Cell-1 at N 30 m.
        Install Cell-2 at SE 36 m.

      Cost of the moves: 1
        Rádio Ipê: 1 (outage 0, Link 1)

      Today's arrangement breaks no rule.

      The old rule's arrangement, which is only for comparison, breaks these rules:
        TV and FM are closer than their required separation.
        Link points the wrong way.
        FM and Cell-1 are closer than their required separation.
        FM and Cell-2 are closer than their required separation.
        Its worst load is 28.2 kN·m over the limit.

      """
  })
}

test "--kn leaves the budgets as they are" with scenarios {
  with_site(ipe_json, () => {
    run = run_command("--budget 9499 --kn site.json")
    expect run.exit_code == 5 and run.stderr == ""
    expect run.stdout == """
      Over budget. No arrangement within the limit costs 9499 or less.
      The cheapest one found would need a budget of 9500.

      Antenna  Tenant       Today   Old rule
      TV       TV Serra     N 60 m  N 60 m
      FM       Rádio Ipê    N 48 m  N 54 m
      Link     RÁDIO IPÊ    N 36 m  N 48 m
      Cell     Sabiá Móvel  -       N 42 m

      Load in kN·m       Today  Old rule
      From 0° at 40 m/s  251.2     308.3
      Worst              251.2     308.3

      Today's arrangement breaks these rules:
        Its worst load is 15.2 kN·m over the limit.

      The old rule's arrangement, which is only for comparison, breaks these rules:
        Its worst load is 72.3 kN·m over the limit.

      """
  })
}

test "--kn rounds a half up, and shows a calm as 0.0" with scenarios {
  site = `
    {"load_limit_nm": 22100,
    "winds": [{"from_deg": 0, "speed_ms": 20},
              {"from_deg": 90, "speed_ms": 3},
              {"from_deg": 180, "speed_ms": 0}],
    "faces": [{"name": "N", "bearing_deg": 0, "mounts_m": [30]}],
    "antennas": [
      {"name": "TV", "tenant": "TV Serra", "length_m": 2.5, "width_m": 1, "depth_m": 0.3,
       "lowest_height_m": 30, "today": {"face": "N", "height_m": 30}}]}
    `
  with_site(site, () => {
    run = run_command("--kn site.json")
    expect run.exit_code == 0 and run.stderr == ""
    expect run.stdout == """
      There is room. The proposed arrangement's worst load is 22.1 kN·m, within the limit of 22.1 kN·m.
      No arrangement is lighter.

      Antenna  Tenant    Today   Old rule  Proposed
      TV       TV Serra  N 30 m  N 30 m    N 30 m

      Load in kN·m        Today  Old rule  Proposed
      From 0° at 20 m/s    22.1      22.1      22.1
      From 90° at 3 m/s     0.1       0.1       0.1
      From 180° at 0 m/s    0.0       0.0       0.0
      Worst                22.1      22.1      22.1

      No moves are needed.

      Today's arrangement breaks no rule.

      The old rule's arrangement, which is only for comparison, breaks no rule.

      """
  })
}

test "--kn shows a slight excess as 0.1" with scenarios {
  site = `
    {"load_limit_nm": 8800,
    "winds": [{"from_deg": 0, "speed_ms": 20}],
    "faces": [{"name": "N", "bearing_deg": 0, "mounts_m": [20, 30]}],
    "antennas": [
      {"name": "Link", "tenant": "Rádio Ipê", "length_m": 1, "width_m": 1, "depth_m": 0.3,
       "lowest_height_m": 20, "today": {"face": "N", "height_m": 30}}]}
    `
  with_site(site, () => {
    run = run_command("--kn site.json")
    expect run.exit_code == 0 and run.stderr == ""
    expect run.stdout == """
      There is room. The proposed arrangement's worst load is 5.9 kN·m, within the limit of 8.8 kN·m.
      No arrangement is lighter.

      Antenna  Tenant     Today   Old rule  Proposed
      Link     Rádio Ipê  N 30 m  N 30 m    N 20 m

      Load in kN·m       Today  Old rule  Proposed
      From 0° at 20 m/s    8.8       8.8       5.9
      Worst                8.8       8.8       5.9

      Moves (take down all that move before putting any up):
        Move Link from N 30 m to N 20 m.

      Today's arrangement breaks these rules:
        Its worst load is 0.1 kN·m over the limit.

      The old rule's arrangement, which is only for comparison, breaks these rules:
        Its worst load is 0.1 kN·m over the limit.

      """
  })
}

test "--kn gives the limit that would be needed" with scenarios {
  site = `
    {"load_limit_nm": 100000,
    "winds": [{"from_deg": 0, "speed_ms": 40}],
    "faces": [{"name": "N", "bearing_deg": 0, "mounts_m": [30, 36, 42]}],
    "antennas": [
      {"name": "TV", "tenant": "TV Serra", "length_m": 2, "width_m": 1, "depth_m": 0.3,
       "lowest_height_m": 42, "today": {"face": "N", "height_m": 42}, "fixed": true},
      {"name": "Cell", "tenant": "Sabiá Móvel", "length_m": 2, "width_m": 0.35, "depth_m": 0.3,
       "lowest_height_m": 30}]}
    `
  with_site(site, () => {
    run = run_command("--kn site.json")
    expect run.exit_code == 1 and run.stderr == ""
    expect run.stdout == """
      There is no room. No arrangement keeps the placement rules and the limit of 100.0 kN·m.
      The lightest one found that keeps the placement rules would need a limit of 123.5 kN·m.

      Antenna     Tenant       Today   Old rule
      TV (fixed)  TV Serra     N 42 m  N 42 m
      Cell        Sabiá Móvel  -       N 36 m

      Load in kN·m       Today  Old rule
      From 0° at 40 m/s   98.8     128.4
      Worst               98.8     128.4

      Today's arrangement breaks no rule.

      The old rule's arrangement, which is only for comparison, breaks these rules:
        Its worst load is 28.4 kN·m over the limit.

      """
  })
}

test "--kn has no thousands separator" with scenarios {
  site = `
    {"load_limit_nm": 1000000000000,
    "winds": [{"from_deg": 0, "speed_ms": 50}],
    "faces": [{"name": "N", "bearing_deg": 0, "mounts_m": [200, 300]}],
    "antennas": [
      {"name": "TV", "tenant": "TV Serra", "length_m": 12, "width_m": 2, "depth_m": 1,
       "lowest_height_m": 200, "today": {"face": "N", "height_m": 300}}]}
    `
  with_site(site, () => {
    run = run_command("--kn site.json")
    expect run.exit_code == 0 and run.stderr == ""
    expect run.stdout == """
      There is room. The proposed arrangement's worst load is 8820.0 kN·m, within the limit of 1000000000.0 kN·m.
      No arrangement is lighter.

      Antenna  Tenant    Today    Old rule  Proposed
      TV       TV Serra  N 300 m  N 300 m   N 200 m

      Load in kN·m         Today  Old rule  Proposed
      From 0° at 50 m/s  13230.0   13230.0    8820.0
      Worst              13230.0   13230.0    8820.0

      Moves (take down all that move before putting any up):
        Move TV from N 300 m to N 200 m.

      Today's arrangement breaks no rule.

      The old rule's arrangement, which is only for comparison, breaks no rule.

      """
  })
}

test "the limit that --kn says is needed is enough, though the nearest tenth isn't" with scenarios {
  with_site(ipe_json.replace("236000", "182000"), () => {
    run = run_command("--kn site.json")
    expect run.exit_code == 1 and run.stdout.lines()[1].ends_with("need a limit of 182.1 kN·m.")
  })
}

test "--kn doesn't say that a limit is both too low and enough" with scenarios {
  with_site(serra_json.replace("290000", "270765"), () => {
    run = run_command("--kn site.json")
    expect run.exit_code == 1
      and run.stdout.lines()[..2] == [
        "There is no room. No arrangement keeps the placement rules and the limit of 270.7 kN·m.",
        "The lightest one found that keeps the placement rules would need a limit of 270.8 kN·m.",
      ]
  })
}

test "two faces with one bearing exit with 2" with scenarios {
  faces = `
    {"name": "N", "bearing_deg": 0, "mounts_m": [30]},
    {"name": "Norte", "bearing_deg": 0, "mounts_m": [30]}
    `
  with_site(faces_json(faces, ["A", "B"]), () => {
    expect run_command(each("site.json", "--budget 0 --kn site.json")) == CommandResult {
      exit_code: 2,
      stderr: "mast: site.json: faces N and Norte have the same bearing\n",
    }
  })
}

test "two faces with one bearing exit with 2, even if their heights differ" with scenarios {
  faces = `
    {"name": "N", "bearing_deg": 0, "mounts_m": [30]},
    {"name": "SE", "bearing_deg": 120, "mounts_m": [30]},
    {"name": "Sudeste", "bearing_deg": 120.0, "mounts_m": [31]}
    `
  with_site(faces_json(faces, ["A", "B", "C"]), () => {
    expect run_command("--cheapest site.json") == CommandResult {
      exit_code: 2,
      stderr: "mast: site.json: faces SE and Sudeste have the same bearing\n",
    }
  })
}

test "a misspelled tenant exits with 2, whatever the options" with scenarios {
  tenant = each("Radio Ipe", "Rádio\u{a0}Ipê")
  with_site(ipe_json.replace("236000", "270000").replace("RÁDIO IPÊ", tenant), () => {
    expect run_command(each("--budget 2000 site.json", "site.json")) == CommandResult {
      exit_code: 2,
      stderr: "mast: site.json: Link could move, but its tenant {tenant} isn't listed\n",
    }
  })
}

// T5's antennas come first, but are fixed.
test "the first antenna that could move with an unlisted tenant is named" with scenarios {
  tenants = ["T0", "T2", "T3", "T4", "T6"].map(name => {
    `{"name": "NAME", "outage_cost": 0}`.replace("NAME", name)
  })

  with_site(
    crowded_json.replace(`"faces"`, "\"tenants\": [{tenants.join(", ")}], \"faces\""),
    () => {
      expect run_command("--effort 1 site.json") == CommandResult {
        exit_code: 2,
        stderr: "mast: site.json: a17 could move, but its tenant T7 isn't listed\n",
      }
    },
  )
}
