// These tests run the real main on a simulated machine.
import glue
import sim
import server/scenarios { CommandResult, run_command }
import ./legacy { Legacy }
import ./samples { crowded_json, ipe_json, serra_json }
import ./site { Site }

// Runs a test's commands on a machine that has this text in site.json.
fn with_site(site: Str, scene: fn()) {
  scenarios.run(main, autostart: false, files: [("site.json", site)], scene)
}

const serra_report: Str = embed "../examples/serra.txt"

test "the example's report" with scenarios {
  with_site(serra_json, () => {
    expect run_command("site.json") == CommandResult { stdout: serra_report }
  })
}

test "the lightest arrangement is offered when it meets the limit exactly" with scenarios {
  with_site(serra_json.replace("290000", "270766"), () => {
    expect run_command("site.json").exit_code == 0
  })
}

test "nothing is proposed when it's one newton metre over" with scenarios {
  with_site(serra_json.replace("290000", "270765"), () => {
    run = run_command("site.json")
    expect run.exit_code == 1 and run.stdout.starts_with("There is no room.")
    expect run.stdout.contains("would need a limit of 270766 N·m")
    expect run.stdout.contains(
      "Today's arrangement breaks these rules:\n  Its worst load is 8142 N·m"
    )
    expect not run.stdout.contains("Proposed") and not run.stdout.contains("Moves")
  })
}

// On either face the load is 0.735 × 1600 × 1 × 0.2 × 50 = 11760, but floats make the south's a
// little more.
test "a load that's a whole number costs neither a move nor the room" with scenarios {
  site = `
    {"load_limit_nm": 11760, "winds": [{"from_deg": 0, "speed_ms": 40}],
    "faces": [{"name": "N", "bearing_deg": 0, "mounts_m": [50]},
              {"name": "S", "bearing_deg": 180, "mounts_m": [50]}],
    "antennas": [{"name": "FM", "tenant": "t", "length_m": 1, "width_m": 0.2, "depth_m": 0.5,
                  "lowest_height_m": 0, "today": {"face": "S", "height_m": 50}, "fixed": false}]}
    `
  with_site(site.replace("false", each("false", "true")), () => {
    run = run_command("site.json")
    expect run.exit_code == 0 and run.stdout.contains("No moves are needed.")
  })
}

test "an antenna that no mount suits is named" with scenarios {
  too_high = serra_json.replace(`"lowest_height_m": 36`, `"lowest_height_m": 55`)
  with_site(
    too_high.replace(`"lowest_height_m": 55, "today"`, `"lowest_height_m": 61, "today"`),
    () => {
      run = run_command("site.json")
      expect run.exit_code == 1
      expect run.stdout.lines()[1..4] == [
        "None was found that keeps the placement rules.",
        "TV is fixed to a mount that's too low or points the wrong way.",
        "Cell-2 has no mount that's high enough and points the right way.",
      ]
    },
  )
}

test "an empty mast needs no moves" with scenarios {
  wind = `{"from_deg": 0, "speed_ms": 30}`
  with_site(`{"load_limit_nm": 0, "faces": [], "antennas": [], "winds": [` + wind + "]}", () => {
    run = run_command("site.json")
    expect run.exit_code == 0 and run.stdout.contains("No moves are needed.")
  })
}

test "a missing or invalid site exits with 2" with scenarios {
  with_site(serra_json.replace("Pager", "FM"), () => {
    expect run_command("x")
      == CommandResult { exit_code: 2, stderr: "mast: \"x\": no such file or folder\n" }
    expect run_command("site.json")
      == CommandResult { exit_code: 2, stderr: "mast: site.json: two antennas are named FM\n" }
  })
}

test "nothing is reported if the Python module fails" with scenarios {
  Legacy.leverages.answer_next(:failed(glue.LibraryError { message: "division by zero" }))
  with_site(serra_json, () => {
    expect run_command("site.json") == CommandResult {
      exit_code: 4,
      stderr: "mast: the Python module failed: division by zero\n",
    }
  })
}

// A call panics if Python's process ends during it, or if it calls `sys.exit`.
type DyingPython {}

DyingPython is Legacy {
  fn leverages(self, _site: Site) -> Legacy.leverages { panic("the process ended") }
  fn highest_free(self, _site: Site) -> Legacy.highest_free { panic("the process ended") }
}

test "a Python module that dies exits with 4" with scenarios, Legacy = DyingPython {} {
  sim.allow_panics(1)
  with_site(serra_json, () => {
    run = run_command("site.json")
    expect run.exit_code == 4 and run.stdout == ""
    expect run.stderr.contains("mast: the Python module failed: it crashed")
  })
}

test "the cheapest offer moves one antenna where that's enough" with scenarios {
  with_site(serra_json, () => {
    run = run_command("--cheapest site.json")
    expect run.exit_code == 0 and run.stderr == ""
    expect run.stdout == """
      There is room. The proposed arrangement's worst load is 280032 N·m, within the limit of 290000 N·m.
      No arrangement within the limit is cheaper.

      Antenna     Tenant        Today    Old rule  Proposed
      TV (fixed)  TV Serra      N 60 m   N 60 m    N 60 m
      FM          Rádio Ipê     N 48 m   N 54 m    N 48 m
      Link        Rádio Ipê     SW 54 m  SE 54 m   SW 30 m
      Pager       Defesa Civil  SE 30 m  SW 54 m   SE 30 m
      Cell-1      Sabiá Móvel   -        N 48 m    N 30 m
      Cell-2      Sabiá Móvel   -        SE 48 m   SE 36 m

      Load in N·m           Today  Old rule  Proposed
      From 0° at 30 m/s    142334    190988    151068
      From 90° at 32 m/s   145540    191735    144858
      From 135° at 35 m/s  207729    311051    230686
      From 225° at 38 m/s  278907    318206    280032
      Worst                278907    318206    280032

      Moves (take down all that move before putting any up):
        Move Link from SW 54 m to SW 30 m.
        Install Cell-1 at N 30 m.
        Install Cell-2 at SE 36 m.

      Cost of the moves: 1
        Rádio Ipê: 1 (outage 0, Link 1)

      Today's arrangement breaks no rule.

      The old rule's arrangement, which is only for comparison, breaks these rules:
        TV and FM are closer than their required separation.
        Link points the wrong way.
        FM and Cell-1 are closer than their required separation.
        FM and Cell-2 are closer than their required separation.
        Its worst load is 28206 N·m over the limit.

      """
  })
}

test "the cheapest offer costs nothing where installing is enough" with scenarios {
  with_site(serra_json.replace("290000", "319417"), () => {
    run = run_command("--cheapest site.json")
    expect run.exit_code == 0 and run.stderr == ""
    expect run.stdout == """
      There is room. The proposed arrangement's worst load is 319417 N·m, within the limit of 319417 N·m.
      No arrangement within the limit is cheaper.

      Antenna     Tenant        Today    Old rule  Proposed
      TV (fixed)  TV Serra      N 60 m   N 60 m    N 60 m
      FM          Rádio Ipê     N 48 m   N 54 m    N 48 m
      Link        Rádio Ipê     SW 54 m  SE 54 m   SW 54 m
      Pager       Defesa Civil  SE 30 m  SW 54 m   SE 30 m
      Cell-1      Sabiá Móvel   -        N 48 m    N 30 m
      Cell-2      Sabiá Móvel   -        SE 48 m   SE 36 m

      Load in N·m           Today  Old rule  Proposed
      From 0° at 30 m/s    142334    190988    170748
      From 90° at 32 m/s   145540    191735    172804
      From 135° at 35 m/s  207729    311051    251263
      From 225° at 38 m/s  278907    318206    319417
      Worst                278907    318206    319417

      Moves (take down all that move before putting any up):
        Install Cell-1 at N 30 m.
        Install Cell-2 at SE 36 m.

      Cost of the moves: 0

      Today's arrangement breaks no rule.

      The old rule's arrangement, which is only for comparison, breaks these rules:
        TV and FM are closer than their required separation.
        Link points the wrong way.
        FM and Cell-1 are closer than their required separation.
        FM and Cell-2 are closer than their required separation.

      """
  })
}

test "the cheapest offer pays a tenant's outage once, however it's spelled" with scenarios {
  with_site(ipe_json, () => {
    run = run_command("--cheapest site.json")
    expect run.exit_code == 0 and run.stderr == ""
    expect run.stdout == """
      There is room. The proposed arrangement's worst load is 224381 N·m, within the limit of 236000 N·m.
      No arrangement within the limit is cheaper.

      Antenna  Tenant       Today   Old rule  Proposed
      TV       TV Serra     N 60 m  N 60 m    N 60 m
      FM       Rádio Ipê    N 48 m  N 54 m    N 30 m
      Link     RÁDIO IPÊ    N 36 m  N 48 m    N 18 m
      Cell     Sabiá Móvel  -       N 42 m    N 24 m

      Load in N·m         Today  Old rule  Proposed
      From 0° at 40 m/s  251194    308348    224381
      Worst              251194    308348    224381

      Moves (take down all that move before putting any up):
        Move FM from N 48 m to N 30 m.
        Move Link from N 36 m to N 18 m.
        Install Cell at N 24 m.

      Cost of the moves: 9500
        Rádio Ipê: 9500 (outage 5000, FM 3000, Link 1500)

      Today's arrangement breaks these rules:
        Its worst load is 15194 N·m over the limit.

      The old rule's arrangement, which is only for comparison, breaks these rules:
        Its worst load is 72348 N·m over the limit.

      """
  })
}

test "with no option, costs make no difference" with scenarios {
  with_site(ipe_json, () => {
    run = run_command("site.json")
    expect run.exit_code == 0 and run.stderr == ""
    expect run.stdout == """
      There is room. The proposed arrangement's worst load is 182045 N·m, within the limit of 236000 N·m.
      No arrangement is lighter.

      Antenna  Tenant       Today   Old rule  Proposed
      TV       TV Serra     N 60 m  N 60 m    N 42 m
      FM       Rádio Ipê    N 48 m  N 54 m    N 30 m
      Link     RÁDIO IPÊ    N 36 m  N 48 m    N 18 m
      Cell     Sabiá Móvel  -       N 42 m    N 24 m

      Load in N·m         Today  Old rule  Proposed
      From 0° at 40 m/s  251194    308348    182045
      Worst              251194    308348    182045

      Moves (take down all that move before putting any up):
        Move TV from N 60 m to N 42 m.
        Move FM from N 48 m to N 30 m.
        Move Link from N 36 m to N 18 m.
        Install Cell at N 24 m.

      Today's arrangement breaks these rules:
        Its worst load is 15194 N·m over the limit.

      The old rule's arrangement, which is only for comparison, breaks these rules:
        Its worst load is 72348 N·m over the limit.

      """
  })
}

test "a listed tenant with no antenna exits with 2" with scenarios {
  with_site(ipe_json.replace(`"name": "TV Serra"`, `"name": "TV Sierra"`), () => {
    expect run_command(each("--cheapest site.json", "site.json")) == CommandResult {
      exit_code: 2,
      stderr: "mast: site.json: tenant TV Sierra has no antenna\n",
    }
  })
}

test "a budget buys the lightest arrangement that it covers" with scenarios {
  with_site(ipe_json, () => {
    run = run_command("--budget 16500 site.json")
    expect run.exit_code == 0 and run.stderr == ""
    expect run.stdout == """
      There is room. The proposed arrangement's worst load is 207447 N·m, within the limit of 236000 N·m.
      No arrangement within the budget of 16500 is lighter.

      Antenna  Tenant       Today   Old rule  Proposed
      TV       TV Serra     N 60 m  N 60 m    N 42 m
      FM       Rádio Ipê    N 48 m  N 54 m    N 48 m
      Link     RÁDIO IPÊ    N 36 m  N 48 m    N 18 m
      Cell     Sabiá Móvel  -       N 42 m    N 24 m

      Load in N·m         Today  Old rule  Proposed
      From 0° at 40 m/s  251194    308348    207447
      Worst              251194    308348    207447

      Moves (take down all that move before putting any up):
        Move TV from N 60 m to N 42 m.
        Move Link from N 36 m to N 18 m.
        Install Cell at N 24 m.

      Cost of the moves: 16500
        TV Serra: 10000 (outage 8000, TV 2000)
        RÁDIO IPÊ: 6500 (outage 5000, Link 1500)

      Today's arrangement breaks these rules:
        Its worst load is 15194 N·m over the limit.

      The old rule's arrangement, which is only for comparison, breaks these rules:
        Its worst load is 72348 N·m over the limit.

      """
  })
}

test "a budget that's one short is told what it would need" with scenarios {
  with_site(ipe_json, () => {
    run = run_command("--budget 9499 site.json")
    expect run.exit_code == 5 and run.stderr == ""
    expect run.stdout == """
      Over budget. No arrangement within the limit costs 9499 or less.
      The cheapest one found would need a budget of 9500.

      Antenna  Tenant       Today   Old rule
      TV       TV Serra     N 60 m  N 60 m
      FM       Rádio Ipê    N 48 m  N 54 m
      Link     RÁDIO IPÊ    N 36 m  N 48 m
      Cell     Sabiá Móvel  -       N 42 m

      Load in N·m         Today  Old rule
      From 0° at 40 m/s  251194    308348
      Worst              251194    308348

      Today's arrangement breaks these rules:
        Its worst load is 15194 N·m over the limit.

      The old rule's arrangement, which is only for comparison, breaks these rules:
        Its worst load is 72348 N·m over the limit.

      """
  })
}

test "where there's no room, the budget isn't blamed" with scenarios {
  with_site(ipe_json.replace("236000", "182044"), () => {
    run = run_command("--budget 0 site.json")
    expect run.exit_code == 1 and run.stderr == ""
    expect run.stdout == """
      There is no room. No arrangement keeps the placement rules and the limit of 182044 N·m.
      The lightest one found that keeps the placement rules would need a limit of 182045 N·m.

      Antenna  Tenant       Today   Old rule
      TV       TV Serra     N 60 m  N 60 m
      FM       Rádio Ipê    N 48 m  N 54 m
      Link     RÁDIO IPÊ    N 36 m  N 48 m
      Cell     Sabiá Móvel  -       N 42 m

      Load in N·m         Today  Old rule
      From 0° at 40 m/s  251194    308348
      Worst              251194    308348

      Today's arrangement breaks these rules:
        Its worst load is 69150 N·m over the limit.

      The old rule's arrangement, which is only for comparison, breaks these rules:
        Its worst load is 126304 N·m over the limit.

      """
  })
}

test "a budget may be met exactly, and be as great as a million million" with scenarios {
  with_site(ipe_json, () => {
    expect run_command("--budget 9500 site.json").stdout.contains("Cost of the moves: 9500\n")
    expect run_command("--budget 1000000000000 site.json").stdout.contains("""
      Cost of the moves: 19500
        TV Serra: 10000 (outage 8000, TV 2000)
        Rádio Ipê: 9500 (outage 5000, FM 3000, Link 1500)

      """)
  })
}

test "a budget that's out of range, or given with --cheapest, exits with 2" with scenarios {
  with_site(ipe_json, () => {
    for options in [
      "--budget -1",
      "--budget 1000000000001",
      "--budget 1.5",
      "--cheapest --budget 0",
    ] {
      run = run_command("{options} site.json")
      expect run.exit_code == 2 and run.stdout == "" and run.stderr.contains("--budget")
    }
  })
}

// Returns that example with another list of tenants.
fn ipe_with_tenants(tenants: Str) -> Text {
  (start, _) = ipe_json.cut_text(`"tenants"`)
  "{start}\"tenants\": [{tenants}]}"
}

test "an unlisted tenant has one line however it's spelled, even if its moves are free"
    with scenarios {
  site = ipe_with_tenants("")
    .replace("RÁDIO IPÊ", ` Ra\u0301dio Ipê `)
    .replace(`"move_cost": 3000`, `"move_cost": 0`)
    .replace(`"move_cost": 1500`, `"move_cost": 0`)
  with_site(site, () => {
    expect run_command(each("--cheapest site.json", "--budget 0 site.json")).stdout
      .contains("\n\nCost of the moves: 0\n  Rádio Ipê: 0 (outage 0, FM 0, Link 0)\n\n")
  })
}

test "--kn gives the loads and the limit in kilonewton metres" with scenarios {
  with_site(ipe_json, () => {
    run = run_command("--kn site.json")
    expect run.exit_code == 0 and run.stderr == ""
    expect run.stdout == """
      There is room. The proposed arrangement's worst load is 182.0 kN·m, within the limit of 236.0 kN·m.
      No arrangement is lighter.

      Antenna  Tenant       Today   Old rule  Proposed
      TV       TV Serra     N 60 m  N 60 m    N 42 m
      FM       Rádio Ipê    N 48 m  N 54 m    N 30 m
      Link     RÁDIO IPÊ    N 36 m  N 48 m    N 18 m
      Cell     Sabiá Móvel  -       N 42 m    N 24 m

      Load in kN·m       Today  Old rule  Proposed
      From 0° at 40 m/s  251.2     308.3     182.0
      Worst              251.2     308.3     182.0

      Moves (take down all that move before putting any up):
        Move TV from N 60 m to N 42 m.
        Move FM from N 48 m to N 30 m.
        Move Link from N 36 m to N 18 m.
        Install Cell at N 24 m.

      Today's arrangement breaks these rules:
        Its worst load is 15.2 kN·m over the limit.

      The old rule's arrangement, which is only for comparison, breaks these rules:
        Its worst load is 72.3 kN·m over the limit.

      """
  })
}

test "--kn leaves the costs as they are" with scenarios {
  with_site(serra_json, () => {
    run = run_command("--kn --cheapest site.json")
    expect run.exit_code == 0 and run.stderr == ""
    expect run.stdout == """
      There is room. The proposed arrangement's worst load is 280.0 kN·m, within the limit of 290.0 kN·m.
      No arrangement within the limit is cheaper.

      Antenna     Tenant        Today    Old rule  Proposed
      TV (fixed)  TV Serra      N 60 m   N 60 m    N 60 m
      FM          Rádio Ipê     N 48 m   N 54 m    N 48 m
      Link        Rádio Ipê     SW 54 m  SE 54 m   SW 30 m
      Pager       Defesa Civil  SE 30 m  SW 54 m   SE 30 m
      Cell-1      Sabiá Móvel   -        N 48 m    N 30 m
      Cell-2      Sabiá Móvel   -        SE 48 m   SE 36 m

      Load in kN·m         Today  Old rule  Proposed
      From 0° at 30 m/s    142.3     191.0     151.1
      From 90° at 32 m/s   145.5     191.7     144.9
      From 135° at 35 m/s  207.7     311.1     230.7
      From 225° at 38 m/s  278.9     318.2     280.0
      Worst                278.9     318.2     280.0

      Moves (take down all that move before putting any up):
        Move Link from SW 54 m to SW 30 m.
        Install Cell-1 at N 30 m.
        Install Cell-2 at SE 36 m.

      Cost of the moves: 1
        Rádio Ipê: 1 (outage 0, Link 1)

      Today's arrangement breaks no rule.

      The old rule's arrangement, which is only for comparison, breaks these rules:
        TV and FM are closer than their required separation.
        Link points the wrong way.
        FM and Cell-1 are closer than their required separation.
        FM and Cell-2 are closer than their required separation.
        Its worst load is 28.2 kN·m over the limit.

      """
  })
}

test "--kn leaves the budgets as they are" with scenarios {
  with_site(ipe_json, () => {
    run = run_command("--budget 9499 --kn site.json")
    expect run.exit_code == 5 and run.stderr == ""
    expect run.stdout == """
      Over budget. No arrangement within the limit costs 9499 or less.
      The cheapest one found would need a budget of 9500.

      Antenna  Tenant       Today   Old rule
      TV       TV Serra     N 60 m  N 60 m
      FM       Rádio Ipê    N 48 m  N 54 m
      Link     RÁDIO IPÊ    N 36 m  N 48 m
      Cell     Sabiá Móvel  -       N 42 m

      Load in kN·m       Today  Old rule
      From 0° at 40 m/s  251.2     308.3
      Worst              251.2     308.3

      Today's arrangement breaks these rules:
        Its worst load is 15.2 kN·m over the limit.

      The old rule's arrangement, which is only for comparison, breaks these rules:
        Its worst load is 72.3 kN·m over the limit.

      """
  })
}

test "--kn rounds a half up, and shows a calm as 0.0" with scenarios {
  site = `
    {"load_limit_nm": 22100,
    "winds": [{"from_deg": 0, "speed_ms": 20},
              {"from_deg": 90, "speed_ms": 3},
              {"from_deg": 180, "speed_ms": 0}],
    "faces": [{"name": "N", "bearing_deg": 0, "mounts_m": [30]}],
    "antennas": [
      {"name": "TV", "tenant": "TV Serra", "length_m": 2.5, "width_m": 1, "depth_m": 0.3,
       "lowest_height_m": 30, "today": {"face": "N", "height_m": 30}}]}
    `
  with_site(site, () => {
    run = run_command("--kn site.json")
    expect run.exit_code == 0 and run.stderr == ""
    expect run.stdout == """
      There is room. The proposed arrangement's worst load is 22.1 kN·m, within the limit of 22.1 kN·m.
      No arrangement is lighter.

      Antenna  Tenant    Today   Old rule  Proposed
      TV       TV Serra  N 30 m  N 30 m    N 30 m

      Load in kN·m        Today  Old rule  Proposed
      From 0° at 20 m/s    22.1      22.1      22.1
      From 90° at 3 m/s     0.1       0.1       0.1
      From 180° at 0 m/s    0.0       0.0       0.0
      Worst                22.1      22.1      22.1

      No moves are needed.

      Today's arrangement breaks no rule.

      The old rule's arrangement, which is only for comparison, breaks no rule.

      """
  })
}

test "--kn shows a slight excess as 0.1" with scenarios {
  site = `
    {"load_limit_nm": 8800,
    "winds": [{"from_deg": 0, "speed_ms": 20}],
    "faces": [{"name": "N", "bearing_deg": 0, "mounts_m": [20, 30]}],
    "antennas": [
      {"name": "Link", "tenant": "Rádio Ipê", "length_m": 1, "width_m": 1, "depth_m": 0.3,
       "lowest_height_m": 20, "today": {"face": "N", "height_m": 30}}]}
    `
  with_site(site, () => {
    run = run_command("--kn site.json")
    expect run.exit_code == 0 and run.stderr == ""
    expect run.stdout == """
      There is room. The proposed arrangement's worst load is 5.9 kN·m, within the limit of 8.8 kN·m.
      No arrangement is lighter.

      Antenna  Tenant     Today   Old rule  Proposed
      Link     Rádio Ipê  N 30 m  N 30 m    N 20 m

      Load in kN·m       Today  Old rule  Proposed
      From 0° at 20 m/s    8.8       8.8       5.9
      Worst                8.8       8.8       5.9

      Moves (take down all that move before putting any up):
        Move Link from N 30 m to N 20 m.

      Today's arrangement breaks these rules:
        Its worst load is 0.1 kN·m over the limit.

      The old rule's arrangement, which is only for comparison, breaks these rules:
        Its worst load is 0.1 kN·m over the limit.

      """
  })
}

test "--kn gives the limit that would be needed" with scenarios {
  site = `
    {"load_limit_nm": 100000,
    "winds": [{"from_deg": 0, "speed_ms": 40}],
    "faces": [{"name": "N", "bearing_deg": 0, "mounts_m": [30, 36, 42]}],
    "antennas": [
      {"name": "TV", "tenant": "TV Serra", "length_m": 2, "width_m": 1, "depth_m": 0.3,
       "lowest_height_m": 42, "today": {"face": "N", "height_m": 42}, "fixed": true},
      {"name": "Cell", "tenant": "Sabiá Móvel", "length_m": 2, "width_m": 0.35, "depth_m": 0.3,
       "lowest_height_m": 30}]}
    `
  with_site(site, () => {
    run = run_command("--kn site.json")
    expect run.exit_code == 1 and run.stderr == ""
    expect run.stdout == """
      There is no room. No arrangement keeps the placement rules and the limit of 100.0 kN·m.
      The lightest one found that keeps the placement rules would need a limit of 123.5 kN·m.

      Antenna     Tenant       Today   Old rule
      TV (fixed)  TV Serra     N 42 m  N 42 m
      Cell        Sabiá Móvel  -       N 36 m

      Load in kN·m       Today  Old rule
      From 0° at 40 m/s   98.8     128.4
      Worst               98.8     128.4

      Today's arrangement breaks no rule.

      The old rule's arrangement, which is only for comparison, breaks these rules:
        Its worst load is 28.4 kN·m over the limit.

      """
  })
}

test "--kn has no thousands separator" with scenarios {
  site = `
    {"load_limit_nm": 1000000000000,
    "winds": [{"from_deg": 0, "speed_ms": 50}],
    "faces": [{"name": "N", "bearing_deg": 0, "mounts_m": [200, 300]}],
    "antennas": [
      {"name": "TV", "tenant": "TV Serra", "length_m": 12, "width_m": 2, "depth_m": 1,
       "lowest_height_m": 200, "today": {"face": "N", "height_m": 300}}]}
    `
  with_site(site, () => {
    run = run_command("--kn site.json")
    expect run.exit_code == 0 and run.stderr == ""
    expect run.stdout == """
      There is room. The proposed arrangement's worst load is 8820.0 kN·m, within the limit of 1000000000.0 kN·m.
      No arrangement is lighter.

      Antenna  Tenant    Today    Old rule  Proposed
      TV       TV Serra  N 300 m  N 300 m   N 200 m

      Load in kN·m         Today  Old rule  Proposed
      From 0° at 50 m/s  13230.0   13230.0    8820.0
      Worst              13230.0   13230.0    8820.0

      Moves (take down all that move before putting any up):
        Move TV from N 300 m to N 200 m.

      Today's arrangement breaks no rule.

      The old rule's arrangement, which is only for comparison, breaks no rule.

      """
  })
}

test "the limit that --kn says is needed is enough, though the nearest tenth isn't" with scenarios {
  with_site(ipe_json.replace("236000", "182000"), () => {
    run = run_command("--kn site.json")
    expect run.exit_code == 1 and run.stdout.lines()[1].ends_with("need a limit of 182.1 kN·m.")
  })
}

test "--kn doesn't say that a limit is both too low and enough" with scenarios {
  with_site(serra_json.replace("290000", "270765"), () => {
    run = run_command("--kn site.json")
    expect run.exit_code == 1
      and run.stdout.lines()[..2] == [
        "There is no room. No arrangement keeps the placement rules and the limit of 270.7 kN·m.",
        "The lightest one found that keeps the placement rules would need a limit of 270.8 kN·m.",
      ]
  })
}

// Face N is filled from the top, and each antenna on it could go one mount lower. FM is in the way
// on face S, and a new antenna needs the top of the mast.
fn top_filled_json() -> Text {
  var antennas = ""
  for height in 22..=60 by 2 {
    antennas += """
      \{"name": "A{height}", "tenant": "T", "length_m": 1, "width_m": 0.5, "depth_m": 0.2,
       "lowest_height_m": {height - 2}, "points": \{"bearing_deg": 0, "within_deg": 30},
       "move_cost": 1000, "today": \{"face": "N", "height_m": {height}}},
      """
  }

  site = `
    {"load_limit_nm": 1000000, "winds": [{"from_deg": 0, "speed_ms": 35}],
    "faces": [
      {"name": "N", "bearing_deg": 0, "mounts_m":
        [20, 22, 24, 26, 28, 30, 32, 34, 36, 38, 40, 42, 44, 46, 48, 50, 52, 54, 56, 58, 60]},
      {"name": "S", "bearing_deg": 180, "mounts_m": [20, 58, 60]}],
    "antennas": [
      FACE_N
      {"name": "FM", "tenant": "T", "length_m": 4, "width_m": 0.5, "depth_m": 0.2,
       "lowest_height_m": 20, "move_cost": 1000, "today": {"face": "S", "height_m": 58}},
      {"name": "New", "tenant": "T", "length_m": 1, "width_m": 0.5, "depth_m": 0.2,
       "lowest_height_m": 60}]}
    `
  site.replace("FACE_N", antennas)
}

test "the cheapest way to clear the top of a full face is found" with scenarios {
  with_site(top_filled_json(), () => {
    run = run_command("--cheapest site.json")
    expect run.exit_code == 0 and run.stderr == ""
    expect run.stdout == """
      There is room. The proposed arrangement's worst load is 432190 N·m, within the limit of 1000000 N·m.
      No arrangement within the limit is cheaper.

      Antenna  Tenant  Today   Old rule  Proposed
      A22      T       N 22 m  N 60 m    N 22 m
      A24      T       N 24 m  S 60 m    N 24 m
      A26      T       N 26 m  N 58 m    N 26 m
      A28      T       N 28 m  S 58 m    N 28 m
      A30      T       N 30 m  N 56 m    N 30 m
      A32      T       N 32 m  N 54 m    N 32 m
      A34      T       N 34 m  N 52 m    N 34 m
      A36      T       N 36 m  N 50 m    N 36 m
      A38      T       N 38 m  N 48 m    N 38 m
      A40      T       N 40 m  N 46 m    N 40 m
      A42      T       N 42 m  N 44 m    N 42 m
      A44      T       N 44 m  N 42 m    N 44 m
      A46      T       N 46 m  N 40 m    N 46 m
      A48      T       N 48 m  N 38 m    N 48 m
      A50      T       N 50 m  N 36 m    N 50 m
      A52      T       N 52 m  N 34 m    N 52 m
      A54      T       N 54 m  N 32 m    N 54 m
      A56      T       N 56 m  N 30 m    N 56 m
      A58      T       N 58 m  N 28 m    N 58 m
      A60      T       N 60 m  N 26 m    N 60 m
      FM       T       S 58 m  N 24 m    S 20 m
      New      T       -       N 22 m    S 60 m

      Load in N·m         Today  Old rule  Proposed
      From 0° at 35 m/s  473607    454699    432190
      Worst              473607    454699    432190

      Moves (take down all that move before putting any up):
        Move FM from S 58 m to S 20 m.
        Install New at S 60 m.

      Cost of the moves: 1000
        T: 1000 (outage 0, FM 1000)

      Today's arrangement breaks no rule.

      The old rule's arrangement, which is only for comparison, breaks these rules:
        A24 points the wrong way.
        A28 points the wrong way.
        A46 is below its lowest useful height.
        A48 is below its lowest useful height.
        A50 is below its lowest useful height.
        A52 is below its lowest useful height.
        A54 is below its lowest useful height.
        A56 is below its lowest useful height.
        A58 is below its lowest useful height.
        A60 is below its lowest useful height.
        A60 and FM overlap on their face.
        New is below its lowest useful height.
        FM and New overlap on their face.

      """
  })
}

test "a budget that can't clear the top of a full face is told what it would need" with scenarios {
  with_site(top_filled_json(), () => {
    run = run_command("--budget 999 site.json")
    expect run.exit_code == 5 and run.stderr == ""
    expect run.stdout == """
      Over budget. No arrangement within the limit costs 999 or less.
      The cheapest one found would need a budget of 1000.

      Antenna  Tenant  Today   Old rule
      A22      T       N 22 m  N 60 m
      A24      T       N 24 m  S 60 m
      A26      T       N 26 m  N 58 m
      A28      T       N 28 m  S 58 m
      A30      T       N 30 m  N 56 m
      A32      T       N 32 m  N 54 m
      A34      T       N 34 m  N 52 m
      A36      T       N 36 m  N 50 m
      A38      T       N 38 m  N 48 m
      A40      T       N 40 m  N 46 m
      A42      T       N 42 m  N 44 m
      A44      T       N 44 m  N 42 m
      A46      T       N 46 m  N 40 m
      A48      T       N 48 m  N 38 m
      A50      T       N 50 m  N 36 m
      A52      T       N 52 m  N 34 m
      A54      T       N 54 m  N 32 m
      A56      T       N 56 m  N 30 m
      A58      T       N 58 m  N 28 m
      A60      T       N 60 m  N 26 m
      FM       T       S 58 m  N 24 m
      New      T       -       N 22 m

      Load in N·m         Today  Old rule
      From 0° at 35 m/s  473607    454699
      Worst              473607    454699

      Today's arrangement breaks no rule.

      The old rule's arrangement, which is only for comparison, breaks these rules:
        A24 points the wrong way.
        A28 points the wrong way.
        A46 is below its lowest useful height.
        A48 is below its lowest useful height.
        A50 is below its lowest useful height.
        A52 is below its lowest useful height.
        A54 is below its lowest useful height.
        A56 is below its lowest useful height.
        A58 is below its lowest useful height.
        A60 is below its lowest useful height.
        A60 and FM overlap on their face.
        New is below its lowest useful height.
        FM and New overlap on their face.

      """
  })
}

// Returns a site with these faces, and a new antenna of each name.
fn faces_json(faces: Str, names: [Str]) -> Text {
  antenna = `
    {"name": "NAME", "tenant": "T", "length_m": 2, "width_m": 0.5, "depth_m": 0.2,
     "lowest_height_m": 0}
    `
  antennas = names.map(name => antenna.replace("NAME", name)).join(", ")
  `{"load_limit_nm": 1000000, "winds": [{"from_deg": 0, "speed_ms": 35}], `
    + "\"faces\": [{faces}], \"antennas\": [{antennas}]}"
}

test "two faces with one bearing exit with 2" with scenarios {
  faces = `
    {"name": "N", "bearing_deg": 0, "mounts_m": [30]},
    {"name": "Norte", "bearing_deg": 0, "mounts_m": [30]}
    `
  with_site(faces_json(faces, ["A", "B"]), () => {
    expect run_command(each("site.json", "--budget 0 --kn site.json")) == CommandResult {
      exit_code: 2,
      stderr: "mast: site.json: faces N and Norte have the same bearing\n",
    }
  })
}

test "two faces with one bearing exit with 2, even if their heights differ" with scenarios {
  faces = `
    {"name": "N", "bearing_deg": 0, "mounts_m": [30]},
    {"name": "SE", "bearing_deg": 120, "mounts_m": [30]},
    {"name": "Sudeste", "bearing_deg": 120.0, "mounts_m": [31]}
    `
  with_site(faces_json(faces, ["A", "B", "C"]), () => {
    expect run_command("--cheapest site.json") == CommandResult {
      exit_code: 2,
      stderr: "mast: site.json: faces SE and Sudeste have the same bearing\n",
    }
  })
}

test "a misspelled tenant exits with 2, whatever the options" with scenarios {
  tenant = each("Radio Ipe", "Rádio\u{a0}Ipê")
  with_site(ipe_json.replace("236000", "270000").replace("RÁDIO IPÊ", tenant), () => {
    expect run_command(each("--budget 2000 site.json", "site.json")) == CommandResult {
      exit_code: 2,
      stderr: "mast: site.json: Link could move, but its tenant {tenant} isn't listed\n",
    }
  })
}

// T5's antennas come first, but are fixed.
test "the first antenna that could move with an unlisted tenant is named" with scenarios {
  tenants = ["T0", "T2", "T3", "T4", "T6"].map(name => {
    `{"name": "NAME", "outage_cost": 0}`.replace("NAME", name)
  })

  with_site(
    crowded_json.replace(`"faces"`, "\"tenants\": [{tenants.join(", ")}], \"faces\""),
    () => {
      expect run_command("--effort 1 site.json") == CommandResult {
        exit_code: 2,
        stderr: "mast: site.json: a17 could move, but its tenant T7 isn't listed\n",
      }
    },
  )
}

test "a tenant whose antennas are fixed or new needn't be listed" with scenarios {
  site = ipe_with_tenants(`{"name": "Rádio Ipê", "outage_cost": 5000}`)
    .replace("236000", "270000")
    .replace(`"move_cost": 2000`, `"move_cost": 2000, "fixed": true`)
  with_site(site, () => {
    run = run_command("--cheapest site.json")
    expect run.exit_code == 0 and run.stderr == ""
    expect run.stdout == """
      There is room. The proposed arrangement's worst load is 249783 N·m, within the limit of 270000 N·m.
      No arrangement within the limit is cheaper.

      Antenna     Tenant       Today   Old rule  Proposed
      TV (fixed)  TV Serra     N 60 m  N 60 m    N 60 m
      FM          Rádio Ipê    N 48 m  N 54 m    N 48 m
      Link        RÁDIO IPÊ    N 36 m  N 48 m    N 18 m
      Cell        Sabiá Móvel  -       N 42 m    N 24 m

      Load in N·m         Today  Old rule  Proposed
      From 0° at 40 m/s  251194    308348    249783
      Worst              251194    308348    249783

      Moves (take down all that move before putting any up):
        Move Link from N 36 m to N 18 m.
        Install Cell at N 24 m.

      Cost of the moves: 6500
        RÁDIO IPÊ: 6500 (outage 5000, Link 1500)

      Today's arrangement breaks no rule.

      The old rule's arrangement, which is only for comparison, breaks these rules:
        Its worst load is 38348 N·m over the limit.

      """
  })
}
