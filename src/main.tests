// These tests run the real main on a simulated machine.
import server/scenarios { CommandResult, run_command }
import ./samples { serra_json }

// Runs a test's commands on a machine that has this text in site.json.
fn with_site(site: Str, scene: fn()) {
  scenarios.run(main, autostart: false, files: [("site.json", site)], scene)
}

test "the old rule's load is printed" with scenarios {
  with_site(serra_json, () => {
    expect run_command("site.json") == CommandResult { stdout: "Old rule: 318206 N·m\n" }
  })
}

test "a missing or invalid site exits with 2" with scenarios {
  with_site(serra_json.replace("Pager", "FM"), () => {
    expect run_command("x")
      == CommandResult { exit_code: 2, stderr: "mast: \"x\": no such file or folder\n" }
    expect run_command("site.json")
      == CommandResult { exit_code: 2, stderr: "mast: site.json: two antennas are named FM\n" }
  })
}
