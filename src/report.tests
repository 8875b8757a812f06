import ./legacy
import ./samples { serra, serra_json }
import ./site_file

fn serra_report(answer: Verdict, wanted: Goal = :lightest, unit: Unit = :newton_metres) -> Text {
  site = serra()
  report(legacy.study_site(site), legacy.old_arrangement(site), answer, wanted, unit)
}

test "a search that stopped early isn't reported as the last word" {
  offered = serra_report(:fits(verdict.Offer { arrangement: [6, 4, 14, 8, 1, 9], is_best: false }))
  expect offered.lines()[1].starts_with("The search stopped early")

  undecided = serra_report(:undecided(300_000))
  expect undecided.starts_with("Undecided.") and undecided.contains("a limit of 300000 N·m")
  expect not undecided.contains("no room") and not undecided.contains("Proposed")
}

test "nor is a search by cost that stopped early" {
  offer = verdict.Offer { arrangement: [6, 4, 14, 8, 1, 9], is_best: false }
  expect serra_report(:fits(offer), each(Goal.cheapest, Goal.within(5))).lines()[1]
    == "The search stopped early, so a greater --effort may find a better one."

  undecided = serra_report(:maybe_over_budget(7), :within(5))
  expect undecided.starts_with("Undecided.") and not undecided.contains("Proposed")
  expect undecided.lines()[1] == "The cheapest one found would need a budget of 7."
}

test "an undecided report is in kilonewton metres too" {
  undecided = serra_report(:undecided(300_001), :lightest, :kilonewton_metres)
  expect undecided.lines()[..2] == [
    "Undecided. The search stopped before it found room or ruled it out. Try a greater --effort.",
    "The lightest one found that keeps the placement rules would need a limit of 300.1 kN·m.",
  ]

  in_doubt = serra_report(:maybe_over_budget(7000), :within(5000), :kilonewton_metres)
  expect in_doubt.lines()[..2] == [
    "Undecided. The search stopped before it found room within the budget or ruled it out. "
      + "Try a greater --effort.",
    "The cheapest one found would need a budget of 7000.",
  ]

  expect [undecided, in_doubt].all(text => text.contains("in kN·m") and not text.contains(" N·m"))
}

// The stand-in never does either, but the real module might.
test "an old rule that moves a fixed antenna or shares a mount is shown up" {
  study = legacy.study_site(site_file.parse(serra_json.replace("290000", "1000000")))
  expect report(study, [5, 3, 14, 14, 1, none], :undecided(none)).ends_with("""
    The old rule's arrangement, which is only for comparison, breaks these rules:
      TV is fixed, but has been moved.
      TV is below its lowest useful height.
      Link and Pager share a mount.
      Cell-2 has no mount.

    """)
}
