# Room on the Mast

Finds out whether another tenant fits on a broadcast mast. SPEC.md has the brief.
