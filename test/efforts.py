#!/usr/bin/env python3
"""Runs the built program, $PROGRAM, on masts that its --effort is too little to settle."""
import json
import os

from expected import Mast
from program import ask


def roomy_site(antenna_count):
    """The antennas may go anywhere, so the old rule breaks no placement rule."""
    return {
        "load_limit_nm": 10**12,
        "winds": [{"from_deg": 22.5 * point, "speed_ms": 35} for point in range(16)],
        "faces": [{"name": f"F{face}", "bearing_deg": 90 * face, "mounts_m": list(range(20, 300, 2))} for face in range(4)],
        "antennas": [
            {"name": f"A{index}", "tenant": "t", "length_m": 1, "width_m": 0.5, "depth_m": 0.2, "lowest_height_m": 0}
            for index in range(antenna_count)
        ],
    }


def old_load(site):
    mast = Mast(site)
    return max(mast.loads(mast.old_arrangement()))


site = roomy_site(120)
for options in [[], ["--cheapest"], ["--budget", "0"]]:
    assert ask(site, "--effort", "1", *options).load <= old_load(site)

# If the old rule's arrangement breaks only the limit, then one was found.
headline = ask({**site, "load_limit_nm": old_load(site) - 1}, "--effort", "1", code=3).headline
assert headline[1].endswith(f"would need a limit of {old_load(site)} N·m."), headline

site = roomy_site(250)
assert ask(site).load <= old_load(site)

# The least effort finds room on this mast, with none to spare.
with open(os.path.join(os.path.dirname(__file__), "crowded.json")) as file:
    site = json.load(file)
loads = [ask(site, "--effort", str(effort)).load for effort in [1, 2, 3, 5, 10, 20]]
assert loads == sorted(loads, reverse=True), loads
