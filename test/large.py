#!/usr/bin/env python3
"""Runs the built program, $PROGRAM, on masts as large as real ones get.

It reads the printed report back, and checks it by its own arithmetic.
"""
import itertools
import math
import random
import re

import expected


def make_site(antenna_count, levels):
    rng = random.Random(antenna_count)
    heights = [20 + 2 * level for level in range(levels)]
    faces = [{"name": f"F{face}", "bearing_deg": 90 * face, "mounts_m": heights} for face in range(4)]
    homes = rng.sample([(face["name"], height) for face in faces for height in heights], antenna_count)
    antennas = []
    for index, (face, height) in enumerate(homes):
        antenna = {
            "name": f"A{index}",
            "tenant": "t",
            "length_m": rng.choice([0.5, 1.25, 2, 2.75]),
            "width_m": rng.choice([0.2, 0.5, 1.2]),
            "depth_m": rng.choice([0.1, 0.4]),
            "lowest_height_m": 20 + rng.randrange(levels),
        }
        if index % 5:
            antenna["today"] = {"face": face, "height_m": height}
        if index % 20 == 1:
            antenna.update(fixed=True, lowest_height_m=0, length_m=1)
        elif index % 2:
            antenna["points"] = {"bearing_deg": rng.randrange(360), "within_deg": 60}
        antennas.append(antenna)

    movable = [antenna["name"] for antenna in antennas if "fixed" not in antenna]
    return {
        "load_limit_nm": 10**9,
        "winds": [{"from_deg": 22.5 * point, "speed_ms": rng.randint(33, 36)} for point in range(16)],
        "faces": faces,
        "antennas": antennas,
        "separations": [{"between": rng.sample(movable, 2), "distance_m": rng.choice([2, 4, 6])} for _ in movable],
    }


def run(site, *options, also_kn=False):
    """Returns the exit code and the report, whose tables and broken rules have been checked."""
    code, report = (expected.run_in_both_units if also_kn else expected.run)(site, *options)
    expected.Mast(site).check_report(code, report, has_cost="--cheapest" in options or "--budget" in options)
    return code, report


def load_in(wind, antenna, bearing, height):
    angle = math.radians(wind["from_deg"] - bearing)
    across = antenna["width_m"] * abs(math.cos(angle)) + antenna["depth_m"] * abs(math.sin(angle))
    return 0.735 * wind["speed_ms"] ** 2 * antenna["length_m"] * across * height


def check_offer(site, report):
    """Checks the proposed mounts, their loads and the moves, and returns the worst load."""
    antennas = {antenna["name"]: antenna for antenna in site["antennas"]}
    faces = {face["name"]: face for face in site["faces"]}
    places = {name: (face, int(height)) for name, face, height in re.findall(r"^(A\d+) .* (F\d) (\d+) m$", report, re.M)}
    assert places.keys() == antennas.keys() and len(set(places.values())) == len(places)

    moves = []
    for name, (face, height) in places.items():
        antenna = antennas[name]
        assert height in faces[face]["mounts_m"] and height >= antenna["lowest_height_m"]
        if points := antenna.get("points"):
            assert abs((faces[face]["bearing_deg"] - points["bearing_deg"] + 180) % 360 - 180) <= points["within_deg"]
        today = antenna.get("today")
        if today is None:
            moves.append(f"Install {name} at {face} {height} m.")
        elif (today["face"], today["height_m"]) != (face, height):
            assert "fixed" not in antenna
            moves.append(f"Move {name} from {today['face']} {today['height_m']} m to {face} {height} m.")
    assert moves == re.findall(r"^  ((?:Move|Install) .*)$", report, re.M)

    for a, b in itertools.combinations(places, 2):
        if places[a][0] == places[b][0]:
            assert abs(places[a][1] - places[b][1]) >= (antennas[a]["length_m"] + antennas[b]["length_m"]) / 2
    for separation in site["separations"]:
        a, b = separation["between"]
        assert abs(places[a][1] - places[b][1]) >= separation["distance_m"]

    printed = [int(load) for load in re.findall(r"^From .* (\d+)$", report, re.M)]
    for wind, load in zip(site["winds"], printed, strict=True):
        exact = sum(load_in(wind, antennas[name], faces[face]["bearing_deg"], height) for name, (face, height) in places.items())
        assert exact <= load <= exact + len(places), "each antenna's load is rounded up"
        assert load <= site["load_limit_nm"]
    return max(printed)


def check_once_built(site, report, worst):
    """Carries out the offer, and asks again. There's still room, at no greater load."""
    _, offer = expected.Mast(site).check_report(0, report)
    built = [
        {**antenna, "today": {"face": face, "height_m": height}}
        for antenna, (face, height) in zip(site["antennas"], offer.values(), strict=True)
    ]
    all_but_one_built = site["antennas"][:1] + built[1:]
    for antennas in [built, all_but_one_built]:
        code, report = run({**site, "antennas": antennas, "load_limit_nm": worst})
        assert code == 0, report.splitlines()[:2]

    # It costs nothing to install a fifth of them again.
    antennas = [old if "today" not in old else new for old, new in zip(site["antennas"], built, strict=True)]
    code, report = run({**site, "antennas": antennas}, "--cheapest")
    assert code == 0 and "Cost of the moves: 0\n" in report, report.splitlines()[:2]


for antenna_count, levels in [(40, 25), (200, 140)]:
    site = make_site(antenna_count, levels)
    code, report = run(site, also_kn=True)
    assert code == 0, report
    worst = check_offer(site, report)
    check_once_built(site, report, worst)

    # A limit that's far too low is ruled out, even where the best arrangement isn't known.
    code, report = run({**site, "load_limit_nm": worst * 3 // 4})
    assert code == 1 and "Proposed" not in report, report

# On the larger mast, the search can't settle a limit that's just below the best that it finds.
code, report = run({**site, "load_limit_nm": worst - 1})
assert code == 3 and report.startswith("Undecided.") and "Proposed" not in report, report

# Nor can it get as far as that best with a tenth of the effort.
code, report = run({**site, "load_limit_nm": worst}, "--effort", "1", also_kn=True)
assert code == 3, report.splitlines()[:2]

# At that limit it finds room, but can't settle what that has to cost. The budget it names is enough.
site["load_limit_nm"] = worst
code, report = run(site, "--budget", "140")
needed = re.fullmatch(r"The cheapest one found would need a budget of (\d+)\.", report.splitlines()[1])
assert code == 3 and report.startswith("Undecided.") and needed, report.splitlines()[:2]
code, report = run(site, "--budget", needed[1])
assert code == 0 and report.splitlines()[1].endswith("may find a better one."), report.splitlines()[:2]

# Two new antennas need 30 m between them, and the mounts span only 28 m.
site = make_site(12, 15)
site["antennas"] += [
    {"name": name, "tenant": "t", "length_m": 1, "width_m": 0.3, "depth_m": 0.2, "lowest_height_m": 0} for name in ["Tx", "Rx"]
]
site["separations"].append({"between": ["Tx", "Rx"], "distance_m": 30})
code, report = run(site)
assert code == 1, report.splitlines()[:2]


def crowded_site(antenna_count, face_count, levels):
    """There's a mount every metre, so a face holds a 2 m antenna on every other one."""
    site = make_site(0, 0)
    site["faces"] = [{**face, "mounts_m": list(range(30, 30 + levels))} for face in site["faces"][:face_count]]
    site["antennas"] = [
        {"name": f"A{index}", "tenant": "t", "length_m": 2, "width_m": [0.2, 0.3, 0.5][index % 3], "depth_m": 0.15, "lowest_height_m": 0}
        for index in range(antenna_count)
    ]
    return site


# Three faces of six mounts hold nine, and four of 25 hold 52.
code, report = run(crowded_site(10, 3, 6))
assert code == 1, report.splitlines()[:2]
code, report = run(crowded_site(50, 4, 25))
assert code == 0, report.splitlines()[:2]
