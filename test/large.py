#!/usr/bin/env python3
"""Runs the built program, $PROGRAM, on masts as large as real ones get.

`ask` checks each report's tables, moves and broken rules, and that its offer keeps every rule.
"""
import math
import random
import re

from program import ask


def make_site(antenna_count, levels):
    rng = random.Random(antenna_count)
    heights = [20 + 2 * level for level in range(levels)]
    faces = [{"name": f"F{face}", "bearing_deg": 90 * face, "mounts_m": heights} for face in range(4)]
    homes = rng.sample([(face["name"], height) for face in faces for height in heights], antenna_count)
    antennas = []
    for index, (face, height) in enumerate(homes):
        antenna = {
            "name": f"A{index}",
            "tenant": "t",
            "length_m": rng.choice([0.5, 1.25, 2, 2.75]),
            "width_m": rng.choice([0.2, 0.5, 1.2]),
            "depth_m": rng.choice([0.1, 0.4]),
            "lowest_height_m": 20 + rng.randrange(levels),
        }
        if index % 5:
            antenna["today"] = {"face": face, "height_m": height}
        if index % 20 == 1:
            antenna.update(fixed=True, lowest_height_m=0, length_m=1)
        elif index % 2:
            antenna["points"] = {"bearing_deg": rng.randrange(360), "within_deg": 60}
        antennas.append(antenna)

    movable = [antenna["name"] for antenna in antennas if "fixed" not in antenna]
    return {
        "load_limit_nm": 10**9,
        "winds": [{"from_deg": 22.5 * point, "speed_ms": rng.randint(33, 36)} for point in range(16)],
        "faces": faces,
        "antennas": antennas,
        "separations": [{"between": rng.sample(movable, 2), "distance_m": rng.choice([2, 4, 6])} for _ in movable],
    }


def crowded_site(antenna_count, face_count, levels):
    """There's a mount every metre, so a face holds a 2 m antenna on every other one."""
    site = make_site(0, 0)
    site["faces"] = [{**face, "mounts_m": list(range(30, 30 + levels))} for face in site["faces"][:face_count]]
    site["antennas"] = [
        {"name": f"A{index}", "tenant": "t", "length_m": 2, "width_m": [0.2, 0.3, 0.5][index % 3], "depth_m": 0.15, "lowest_height_m": 0}
        for index in range(antenna_count)
    ]
    return site


def with_limit(site, load_limit):
    return {**site, "load_limit_nm": load_limit}


def load_in(wind, antenna, bearing, height):
    angle = math.radians(wind["from_deg"] - bearing)
    across = antenna["width_m"] * abs(math.cos(angle)) + antenna["depth_m"] * abs(math.sin(angle))
    return 0.735 * wind["speed_ms"] ** 2 * antenna["length_m"] * across * height


def check_loads_by_another_formula(site, answer):
    """The printed loads match those of `Mast`, which come from mast_calc. `load_in` doesn't."""
    mast = answer.mast
    for wind, load in zip(site["winds"], mast.loads(answer.offer), strict=True):
        places = zip(site["antennas"], answer.offer.values(), strict=True)
        exact = sum(load_in(wind, antenna, mast.bearings[face], height) for antenna, (face, height) in places)
        assert exact <= load <= exact + len(answer.offer), "each antenna's load is rounded up"


def check_once_built(site, answer):
    """Carries out the offer, and asks again. There's still room, at no greater load."""
    built = [
        {**antenna, "today": {"face": face, "height_m": height}}
        for antenna, (face, height) in zip(site["antennas"], answer.offer.values(), strict=True)
    ]
    all_but_one_built = site["antennas"][:1] + built[1:]
    for antennas in [built, all_but_one_built]:
        ask(with_limit({**site, "antennas": antennas}, answer.load))

    # It costs nothing to install a fifth of them again.
    antennas = [old if "today" not in old else new for old, new in zip(site["antennas"], built, strict=True)]
    assert ask({**site, "antennas": antennas}, "--cheapest").cost == 0


def check_far_too_low_a_limit_is_ruled_out(site, best_load):
    """That holds even where the best arrangement isn't known."""
    report = ask(with_limit(site, best_load * 3 // 4), code=1).report
    assert "Proposed" not in report, report


def check_a_limit_just_below_the_best_is_undecided(site, best_load):
    report = ask(with_limit(site, best_load - 1), code=3).report
    assert report.startswith("Undecided.") and "Proposed" not in report, report


def check_the_least_effort_falls_short_of_the_best(site, best_load):
    ask(with_limit(site, best_load), "--effort", "1", code=3, also_kn=True)


def check_an_unsettled_budget_is_enough(site, best_load):
    """At this limit the search finds room, but can't settle what that has to cost."""
    tight = with_limit(site, best_load)
    headline = ask(tight, "--budget", "140", code=3).headline
    needed = re.fullmatch(r"The cheapest one found would need a budget of (\d+)\.", headline[1])
    assert headline[0].startswith("Undecided.") and needed, headline
    headline = ask(tight, "--budget", needed[1]).headline
    assert headline[1].endswith("may find a better one."), headline


def check_mast_is_placed(site):
    """Returns the best load that the default effort finds."""
    answer = ask(site, also_kn=True)
    check_loads_by_another_formula(site, answer)
    check_once_built(site, answer)
    check_far_too_low_a_limit_is_ruled_out(site, answer.load)
    return answer.load


def check_mast_too_large_to_settle(site):
    best_load = check_mast_is_placed(site)
    check_a_limit_just_below_the_best_is_undecided(site, best_load)
    check_the_least_effort_falls_short_of_the_best(site, best_load)
    check_an_unsettled_budget_is_enough(site, best_load)


def check_too_great_a_separation_is_ruled_out():
    """Two new antennas need 30 m between them, and the mounts span only 28 m."""
    site = make_site(12, 15)
    site["antennas"] += [
        {"name": name, "tenant": "t", "length_m": 1, "width_m": 0.3, "depth_m": 0.2, "lowest_height_m": 0} for name in ["Tx", "Rx"]
    ]
    site["separations"].append({"between": ["Tx", "Rx"], "distance_m": 30})
    ask(site, code=1)


def check_full_faces_are_settled():
    """Three faces of six mounts hold nine, and four of 25 hold 52."""
    ask(crowded_site(10, 3, 6), code=1)
    ask(crowded_site(50, 4, 25))


check_mast_is_placed(make_site(40, 25))
check_mast_too_large_to_settle(make_site(200, 140))
check_too_great_a_separation_is_ruled_out()
check_full_faces_are_settled()
