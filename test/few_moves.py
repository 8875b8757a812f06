#!/usr/bin/env python3
"""Runs the built program, $PROGRAM, on masts of 60 antennas, where three new ones fit after two moves.

Each mast is made from an arrangement that keeps every rule, by undoing two moves.
"""
import itertools
import random

from expected import Mast
from program import ask


def built_site(rng, face_count, levels, is_uniform):
    """Returns a mast that keeps every rule today. Antennas that are all alike make for many ties."""
    heights = [20 + 2 * level for level in range(levels)]
    faces = [{"name": f"F{face}", "bearing_deg": 360 // face_count * face, "mounts_m": heights} for face in range(face_count)]
    antennas = []
    for index, (face, height) in enumerate(rng.sample(list(itertools.product(faces, heights)), 60)):
        length, width = (2, 0.35) if is_uniform else (rng.choice([0.5, 1.25, 2]), rng.choice([0.2, 0.5, 1.2]))
        antenna = {"name": f"A{index}", "tenant": f"T{index % 20}", "length_m": length, "width_m": width, "depth_m": 0.15}
        antenna.update(lowest_height_m=rng.randint(20, height), today={"face": face["name"], "height_m": height})
        if rng.random() < 0.4:
            antenna["points"] = {"bearing_deg": (face["bearing_deg"] + rng.randint(-50, 50)) % 360, "within_deg": 60}
        antennas.append(antenna)

    pairs = [rng.sample(antennas, 2) for _ in antennas]
    return {
        "load_limit_nm": 10**9,
        "winds": [{"from_deg": 45 * point, "speed_ms": rng.randint(33, 36)} for point in range(8)],
        "faces": faces,
        "antennas": antennas,
        "separations": [
            {"between": [a["name"], b["name"]], "distance_m": min(6, abs(a["today"]["height_m"] - b["today"]["height_m"]))} for a, b in pairs
        ],
    }


def places_for(mast, arrangement, name):
    others = {other: place for other, place in arrangement.items() if other != name}
    return [place for place in mast.places if not any(mast.own_faults(name, place)) and not any(mast.clashes(others, name, place))]


def with_today(site, today):
    antennas = [{key: value for key, value in antenna.items() if key != "today"} for antenna in site["antennas"]]
    for antenna in antennas:
        if place := today.get(antenna["name"]):
            antenna["today"] = {"face": place[0], "height_m": place[1]}
    return {**site, "antennas": antennas}


def too_heavy(site):
    """The limit is the load after the two best single moves, with the new antennas at their best."""
    mast = Mast(site)
    new, old = list(mast.antennas)[:3], list(mast.antennas)[3:]
    planned = dict(mast.today)

    def best_move(names):
        loads = mast.loads(planned)
        rests = {name: [all - own for all, own in zip(loads, mast.loads({name: planned[name]}))] for name in names}
        moves = [(name, place) for name in names for place in places_for(mast, planned, name)]
        return [min(moves, key=lambda move: max(map(sum, zip(rests[move[0]], mast.loads(dict([move]))))))]

    for names in [old, old, *([name] for name in new)]:
        planned.update(best_move(names))
    return {**with_today(site, {name: mast.today[name] for name in old}), "load_limit_nm": max(mast.loads(planned))}


def in_the_way(site):
    """Two of the new antennas need the top of the mast, and far from them two that are up there."""
    mast = Mast(site)
    rising = sorted(mast.antennas, key=lambda name: mast.today[name][1])
    today = {name: mast.today[name] for name in rising[:-3]}
    for low, new in zip(rising[:2], rising[-2:]):
        today[low] = max(places_for(mast, today, low), key=lambda place: place[1])
        site["separations"].append({"between": [low, new], "distance_m": mast.today[new][1] - mast.today[low][1]})
        next(antenna for antenna in site["antennas"] if antenna["name"] == new)["lowest_height_m"] = mast.today[new][1]
    return with_today(site, today)


for seed, (spoil, shape) in enumerate(itertools.product([too_heavy, in_the_way], [(3, 22, False), (4, 30, False), (3, 30, True)])):
    site = spoil(built_site(random.Random(seed), *shape))
    cheapest = ask(site, "--cheapest")
    assert (cheapest.headline[1], cheapest.cost) == ("No arrangement within the limit is cheaper.", 2), seed
    within_two = ask(site, "--budget", "2")
    assert (within_two.headline[1], within_two.cost) == ("No arrangement within the budget of 2 is lighter.", 2), seed

    headline = ask(site, "--budget", "1", "--effort", "1", code=5).headline
    assert headline[1].endswith("a budget of 2."), (seed, headline)
