#!/usr/bin/env python3
"""Runs the built program, $PROGRAM, on small generated masts, and checks every line that it prints.

The right verdict comes from trying every arrangement. Numbers use all the decimals that they may,
and are often a last digit away from breaking a rule.
"""
import random

from expected import Mast, name_key
from program import run, run_in_both_units


def make_site(rng):
    def near(value):
        return round(value + rng.choice([-0.001, 0, 0, 0.001]), 3)

    base = rng.choice([0.001, 10, 98.5, 100.25])
    levels = [base + 1.5 * level for level in range(7)]
    faces = [
        {"name": name, "bearing_deg": rng.randrange(3600) / 10, "mounts_m": [near(level) for level in rng.sample(levels, rng.randint(1, 4))]}
        for name in rng.sample(["N", "Sé", "W 2"], rng.randint(1, 3))
    ]
    homes = [{"face": face["name"], "height_m": height} for face in faces for height in face["mounts_m"]]
    rng.shuffle(homes)

    antennas = []
    for index in rng.sample(range(12), rng.randint(1, 5)):
        antenna = {
            "name": f"Rádio {index}",
            "tenant": f"Tenant {rng.randrange(3)}",
            "length_m": near(rng.choice([0.5, 1.5, 1.5, 3])),
            "width_m": rng.randint(1, 1500) / 1000,
            "depth_m": rng.randint(1, 1500) / 1000,
            "lowest_height_m": rng.choice([0, near(rng.choice(levels[:4]))]),
        }
        if rng.random() < 0.3:
            turn = rng.choice([0, 15.5, 130])
            bearing = (round(10 * (rng.choice(faces)["bearing_deg"] + rng.choice([-turn, turn]))) + rng.choice([0, 0, 1])) % 3600
            antenna["points"] = {"bearing_deg": bearing / 10, "within_deg": turn}
        if homes and rng.random() < 0.7:
            antenna["today"] = homes.pop()
            if rng.random() < 0.3:
                antenna["fixed"] = rng.random() < 0.7
        antennas.append(antenna)

    names = [antenna["name"] for antenna in antennas]
    return {
        "load_limit_nm": 10**12,
        "winds": [{"from_deg": rng.randrange(3600) / 10, "speed_ms": rng.randrange(5000) / 100} for _ in range(rng.randint(1, 3))],
        "faces": faces,
        "antennas": antennas,
        "separations": [
            {"between": rng.sample(names, 2), "distance_m": near(rng.choice([1.5, 3, 4.5]))} for _ in range(rng.randrange(len(names)))
        ],
    }


def with_costs(site, rng):
    """There are two tenants, who spell their names in several ways."""
    most = rng.choice([2, 5000, 10**9])
    spellings = ["Ipê", "IPÊ", " Ipe\u0302", "Ipe", "ipe"]
    antennas = [{**antenna, "tenant": rng.choice(spellings[:2] + spellings[3:])} for antenna in site["antennas"]]
    for antenna in antennas:
        if "today" in antenna and rng.random() < 0.8:
            antenna["move_cost"] = rng.randint(0, most)
    present = {name_key(antenna["tenant"]) for antenna in antennas}
    listed = {name_key(name): name for name in rng.sample(spellings, 3) if name_key(name) in present}
    tenants = [{"name": name, "outage_cost": rng.randint(0, most)} for name in listed.values()]

    # A list has to have the tenant of every antenna that could move.
    movers = {name_key(antenna["tenant"]) for antenna in antennas if "today" in antenna and not antenna.get("fixed")}
    if listed:
        tenants += [{"name": name, "outage_cost": 0} for name in sorted(movers - listed.keys())]
    return {**site, "antennas": antennas, "tenants": tenants}


def every_arrangement(mast):
    found = [{}]
    for name in mast.antennas:
        suitable = [place for place in mast.places if not any(mast.own_faults(name, place))]
        found = [{**start, name: place} for start in found for place in suitable if not any(mast.clashes(start, name, place))]
    return found


def load_and_moves(mast, arrangement):
    return max(mast.loads(arrangement)), sum(mast.today[name] not in (None, place) for name, place in arrangement.items())


def unmountable_lines(mast):
    return [
        f"{name} is fixed to a mount that's too low or points the wrong way."
        if name in mast.fixed
        else f"{name} has no mount that's high enough and points the right way."
        for name in mast.antennas
        if all(any(mast.own_faults(name, place)) for place in mast.places)
    ]


def check_no_room(site, reasons):
    code, report = run_in_both_units(site)
    assert code == 1, report
    headline, _ = Mast(site).check_report(code, report)
    refusal = f"There is no room. No arrangement keeps the placement rules and the limit of {site['load_limit_nm']} N·m."
    assert headline == [refusal, *reasons], (report, reasons)
    assert run(site, "--cheapest") == run(site, "--budget", "0") == (code, report)
    return report


def check_site(site):
    mast = Mast(site)
    best = min((load_and_moves(mast, arrangement) for arrangement in every_arrangement(mast)), default=None)
    if best is None:
        return check_no_room(site, ["None was found that keeps the placement rules.", *unmountable_lines(mast)])

    # The limit that's said to be needed is enough, and one newton metre less isn't.
    needed = best[0]
    at_limit = {**site, "load_limit_nm": needed}
    code, report = run_in_both_units(at_limit)
    assert code == 0, report
    headline, offer = Mast(at_limit).check_report(code, report)
    assert headline[1:] == ["No arrangement is lighter."] and load_and_moves(mast, offer) == best, (report, best)
    if needed > 0:
        reason = f"The lightest one found that keeps the placement rules would need a limit of {needed} N·m."
        report += check_no_room({**site, "load_limit_nm": needed - 1}, [reason])
    return report


def check_costs(site, rng):
    mast = Mast(site)
    scores = [(*load_and_moves(mast, arrangement), mast.cost(arrangement)) for arrangement in every_arrangement(mast)]
    if not scores:
        return ""
    site = {**site, "load_limit_nm": min(rng.choices(scores, k=3))[0]}
    mast = Mast(site)
    allowed = [(load, cost, moves) for load, moves, cost in scores if load <= mast.limit]

    def check_offer(options, quality, best):
        code, report = run_in_both_units(site, *options)
        assert code == 0, report
        headline, offer = mast.check_report(code, report, has_cost=True)
        load, moves = load_and_moves(mast, offer)
        assert headline[1:] == [quality] and (load, mast.cost(offer), moves) == best, (report, best)
        return report

    cheapest = min(allowed, key=lambda score: (score[1], score))
    needed = cheapest[1]
    printed = check_offer(["--cheapest"], "No arrangement within the limit is cheaper.", cheapest)
    for budget in {needed, rng.choice(allowed)[1], max(needed, min(allowed)[1] - 1)}:
        best = min(score for score in allowed if score[1] <= budget)
        printed += check_offer(["--budget", str(budget)], f"No arrangement within the budget of {budget} is lighter.", best)

    if needed > 0:
        code, report = run_in_both_units(site, "--budget", str(needed - 1))
        assert code == 5 and mast.check_report(code, report)[0] == [
            f"Over budget. No arrangement within the limit costs {needed - 1} or less.",
            f"The cheapest one found would need a budget of {needed}.",
        ], report
        printed += report
    return printed


printed = ""
for seed in range(150):
    try:
        rng = random.Random(seed)
        site = make_site(rng)
        printed += check_site(site) + check_costs(with_costs(site, rng), rng)
    except AssertionError as error:
        error.add_note(f"on the site from seed {seed}")
        raise

# The masts have to be varied enough to bring out every kind of line.
for words in [
    "  Move ", "  Install ", "No moves", "would need a limit", "is fixed to a mount", "has no mount that's", "has no mount.",
    "is below", " points the wrong way.\n  ", "overlap", "are closer", "over the limit", "breaks no rule",
    "Over budget", "moves: 0\n\n", ": 0 (outage 0, ", ")\n  ", "  IPÊ: ",
]:
    assert words in printed, words
