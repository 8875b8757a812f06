"""Works out from a site file what its report has to say, by README.md and NOTES.md.

It shares nothing with the program but the old module's formula for one antenna's leverage.
A place is a face's name and a height, and an arrangement maps each antenna's name to a place or None.
"""
import json
import math
import os
import re
import sys
import unicodedata
from decimal import ROUND_DOWN, ROUND_HALF_UP, ROUND_UP, Decimal

sys.dont_write_bytecode = True
sys.path.append(os.path.join(os.path.dirname(__file__), "..", "legacy"))
import mast_calc


def number(value):
    return f"{Decimal(value).normalize():f}"


def label(place):
    return f"{place[0]} {number(place[1])} m" if place else "-"


def name_key(name):
    return unicodedata.normalize("NFC", name.strip().lower())


def cells(table):
    return [re.split(" {2,}", line) for line in table.splitlines()]


def kilo(newton_metres, rounding=ROUND_HALF_UP):
    return (Decimal(newton_metres) / 1000).quantize(Decimal("0.1"), rounding)


def in_kilonewton_metres(report):
    """Works out from a report what it has to be with --kn."""
    if needed := re.search(r"need a limit of (\d+) N·m", report):
        report = report.replace(needed[0], f"need a limit of {kilo(needed[1], ROUND_UP)} kN·m")
        unmet = re.search(r"and the limit of (\d+) N·m", report)
        if unmet and 1000 * kilo(unmet[1]) >= int(needed[1]):
            report = report.replace(unmet[0], f"and the limit of {kilo(unmet[1], ROUND_DOWN)} kN·m")
    report = re.sub(r"(\d+) N·m over", lambda found: f"{max(kilo(found[1]), kilo(100))} kN·m over", report)
    report = re.sub(r"(\d+) N·m", lambda found: f"{kilo(found[1])} kN·m", report)

    headline, mounts, loads, *rest = report.split("\n\n")
    (_, *titles), *rows = cells(loads)
    rows = [["Load in kN·m", *titles], *([title, *(str(kilo(load)) for load in row)] for title, *row in rows)]
    first, *widths = [max(map(len, column)) for column in zip(*rows)]
    loads = "\n".join("  ".join([title.ljust(first), *map(str.rjust, row, widths)]) for title, *row in rows)
    return "\n\n".join([headline, mounts, loads, *rest])


class Mast:
    def __init__(self, site):
        site = json.loads(json.dumps(site), parse_float=Decimal)
        self.limit, self.winds = site["load_limit_nm"], site["winds"]
        self.antennas = {antenna["name"]: antenna for antenna in site["antennas"]}
        self.bearings = {face["name"]: face["bearing_deg"] for face in site["faces"]}
        self.places = [(face["name"], height) for face in site["faces"] for height in face["mounts_m"]]
        self.fixed = {name for name, antenna in self.antennas.items() if antenna.get("fixed")}
        self.today = {
            name: (antenna["today"]["face"], antenna["today"]["height_m"]) if "today" in antenna else None
            for name, antenna in self.antennas.items()
        }
        self.outages = {name_key(tenant["name"]): tenant["outage_cost"] for tenant in site.get("tenants", [])}
        self.separations = {}
        for separation in site.get("separations", []):
            self.separations.setdefault(frozenset(separation["between"]), []).append(separation["distance_m"])

    def old_arrangement(self):
        arrangement = {name: self.today[name] if name in self.fixed else None for name in self.antennas}
        for name in self.antennas:
            free = [place for place in self.places if place not in arrangement.values()]
            if name not in self.fixed and free:
                arrangement[name] = max(free, key=lambda place: place[1])
        return arrangement

    def loads(self, arrangement):
        def leverage(name, place, wind):
            size = [self.antennas[name][side] for side in ("length_m", "width_m", "depth_m")]
            values = [*size, place[1], self.bearings[place[0]], wind["from_deg"], wind["speed_ms"]]
            return math.ceil(Decimal(mast_calc.leverage(*map(float, values))).quantize(Decimal("0.000001")))

        return [sum(leverage(name, place, wind) for name, place in arrangement.items() if place) for wind in self.winds]

    def own_faults(self, name, place):
        antenna = self.antennas[name]
        if name in self.fixed and place != self.today[name]:
            yield f"{name} is fixed, but has been moved."
        if place[1] < antenna["lowest_height_m"]:
            yield f"{name} is below its lowest useful height."
        if points := antenna.get("points"):
            if abs((self.bearings[place[0]] - points["bearing_deg"] + 540) % 360 - 180) > points["within_deg"]:
                yield f"{name} points the wrong way."

    def clashes(self, earlier, name, place):
        for other, there in earlier.items():
            if there is None:
                continue
            gap = abs(place[1] - there[1])
            if place == there:
                yield f"{other} and {name} share a mount."
            elif place[0] == there[0] and 2 * gap < self.antennas[name]["length_m"] + self.antennas[other]["length_m"]:
                yield f"{other} and {name} overlap on their face."
            if any(gap < distance for distance in self.separations.get(frozenset([name, other]), [])):
                yield f"{other} and {name} are closer than their required separation."

    def faults(self, arrangement):
        earlier = {}
        for name, place in arrangement.items():
            if place is None:
                yield f"{name} has no mount."
            else:
                yield from self.own_faults(name, place)
                yield from self.clashes(earlier, name, place)
            earlier[name] = place
        if (excess := max(self.loads(arrangement)) - self.limit) > 0:
            yield f"Its worst load is {excess} N·m over the limit."

    def faults_section(self, subject, arrangement):
        lines = [f"  {fault}" for fault in self.faults(arrangement)]
        return "\n".join([f"{subject} breaks these rules:", *lines]) if lines else f"{subject} breaks no rule."

    def moves_section(self, offer):
        lines = [
            f"  Move {name} from {label(self.today[name])} to {label(place)}."
            if self.today[name]
            else f"  Install {name} at {label(place)}."
            for name, place in offer.items()
            if place != self.today[name]
        ]
        heading = "Moves (take down all that move before putting any up):"
        return "\n".join([heading, *lines]) if lines else "No moves are needed."

    def bills(self, arrangement):
        """Returns, for each tenant with a move, its spelling and its items, each a name and a cost."""
        bills = {}
        for name, place in arrangement.items():
            if self.today[name] not in (None, place):
                tenant = self.antennas[name]["tenant"]
                _, items = bills.setdefault(name_key(tenant), (tenant, [("outage", self.outages.get(name_key(tenant), 0))]))
                items.append((name, self.antennas[name].get("move_cost", 1)))
        return bills.values()

    def cost(self, arrangement):
        return sum(cost for _, items in self.bills(arrangement) for _, cost in items)

    def cost_section(self, offer):
        lines = [
            f"  {tenant}: {sum(cost for _, cost in items)} ({', '.join(f'{name} {cost}' for name, cost in items)})"
            for tenant, items in self.bills(offer)
        ]
        return "\n".join([f"Cost of the moves: {self.cost(offer)}", *lines])

    def check_report(self, code, report, has_cost=False):
        """Checks all that comes after the headline. Returns the headline's lines, and the offer if any."""
        headline, mounts, loads, *rest = report.removesuffix("\n").split("\n\n")
        columns = {"Today": self.today, "Old rule": self.old_arrangement()}
        sections = [
            self.faults_section("Today's arrangement", {name: place for name, place in self.today.items() if place}),
            self.faults_section("The old rule's arrangement, which is only for comparison,", columns["Old rule"]),
        ]

        offer = None
        if code == 0:
            by_label = {label(place): place for place in self.places}
            offer = {name: by_label[row[-1]] for name, row in zip(self.antennas, cells(mounts)[1:], strict=True)}
            assert not list(self.faults(offer)), report
            assert headline.startswith(
                f"There is room. The proposed arrangement's worst load is {max(self.loads(offer))} N·m, "
                f"within the limit of {self.limit} N·m.\n"
            ), report
            columns["Proposed"] = offer
            if has_cost:
                sections.insert(0, self.cost_section(offer))
            sections.insert(0, self.moves_section(offer))

        expected_mounts = [["Antenna", "Tenant", *columns]]
        for name, antenna in self.antennas.items():
            title = f"{name} (fixed)" if name in self.fixed else name
            expected_mounts.append([title, antenna["tenant"], *(label(column[name]) for column in columns.values())])
        assert cells(mounts) == expected_mounts, (report, expected_mounts)

        by_column = [self.loads(column) for column in columns.values()]
        expected_loads = [["Load in N·m", *columns]]
        for wind, *in_wind in zip(self.winds, *by_column):
            expected_loads.append([f"From {number(wind['from_deg'])}° at {number(wind['speed_ms'])} m/s", *map(str, in_wind)])
        expected_loads.append(["Worst", *(str(max(column)) for column in by_column)])
        assert cells(loads) == expected_loads, (report, expected_loads)

        assert rest == sections, (report, sections)
        return headline.splitlines(), offer
