# Room on the Mast

This command tells the owner of a broadcast mast whether another tenant will fit. You describe the
mast, its antennas and the winds in a file. The program looks for a height and a face for each antenna
that put the least leverage on the mast in the worst wind, and settles a tie by the fewest moves. It
can also find the cheapest way to make room, or the lightest arrangement within a budget.

Its report is for an engineer to review. It shows the proposed arrangement beside today's and the old
rule's, with their loads and the moves that are needed. The old rule, from the owner's old Python
module, gives each antenna the highest free mount.

**The old Python module wasn't supplied, so legacy/mast_calc.py is a stand-in.** Every load comes
from its guessed formula: 0.735 × speed² × area across the wind × height, rounded up for each antenna.
Before you rely on a load, put the real module there, and adapt the two calls in src/legacy.py. The
search needs a mast's load to be the sum of its antennas' loads, so a module in which antennas shelter
each other wouldn't fit.

**Only the listed winds are checked, and a wind between them can be worse.** The search may make room
by turning an antenna edge-on to the winds that it's given, so list winds from all round the mast.

## Running it
To build it, you need Stet, Python 3.11 or later and a C compiler. In this folder, these commands
build the program and ask whether two new antennas fit on an example mast:

    stet build
    tmp/main examples/serra.json

The second one prints this report:

    There is room. The proposed arrangement's worst load is 270766 N·m, within the limit of 290000 N·m.
    No arrangement is lighter.

    Antenna     Tenant        Today    Old rule  Proposed
    TV (fixed)  TV Serra      N 60 m   N 60 m    N 60 m
    FM          Rádio Ipê     N 48 m   N 54 m    SE 48 m
    Link        Rádio Ipê     SW 54 m  SE 54 m   SW 30 m
    Pager       Defesa Civil  SE 30 m  SW 54 m   SE 30 m
    Cell-1      Sabiá Móvel   -        N 48 m    N 30 m
    Cell-2      Sabiá Móvel   -        SE 48 m   SE 36 m

    Load in N·m           Today  Old rule  Proposed
    From 0° at 30 m/s    142334    190988    162226
    From 90° at 32 m/s   145540    191735    157553
    From 135° at 35 m/s  207729    311051    222825
    From 225° at 38 m/s  278907    318206    270766
    Worst                278907    318206    270766

    Moves (take down all that move before putting any up):
      Move FM from N 48 m to SE 48 m.
      Move Link from SW 54 m to SW 30 m.
      Install Cell-1 at N 30 m.
      Install Cell-2 at SE 36 m.

    Today's arrangement breaks no rule.

    The old rule's arrangement, which is only for comparison, breaks these rules:
      TV and FM are closer than their required separation.
      Link points the wrong way.
      FM and Cell-1 are closer than their required separation.
      FM and Cell-2 are closer than their required separation.
      Its worst load is 28206 N·m over the limit.

If you move the program, keep the folder main.foreign/ beside it.

### Options
These commands try each option:

    tmp/main --effort 60 examples/serra.json
    tmp/main --cheapest examples/ipe.json
    tmp/main --budget 16500 examples/ipe.json
    tmp/main --kn examples/ipe.json

`--effort` says how long to search, very roughly in seconds. It's a whole number from 1 to 1000000,
and is 10 by default. Mounts that are very close together can make a run take far longer than that.
The same site and options always give the same report. On a large or crowded mast the search may stop
before it has ruled out a better arrangement, and says so. With neither `--cheapest` nor `--budget`, a
greater effort goes on from where a lesser one stops, so it never loses room or offers a heavier
arrangement.

By default, cost plays no part. With `--cheapest` or `--budget`, which can't be given together, the
report also gives the cost of the moves, tenant by tenant. They search by load first and then by cost,
so they may spend up to about three times the `--effort`.

| Option | Proposes, within the rules and the limit | Ties go to |
|-|-|-|
| `--cheapest` | the cheapest arrangement | the lightest, then the fewest moves |
| `--budget N` | the lightest that costs N or less (0 to 10¹²) | the cheapest, then the fewest moves |

`--kn` goes with any other option, and gives the report's loads and limits in kN·m, to the nearest
tenth, with a half going up. The site file and every decision stay in whole newton metres. So that
rounding doesn't mislead, a limit that would be needed is rounded up, a limit with no room is shown
below that, and a load that's over the limit is over it by at least 0.1.

### Exit codes
| Exit code | Meaning |
|-|-|
| 0 | There is room, and an arrangement is proposed. |
| 1 | There is no room. |
| 2 | The command line or the site is invalid, or Python couldn't be started. |
| 3 | Undecided: the search stopped before it found room (within any budget that was given) or ruled it out. |
| 4 | The Python module failed or crashed, or the report couldn't be written. |
| 5 | Over budget: there is room, but only for more than `--budget`. |

## The site file
Start from [examples/serra.json](examples/serra.json). Lengths are in metres, to the millimetre, and
bearings are in degrees clockwise from north, to a tenth, with north written as 0 and not 360. A
field that isn't listed here is refused.

| Field | Meaning |
|-|-|
| `load_limit_nm` | The most leverage that the antennas may put on the base, in whole newton metres (up to 10¹²). The bare mast doesn't count. |
| `winds` | At least one, each with `from_deg` and `speed_ms` (to a hundredth, up to 150). |
| `faces` | Each has a `name`, the `bearing_deg` that its antennas point to, and `mounts_m`, the heights of its mounts (up to 1000). No two faces may have the same bearing, whatever their mounts. |
| `antennas` | Each has a `name`, a `tenant`, a `lowest_height_m`, and its upright `length_m`, `width_m` and `depth_m` (up to 30). |
| … `points` | Optional. Its face has to be `within_deg` of this `bearing_deg`. |
| … `today` | The `face` and `height_m` of its mount. Leave it out for a new antenna. |
| … `fixed` | Optional. `true` keeps it where it is today. |
| … `move_cost` | Optional, and only with `today`. What it costs to move it, which is 1 by default. |
| `tenants` | Optional. Each has a `name` and an `outage_cost`, which is paid once if any of its antennas move. If any tenant is listed, so must be the tenant of every antenna that could move, meaning one that has a `today` and isn't `fixed`. An `outage_cost` of 0 will do. With no list, or an empty one, every outage is free. |
| `separations` | Optional. Each is `between` two antennas, whose heights have to differ by `distance_m` or more, on any faces. |

An antenna is centred on its mount, and two on the same face may not overlap. Costs are whole numbers
from 0 to 1000000000, and [examples/ipe.json](examples/ipe.json) has some. [NOTES.md](NOTES.md) has the
finer rules.

## What's proved
The proofs hold for a mast of any size and any `--effort`. They're about runs that finish, and don't
say that the program can't crash. A load in them is the sum of the leverages that Python gave, each
of which is taken to six decimals and then rounded up to a whole newton metre.

### The spec's three promises
- **No two antennas share a mount or break their required separation.** In an offer, each antenna has
  a mount of its own, and every separation is kept.
- **Antennas that are marked fixed stay put.**
- **An arrangement is offered only if it stays within the load limit** in every listed wind.

### The other rules of an offer
- **An offer keeps every other placement rule.** Each antenna's mount is high enough and points the
  right way, and no antennas overlap on a face. Each offer is also checked again as it's made, against
  these rules and the three promises.
- **No two antennas are offered the same bearing and height,** and none on one bearing overlap.
- **An offer is within the budget,** and "Cost of the moves" is exactly the cost of the listed moves.
  If any tenant is listed, that includes a listed outage for every antenna that moves.

### The verdict
- **"There is no room" is true.** No arrangement at all keeps those rules, at any cost. On such a mast,
  the verdict is the same with `--cheapest` or `--budget` as with neither. It's true of the limit in
  the file, and not of the rounded figure that `--kn` prints.
- **"Over budget" is true.** There is room, and none of it is within the budget.
- **"Undecided" is said only if a search stopped early.** Nothing that was found is held back if it
  could be offered. With `--budget`, that isn't proved of what its search for the least cost finds.
- **The limit or budget that would be needed is enough.** The limit is the worst load of an
  arrangement that keeps the placement rules, and `--kn` rounds it up. The budget is the cost of one
  that also keeps the site's limit. Neither is proved to be the least that would do: even after
  "There is no room", a greater `--effort` may name a lower limit.
- **`--kn` doesn't change the answer.** The verdict and the offer are worked out from just the site,
  the old rule's arrangement, the effort, and `--cheapest` or `--budget`.

### How good an offer is
- **"No arrangement is lighter" is true,** and none that's as light has fewer moves.
- **"No arrangement within the limit is cheaper" is true,** and so is **"No arrangement within the
  budget of N is lighter".** Their ties are settled as in the table above.
- **A mast that's fine today isn't made worse.** If no antenna is new, and today's arrangement keeps
  every rule and the limit, there is room, and the offer is either lighter than today's or has no
  moves. That holds with any option, and with `--cheapest` the offer costs nothing.
- **The old rule never does better.** If its arrangement breaks no rule, and is within any budget,
  there is room at any effort, and the offer is no heavier, or with `--cheapest` no dearer. If it
  breaks only the limit, it counts as found, and no greater limit than its load is said to be needed.
- **A greater effort loses nothing.** With neither `--cheapest` nor `--budget`, it finds room whenever
  a lesser one does, and its offer is no heavier. With either option, it may offer a worse one.

### Reading the site and writing the report
- **The site is the one in the file.** No mount, wind, separation, pointing, `fixed`, cost or other
  number is lost or changed in reading, and a listed tenant has just its own antennas. A file that
  fits the format is refused only if it has no wind, repeats a name, a mount or a face's bearing,
  names one that isn't there, gives a new antenna a `move_cost`, lists some tenants but not that of
  an antenna that could move, or contradicts itself.
- **The report opens with the right verdict,** and exit codes 0, 1 and 5 agree with it. Apart from
  `--help`, a run that prints no report exits with 2 or 4, unless it crashes.
- **The moves name just the antennas whose mounts change,** once each, with the right mounts. None of
  them is a fixed antenna. "No moves are needed" is said only if no antenna's mount changes.
- **Each mount and load in the tables is that of the arrangement named above it.** A load is exact,
  or with `--kn` is rounded to the nearest tenth.
- **The broken placement rules are all found,** for today's arrangement and the old rule's, and no
  others. Today's leaves out the new antennas. "Breaks no rule" is said only of an arrangement that
  breaks none and is within the limit.

## What's only tested
Tests support each of these statements, but no proof covers it.

### Loads and printing
- **Python gives the right leverages, and the old rule's arrangement.** Nothing in Python is proved,
  and the tests can't show that the stand-in's formula is the owner's.
- **The rest of the printing is right.** That's laying out and joining the report's parts, writing a
  mount's or a wind's name, the figures in the report's first line, each tenant's line of the cost,
  the antennas that no mount suits, the sentence for each broken rule, and how far a load is over the
  limit. test/whole_report.py works out every line by itself for 150 small masts, and test/large.py
  checks all but the opening lines for the two large ones. Both also check that `--kn` changes the
  figures and their unit, and nothing else.

### Getting an answer
- **No site makes the program crash.** Tests draw masts that are filled from the top, with costs,
  loads and limits of every size, and put the greatest load on a thousand antennas. Memory can still
  run out, since it grows with the antennas times the mounts times the winds, and with the effort on a
  mast of many hundreds.
- **The search gets to an answer.** One that always stopped early would meet the proofs. Tests have
  it settle generated masts of up to ten antennas, and full ones whose antennas are about equally
  long, and place masts of 40 and 200. A nearly full mast of 20 or more, with antennas of many
  lengths, can stay "Undecided" even at ten times the default effort. At the default, so can a
  mast of eight identical antennas whose limit is just below the best load found. On a half-empty mast
  of 250 new antennas, the default effort finds nothing itself, and can offer only the old rule's
  arrangement, if that breaks no rule. A greater effort usually helps.
- **The searches by cost get to an answer.** Tests have them settle generated masts of up to ten
  antennas, and masts of 60 where three new ones fit after two moves. With many more moves than that,
  on a mast of 40 or more, they often stop early, and the offer can then be well short of the best. At
  a low effort, `--budget N` can be "Undecided" where `--cheapest` makes an offer that costs N.
- **Asking again with the budget that would be needed gets an offer,** at the same effort.
- **If one new antenna can be installed with no moves, the offer is no heavier** than doing that.

## What it can access
The program reads only the file that it's given. Python runs in a sandbox, without your files or
the network.
