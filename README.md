# Room on the Mast

Says whether another tenant fits on a broadcast mast. It gives each antenna a height and a face so
that the wind leverage, in the worst wind, is as low as it can find, with the fewest moves to settle
a tie. Or it finds the cheapest way to make room, or the lightest within a budget. It prints that
arrangement beside today's and the old rule's ("the highest free mount"), with their loads and the
moves, for an engineer to review.

**The old Python module wasn't supplied, so legacy/mast_calc.py is a stand-in.** Every load comes
from its guessed formula: 0.735 × speed² × area across the wind × height, rounded up for each antenna.
Before you rely on a load, put the real module there, and adapt the two calls in src/legacy.py. The
search needs a mast's load to be the sum of its antennas' loads, so a module in which antennas shelter
each other wouldn't fit.

**Only the listed winds are checked, and a wind between them can be worse.** The search may make room
by turning an antenna edge-on to the winds that it's given, so list winds from all round the mast.

## Running it
Building needs Python 3.11 or later and a C compiler. Keep main.foreign/ beside the program.

    stet build
    tmp/main examples/serra.json
    tmp/main --effort 60 examples/serra.json
    tmp/main --cheapest examples/ipe.json
    tmp/main --budget 16500 examples/ipe.json
    tmp/main --kn examples/ipe.json

[examples/serra.txt](examples/serra.txt) is what the first two print. `--effort` is how long to
search, very roughly in seconds, and is 10 by default. The same site and options always give the same
report. On a large or crowded mast the search may stop before it has ruled out a better arrangement,
and says so. With neither `--cheapest` nor `--budget`, a greater effort goes on from where a lesser
one stops, so it never loses room or offers a heavier arrangement.

By default, cost plays no part. With either of these options, but not both, the report also gives the
cost of the moves, tenant by tenant. They search by load first and then by cost, so they may spend
up to about three times the `--effort`.

| Option | Proposes, within the rules and the limit | Ties go to |
|-|-|-|
| `--cheapest` | the cheapest arrangement | the lightest, then the fewest moves |
| `--budget N` | the lightest that costs N or less (0 to 10¹²) | the cheapest, then the fewest moves |

`--kn` goes with any other option, and gives the report's loads and limits in kN·m, to the nearest
tenth, with a half going up. The site file and every decision stay in whole newton metres. So that
rounding doesn't mislead, a limit that would be needed is rounded up, a limit with no room is shown
below that, and a load that's over the limit is over it by at least 0.1.

| Exit code | Meaning |
|-|-|
| 0 | There is room, and an arrangement is proposed. |
| 1 | There is no room. |
| 2 | The command line or the site is invalid, or Python couldn't be started. |
| 3 | Undecided: the search stopped before it found room (within any budget that was given) or ruled it out. |
| 4 | The Python module failed or crashed, or the report couldn't be written. |
| 5 | Over budget: there is room, but only for more than `--budget`. |

## The site file
Start from [examples/serra.json](examples/serra.json). Lengths are in metres, to the millimetre, and
bearings are in degrees clockwise from north, to a tenth, with north written as 0 and not 360. A
field that isn't listed here is refused.

| Field | Meaning |
|-|-|
| `load_limit_nm` | The most leverage that the antennas may put on the base, in whole newton metres (up to 10¹²). The bare mast doesn't count. |
| `winds` | At least one, each with `from_deg` and `speed_ms` (to a hundredth, up to 150). |
| `faces` | Each has a `name`, the `bearing_deg` that its antennas point to, and `mounts_m`, the heights of its mounts (up to 1000). No two faces may have the same bearing, whatever their mounts. |
| `antennas` | Each has a `name`, a `tenant`, a `lowest_height_m`, and its upright `length_m`, `width_m` and `depth_m` (up to 30). |
| … `points` | Optional. Its face has to be `within_deg` of this `bearing_deg`. |
| … `today` | The `face` and `height_m` of its mount. Leave it out for a new antenna. |
| … `fixed` | Optional. `true` keeps it where it is today. |
| … `move_cost` | Optional, and only with `today`. What it costs to move it, which is 1 by default. |
| `tenants` | Optional. Each has a `name` and an `outage_cost`, which is paid once if any of its antennas move. If any tenant is listed, so must be the tenant of every antenna that could move, meaning one that has a `today` and isn't `fixed`. An `outage_cost` of 0 will do. With no list, or an empty one, every outage is free. |
| `separations` | Optional. Each is `between` two antennas, whose heights have to differ by `distance_m` or more, on any faces. |

An antenna is centred on its mount, and two on the same face may not overlap. Costs are whole numbers
from 0 to 1000000000, and [examples/ipe.json](examples/ipe.json) has some. [NOTES.md](NOTES.md) has the
finer rules.

## What's proved, and what isn't
The proofs hold for a mast of any size and any `--effort`. They're about runs that finish, and don't
say that the program can't crash. A load in them is the sum of the leverages that Python gave, each
of which is taken to six decimals and then rounded up to a whole newton metre.

It's **proved** that:
- **The site is the one in the file.** No mount, wind, separation, pointing, `fixed`, cost or other
  number is lost or changed in reading, and a listed tenant has just its own antennas. A file that
  fits the format is refused only if it has no wind, repeats a name, a mount or a face's bearing,
  names one that isn't there, gives a new antenna a `move_cost`, lists some tenants but not that of
  an antenna that could move, or contradicts itself.
- **An offer keeps every rule.** Each antenna has a mount of its own, that's high enough and points the
  right way. Fixed antennas stay put, every separation is kept, no antennas overlap on a face, and
  the load is within the limit in every listed wind. Each offer is also checked again as it's made.
- **No two antennas are offered the same bearing and height,** and none on one bearing overlap.
- **An offer is within the budget,** and "Cost of the moves" is exactly the cost of the listed moves.
  If any tenant is listed, that includes a listed outage for every antenna that moves.
- **"There is no room" is true.** No arrangement at all keeps those rules, at any cost. On such a mast,
  the verdict is the same with `--cheapest` or `--budget` as with neither. It's true of the limit in
  the file, and not of the rounded figure that `--kn` prints.
- **"No arrangement is lighter" is true,** and none that's as light has fewer moves.
- **"No arrangement within the limit is cheaper" is true,** and so is **"No arrangement within the
  budget of N is lighter".** Their ties are settled as in the table above.
- **"Over budget" is true.** There is room, and none of it is within the budget.
- **A mast that's fine today isn't made worse.** If no antenna is new, and today's arrangement keeps
  every rule and the limit, there is room, and the offer is either lighter than today's or has no
  moves. That holds with any option, and with `--cheapest` the offer costs nothing.
- **The old rule never does better.** If its arrangement breaks no rule, and is within any budget,
  there is room at any effort, and the offer is no heavier, or with `--cheapest` no dearer. If it
  breaks only the limit, it counts as found, and no greater limit than its load is said to be needed.
- **A greater effort loses nothing.** With neither `--cheapest` nor `--budget`, it finds room whenever
  a lesser one does, and its offer is no heavier. With either option, it may offer a worse one.
- **The limit or budget that would be needed is enough.** The limit is the worst load of an
  arrangement that keeps the placement rules, and `--kn` rounds it up. The budget is the cost of one
  that also keeps the site's limit. Neither is proved to be the least that would do: even after
  "There is no room", a greater `--effort` may name a lower limit.
- **`--kn` doesn't change the answer.** The verdict and the offer are worked out from just the site,
  the old rule's arrangement, the effort, and `--cheapest` or `--budget`.
- **"Undecided" is said only if a search stopped early.** Nothing that was found is held back if it
  could be offered. With `--budget`, that isn't proved of what its search for the least cost finds.
- **The moves** name just the antennas whose mounts change, once each, with the right mounts. None of
  them is a fixed antenna. "No moves are needed" is said only if no antenna's mount changes.
- **The report opens with the right verdict,** and exit codes 0, 1 and 5 agree with it. Apart from
  `--help`, a run that prints no report exits with 2 or 4, unless it crashes.
- **Each mount and load in the tables** is that of the arrangement named above it. A load is exact,
  or with `--kn` is rounded to the nearest tenth.
- **The broken placement rules are all found,** for today's arrangement and the old rule's, and no
  others. Today's leaves out the new antennas. "Breaks no rule" is said only of an arrangement that
  breaks none and is within the limit.

These are **only tested**:
- That no site makes the program crash. Tests draw masts that are filled from the top, with costs,
  loads and limits of every size, and put the greatest load on a thousand antennas. Memory can still
  run out, since it grows with the antennas times the mounts times the winds, and with the effort on a
  mast of many hundreds.
- That the search gets to an answer. One that always stopped early would meet the proofs. Tests have
  it settle generated masts of up to ten antennas, and full ones whose antennas are about equally
  long, and place masts of 40 and 200. A nearly full mast of 20 or more, with antennas of many
  lengths, can stay "Undecided" even at ten times the default effort. At the default, so can a
  mast of eight identical antennas whose limit is just below the best load found. On a half-empty mast
  of 250 new antennas, the default effort finds nothing itself, and can offer only the old rule's
  arrangement, if that breaks no rule. A greater effort usually helps.
- That the searches by cost get to an answer. Tests have them settle generated masts of up to ten
  antennas, and masts of 60 where three new ones fit after two moves. With many more moves than that,
  on a mast of 40 or more, they often stop early, and the offer can then be well short of the best.
- That asking again with the budget that would be needed, at the same effort, gets an offer.
- That if one new antenna can be installed with no moves, the offer is no heavier than doing that.
- Everything in Python: the leverages, and the old rule's arrangement. The tests can't show that the
  stand-in's formula is the owner's.
- The rest of the printing: laying out and joining the report's parts, writing a mount's or a wind's
  name, the figures in the report's first line, each tenant's line of the cost, the antennas that no
  mount suits, the sentence for each broken rule, and how far a load is over the limit.
  test/whole_report.py works out every line by itself for 150 small masts, and test/large.py checks
  all but the opening lines for the two large ones. Both also check that `--kn` changes the figures
  and their unit, and nothing else.

The program reads only the file that it's given. Python runs in a sandbox, without your files or
the network.
