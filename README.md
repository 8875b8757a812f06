# Room on the Mast

Says whether another tenant fits on a broadcast mast. It gives each antenna a height and a face so
that the wind leverage, in the worst wind, is as low as it can find, with the fewest moves to settle
a tie. It prints that arrangement beside today's and the old rule's ("the highest free mount"), with
their loads and the moves, for an engineer to review.

**The old Python module wasn't supplied, so legacy/mast_calc.py is a stand-in.** Every load comes
from its guessed formula: 0.735 × speed² × area across the wind × height, rounded up for each antenna.
To use the real module, put it there, and adapt the two calls in src/legacy.py. NOTES.md has the
other open questions.

## Running it
Building needs Python 3.11 or later and a C compiler. Keep main.foreign/ beside the program.

    stet build
    tmp/main examples/serra.json
    tmp/main --effort 60 examples/serra.json

[examples/serra.txt](examples/serra.txt) is what those print. `--effort` is how long to search, very
roughly in seconds, and is 10 by default. The same site and effort always give the same report. On
a large or crowded mast the search may stop before it has ruled out a lighter arrangement, and says so.

| Exit code | Meaning |
|-|-|
| 0 | There is room, and an arrangement is proposed. |
| 1 | There is no room. |
| 2 | The command line or the site is invalid. |
| 3 | Undecided: the search stopped before it found room or ruled it out. |
| 4 | The Python module failed, or the report couldn't be written. |

## The site file
Start from [examples/serra.json](examples/serra.json). Lengths are in metres, to the millimetre, and
bearings are in degrees clockwise from north, to a tenth. A field that isn't listed here is refused.

| Field | Meaning |
|-|-|
| `load_limit_nm` | The most leverage that the antennas may put on the base, in whole newton metres. |
| `winds` | At least one, each with `from_deg` and `speed_ms` (up to 150). |
| `faces` | Each has a `name`, the `bearing_deg` that its antennas point to, and `mounts_m`, the heights of its mounts (up to 1000). |
| `antennas` | Each has a `name`, a `tenant`, a `lowest_height_m`, and its upright `length_m`, `width_m` and `depth_m` (up to 30). |
| … `points` | Optional. Its face has to be `within_deg` of this `bearing_deg`. |
| … `today` | The `face` and `height_m` of its mount. Leave it out for a new antenna. |
| … `fixed` | Optional. `true` keeps it where it is today. |
| `separations` | Optional. Each is `between` two antennas, whose heights have to differ by `distance_m` or more, on any faces. |

An antenna is centred on its mount, and two on the same face may not overlap.

## What's proved, and what isn't
The search only proposes. Its answer is **checked on every run**, and it's **proved** that the check
passes an arrangement exactly when:
- every antenna has a mount of its own, that's high enough and points the right way
- fixed antennas stay put
- every separation is kept, and no antennas overlap on a face
- in every listed wind, the leverages that Python gave add up to no more than the limit.

It's also proved that nothing is offered without passing that check, that the moves name just the
antennas whose mounts change, with the right mounts, and that none of them is a fixed antenna.

These are **only tested**:
- That "There is no room" and "No arrangement is lighter" are true, and that the moves are the fewest
  among the lightest arrangements. The search is compared with trying every arrangement of small masts.
- Reading the site, the Python module's answers, and printing the report. test/large.py checks the
  printed offer by its own arithmetic, on masts of 40 and 200 antennas.

The program reads only the file that it's given. Python runs in a sandbox, without your files or
the network.
