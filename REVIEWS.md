# Reviews

## 2027-01-09, at 01df62a
**No bug found.**

### What was tried, on the built program
- About 2,700 runs on 600 generated masts of 3 to 30 antennas, with each goal, many ties, calm and
  extreme winds, tight limits, and costs from 0 to 10⁹. None crashed, and all after the headline
  matched test/expected.py. Asking again with the budget that would be needed always got an offer.
- 48 masts of 60 antennas, built so that three new ones fit after two moves: `--cheapest` and
  `--budget 2` always found that. On 18 of 60 to 300 where they fit with no moves, so did `--budget 0`.
- Numbers at and past their limits, nulls, repeated and misspelled fields, odd names, no antennas, no
  faces, odd command lines, and `--kn` with the limit 1 N·m either side of a load.
- A file that's cut short, doubled, nested, linked, piped or replaced during a run; a full or closed
  output; a missing main.foreign/; and Python killed during a call.
- Up to 1,000 antennas, 40,000 mounts, 3,600 winds or 45,000 separations. The slowest took 44 s.

### Gaps for the owner to decide on
All were seen, and none breaks a stated rule. The likeliest to hurt comes first.

1. **A misspelled tenant loses its outage cost.** In examples/ipe.json, set the limit to 270000, and
   run `--budget 2000`. It's "Over budget", and needs 6500. Now write Link's tenant as `Radio Ipe`, or
   as `Rádio Ipê` with a no-break space, which looks the same as the right name. It offers to move
   Link for 1500, and the only sign is `outage 0`. Should a site that lists tenants have to list all?
2. **One mount can be given twice, under two faces' names.** With faces `N` and `Norte`, both at
   bearing 0 with a mount at 30 m, two 2 m antennas are offered `N 30 m` and `Norte 30 m`. Overlap is
   checked only within one named face. Should two faces with one bearing be refused?
3. **A greater `--effort` can lose room that a lesser one finds.** Two generated masts of 20 antennas
   got a load 1 to 2% lower at `--effort 1` than at 6. With that load as the limit, both have room at
   1, and are "Undecided" at 6, 10 and 20, with the advice to try a greater effort.
4. **An easy mast is "Undecided" once it's large.** Take four faces, each with 140 mounts 2 m apart,
   16 winds, and 250 new 1 m antennas that may go anywhere. By default it finds no arrangement for a
   limit of 10¹², and can't rule out a limit of 0. With 200 antennas it finds the best, and with 300
   it does at `--effort 30`. README.md had warned only of nearly full masts.
5. **So is a small one near its limit, if its antennas are alike.** Take faces at 0°, 120° and 240°
   with a mount every metre from 20 to 60, 16 evenly spaced winds of 35 m/s, and eight new antennas of
   2 × 0.3 × 0.2 m that may go anywhere. It finds 101678 N·m, and a limit 1% lower is "Undecided".
6. **The limit that "would be needed" may not be the least, with no word that the search stopped.**
   On test/large.py's mast of 100 antennas and 70 levels, with a limit of 1000, "There is no room"
   asks for 5041310 N·m by default, and 5029276 at `--effort 30`. Only the word "found" hints at it.
7. **With `--kn`, "There is no room" can name a limit above the file's:** 181950 is shown as 182.0.
   Together with gap 6, some arrangement might keep the limit as printed. I tried for that, and
   didn't see it.

The loads still come from the stand-in for the old module, so none was checked against the real one.

## 2027-01-09, a second review, at e5b7fb8
**One bug found.**

### Bug: `--cheapest` and `--budget` crash on a mast with a nearly full face
Face N is filled from the top, as the old rule leaves it, and each antenna on it could go one mount
lower. A new antenna needs the top of the mast. This writes the site, which has 22 antennas:

```python
import json

def antenna(name, lowest, length=1, **more):
    return dict(name=name, tenant="T", length_m=length, width_m=0.5, depth_m=0.2, lowest_height_m=lowest, **more)

north = {"bearing_deg": 0, "within_deg": 30}
antennas = [
    antenna(f"A{h}", h - 2, points=north, today={"face": "N", "height_m": h}, move_cost=1000)
    for h in range(22, 61, 2)
]
antennas += [antenna("FM", 20, 4, today={"face": "S", "height_m": 58}, move_cost=1000), antenna("New", 60)]
faces = [
    {"name": "N", "bearing_deg": 0, "mounts_m": list(range(20, 61, 2))},
    {"name": "S", "bearing_deg": 180, "mounts_m": [20, 58, 60]},
]
winds = [{"from_deg": 0, "speed_ms": 35}]
print(json.dumps({"load_limit_nm": 1000000, "winds": winds, "faces": faces, "antennas": antennas}))
```

- **The right answer** to `--cheapest` or `--budget 1000` is exit 0: move FM from S 58 m to S 20 m and
  install New at S 60 m, for a cost of 1000 and a load of 432190 N·m. Both mounts at 60 m are blocked
  today, so something has to move, and every move costs 1000. `--budget 0` should be "Over budget",
  needing 1000. The program gives just those answers if the limit is *lowered* to 500000.
- **What it did:** printed no report, and exited at once with 101, after
  `stopped: Overflow at src/assignment.stet:62`. That's with `--cheapest`, and with `--budget` 0, 999,
  1000, 5000 and 20000. With neither option, or with `--budget 21000`, it finds room.
- **It isn't just this site.** The same layout crashes with 17 or more antennas on N, or with 32 or
  more if the file gives no costs (at a limit of 10⁷). So did 4 of 1,000 random masts that were filled
  from the top and had long antennas there. Those four had 69 to 98 antennas, and move costs of 3000
  or less.

### What else was tried, on the built program
- 1,900 masts filled from the top, counting those 1,000, with lowest heights just below today's, at
  `--effort 1`. Of those, 400 had uneven costs and mostly tight limits, and their `--cheapest` was
  compared with `--budget` at that cost and just under it. There was no other crash, no offer that
  was wrongly called the cheapest, and all after the headline matched test/expected.py.
- Three or five separations that can't all be kept, among up to 20 other antennas. Each got "There is
  no room" within a second.
- Mounts as little as 0.1 m apart (see gap 11), and 360 winds. With those winds, a roomy mast of 100
  antennas is settled, and one of 200 is "Undecided", as in gap 4.
- In a copy, a replaced legacy/mast_calc.py. A rebuild picks it up, and what it prints stays out of
  the report. If it gives NaN, None, a negative or a huge load, reads input, writes a file or exits,
  the program exits with 4.
- Python's environment variables, odd locales, a math.py or mast_calc.py in the working folder, a link
  to the program, and 40 runs at once. None changed the report. UTF-16 and Latin-1 files are refused.

### More gaps for the owner to decide on
All were seen, and none breaks a stated rule. The likeliest to hurt comes first.

8. **Room can be made by turning an antenna edge-on to the listed winds.** A 2 × 1 × 0.2 m antenna with
   no `points` is at N 30 m, the only wind is 35 m/s from 0°, and the limit is 20000. It's moved to
   E 30 m, for 10805 N·m, and "There is room". The same wind from 90° puts 54023 on it. Should the
   report warn when the listed winds leave a wide arc uncovered?
9. **A separation is between centres, so antennas that keep it can touch.** Two 4 m antennas that need
   3 m between them are offered N 30 m and N 34 m, end to end. Is a separation meant as a clear gap?
10. **Any gain in load is worth any number of moves.** With mounts at N 30 m and N 36 m, a wind of
    35 m/s from 0°, a 2 × 0.5 m antenna below a 1.001 × 1 m one, and each `move_cost` 50000,
    `--budget 100000` spends it all to swap them. That saves 5 N·m, on a mast at 6% of its limit.
11. **Closely spaced mounts make `--effort` far more than seconds.** Take four faces with a mount every
    0.1 m from 20 to 80, a 35 m/s wind onto each, and 16 new antennas. Antenna i, from 0, has a lowest
    height of 20 + 2i, a length of 1 + i mod 3, a depth of 0.2, and widths of 0.3, 0.5, 1 and 0.4 in
    turn. The default effort took 98 s, and `--effort 1` 19 s. With a mount every metre
    the default took 12 s, and found a lighter arrangement.
12. **`--budget N` can be "Undecided" where `--cheapest` makes an offer that costs N.** That happened
    on 21 of the 400 masts at `--effort 1`, but on none of those 21 at the default effort. At the
    default, `--cheapest` stopped early on a mast of only 27 antennas and offered 29300, while
    `--budget 29299` found room for 28700.

The loads still come from the stand-in for the old module, so none was checked against the real one.
