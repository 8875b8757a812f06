# Reviews

## 2027-01-09, at 01df62a
**No bug found.**

### What was tried, on the built program
- About 2,700 runs on 600 generated masts of 3 to 30 antennas, with each goal, many ties, calm and
  extreme winds, tight limits, and costs from 0 to 10⁹. None crashed, and all after the headline
  matched test/expected.py. Asking again with the budget that would be needed always got an offer.
- 48 masts of 60 antennas, built so that three new ones fit after two moves: `--cheapest` and
  `--budget 2` always found that. On 18 of 60 to 300 where they fit with no moves, so did `--budget 0`.
- Numbers at and past their limits, nulls, repeated and misspelled fields, odd names, no antennas, no
  faces, odd command lines, and `--kn` with the limit 1 N·m either side of a load.
- A file that's cut short, doubled, nested, linked, piped or replaced during a run; a full or closed
  output; a missing main.foreign/; and Python killed during a call.
- Up to 1,000 antennas, 40,000 mounts, 3,600 winds or 45,000 separations. The slowest took 44 s.

### Gaps for the owner to decide on
All were seen, and none breaks a stated rule. The likeliest to hurt comes first.

1. **A misspelled tenant loses its outage cost.** In examples/ipe.json, set the limit to 270000, and
   run `--budget 2000`. It's "Over budget", and needs 6500. Now write Link's tenant as `Radio Ipe`, or
   as `Rádio Ipê` with a no-break space, which looks the same as the right name. It offers to move
   Link for 1500, and the only sign is `outage 0`. Should a site that lists tenants have to list all?
2. **One mount can be given twice, under two faces' names.** With faces `N` and `Norte`, both at
   bearing 0 with a mount at 30 m, two 2 m antennas are offered `N 30 m` and `Norte 30 m`. Overlap is
   checked only within one named face. Should two faces with one bearing be refused?
3. **A greater `--effort` can lose room that a lesser one finds.** Two generated masts of 20 antennas
   got a load 1 to 2% lower at `--effort 1` than at 6. With that load as the limit, both have room at
   1, and are "Undecided" at 6, 10 and 20, with the advice to try a greater effort.
4. **An easy mast is "Undecided" once it's large.** Take four faces, each with 140 mounts 2 m apart,
   16 winds, and 250 new 1 m antennas that may go anywhere. By default it finds no arrangement for a
   limit of 10¹², and can't rule out a limit of 0. With 200 antennas it finds the best, and with 300
   it does at `--effort 30`. README.md had warned only of nearly full masts.
5. **So is a small one near its limit, if its antennas are alike.** Take faces at 0°, 120° and 240°
   with a mount every metre from 20 to 60, 16 evenly spaced winds of 35 m/s, and eight new antennas of
   2 × 0.3 × 0.2 m that may go anywhere. It finds 101678 N·m, and a limit 1% lower is "Undecided".
6. **The limit that "would be needed" may not be the least, with no word that the search stopped.**
   On test/large.py's mast of 100 antennas and 70 levels, with a limit of 1000, "There is no room"
   asks for 5041310 N·m by default, and 5029276 at `--effort 30`. Only the word "found" hints at it.
7. **With `--kn`, "There is no room" can name a limit above the file's:** 181950 is shown as 182.0.
   Together with gap 6, some arrangement might keep the limit as printed. I tried for that, and
   didn't see it.

The loads still come from the stand-in for the old module, so none was checked against the real one.
