# Notes

## Open questions for the owner
1. **Where is the old Python module?** It didn't come with the spec. legacy/mast_calc.py is a
   stand-in, written from the spec's description, and its formula is a guess. Put the real one in
   its place before relying on a load. The search needs a mast's load to be the sum of its
   antennas' loads, so a module in which antennas shelter each other wouldn't fit.
2. **How is a separation measured?** It's taken as the difference in height between two mounts,
   whatever their faces, which is stricter than a straight line. But it's from centre to centre, so
   two 2 m antennas that are 3 m apart have only 1 m between their tips. If your figures are from tip
   to tip, add half of each antenna's length to them. A lowest useful height is for the centre too.
3. **Can an antenna swivel on its mount?** It's taken that it can't: it points the way its face does.
4. **Is a small saving worth a move?** The lightest arrangement wins, and the number of moves only
   settles ties. Mark an antenna as fixed to keep it where it is.
5. **Does the old module move existing antennas?** "Everyone" is taken at its word: it places all
   but the fixed ones afresh. The moves are counted from where the antennas are today.
6. **Does the limit include the bare mast?** It's taken as the allowance for antennas alone.
7. **May two antennas on one face overlap in height?** The spec only forbids sharing a mount. It's
   taken that they may not, so a mast with side-by-side brackets may be told that it has no room.
8. **Should a fixed antenna that already breaks a rule turn every tenant away?** It does, since no
   arrangement could keep the rules. The alternative is to let its existing faults stand.

## Rules that must always hold
1. No two antennas are offered the same mount, and no antenna is left out.
2. No two antennas are offered closer together than their required separation.
3. An antenna that's marked fixed stays put.
4. No antenna is offered a mount below its lowest useful height, or one that points the wrong way.
5. An arrangement is offered only if it stays within the load limit for every listed wind.
6. The owner is told that there's no room only if there really is none.
7. The listed moves turn today's mast into the offered arrangement.
8. An arrangement is called the lightest only if none is lighter.
9. A limit that's said to be needed is enough for some arrangement.
10. A mast that keeps every rule today, with nothing to install, has room, and is never offered a
    heavier arrangement.

## Other rules
- The old rule takes the antennas in the file's order, and of equally high mounts takes the first
  that's listed. An antenna for which it has no mount is shown as `-`, and adds no load.
- The old rule's arrangement and today's are always printed, each with every rule that it breaks,
  except that two antennas on one mount aren't also said to overlap. Neither is an offer.
- A fixed antenna has to meet the rules too. If it's too low, points the wrong way or is too close to
  another fixed one, there's no room.
- A limit, a height, a tolerance or a separation may be met exactly.
- If a pair of antennas has several separations, the greatest counts.
- Installing a new antenna is listed with the moves, but doesn't count as one in a tie.
- Everything that moves comes down before anything goes up, so antennas can trade mounts.
- When nothing is offered, the report gives the lightest load that was found, but not its arrangement.
- A site is refused if it repeats an antenna's name, a face's name or a mount, or has two antennas on
  one mount today. Names that differ only in case, in spaces at either end or in how an accent is
  typed count as repeats. In `today` and `between`, a name has to be spelled just as it's listed.
