# Notes

## Rules that must always hold
1. An offer gives every antenna a mount of its own. No two antennas get the same bearing and height,
   or are closer together than their required separation.
2. An antenna that's marked fixed stays put.
3. An arrangement is offered only if it stays within the load limit for every listed wind.
4. No antenna is offered a mount below its lowest useful height, or one that points the wrong way.
5. The owner is told that there's no room only if there really is none, at any cost. "Over budget" is
   said only if there is room, and none of it is within the budget.
6. An arrangement is called the lightest only if none is lighter, the lightest within a budget only
   if none within it is lighter, and the cheapest only if none within the limit is cheaper.
7. A limit or a budget that's said to be needed is enough for some arrangement, as it's printed.
8. The listed moves turn today's mast into the offered arrangement.
9. An offer never costs more than the budget, and its printed cost is exactly that of its listed
   moves. If any tenant is listed, that counts the listed outage of every tenant with a move.
10. A mast that keeps every rule today, with nothing to install, has room, and is never offered a
    heavier arrangement.
11. If the old rule's arrangement breaks no rule and is within any budget, there is room, and the offer
    is at least as good as it, at any effort.
12. With neither `--cheapest` nor `--budget`, a greater effort finds room whenever a lesser one does,
    and its offer is no heavier.
13. Loads and limits are printed exactly unless `--kn` rounds them, and `--kn` never changes the
    verdict, the exit code, the proposed arrangement, its moves or its cost.
14. Every site that's accepted gets a report, whatever its costs and limit.

## Other rules

### Placing antennas
- A separation and a lowest useful height are both measured at an antenna's centre.
- A limit, a height or a pointing's tolerance may be met exactly.
- If a pair of antennas has several separations, the greatest counts.
- A fixed antenna has to meet the rules too. If it's too low, points the wrong way or is too close to
  another fixed one, there's no room.
- The old rule places all but the fixed antennas afresh, in the file's order, and of equally high
  mounts takes the first that's listed. An antenna for which it has no mount is shown as `-`, and adds
  no load.

### Moves and their cost
- Moves are counted from where the antennas are today. Everything that moves comes down before
  anything goes up, so antennas can trade mounts.
- Installing a new antenna is listed with the moves, but it's free, is no outage, and doesn't count as
  a move in a tie.
- With `--cheapest` or `--budget`, the cost is printed even if nothing moves, and a tenant whose moves
  are free still has a line.

### The report
- The old rule's arrangement and today's are always printed, each with every rule that it breaks,
  except that two antennas on one mount aren't also said to overlap. Neither is an offer, though
  the offer may be the same as one.
- When nothing is offered, the report gives the lightest load that was found, or the least cost if
  it's the budget that stands in the way, but not that arrangement. The old rule's counts as found if
  it keeps the placement rules, so no more is said to be needed than it needs.
- Where no arrangement keeps the rules and the limit, the report is the same with `--cheapest` or
  `--budget` as with neither.
- If nothing is within the budget, but the search can't tell whether more money would find room, it's
  "Undecided" and not "Over budget". If it found room over the budget but couldn't rule out room
  within it, the "Undecided" line says "room within the budget".
- With `--kn`, a figure has a point, one decimal and no thousands separator. How far a load is over
  the limit is worked out before rounding, so a load can look equal to the limit and still be over it.
  The site's own limit is rounded like a load, except that "There is no room" rounds it down where it
  would otherwise match the limit that's needed.

### Names and refusals
- Two names of antennas, faces or tenants are the same if they differ only in case, in spaces at
  either end or in how an accent is typed. A no-break space inside a name makes it another name. In
  `today` and `between`, a name has to be spelled just as it's listed.
- Whatever the options, a site is refused if it repeats a name or a mount, has two antennas on one
  mount today, gives a new antenna a `move_cost` (even 0), or lists a tenant that has no antenna. A
  site with several faults is told of one. A repeated bearing comes after all the others, except an
  unlisted tenant, which comes last. For that, the message names the first such antenna in the file.
