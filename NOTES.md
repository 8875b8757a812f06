# Notes

## Open questions for the owner
**legacy/mast_calc.py is still a stand-in,** written from the spec's description, and its
formula is a guess. Put the real module in its place before relying on a load. The search needs a
mast's load to be the sum of its antennas' loads, so a module in which antennas shelter each other
wouldn't fit.

## Rules that must always hold
1. No two antennas are offered the same mount, or the same bearing and height, and no antenna is left
   out.
2. No two antennas are offered closer together than their required separation.
3. An antenna that's marked fixed stays put.
4. No antenna is offered a mount below its lowest useful height, or one that points the wrong way.
5. An arrangement is offered only if it stays within the load limit for every listed wind.
6. The owner is told that there's no room only if there really is none, at any cost.
7. The listed moves turn today's mast into the offered arrangement.
8. An arrangement is called the lightest only if none is lighter, the lightest within a budget only
   if none within it is lighter, and the cheapest only if none within the limit is cheaper.
9. A limit or a budget that's said to be needed is enough for some arrangement, as it's printed.
10. A mast that keeps every rule today, with nothing to install, has room, and is never offered a
    heavier arrangement.
11. An offer never costs more than the budget, and its printed cost is exactly that of its listed
    moves.
12. "Over budget" is said only if there is room, and none of it is within the budget.
13. The verdict, the exit code, the proposed arrangement, its moves and its cost are the same with
    `--kn` as without it.
14. Without `--kn`, every load and limit is printed exactly, in whole newton metres.
15. Every site that's accepted gets a report, whatever its costs and limit.
16. If any tenant is listed, no antenna is moved without its tenant's listed outage being counted.
17. If the old rule's arrangement breaks no rule and is within any budget, there is room, and the offer
    is at least as good as it, at any effort.
18. With neither `--cheapest` nor `--budget`, a greater effort finds room whenever a lesser one does,
    and its offer is no heavier.

## Other rules
- A separation is the difference in height between two mounts, whatever their faces. It's from centre
  to centre, and a lowest useful height is for the centre too.
- An antenna can't swivel: it points the way its face does. Two on one face may not overlap.
- The load limit is for the antennas alone, without the bare mast.
- The old rule places all but the fixed antennas afresh. Moves are counted from where they are today.
- The old rule takes the antennas in the file's order, and of equally high mounts takes the first
  that's listed. An antenna for which it has no mount is shown as `-`, and adds no load.
- The old rule's arrangement and today's are always printed, each with every rule that it breaks,
  except that two antennas on one mount aren't also said to overlap. Neither is an offer, though
  the offer may be the same as one.
- A fixed antenna has to meet the rules too. If it's too low, points the wrong way or is too close to
  another fixed one, there's no room.
- A limit, a height, a tolerance or a separation may be met exactly.
- If a pair of antennas has several separations, the greatest counts.
- Installing a new antenna is listed with the moves, but doesn't count as one in a tie.
- Everything that moves comes down before anything goes up, so antennas can trade mounts.
- When nothing is offered, the report gives the lightest load that was found, but not its arrangement.
  The old rule's counts as found if it keeps the placement rules. So the limit or budget that would be
  needed is never more than the old rule's arrangement needs.
- A site is refused if it repeats an antenna's name, a face's name or a mount, or has two antennas on
  one mount today. Names that differ only in case, in spaces at either end or in how an accent is
  typed count as repeats. In `today` and `between`, a name has to be spelled just as it's listed.
- An arrangement costs the `move_cost` of each antenna that moves, and once the `outage_cost` of each
  tenant with a move. Installing is free, and is no outage. Tenants' names that differ only in those
  three ways are one tenant.
- A site is refused, whatever the options, if it gives a new antenna a `move_cost` (even 0), lists a
  tenant twice, or lists one with no antenna. A fixed antenna may have a `move_cost`.
- A site with several faults is told of one. A repeated bearing comes after all the others, except
  an unlisted tenant, which comes last. For that, the message names the first such antenna in the file.
- A no-break space inside a tenant's name makes it another name.
- With no option the lightest arrangement wins, then the fewest moves, whatever the costs. With
  `--cheapest` it's the cheapest, the lightest, then the fewest moves. With `--budget` it's the
  lightest within the budget, the cheapest, then the fewest moves. A budget may be met exactly.
- With either option, an offer is said to be the best only once its ties are settled too. Its cost is
  printed even if nothing moves, and a tenant whose moves are free still has a line.
- Where no arrangement keeps the rules and the limit, the options don't change the report.
- If nothing is within the budget, but the search can't tell whether more money would find room, it's
  "Undecided" and not "Over budget". If it found room over the budget but couldn't rule out room
  within it, the "Undecided" line says "room within the budget".
- With `--kn`, loads and limits are in kN·m, with a point, one decimal and no thousands separator. A
  load is rounded to the nearest tenth, and a half goes up.
- How far a load is over the limit is worked out in N·m, and then rounded like a load, but is never
  shown as less than 0.1 kN·m. So a load can look equal to the limit and still be over it.
- With `--kn`, the site's own limit is rounded like a load, except that "There is no room" rounds it
  down where it would otherwise match the limit that's needed.
