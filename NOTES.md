# Notes

## Open questions for the owner
1. **Where is the old Python module?** It didn't come with the spec. legacy/mast_calc.py is a
   stand-in, written from the spec's description, and its formula is a guess. Put the real one in
   its place before relying on a load. The search needs a mast's load to be the sum of its
   antennas' loads, so a module in which antennas shelter each other wouldn't fit.
2. **Is a separation vertical, or in a straight line?** It's taken as the difference in height
   between two mounts, whatever their faces. That's the stricter reading.
3. **Can an antenna swivel on its mount?** It's taken that it can't: it points the way its face does.
4. **Is a small saving worth a move?** The lightest arrangement wins, and the number of moves only
   settles ties. Mark an antenna as fixed to keep it where it is.
5. **Does the old module move existing antennas?** "Everyone" is taken at its word: it places all
   but the fixed ones afresh. The moves are counted from where the antennas are today.
6. **Does the limit include the bare mast?** It's taken as the allowance for antennas alone.

## Rules that must always hold
1. No two antennas are offered the same mount, and no antenna is left out.
2. No two antennas are offered closer together than their required separation.
3. An antenna that's marked fixed stays put.
4. No antenna is offered a mount below its lowest useful height, or one that points the wrong way.
5. An arrangement is offered only if it stays within the load limit for every listed wind.
6. The owner is told that there's no room only if there really is none.
7. The listed moves turn today's mast into the offered arrangement.
