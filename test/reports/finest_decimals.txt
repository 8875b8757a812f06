There is room. The proposed arrangement's worst load is 28753 N·m, within the limit of 60000 N·m.
No arrangement is lighter.

Antenna  Tenant        Today       Old rule    Proposed
Dish     Rádio Ipê     N 30.5 m    N 30.5 m    N 20.125 m
Whip     Defesa Civil  N 20.125 m  N 20.125 m  N 30.5 m

Load in N·m              Today  Old rule  Proposed
From 22.5° at 33.25 m/s  40802     40802     28753
Worst                    40802     40802     28753

Moves (take down all that move before putting any up):
  Move Dish from N 30.5 m to N 20.125 m.
  Move Whip from N 20.125 m to N 30.5 m.

Today's arrangement breaks no rule.

The old rule's arrangement, which is only for comparison, breaks no rule.
