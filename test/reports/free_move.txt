There is room. The proposed arrangement's worst load is 22510 N·m, within the limit of 100000 N·m.
No arrangement within the budget of 0 is lighter.

Antenna  Tenant        Today   Old rule  Proposed
A        Rádio Ipê     N 40 m  N 40 m    N 20 m
B        Defesa Civil  N 30 m  N 30 m    N 30 m

Load in N·m        Today  Old rule  Proposed
From 0° at 35 m/s  31514     31514     22510
Worst              31514     31514     22510

Moves (take down all that move before putting any up):
  Move A from N 40 m to N 20 m.

Cost of the moves: 0
  Rádio Ipê: 0 (outage 0, A 0)

Today's arrangement breaks no rule.

The old rule's arrangement, which is only for comparison, breaks no rule.
