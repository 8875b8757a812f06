There is room. The proposed arrangement's worst load is 319417 N·m, within the limit of 319417 N·m.
No arrangement within the limit is cheaper.

Antenna     Tenant        Today    Old rule  Proposed
TV (fixed)  TV Serra      N 60 m   N 60 m    N 60 m
FM          Rádio Ipê     N 48 m   N 54 m    N 48 m
Link        Rádio Ipê     SW 54 m  SE 54 m   SW 54 m
Pager       Defesa Civil  SE 30 m  SW 54 m   SE 30 m
Cell-1      Sabiá Móvel   -        N 48 m    N 30 m
Cell-2      Sabiá Móvel   -        SE 48 m   SE 36 m

Load in N·m           Today  Old rule  Proposed
From 0° at 30 m/s    142334    190988    170748
From 90° at 32 m/s   145540    191735    172804
From 135° at 35 m/s  207729    311051    251263
From 225° at 38 m/s  278907    318206    319417
Worst                278907    318206    319417

Moves (take down all that move before putting any up):
  Install Cell-1 at N 30 m.
  Install Cell-2 at SE 36 m.

Cost of the moves: 0

Today's arrangement breaks no rule.

The old rule's arrangement, which is only for comparison, breaks these rules:
  TV and FM are closer than their required separation.
  Link points the wrong way.
  FM and Cell-1 are closer than their required separation.
  FM and Cell-2 are closer than their required separation.
