There is room. The proposed arrangement's worst load is 280032 N·m, within the limit of 290000 N·m.
No arrangement within the limit is cheaper.

Antenna     Tenant        Today    Old rule  Proposed
TV (fixed)  TV Serra      N 60 m   N 60 m    N 60 m
FM          Rádio Ipê     N 48 m   N 54 m    N 48 m
Link        Rádio Ipê     SW 54 m  SE 54 m   SW 30 m
Pager       Defesa Civil  SE 30 m  SW 54 m   SE 30 m
Cell-1      Sabiá Móvel   -        N 48 m    N 30 m
Cell-2      Sabiá Móvel   -        SE 48 m   SE 36 m

Load in N·m           Today  Old rule  Proposed
From 0° at 30 m/s    142334    190988    151068
From 90° at 32 m/s   145540    191735    144858
From 135° at 35 m/s  207729    311051    230686
From 225° at 38 m/s  278907    318206    280032
Worst                278907    318206    280032

Moves (take down all that move before putting any up):
  Move Link from SW 54 m to SW 30 m.
  Install Cell-1 at N 30 m.
  Install Cell-2 at SE 36 m.

Cost of the moves: 1
  Rádio Ipê: 1 (outage 0, Link 1)

Today's arrangement breaks no rule.

The old rule's arrangement, which is only for comparison, breaks these rules:
  TV and FM are closer than their required separation.
  Link points the wrong way.
  FM and Cell-1 are closer than their required separation.
  FM and Cell-2 are closer than their required separation.
  Its worst load is 28206 N·m over the limit.
