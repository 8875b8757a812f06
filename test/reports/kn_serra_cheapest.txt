There is room. The proposed arrangement's worst load is 280.0 kN·m, within the limit of 290.0 kN·m.
No arrangement within the limit is cheaper.

Antenna     Tenant        Today    Old rule  Proposed
TV (fixed)  TV Serra      N 60 m   N 60 m    N 60 m
FM          Rádio Ipê     N 48 m   N 54 m    N 48 m
Link        Rádio Ipê     SW 54 m  SE 54 m   SW 30 m
Pager       Defesa Civil  SE 30 m  SW 54 m   SE 30 m
Cell-1      Sabiá Móvel   -        N 48 m    N 30 m
Cell-2      Sabiá Móvel   -        SE 48 m   SE 36 m

Load in kN·m         Today  Old rule  Proposed
From 0° at 30 m/s    142.3     191.0     151.1
From 90° at 32 m/s   145.5     191.7     144.9
From 135° at 35 m/s  207.7     311.1     230.7
From 225° at 38 m/s  278.9     318.2     280.0
Worst                278.9     318.2     280.0

Moves (take down all that move before putting any up):
  Move Link from SW 54 m to SW 30 m.
  Install Cell-1 at N 30 m.
  Install Cell-2 at SE 36 m.

Cost of the moves: 1
  Rádio Ipê: 1 (outage 0, Link 1)

Today's arrangement breaks no rule.

The old rule's arrangement, which is only for comparison, breaks these rules:
  TV and FM are closer than their required separation.
  Link points the wrong way.
  FM and Cell-1 are closer than their required separation.
  FM and Cell-2 are closer than their required separation.
  Its worst load is 28.2 kN·m over the limit.
