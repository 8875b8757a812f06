There is room. The proposed arrangement's worst load is 8820.0 kN·m, within the limit of 1000000000.0 kN·m.
No arrangement is lighter.

Antenna  Tenant    Today    Old rule  Proposed
TV       TV Serra  N 300 m  N 300 m   N 200 m

Load in kN·m         Today  Old rule  Proposed
From 0° at 50 m/s  13230.0   13230.0    8820.0
Worst              13230.0   13230.0    8820.0

Moves (take down all that move before putting any up):
  Move TV from N 300 m to N 200 m.

Today's arrangement breaks no rule.

The old rule's arrangement, which is only for comparison, breaks no rule.
