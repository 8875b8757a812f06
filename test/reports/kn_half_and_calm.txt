There is room. The proposed arrangement's worst load is 22.1 kN·m, within the limit of 22.1 kN·m.
No arrangement is lighter.

Antenna  Tenant    Today   Old rule  Proposed
TV       TV Serra  N 30 m  N 30 m    N 30 m

Load in kN·m        Today  Old rule  Proposed
From 0° at 20 m/s    22.1      22.1      22.1
From 90° at 3 m/s     0.1       0.1       0.1
From 180° at 0 m/s    0.0       0.0       0.0
Worst                22.1      22.1      22.1

No moves are needed.

Today's arrangement breaks no rule.

The old rule's arrangement, which is only for comparison, breaks no rule.
