There is room. The proposed arrangement's worst load is 5.9 kN·m, within the limit of 8.8 kN·m.
No arrangement is lighter.

Antenna  Tenant     Today   Old rule  Proposed
Link     Rádio Ipê  N 30 m  N 30 m    N 20 m

Load in kN·m       Today  Old rule  Proposed
From 0° at 20 m/s    8.8       8.8       5.9
Worst                8.8       8.8       5.9

Moves (take down all that move before putting any up):
  Move Link from N 30 m to N 20 m.

Today's arrangement breaks these rules:
  Its worst load is 0.1 kN·m over the limit.

The old rule's arrangement, which is only for comparison, breaks these rules:
  Its worst load is 0.1 kN·m over the limit.
