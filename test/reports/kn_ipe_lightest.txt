There is room. The proposed arrangement's worst load is 182.0 kN·m, within the limit of 236.0 kN·m.
No arrangement is lighter.

Antenna  Tenant       Today   Old rule  Proposed
TV       TV Serra     N 60 m  N 60 m    N 42 m
FM       Rádio Ipê    N 48 m  N 54 m    N 30 m
Link     RÁDIO IPÊ    N 36 m  N 48 m    N 18 m
Cell     Sabiá Móvel  -       N 42 m    N 24 m

Load in kN·m       Today  Old rule  Proposed
From 0° at 40 m/s  251.2     308.3     182.0
Worst              251.2     308.3     182.0

Moves (take down all that move before putting any up):
  Move TV from N 60 m to N 42 m.
  Move FM from N 48 m to N 30 m.
  Move Link from N 36 m to N 18 m.
  Install Cell at N 24 m.

Today's arrangement breaks these rules:
  Its worst load is 15.2 kN·m over the limit.

The old rule's arrangement, which is only for comparison, breaks these rules:
  Its worst load is 72.3 kN·m over the limit.
