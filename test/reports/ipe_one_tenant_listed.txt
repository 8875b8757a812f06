There is room. The proposed arrangement's worst load is 249783 N·m, within the limit of 270000 N·m.
No arrangement within the limit is cheaper.

Antenna     Tenant       Today   Old rule  Proposed
TV (fixed)  TV Serra     N 60 m  N 60 m    N 60 m
FM          Rádio Ipê    N 48 m  N 54 m    N 48 m
Link        RÁDIO IPÊ    N 36 m  N 48 m    N 18 m
Cell        Sabiá Móvel  -       N 42 m    N 24 m

Load in N·m         Today  Old rule  Proposed
From 0° at 40 m/s  251194    308348    249783
Worst              251194    308348    249783

Moves (take down all that move before putting any up):
  Move Link from N 36 m to N 18 m.
  Install Cell at N 24 m.

Cost of the moves: 6500
  RÁDIO IPÊ: 6500 (outage 5000, Link 1500)

Today's arrangement breaks no rule.

The old rule's arrangement, which is only for comparison, breaks these rules:
  Its worst load is 38348 N·m over the limit.
