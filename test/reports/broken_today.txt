There is room. The proposed arrangement's worst load is 75993 N·m, within the limit of 200000 N·m.
No arrangement is lighter.

Antenna     Tenant       Today   Old rule  Proposed
FM (fixed)  Rádio Ipê    N 20 m  N 20 m    N 20 m
Cell        Sabiá Móvel  N 21 m  N 32 m    N 32 m
Link        Rádio Ipê    E 20 m  N 27 m    N 26 m

Load in N·m         Today  Old rule  Proposed
From 0° at 35 m/s   49252     76894     75993
From 90° at 35 m/s  36377     27193     27012
Worst               49252     76894     75993

Moves (take down all that move before putting any up):
  Move Cell from N 21 m to N 32 m.
  Move Link from E 20 m to N 26 m.

Today's arrangement breaks these rules:
  Cell is below its lowest useful height.
  FM and Cell overlap on their face.
  FM and Cell are closer than their required separation.
  Link points the wrong way.

The old rule's arrangement, which is only for comparison, breaks no rule.
