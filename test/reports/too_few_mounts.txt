There is no room. No arrangement keeps the placement rules and the limit of 500000 N·m.
None was found that keeps the placement rules.

Antenna  Tenant        Today   Old rule
FM       Rádio Ipê     N 30 m  N 40 m
Pager    Defesa Civil  N 40 m  N 30 m
Cell     Sabiá Móvel   -       -

Load in N·m        Today  Old rule
From 0° at 35 m/s  50422     56724
Worst              50422     56724

Today's arrangement breaks no rule.

The old rule's arrangement, which is only for comparison, breaks these rules:
  Cell has no mount.
