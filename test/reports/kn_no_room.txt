There is no room. No arrangement keeps the placement rules and the limit of 100.0 kN·m.
The lightest one found that keeps the placement rules would need a limit of 123.5 kN·m.

Antenna     Tenant       Today   Old rule
TV (fixed)  TV Serra     N 42 m  N 42 m
Cell        Sabiá Móvel  -       N 36 m

Load in kN·m       Today  Old rule
From 0° at 40 m/s   98.8     128.4
Worst               98.8     128.4

Today's arrangement breaks no rule.

The old rule's arrangement, which is only for comparison, breaks these rules:
  Its worst load is 28.4 kN·m over the limit.
