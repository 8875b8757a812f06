There is no room. No arrangement keeps the placement rules and the limit of 500000 N·m.
None was found that keeps the placement rules.
TV is fixed to a mount that's too low or points the wrong way.
Cell has no mount that's high enough and points the right way.

Antenna     Tenant       Today   Old rule
TV (fixed)  TV Serra     N 40 m  N 40 m
Cell        Sabiá Móvel  -       S 50 m

Load in N·m        Today  Old rule
From 0° at 35 m/s  72030    103544
Worst              72030    103544

Today's arrangement breaks these rules:
  TV is below its lowest useful height.

The old rule's arrangement, which is only for comparison, breaks these rules:
  TV is below its lowest useful height.
  Cell points the wrong way.
