There is no room. No arrangement keeps the placement rules and the limit of 182044 N·m.
The lightest one found that keeps the placement rules would need a limit of 182045 N·m.

Antenna  Tenant       Today   Old rule
TV       TV Serra     N 60 m  N 60 m
FM       Rádio Ipê    N 48 m  N 54 m
Link     RÁDIO IPÊ    N 36 m  N 48 m
Cell     Sabiá Móvel  -       N 42 m

Load in N·m         Today  Old rule
From 0° at 40 m/s  251194    308348
Worst              251194    308348

Today's arrangement breaks these rules:
  Its worst load is 69150 N·m over the limit.

The old rule's arrangement, which is only for comparison, breaks these rules:
  Its worst load is 126304 N·m over the limit.
