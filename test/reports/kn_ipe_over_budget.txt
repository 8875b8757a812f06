Over budget. No arrangement within the limit costs 9499 or less.
The cheapest one found would need a budget of 9500.

Antenna  Tenant       Today   Old rule
TV       TV Serra     N 60 m  N 60 m
FM       Rádio Ipê    N 48 m  N 54 m
Link     RÁDIO IPÊ    N 36 m  N 48 m
Cell     Sabiá Móvel  -       N 42 m

Load in kN·m       Today  Old rule
From 0° at 40 m/s  251.2     308.3
Worst              251.2     308.3

Today's arrangement breaks these rules:
  Its worst load is 15.2 kN·m over the limit.

The old rule's arrangement, which is only for comparison, breaks these rules:
  Its worst load is 72.3 kN·m over the limit.
