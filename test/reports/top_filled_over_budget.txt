Over budget. No arrangement within the limit costs 999 or less.
The cheapest one found would need a budget of 1000.

Antenna  Tenant  Today   Old rule
A22      T       N 22 m  N 60 m
A24      T       N 24 m  S 60 m
A26      T       N 26 m  N 58 m
A28      T       N 28 m  S 58 m
A30      T       N 30 m  N 56 m
A32      T       N 32 m  N 54 m
A34      T       N 34 m  N 52 m
A36      T       N 36 m  N 50 m
A38      T       N 38 m  N 48 m
A40      T       N 40 m  N 46 m
A42      T       N 42 m  N 44 m
A44      T       N 44 m  N 42 m
A46      T       N 46 m  N 40 m
A48      T       N 48 m  N 38 m
A50      T       N 50 m  N 36 m
A52      T       N 52 m  N 34 m
A54      T       N 54 m  N 32 m
A56      T       N 56 m  N 30 m
A58      T       N 58 m  N 28 m
A60      T       N 60 m  N 26 m
FM       T       S 58 m  N 24 m
New      T       -       N 22 m

Load in N·m         Today  Old rule
From 0° at 35 m/s  473607    454699
Worst              473607    454699

Today's arrangement breaks no rule.

The old rule's arrangement, which is only for comparison, breaks these rules:
  A24 points the wrong way.
  A28 points the wrong way.
  A46 is below its lowest useful height.
  A48 is below its lowest useful height.
  A50 is below its lowest useful height.
  A52 is below its lowest useful height.
  A54 is below its lowest useful height.
  A56 is below its lowest useful height.
  A58 is below its lowest useful height.
  A60 is below its lowest useful height.
  A60 and FM overlap on their face.
  New is below its lowest useful height.
  FM and New overlap on their face.
