There is no room. No arrangement keeps the placement rules and the limit of 270.7 kN·m.
The lightest one found that keeps the placement rules would need a limit of 270.8 kN·m.

Antenna     Tenant        Today    Old rule
TV (fixed)  TV Serra      N 60 m   N 60 m
FM          Rádio Ipê     N 48 m   N 54 m
Link        Rádio Ipê     SW 54 m  SE 54 m
Pager       Defesa Civil  SE 30 m  SW 54 m
Cell-1      Sabiá Móvel   -        N 48 m
Cell-2      Sabiá Móvel   -        SE 48 m

Load in kN·m         Today  Old rule
From 0° at 30 m/s    142.3     191.0
From 90° at 32 m/s   145.5     191.7
From 135° at 35 m/s  207.7     311.1
From 225° at 38 m/s  278.9     318.2
Worst                278.9     318.2

Today's arrangement breaks these rules:
  Its worst load is 8.1 kN·m over the limit.

The old rule's arrangement, which is only for comparison, breaks these rules:
  TV and FM are closer than their required separation.
  Link points the wrong way.
  FM and Cell-1 are closer than their required separation.
  FM and Cell-2 are closer than their required separation.
  Its worst load is 47.4 kN·m over the limit.
