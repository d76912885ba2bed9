The recommended plan meets every limit, and no valid plan produces more.

Plan         Tonnes/h  Kept  Rules
Usual shift     4,000  100%  BROKEN: over the limit at 5 homes
Old plan          700   17%  all met
Recommended     2,230   55%  all met

Machine  Usual shift  Old plan   Recommended
EX1      north bench  parked     north floor
  T1     east ramp    parked     west ramp, slow
  T2     east ramp    parked     west ramp
  T3     east ramp    parked     west ramp
  T4     east ramp    east ramp  west ramp
EX2      south bench  parked     parked
  T5     south road   parked     parked
  T6     south road   parked     parked
  T7     south road   parked     parked
Loader   west cut     west cut   west cut
  T8     west cut     west cut   west cut
  T9     west cut     west cut   west cut
Dozer    top dump     parked     low dump
Pump     on           on         on

Homes closest to their limits (5 of 6), in dB(A)
Home           Limit  Usual shift  Old plan  Recommended  Margin
Old Dairy       39.0    over 46.4      38.3         38.8     0.2
Westbrook       38.0         37.9      34.1         37.0     1.0
Creek Cottage   40.0    over 47.9      37.1         37.4     2.6
Hillview        41.0    over 49.0      40.2         38.0     3.0
12 Station St   38.0    over 44.7      35.4         34.2     3.8
