Plan         Tonnes/h  Kept  Rules
Usual shift     4,000  100%  BROKEN: over the limit at 5 homes
Old plan          700   17%  all met

Machine  Usual shift  Old plan
EX1      north bench  parked
  T1     east ramp    parked
  T2     east ramp    parked
  T3     east ramp    parked
  T4     east ramp    east ramp
EX2      south bench  parked
  T5     south road   parked
  T6     south road   parked
  T7     south road   parked
Loader   west cut     west cut
  T8     west cut     west cut
  T9     west cut     west cut
Dozer    top dump     parked
Pump     on           on

Homes closest to their limits (5 of 6), in dB(A)
Home           Limit  Usual shift  Old plan  Margin
Old Dairy       39.0    over 46.4      38.3     0.7
Hillview        41.0    over 49.0      40.2     0.8
12 Station St   38.0    over 44.7      35.4     2.6
Creek Cottage   40.0    over 47.9      37.1     2.9
School House    38.0    over 43.2      34.5     3.5
