The recommended plan meets every limit, and no valid plan produces more.

Plan         Tonnes/h  Kept  Rules
Usual shift     4,000  100%  BROKEN: over the limit at 6 homes
Old plan          700   17%  BROKEN: over the limit at 5 homes
Recommended     1,290   32%  all met

Machine  Usual shift  Old plan   Recommended
EX1      north bench  parked     north floor
  T1     east ramp    parked     west ramp, slow
  T2     east ramp    parked     west ramp, slow
  T3     east ramp    parked     west ramp, slow
  T4     east ramp    east ramp  west ramp, slow
EX2      south bench  parked     parked
  T5     south road   parked     parked
  T6     south road   parked     parked
  T7     south road   parked     parked
Loader   west cut     west cut   west cut, slow
  T8     west cut     west cut   west cut, slow
  T9     west cut     west cut   parked
Dozer    top dump     parked     parked
Pump     on           on         on

Homes closest to their limits (5 of 6), in dB(A)
Home           Limit  Usual shift   Old plan  Recommended  Margin  Worst in
Old Dairy       39.0    over 49.4  over 41.3         38.8     0.2  inversion
Westbrook       38.0    over 43.2  over 39.6         37.4     0.6  southerly change
Hillview        41.0    over 52.0  over 43.2         37.9     3.1  inversion
Creek Cottage   40.0    over 50.9  over 40.1         36.3     3.7  inversion
12 Station St   38.0    over 47.7  over 38.4         33.7     4.3  inversion

Least margin in each weather, in dB(A), and tonnes/h if planned for alone
Weather           Usual shift  Old plan  Recommended  Closest home  Alone
forecast                 -8.0       0.7          3.2  Old Dairy     2,230
backing                  -9.0      -0.9          1.9  Old Dairy     2,050
inversion               -11.0      -2.3          0.2  Old Dairy     1,540
southerly change         -8.4      -1.6          0.6  Westbrook     2,140
