The recommended plan meets every limit, and no valid plan produces more.

Plan         Tonnes/h  Kept  Rules
Usual shift     1,000  100%  BROKEN: over the limit at 1 home
Old plan            0    0%  all met
Recommended       700   70%  all met

Machine  Usual shift  Old plan  Recommended
EX1      high         parked    deep
  T1     high         parked    deep
  T2     high         high      deep

Homes closest to their limits (1 of 1), in dB(A)
Home      Limit  Usual shift  Old plan  Recommended  Margin
Hillview   40.0    over 43.9      38.7         33.6     6.4
