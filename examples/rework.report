Lot BC-102, allowing 200 kg of mingling in each silo

Verdict            Bags  Numbers
affected             54  1-15, 18-56
possibly affected     0
clear                20  57-76
emptied               2  16-17

Batch B1: affected
  500 kg from M1 at 2027-01-05T08:10:00Z
  BC-102  500 kg  100.0%

Batch B2: affected
  500 kg from M1 at 2027-01-05T08:40:00Z
  with rework of B1
  BC-102  100 kg  20.0%
  BC-103  400 kg  80.0%

Batch B3: affected
  500 kg from M1 at 2027-01-05T09:10:00Z
  with rework of B1, B2
  BC-102   30 kg   6.0%
  BC-103  470 kg  94.0%

Batch B4: clear
  500 kg from M1 at 2027-01-05T09:40:00Z
  BC-103  500 kg  100.0%

Lot (kg)  Delivered  In equipment  Unbagged  Bagged  Waste
BC-102          500             0         0     500      0
BC-103         2000           650         0    1350      0
All lots       2500           650         0    1850      0
