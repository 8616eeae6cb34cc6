Lot BC-102, allowing 200 kg of mingling in each silo

Verdict            Bags  Numbers
affected             16  37-52
possibly affected    16  21-36
clear                20  1-20

Batch B1: clear, unless mingling reaches 500.001 kg
  500 kg from M1 at 2027-01-04T08:10:00Z
  BC-101  500 kg  100.0%

Batch B2: possibly affected, if mingling reaches 100.001 kg
  400 kg from M1 at 2027-01-04T08:30:00Z
  BC-101  400 kg  100.0%

Batch B3: affected
  400 kg from M1 at 2027-01-04T08:50:00Z
  BC-101  100 kg  25.0%
  BC-102  300 kg  75.0%

Lot (kg)  Delivered  In equipment  Unbagged  Bagged  Waste
BC-101         1000             0         0    1000      0
BC-102          400           100         0     300      0
All lots       1400           100         0    1300      0
