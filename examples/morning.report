Lot BC-102, allowing 200 kg of mingling in each silo

Verdict            Bags  Numbers
affected             40  1041-1080
possibly affected    20  1021-1040
clear                39  1001-1020, 1081-1099

Batch B1: clear, unless mingling reaches 595.001 kg
  500 kg from M1 at 2027-01-04T08:10:00Z
  BC-101  400.99 kg  80.2%
  FS-7     99.01 kg  19.8%

Batch B2: possibly affected, if mingling reaches 195.001 kg
  500 kg from M1 at 2027-01-04T08:30:00Z
  BC-101  400.009 kg  80.0%
  FS-7     99.991 kg  20.0%

Batch B3: affected
  500 kg from M1 at 2027-01-04T08:50:00Z
  BC-101  197.03 kg  39.4%
  BC-102  202.97 kg  40.6%
  FS-7       100 kg  20.0%

Batch B4: affected
  500 kg from M1 at 2027-01-04T09:10:00Z
  BC-101    1.951 kg   0.4%
  BC-102  195.079 kg  39.0%
  BC-103   202.97 kg  40.6%
  FS-7        100 kg  20.0%

Batch B5: clear, unless mingling reaches 205.001 kg
  495 kg from M1 at 2027-01-04T09:40:00Z
  BC-103  396 kg  80.0%
  FS-7     99 kg  20.0%

Lot (kg)  Delivered  In equipment  Unbagged   Bagged  Waste
BC-101         1000             0         0   999.98   0.02
BC-102          400             0         0  398.049  1.951
BC-103         2000          1399      14.4   582.97   3.63
FS-7           1000           501       3.6  494.001  1.399
All lots       4400          1900        18     2475      7
