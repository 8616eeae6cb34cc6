# A morning's stoneware body: ball clay comes by belt, and feldspar drops straight into the mixer.
silo clay
silo feldspar
mixer M1 keeps 5kg
belt C1 takes 2m to M1

2027-01-04T06:00:00Z fill clay with 1t of BC-101
2027-01-04T06:10:00Z fill clay with 400kg of BC-102  # off grade
2027-01-04T06:20:00Z fill clay with 2t of BC-103
2027-01-04T06:30:00Z fill feldspar with 1t of FS-7

2027-01-04T08:00:00Z start C1
2027-01-04T08:00:00Z draw 405kg from clay to C1
2027-01-04T08:01:00Z draw 100kg from feldspar to M1
2027-01-04T08:10:00Z batch B1 from M1
2027-01-04T08:15:00Z bag 1001-1020 with 25kg of B1

2027-01-04T08:20:00Z draw 400kg from clay to C1
2027-01-04T08:21:00Z draw 100kg from feldspar to M1
2027-01-04T08:25:00Z draw 400kg from clay to C1
2027-01-04T08:26:00Z stop C1  # That draw, which has some BC-102, is held up on the belt and misses B2.
2027-01-04T08:30:00Z batch B2 from M1
2027-01-04T08:35:00Z bag 1021-1040 with 25kg of B2

2027-01-04T08:40:00Z start C1
2027-01-04T08:41:00Z draw 100kg from feldspar to M1
2027-01-04T08:50:00Z batch B3 from M1
2027-01-04T08:55:00Z bag 1041-1060 with 25kg of B3

2027-01-04T09:00:00Z draw 400kg from clay to C1
2027-01-04T09:01:00Z draw 100kg from feldspar to M1
2027-01-04T09:10:00Z batch B4 from M1
2027-01-04T09:15:00Z bag 1061-1080 with 25kg of B4

2027-01-04T09:20:00Z clean M1
2027-01-04T09:30:00Z draw 400kg from clay to C1
2027-01-04T09:31:00Z draw 100kg from feldspar to M1
2027-01-04T09:40:00Z batch B5 from M1
2027-01-04T09:45:00Z bag 1081-1099 with 25kg of B5
2027-01-04T09:50:00Z scrap 2kg of B5
