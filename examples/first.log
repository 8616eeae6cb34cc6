silo clay
mixer M1 keeps 0kg
2027-01-04T06:00:00Z fill clay with 1t of BC-101
2027-01-04T06:10:00Z fill clay with 400kg of BC-102  # off grade
2027-01-04T08:00:00Z draw 500kg from clay to M1
2027-01-04T08:10:00Z batch B1 from M1
2027-01-04T08:15:00Z bag 1-20 with 25kg of B1
2027-01-04T08:20:00Z draw 400kg from clay to M1
2027-01-04T08:30:00Z batch B2 from M1
2027-01-04T08:35:00Z bag 21-36 with 25kg of B2
2027-01-04T08:40:00Z draw 400kg from clay to M1
2027-01-04T08:50:00Z batch B3 from M1
2027-01-04T08:55:00Z bag 37-52 with 25kg of B3
