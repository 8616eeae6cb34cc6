# What's left of an affected batch, and two bags that came back, go into later batches.
silo clay
mixer M1 keeps 0g

2027-01-05T06:00:00Z fill clay with 500kg of BC-102  # off grade
2027-01-05T08:00:00Z draw 500kg from clay to M1
2027-01-05T08:10:00Z batch B1 from M1
2027-01-05T08:15:00Z bag 1-16 with 25kg of B1
2027-01-05T08:20:00Z clean M1

2027-01-05T08:25:00Z fill clay with 2t of BC-103
2027-01-05T08:30:00Z draw 400kg from clay to M1
2027-01-05T08:31:00Z rework 100kg of B1 to M1
2027-01-05T08:40:00Z batch B2 from M1
2027-01-05T08:45:00Z bag 17-36 with 25kg of B2
2027-01-05T08:50:00Z clean M1

2027-01-05T09:00:00Z draw 450kg from clay to M1
2027-01-05T09:01:00Z empty 16-17 to M1
2027-01-05T09:10:00Z batch B3 from M1
2027-01-05T09:15:00Z bag 37-56 with 25kg of B3
2027-01-05T09:20:00Z clean M1

2027-01-05T09:30:00Z draw 500kg from clay to M1
2027-01-05T09:40:00Z batch B4 from M1
2027-01-05T09:45:00Z bag 57-76 with 25kg of B4
