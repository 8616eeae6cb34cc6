// Sending powder back into the plant, from a batch or from emptied bags.
import server/scenarios
import ./finding { Verdict }
import ./replay { replay, verdicts }
import ./tool { refused, reported, run_tool }

test "rework keeps its lots through two batches, whatever is cleaned" with scenarios {
  log = """
    silo clay
    silo spar
    mixer M keeps 0g
    2027-01-04T06:00:00Z fill clay with 400kg of K2
    2027-01-04T06:00:00Z fill spar with 2t of F1
    2027-01-04T08:00:00Z draw 400kg from clay to M
    2027-01-04T08:00:00Z draw 100kg from spar to M
    2027-01-04T08:10:00Z batch B1 from M
    2027-01-04T08:15:00Z bag 1-16 with 25kg of B1
    2027-01-04T08:20:00Z clean M
    2027-01-04T08:25:00Z fill clay with 2t of K3
    2027-01-04T08:30:00Z draw 320kg from clay to M
    2027-01-04T08:30:00Z draw 80kg from spar to M
    2027-01-04T08:31:00Z rework 100kg of B1 to M
    2027-01-04T08:40:00Z batch B2 from M
    2027-01-04T08:45:00Z bag 17-32 with 25kg of B2
    2027-01-04T08:50:00Z clean M
    2027-01-04T09:00:00Z draw 360kg from clay to M
    2027-01-04T09:00:00Z draw 90kg from spar to M
    2027-01-04T09:01:00Z rework 50kg of B2 to M
    2027-01-04T09:02:00Z rework 50kg of B2 to waste
    2027-01-04T09:10:00Z batch B3 from M
    2027-01-04T09:15:00Z bag 33-52 with 25kg of B3
    2027-01-04T09:20:00Z clean M
    2027-01-04T09:30:00Z draw 400kg from clay to M
    2027-01-04T09:30:00Z draw 100kg from spar to M
    2027-01-04T09:40:00Z batch B4 from M
    2027-01-04T09:45:00Z bag 53-72 with 25kg of B4

    """
  expect run_tool("plant.log --lot K2 --mingling 200kg", log) == reported("""
    Lot K2, allowing 200 kg of mingling in each silo

    Verdict            Bags  Numbers
    affected             52  1-52
    possibly affected     0
    clear                20  53-72

    Batch B1: affected
      500 kg from M at 2027-01-04T08:10:00Z
      F1  100 kg  20.0%
      K2  400 kg  80.0%

    Batch B2: affected
      500 kg from M at 2027-01-04T08:40:00Z
      with rework of B1
      F1  100 kg  20.0%
      K2   80 kg  16.0%
      K3  320 kg  64.0%

    Batch B3: affected
      500 kg from M at 2027-01-04T09:10:00Z
      with rework of B2
      F1  100 kg  20.0%
      K2    8 kg   1.6%
      K3  392 kg  78.4%

    Batch B4: clear
      500 kg from M at 2027-01-04T09:40:00Z
      F1  100 kg  20.0%
      K3  400 kg  80.0%

    Lot (kg)  Delivered  In equipment  Unbagged  Bagged  Waste
    K2              400             0         0     392      8
    F1             2000          1630         0     360     10
    K3             2000           920         0    1048     32
    All lots       4400          2550         0    1800     50

    """)
}

test "rework is a layer in a silo, which mingles and is cut in proportion" with scenarios {
  log = """
    silo clay
    silo spar
    silo day
    mixer M1 keeps 0g
    mixer M2 keeps 0g
    2027-01-04T06:00:00Z fill clay with 300kg of K2
    2027-01-04T06:00:00Z fill spar with 100kg of F1
    2027-01-04T06:00:00Z fill day with 800kg of K3
    2027-01-04T07:00:00Z draw 300kg from clay to M1
    2027-01-04T07:00:00Z draw 100kg from spar to M1
    2027-01-04T07:10:00Z batch B1 from M1
    2027-01-04T07:20:00Z rework 400kg of B1 to day
    2027-01-04T07:30:00Z fill day with 1t of K4
    2027-01-04T08:00:00Z draw 400kg from day to M2
    2027-01-04T08:10:00Z batch B2 from M2
    2027-01-04T08:15:00Z bag 1-16 with 25kg of B2
    2027-01-04T08:20:00Z draw 300kg from day to M2
    2027-01-04T08:30:00Z batch B3 from M2
    2027-01-04T08:35:00Z bag 17-28 with 25kg of B3
    2027-01-04T08:40:00Z draw 200kg from day to M2
    2027-01-04T08:50:00Z batch B4 from M2
    2027-01-04T08:55:00Z bag 29-36 with 25kg of B4
    2027-01-04T09:00:00Z draw 500kg from day to M2
    2027-01-04T09:10:00Z batch B5 from M2
    2027-01-04T09:15:00Z bag 37-56 with 25kg of B5
    2027-01-04T09:20:00Z clean M2
    2027-01-04T09:30:00Z draw 400kg from day to M2
    2027-01-04T09:40:00Z batch B6 from M2
    2027-01-04T09:45:00Z bag 57-72 with 25kg of B6

    """
  expect run_tool("plant.log --lot K2 --mingling 150kg", log) == reported("""
    Lot K2, allowing 150 kg of mingling in each silo

    Verdict            Bags  Numbers
    affected             28  29-56
    possibly affected    12  17-28
    clear                32  1-16, 57-72

    Batch B1: affected
      400 kg from M1 at 2027-01-04T07:10:00Z
      F1  100 kg  25.0%
      K2  300 kg  75.0%

    Batch B2: clear, unless mingling reaches 400.001 kg
      400 kg from M2 at 2027-01-04T08:10:00Z
      K3  400 kg  100.0%

    Batch B3: possibly affected, if mingling reaches 100.001 kg
      300 kg from M2 at 2027-01-04T08:30:00Z
      K3  300 kg  100.0%

    Batch B4: affected
      200 kg from M2 at 2027-01-04T08:50:00Z
      with rework of B1
      F1   25 kg  12.5%
      K2   75 kg  37.5%
      K3  100 kg  50.0%

    Batch B5: affected
      500 kg from M2 at 2027-01-04T09:10:00Z
      with rework of B1
      F1   75 kg  15.0%
      K2  225 kg  45.0%
      K4  200 kg  40.0%

    Batch B6: clear, unless mingling reaches 200.001 kg
      400 kg from M2 at 2027-01-04T09:40:00Z
      K4  400 kg  100.0%

    Lot (kg)  Delivered  In equipment  Unbagged  Bagged  Waste
    K2              300             0         0     300      0
    F1              100             0         0     100      0
    K3              800             0         0     800      0
    K4             1000           400         0     600      0
    All lots       2200           400         0    1800      0

    """)
}

test "bags from two lines wait on a stopped belt, and name all their batches" with scenarios {
  log = """
    silo north
    silo south
    mixer M keeps 0g
    belt C takes 5m to M
    2027-01-04T06:00:00Z fill north with 2t of K1
    2027-01-04T06:00:00Z fill south with 1t of K2
    2027-01-04T07:00:00Z draw 300kg from north to M
    2027-01-04T07:10:00Z batch P9 from M
    2027-01-04T07:20:00Z draw 300kg from south to M
    2027-01-04T07:30:00Z batch P10 from M
    2027-01-04T07:35:00Z clean M
    2027-01-04T07:40:00Z bag 1-8 with 25kg of P9
    2027-01-04T07:41:00Z bag 9-12 with 5kg of P10 and 20kg of P9
    2027-01-04T07:42:00Z bag 13-22 with 25kg of P10
    2027-01-04T08:00:00Z start C
    2027-01-04T08:00:00Z empty 7-10 to C
    2027-01-04T08:02:00Z stop C
    2027-01-04T08:05:00Z draw 400kg from north to M
    2027-01-04T08:10:00Z batch P11 from M
    2027-01-04T08:15:00Z bag 23-38 with 25kg of P11
    2027-01-04T08:20:00Z start C
    2027-01-04T08:21:00Z draw 400kg from north to M
    2027-01-04T08:23:00Z batch P12 from M
    2027-01-04T08:30:00Z bag 39-58 with 25kg of P12
    2027-01-04T08:40:00Z empty 15-20 to waste
    2027-01-04T08:41:00Z empty 22 to south

    """
  expect run_tool("plant.log --lot K2 --mingling 100kg", log) == reported("""
    Lot K2, allowing 100 kg of mingling in each silo

    Verdict            Bags  Numbers
    affected             25  11-14, 21, 39-58
    possibly affected     0
    clear                22  1-6, 23-38
    emptied              11  7-10, 15-20, 22

    Batch P9: clear
      300 kg from M at 2027-01-04T07:10:00Z
      K1  300 kg  100.0%

    Batch P10: affected
      300 kg from M at 2027-01-04T07:30:00Z
      K2  300 kg  100.0%

    Batch P11: clear
      400 kg from M at 2027-01-04T08:10:00Z
      K1  400 kg  100.0%

    Batch P12: affected
      500 kg from M at 2027-01-04T08:23:00Z
      with rework of P9, P10
      K1  490 kg  98.0%
      K2   10 kg   2.0%

    Lot (kg)  Delivered  In equipment  Unbagged  Bagged  Waste
    K1             2000           900        20    1080      0
    K2             1000           725        30      95    150
    All lots       3000          1625        50    1175    150

    """)
}

test "an emptying is as suspect as its most suspect bag, at every allowance" with scenarios {
  log = """
    silo clay
    silo other
    mixer M1 keeps 0g
    mixer M2 keeps 0g
    2027-01-04T06:00:00Z fill clay with 1t of K1
    2027-01-04T06:00:00Z fill clay with 500kg of K2
    2027-01-04T06:00:00Z fill other with 2t of K5
    2027-01-04T08:00:00Z draw 400kg from clay to M1
    2027-01-04T08:10:00Z batch B1 from M1
    2027-01-04T08:15:00Z bag 1-12 with 25kg of B1
    2027-01-04T08:20:00Z draw 500kg from clay to M1
    2027-01-04T08:30:00Z batch B2 from M1
    2027-01-04T08:35:00Z bag 13-32 with 25kg of B2
    2027-01-04T09:00:00Z rework 100kg of B1 to M2
    2027-01-04T09:00:00Z draw 400kg from other to M2
    2027-01-04T09:10:00Z batch B3 from M2
    2027-01-04T09:15:00Z bag 33-52 with 25kg of B3
    2027-01-04T09:20:00Z empty 11-14 to other
    2027-01-04T09:30:00Z draw 1650kg from other to M2
    2027-01-04T09:40:00Z batch B4 from M2
    2027-01-04T09:45:00Z bag 53-118 with 25kg of B4

    """
  expect run_tool("plant.log --lot K2 --mingling 200kg", log) == reported("""
    Lot K2, allowing 200 kg of mingling in each silo

    Verdict            Bags  Numbers
    affected              0
    possibly affected    84  15-32, 53-118
    clear                30  1-10, 33-52
    emptied               4  11-14

    Batch B1: clear, unless mingling reaches 600.001 kg
      400 kg from M1 at 2027-01-04T08:10:00Z
      K1  400 kg  100.0%

    Batch B2: possibly affected, if mingling reaches 100.001 kg
      500 kg from M1 at 2027-01-04T08:30:00Z
      K1  500 kg  100.0%

    Batch B3: clear, unless mingling reaches 600.001 kg
      500 kg from M2 at 2027-01-04T09:10:00Z
      with rework of B1
      K1  100 kg  20.0%
      K5  400 kg  80.0%

    Batch B4: possibly affected, if mingling reaches 100.001 kg
      1650 kg from M2 at 2027-01-04T09:40:00Z
      with rework of B1, B2
      K1    50 kg   3.0%
      K5  1600 kg  97.0%

    Lot (kg)  Delivered  In equipment  Unbagged  Bagged  Waste
    K1             1000           150         0     850      0
    K2              500           500         0       0      0
    K5             2000             0         0    2000      0
    All lots       3500           650         0    2850      0

    """)
}

test "suspect rework isn't put down to residue, and a cleaning forgets it" with scenarios {
  log = """
    silo north
    silo south
    mixer M1 keeps 0g
    mixer M2 keeps 100kg
    2027-01-04T06:00:00Z fill north with 3t of K1
    2027-01-04T06:00:00Z fill south with 400kg of K2
    2027-01-04T08:00:00Z draw 400kg from south to M1
    2027-01-04T08:10:00Z batch B1 from M1
    2027-01-04T08:15:00Z scrap 400kg of B1
    2027-01-04T08:20:00Z draw 400kg from north to M1
    2027-01-04T08:30:00Z batch B2 from M1
    2027-01-04T08:35:00Z bag 1-12 with 25kg of B2
    2027-01-04T08:40:00Z clean M1
    2027-01-04T09:00:00Z rework 100kg of B2 to M2
    2027-01-04T09:00:00Z draw 400kg from north to M2
    2027-01-04T09:10:00Z batch B3 from M2
    2027-01-04T09:15:00Z bag 13-28 with 25kg of B3
    2027-01-04T09:20:00Z draw 400kg from north to M2
    2027-01-04T09:30:00Z batch B4 from M2
    2027-01-04T09:35:00Z bag 29-44 with 25kg of B4
    2027-01-04T09:40:00Z empty 1-4 to M2
    2027-01-04T09:50:00Z clean M2
    2027-01-04T10:00:00Z draw 500kg from north to M2
    2027-01-04T10:10:00Z batch B5 from M2
    2027-01-04T10:15:00Z bag 45-60 with 25kg of B5

    """
  expect run_tool("plant.log --lot K2 --mingling 0g", log) == reported("""
    Lot K2, allowing 0 kg of mingling in each silo

    Verdict            Bags  Numbers
    affected              0
    possibly affected    40  5-44
    clear                16  45-60
    emptied               4  1-4

    Batch B1: affected
      400 kg from M1 at 2027-01-04T08:10:00Z
      K2  400 kg  100.0%

    Batch B2: possibly affected, by mixer residue
      400 kg from M1 at 2027-01-04T08:30:00Z
      K1  400 kg  100.0%

    Batch B3: possibly affected, even with no mingling
      400 kg from M2 at 2027-01-04T09:10:00Z
      with rework of B2
      K1  400 kg  100.0%

    Batch B4: possibly affected, by mixer residue
      400 kg from M2 at 2027-01-04T09:30:00Z
      K1  400 kg  100.0%

    Batch B5: clear
      400 kg from M2 at 2027-01-04T10:10:00Z
      K1  400 kg  100.0%

    Lot (kg)  Delivered  In equipment  Unbagged  Bagged  Waste
    K1             3000          1400         0    1400    200
    K2              400             0         0       0    400
    All lots       3400          1400         0    1400    600

    """)
}

test "a bag can't be emptied twice" with scenarios {
  log = """
    silo clay
    mixer M keeps 0g
    2027-01-04T06:00:00Z fill clay with 1t of K2
    2027-01-04T08:00:00Z draw 500kg from clay to M
    2027-01-04T08:10:00Z batch B1 from M
    2027-01-04T08:15:00Z bag 1-8 with 25kg of B1
    2027-01-04T08:20:00Z empty 3-4 to clay
    2027-01-04T08:30:00Z empty 1-8 to waste

    """
  expect run_tool("plant.log --lot K2 --mingling 0g", log)
    == refused(1, "line 8: bag 3 was already emptied")
}

test "a bag that was never filled can't be emptied" with scenarios {
  log = """
    silo clay
    mixer M keeps 0g
    2027-01-04T06:00:00Z fill clay with 1t of K2
    2027-01-04T08:00:00Z draw 500kg from clay to M
    2027-01-04T08:10:00Z batch B1 from M
    2027-01-04T08:15:00Z bag 1-8 with 25kg of B1
    2027-01-04T08:16:00Z bag 10-12 with 25kg of B1
    2027-01-04T08:20:00Z empty 7-11 to M

    """
  expect run_tool("plant.log --lot K2 --mingling 0g", log)
    == refused(1, "line 8: bag 9 was never filled")
}

test "emptied bags don't go back to their batch" with scenarios {
  log = """
    silo clay
    mixer M keeps 0g
    2027-01-04T06:00:00Z fill clay with 1t of K2
    2027-01-04T08:00:00Z draw 500kg from clay to M
    2027-01-04T08:10:00Z batch B1 from M
    2027-01-04T08:15:00Z bag 1-8 with 25kg of B1
    2027-01-04T08:20:00Z empty 1-8 to clay
    2027-01-04T08:25:00Z rework 200kg of B1 to M
    2027-01-04T08:30:00Z rework 101kg of B1 to M

    """
  expect run_tool("plant.log --lot K2 --mingling 0g", log)
    == refused(1, "line 9: batch B1 has only 100 kg left")
}

test "an emptying and many small transfers are drawn out in order, and name their batches"
    with scenarios {
  log = """
    silo day
    silo clay
    mixer M1 keeps 0kg
    2027-01-04T06:00:00Z fill clay with 50kg of BC-102
    2027-01-04T06:01:00Z fill clay with 150kg of BC-103
    2027-01-04T06:02:00Z draw 50kg from clay to M1
    2027-01-04T06:03:00Z batch Z from M1
    2027-01-04T06:04:00Z bag 5-6 with 25kg of Z
    2027-01-04T06:05:00Z clean M1
    2027-01-04T06:06:00Z draw 50kg from clay to M1
    2027-01-04T06:07:00Z batch A from M1
    2027-01-04T06:08:00Z bag 1-2 with 25kg of A
    2027-01-04T06:09:00Z clean M1
    2027-01-04T06:10:00Z draw 50kg from clay to M1
    2027-01-04T06:11:00Z batch K from M1
    2027-01-04T06:12:00Z bag 3-4 with 25kg of K
    2027-01-04T06:13:00Z clean M1
    2027-01-04T06:14:00Z empty 2-5 to day
    2027-01-04T06:15:00Z draw 5kg from clay to day
    2027-01-04T06:16:00Z draw 5kg from clay to day
    2027-01-04T06:17:00Z draw 5kg from clay to day
    2027-01-04T06:18:00Z draw 5kg from clay to day
    2027-01-04T06:19:00Z draw 5kg from clay to day
    2027-01-04T06:20:00Z draw 5kg from clay to day
    2027-01-04T06:21:00Z draw 5kg from clay to day
    2027-01-04T06:22:00Z draw 5kg from clay to day
    2027-01-04T06:23:00Z draw 5kg from clay to day
    2027-01-04T06:24:00Z draw 5kg from clay to day
    2027-01-04T06:25:00Z draw 20kg from day to M1
    2027-01-04T06:26:00Z draw 20kg from day to M1
    2027-01-04T06:27:00Z batch R1 from M1
    2027-01-04T06:28:00Z clean M1
    2027-01-04T06:29:00Z draw 40kg from day to M1
    2027-01-04T06:30:00Z batch R2 from M1
    2027-01-04T06:31:00Z clean M1
    2027-01-04T06:32:00Z draw 20kg from day to M1
    2027-01-04T06:33:00Z draw 12kg from day to M1
    2027-01-04T06:34:00Z batch R3 from M1
    2027-01-04T06:35:00Z clean M1
    2027-01-04T06:36:00Z draw 8kg from day to M1
    2027-01-04T06:37:00Z draw 8kg from day to M1
    2027-01-04T06:38:00Z batch R4 from M1
    2027-01-04T06:39:00Z clean M1
    2027-01-04T06:40:00Z draw 12kg from day to M1
    2027-01-04T06:41:00Z batch R5 from M1
    2027-01-04T06:42:00Z clean M1

    """
  expect run_tool("plant.log --lot BC-102 --mingling 20kg", log) == reported("""
    Lot BC-102, allowing 20 kg of mingling in each silo

    Verdict            Bags  Numbers
    affected              1  6
    possibly affected     1  1
    clear                 0
    emptied               4  2-5

    Batch Z: affected
      50 kg from M1 at 2027-01-04T06:03:00Z
      BC-102  50 kg  100.0%

    Batch A: possibly affected, if mingling reaches 0.001 kg
      50 kg from M1 at 2027-01-04T06:07:00Z
      BC-103  50 kg  100.0%

    Batch K: clear, unless mingling reaches 50.001 kg
      50 kg from M1 at 2027-01-04T06:11:00Z
      BC-103  50 kg  100.0%

    Batch R1: affected
      40 kg from M1 at 2027-01-04T06:27:00Z
      with rework of Z, A, K
      BC-102  10 kg  25.0%
      BC-103  30 kg  75.0%

    Batch R2: affected
      40 kg from M1 at 2027-01-04T06:30:00Z
      with rework of Z, A, K
      BC-102  10 kg  25.0%
      BC-103  30 kg  75.0%

    Batch R3: affected
      32 kg from M1 at 2027-01-04T06:34:00Z
      with rework of Z, A, K
      BC-102   5 kg  15.6%
      BC-103  27 kg  84.4%

    Batch R4: possibly affected, if mingling reaches 12.001 kg
      16 kg from M1 at 2027-01-04T06:38:00Z
      BC-103  16 kg  100.0%

    Batch R5: clear, unless mingling reaches 28.001 kg
      12 kg from M1 at 2027-01-04T06:41:00Z
      BC-103  12 kg  100.0%

    Lot (kg)  Delivered  In equipment  Unbagged  Bagged  Waste
    BC-102           50             0        25      25      0
    BC-103          150            10       115      25      0
    All lots        200            10       140      50      0

    """)
}

test "rework is suspect after a cleaning, even with no whole gram of the lot" {
  plant = replay([
    "00 fill S with 5kg of good",
    "00 fill S with 2g of bad",
    "00 draw 5002g from S to M",
    "00 batch B1 from M",
    "01 clean M",
    "01 rework 100g of B1 to {each("S", "M")}",
    "01 fill S with 100g of good",
    "01 draw 100g from S to M",
    "01 batch B2 from M",
  ])

  expect verdicts(plant, 0) == [:affected, :possibly_affected]
}

test "a last gram that's rounded into the rework makes each batch of a chain affected" {
  var events: List<Text> = ["00 fill S with 1g of bad", "00 fill S with 9kg of good"]
  for batch in 0..9 {
    events.append([
      "00 draw 400g from S to M",
      "00 batch B{batch} from M",
      "00 clean M",
      "00 rework 100g of B{batch} to M",
    ])
  }

  plant = replay(events)
  expect verdicts(plant, 0) == List.filled(9, Verdict.affected)
  expect plant.batches.all((_, batch) => batch.mix.lots.grams_of("bad") == 1)
}

test "the last table follows each lot through a top-up, a scrap and several emptyings"
    with scenarios {
  log = """
    silo north
    silo south
    silo bin
    mixer M1 keeps 0kg
    2027-01-04T08:00:00Z fill north with 1t of BC-101
    2027-01-04T08:02:00Z fill south with 200kg of BC-102
    2027-01-04T08:04:00Z draw 400kg from north to M1
    2027-01-04T08:06:00Z batch B1 from M1
    2027-01-04T08:08:00Z draw 100kg from south to M1
    2027-01-04T08:10:00Z batch B2 from M1
    2027-01-04T08:12:00Z clean M1
    2027-01-04T08:14:00Z bag 1-10 with 20kg of B1 and 5kg of B2
    2027-01-04T08:16:00Z bag 11-16 with 25kg of B1
    2027-01-04T08:18:00Z scrap 30kg of B2
    2027-01-04T08:20:00Z empty 7-12 to bin
    2027-01-04T08:22:00Z draw 150kg from bin to M1
    2027-01-04T08:24:00Z draw 100kg from north to M1
    2027-01-04T08:26:00Z batch B3 from M1
    2027-01-04T08:28:00Z bag 17-26 with 25kg of B3
    2027-01-04T08:30:00Z empty 16-18 to waste
    2027-01-04T08:32:00Z empty 25-26 to bin

    """
  expect run_tool("plant.log --lot BC-102 --mingling 100kg", log) == reported("""
    Lot BC-102, allowing 100 kg of mingling in each silo

    Verdict            Bags  Numbers
    affected             12  1-6, 19-24
    possibly affected     0
    clear                 3  13-15
    emptied              11  7-12, 16-18, 25-26

    Batch B1: clear
      400 kg from M1 at 2027-01-04T08:06:00Z
      BC-101  400 kg  100.0%

    Batch B2: affected
      100 kg from M1 at 2027-01-04T08:10:00Z
      BC-102  100 kg  100.0%

    Batch B3: affected
      250 kg from M1 at 2027-01-04T08:26:00Z
      with rework of B1, B2
      BC-101  230 kg  92.0%
      BC-102   20 kg   8.0%

    Lot (kg)  Delivered  In equipment  Unbagged  Bagged  Waste
    BC-101         1000           546        50     333     71
    BC-102          200           104        20      42     34
    All lots       1200           650        70     375    105

    """)
}
