// Whole logs with rework or emptied bags, each with the answer that the owner has asked for.
import server/scenarios
import ./cases { report_on }

test "rework keeps its lots through two batches, whatever is cleaned" with scenarios {
  log = """
    silo clay
    silo spar
    mixer M keeps 0g
    2027-01-04T06:00:00Z fill clay with 400kg of K2
    2027-01-04T06:00:00Z fill spar with 2t of F1
    2027-01-04T08:00:00Z draw 400kg from clay to M
    2027-01-04T08:00:00Z draw 100kg from spar to M
    2027-01-04T08:10:00Z batch B1 from M
    2027-01-04T08:15:00Z bag 1-16 with 25kg of B1
    2027-01-04T08:20:00Z clean M
    2027-01-04T08:25:00Z fill clay with 2t of K3
    2027-01-04T08:30:00Z draw 320kg from clay to M
    2027-01-04T08:30:00Z draw 80kg from spar to M
    2027-01-04T08:31:00Z rework 100kg of B1 to M
    2027-01-04T08:40:00Z batch B2 from M
    2027-01-04T08:45:00Z bag 17-32 with 25kg of B2
    2027-01-04T08:50:00Z clean M
    2027-01-04T09:00:00Z draw 360kg from clay to M
    2027-01-04T09:00:00Z draw 90kg from spar to M
    2027-01-04T09:01:00Z rework 50kg of B2 to M
    2027-01-04T09:02:00Z rework 50kg of B2 to waste
    2027-01-04T09:10:00Z batch B3 from M
    2027-01-04T09:15:00Z bag 33-52 with 25kg of B3
    2027-01-04T09:20:00Z clean M
    2027-01-04T09:30:00Z draw 400kg from clay to M
    2027-01-04T09:30:00Z draw 100kg from spar to M
    2027-01-04T09:40:00Z batch B4 from M
    2027-01-04T09:45:00Z bag 53-72 with 25kg of B4

    """
  expect report_on(log, "--lot K2 --mingling 200kg") == """
    Lot K2, allowing 200 kg of mingling in each silo

    Verdict            Bags  Numbers
    affected             52  1-52
    possibly affected     0
    clear                20  53-72

    Batch B1: affected
      500 kg from M at 2027-01-04T08:10:00Z
      F1  100 kg  20.0%
      K2  400 kg  80.0%

    Batch B2: affected
      500 kg from M at 2027-01-04T08:40:00Z
      with rework of B1
      F1  100 kg  20.0%
      K2   80 kg  16.0%
      K3  320 kg  64.0%

    Batch B3: affected
      500 kg from M at 2027-01-04T09:10:00Z
      with rework of B2
      F1  100 kg  20.0%
      K2    8 kg   1.6%
      K3  392 kg  78.4%

    Batch B4: clear
      500 kg from M at 2027-01-04T09:40:00Z
      F1  100 kg  20.0%
      K3  400 kg  80.0%

    Lot (kg)  Delivered  In equipment  Unbagged  Bagged  Waste
    K2              400             0         0     392      8
    F1             2000          1630         0     360     10
    K3             2000           920         0    1048     32
    All lots       4400          2550         0    1800     50

    """
}

test "rework is a layer in a silo, which mingles and is cut in proportion" with scenarios {
  log = """
    silo clay
    silo spar
    silo day
    mixer M1 keeps 0g
    mixer M2 keeps 0g
    2027-01-04T06:00:00Z fill clay with 300kg of K2
    2027-01-04T06:00:00Z fill spar with 100kg of F1
    2027-01-04T06:00:00Z fill day with 800kg of K3
    2027-01-04T07:00:00Z draw 300kg from clay to M1
    2027-01-04T07:00:00Z draw 100kg from spar to M1
    2027-01-04T07:10:00Z batch B1 from M1
    2027-01-04T07:20:00Z rework 400kg of B1 to day
    2027-01-04T07:30:00Z fill day with 1t of K4
    2027-01-04T08:00:00Z draw 400kg from day to M2
    2027-01-04T08:10:00Z batch B2 from M2
    2027-01-04T08:15:00Z bag 1-16 with 25kg of B2
    2027-01-04T08:20:00Z draw 300kg from day to M2
    2027-01-04T08:30:00Z batch B3 from M2
    2027-01-04T08:35:00Z bag 17-28 with 25kg of B3
    2027-01-04T08:40:00Z draw 200kg from day to M2
    2027-01-04T08:50:00Z batch B4 from M2
    2027-01-04T08:55:00Z bag 29-36 with 25kg of B4
    2027-01-04T09:00:00Z draw 500kg from day to M2
    2027-01-04T09:10:00Z batch B5 from M2
    2027-01-04T09:15:00Z bag 37-56 with 25kg of B5
    2027-01-04T09:20:00Z clean M2
    2027-01-04T09:30:00Z draw 400kg from day to M2
    2027-01-04T09:40:00Z batch B6 from M2
    2027-01-04T09:45:00Z bag 57-72 with 25kg of B6

    """
  expect report_on(log, "--lot K2 --mingling 150kg") == """
    Lot K2, allowing 150 kg of mingling in each silo

    Verdict            Bags  Numbers
    affected             28  29-56
    possibly affected    12  17-28
    clear                32  1-16, 57-72

    Batch B1: affected
      400 kg from M1 at 2027-01-04T07:10:00Z
      F1  100 kg  25.0%
      K2  300 kg  75.0%

    Batch B2: clear, unless mingling reaches 400.001 kg
      400 kg from M2 at 2027-01-04T08:10:00Z
      K3  400 kg  100.0%

    Batch B3: possibly affected, if mingling reaches 100.001 kg
      300 kg from M2 at 2027-01-04T08:30:00Z
      K3  300 kg  100.0%

    Batch B4: affected
      200 kg from M2 at 2027-01-04T08:50:00Z
      with rework of B1
      F1   25 kg  12.5%
      K2   75 kg  37.5%
      K3  100 kg  50.0%

    Batch B5: affected
      500 kg from M2 at 2027-01-04T09:10:00Z
      with rework of B1
      F1   75 kg  15.0%
      K2  225 kg  45.0%
      K4  200 kg  40.0%

    Batch B6: clear, unless mingling reaches 200.001 kg
      400 kg from M2 at 2027-01-04T09:40:00Z
      K4  400 kg  100.0%

    Lot (kg)  Delivered  In equipment  Unbagged  Bagged  Waste
    K2              300             0         0     300      0
    F1              100             0         0     100      0
    K3              800             0         0     800      0
    K4             1000           400         0     600      0
    All lots       2200           400         0    1800      0

    """
}
