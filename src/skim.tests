// Skimming the top of a silo to waste.
import server/scenarios
import ./finding { Verdict }
import ./replay { replay, verdicts }
import ./tool { refused, reported, run_tool }

test "a skim takes several layers, after a heap that lands at the same time" with scenarios {
  log = """
    silo clay
    silo spar
    mixer M1 keeps 0kg
    silo sand
    belt C1 takes 2m to spar
    2027-01-04T06:00:00Z fill sand with 1t of Q-1
    2027-01-04T06:05:00Z fill clay with 400kg of BC-102
    2027-01-04T06:10:00Z fill spar with 300kg of FS-7
    2027-01-04T06:15:00Z fill spar with 200kg of FS-8
    2027-01-04T06:20:00Z start C1
    2027-01-04T06:20:00Z draw 100kg from sand to C1
    2027-01-04T06:22:00Z skim 250kg from spar
    2027-01-04T06:30:00Z fill spar with 500kg of FS-9
    2027-01-04T08:00:00Z draw 500kg from spar to M1
    2027-01-04T08:10:00Z batch B1 from M1
    2027-01-04T08:15:00Z bag 1-20 with 25kg of B1

    """
  expect run_tool("plant.log --lot BC-102 --mingling 100kg", log) == reported("""
    Lot BC-102, allowing 100 kg of mingling in each silo

    Verdict            Bags  Numbers
    affected              0
    possibly affected     0
    clear                20  1-20

    Batch B1: clear
      500 kg from M1 at 2027-01-04T08:10:00Z
      FS-7  300 kg  60.0%
      FS-8   50 kg  10.0%
      FS-9  150 kg  30.0%

    Lot (kg)  Delivered  In equipment  Unbagged  Bagged  Waste
    Q-1            1000           900         0       0    100
    BC-102          400           400         0       0      0
    FS-7            300             0         0     300      0
    FS-8            200             0         0      50    150
    FS-9            500           350         0     150      0
    All lots       2400          1650         0     500    250

    """)
}

test "mingling is measured across a skim with no gap" with scenarios {
  log = """
    silo clay
    mixer M1 keeps 0kg
    2027-01-04T06:00:00Z fill clay with 500kg of BC-102
    2027-01-04T06:10:00Z fill clay with 1t of BC-103
    2027-01-04T06:20:00Z skim 800kg from clay
    2027-01-04T06:30:00Z fill clay with 1t of BC-104
    2027-01-04T08:00:00Z draw 700kg from clay to M1
    2027-01-04T08:10:00Z batch B1 from M1
    2027-01-04T08:15:00Z bag 1-28 with 25kg of B1
    2027-01-04T08:20:00Z clean M1
    2027-01-04T08:30:00Z draw 500kg from clay to M1
    2027-01-04T08:40:00Z batch B2 from M1
    2027-01-04T08:45:00Z bag 29-48 with 25kg of B2
    2027-01-04T08:50:00Z clean M1
    2027-01-04T09:00:00Z draw 500kg from clay to M1
    2027-01-04T09:10:00Z batch B3 from M1
    2027-01-04T09:15:00Z bag 49-68 with 25kg of B3

    """
  expect run_tool("plant.log --lot BC-102 --mingling 300kg", log) == reported("""
    Lot BC-102, allowing 300 kg of mingling in each silo

    Verdict            Bags  Numbers
    affected             28  1-28
    possibly affected    20  29-48
    clear                20  49-68

    Batch B1: affected
      700 kg from M1 at 2027-01-04T08:10:00Z
      BC-102  500 kg  71.4%
      BC-103  200 kg  28.6%

    Batch B2: possibly affected, if mingling reaches 200.001 kg
      500 kg from M1 at 2027-01-04T08:40:00Z
      BC-104  500 kg  100.0%

    Batch B3: clear, unless mingling reaches 700.001 kg
      500 kg from M1 at 2027-01-04T09:10:00Z
      BC-104  500 kg  100.0%

    Lot (kg)  Delivered  In equipment  Unbagged  Bagged  Waste
    BC-102          500             0         0     500      0
    BC-103         1000             0         0     200    800
    BC-104         1000             0         0    1000      0
    All lots       2500             0         0    1700    800

    """)
}

test "a skim changes no earlier batch, and no other silo" with scenarios {
  log = """
    silo clay
    silo spar
    mixer M1 keeps 0kg
    2027-01-04T06:00:00Z fill clay with 1500kg of BC-101
    2027-01-04T06:10:00Z fill clay with 400kg of BC-102
    2027-01-04T06:20:00Z fill spar with 1t of FS-7
    2027-01-04T08:00:00Z draw 500kg from clay to M1
    2027-01-04T08:10:00Z batch B1 from M1
    2027-01-04T08:15:00Z bag 1-20 with 25kg of B1
    2027-01-04T08:20:00Z clean M1
    2027-01-04T08:30:00Z skim 400kg from clay
    2027-01-04T09:00:00Z draw 500kg from spar to M1
    2027-01-04T09:10:00Z batch B2 from M1
    2027-01-04T09:15:00Z bag 21-40 with 25kg of B2

    """
  expect run_tool("plant.log --lot BC-102 --mingling 200kg", log) == reported("""
    Lot BC-102, allowing 200 kg of mingling in each silo

    Verdict            Bags  Numbers
    affected              0
    possibly affected     0
    clear                40  1-40

    Batch B1: clear, unless mingling reaches 1000.001 kg
      500 kg from M1 at 2027-01-04T08:10:00Z
      BC-101  500 kg  100.0%

    Batch B2: clear
      500 kg from M1 at 2027-01-04T09:10:00Z
      FS-7  500 kg  100.0%

    Lot (kg)  Delivered  In equipment  Unbagged  Bagged  Waste
    BC-101         1500          1000         0     500      0
    BC-102          400             0         0       0    400
    FS-7           1000           500         0     500      0
    All lots       2900          1500         0    1000    400

    """)
}

test "a silo that's skimmed to nothing is empty" with scenarios {
  log = """
    silo clay
    mixer M1 keeps 0kg
    2027-01-04T06:00:00Z fill clay with 500kg of BC-101
    2027-01-04T06:10:00Z fill clay with 400kg of BC-102
    2027-01-04T06:20:00Z skim 900kg from clay
    2027-01-04T06:30:00Z fill clay with 1t of BC-103
    2027-01-04T08:00:00Z draw 500kg from clay to M1
    2027-01-04T08:10:00Z batch B1 from M1
    2027-01-04T08:15:00Z bag 1-20 with 25kg of B1

    """
  expect run_tool("plant.log --lot BC-102 --mingling 1t", log) == reported("""
    Lot BC-102, allowing 1000 kg of mingling in each silo

    Verdict            Bags  Numbers
    affected              0
    possibly affected     0
    clear                20  1-20

    Batch B1: clear
      500 kg from M1 at 2027-01-04T08:10:00Z
      BC-103  500 kg  100.0%

    Lot (kg)  Delivered  In equipment  Unbagged  Bagged  Waste
    BC-101          500             0         0       0    500
    BC-102          400             0         0       0    400
    BC-103         1000           500         0     500      0
    All lots       1900           500         0     500    900

    """)
}

test "what's left of a skimmed layer is still in the silo" with scenarios {
  log = """
    silo clay
    mixer M1 keeps 0kg
    2027-01-04T06:00:00Z fill clay with 400kg of BC-101
    2027-01-04T06:10:00Z fill clay with 400kg of BC-102
    2027-01-04T06:20:00Z skim 300kg from clay
    2027-01-04T06:30:00Z fill clay with 1t of BC-103
    2027-01-04T08:00:00Z draw 500kg from clay to M1
    2027-01-04T08:10:00Z batch B1 from M1
    2027-01-04T08:15:00Z bag 1-20 with 25kg of B1
    2027-01-04T08:20:00Z clean M1
    2027-01-04T08:30:00Z draw 500kg from clay to M1
    2027-01-04T08:40:00Z batch B2 from M1
    2027-01-04T08:45:00Z bag 21-40 with 25kg of B2

    """
  expect run_tool("plant.log --lot BC-102 --mingling 0kg", log) == reported("""
    Lot BC-102, allowing 0 kg of mingling in each silo

    Verdict            Bags  Numbers
    affected             20  1-20
    possibly affected     0
    clear                20  21-40

    Batch B1: affected
      500 kg from M1 at 2027-01-04T08:10:00Z
      BC-101  400 kg  80.0%
      BC-102  100 kg  20.0%

    Batch B2: clear, unless mingling reaches 0.001 kg
      500 kg from M1 at 2027-01-04T08:40:00Z
      BC-103  500 kg  100.0%

    Lot (kg)  Delivered  In equipment  Unbagged  Bagged  Waste
    BC-101          400             0         0     400      0
    BC-102          400             0         0     100    300
    BC-103         1000           500         0     500      0
    All lots       1800           500         0    1000    300

    """)
}

test "a skim cuts a layer of rework in proportion" with scenarios {
  log = """
    silo clay
    silo spar
    mixer M1 keeps 0kg
    silo bin
    2027-01-04T06:00:00Z fill clay with 1t of BC-101
    2027-01-04T06:10:00Z fill clay with 400kg of BC-102
    2027-01-04T06:20:00Z fill spar with 100kg of FS-7
    2027-01-04T08:00:00Z draw 400kg from clay to M1
    2027-01-04T08:01:00Z draw 100kg from spar to M1
    2027-01-04T08:10:00Z batch B1 from M1
    2027-01-04T08:15:00Z bag 1-8 with 25kg of B1
    2027-01-04T08:20:00Z rework 300kg of B1 to bin
    2027-01-04T08:25:00Z skim 100kg from bin
    2027-01-04T08:30:00Z draw 200kg from bin to M1
    2027-01-04T08:40:00Z batch B2 from M1
    2027-01-04T08:45:00Z bag 9-16 with 25kg of B2

    """
  expect run_tool("plant.log --lot BC-102 --mingling 100kg", log) == reported("""
    Lot BC-102, allowing 100 kg of mingling in each silo

    Verdict            Bags  Numbers
    affected              0
    possibly affected     0
    clear                16  1-16

    Batch B1: clear, unless mingling reaches 600.001 kg
      500 kg from M1 at 2027-01-04T08:10:00Z
      BC-101  400 kg  80.0%
      FS-7    100 kg  20.0%

    Batch B2: clear, unless mingling reaches 600.001 kg
      200 kg from M1 at 2027-01-04T08:40:00Z
      with rework of B1
      BC-101  160 kg  80.0%
      FS-7     40 kg  20.0%

    Lot (kg)  Delivered  In equipment  Unbagged  Bagged  Waste
    BC-101         1000           600         0     320     80
    BC-102          400           400         0       0      0
    FS-7            100             0         0      80     20
    All lots       1500          1000         0     400    100

    """)
}

test "a skim can't take more than the silo holds" with scenarios {
  log = """
    silo clay
    mixer M1 keeps 0kg
    2027-01-04T06:00:00Z fill clay with 1t of BC-102
    2027-01-04T08:00:00Z draw 400kg from clay to M1
    2027-01-04T08:10:00Z skim 600.001kg from clay

    """
  expect run_tool("plant.log --lot BC-102 --mingling 0g", log)
    == refused(1, "line 5: clay holds only 600 kg")
}

test "only a silo can be skimmed" with scenarios {
  log = """
    silo clay
    mixer M1 keeps 0kg
    2027-01-04T06:00:00Z fill clay with 1t of BC-102
    2027-01-04T08:00:00Z draw 400kg from clay to M1
    2027-01-04T08:05:00Z skim 100kg from clay
    2027-01-04T08:10:00Z skim 100kg from M1

    """
  expect run_tool("plant.log --lot BC-102 --mingling 0g", log)
    == refused(1, "line 6: M1 isn't a silo")
}

test "skimming off the bad lot clears only what's beyond the allowance of the cut" {
  var events: List<Text> = [
    "00 fill S with 1kg of good",
    "00 fill S with 400g of bad",
    "00 skim 400g from S",
    "00 fill S with 1kg of good",
  ]
  for batch in 0..4 {
    events.append(["01 draw 500g from S to M", "01 batch B{batch} from M", "01 clean M"])
  }

  plant = replay(events)
  expect plant.floor.waste.grams_of("bad") == 400
  expect verdicts(plant, 0) == [:clear, :clear, :clear, :clear]
  expect verdicts(plant, each(1, 500)) == [:clear, :possibly_affected, :possibly_affected, :clear]
  expect verdicts(plant, 501) == List.filled(4, Verdict.possibly_affected)
}

test "the batch on each side of a skim's cut is possibly affected" with scenarios {
  log = """
    silo clay
    mixer M1 keeps 0kg
    2027-01-04T08:00:00Z fill clay with 1t of BC-101
    2027-01-04T08:02:00Z fill clay with 400kg of BC-102
    2027-01-04T08:04:00Z skim 400kg from clay
    2027-01-04T08:06:00Z fill clay with 1t of BC-103
    2027-01-04T08:08:00Z draw 500kg from clay to M1
    2027-01-04T08:10:00Z batch B1 from M1
    2027-01-04T08:12:00Z bag 1-20 with 25kg of B1
    2027-01-04T08:14:00Z clean M1
    2027-01-04T08:16:00Z draw 500kg from clay to M1
    2027-01-04T08:18:00Z batch B2 from M1
    2027-01-04T08:20:00Z bag 21-40 with 25kg of B2
    2027-01-04T08:22:00Z clean M1
    2027-01-04T08:24:00Z draw 500kg from clay to M1
    2027-01-04T08:26:00Z batch B3 from M1
    2027-01-04T08:28:00Z bag 41-60 with 25kg of B3
    2027-01-04T08:30:00Z clean M1
    2027-01-04T08:32:00Z draw 500kg from clay to M1
    2027-01-04T08:34:00Z batch B4 from M1
    2027-01-04T08:36:00Z bag 61-80 with 25kg of B4
    2027-01-04T08:38:00Z clean M1

    """
  expect run_tool("plant.log --lot BC-102 --mingling 200kg", log) == reported("""
    Lot BC-102, allowing 200 kg of mingling in each silo

    Verdict            Bags  Numbers
    affected              0
    possibly affected    40  21-60
    clear                40  1-20, 61-80

    Batch B1: clear, unless mingling reaches 500.001 kg
      500 kg from M1 at 2027-01-04T08:10:00Z
      BC-101  500 kg  100.0%

    Batch B2: possibly affected, if mingling reaches 0.001 kg
      500 kg from M1 at 2027-01-04T08:18:00Z
      BC-101  500 kg  100.0%

    Batch B3: possibly affected, if mingling reaches 0.001 kg
      500 kg from M1 at 2027-01-04T08:26:00Z
      BC-103  500 kg  100.0%

    Batch B4: clear, unless mingling reaches 500.001 kg
      500 kg from M1 at 2027-01-04T08:34:00Z
      BC-103  500 kg  100.0%

    Lot (kg)  Delivered  In equipment  Unbagged  Bagged  Waste
    BC-101         1000             0         0    1000      0
    BC-102          400             0         0       0    400
    BC-103         1000             0         0    1000      0
    All lots       2400             0         0    2000    400

    """)
}
