// Clay that's drawn from one silo into another, or back into its own.
import server/scenarios
import ./tool { reported, run_tool }

test "clay that's run back to the top of its silo comes out again in its turn" with scenarios {
  log = """
    silo clay
    mixer M1 keeps 0kg
    2027-01-04T08:00:00Z fill clay with 200kg of BC-102
    2027-01-04T08:02:00Z fill clay with 1300kg of BC-103
    2027-01-04T08:04:00Z draw 300kg from clay to clay
    2027-01-04T08:06:00Z draw 300kg from clay to waste
    2027-01-04T08:08:00Z draw 500kg from clay to M1
    2027-01-04T08:10:00Z batch B1 from M1
    2027-01-04T08:12:00Z bag 1-20 with 25kg of B1
    2027-01-04T08:14:00Z draw 350kg from clay to M1
    2027-01-04T08:16:00Z batch B2 from M1
    2027-01-04T08:18:00Z bag 21-34 with 25kg of B2
    2027-01-04T08:20:00Z draw 250kg from clay to M1
    2027-01-04T08:22:00Z batch B3 from M1
    2027-01-04T08:24:00Z bag 35-44 with 25kg of B3

    """
  expect run_tool("plant.log --lot BC-102 --mingling 100kg", log) == reported("""
    Lot BC-102, allowing 100 kg of mingling in each silo

    Verdict            Bags  Numbers
    affected             10  35-44
    possibly affected    14  21-34
    clear                20  1-20

    Batch B1: clear, unless mingling reaches 400.001 kg
      500 kg from M1 at 2027-01-04T08:10:00Z
      BC-103  500 kg  100.0%

    Batch B2: possibly affected, if mingling reaches 50.001 kg
      350 kg from M1 at 2027-01-04T08:16:00Z
      BC-103  350 kg  100.0%

    Batch B3: affected
      250 kg from M1 at 2027-01-04T08:22:00Z
      BC-102  200 kg  80.0%
      BC-103   50 kg  20.0%

    Lot (kg)  Delivered  In equipment  Unbagged  Bagged  Waste
    BC-102          200             0         0     200      0
    BC-103         1300           100         0     900    300
    All lots       1500           100         0    1100    300

    """)
}

test "one large transfer is suspect as a whole, until the second silo is empty" with scenarios {
  log = """
    silo store
    silo day
    mixer M1 keeps 0kg
    2027-01-04T08:00:00Z fill store with 2t of BC-101
    2027-01-04T08:02:00Z fill store with 400kg of BC-102
    2027-01-04T08:04:00Z draw 2t from store to day
    2027-01-04T08:06:00Z draw 500kg from day to M1
    2027-01-04T08:08:00Z batch B1 from M1
    2027-01-04T08:10:00Z bag 1-20 with 25kg of B1
    2027-01-04T08:12:00Z clean M1
    2027-01-04T08:14:00Z draw 1500kg from day to waste
    2027-01-04T08:16:00Z fill day with 1t of BC-103
    2027-01-04T08:18:00Z draw 500kg from day to M1
    2027-01-04T08:20:00Z batch B2 from M1
    2027-01-04T08:22:00Z bag 21-40 with 25kg of B2

    """
  expect run_tool("plant.log --lot BC-102 --mingling 1kg", log) == reported("""
    Lot BC-102, allowing 1 kg of mingling in each silo

    Verdict            Bags  Numbers
    affected              0
    possibly affected    20  1-20
    clear                20  21-40

    Batch B1: possibly affected, if mingling reaches 0.001 kg
      500 kg from M1 at 2027-01-04T08:08:00Z
      BC-101  500 kg  100.0%

    Batch B2: clear
      500 kg from M1 at 2027-01-04T08:20:00Z
      BC-103  500 kg  100.0%

    Lot (kg)  Delivered  In equipment  Unbagged  Bagged  Waste
    BC-101         2000             0         0     500   1500
    BC-102          400           400         0       0      0
    BC-103         1000           500         0     500      0
    All lots       3400           900         0    1000   1500

    """)
}
