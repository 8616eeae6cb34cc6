// When and in what order the heaps on belts land, and what's suspect if that can't be known.
import server/scenarios
import ./tool { reported, run_tool }

test "either of two heaps that land in a silo at once could be the lower" with scenarios {
  log = """
    silo north
    silo south
    silo day
    mixer M keeps 0g
    belt C1 takes 2m to day
    belt C2 takes 2m to day
    2027-01-04T06:00:00Z fill north with 1t of K1
    2027-01-04T06:00:00Z fill south with 1t of K2
    2027-01-04T08:00:00Z start C1
    2027-01-04T08:00:00Z start C2
    2027-01-04T08:00:00Z draw 1t from north to C1
    2027-01-04T08:00:00Z draw 1t from south to C2
    2027-01-04T08:10:00Z draw 500kg from day to M
    2027-01-04T08:20:00Z batch B1 from M
    2027-01-04T08:25:00Z bag 1-20 with 25kg of B1

    """
  expect run_tool("plant.log --lot K2 --mingling 200kg", log) == reported("""
    Lot K2, allowing 200 kg of mingling in each silo

    Verdict            Bags  Numbers
    affected              0
    possibly affected    20  1-20
    clear                 0

    Batch B1: possibly affected, even with no mingling
      500 kg from M at 2027-01-04T08:20:00Z
      K1  500 kg  100.0%

    Lot (kg)  Delivered  In equipment  Unbagged  Bagged  Waste
    K1             1000           500         0     500      0
    K2             1000          1000         0       0      0
    All lots       2000          1500         0     500      0

    """)
}

test "heaps that land at once share the least mingling that makes either suspect" with scenarios {
  log = """
    silo north
    silo south
    silo day
    mixer M keeps 0g
    belt C1 takes 2m to day
    belt C2 takes 3m to day
    2027-01-04T06:00:00Z fill day with 800kg of K0
    2027-01-04T06:00:00Z fill north with 1t of K1
    2027-01-04T06:00:00Z fill south with 600kg of K3
    2027-01-04T06:00:00Z fill south with 400kg of K2
    2027-01-04T08:00:00Z start C1
    2027-01-04T08:00:00Z start C2
    2027-01-04T08:00:00Z draw 1t from north to C1
    2027-01-04T08:00:00Z draw 500kg from south to C2
    2027-01-04T08:01:00Z stop C1
    2027-01-04T08:02:00Z start C1
    2027-01-04T08:10:00Z draw 500kg from day to M
    2027-01-04T08:20:00Z batch B1 from M
    2027-01-04T08:25:00Z bag 1-20 with 25kg of B1
    2027-01-04T08:30:00Z draw 500kg from day to M
    2027-01-04T08:40:00Z batch B2 from M
    2027-01-04T08:45:00Z bag 21-40 with 25kg of B2

    """
  expect run_tool("plant.log --lot K2 --mingling 200kg", log) == reported("""
    Lot K2, allowing 200 kg of mingling in each silo

    Verdict            Bags  Numbers
    affected              0
    possibly affected    20  21-40
    clear                20  1-20

    Batch B1: clear, unless mingling reaches 300.001 kg
      500 kg from M at 2027-01-04T08:20:00Z
      K0  500 kg  100.0%

    Batch B2: possibly affected, if mingling reaches 100.001 kg
      500 kg from M at 2027-01-04T08:40:00Z
      K0  300 kg  60.0%
      K1  200 kg  40.0%

    Lot (kg)  Delivered  In equipment  Unbagged  Bagged  Waste
    K0              800             0         0     800      0
    K1             1000           800         0     200      0
    K3              600           600         0       0      0
    K2              400           400         0       0      0
    All lots       2800          1800         0    1000      0

    """)
}

test "either of two heaps that land on a belt at once could be ahead" with scenarios {
  log = """
    silo north
    silo south
    silo day
    mixer M keeps 0g
    belt C3 takes 1m to day
    belt C1 takes 2m to C3
    belt C2 takes 2m to C3
    2027-01-04T06:00:00Z fill north with 1t of K1
    2027-01-04T06:00:00Z fill south with 1t of K2
    2027-01-04T08:00:00Z start C1
    2027-01-04T08:00:00Z start C2
    2027-01-04T08:00:00Z start C3
    2027-01-04T08:00:00Z draw 1t from north to C1
    2027-01-04T08:00:00Z draw 1t from south to C2
    2027-01-04T08:10:00Z draw 500kg from day to M
    2027-01-04T08:20:00Z batch B1 from M
    2027-01-04T08:25:00Z bag 1-20 with 25kg of B1
    2027-01-04T08:30:00Z draw 1t from day to M
    2027-01-04T08:40:00Z batch B2 from M
    2027-01-04T08:45:00Z bag 21-60 with 25kg of B2

    """
  expect run_tool("plant.log --lot K2 --mingling 0g", log) == reported("""
    Lot K2, allowing 0 kg of mingling in each silo

    Verdict            Bags  Numbers
    affected             40  21-60
    possibly affected    20  1-20
    clear                 0

    Batch B1: possibly affected, even with no mingling
      500 kg from M at 2027-01-04T08:20:00Z
      K1  500 kg  100.0%

    Batch B2: affected
      1000 kg from M at 2027-01-04T08:40:00Z
      K1  500 kg  50.0%
      K2  500 kg  50.0%

    Lot (kg)  Delivered  In equipment  Unbagged  Bagged  Waste
    K1             1000             0         0    1000      0
    K2             1000           500         0     500      0
    All lots       2000           500         0    1500      0

    """)
}

test "heaps that land a second apart, or from one belt, keep their order" with scenarios {
  log = """
    silo north
    silo south
    silo day
    mixer M keeps 0g
    belt C1 takes 2m to day
    belt C2 takes 2m to day
    2027-01-04T06:00:00Z fill north with 1t of K1
    2027-01-04T06:00:00Z fill south with 1t of K2
    2027-01-04T08:00:00Z start C1
    2027-01-04T08:00:00Z start C2
    2027-01-04T08:00:00Z draw 1t from north to C1
    2027-01-04T08:00:00Z draw 400kg from south to C1
    2027-01-04T08:00:01Z draw 600kg from south to C2
    2027-01-04T08:10:00Z draw 500kg from day to M
    2027-01-04T08:20:00Z batch B1 from M
    2027-01-04T08:25:00Z bag 1-20 with 25kg of B1

    """
  expect run_tool("plant.log --lot K2 --mingling 200kg", log) == reported("""
    Lot K2, allowing 200 kg of mingling in each silo

    Verdict            Bags  Numbers
    affected              0
    possibly affected     0
    clear                20  1-20

    Batch B1: clear, unless mingling reaches 500.001 kg
      500 kg from M at 2027-01-04T08:20:00Z
      K1  500 kg  100.0%

    Lot (kg)  Delivered  In equipment  Unbagged  Bagged  Waste
    K1             1000           500         0     500      0
    K2             1000          1000         0       0      0
    All lots       2000          1500         0     500      0

    """)
}
