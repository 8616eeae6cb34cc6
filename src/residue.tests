// What a mixer carries into later batches, and when the report puts a verdict down to that.
import server/scenarios
import ./replay { replay, verdicts }
import ./tool { morning_log, reported, run_tool }

test "without a cleaning, residue reaches the last batch" with scenarios {
  input = morning_log.replace("2027-01-04T09:20:00Z clean M1", "")
  output = run_tool("--lot BC-102 --mingling 0kg", input: input).stdout
  expect output.contains("\naffected             59  1041-1099\npossibly affected     0\n")

  traces = run_tool("--lot BC-102 --mingling 0kg", input: input.replace("keeps 5kg", "keeps 0g"))
  expect traces.stdout.contains("Batch B5: possibly affected, by mixer residue\n")
}

test "a clean mixer's first batch isn't put down to residue" with scenarios {
  log = """
    silo north
    silo south
    mixer M keeps 5kg
    2027-01-04T06:00:00Z fill north with 1t of K1
    2027-01-04T06:00:00Z fill south with 1g of K2
    2027-01-04T08:00:00Z draw 405kg from north to M
    2027-01-04T08:00:00Z draw 1g from south to M
    2027-01-04T08:10:00Z batch B1 from M
    2027-01-04T08:15:00Z bag 1-16 with 25kg of B1

    """
  expect run_tool("plant.log --lot K2 --mingling 0g", log) == reported("""
    Lot K2, allowing 0 kg of mingling in each silo

    Verdict            Bags  Numbers
    affected              0
    possibly affected    16  1-16
    clear                 0

    Batch B1: possibly affected, even with no mingling
      400.001 kg from M at 2027-01-04T08:10:00Z
      K1  400.001 kg  100.0%

    Lot (kg)  Delivered  In equipment  Unbagged  Bagged  Waste
    K1             1000       599.999     0.001     400      0
    K2            0.001         0.001         0       0      0
    All lots   1000.001           600     0.001     400      0

    """)
}

test "a batch is put down to residue only if nothing suspect was added for it" with scenarios {
  log = """
    silo day
    mixer M keeps 0g
    2027-01-04T06:00:00Z fill day with 400kg of K2
    2027-01-04T06:10:00Z fill day with 2t of K3
    2027-01-04T08:00:00Z draw 400kg from day to M
    2027-01-04T08:10:00Z batch B1 from M
    2027-01-04T08:15:00Z bag 1-16 with 25kg of B1
    2027-01-04T08:20:00Z draw 400kg from day to M
    2027-01-04T08:30:00Z batch B2 from M
    2027-01-04T08:35:00Z bag 17-32 with 25kg of B2
    2027-01-04T08:40:00Z draw 400kg from day to M
    2027-01-04T08:50:00Z batch B3 from M
    2027-01-04T08:55:00Z bag 33-48 with 25kg of B3
    2027-01-04T09:00:00Z clean M
    2027-01-04T09:10:00Z draw 400kg from day to M
    2027-01-04T09:20:00Z batch B4 from M
    2027-01-04T09:25:00Z bag 49-64 with 25kg of B4

    """
  expect run_tool("plant.log --lot K2 --mingling 200kg", log) == reported("""
    Lot K2, allowing 200 kg of mingling in each silo

    Verdict            Bags  Numbers
    affected             16  1-16
    possibly affected    32  17-48
    clear                16  49-64

    Batch B1: affected
      400 kg from M at 2027-01-04T08:10:00Z
      K2  400 kg  100.0%

    Batch B2: possibly affected, even with no mingling
      400 kg from M at 2027-01-04T08:30:00Z
      K3  400 kg  100.0%

    Batch B3: possibly affected, by mixer residue
      400 kg from M at 2027-01-04T08:50:00Z
      K3  400 kg  100.0%

    Batch B4: clear, unless mingling reaches 800.001 kg
      400 kg from M at 2027-01-04T09:20:00Z
      K3  400 kg  100.0%

    Lot (kg)  Delivered  In equipment  Unbagged  Bagged  Waste
    K2              400             0         0     400      0
    K3             2000           800         0    1200      0
    All lots       2400           800         0    1600      0

    """)
}

test "batches stay suspect until the mixer is cleaned" {
  plant = replay([
    "00 fill S with 1kg of bad",
    "00 draw 1kg from S to M",
    "00 batch B1 from M",
    "01 fill S with 9kg of good",
    "01 draw 2kg from S to M",
    "01 batch B2 from M",
    "02 draw 2kg from S to M",
    "02 batch B3 from M",
    "03 clean M",
    "04 draw 2kg from S to M",
    "04 batch B4 from M",
  ])

  expect verdicts(plant, 0) == [:affected, :affected, :possibly_affected, :clear]
}

test "a batch isn't clear if the lot's only gram is rounded into the residue" {
  plant = replay([
    "00 fill S with 10g of good",
    "00 fill S with 1g of bad",
    "00 draw 11g from S to M",
    "00 batch B from M",
  ])

  expect plant.batches["B"].mix.lots.by_lot == Map.of_pairs([("good", 1)])
  expect verdicts(plant, 0) == [:possibly_affected]
}
