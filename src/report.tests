import server/scenarios
import ./tool { run_tool }

test "a lot that hasn't left its silo is reported too" with scenarios {
  input = "silo S\n2027-01-04T06:00:00Z fill S with 1500g of K\n"
  expect run_tool("--lot K --mingling 1t", input: input).stdout == """
    Lot K, allowing 1000 kg of mingling in each silo

    Verdict            Bags  Numbers
    affected              0
    possibly affected     0
    clear                 0

    No batches were made.

    Lot (kg)  Delivered  In equipment  Unbagged  Bagged  Waste
    K               1.5           1.5         0       0      0
    All lots        1.5           1.5         0       0      0

    """
}

test "a share that's too small to print isn't shown as nothing" with scenarios {
  input = """
    silo S
    mixer M keeps 0g
    2027-01-04T06:00:00Z fill S with 1g of K
    2027-01-04T06:00:00Z fill S with 9kg of L
    2027-01-04T06:00:00Z draw 2kg from S to M
    2027-01-04T06:00:00Z batch B from M

    """
  output = run_tool("--lot K --mingling 0g", input: input).stdout
  expect output.contains("Batch B: affected\n")
  expect output.contains("  K  0.001 kg   <0.1%\n")
}
