// What the plant refuses to record.
import ./replay { replay }

fn reason(events: [Str]) -> Text {
  _ = replay(events) catch e { return e.reason }
  "accepted"
}

test "a log that can't be true is refused" {
  made = "00 fill S with 1kg of a,00 draw 1kg from S to M,00 batch B from M".split(',').list()
  expect reason(made + ["00 batch B from M"]) == "batch B was already made"
  expect reason(made + ["00 scrap 1g of X"]) == "batch X hasn't been made"
  expect reason(made + ["00 bag 1-10 with 100g of B"]) == "batch B has only 0.99 kg left"
  expect reason(["01 start C", "00 stop C"]) == "the time goes backward, from 2027-01-04T08:01:00Z"
}

test "huge numbers are refused, and don't overflow" {
  most = Int.max_value()
  expect reason(["00 fill S with {most}g of a", "00 draw 1g from S to S"])
    == "the weights are too large to add up"
  expect reason([
    "00 fill S with 1kg of a",
    "00 draw 1kg from S to M",
    "00 batch B from M",
    "00 bag 0-{most} with {most}g of B",
  ]) == "batch B has only 0.99 kg left"
}

test "rework counts toward the limit each time that it goes round" {
  quarter = 1 << 61
  made: List<Text> = [
    "00 fill S with {quarter}g of a",
    "00 draw {quarter}g from S to M",
    "00 batch B1 from M",
    "00 rework {quarter - 10}g of B1 to M",
    "00 batch B2 from M",
    "00 rework {quarter - 10}g of B2 to M",
    "00 batch B3 from M",
  ]
  expect reason(made + ["00 rework 19g of B3 to waste"]) == "accepted"
  expect reason(made + ["00 rework 20g of B3 to waste"]) == "the weights are too large to add up"
}

test "emptied bags count toward the limit too" {
  quarter = 1 << 61
  made: List<Text> = [
    "00 fill S with {quarter}g of a",
    "00 draw {quarter}g from S to M",
    "00 batch B1 from M",
    "00 bag 1-{quarter - 10} with 1g of B1",
    "00 empty 1-{quarter - 10} to M",
    "00 batch B2 from M",
    "00 rework {quarter - 10}g of B2 to M",
    "00 batch B3 from M",
    "00 bag {quarter + 1}-{quarter + 20} with 1g of B3",
  ]
  expect reason(made + ["00 empty {quarter + 1}-{quarter + 19} to S"]) == "accepted"
  expect reason(made + ["00 empty {quarter + 1}-{quarter + 20} to S"])
    == "the weights are too large to add up"
}

test "a refused line leaves the powder in its batch and its bags" {
  made = replay([
    "00 fill S with 1kg of a",
    "00 draw 1kg from S to M",
    "00 batch B from M",
    "00 bag 1-4 with 100g of B",
  ])
  event = each("bag 5 with 500g of B and 91g of B", "bag 4-5 with 1g of B", "empty 3-5 to S")
  line = entry.parse("2027-01-04T08:00:00Z {event}") else panic("the line isn't blank")

  var plant = copy made
  expect plant.apply(line) fails _
  expect (plant.batches["B"].unbagged.grams, plant.bags.contents().grams) == (590, 400)
}
