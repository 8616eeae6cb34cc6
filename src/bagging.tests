// Filling bags, from one batch or several, and with their numbers in any order.
import server/scenarios
import ./bag_range { range }
import ./replay { replay }
import ./tool { refused, reported, run_tool }

test "a batch that's named `and` is bagged, also as a top-up" with scenarios {
  log = """
    silo north
    silo south
    mixer M keeps 0g
    2027-01-04T06:00:00Z fill north with 1t of K1
    2027-01-04T06:00:00Z fill south with 1t of K2
    2027-01-04T08:00:00Z draw 400kg from north to M
    2027-01-04T08:10:00Z batch B1 from M
    2027-01-04T08:20:00Z draw 100kg from south to M
    2027-01-04T08:30:00Z batch and from M
    2027-01-04T08:40:00Z bag 1-10 with 20kg of B1 and 5kg of and
    2027-01-04T08:45:00Z bag 11-12 with 25kg of and
    2027-01-04T08:50:00Z bag 13-20 with 25kg of B1

    """
  expect run_tool("plant.log --lot K2 --mingling 200kg", log) == reported("""
    Lot K2, allowing 200 kg of mingling in each silo

    Verdict            Bags  Numbers
    affected             12  1-12
    possibly affected     0
    clear                 8  13-20

    Batch B1: clear
      400 kg from M at 2027-01-04T08:10:00Z
      K1  400 kg  100.0%

    Batch and: affected
      100 kg from M at 2027-01-04T08:30:00Z
      K2  100 kg  100.0%

    Lot (kg)  Delivered  In equipment  Unbagged  Bagged  Waste
    K1             1000           600         0     400      0
    K2             1000           900         0     100      0
    All lots       2000          1500         0     500      0

    """)
}

const bags_in_no_order = """
  silo clay
  mixer M1 keeps 0kg
  2027-01-04T06:00:00Z fill clay with 200kg of BC-101
  2027-01-04T06:01:00Z fill clay with 100kg of BC-102
  2027-01-04T06:02:00Z fill clay with 500kg of BC-103
  2027-01-04T06:03:00Z draw 100kg from clay to M1
  2027-01-04T06:04:00Z batch B1 from M1
  2027-01-04T06:05:00Z bag 9004 with 25kg of B1
  2027-01-04T06:06:00Z bag 9003 with 25kg of B1
  2027-01-04T06:07:00Z bag 9002 with 25kg of B1
  2027-01-04T06:08:00Z bag 9001 with 25kg of B1
  2027-01-04T06:09:00Z clean M1
  2027-01-04T06:10:00Z draw 100kg from clay to M1
  2027-01-04T06:11:00Z batch B2 from M1
  2027-01-04T06:12:00Z bag 101 with 25kg of B2
  2027-01-04T06:13:00Z bag 102 with 25kg of B2
  2027-01-04T06:14:00Z bag 107 with 25kg of B2
  2027-01-04T06:15:00Z bag 108 with 25kg of B2
  2027-01-04T06:16:00Z clean M1
  2027-01-04T06:17:00Z draw 100kg from clay to M1
  2027-01-04T06:18:00Z batch B3 from M1
  2027-01-04T06:19:00Z bag 8999-9000 with 25kg of B3
  2027-01-04T06:20:00Z bag 8997-8998 with 25kg of B3
  2027-01-04T06:21:00Z clean M1
  2027-01-04T06:22:00Z draw 100kg from clay to M1
  2027-01-04T06:23:00Z batch B4 from M1
  2027-01-04T06:24:00Z bag 105-106 with 25kg of B4
  2027-01-04T06:25:00Z bag 103-104 with 25kg of B4
  2027-01-04T06:26:00Z clean M1
  2027-01-04T06:27:00Z draw 100kg from clay to M1
  2027-01-04T06:28:00Z batch B5 from M1
  2027-01-04T06:29:00Z bag 9005 with 25kg of B5
  2027-01-04T06:30:00Z bag 1 with 25kg of B5
  2027-01-04T06:31:00Z bag 8996 with 25kg of B5
  2027-01-04T06:32:00Z bag 109 with 25kg of B5
  2027-01-04T06:33:00Z clean M1

  """

test "bags that are numbered in no order are listed in order" with scenarios {
  log = bags_in_no_order + "2027-01-04T06:34:00Z empty 9000-9001 to waste\n"
  expect run_tool("plant.log --lot BC-102 --mingling 50kg", log) == reported("""
    Lot BC-102, allowing 50 kg of mingling in each silo

    Verdict            Bags  Numbers
    affected              3  8997-8999
    possibly affected     8  101-108
    clear                 7  1, 109, 8996, 9002-9005
    emptied               2  9000-9001

    Batch B1: clear, unless mingling reaches 100.001 kg
      100 kg from M1 at 2027-01-04T06:04:00Z
      BC-101  100 kg  100.0%

    Batch B2: possibly affected, if mingling reaches 0.001 kg
      100 kg from M1 at 2027-01-04T06:11:00Z
      BC-101  100 kg  100.0%

    Batch B3: affected
      100 kg from M1 at 2027-01-04T06:18:00Z
      BC-102  100 kg  100.0%

    Batch B4: possibly affected, if mingling reaches 0.001 kg
      100 kg from M1 at 2027-01-04T06:23:00Z
      BC-103  100 kg  100.0%

    Batch B5: clear, unless mingling reaches 100.001 kg
      100 kg from M1 at 2027-01-04T06:28:00Z
      BC-103  100 kg  100.0%

    Lot (kg)  Delivered  In equipment  Unbagged  Bagged  Waste
    BC-101          200             0         0     175     25
    BC-102          100             0         0      75     25
    BC-103          500           300         0     200      0
    All lots        800           300         0     450     50

    """)
}

test "a bag number that's used twice is found among numbers in no order" with scenarios {
  log = bags_in_no_order + """
    2027-01-04T06:34:00Z draw 100kg from clay to M1
    2027-01-04T06:35:00Z batch B6 from M1
    2027-01-04T06:36:00Z bag 8993-8996 with 25kg of B6

    """
  expect run_tool("plant.log --lot BC-102 --mingling 0g", log)
    == refused(1, "line 39: bag 8996 was already filled")
}

test "a bag that's topped up from a second batch gets the worse verdict" {
  plant = replay([
    "00 fill S with 1kg of good",
    "00 draw 1kg from S to M",
    "00 batch B1 from M",
    "01 fill S with 990g of bad",
    "01 draw 990g from S to M",
    "01 batch B2 from M",
    "02 bag 1-9 with 100g of B1",
    "02 bag 10 with 10g of B2 and 90g of B1",
    "03 scrap 980g of B2",
  ])

  expect plant.bags.lists(0).clear == [range(1, 9)]
  expect plant.bags.lists(0).affected == [range(10, 10)]
  expect (plant.bags.contents().grams, plant.scrapped.grams) == (1000, 980)
}

test "a top-up counts wherever it comes on the line" {
  plant = replay([
    "00 fill S with 1kg of good",
    "00 fill S with 1kg of bad",
    "00 draw 500g from S to M",
    "00 batch far from M",
    "00 draw 500g from S to M",
    "00 batch near from M",
    "00 draw 500g from S to M",
    "00 batch hit from M",
    "01 bag 1 with 9g of far and 1g of hit",
    "01 bag 2 with 9g of near and 1g of hit and 9g of far",
    "01 bag 3 with 9g of hit and 1g of near",
    "01 bag 4 with 9g of far and 1g of near",
    "01 bag 5 with 9g of near and 1g of far",
    "01 bag 6 with 9g of far and 1g of far",
  ])

  expect plant.bags.lists(1).affected == [range(1, 3)]
  expect plant.bags.lists(1).possibly_affected == [range(4, 5)]
  expect plant.bags.lists(1).clear == [range(6, 6)]
}

test "an emptied bag's number can't be used again" with scenarios {
  log = """
    silo clay
    mixer M1 keeps 0kg
    2027-01-04T08:00:00Z fill clay with 1t of BC-102
    2027-01-04T08:02:00Z draw 500kg from clay to M1
    2027-01-04T08:04:00Z batch B1 from M1
    2027-01-04T08:06:00Z bag 5-12 with 25kg of B1
    2027-01-04T08:08:00Z empty 5-8 to clay
    2027-01-04T08:10:00Z bag 3-6 with 25kg of B1

    """
  expect run_tool("plant.log --lot BC-102 --mingling 0kg", log)
    == refused(1, "line 8: bag 5 was already filled")
}
