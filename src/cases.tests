// Whole logs, each with the report that the owner has asked for.
import server/scenarios
import ./tool { cut_off_in, refused, reported, run_tool }

test "a clean mixer's first batch isn't put down to residue" with scenarios {
  log = """
    silo north
    silo south
    mixer M keeps 5kg
    2027-01-04T06:00:00Z fill north with 1t of K1
    2027-01-04T06:00:00Z fill south with 1g of K2
    2027-01-04T08:00:00Z draw 405kg from north to M
    2027-01-04T08:00:00Z draw 1g from south to M
    2027-01-04T08:10:00Z batch B1 from M
    2027-01-04T08:15:00Z bag 1-16 with 25kg of B1

    """
  expect run_tool("plant.log --lot K2 --mingling 0g", log) == reported("""
    Lot K2, allowing 0 kg of mingling in each silo

    Verdict            Bags  Numbers
    affected              0
    possibly affected    16  1-16
    clear                 0

    Batch B1: possibly affected, even with no mingling
      400.001 kg from M at 2027-01-04T08:10:00Z
      K1  400.001 kg  100.0%

    Lot (kg)  Delivered  In equipment  Unbagged  Bagged  Waste
    K1             1000       599.999     0.001     400      0
    K2            0.001         0.001         0       0      0
    All lots   1000.001           600     0.001     400      0

    """)
}

test "a batch is put down to residue only if nothing suspect was added for it" with scenarios {
  log = """
    silo day
    mixer M keeps 0g
    2027-01-04T06:00:00Z fill day with 400kg of K2
    2027-01-04T06:10:00Z fill day with 2t of K3
    2027-01-04T08:00:00Z draw 400kg from day to M
    2027-01-04T08:10:00Z batch B1 from M
    2027-01-04T08:15:00Z bag 1-16 with 25kg of B1
    2027-01-04T08:20:00Z draw 400kg from day to M
    2027-01-04T08:30:00Z batch B2 from M
    2027-01-04T08:35:00Z bag 17-32 with 25kg of B2
    2027-01-04T08:40:00Z draw 400kg from day to M
    2027-01-04T08:50:00Z batch B3 from M
    2027-01-04T08:55:00Z bag 33-48 with 25kg of B3
    2027-01-04T09:00:00Z clean M
    2027-01-04T09:10:00Z draw 400kg from day to M
    2027-01-04T09:20:00Z batch B4 from M
    2027-01-04T09:25:00Z bag 49-64 with 25kg of B4

    """
  expect run_tool("plant.log --lot K2 --mingling 200kg", log) == reported("""
    Lot K2, allowing 200 kg of mingling in each silo

    Verdict            Bags  Numbers
    affected             16  1-16
    possibly affected    32  17-48
    clear                16  49-64

    Batch B1: affected
      400 kg from M at 2027-01-04T08:10:00Z
      K2  400 kg  100.0%

    Batch B2: possibly affected, even with no mingling
      400 kg from M at 2027-01-04T08:30:00Z
      K3  400 kg  100.0%

    Batch B3: possibly affected, by mixer residue
      400 kg from M at 2027-01-04T08:50:00Z
      K3  400 kg  100.0%

    Batch B4: clear, unless mingling reaches 800.001 kg
      400 kg from M at 2027-01-04T09:20:00Z
      K3  400 kg  100.0%

    Lot (kg)  Delivered  In equipment  Unbagged  Bagged  Waste
    K2              400             0         0     400      0
    K3             2000           800         0    1200      0
    All lots       2400           800         0    1600      0

    """)
}

test "either of two heaps that land in a silo at once could be the lower" with scenarios {
  log = """
    silo north
    silo south
    silo day
    mixer M keeps 0g
    belt C1 takes 2m to day
    belt C2 takes 2m to day
    2027-01-04T06:00:00Z fill north with 1t of K1
    2027-01-04T06:00:00Z fill south with 1t of K2
    2027-01-04T08:00:00Z start C1
    2027-01-04T08:00:00Z start C2
    2027-01-04T08:00:00Z draw 1t from north to C1
    2027-01-04T08:00:00Z draw 1t from south to C2
    2027-01-04T08:10:00Z draw 500kg from day to M
    2027-01-04T08:20:00Z batch B1 from M
    2027-01-04T08:25:00Z bag 1-20 with 25kg of B1

    """
  expect run_tool("plant.log --lot K2 --mingling 200kg", log) == reported("""
    Lot K2, allowing 200 kg of mingling in each silo

    Verdict            Bags  Numbers
    affected              0
    possibly affected    20  1-20
    clear                 0

    Batch B1: possibly affected, even with no mingling
      500 kg from M at 2027-01-04T08:20:00Z
      K1  500 kg  100.0%

    Lot (kg)  Delivered  In equipment  Unbagged  Bagged  Waste
    K1             1000           500         0     500      0
    K2             1000          1000         0       0      0
    All lots       2000          1500         0     500      0

    """)
}

test "heaps that land at once share the least mingling that makes either suspect" with scenarios {
  log = """
    silo north
    silo south
    silo day
    mixer M keeps 0g
    belt C1 takes 2m to day
    belt C2 takes 3m to day
    2027-01-04T06:00:00Z fill day with 800kg of K0
    2027-01-04T06:00:00Z fill north with 1t of K1
    2027-01-04T06:00:00Z fill south with 600kg of K3
    2027-01-04T06:00:00Z fill south with 400kg of K2
    2027-01-04T08:00:00Z start C1
    2027-01-04T08:00:00Z start C2
    2027-01-04T08:00:00Z draw 1t from north to C1
    2027-01-04T08:00:00Z draw 500kg from south to C2
    2027-01-04T08:01:00Z stop C1
    2027-01-04T08:02:00Z start C1
    2027-01-04T08:10:00Z draw 500kg from day to M
    2027-01-04T08:20:00Z batch B1 from M
    2027-01-04T08:25:00Z bag 1-20 with 25kg of B1
    2027-01-04T08:30:00Z draw 500kg from day to M
    2027-01-04T08:40:00Z batch B2 from M
    2027-01-04T08:45:00Z bag 21-40 with 25kg of B2

    """
  expect run_tool("plant.log --lot K2 --mingling 200kg", log) == reported("""
    Lot K2, allowing 200 kg of mingling in each silo

    Verdict            Bags  Numbers
    affected              0
    possibly affected    20  21-40
    clear                20  1-20

    Batch B1: clear, unless mingling reaches 300.001 kg
      500 kg from M at 2027-01-04T08:20:00Z
      K0  500 kg  100.0%

    Batch B2: possibly affected, if mingling reaches 100.001 kg
      500 kg from M at 2027-01-04T08:40:00Z
      K0  300 kg  60.0%
      K1  200 kg  40.0%

    Lot (kg)  Delivered  In equipment  Unbagged  Bagged  Waste
    K0              800             0         0     800      0
    K1             1000           800         0     200      0
    K3              600           600         0       0      0
    K2              400           400         0       0      0
    All lots       2800          1800         0    1000      0

    """)
}

test "either of two heaps that land on a belt at once could be ahead" with scenarios {
  log = """
    silo north
    silo south
    silo day
    mixer M keeps 0g
    belt C3 takes 1m to day
    belt C1 takes 2m to C3
    belt C2 takes 2m to C3
    2027-01-04T06:00:00Z fill north with 1t of K1
    2027-01-04T06:00:00Z fill south with 1t of K2
    2027-01-04T08:00:00Z start C1
    2027-01-04T08:00:00Z start C2
    2027-01-04T08:00:00Z start C3
    2027-01-04T08:00:00Z draw 1t from north to C1
    2027-01-04T08:00:00Z draw 1t from south to C2
    2027-01-04T08:10:00Z draw 500kg from day to M
    2027-01-04T08:20:00Z batch B1 from M
    2027-01-04T08:25:00Z bag 1-20 with 25kg of B1
    2027-01-04T08:30:00Z draw 1t from day to M
    2027-01-04T08:40:00Z batch B2 from M
    2027-01-04T08:45:00Z bag 21-60 with 25kg of B2

    """
  expect run_tool("plant.log --lot K2 --mingling 0g", log) == reported("""
    Lot K2, allowing 0 kg of mingling in each silo

    Verdict            Bags  Numbers
    affected             40  21-60
    possibly affected    20  1-20
    clear                 0

    Batch B1: possibly affected, even with no mingling
      500 kg from M at 2027-01-04T08:20:00Z
      K1  500 kg  100.0%

    Batch B2: affected
      1000 kg from M at 2027-01-04T08:40:00Z
      K1  500 kg  50.0%
      K2  500 kg  50.0%

    Lot (kg)  Delivered  In equipment  Unbagged  Bagged  Waste
    K1             1000             0         0    1000      0
    K2             1000           500         0     500      0
    All lots       2000           500         0    1500      0

    """)
}

test "heaps that land a second apart, or from one belt, keep their order" with scenarios {
  log = """
    silo north
    silo south
    silo day
    mixer M keeps 0g
    belt C1 takes 2m to day
    belt C2 takes 2m to day
    2027-01-04T06:00:00Z fill north with 1t of K1
    2027-01-04T06:00:00Z fill south with 1t of K2
    2027-01-04T08:00:00Z start C1
    2027-01-04T08:00:00Z start C2
    2027-01-04T08:00:00Z draw 1t from north to C1
    2027-01-04T08:00:00Z draw 400kg from south to C1
    2027-01-04T08:00:01Z draw 600kg from south to C2
    2027-01-04T08:10:00Z draw 500kg from day to M
    2027-01-04T08:20:00Z batch B1 from M
    2027-01-04T08:25:00Z bag 1-20 with 25kg of B1

    """
  expect run_tool("plant.log --lot K2 --mingling 200kg", log) == reported("""
    Lot K2, allowing 200 kg of mingling in each silo

    Verdict            Bags  Numbers
    affected              0
    possibly affected     0
    clear                20  1-20

    Batch B1: clear, unless mingling reaches 500.001 kg
      500 kg from M at 2027-01-04T08:20:00Z
      K1  500 kg  100.0%

    Lot (kg)  Delivered  In equipment  Unbagged  Bagged  Waste
    K1             1000           500         0     500      0
    K2             1000          1000         0       0      0
    All lots       2000          1500         0     500      0

    """)
}

// The whole line went on "and 5kg of B2", which is a batch of the bad lot.
test "a log that's cut off before a top-up gets no report" with scenarios {
  log = """
    silo north
    silo south
    mixer M keeps 0g
    2027-01-04T06:00:00Z fill north with 1t of K1
    2027-01-04T06:00:00Z fill south with 1t of K2
    2027-01-04T08:00:00Z draw 400kg from north to M
    2027-01-04T08:10:00Z batch B1 from M
    2027-01-04T08:20:00Z draw 100kg from south to M
    2027-01-04T08:30:00Z batch B2 from M
    2027-01-04T08:40:00Z bag 1-20 with 20kg of B1
    """
  expect run_tool("plant.log --lot K2 --mingling 200kg", log) == cut_off_in(10)
  expect run_tool("--lot K2 --mingling 200kg", input: log) == cut_off_in(10)
}

test "a batch that's named `and` is bagged, also as a top-up" with scenarios {
  log = """
    silo north
    silo south
    mixer M keeps 0g
    2027-01-04T06:00:00Z fill north with 1t of K1
    2027-01-04T06:00:00Z fill south with 1t of K2
    2027-01-04T08:00:00Z draw 400kg from north to M
    2027-01-04T08:10:00Z batch B1 from M
    2027-01-04T08:20:00Z draw 100kg from south to M
    2027-01-04T08:30:00Z batch and from M
    2027-01-04T08:40:00Z bag 1-10 with 20kg of B1 and 5kg of and
    2027-01-04T08:45:00Z bag 11-12 with 25kg of and
    2027-01-04T08:50:00Z bag 13-20 with 25kg of B1

    """
  expect run_tool("plant.log --lot K2 --mingling 200kg", log) == reported("""
    Lot K2, allowing 200 kg of mingling in each silo

    Verdict            Bags  Numbers
    affected             12  1-12
    possibly affected     0
    clear                 8  13-20

    Batch B1: clear
      400 kg from M at 2027-01-04T08:10:00Z
      K1  400 kg  100.0%

    Batch and: affected
      100 kg from M at 2027-01-04T08:30:00Z
      K2  100 kg  100.0%

    Lot (kg)  Delivered  In equipment  Unbagged  Bagged  Waste
    K1             1000           600         0     400      0
    K2             1000           900         0     100      0
    All lots       2000          1500         0     500      0

    """)
}

const bags_in_no_order = """
  silo clay
  mixer M1 keeps 0kg
  2027-01-04T06:00:00Z fill clay with 200kg of BC-101
  2027-01-04T06:01:00Z fill clay with 100kg of BC-102
  2027-01-04T06:02:00Z fill clay with 500kg of BC-103
  2027-01-04T06:03:00Z draw 100kg from clay to M1
  2027-01-04T06:04:00Z batch B1 from M1
  2027-01-04T06:05:00Z bag 9004 with 25kg of B1
  2027-01-04T06:06:00Z bag 9003 with 25kg of B1
  2027-01-04T06:07:00Z bag 9002 with 25kg of B1
  2027-01-04T06:08:00Z bag 9001 with 25kg of B1
  2027-01-04T06:09:00Z clean M1
  2027-01-04T06:10:00Z draw 100kg from clay to M1
  2027-01-04T06:11:00Z batch B2 from M1
  2027-01-04T06:12:00Z bag 101 with 25kg of B2
  2027-01-04T06:13:00Z bag 102 with 25kg of B2
  2027-01-04T06:14:00Z bag 107 with 25kg of B2
  2027-01-04T06:15:00Z bag 108 with 25kg of B2
  2027-01-04T06:16:00Z clean M1
  2027-01-04T06:17:00Z draw 100kg from clay to M1
  2027-01-04T06:18:00Z batch B3 from M1
  2027-01-04T06:19:00Z bag 8999-9000 with 25kg of B3
  2027-01-04T06:20:00Z bag 8997-8998 with 25kg of B3
  2027-01-04T06:21:00Z clean M1
  2027-01-04T06:22:00Z draw 100kg from clay to M1
  2027-01-04T06:23:00Z batch B4 from M1
  2027-01-04T06:24:00Z bag 105-106 with 25kg of B4
  2027-01-04T06:25:00Z bag 103-104 with 25kg of B4
  2027-01-04T06:26:00Z clean M1
  2027-01-04T06:27:00Z draw 100kg from clay to M1
  2027-01-04T06:28:00Z batch B5 from M1
  2027-01-04T06:29:00Z bag 9005 with 25kg of B5
  2027-01-04T06:30:00Z bag 1 with 25kg of B5
  2027-01-04T06:31:00Z bag 8996 with 25kg of B5
  2027-01-04T06:32:00Z bag 109 with 25kg of B5
  2027-01-04T06:33:00Z clean M1

  """

test "bags that are numbered in no order are listed in order" with scenarios {
  log = bags_in_no_order + "2027-01-04T06:34:00Z empty 9000-9001 to waste\n"
  expect run_tool("plant.log --lot BC-102 --mingling 50kg", log) == reported("""
    Lot BC-102, allowing 50 kg of mingling in each silo

    Verdict            Bags  Numbers
    affected              3  8997-8999
    possibly affected     8  101-108
    clear                 7  1, 109, 8996, 9002-9005
    emptied               2  9000-9001

    Batch B1: clear, unless mingling reaches 100.001 kg
      100 kg from M1 at 2027-01-04T06:04:00Z
      BC-101  100 kg  100.0%

    Batch B2: possibly affected, if mingling reaches 0.001 kg
      100 kg from M1 at 2027-01-04T06:11:00Z
      BC-101  100 kg  100.0%

    Batch B3: affected
      100 kg from M1 at 2027-01-04T06:18:00Z
      BC-102  100 kg  100.0%

    Batch B4: possibly affected, if mingling reaches 0.001 kg
      100 kg from M1 at 2027-01-04T06:23:00Z
      BC-103  100 kg  100.0%

    Batch B5: clear, unless mingling reaches 100.001 kg
      100 kg from M1 at 2027-01-04T06:28:00Z
      BC-103  100 kg  100.0%

    Lot (kg)  Delivered  In equipment  Unbagged  Bagged  Waste
    BC-101          200             0         0     175     25
    BC-102          100             0         0      75     25
    BC-103          500           300         0     200      0
    All lots        800           300         0     450     50

    """)
}

test "a bag number that's used twice is found among numbers in no order" with scenarios {
  log = bags_in_no_order + """
    2027-01-04T06:34:00Z draw 100kg from clay to M1
    2027-01-04T06:35:00Z batch B6 from M1
    2027-01-04T06:36:00Z bag 8993-8996 with 25kg of B6

    """
  expect run_tool("plant.log --lot BC-102 --mingling 0g", log)
    == refused(1, "line 39: bag 8996 was already filled")
}

test "a printed log may have page breaks, and an export's lines may end in CR CR LF"
    with scenarios {
  log = [
    "silo clay\r\r\n",
    "mixer M1 keeps 0kg\n",
    "\u{c}\n",
    "\u{c}2027-01-04T06:00:00Z fill clay with 500kg of BC-101\n",
    "\r2027-01-04T06:01:00Z fill clay with 500kg of BC-102\n",
    "2027-01-04T06:02:00Z draw 600kg from clay to M1 \u{c}\t\n",
    "2027-01-04T06:03:00Z batch B1 from M1 # end of page\u{c}\r\n",
    " \u{c} 2027-01-04T06:04:00Z bag 1-24 with 25kg of B1\r\r\n",
  ].join("")
  expect run_tool("plant.log --lot BC-102 --mingling 100kg", log) == reported("""
    Lot BC-102, allowing 100 kg of mingling in each silo

    Verdict            Bags  Numbers
    affected             24  1-24
    possibly affected     0
    clear                 0

    Batch B1: affected
      600 kg from M1 at 2027-01-04T06:03:00Z
      BC-101  500 kg  83.3%
      BC-102  100 kg  16.7%

    Lot (kg)  Delivered  In equipment  Unbagged  Bagged  Waste
    BC-101          500             0         0     500      0
    BC-102          500           400         0     100      0
    All lots       1000           400         0     600      0

    """)

  for unended in ["\u{c}", "\r\r"] {
    expect run_tool("plant.log --lot BC-102 --mingling 0g", log + unended) == cut_off_in(9)
  }
}
