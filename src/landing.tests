// When and in what order the heaps on belts land, and what's suspect if that can't be known.
import server/scenarios
import ./plant { Plant }
import ./replay { replay, replay_lines, verdicts }
import ./tool { reported, run_tool }

test "either of two heaps that land in a silo at once could be the lower" with scenarios {
  log = """
    silo north
    silo south
    silo day
    mixer M keeps 0g
    belt C1 takes 2m to day
    belt C2 takes 2m to day
    2027-01-04T06:00:00Z fill north with 1t of K1
    2027-01-04T06:00:00Z fill south with 1t of K2
    2027-01-04T08:00:00Z start C1
    2027-01-04T08:00:00Z start C2
    2027-01-04T08:00:00Z draw 1t from north to C1
    2027-01-04T08:00:00Z draw 1t from south to C2
    2027-01-04T08:10:00Z draw 500kg from day to M
    2027-01-04T08:20:00Z batch B1 from M
    2027-01-04T08:25:00Z bag 1-20 with 25kg of B1

    """
  expect run_tool("plant.log --lot K2 --mingling 200kg", log) == reported("""
    Lot K2, allowing 200 kg of mingling in each silo

    Verdict            Bags  Numbers
    affected              0
    possibly affected    20  1-20
    clear                 0

    Batch B1: possibly affected, even with no mingling
      500 kg from M at 2027-01-04T08:20:00Z
      K1  500 kg  100.0%

    Lot (kg)  Delivered  In equipment  Unbagged  Bagged  Waste
    K1             1000           500         0     500      0
    K2             1000          1000         0       0      0
    All lots       2000          1500         0     500      0

    """)
}

test "heaps that land at once share the least mingling that makes either suspect" with scenarios {
  log = """
    silo north
    silo south
    silo day
    mixer M keeps 0g
    belt C1 takes 2m to day
    belt C2 takes 3m to day
    2027-01-04T06:00:00Z fill day with 800kg of K0
    2027-01-04T06:00:00Z fill north with 1t of K1
    2027-01-04T06:00:00Z fill south with 600kg of K3
    2027-01-04T06:00:00Z fill south with 400kg of K2
    2027-01-04T08:00:00Z start C1
    2027-01-04T08:00:00Z start C2
    2027-01-04T08:00:00Z draw 1t from north to C1
    2027-01-04T08:00:00Z draw 500kg from south to C2
    2027-01-04T08:01:00Z stop C1
    2027-01-04T08:02:00Z start C1
    2027-01-04T08:10:00Z draw 500kg from day to M
    2027-01-04T08:20:00Z batch B1 from M
    2027-01-04T08:25:00Z bag 1-20 with 25kg of B1
    2027-01-04T08:30:00Z draw 500kg from day to M
    2027-01-04T08:40:00Z batch B2 from M
    2027-01-04T08:45:00Z bag 21-40 with 25kg of B2

    """
  expect run_tool("plant.log --lot K2 --mingling 200kg", log) == reported("""
    Lot K2, allowing 200 kg of mingling in each silo

    Verdict            Bags  Numbers
    affected              0
    possibly affected    20  21-40
    clear                20  1-20

    Batch B1: clear, unless mingling reaches 300.001 kg
      500 kg from M at 2027-01-04T08:20:00Z
      K0  500 kg  100.0%

    Batch B2: possibly affected, if mingling reaches 100.001 kg
      500 kg from M at 2027-01-04T08:40:00Z
      K0  300 kg  60.0%
      K1  200 kg  40.0%

    Lot (kg)  Delivered  In equipment  Unbagged  Bagged  Waste
    K0              800             0         0     800      0
    K1             1000           800         0     200      0
    K3              600           600         0       0      0
    K2              400           400         0       0      0
    All lots       2800          1800         0    1000      0

    """)
}

test "either of two heaps that land on a belt at once could be ahead" with scenarios {
  log = """
    silo north
    silo south
    silo day
    mixer M keeps 0g
    belt C3 takes 1m to day
    belt C1 takes 2m to C3
    belt C2 takes 2m to C3
    2027-01-04T06:00:00Z fill north with 1t of K1
    2027-01-04T06:00:00Z fill south with 1t of K2
    2027-01-04T08:00:00Z start C1
    2027-01-04T08:00:00Z start C2
    2027-01-04T08:00:00Z start C3
    2027-01-04T08:00:00Z draw 1t from north to C1
    2027-01-04T08:00:00Z draw 1t from south to C2
    2027-01-04T08:10:00Z draw 500kg from day to M
    2027-01-04T08:20:00Z batch B1 from M
    2027-01-04T08:25:00Z bag 1-20 with 25kg of B1
    2027-01-04T08:30:00Z draw 1t from day to M
    2027-01-04T08:40:00Z batch B2 from M
    2027-01-04T08:45:00Z bag 21-60 with 25kg of B2

    """
  expect run_tool("plant.log --lot K2 --mingling 0g", log) == reported("""
    Lot K2, allowing 0 kg of mingling in each silo

    Verdict            Bags  Numbers
    affected             40  21-60
    possibly affected    20  1-20
    clear                 0

    Batch B1: possibly affected, even with no mingling
      500 kg from M at 2027-01-04T08:20:00Z
      K1  500 kg  100.0%

    Batch B2: affected
      1000 kg from M at 2027-01-04T08:40:00Z
      K1  500 kg  50.0%
      K2  500 kg  50.0%

    Lot (kg)  Delivered  In equipment  Unbagged  Bagged  Waste
    K1             1000             0         0    1000      0
    K2             1000           500         0     500      0
    All lots       2000           500         0    1500      0

    """)
}

test "heaps that land a second apart, or from one belt, keep their order" with scenarios {
  log = """
    silo north
    silo south
    silo day
    mixer M keeps 0g
    belt C1 takes 2m to day
    belt C2 takes 2m to day
    2027-01-04T06:00:00Z fill north with 1t of K1
    2027-01-04T06:00:00Z fill south with 1t of K2
    2027-01-04T08:00:00Z start C1
    2027-01-04T08:00:00Z start C2
    2027-01-04T08:00:00Z draw 1t from north to C1
    2027-01-04T08:00:00Z draw 400kg from south to C1
    2027-01-04T08:00:01Z draw 600kg from south to C2
    2027-01-04T08:10:00Z draw 500kg from day to M
    2027-01-04T08:20:00Z batch B1 from M
    2027-01-04T08:25:00Z bag 1-20 with 25kg of B1

    """
  expect run_tool("plant.log --lot K2 --mingling 200kg", log) == reported("""
    Lot K2, allowing 200 kg of mingling in each silo

    Verdict            Bags  Numbers
    affected              0
    possibly affected     0
    clear                20  1-20

    Batch B1: clear, unless mingling reaches 500.001 kg
      500 kg from M at 2027-01-04T08:20:00Z
      K1  500 kg  100.0%

    Lot (kg)  Delivered  In equipment  Unbagged  Bagged  Waste
    K1             1000           500         0     500      0
    K2             1000          1000         0       0      0
    All lots       2000          1500         0     500      0

    """)
}

test "what a stop holds up on the belt goes into the next batch" {
  plant = replay([
    "00 fill S with 1kg of good",
    "00 fill S with 1kg of bad",
    "00 start C",
    "00 draw 900g from S to C",
    "01 draw 1kg from S to C",
    "02 stop C",
    "10 batch B1 from M",
    "20 start C",
    "21 batch B2 from M",
  ])

  expect plant.batches["B1"].mix.lots.by_lot == Map.of_pairs([("good", 890)])
  expect plant.batches["B2"].mix.lots.by_lot == Map.of_pairs([("good", 109), ("bad", 891)])
  expect verdicts(plant, 100) == [:clear, :affected]
  expect verdicts(plant, 101) == [:possibly_affected, :affected]
}

test "the trace ends at the last event, even if a belt is still running" {
  loaded = "00 fill S with 99g of bad,00 start C,00 draw 99g from S to C".split(',').list()
  expect replay(loaded + ["01 clean S"]).floor.units[1] is :mixer(empty)
    and empty.mix.lots.grams == 0
  expect replay(loaded + ["02 clean S"]).floor.units[1] is :mixer(full)
    and full.mix.lots.grams == 99
}

type Few = Int where 1 <= it <= 6

// A belt's heap has a layer of the bad lot between two good ones, or is all good. `lag` is how many
// milliseconds late it really lands.
data Heap { below: Few, bad: Few?, above: Few, lag: u8, is_by_shared_belt: Bool }

// Each heap goes by a belt of its own to one silo, which is then skimmed of up to `skimmed`
// grams, and drawn into batches of a gram.
fn plant_after(heaps: [Heap], skimmed: Int, logs_lag: Bool) -> Plant {
  var lines: List<Text> = ["silo S", "silo day", "mixer M keeps 0g", "belt shared takes 1m to day"]
  var events: List<Text> = ["start shared"], total = 0
  for at, heap in heaps {
    lag = if logs_lag { heap.lag } else { 0 }
    route = if heap.is_by_shared_belt { "1m{lag}ms to shared" } else { "2m{lag}ms to day" }
    lines.push("belt C{at} takes {route}")
    events.push("start C{at}")
    for (lot, layer) in [
      ("good", some(heap.below)),
      ("bad", heap.bad),
      ("good", some(heap.above)),
    ] {
      grams = layer else continue
      events.append(["fill S with {grams}g of {lot}", "draw {grams}g from S to C{at}"])
      total += grams
    }
  }

  lines.append(events.map(event => "2027-01-04T08:00:00Z {event}"))
  left = max(0, total - skimmed)
  if left < total {
    lines.push("2027-01-04T09:00:00Z skim {total - left}g from day")
  }

  for gram in 0..left {
    for event in ["draw 1g from day to M", "batch B{gram} from M", "clean M"] {
      lines.push("2027-01-04T09:00:00Z {event}")
    }
  }

  replay_lines(lines, "bad")
}

test "whichever belt really dropped first, nothing that could hold the lot is clear" (
  heaps: List<Heap>,
  allowance: u8,
) {
  skimmed = each(0, 4, 13)
  logged = plant_after(heaps, skimmed, logs_lag: false)
  real = plant_after(heaps, skimmed, logs_lag: true)
  for mingling in [0, allowance] {
    for batch, verdict in verdicts(real, mingling) {
      if verdict != :clear {
        expect logged.batches["B{batch}"].finding().verdict(mingling) != :clear
      }
    }
  }
}

test "what's cleaned off a belt, or waits on one that never starts, reaches no batch"
    with scenarios {
  log = """
    silo clay
    silo spar
    mixer M1 keeps 20kg
    belt C1 takes 10m to M1
    belt C2 takes 1m to waste
    belt C3 takes 1m to M1
    2027-01-04T08:00:00Z fill clay with 600kg of BC-102
    2027-01-04T08:02:00Z fill spar with 1t of FS-7
    2027-01-04T08:04:00Z start C1
    2027-01-04T08:06:00Z start C2
    2027-01-04T08:08:00Z draw 100kg from clay to C1
    2027-01-04T08:10:00Z clean C1
    2027-01-04T08:12:00Z draw 50kg from clay to C2
    2027-01-04T08:14:00Z draw 30kg from clay to waste
    2027-01-04T08:16:00Z draw 200kg from clay to C3
    2027-01-04T08:18:00Z clean clay
    2027-01-04T08:20:00Z draw 420kg from spar to C1
    2027-01-04T08:22:00Z fill clay with 500kg of BC-103
    2027-01-04T08:24:00Z draw 80kg from clay to M1
    2027-01-04T08:26:00Z stop C2
    2027-01-04T08:28:00Z start C2
    2027-01-04T08:30:00Z batch B1 from M1
    2027-01-04T08:32:00Z bag 1-18 with 25kg of B1
    2027-01-04T08:34:00Z scrap 25kg of B1
    2027-01-04T08:36:00Z clean M1

    """
  expect run_tool("plant.log --lot BC-102 --mingling 1t", log) == reported("""
    Lot BC-102, allowing 1000 kg of mingling in each silo

    Verdict            Bags  Numbers
    affected              0
    possibly affected     0
    clear                18  1-18

    Batch B1: clear
      480 kg from M1 at 2027-01-04T08:30:00Z
      BC-103   76.8 kg  16.0%
      FS-7    403.2 kg  84.0%

    Lot (kg)  Delivered  In equipment  Unbagged  Bagged  Waste
    BC-102          600           200         0       0    400
    FS-7           1000           580       4.2     378   37.8
    BC-103          500           420       0.8      72    7.2
    All lots       2100          1200         5     450    445

    """)
}
