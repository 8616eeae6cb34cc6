// How tests replay a log without running the command, so that they can look inside the plant.
import ./entry
import ./finding { Verdict }
import ./plant { Plant }
import ./weight { Grams }

pub fn replay_lines(lines: [Str], bad_lot: Str) -> Plant {
  var plant = Plant(bad_lot)
  for line in lines {
    plant.apply(entry.parse(line) else panic("the line isn't blank"))
  }

  plant
}

// Silo S feeds mixer M, directly or by belt C. Each event begins with its minute.
pub fn replay(events: [Str], bad_lot: Str = "bad") -> Plant {
  var lines: List<Text> = ["silo S", "mixer M keeps 10g", "belt C takes 2m to M"]
  for event in events { lines.push("2027-01-04T08:{event[..2]}:00Z{event[2..]}") }
  replay_lines(lines, bad_lot)
}

// In the order that the batches were made.
pub fn verdicts(plant: Plant, allowance: Grams) -> List<Verdict> {
  plant.batches.map((_, batch) => batch.finding().verdict(allowance))
}
