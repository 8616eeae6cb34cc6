import unicode
import ./entry { Refusal }
import ./finding { Verdict }

fn replay_lines(lines: [Str], bad_lot: Str) -> Plant {
  var plant = Plant(bad_lot)
  for line in lines {
    plant.apply(entry.parse(line) else panic("the line isn't blank"))
  }

  plant
}

// Silo S feeds mixer M, directly or by belt C. Each event begins with its minute.
fn replay(events: [Str], bad_lot: Str = "bad") -> Plant {
  var lines: List<Text> = ["silo S", "mixer M keeps 10g", "belt C takes 2m to M"]
  for event in events { lines.push("2027-01-04T08:{event[..2]}:00Z{event[2..]}") }
  replay_lines(lines, bad_lot)
}

fn reason(events: [Str]) -> Text {
  _ = replay(events) catch e { return e.reason }
  "accepted"
}

fn Plant.verdicts(self, allowance: Grams) -> List<Verdict> {
  @batches.map((_, batch) => batch.finding.verdict(allowance))
}

test "what a stop holds up on the belt goes into the next batch" {
  plant = replay([
    "00 fill S with 1kg of good",
    "00 fill S with 1kg of bad",
    "00 start C",
    "00 draw 900g from S to C",
    "01 draw 1kg from S to C",
    "02 stop C",
    "10 batch B1 from M",
    "20 start C",
    "21 batch B2 from M",
  ])

  expect plant.batches["B1"].ingredients.by_lot == Map.of_pairs([("good", 890)])
  expect plant.batches["B2"].ingredients.by_lot == Map.of_pairs([("good", 109), ("bad", 891)])
  expect plant.verdicts(100) == [:clear, :affected]
  expect plant.verdicts(101) == [:possibly_affected, :affected]
}

test "the trace ends at the last event, even if a belt is still running" {
  loaded = "00 fill S with 99g of bad,00 start C,00 draw 99g from S to C".split(',').list()
  expect replay(loaded + ["01 clean S"]).floor.units[1] is :mixer(empty)
    and empty.contents.grams == 0
  expect replay(loaded + ["02 clean S"]).floor.units[1] is :mixer(full)
    and full.contents.grams == 99
}

test "batches stay suspect until the mixer is cleaned" {
  plant = replay([
    "00 fill S with 1kg of bad",
    "00 draw 1kg from S to M",
    "00 batch B1 from M",
    "01 fill S with 9kg of good",
    "01 draw 2kg from S to M",
    "01 batch B2 from M",
    "02 draw 2kg from S to M",
    "02 batch B3 from M",
    "03 clean M",
    "04 draw 2kg from S to M",
    "04 batch B4 from M",
  ])

  expect plant.verdicts(0) == [:affected, :affected, :possibly_affected, :clear]
}

test "a batch isn't clear if the lot's only gram is rounded into the residue" {
  plant = replay([
    "00 fill S with 10g of good",
    "00 fill S with 1g of bad",
    "00 draw 11g from S to M",
    "00 batch B from M",
  ])

  expect plant.batches["B"].ingredients.by_lot == Map.of_pairs([("good", 1)])
  expect plant.verdicts(0) == [:possibly_affected]
}

test "a bag that's topped up from a second batch gets the worse verdict" {
  plant = replay([
    "00 fill S with 1kg of good",
    "00 draw 1kg from S to M",
    "00 batch B1 from M",
    "01 fill S with 990g of bad",
    "01 draw 990g from S to M",
    "01 batch B2 from M",
    "02 bag 1-9 with 100g of B1",
    "02 bag 10 with 10g of B2 and 90g of B1",
    "03 scrap 980g of B2",
  ])

  expect plant.bags.list(:clear, 0) == [BagRange { first: 1, last: 9 }]
  expect plant.bags.list(:affected, 0) == [BagRange { first: 10, last: 10 }]
  expect (plant.bagged.grams, plant.scrapped.grams) == (1000, 980)
}

test "a top-up counts wherever it comes on the line" {
  plant = replay([
    "00 fill S with 1kg of good",
    "00 fill S with 1kg of bad",
    "00 draw 500g from S to M",
    "00 batch far from M",
    "00 draw 500g from S to M",
    "00 batch near from M",
    "00 draw 500g from S to M",
    "00 batch hit from M",
    "01 bag 1 with 9g of far and 1g of hit",
    "01 bag 2 with 9g of near and 1g of hit and 9g of far",
    "01 bag 3 with 9g of hit and 1g of near",
    "01 bag 4 with 9g of far and 1g of near",
    "01 bag 5 with 9g of near and 1g of far",
    "01 bag 6 with 9g of far and 1g of far",
  ])

  expect plant.bags.list(:affected, 1) == [BagRange { first: 1, last: 3 }]
  expect plant.bags.list(:possibly_affected, 1) == [BagRange { first: 4, last: 5 }]
  expect plant.bags.list(:clear, 1) == [BagRange { first: 6, last: 6 }]
}

type Few = Int where 1 <= it <= 6

// A belt's heap has a layer of the bad lot between two good ones, or is all good. `lag` is how many
// milliseconds late it really lands.
data Heap { below: Few, bad: Few?, above: Few, lag: u8, is_by_shared_belt: Bool }

// Each heap goes by a belt of its own to one silo, which is then skimmed of up to `skimmed`
// grams, and drawn into batches of a gram.
fn plant_after(heaps: [Heap], skimmed: Int, logs_lag: Bool) -> Plant {
  var lines: List<Text> = ["silo S", "silo day", "mixer M keeps 0g", "belt shared takes 1m to day"]
  var events: List<Text> = ["start shared"], total = 0
  for at, heap in heaps {
    lag = if logs_lag { heap.lag } else { 0 }
    route = if heap.is_by_shared_belt { "1m{lag}ms to shared" } else { "2m{lag}ms to day" }
    lines.push("belt C{at} takes {route}")
    events.push("start C{at}")
    for (lot, layer) in [
      ("good", some(heap.below)),
      ("bad", heap.bad),
      ("good", some(heap.above)),
    ] {
      grams = layer else continue
      events.append(["fill S with {grams}g of {lot}", "draw {grams}g from S to C{at}"])
      total += grams
    }
  }

  lines.append(events.map(event => "2027-01-04T08:00:00Z {event}"))
  left = max(0, total - skimmed)
  if left < total {
    lines.push("2027-01-04T09:00:00Z skim {total - left}g from day")
  }

  for gram in 0..left {
    for event in ["draw 1g from day to M", "batch B{gram} from M", "clean M"] {
      lines.push("2027-01-04T09:00:00Z {event}")
    }
  }

  replay_lines(lines, "bad")
}

test "whichever belt really dropped first, nothing that could hold the lot is clear" (
  heaps: List<Heap>,
  allowance: u8,
) {
  skimmed = each(0, 4, 13)
  logged = plant_after(heaps, skimmed, logs_lag: false)
  real = plant_after(heaps, skimmed, logs_lag: true)
  for mingling in [0, allowance] {
    for batch, verdict in real.verdicts(mingling) {
      if verdict != :clear {
        expect logged.batches["B{batch}"].finding.verdict(mingling) != :clear
      }
    }
  }
}

// What can happen to a name on its way through a keyboard, a spreadsheet or a web page.
type Slip =
  | other_case
  | turkish_case
  | other_dash
  | full_width
  | split_accents
  | invisible
  | stuck_comment

const dashes: List<Text> = ["\u{2010}", "\u{2011}", "\u{2013}", "\u{2014}", "\u{2212}"]
const invisibles: List<Text> = ["\u{a0}", "\u{ad}", "\u{200b}", "\u{202f}", "\u{3164}", "\u{feff}"]

const lots: List<Text> = ["BC-102", "BC-10", "BC-1-02", "BC-10-2", "Thé-7", "The-7", "K#1", "K#2"]
  + ["Sarı-1", "Sar-1", "KİL-1", "Kíl-1", "Siż-1", "Siz-1"]

// Turkish pairs i with İ, and ı with I.
fn turkish_upper(name: Str) -> Text { unicode.upper(name.replace("i", "İ")) }
fn turkish_lower(name: Str) -> Text { unicode.lower(name.replace("İ", "i").replace("I", "ı")) }

fn with_slip(name: Str, slip: Slip, choice: u8) -> Text {
  chars = name.char_list().map(char => "{char}")
  at = Int(choice) % (chars.size + 1)
  match slip {
    :other_case => unicode.lower(chars[..at].join("")) + unicode.upper(chars[at..].join(""))
    :turkish_case => turkish_lower(chars[..at].join("")) + turkish_upper(chars[at..].join(""))
    :other_dash => name.replace("-", dashes[Int(choice) % dashes.size])
    :full_width => name.replace("1", "１").replace("K", "Ｋ")
    :split_accents => unicode.nfd(name)
    :invisible =>
      chars[..at].join("") + invisibles[Int(choice) % invisibles.size] + chars[at..].join("")
    :stuck_comment => "{name}#note"
  }
}

// Returns none if the fill is refused.
fn verdict_on_fill(lot: Str, bad_lot: Str) -> Verdict? {
  events: List<Text> = [
    "00 fill S with 1kg of {lot}",
    "00 draw 1kg from S to M",
    "00 batch B from M",
  ]
  plant = replay(events, bad_lot) catch _ { return none }
  plant.verdicts(0)[0]
}

test "however the bad lot's name has slipped, it's never clear" (
  which: u8,
  slips: List<(Slip, u8)>,
) {
  bad_lot = lots[Int(which) % lots.size]
  var name = copy bad_lot
  for (slip, choice) in slips { name = with_slip(name, slip, choice) }
  expect verdict_on_fill(name, bad_lot) != :clear
}

test "the bad lot is never clear in another case, whatever its letters and accents" {
  accent = each("", "\u{301}", "\u{307}", "\u{323}")
  var missed = List<Text>()
  for code in 0..=0x1ffff {
    letter = Char.of(u32(code)) else continue
    if not unicode.is_upper(letter) and not unicode.is_lower(letter) { continue }

    // Unicode has accents split off first, or one on ᾳ would move to the Ι of its capital, ΑΙ.
    name = unicode.nfd("{letter}{accent}-1")
    for other in [
      unicode.upper(name),
      unicode.lower(name),
      turkish_upper(name),
      turkish_lower(name),
    ] {
      if verdict_on_fill(other, name) == :clear or verdict_on_fill(name, other) == :clear {
        missed.push("{name} as {other}")
      }
    }
  }

  expect missed == []
}

test "a lot that's really another is accepted, however it's spelled" (slip: Slip, choice: u8) {
  for bad_lot in lots {
    for lot in lots {
      if lot == bad_lot {
        expect verdict_on_fill(lot, bad_lot) == :affected
      } else {
        expect verdict_on_fill(with_slip(lot, slip, choice), bad_lot) == :clear
      }
    }
  }
}

test "a log that can't be true is refused" {
  made = "00 fill S with 1kg of a,00 draw 1kg from S to M,00 batch B from M".split(',').list()
  expect reason(made + ["00 batch B from M"]) == "batch B was already made"
  expect reason(made + ["00 scrap 1g of X"]) == "batch X hasn't been made"
  expect reason(made + ["00 bag 1-10 with 100g of B"]) == "batch B has only 0.99 kg left"
  expect reason(["01 start C", "00 stop C"]) == "the time goes backward, from 2027-01-04T08:01:00Z"
}

test "huge numbers are refused, and don't overflow" {
  most = Int.max_value()
  expect reason(["00 fill S with {most}g of a", "00 draw 1g from S to S"])
    == "the weights are too large to add up"
  expect reason([
    "00 fill S with 1kg of a",
    "00 draw 1kg from S to M",
    "00 batch B from M",
    "00 bag 0-{most} with {most}g of B",
  ]) == "batch B has only 0.99 kg left"
}

test "rework counts toward the limit each time that it goes round" {
  quarter = 1 << 61
  made: List<Text> = [
    "00 fill S with {quarter}g of a",
    "00 draw {quarter}g from S to M",
    "00 batch B1 from M",
    "00 rework {quarter - 10}g of B1 to M",
    "00 batch B2 from M",
    "00 rework {quarter - 10}g of B2 to M",
    "00 batch B3 from M",
  ]
  expect reason(made + ["00 rework 19g of B3 to waste"]) == "accepted"
  expect reason(made + ["00 rework 20g of B3 to waste"]) == "the weights are too large to add up"
}

test "rework is suspect after a cleaning, even with no whole gram of the lot" {
  plant = replay([
    "00 fill S with 5kg of good",
    "00 fill S with 2g of bad",
    "00 draw 5002g from S to M",
    "00 batch B1 from M",
    "01 clean M",
    "01 rework 100g of B1 to {each("S", "M")}",
    "01 fill S with 100g of good",
    "01 draw 100g from S to M",
    "01 batch B2 from M",
  ])

  expect plant.verdicts(0) == [:affected, :possibly_affected]
}

test "skimming off the bad lot clears only what's beyond the allowance of the cut" {
  var events: List<Text> = [
    "00 fill S with 1kg of good",
    "00 fill S with 400g of bad",
    "00 skim 400g from S",
    "00 fill S with 1kg of good",
  ]
  for batch in 0..4 {
    events.append(["01 draw 500g from S to M", "01 batch B{batch} from M", "01 clean M"])
  }

  plant = replay(events)
  expect plant.floor.waste.grams_of("bad") == 400
  expect plant.verdicts(0) == [:clear, :clear, :clear, :clear]
  expect plant.verdicts(each(1, 500)) == [:clear, :possibly_affected, :possibly_affected, :clear]
  expect plant.verdicts(501) == List.filled(4, Verdict.possibly_affected)
}

test "a last gram that's rounded into the rework makes each batch of a chain affected" {
  var events: List<Text> = ["00 fill S with 1g of bad", "00 fill S with 9kg of good"]
  for batch in 0..9 {
    events.append([
      "00 draw 400g from S to M",
      "00 batch B{batch} from M",
      "00 clean M",
      "00 rework 100g of B{batch} to M",
    ])
  }

  plant = replay(events)
  expect plant.verdicts(0) == List.filled(9, Verdict.affected)
  expect plant.batches.all((_, batch) => batch.ingredients.grams_of("bad") == 1)
}

test "emptied bags count toward the limit too" {
  quarter = 1 << 61
  made: List<Text> = [
    "00 fill S with {quarter}g of a",
    "00 draw {quarter}g from S to M",
    "00 batch B1 from M",
    "00 bag 1-{quarter - 10} with 1g of B1",
    "00 empty 1-{quarter - 10} to M",
    "00 batch B2 from M",
    "00 rework {quarter - 10}g of B2 to M",
    "00 batch B3 from M",
    "00 bag {quarter + 1}-{quarter + 20} with 1g of B3",
  ]
  expect reason(made + ["00 empty {quarter + 1}-{quarter + 19} to S"]) == "accepted"
  expect reason(made + ["00 empty {quarter + 1}-{quarter + 20} to S"])
    == "the weights are too large to add up"
}
