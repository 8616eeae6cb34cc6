// The report: which bags are suspect, what went into each batch, and where each lot is now.
import time
import unicode
import ./bag_range { BagRange }
import ./blend { Blend, Lot }
import ./entry { Name }
import ./finding { Verdict }
import ./plant { Batch, Plant }
import ./weight { Grams, kilograms }

// Prints a batch at a time, since a recall's report can be a hundred times as long as its log.
pub fn write<E>(plant: Plant, allowance: Grams, print: fn([u8]) fails E) {
  print("Lot {plant.bad_lot}, allowing {kilograms(allowance)} kg of mingling in each silo\n\n")
  print("{bag_section(plant, allowance)}\n")
  if plant.batches.is_empty() { print("No batches were made.\n\n") }
  for name, batch in plant.batches { print("{batch_text(name, batch, plant, allowance)}\n") }
  print(balance_section(plant))
}

fn bag_section(plant: Plant, allowance: Grams) -> Text {
  var rows: List<List<Text>> = [["Verdict", "Bags", "Numbers"]]
  lists = plant.bags.lists(allowance)
  for verdict in Verdict.all {
    rows.push(bag_row(verdict.label, lists.for_verdict(verdict)))
  }

  if not lists.emptied.is_empty() { rows.push(bag_row("emptied", lists.emptied)) }
  unicode.format_table(rows, [:left, :right])
}

fn bag_row(label: Str, ranges: [BagRange]) -> List<Text> {
  count = ranges.sum(range => range.count())
  [label, "{count}", ranges.map(range => range.text()).join(", ")]
}

fn batch_text(name: Str, batch: Batch, plant: Plant, allowance: Grams) -> Text {
  whole = batch.mix.lots.grams
  var rows = List<List<Text>>()
  for (lot, grams) in batch.mix.lots.by_lot.map((lot, grams) => (lot, grams)).sorted() {
    rows.push(["  {lot}", "{kilograms(grams)} kg", percentage(grams, whole)])
  }

  "Batch {name}: {verdict_text(batch, allowance)}\n"
    + "  {kilograms(whole)} kg from {batch.mixer} at {time.Timestamp.of(batch.made_at)}\n"
    + rework_text(batch, plant)
    + unicode.format_table(rows, [:left, :right, :right])
}

fn rework_text(batch: Batch, plant: Plant) -> Text {
  if batch.mix.reworked.is_empty() { return "" }
  var names = Set<Name>()
  for origin in batch.mix.reworked { names.add_all(origin.value) }
  in_order_made = names.keys().sorted_by(name => {
    plant.batches.position(name) else panic("only a batch that was made can be reworked")
  })

  "  with rework of {in_order_made.join(", ")}\n"
}

// Nobody knows the mingling exactly, so this says how much the verdict depends on it.
fn verdict_text(batch: Batch, allowance: Grams) -> Text {
  // A plant may release bags on these words.
  claim if batch.mix.exposure_without_residue.is_suspect(allowance) {
    result != "possibly affected, by mixer residue"
  }

  match (batch.finding().verdict(allowance), batch.mix.exposure) {
    (:possibly_affected, :from_mingling(0))
      if batch.mix.exposure_without_residue.is_suspect(allowance) =>
        "possibly affected, even with no mingling"
    (:possibly_affected, :from_mingling(0)) => "possibly affected, by mixer residue"
    (:possibly_affected, :from_mingling(least)) =>
      "possibly affected, if mingling reaches {kilograms(least)} kg"
    (:clear, :from_mingling(least)) => "clear, unless mingling reaches {kilograms(least)} kg"
    (verdict, _) => verdict.label
  }
}

fn percentage(part: Grams, whole: Grams) -> Text {
  percent = 100.0 * F64(part) / F64(whole)
  if percent < 0.1 { "<0.1%" } else { "{percent.to_fixed(1)}%" }
}

data Balance { delivered: Blend, in_equipment: Blend, unbagged: Blend, bagged: Blend, waste: Blend }

fn balance_of(plant: Plant) -> Balance {
  // Each gram is in the right column.
  claim identical(result.delivered, plant.delivered) and result.bagged.grams == plant.bags.grams()
  claim every lot: Lot {
    result.waste.grams_of(lot) == plant.floor.waste.grams_of(lot) + plant.scrapped.grams_of(lot)
      and result.bagged.grams_of(lot) == plant.bags.grams_of(lot)
      and result.unbagged.grams_of(lot)
        == plant.batches.values().sum(batch => batch.unbagged.grams_of(lot))
      and result.in_equipment.grams_of(lot)
        == plant.floor.grams_of(lot) - plant.floor.waste.grams_of(lot)
  }

  claim every lot: Lot {
    result.delivered.grams_of(lot)
      == result.in_equipment.grams_of(lot)
        + result.unbagged.grams_of(lot)
        + result.bagged.grams_of(lot)
        + result.waste.grams_of(lot)
  }

  var unbagged = Blend(), waste = plant.floor.waste
  for batch in plant.batches.values() { unbagged.add_all(batch.unbagged) }

  waste.add_all(plant.scrapped)
  Balance {
    delivered: plant.delivered,
    in_equipment: plant.floor.contents(),
    unbagged,
    bagged: plant.bags.contents(),
    waste,
  }
}

fn balance_section(plant: Plant) -> Text {
  Balance { delivered, in_equipment, unbagged, bagged, waste } = balance_of(plant)
  columns = [delivered, in_equipment, unbagged, bagged, waste]

  var rows: List<List<Text>> = [
    ["Lot (kg)", "Delivered", "In equipment", "Unbagged", "Bagged", "Waste"],
  ]
  for lot, _ in delivered.by_lot {
    rows.push([lot] + columns.map(column => kilograms(column.grams_of(lot))))
  }

  rows.push(["All lots"] + columns.map(column => kilograms(column.grams)))
  unicode.format_table(rows, [:left, :right, :right, :right, :right, :right])
}
