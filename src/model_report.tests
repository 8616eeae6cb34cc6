// The report that the model's plant should get, with one space between words.
import ./model { Model, ModelBatch, Tally, kg, time_text }

// From the worst to the best.
const verdicts: List<Text> = ["affected", "possibly affected", "clear"]

pub fn expected_report(model: Model) -> List<Text> {
  var lines: List<Text> = [
    "Lot bad, allowing {kg(model.allowance)} kg of mingling in each silo",
    "",
    "Verdict Bags Numbers",
  ]
  for verdict in verdicts {
    bags = model.bags.keys().filter(bag => bag_verdict(model, bag) == verdict).sorted()
    lines.push("{verdict} {bags.size} {as_ranges(bags)}".trim())
  }

  emptied = model.emptied.keys().sorted()
  if not emptied.is_empty() { lines.push("emptied {emptied.size} {as_ranges(emptied)}") }

  lines.push("")
  if model.batches.is_empty() { lines.append(["No batches were made.", ""]) }
  for name, batch in model.batches { lines.append(batch_lines(name, batch, model.allowance)) }

  lines.push("Lot (kg) Delivered In equipment Unbagged Bagged Waste")
  for lot, _ in model.delivered { lines.push("{lot} {balance(model, [lot])}") }
  lines.push("All lots {balance(model, model.delivered.keys())}")
  lines
}

fn batch_verdict(batch: ModelBatch, allowance: Int) -> Text {
  if batch.ingredients.has("bad") { return "affected" }
  if batch.suspect_from is some(least) and least <= allowance {
    "possibly affected"
  } else {
    "clear"
  }
}

fn bag_verdict(model: Model, bag: Int) -> Text {
  if model.emptied.has(bag) { return "emptied" }
  found = model.bags[bag].map(name => batch_verdict(model.batches[name], model.allowance))
  verdicts.first_where(verdict => found.has(verdict)) else panic("a bag has a batch")
}

fn as_ranges(bags: [Int]) -> Text {
  var text = ""
  for bag in bags {
    if not bags.has(bag - 1) {
      text.add(if text.is_empty() { "{bag}" } else { ", {bag}" })
    } else if not bags.has(bag + 1) {
      text.add("-{bag}")
    }
  }

  text
}

fn batch_lines(name: Str, batch: ModelBatch, allowance: Int) -> List<Text> {
  verdict = batch_verdict(batch, allowance)
  var heading = "Batch {name}: {verdict}"
  if verdict != "affected" and batch.suspect_from is some(least) {
    heading.add(
      if least == 0 and batch.was_given_suspect {
        ", even with no mingling"
      } else if least == 0 {
        ", by mixer residue"
      } else {
        ", {if verdict == "clear" { "unless" } else { "if" }} mingling reaches {kg(least)} kg"
      }
    )
  }

  whole = batch.ingredients.values().sum()
  var lines: List<Text> = [
    heading,
    "{kg(whole)} kg from {batch.mixer} at {time_text(batch.made_at)}",
  ]
  if not batch.rework_of.is_empty() { lines.push("with rework of {batch.rework_of.join(", ")}") }
  for lot in batch.ingredients.keys().sorted() {
    grams = batch.ingredients[lot]
    lines.push("{lot} {kg(grams)} kg {(F64(grams * 100) / F64(whole)).to_fixed(1)}%")
  }

  lines + [""]
}

fn grams_of(tally: Tally, lots: [Text]) -> Int { lots.sum(lot => tally.get(lot) else 0) }

fn balance(model: Model, lots: [Text]) -> Text {
  columns: List<Int> = [
    grams_of(model.delivered, lots),
    lots.sum(lot => model.in_equipment(lot)),
    model.batches.values().sum(batch => grams_of(batch.unbagged, lots)),
    grams_of(model.bagged, lots),
    grams_of(model.waste, lots) + grams_of(model.scrapped, lots),
  ]
  columns.map(kg).join(" ")
}
