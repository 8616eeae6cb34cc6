// Makes up lines that can't be true of the model's plant, each with the reason that it should get.
import ./model { kg, time_text }
import ./model_log { ModelLog, belts, range_text }

pub type Mistake =
  | name_taken
  | undeclared
  | wrong_kind
  | time_backward
  | switched_twice
  | more_than_silo_holds
  | only_residue
  | batch_name_taken
  | batch_not_made
  | more_than_batch_has
  | top_up_from_spent_batch
  | bag_number_taken
  | bag_not_full

pub data WrongLine { line: Text, reason: Text }

// Lets a few seconds pass, and makes this mistake in each kind of line that can have it, by as
// little as possible. None of them is logged. Returns none if the plant isn't ready for them all.
pub fn wrong_lines(edit log: ModelLog, mistake: Mistake) -> List<WrongLine>? {
  log.wait_up_to(5)
  silo = log.pick(["S1", "S2"])
  belt = log.pick(belts)
  mixer = log.pick(["M1", "M2"])
  match mistake {
    :name_taken => {
      name = log.pick([silo, belt, mixer, "waste"])
      lines: List<Text> = ["silo {name}", "mixer {name} keeps 1g", "belt {name} takes 1s to waste"]
      lines.map(line => WrongLine { line, reason: "the name {name} is taken" })
    }
    :undeclared => {
      batch = try log.pick_batch(1)
      bag = try log.pick_full_bag()
      wrong_events(log, "X hasn't been declared", [
        "fill X with 1g of x",
        "draw 1g from X to M1",
        "draw 1g from S1 to X",
        "skim 1g from X",
        "start X",
        "stop X",
        "batch new from X",
        "rework 1g of {batch} to X",
        "empty {bag} to X",
        "clean X",
      ])
    }
    :wrong_kind => {
      var found = wrong_events(log, "{mixer} isn't a belt", ["start {mixer}", "stop {mixer}"])
        + wrong_events(log, "{silo} isn't a mixer", ["batch new from {silo}"])
      for name in [belt, mixer] {
        found.append(wrong_events(log, "{name} isn't a silo", [
          "fill {name} with 1g of bad",
          "draw 1g from {name} to waste",
          "skim 1g from {name}",
        ]))
      }

      found
    }
    :time_backward => {
      latest = try log.last_logged_at
      reason = "the time goes backward, from {time_text(latest)}"
      [WrongLine { line: "{latest - 1ms} clean {mixer}", reason }]
    }
    :switched_twice => if log.model.is_running(belt) {
      wrong_events(log, "{belt} is already running", ["start {belt}"])
    } else {
      wrong_events(log, "{belt} is already stopped", ["stop {belt}"])
    }
    :more_than_silo_holds => {
      held = log.model.grams_in_silo(silo)
      wrong_events(log, "{silo} holds only {kg(held)} kg", [
        "draw {held + 1}g from {silo} to {belt}",
        "skim {held + 1}g from {silo}",
      ])
    }
    :only_residue => {
      if log.model.has_batch(mixer) { return none }
      held = log.model.grams_in_mixer(mixer)
      reason = "{mixer} holds {kg(held)} kg, which is no more than the residue that it keeps"
      wrong_events(log, reason, ["batch new from {mixer}"])
    }
    :batch_name_taken => {
      batch = try log.pick_batch(0)
      wrong_events(log, "batch {batch} was already made", ["batch {batch} from {mixer}"])
    }
    :batch_not_made => {
      batch = try log.pick_batch(1)
      wrong_events(log, "batch new hasn't been made", [
        "scrap 1g of new",
        "rework 1g of new to M1",
        "bag 500 with 1g of new",
        "bag 500 with 1g of {batch} and 1g of new",
      ])
    }
    :more_than_batch_has => {
      batch = try log.pick_batch(0)
      left = log.model.grams_left(batch)
      wrong_events(log, "batch {batch} has only {kg(left)} kg left", [
        "scrap {left + 1}g of {batch}",
        "rework {left + 1}g of {batch} to {belt}",
        "bag 500-{500 + left} with 1g of {batch}",
      ])
    }
    :top_up_from_spent_batch => {
      batch = try log.pick_batch(1)
      event = "bag 500 with {log.model.grams_left(batch)}g of {batch} and 1g of {batch}"
      wrong_events(log, "batch {batch} has only 0 kg left", [event])
    }
    :bag_number_taken => {
      batch = try log.pick_batch(3)
      taken: Int = copy try log.rng.choice(log.model.bags.keys())
      first = max(0, taken - log.rng.below(2))
      lowest = if log.model.bags.has(first) { first } else { taken }
      event = "bag {first}-{taken + log.rng.below(2)} with 1g of {batch}"
      wrong_events(log, "bag {lowest} was already filled", [event])
    }
    :bag_not_full => {
      filled: Int = copy try log.rng.choice(log.model.bags.keys())
      first = max(0, filled - log.rng.below(3))
      var lowest = first
      while log.model.is_full(lowest) { lowest += 1 }
      state = if log.model.bags.has(lowest) { "already emptied" } else { "never filled" }
      event = "empty {range_text(first, lowest + log.rng.below(9))} to {silo}"
      wrong_events(log, "bag {lowest} was {state}", [event])
    }
  }
}

fn wrong_events(log: ModelLog, reason: Str, events: [Text]) -> List<WrongLine> {
  events.map(event => WrongLine { line: "{log.model.now()} {event}", reason })
}
