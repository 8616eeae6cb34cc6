// The terms that claims use to say what a line of the log does. None of this is built.
part of plant

// Time has passed on the floor, and nothing else has changed.
spec fn Plant.has_waited_until(self, moment: Moment, before: Plant) -> Bool {
  @floor.has_run_for(moment - (before.now else moment), before.floor)
    and @now == moment
    and @bad_lot == before.bad_lot
    and @weighed == before.weighed
    and identical(@batches, before.batches)
    and identical(@bags, before.bags)
    and identical(@delivered, before.delivered)
    and identical(@bagged, before.bagged)
    and identical(@scrapped, before.scrapped)
}

// The event has done to the floor just what it says.
spec fn Plant.has_changed_floor(self, event: Event, before: Floor) -> Bool {
  match event {
    // This is where suspicion starts. The bad lot is suspect even with no mingling.
    :fill(silo, lot, grams) => @floor.has_filled(
      silo,
      Layer { lot, grams, exposure: if lot == @bad_lot { :from_mingling(0) } else { :unexposed } },
      before,
    )
    :draw(silo, destination, grams) => @floor.has_drawn(silo, destination, grams, before)
    :start(belt) => @floor.has_switched(belt, true, before)
    :stop(belt) => @floor.has_switched(belt, false, before)
    :batch(name, mixer) => @batches.get(name) is some(batch)
      and @floor.has_discharged(mixer, batch.ingredients, batch.finding.exposure, before)
    :clean(equipment) => @floor.has_cleaned(equipment, before)
    :bag(_, _) | :scrap(_, _) => identical(@floor, before)
  }
}

spec fn unbagged_grams(batches: Map<Name, Batch>, lot: Str) -> Int {
  batches.values().sum(batch => batch.unbagged.grams_of(lot))
}

spec fn keeps_findings(batches: Map<Name, Batch>, before: Map<Name, Batch>) -> Bool {
  every name: Name { batches.get(name)?.finding == before.get(name)?.finding }
}

// Says whether this finding gets the worst of the verdicts on these portions' batches.
spec fn is_worst_of(finding: Finding, portions: [Portion], batches: Map<Name, Batch>) -> Bool {
  finding.is_likely == (any portion in portions {
    batches.get(portion.batch) is some(batch) and batch.finding.is_likely
  })
    and every allowance: Grams {
      finding.exposure.is_suspect(allowance) == any portion in portions {
        batches.get(portion.batch) is some(batch) and batch.finding.exposure.is_suspect(allowance)
      }
    }
}
