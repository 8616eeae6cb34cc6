// The terms that claims use to say what a line of the log does. None of this is built.
part of plant

// Says whether this event can be true of the plant as it is now.
spec fn Plant.can_record(self, event: Event) -> Bool {
  match event {
    :fill(silo, lot, grams) =>
      @can_weigh(grams) and @floor.can_fill(silo) and not is_mistakable(lot, @bad_lot)
    :draw(silo, destination, grams) =>
      @can_weigh(grams) and @floor.can_draw(silo, destination, grams)
    :skim(silo, grams) => @floor.can_skim(silo, grams)
    :start(belt) => @floor.can_switch(belt, true)
    :stop(belt) => @floor.can_switch(belt, false)
    :batch(name, mixer) => not @batches.has(name) and @floor.can_discharge(mixer)
    :bag(numbers, portions) => @can_bag(numbers, portions)
    :scrap(batch, grams) => has_left(@batches, batch, grams)
    :rework(batch, destination, grams) =>
      @can_weigh(grams) and has_left(@batches, batch, grams) and @floor.can_send_to(destination)
    :empty(numbers, destination) => @can_weigh(@bags.weight_of(numbers))
      and @bags.are_full(numbers)
      and @floor.can_send_to(destination)
    :clean(equipment) => @floor.can_clean(equipment)
  }
}

spec fn Plant.can_weigh(self, grams: Int) -> Bool { @weighed + grams < 1 << 63 }

spec fn Plant.weight_of(self, event: Event) -> Int {
  match event {
    :fill(_, _, grams) | :draw(_, _, grams) | :rework(_, _, grams) => grams
    :empty(numbers, _) => @bags.weight_of(numbers)
    else => 0
  }
}

spec fn Plant.can_bag(self, numbers: BagRange, portions: [Portion]) -> Bool {
  not @bags.has_any_of(numbers) and every portion in portions {
    has_left(@batches, portion.batch, bagged_from(portion.batch, numbers, portions))
  }
}

spec fn has_left(batches: Map<Name, Batch>, name: Str, grams: Int) -> Bool {
  batches.get(name) is some(batch) and grams <= batch.unbagged.grams
}

// Time has passed on the floor, and nothing else has changed.
spec fn Plant.has_waited_until(self, moment: Moment, before: Plant) -> Bool {
  @floor.has_run_for(moment - (before.now else moment), before.floor)
    and @now == moment
    and @has_books_of(before)
}

// All that's recorded about the lots, the batches and the bags is unchanged.
spec fn Plant.has_books_of(self, before: Plant) -> Bool {
  @bad_lot == before.bad_lot
    and @weighed == before.weighed
    and identical(@batches, before.batches)
    and identical(@bags, before.bags)
    and identical(@delivered, before.delivered)
    and identical(@scrapped, before.scrapped)
}

// The event has done to the floor just what it says.
spec fn Plant.has_changed_floor(self, event: Event, earlier: Plant) -> Bool {
  before = earlier.floor
  match event {
    // This is where suspicion starts. The bad lot is suspect even with no mingling.
    :fill(silo, lot, grams) => @floor.has_been_sent(
      silo,
      Layer {
        powder: :delivery(lot),
        grams,
        exposure: if lot == @bad_lot { :from_mingling(0) } else { :unexposed },
      },
      before,
    )
    :draw(silo, destination, grams) => @floor.has_drawn(silo, destination, grams, before)
    :skim(silo, grams) => @floor.has_skimmed(silo, grams, before)
    :start(belt) => @floor.has_switched(belt, true, before)
    :stop(belt) => @floor.has_switched(belt, false, before)
    :batch(name, mixer) =>
      @batches.get(name) is some(batch) and @floor.has_discharged(mixer, batch.mix, before)
    :rework(name, destination, grams) => any layer: Layer {
      earlier.can_rework_as(layer, name, grams) and @floor.has_been_sent(destination, layer, before)
    }
    :empty(numbers, destination) => any layer: Layer {
      @bags.has_given(layer, numbers, earlier.bags)
        and @floor.has_been_sent(destination, layer, before)
    }
    :clean(equipment) => @floor.has_cleaned(equipment, before)
    :bag(_, _) | :scrap(_, _) => identical(@floor, before)
  }
}

// The layer has the batch's remaining lots in proportion, and is suspect just if the batch is.
spec fn Plant.can_rework_as(self, layer: Layer, name: Str, grams: Grams) -> Bool {
  @batches.get(name) is some(batch)
    and layer.grams == grams
    and layer.powder is :rework(lots, _)
    and lots.is_share_of(batch.unbagged)
    and (every other: Name { layer.is_rework_of(other) == (other == name) })
    and every allowance: Grams {
      layer.exposure.is_suspect(allowance) == (batch.finding().verdict(allowance) != :clear)
    }
}

// If the event sent back any powder that wasn't clear, its destination now has something suspect.
spec fn Plant.has_kept_suspect(
  self,
  event: Event,
  allowance: Grams,
  batches: Map<Name, Batch>,
  bags: Bags,
) -> Bool {
  match event {
    :rework(name, destination, _) => @floor.was_given_suspect(destination, allowance)
      or batches.get(name) is some(batch) and batch.finding().verdict(allowance) == :clear
    :empty(numbers, destination) =>
      @floor.was_given_suspect(destination, allowance) or bags.are_clear(numbers, allowance)
    else => true
  }
}

// A batch keeps its ingredients and its finding for good, and loses just the weight that's logged.
spec fn Plant.has_changed_batches(
  self,
  moment: Moment,
  event: Event,
  before: Map<Name, Batch>,
) -> Bool {
  every name: Name {
    if event is :batch(made, mixer) and made == name {
      not before.has(name)
        and @batches.get(name) is some(batch)
        and batch.mixer == mixer
        and batch.made_at == moment
        and identical(batch.unbagged, batch.mix.lots)
    } else {
      has_lost(@batches.get(name), taken_from(name, event), before.get(name))
    }
  }
}

spec fn has_lost(now: Batch?, grams: Int, before: Batch?) -> Bool {
  earlier = before else return now is none
  batch = now else return false
  identical(batch, Batch { ..earlier, unbagged: batch.unbagged })
    and batch.unbagged.grams == earlier.unbagged.grams - grams
    and (grams != 0 or identical(batch, earlier))
    and every lot: Lot {
      batch.unbagged.grams_of(lot) <= earlier.unbagged.grams_of(lot)
    }
}

spec fn taken_from(batch: Str, event: Event) -> Int {
  match event {
    :bag(numbers, portions) => bagged_from(batch, numbers, portions)
    :scrap(name, grams) | :rework(name, _, grams) if name == batch => grams
    else => 0
  }
}

spec fn bagged_from(batch: Str, numbers: BagRange, portions: [Portion]) -> Int {
  portions.sum(portion => if portion.batch == batch { portion_total(portion, numbers) } else { 0 })
}

spec fn portion_total(portion: Portion, numbers: BagRange) -> Int {
  claim result > 0

  count_of(numbers) * portion.grams
}

spec fn Plant.has_changed_bags(self, event: Event, before: Plant) -> Bool {
  match event {
    :bag(numbers, portions) => @has_bagged(numbers, portions, before)
    :empty(numbers, _) => @bags.has_emptied(numbers, before.bags)
    else => identical(@bags, before.bags)
  }
}

// The bags weigh what the line says, and get the findings of all their batches.
spec fn Plant.has_bagged(self, numbers: BagRange, portions: [Portion], before: Plant) -> Bool {
  @bags.grams() == before.bags.grams() + portions.sum(portion => portion_total(portion, numbers))
    and any line: BagLine {
      line.numbers == numbers
        and line.emptied().is_empty()
        and line.batches == portions.map(portion => portion.batch)
        and line.grams_each == portions.sum(portion => portion.grams)
        and is_worst_of(line.finding, portions, before.batches)
        and @bags.has_added(line, before.bags)
    }
}

spec fn Plant.has_changed_scrap(self, event: Event, before: Blend) -> Bool {
  if event is :scrap(_, grams) {
    @scrapped.grams == before.grams + grams
  } else {
    identical(@scrapped, before)
  }
}

spec fn unbagged_grams(batches: Map<Name, Batch>, lot: Str) -> Int {
  batches.values().sum(batch => batch.unbagged.grams_of(lot))
}

// Says whether this finding gets the worst of the verdicts on these portions' batches.
spec fn is_worst_of(finding: Finding, portions: [Portion], batches: Map<Name, Batch>) -> Bool {
  finding.is_likely == (any portion in portions {
    batches.get(portion.batch) is some(batch) and batch.has_bad_lot
  })
    and every allowance: Grams {
      finding.exposure.is_suspect(allowance) == any portion in portions {
        batches.get(portion.batch) is some(batch) and batch.mix.exposure.is_suspect(allowance)
      }
    }
}
