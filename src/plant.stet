// Replays a log, one entry at a time, following one bad lot from its delivery to the bags.
part plant_rules

import time
import ./bag_line { BagLine }
import ./bag_range { BagRange, count_of }
import ./bags { Bags }
import ./blend { Blend, Lot }
import ./entry { Amount, Entry, Event, Name, Portion, refusal }
import ./exposure { Exposure }
import ./finding { Finding }
import ./floor { Floor }
import ./layer { Layer, Origin }
import ./mixer { Mix }
import ./spelling { is_mistakable, spelled_out }
import ./weight { Grams }

pub data Batch {
  mixer: Name,
  made_at: Moment,
  mix: Mix,  // As it left the mixer. Its lots are the likely ingredients.
  has_bad_lot: Bool,
  unbagged: Blend,
}

pub fn Batch.finding(self) -> Finding {
  Finding { is_likely: @has_bad_lot, exposure: @mix.exposure }
}

pub type Plant {
  pub readonly bad_lot: Lot,
  pub readonly floor: Floor = Floor(),
  pub readonly batches: Map<Name, Batch> = Map(),
  pub readonly bags: Bags = Bags(),
  pub readonly delivered: Blend = Blend(),
  pub readonly scrapped: Blend = Blend(),
  now: Moment? = none,
  // The sum of all fills, draws, rework and emptied bags. No other count of grams can be larger, so
  // none can overflow.
  weighed: Grams = 0,
}
  // Every gram delivered is on the floor or in its waste bin, waiting in a batch, bagged or
  // scrapped.
  claim every lot: Lot {
    @delivered.grams_of(lot)
      == @floor.grams_of(lot)
        + unbagged_grams(@batches, lot)
        + @bags.grams_of(lot)
        + @scrapped.grams_of(lot)
  }
  // No gram of the bad lot is ever anywhere in the equipment without being suspect.
  claim @floor.suspects_all_of(@bad_lot)
  // A batch is affected just if it was made with a gram of the bad lot, and can't gain one later.
  // Then all of it is suspect, even a part that's reworked without that gram.
  claim every _, batch in @batches {
    batch.has_bad_lot == (batch.mix.lots.grams_of(@bad_lot) > 0)
      and batch.unbagged.grams_of(@bad_lot) <= batch.mix.lots.grams_of(@bad_lot)
      and (not batch.has_bad_lot or batch.mix.exposure.is_suspect(0))
  }
  // The same goes for bags.
  claim every line in @bags.lines() {
    (line.finding.is_likely or line.contents.grams_of(@bad_lot) == 0)
      and (not line.finding.is_likely or line.finding.exposure.is_suspect(0))
  }
  claim every method { @bad_lot == old @bad_lot }

pub fn Plant.new(bad_lot: Str) -> Plant {
  claim result.bad_lot == bad_lot and result.now is none and result.weighed == 0
  claim result.delivered.grams == 0 and result.floor.units.is_empty()
  claim result.batches.is_empty() and result.bags.lines().is_empty()

  Plant { bad_lot }
}

// A refused entry may have been partly applied, so the replay has to stop there.
pub fn Plant.apply(edit self, entry: Entry) {
  spec cleaned = if entry is :event(_, :clean(name)) {
    (old @floor).positions.get(name)
  } else {
    none
  }

  spec started = if entry is :event(_, :start(name)) {
    (old @floor).positions.get(name)
  } else {
    none
  }

  spec discharged = if entry is :event(_, :batch(_, name)) {
    (old @floor).positions.get(name)
  } else {
    none
  }

  // A line is accepted just if it can be true, once the belts have run until its time.
  claim match entry {
    :declaration(name, equipment) => succeeds == (old @floor).can_declare(name, equipment)
    :event(moment, event) => if old @now is some(previous) and moment < previous {
      fails
    } else {
      any ready: Plant {
        ready.has_waited_until(moment, old self) and succeeds == ready.can_record(event)
      }
    }
  }

  // The belts run until the time of the line, and then it takes effect.
  claim if succeeds {
    match entry {
      :declaration(name, equipment) =>
        @now == old @now and @floor.has_declared(name, equipment, old @floor)
      :event(moment, event) => @now == moment and any ready: Plant {
        ready.has_waited_until(moment, old self) and @has_changed_floor(event, ready)
      }
    }
  }

  claim if succeeds {
    match entry {
      :declaration(_, _) => @has_books_of(old self)
      :event(moment, event) => @has_changed_batches(moment, event, old @batches)
        and @has_changed_bags(event, old self)
        and @has_changed_scrap(event, old @scrapped)
        and @weighed == old @weighed + (old self).weight_of(event)
    }
  }

  // If a gram of the bad lot goes into bags, all of the line's bags are listed as affected.
  claim if succeeds and @bags.grams_of(@bad_lot) > (old @bags).grams_of(@bad_lot) {
    entry is :event(_, :bag(numbers, _)) and @bags.are_affected(numbers)
  }

  // Rework never washes powder clean. What wasn't clear in a batch or a bag is suspect where it
  // goes.
  claim every allowance: Grams {
    if succeeds and entry is :event(_, event) {
      @has_kept_suspect(event, allowance, old @batches, old @bags)
    }
  }

  claim @floor.keeps_residue_of(old @floor, exempt: cleaned)
  claim @floor.mixers_keep_grams_of(old @floor, exempt: cleaned, discharged)
  claim @floor.stopped_belts_stood_still_since(old @floor, exempt: cleaned else started)
  claim every lot: Lot {
    @delivered.grams_of(lot)
      == (old @delivered).grams_of(lot)
        + if succeeds and entry is :event(_, :fill(_, filled, grams)) and filled == lot {
          grams
        } else {
          0
        }
  }

  match entry {
    :declaration(name, equipment) => @floor.declare(name, equipment)
    :event(moment, event) => {
      @run_until(moment)
      @record(moment, event)
    }
  }
}

fn Plant.run_until(edit self, moment: Moment) {
  claim fails == (old @now is some(previous) and moment < previous)
  claim if succeeds { @has_waited_until(moment, old self) } else { identical(self, old self) }
  claim @floor.keeps_residue_of(old @floor, exempt: none)
  claim @floor.stopped_belts_stood_still_since(old @floor, exempt: none)

  previous = @now else moment
  if moment < previous {
    fail refusal("the time goes backward, from {time.Timestamp.of(previous)}")
  }

  @floor.run_for(moment - previous)
  @now = moment
}

fn Plant.record(edit self, moment: Moment, event: Event) {
  claim succeeds == (old self).can_record(event)
  claim if succeeds { @has_changed_floor(event, old self) } else { identical(@floor, old @floor) }
  claim if succeeds { @has_changed_batches(moment, event, old @batches) }
  claim if succeeds {
    @has_changed_bags(event, old self) and @has_changed_scrap(event, old @scrapped)
  }

  claim every allowance: Grams {
    if succeeds { @has_kept_suspect(event, allowance, old @batches, old @bags) }
  }

  match event {
    :fill(silo, lot, grams) => @fill(silo, lot, grams)
    :draw(silo, destination, grams) => {
      @weigh(grams)
      @floor.draw(silo, destination, grams)
    }
    :skim(silo, grams) => @floor.skim(silo, grams)
    :start(belt) => @floor.set_running(belt, true)
    :stop(belt) => @floor.set_running(belt, false)
    :batch(name, mixer) => @make_batch(name, mixer, moment)
    :bag(numbers, portions) => @bag(numbers, portions)
    :scrap(batch, grams) => @scrapped.add_all(scoop(edit @batches, batch, grams))
    :rework(batch, destination, grams) => @rework(batch, destination, grams)
    :empty(numbers, destination) => @empty(numbers, destination)
    :clean(equipment) => @floor.clean(equipment)
  }
}

fn Plant.weigh(edit self, grams: Grams) {
  @weighed = @weighed.checked_add(grams) else fail refusal("the weights are too large to add up")
}

fn Plant.fill(edit self, silo: Str, lot: Str, grams: Amount) {
  if is_mistakable(lot, @bad_lot) {
    fail refusal("lot {spelled_out(lot)} could be another spelling of {spelled_out(@bad_lot)}")
  }

  @weigh(grams)
  exposure: Exposure = if lot == @bad_lot { :from_mingling(0) } else { :unexposed }
  @floor.fill(silo, Layer.of_lot(lot, grams, exposure))
  @delivered.add(lot, grams)
}

fn Plant.make_batch(edit self, name: Str, mixer: Str, made_at: Moment) {
  claim every allowance: Grams {
    if succeeds and (old @floor).is_suspect_mixer(@floor.positions[mixer], allowance) {
      @batches[name].finding().verdict(allowance) != :clear
    }
  }

  if @batches.has(name) { fail refusal("batch {name} was already made") }
  mix = @floor.discharge(mixer)
  has_bad_lot = mix.lots.grams_of(@bad_lot) > 0
  @batches[name] = Batch { mixer, made_at, has_bad_lot, unbagged: mix.lots, mix }
}

// A batch is mixed evenly, so each of its bags shares its finding.
fn Plant.bag(edit self, numbers: BagRange, portions: [Portion]) {
  claim succeeds == (old self).can_bag(numbers, portions)
  claim if succeeds { @has_bagged(numbers, portions, old self) }
  claim if succeeds and @bags.grams_of(@bad_lot) > (old @bags).grams_of(@bad_lot) {
    @bags.are_affected(numbers)
  }

  claim if succeeds {
    every name: Name {
      has_lost(@batches.get(name), bagged_from(name, numbers, portions), (old @batches).get(name))
    }
  }

  check_portions(@batches, numbers, portions)
  @bags.check_unused(numbers)

  var finding = Finding {}, contents = Blend()
  for at, portion in portions {
    invariant every name: Name {
      has_lost(
        @batches.get(name),
        bagged_from(name, numbers, portions[..at]),
        (old @batches).get(name),
      )
    }

    invariant contents.grams == portions[..at].sum(each => portion_total(each, numbers))
    invariant every lot: Lot {
      unbagged_grams(@batches, lot) + contents.grams_of(lot) == unbagged_grams(old @batches, lot)
    }

    invariant finding.is_likely or contents.grams_of(@bad_lot) == 0
    invariant every done in portions[..at] { (old @batches).has(done.batch) }
    invariant is_worst_of(finding, portions[..at], old @batches)

    prove bagged_from(portion.batch, numbers, portions[..at]) + portion_total(portion, numbers)
      <= bagged_from(portion.batch, numbers, portions)
    contents.absorb(scoop(edit @batches, portion.batch, numbers.count() * portion.grams))
    finding = finding.combined(@batches[portion.batch].finding())
  }

  batches = portions.map(portion => portion.batch)
  @bags.add(BagLine(numbers, finding, batches, portions.sum(portion => portion.grams), contents))
}

fn Plant.rework(edit self, batch: Str, destination: Str, grams: Amount) {
  @weigh(grams)
  place = @floor.place(destination)
  lots = scoop(edit @batches, batch, grams)
  layer = Layer.of_rework(lots, Frozen.of(Set.of([batch])), @batches[batch].mix.exposure)
  @floor.send([layer], place)
}

fn Plant.empty(edit self, numbers: BagRange, destination: Str) {
  place = @floor.place(destination)
  @weigh(@bags.weigh(numbers))
  layer = @bags.empty(numbers)
  prove if not layer.exposure.is_suspect(0) {
    every at, line in @bags.lines() {
      line.contents.grams_of(@bad_lot) == (old @bags).lines()[at].contents.grams_of(@bad_lot)
    }
  }

  prove layer.is_suspect_if_of(@bad_lot)
  @floor.send([layer], place)
}

// A line is checked whole before any of it is scooped, or a refusal would lose that powder.
fn check_portions(batches: Map<Name, Batch>, numbers: BagRange, portions: [Portion]) {
  claim succeeds == every portion in portions {
    has_left(batches, portion.batch, bagged_from(portion.batch, numbers, portions))
  }

  // Nearly every line has one portion, which needs no map.
  if portions is [only] {
    return check_left(batches, only.batch, numbers.count() * only.grams)
  }

  var reserved = Map<Name, Grams>()
  for at, portion in portions {
    invariant every name: Name {
      (reserved.get(name) else 0) == bagged_from(name, numbers, portions[..at])
    }

    invariant every done in portions[..at] {
      has_left(batches, done.batch, bagged_from(done.batch, numbers, portions[..at]))
    }

    prove bagged_from(portion.batch, numbers, portions[..at]) + portion_total(portion, numbers)
      <= bagged_from(portion.batch, numbers, portions)
    grams = numbers.count() * portion.grams
    edit earlier = reserved.get_or_insert(portion.batch, 0)
    check_left(batches, portion.batch, grams, reserved: earlier)
    earlier += Int(grams)
  }
}

// A range of bags can ask for more grams than an Int holds.
fn check_left(batches: Map<Name, Batch>, name: Str, grams: i128, reserved: Grams = 0) {
  claim succeeds == has_left(batches, name, reserved + grams)

  batch = batches.get(name) else fail refusal("batch {name} hasn't been made")
  left = batch.unbagged.grams - reserved
  if grams > left {
    fail refusal("batch {name} has only {weight.kilograms(left)} kg left")
  }
}

// Takes from what's left of a batch.
fn scoop(edit batches: Map<Name, Batch>, name: Str, grams: i128) -> Blend {
  proved require grams > 0

  claim succeeds == has_left(old batches, name, grams)
  claim if succeeds {
    result.grams == grams and result.is_share_of((old batches)[name].unbagged)
  }

  claim every other: Name {
    has_lost(
      batches.get(other),
      if succeeds and other == name { grams } else { 0 },
      (old batches).get(other),
    )
  }

  claim every lot: Lot {
    unbagged_grams(batches, lot) + (if succeeds { result.grams_of(lot) } else { 0 })
      == unbagged_grams(old batches, lot)
  }

  check_left(batches, name, grams)
  batches[name].unbagged.scoop(Int(grams))
}
