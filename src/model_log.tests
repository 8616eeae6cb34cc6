// Makes up a log at random, and has the model act out each line. Like the model, it shares no code
// with the program.
import random
import ./model { Model, Scoop, Tally }

const lots: List<Text> = ["bad", "x", "y"]
pub const belts: List<Text> = ["C1", "C2", "C3", "C4"]

pub type ModelLog {
  pub readonly model: Model,
  pub readonly lines: List<Text> = [],
  pub readonly last_logged_at: Moment? = none,
  pub rng: random.Rng,
  has_transfers: Bool,
}

// With `has_transfers`, material also goes from silo to silo.
pub fn ModelLog.new(seed: u32, allowance: Int, has_transfers: Bool) -> ModelLog {
  var log = ModelLog { model: Model(allowance), rng: random.new(seed), has_transfers }
  for name in ["S1", "S2"] {
    log.model.add_silo(name)
    log.lines.push("silo {name}")
  }

  for name in ["M1", "M2"] {
    residue = log.rng.below(6)
    log.model.add_mixer(name, residue)
    log.lines.push("mixer {name} keeps {residue}g")
  }

  end = if has_transfers { "S2" } else { "M2" }
  other_end = if log.rng.below(4) == 0 { "waste" } else { end }
  routes = [("C1", 4, end), ("C2", 2, "C1"), ("C3", 5, other_end), ("C4", 2, log.pick(["C1", end]))]
  for (name, seconds, destination) in routes {
    log.model.add_belt(name, seconds, destination)
    log.lines.push("belt {name} takes {seconds}s to {destination}")
  }

  log
}

pub fn ModelLog.wait_up_to(edit self, seconds: Int) {
  for _ in 0..@rng.below(seconds + 1) { @model.tick() }
}

// Lets a few seconds pass, and then does something that the plant could do. If that cuts a blend,
// it gives the log so far and the silo's name to `bottom_of`, to learn how the program rounded it.
pub fn ModelLog.step(edit self, bottom_of: fn([Text], Str) -> Tally) {
  @wait_up_to(3)
  match @rng.below(22) {
    0..=3 => @fill()
    4..=14 => {
      place = @pick(belts + ["M1", "M1", "waste", if @has_transfers { "S2" } else { "M2" }])
      @draw(place, bottom_of)
    }
    15..=17 => @switch_belt(@pick(belts))
    18 => @clean(@pick(["M1", "M2"]))
    19 => @clean(@pick(belts + ["S1", "S2"]))
    else => @load_belts_to_meet(bottom_of)
  }
}

// The trace ends at the log's last event, so there has to be one after the last time that passed.
pub fn ModelLog.bring_up_to_date(edit self) {
  if @last_logged_at != @model.now() { @fill() }
}

// Makes a batch, if the mixer has enough.
pub fn ModelLog.make_batch(edit self, mixer: Str) -> Scoop? {
  if not @model.has_batch(mixer) { return none }
  batch = "B{@model.batches.size}"
  @add_event("batch {batch} from {mixer}")
  @model.make_batch(batch, mixer)
}

// Bags or scraps some of what's left of the batches.
pub fn ModelLog.pack(edit self) -> List<Scoop> {
  if @rng.below(4) == 0 { @scrap() } else { @fill_bags() }
}

// Skims a silo, often just after a delivery or two. If that cuts a blend, it gives the log so far
// and the silo's name to `top_of`, to learn how the program rounded it.
pub fn ModelLog.skim(edit self, top_of: fn([Text], Str) -> Tally) {
  for _ in 0..@rng.below(3) { @fill() }
  silo = @pick(["S1", "S2"])
  count = min(1 + @rng.below(20), @model.grams_in_silo(silo))
  if count == 0 { return }
  @add_event("skim {count}g from {silo}")
  @model.skim(silo, count, () => top_of(@lines, silo))
}

// Sends some of what's left of a batch to any place.
pub fn ModelLog.rework(edit self) -> List<Scoop> {
  batch = @pick_batch(1) else return []
  grams = 1 + @rng.below(@model.grams_left(batch))
  place = @pick_place()
  @add_event("rework {grams}g of {batch} to {place}")
  [Scoop { batch, purpose: :rework_to(place), grams }]
}

// Empties a range of bags to any place. It gives the log so far and the first bag of a line to
// `left_in`, to learn how the program rounded that line's share.
pub fn ModelLog.empty_bags(edit self, left_in: fn([Text], Int) -> Tally) {
  var first = @pick_full_bag() else return
  var last = first
  while @model.is_full(first - 1) and @rng.below(2) == 0 { first -= 1 }
  while @model.is_full(last + 1) and @rng.below(2) == 0 { last += 1 }
  place = @pick_place()
  @add_event("empty {range_text(first, last)} to {place}")
  @model.empty_bags(first, last, place, first_bag => left_in(@lines, first_bag))
}

pub fn ModelLog.settle(edit self, scoop: Scoop, unbagged: Tally) { @model.settle(scoop, unbagged) }

fn ModelLog.fill(edit self) {
  silo = @pick(["S1", "S2"])
  lot = if @rng.below(6) == 0 { lots[0] } else { lots[1 + @rng.below(2)] }
  count = 1 + @rng.below(30)
  @add_event("fill {silo} with {count}g of {lot}")
  @model.fill(silo, lot, count)
}

fn ModelLog.draw(edit self, place: Str, bottom_of: fn([Text], Str) -> Tally) {
  silo = @pick(["S1", "S2"])
  count = min(1 + @rng.below(8), @model.grams_in_silo(silo))
  if count == 0 { return }
  @add_event("draw {count}g from {silo} to {place}")
  @model.draw(silo, place, count, () => bottom_of(@lines, silo))
}

// Loads some of the belts so that they'll drop at the same instant, which is rare by chance.
fn ModelLog.load_belts_to_meet(edit self, bottom_of: fn([Text], Str) -> Tally) {
  for seconds_left in reverse 2..=5 {
    for name in belts {
      if @model.travel_seconds(name) != seconds_left or @rng.below(4) == 0 { continue }
      if not @model.is_running(name) { @switch_belt(name) }
      @draw(name, bottom_of)
    }

    if seconds_left > 2 { @model.tick() }
  }
}

fn ModelLog.switch_belt(edit self, name: Str) {
  @add_event("{if @model.is_running(name) { "stop" } else { "start" }} {name}")
  @model.switch_belt(name)
}

fn ModelLog.clean(edit self, name: Str) {
  @add_event("clean {name}")
  @model.clean(name)
}

fn ModelLog.scrap(edit self) -> List<Scoop> {
  batch = @pick_batch(1) else return []
  grams = 1 + @rng.below(@model.grams_left(batch))
  @add_event("scrap {grams}g of {batch}")
  [Scoop { batch, purpose: :scrap, grams }]
}

// Fills a range of bags from up to three portions, which may be of the same batch. The numbers come
// in no order, from few enough that ranges often touch.
fn ModelLog.fill_bags(edit self) -> List<Scoop> {
  first = @rng.below(100)
  count = 1 + @rng.below(3)
  for bag in first..first + count {
    if @model.bags.has(bag) { return [] }
  }

  var scoops = Map<Text, Scoop>(), portions = List<Text>()
  for _ in 0..1 + @rng.below(3) {
    batch = @pick_batch(count) else continue
    most = (@model.grams_left(batch) - (scoops.get(batch)?.grams else 0)) / count
    if most == 0 { continue }
    grams = 1 + @rng.below(most)
    portions.push("{grams}g of {batch}")
    edit scoop = scoops.get_or_insert(batch, Scoop {
      batch,
      purpose: :bags_from(first),
      grams: 0,
      portions: 0,
    })

    scoop.grams += grams * count
    scoop.portions += 1
  }

  if portions.is_empty() { return [] }
  @add_event("bag {range_text(first, first + count - 1)} with {portions.join(" and ")}")
  @model.fill_bags(first, count, scoops.values())
  scoops.values()
}

fn ModelLog.add_event(edit self, event: Str) {
  @lines.push("{@model.now()} {event}")
  @last_logged_at = @model.now()
}

pub fn ModelLog.pick(edit self, names: [Str]) -> Text { names[@rng.below(names.size)] }

fn ModelLog.pick_place(edit self) -> Text { @pick(belts + ["S1", "S1", "S2", "M1", "M2", "waste"]) }

pub fn ModelLog.pick_batch(edit self, least_grams: Int) -> Text? {
  names = @model.batches.keys().filter(batch => @model.grams_left(batch) >= least_grams)
  if names.is_empty() { none } else { @pick(names) }
}

pub fn ModelLog.pick_full_bag(edit self) -> Int? {
  copy try @rng.choice(@model.bags.keys().filter(bag => @model.is_full(bag)))
}

pub fn range_text(first: Int, last: Int) -> Text {
  if first == last { "{first}" } else { "{first}-{last}" }
}
