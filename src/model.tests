// A slow model of a plant, which follows every gram through every second. It makes up a log as it
// goes, and shares no code with the program.
import random

const lots: List<Text> = ["bad", "x", "y"]
const belts: List<Text> = ["C1", "C2", "C3", "C4"]

// `may_be_bad` is whether the gram in this place could really be one of the bad lot's.
// `suspect_from` is the least mingling at which the report should suspect it. That can err on the
// safe side, since it's the same for all the grams of a `layer`.
data Gram {
  lot: Text,
  may_be_bad: Bool,
  suspect_from: Int? = none,
  layer: Int = 0,
  rework_of: List<Text> = [],  // The batches of the line that sent it back, if one did.
}

fn Gram.is_suspect(self, allowance: Int) -> Bool {
  @may_be_bad or @suspect_from is some(least) and least <= allowance
}

// A gram that's logged as skimmed from `place`. To be in the silo still, it must have sunk as far
// as `sunk_to`, the top gram that the deepest skim since then has left.
data SkimmedGram { gram: Gram, place: Int, sunk_to: Int }

// The least mingling at which it could leave in this place.
fn SkimmedGram.mingling_to(self, at: Int) -> Int {
  if at <= @sunk_to { @place - at } else { max(@place - @sunk_to, at - @sunk_to) }
}

// It has all the grams that came in since it was last empty, and `next` is the first still inside.
data ModelSilo { grams: List<Gram> = [], next: Int = 0, skimmed: List<SkimmedGram> = [] }

// It has a cell for each second of travel, and the first is at the far end.
data ModelBelt { destination: Text, cells: List<List<Gram>>, is_running: Bool = false }

// So many grams of each lot.
pub type Tally = Map<Text, Int>

data ModelMixer {
  residue: Int,
  grams: Tally = Map(),
  may_be_bad: Bool = false,
  suspect_from: Int? = none,
  given: List<Gram> = [],      // Since its previous batch.
  rework_of: List<Text> = [],  // Since its previous batch or cleaning, with repeats.
}

pub data ModelBatch {
  mixer: Text,
  made_at: Moment,
  ingredients: Tally = Map(),
  unbagged: Tally = Map(),
  may_be_bad: Bool,
  suspect_from: Int?,
  was_given_suspect: Bool,  // Whether its mixer was, since the previous batch.
  rework_of: List<Text>,
}

data ModelBagLine { count: Int, grams_each: Int, contents: Tally = Map() }

pub type Purpose = batch_from(Text) | bags_from(Int) | scrap | rework_to(Text)

// Powder that a line took from a mixer or a batch, in so many portions. The model leaves open how
// shares are rounded to whole grams, so the caller has to `settle` it.
pub data Scoop { batch: Text, purpose: Purpose, grams: Int, portions: Int = 1 }

pub type Model {
  rng: random.Rng,
  pub readonly allowance: Int,
  has_transfers: Bool,
  pub readonly has_rework: Bool,
  second: Int = 0,
  last_logged_at: Moment? = none,
  layers_made: Int = 0,
  silos: Map<Text, ModelSilo> = Map(),
  belts: Map<Text, ModelBelt> = Map(),
  mixers: Map<Text, ModelMixer> = Map(),
  pub readonly batches: Map<Text, ModelBatch> = Map(),
  pub readonly bags: Map<Int, List<Text>> = Map(),  // The batches that each was filled from.
  bag_lines: Map<Int, ModelBagLine> = Map(),        // By their first bags.
  pub readonly emptied: Set<Int> = Set(),
  pub readonly delivered: Tally = Map(),
  pub readonly bagged: Tally = Map(),
  pub readonly scrapped: Tally = Map(),
  pub readonly waste: Tally = Map(),
  pub readonly lines: List<Text> = [],
}

// With `has_transfers`, material also goes from silo to silo. With `has_rework`, some that has been
// batched goes back into the plant.
pub fn Model.new(seed: u32, allowance: Int, has_transfers: Bool, has_rework: Bool) -> Model {
  var model = Model { rng: random.new(seed), allowance, has_transfers, has_rework }
  for name in ["S1", "S2"] {
    model.silos[name] = ModelSilo {}
    model.lines.push("silo {name}")
  }

  for name in ["M1", "M2"] {
    residue = model.rng.below(6)
    model.mixers[name] = ModelMixer { residue }
    model.lines.push("mixer {name} keeps {residue}g")
  }

  end = if has_transfers { "S2" } else { "M2" }
  other_end = if model.rng.below(4) == 0 { "waste" } else { end }
  routes = [
    ("C1", 4, end),
    ("C2", 2, "C1"),
    ("C3", 5, other_end),
    ("C4", 2, model.pick(["C1", end])),
  ]
  for (name, seconds, destination) in routes {
    model.belts[name] = ModelBelt { destination, cells: List.filled(seconds, List<Gram>()) }
    model.lines.push("belt {name} takes {seconds}s to {destination}")
  }

  model
}

// Lets a few seconds pass, and then does something that the plant could do. If that cuts a blend,
// it gives the log so far and the silo's name to `bottom_of`, to learn how the program rounded it.
pub fn Model.step(edit self, bottom_of: fn([Text], Str) -> Tally) {
  for _ in 0..@rng.below(4) { @tick() }
  match @rng.below(22) {
    0..=3 => @fill()
    4..=14 => {
      place = @pick(belts + ["M1", "M1", "waste", if @has_transfers { "S2" } else { "M2" }])
      @draw(place, bottom_of)
    }
    15..=17 => @switch_belt(@pick(belts))
    18 => @clean(@pick(["M1", "M2"]))
    19 => @clean(@pick(belts + ["S1", "S2"]))
    else => @load_belts_to_meet(bottom_of)
  }
}

// The trace ends at the log's last event, so there has to be one after the last time that passed.
pub fn Model.bring_log_up_to_date(edit self) {
  if @last_logged_at != @now() { @fill() }
}

// Makes a batch, if the mixer has enough.
pub fn Model.make_batch(edit self, mixer: Str) -> Scoop? {
  grams = @mixers[mixer].grams.values().sum() - @mixers[mixer].residue
  if grams <= 0 { return none }
  batch = "B{@batches.size}"
  @log("batch {batch} from {mixer}")
  given = replace(edit @mixers[mixer].given, [])
  rework_of = replace(edit @mixers[mixer].rework_of, [])
  @batches[batch] = ModelBatch {
    mixer,
    made_at: @now(),
    may_be_bad: @mixers[mixer].may_be_bad,
    suspect_from: @mixers[mixer].suspect_from,
    was_given_suspect: given.any(gram => gram.is_suspect(@allowance)),
    rework_of: @batches.keys().filter(earlier => rework_of.has(earlier)),
  }

  Scoop { batch, purpose: :batch_from(mixer), grams }
}

// Bags or scraps some of what's left of the batches.
pub fn Model.pack(edit self) -> List<Scoop> {
  if @rng.below(4) == 0 { @scrap() } else { @fill_bags() }
}

// Skims a silo, often just after a delivery or two. If that cuts a blend, it gives the log so far
// and the silo's name to `top_of`, to learn how the program rounded it.
pub fn Model.skim(edit self, top_of: fn([Text], Str) -> Tally) {
  for _ in 0..@rng.below(3) { @fill() }
  silo = @pick(["S1", "S2"])
  count = min(1 + @rng.below(20), @silos[silo].grams.size - @silos[silo].next)
  if count == 0 { return }
  @log("skim {count}g from {silo}")
  lines = @lines
  @land(@silos[silo].take_off_top(count, () => top_of(lines, silo)), "waste")
}

// Sends some of what's left of a batch to any place.
pub fn Model.rework(edit self) -> List<Scoop> {
  batch = @pick_batch(1) else return []
  grams = 1 + @rng.below(@grams_left(batch))
  place = @pick_place()
  @log("rework {grams}g of {batch} to {place}")
  [Scoop { batch, purpose: :rework_to(place), grams }]
}

// Empties a range of bags to any place. It gives the log so far and the first bag of a line to
// `left_in`, to learn how the program rounded that line's share.
pub fn Model.empty_bags(edit self, left_in: fn([Text], Int) -> Tally) {
  var first = @pick_full_bag() else return
  var last = first
  while @is_full(first - 1) and @rng.below(2) == 0 { first -= 1 }
  while @is_full(last + 1) and @rng.below(2) == 0 { last += 1 }
  place = @pick_place()
  @log("empty {range_text(first, last)} to {place}")

  var gram_lots = List<Text>(), batches = List<Text>(), counts = Map<Int, Int>()
  for bag in first..=last {
    @emptied.add(bag)
    batches.extend(@bags[bag])
    for start, line in @bag_lines {
      if start <= bag < start + line.count { counts.increment(start) }
    }
  }

  for start, count in counts {
    left = left_in(@lines, start)
    edit line = @bag_lines[start]
    gram_lots.append(checked_share(line.contents, left, count * line.grams_each))
    line.contents = left
  }

  for lot in gram_lots { @bagged[lot] -= 1 }
  @send_back(gram_lots, batches, place)
}

// Takes the program's word for what's now unbagged in the batch, if each lot's share is right to
// within a gram for each portion.
pub fn Model.settle(edit self, scoop: Scoop, unbagged: Tally) {
  whole = if scoop.purpose is :batch_from(mixer) {
    copy @mixers[mixer].grams
  } else {
    copy @batches[scoop.batch].unbagged
  }

  total = whole.values().sum()
  var taken = 0, reworked = List<Text>()
  expect unbagged.all((lot, _) => whole.has(lot))
  for lot, grams in whole {
    left = unbagged.get(lot) else 0
    share = if scoop.purpose is :batch_from(_) { left } else { grams - left }
    expect (share * total - grams * scoop.grams).abs() < total * scoop.portions
    taken += share
    match scoop.purpose {
      :batch_from(mixer) => @mixers[mixer].grams[lot] -= share
      :bags_from(first) => {
        @bagged.get_or_insert(lot, 0) += share
        @bag_lines[first].contents.get_or_insert(lot, 0) += share
      }
      :scrap => @scrapped.get_or_insert(lot, 0) += share
      :rework_to(_) => reworked.grow_by(share, lot)
    }
  }

  expect taken == scoop.grams
  @batches[scoop.batch].unbagged = unbagged
  if scoop.purpose is :batch_from(_) { @batches[scoop.batch].ingredients = unbagged }
  if scoop.purpose is :rework_to(place) { @send_back(reworked, [scoop.batch], place) }
}

// Lands a gram of each of these lots, all as suspect as the worst of the batches.
fn Model.send_back(edit self, gram_lots: [Text], batches: [Text], place: Str) {
  may_be_bad = batches.any(batch => @batches[batch].may_be_bad)
  suspect_from = batches.filter_map(batch => @batches[batch].suspect_from).min()
  @land_as_layer(
    gram_lots.map(lot => Gram { lot, may_be_bad, suspect_from, rework_of: batches }),
    place,
  )
}

// Returns the lot of each gram that was taken, if each lot's share is right to within a gram.
fn checked_share(whole: Tally, left: Tally, wanted: Int) -> List<Text> {
  total = whole.values().sum()
  var taken = List<Text>()
  expect left.all((lot, _) => whole.has(lot))
  for lot, grams in whole {
    share = grams - (left.get(lot) else 0)
    expect (share * total - grams * wanted).abs() < total
    taken.grow_by(share, lot)
  }

  expect taken.size == wanted
  taken
}

pub fn Model.in_equipment(self, lot: Str) -> Int {
  @silos.values().sum(silo => silo.grams[silo.next..].count(gram => gram.lot == lot))
    + @belts.values().sum(belt => belt.cells.sum(cell => cell.count(gram => gram.lot == lot)))
    + @mixers.values().sum(mixer => mixer.grams.get(lot) else 0)
}

fn Model.grams_left(self, batch: Str) -> Int { @batches[batch].unbagged.values().sum() }

fn Model.pick_batch(edit self, least_grams: Int) -> Text? {
  names = @batches.keys().filter(batch => @grams_left(batch) >= least_grams)
  if names.is_empty() { none } else { @pick(names) }
}

fn Model.scrap(edit self) -> List<Scoop> {
  batch = @pick_batch(1) else return []
  grams = 1 + @rng.below(@grams_left(batch))
  @log("scrap {grams}g of {batch}")
  [Scoop { batch, purpose: :scrap, grams }]
}

// Fills a range of bags from up to three portions, which may be of the same batch. The numbers come
// in no order, from few enough that ranges often touch.
fn Model.fill_bags(edit self) -> List<Scoop> {
  first = @rng.below(100)
  count = 1 + @rng.below(3)
  for bag in first..first + count {
    if @bags.has(bag) { return [] }
  }

  var scoops = Map<Text, Scoop>(), portions = List<Text>()
  for _ in 0..1 + @rng.below(3) {
    batch = @pick_batch(count) else continue
    most = (@grams_left(batch) - (scoops.get(batch)?.grams else 0)) / count
    if most == 0 { continue }
    grams = 1 + @rng.below(most)
    portions.push("{grams}g of {batch}")
    edit scoop = scoops.get_or_insert(batch, Scoop {
      batch,
      purpose: :bags_from(first),
      grams: 0,
      portions: 0,
    })

    scoop.grams += grams * count
    scoop.portions += 1
  }

  if portions.is_empty() { return [] }
  for bag in first..first + count { @bags[bag] = scoops.keys() }
  grams_each = scoops.values().sum(scoop => scoop.grams) / count
  @bag_lines[first] = ModelBagLine { count, grams_each }
  @log("bag {range_text(first, first + count - 1)} with {portions.join(" and ")}")
  scoops.values()
}

fn range_text(first: Int, last: Int) -> Text {
  if first == last { "{first}" } else { "{first}-{last}" }
}

fn Model.is_full(self, bag: Int) -> Bool { @bags.has(bag) and not @emptied.has(bag) }

fn Model.pick_full_bag(edit self) -> Int? {
  copy try @rng.choice(@bags.keys().filter(bag => @is_full(bag)))
}

fn Model.pick(edit self, names: [Str]) -> Text { names[@rng.below(names.size)] }

fn Model.pick_place(edit self) -> Text { @pick(belts + ["S1", "S1", "S2", "M1", "M2", "waste"]) }

fn Model.now(self) -> Moment { Moment.epoch() + @second * 1s }

fn Model.log(edit self, event: Str) {
  @lines.push("{@now()} {event}")
  @last_logged_at = @now()
}

// The belts all move at once. Then what fell off them lands, in the order they were declared.
fn Model.tick(edit self) {
  @second += 1
  var fallen = List<(List<Gram>, Text)>()
  for _, edit belt in @belts {
    if not belt.is_running { continue }
    fallen.push((belt.cells.remove(0), belt.destination))
    belt.cells.push([])
  }

  for (grams, destination) in fallen {
    heaps = fallen.filter(((heap, place)) => place == destination and not heap.is_empty())
    if heaps.size < 2 {
      @land(grams, destination)
    } else {
      // The log can't say how they lie, so any of their grams could be in any of their places.
      together = heaps.flat_map(((heap, _)) => heap)
      may_be_bad = together.any(gram => gram.may_be_bad)
      suspect_from = together.filter_map(gram => gram.suspect_from).min()
      @land(grams.map(gram => Gram { ..gram, may_be_bad, suspect_from }), destination)
    }
  }
}

fn Model.land(edit self, grams: [Gram], place: Str) {
  for gram in grams {
    if edit @silos.get(place) is some(silo) { silo.grams.push(gram) }
    if edit @belts.get(place) is some(belt) { belt.cells[belt.cells.size - 1].push(gram) }
    if edit @mixers.get(place) is some(mixer) {
      mixer.grams.increment(gram.lot)
      mixer.given.push(gram)
      mixer.rework_of.extend(gram.rework_of)
      if gram.may_be_bad { mixer.may_be_bad = true }
      mixer.suspect_from = [mixer.suspect_from, gram.suspect_from].filter_map(least => least).min()
    }

    if place == "waste" { @waste.increment(gram.lot) }
  }
}

fn Model.fill(edit self) {
  silo = @pick(["S1", "S2"])
  lot = if @rng.below(6) == 0 { lots[0] } else { lots[1 + @rng.below(2)] }
  count = 1 + @rng.below(30)
  @log("fill {silo} with {count}g of {lot}")
  @delivered.get_or_insert(lot, 0) += count
  gram = if lot == "bad" {
    Gram { lot, may_be_bad: true, suspect_from: 0 }
  } else {
    Gram { lot, may_be_bad: false }
  }

  @land_as_layer(List.filled(count, gram), silo)
}

fn Model.land_as_layer(edit self, grams: [Gram], place: Str) {
  @layers_made += 1
  layer = @layers_made
  suspect_from = grams.filter_map(gram => gram.suspect_from).min()
  @land(grams.map(gram => Gram { ..gram, suspect_from, layer }), place)
}

fn Model.draw(edit self, place: Str, bottom_of: fn([Text], Str) -> Tally) {
  silo = @pick(["S1", "S2"])
  count = min(1 + @rng.below(8), @silos[silo].grams.size - @silos[silo].next)
  if count == 0 { return }
  @log("draw {count}g from {silo} to {place}")
  lines = @lines
  @silos[silo].arrange_for_cut(count, () => bottom_of(lines, silo))
  drawn = @silos[silo].take_out(count, @allowance)
  for piece in drawn.chunks_by(gram => gram.layer) { @land_as_layer(piece, place) }
}

// The places and the lots of what's still inside, of the layer that has this gram.
fn ModelSilo.layer_at(self, place: Int) -> (List<Int>, Tally) {
  var places = List<Int>(), whole = Map<Text, Int>()
  for at in @next..@grams.size {
    if @grams[at].layer != @grams[place].layer { continue }
    places.push(at)
    whole.increment(@grams[at].lot)
  }

  (places, whole)
}

// If a draw of `count` would cut through a blend, this moves a fair share of its lots below the
// cut.
fn ModelSilo.arrange_for_cut(edit self, count: Int, left_by_program: fn() -> Tally) {
  cut = @next + count
  (places, whole) = @layer_at(cut - 1)
  if whole.size == 1 or not places.has(cut) { return }
  left = left_by_program()
  var arranged = checked_share(whole, left, cut - places[0])
  for lot, grams in left { arranged.grow_by(grams, lot) }
  for i, at in places { @grams[at].lot = arranged[i] }
}

fn ModelSilo.take_off_top(edit self, count: Int, left_by_program: fn() -> Tally) -> List<Gram> {
  cut = @grams.size - count
  (places, whole) = @layer_at(cut)
  if whole.size > 1 and places[0] < cut {
    left = left_by_program()
    var arranged = List<Text>()
    for lot, grams in left { arranged.grow_by(grams, lot) }
    arranged.append(checked_share(whole, left, places.count(at => at >= cut)))
    for i, at in places { @grams[at].lot = arranged[i] }
  }

  taken = @grams.split_off(cut)
  for edit earlier in @skimmed { earlier.sunk_to = min(earlier.sunk_to, cut - 1) }
  for i, gram in taken {
    @skimmed.push(SkimmedGram { gram, place: cut + i, sunk_to: cut - 1 })
  }

  if @next == @grams.size { self = ModelSilo {} }
  taken
}

fn ModelSilo.take_out(edit self, count: Int, allowance: Int) -> List<Gram> {
  var drawn = List<Gram>()
  for at in @next..@next + count {
    within_reach = @grams[max(0, at - allowance)..min(@grams.size, at + allowance + 1)]
    var routes = List<Int>()
    for other, gram in @grams {
      if gram.suspect_from is some(least) { routes.push(max(least, (at - other).abs())) }
    }

    for gone in @skimmed {
      if gone.gram.suspect_from is some(least) { routes.push(max(least, gone.mingling_to(at))) }
    }

    drawn.push(Gram {
      ..@grams[at],
      may_be_bad: within_reach.any(gram => gram.may_be_bad)
        or @skimmed.any(gone => gone.gram.may_be_bad and gone.mingling_to(at) <= allowance),
      suspect_from: routes.min(),
    })
  }

  @next += count
  if @next == @grams.size { self = ModelSilo {} }
  drawn
}

// Loads some of the belts so that they'll drop at the same instant, which is rare by chance.
fn Model.load_belts_to_meet(edit self, bottom_of: fn([Text], Str) -> Tally) {
  for seconds_left in reverse 2..=5 {
    for name in belts {
      if @belts[name].cells.size != seconds_left or @rng.below(4) == 0 { continue }
      if not @belts[name].is_running { @switch_belt(name) }
      @draw(name, bottom_of)
    }

    if seconds_left > 2 { @tick() }
  }
}

fn Model.switch_belt(edit self, name: Str) {
  @belts[name].is_running = not @belts[name].is_running
  @log("{if @belts[name].is_running { "start" } else { "stop" }} {name}")
}

fn Model.clean(edit self, name: Str) {
  @log("clean {name}")
  var removed = List<Gram>()
  if edit @silos.get(name) is some(silo) { removed = silo.take_out(silo.grams.size - silo.next, 0) }
  if edit @belts.get(name) is some(belt) {
    for edit cell in belt.cells { removed.append(replace(edit cell, [])) }
  }

  if edit @mixers.get(name) is some(mixer) {
    for lot, grams in mixer.grams { removed.grow_by(grams, Gram { lot, may_be_bad: false }) }
    mixer = ModelMixer { residue: mixer.residue, given: mixer.given }
  }

  @land(removed, "waste")
}

pub fn kg(grams: Int) -> Text { "{F64(grams) / 1000.0}" }

pub fn time_text(moment: Moment) -> Text { "{moment}".replace(".000", "") }

pub type Mistake =
  | name_taken
  | undeclared
  | wrong_kind
  | time_backward
  | switched_twice
  | overdrawn
  | overskimmed
  | skimmed_from_non_silo
  | only_residue
  | batch_name_taken
  | batch_not_made
  | overscrapped
  | overreworked
  | reworked_to_undeclared
  | overbagged
  | overbagged_by_top_up
  | bag_number_taken
  | bag_not_full
  | emptied_to_undeclared

pub data WrongLine { line: Text, reason: Text }

// Lets a few seconds pass, and makes up a line that couldn't come next, by as little as possible.
// It isn't logged. Returns none if the plant isn't ready for that mistake.
pub fn Model.wrong_line(edit self, mistake: Mistake) -> WrongLine? {
  for _ in 0..@rng.below(6) { @tick() }
  silo = @pick(["S1", "S2"])
  belt = @pick(belts)
  mixer = @pick(["M1", "M2"])
  match mistake {
    :name_taken => {
      name = @pick([silo, belt, mixer, "waste"])
      WrongLine {
        line: @pick(["silo {name}", "mixer {name} keeps 1g"]),
        reason: "the name {name} is taken",
      }
    }
    :undeclared => {
      event = @pick([
        "fill X with 1g of x",
        "draw 1g from X to M1",
        "draw 1g from S1 to X",
        "skim 1g from X",
        "start X",
        "stop X",
        "batch new from X",
        "clean X",
      ])
      @wrong(event, "X hasn't been declared")
    }
    :wrong_kind => match @rng.below(4) {
      0 => @wrong("fill {belt} with 1g of bad", "{belt} isn't a silo")
      1 => @wrong("draw 1g from {mixer} to waste", "{mixer} isn't a silo")
      2 => @wrong("stop {mixer}", "{mixer} isn't a belt")
      else => @wrong("batch new from {silo}", "{silo} isn't a mixer")
    }
    :time_backward => {
      latest = try @last_logged_at
      WrongLine {
        line: "{latest - 1ms} clean {mixer}",
        reason: "the time goes backward, from {time_text(latest)}",
      }
    }
    :switched_twice => if @belts[belt].is_running {
      @wrong("start {belt}", "{belt} is already running")
    } else {
      @wrong("stop {belt}", "{belt} is already stopped")
    }
    :overdrawn => {
      held = @silos[silo].grams.size - @silos[silo].next
      @wrong("draw {held + 1}g from {silo} to {belt}", "{silo} holds only {kg(held)} kg")
    }
    :overskimmed => {
      held = @silos[silo].grams.size - @silos[silo].next
      @wrong("skim {held + 1}g from {silo}", "{silo} holds only {kg(held)} kg")
    }
    :skimmed_from_non_silo => {
      name = @pick([belt, mixer])
      @wrong("skim 1g from {name}", "{name} isn't a silo")
    }
    :only_residue => {
      held = @mixers[mixer].grams.values().sum()
      if held > @mixers[mixer].residue { return none }
      @wrong(
        "batch new from {mixer}",
        "{mixer} holds {kg(held)} kg, which is no more than the residue that it keeps",
      )
    }
    :batch_name_taken => {
      batch = try @pick_batch(0)
      @wrong("batch {batch} from {mixer}", "batch {batch} was already made")
    }
    :batch_not_made => {
      batch = try @pick_batch(1)
      event = @pick([
        "scrap 1g of new",
        "rework 1g of new to M1",
        "bag 500 with 1g of new",
        "bag 500 with 1g of {batch} and 1g of new",
      ])
      @wrong(event, "batch new hasn't been made")
    }
    :overscrapped => {
      batch = try @pick_batch(0)
      left = @grams_left(batch)
      @wrong("scrap {left + 1}g of {batch}", "batch {batch} has only {kg(left)} kg left")
    }
    :overreworked => {
      batch = try @pick_batch(0)
      left = @grams_left(batch)
      @wrong("rework {left + 1}g of {batch} to {belt}", "batch {batch} has only {kg(left)} kg left")
    }
    :reworked_to_undeclared => {
      batch = try @pick_batch(1)
      @wrong("rework 1g of {batch} to X", "X hasn't been declared")
    }
    :overbagged => {
      batch = try @pick_batch(0)
      left = @grams_left(batch)
      @wrong("bag 500-{500 + left} with 1g of {batch}", "batch {batch} has only {kg(left)} kg left")
    }
    :overbagged_by_top_up => {
      batch = try @pick_batch(1)
      @wrong(
        "bag 500 with {@grams_left(batch)}g of {batch} and 1g of {batch}",
        "batch {batch} has only 0 kg left",
      )
    }
    :bag_number_taken => {
      batch = try @pick_batch(3)
      taken: Int = copy try @rng.choice(@bags.keys())
      first = max(0, taken - @rng.below(2))
      lowest = if @bags.has(first) { first } else { taken }
      last = taken + @rng.below(2)
      @wrong("bag {first}-{last} with 1g of {batch}", "bag {lowest} was already filled")
    }
    :bag_not_full => {
      filled: Int = copy try @rng.choice(@bags.keys())
      first = max(0, filled - @rng.below(3))
      var lowest = first
      while @is_full(lowest) { lowest += 1 }
      @wrong(
        "empty {range_text(first, lowest + @rng.below(9))} to {silo}",
        "bag {lowest} was {if @bags.has(lowest) { "already emptied" } else { "never filled" }}",
      )
    }
    :emptied_to_undeclared => {
      bag = try @pick_full_bag()
      @wrong("empty {bag} to X", "X hasn't been declared")
    }
  }
}

fn Model.wrong(self, event: Str, reason: Str) -> WrongLine {
  WrongLine { line: "{@now()} {event}", reason }
}
