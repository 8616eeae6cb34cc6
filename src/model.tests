// A slow model of a plant, which follows every gram through every second. It shares no code with
// the program.

// `may_be_bad` is whether the gram in this place could really be one of the bad lot's.
// `suspect_from` is the least mingling at which the report should suspect it. That can err on the
// safe side, since it's the same for all the grams of a `layer`.
data Gram {
  lot: Text,
  may_be_bad: Bool,
  suspect_from: Int? = none,
  layer: Int = 0,
  rework_of: List<Text> = [],  // The batches of the line that sent it back, if one did.
}

fn Gram.is_suspect(self, allowance: Int) -> Bool {
  @may_be_bad or @suspect_from is some(least) and least <= allowance
}

// A gram that's logged as skimmed from `place`. To be in the silo still, it must have sunk as far
// as `sunk_to`, the top gram that the deepest skim since then has left.
data SkimmedGram { gram: Gram, place: Int, sunk_to: Int }

// The least mingling at which it could leave in this place.
fn SkimmedGram.mingling_to(self, at: Int) -> Int {
  if at <= @sunk_to { @place - at } else { max(@place - @sunk_to, at - @sunk_to) }
}

// It has all the grams that came in since it was last empty, and `next` is the first still inside.
data ModelSilo { grams: List<Gram> = [], next: Int = 0, skimmed: List<SkimmedGram> = [] }

// It has a cell for each second of travel, and the first is at the far end.
data ModelBelt { destination: Text, cells: List<List<Gram>>, is_running: Bool = false }

// So many grams of each lot.
pub type Tally = Map<Text, Int>

data ModelMixer {
  residue: Int,
  grams: Tally = Map(),
  may_be_bad: Bool = false,
  suspect_from: Int? = none,
  given: List<Gram> = [],      // Since its previous batch.
  rework_of: List<Text> = [],  // Since its previous batch or cleaning, with repeats.
}

pub data ModelBatch {
  mixer: Text,
  made_at: Moment,
  ingredients: Tally = Map(),
  unbagged: Tally = Map(),
  may_be_bad: Bool,
  suspect_from: Int?,
  was_given_suspect: Bool,  // Whether its mixer was, since the previous batch.
  rework_of: List<Text>,
}

data ModelBagLine { count: Int, grams_each: Int, contents: Tally = Map() }

pub type Purpose = batch_from(Text) | bags_from(Int) | scrap | rework_to(Text)

// Powder that a line took from a mixer or a batch, in so many portions. The model leaves open how
// shares are rounded to whole grams, so the caller has to `settle` it.
pub data Scoop { batch: Text, purpose: Purpose, grams: Int, portions: Int = 1 }

pub type Model {
  pub readonly allowance: Int,
  second: Int = 0,
  layers_made: Int = 0,
  silos: Map<Text, ModelSilo> = Map(),
  belts: Map<Text, ModelBelt> = Map(),
  mixers: Map<Text, ModelMixer> = Map(),
  pub readonly batches: Map<Text, ModelBatch> = Map(),
  pub readonly bags: Map<Int, List<Text>> = Map(),  // The batches that each was filled from.
  bag_lines: Map<Int, ModelBagLine> = Map(),        // By their first bags.
  pub readonly emptied: Set<Int> = Set(),
  pub readonly delivered: Tally = Map(),
  pub readonly bagged: Tally = Map(),
  pub readonly scrapped: Tally = Map(),
  pub readonly waste: Tally = Map(),
}

pub fn Model.new(allowance: Int) -> Model { Model { allowance } }

pub fn Model.now(self) -> Moment { Moment.epoch() + @second * 1s }

pub fn Model.grams_in_silo(self, silo: Str) -> Int { @silos[silo].grams.size - @silos[silo].next }

pub fn Model.grams_in_mixer(self, mixer: Str) -> Int { @mixers[mixer].grams.values().sum() }

pub fn Model.has_batch(self, mixer: Str) -> Bool { @grams_in_mixer(mixer) > @mixers[mixer].residue }

pub fn Model.is_running(self, belt: Str) -> Bool { @belts[belt].is_running }

pub fn Model.travel_seconds(self, belt: Str) -> Int { @belts[belt].cells.size }

pub fn Model.grams_left(self, batch: Str) -> Int { @batches[batch].unbagged.values().sum() }

pub fn Model.is_full(self, bag: Int) -> Bool { @bags.has(bag) and not @emptied.has(bag) }

pub fn Model.in_equipment(self, lot: Str) -> Int {
  @silos.values().sum(silo => silo.grams[silo.next..].count(gram => gram.lot == lot))
    + @belts.values().sum(belt => belt.cells.sum(cell => cell.count(gram => gram.lot == lot)))
    + @mixers.values().sum(mixer => mixer.grams.get(lot) else 0)
}

pub fn Model.add_silo(edit self, name: Str) { @silos[name] = ModelSilo {} }

pub fn Model.add_mixer(edit self, name: Str, residue: Int) {
  @mixers[name] = ModelMixer { residue }
}

pub fn Model.add_belt(edit self, name: Str, seconds: Int, destination: Str) {
  @belts[name] = ModelBelt { destination, cells: List.filled(seconds, List<Gram>()) }
}

// The belts all move at once. Then what fell off them lands, in the order they were declared.
pub fn Model.tick(edit self) {
  @second += 1
  var fallen = List<(List<Gram>, Text)>()
  for _, edit belt in @belts {
    if not belt.is_running { continue }
    fallen.push((belt.cells.remove(0), belt.destination))
    belt.cells.push([])
  }

  for (grams, destination) in fallen {
    heaps = fallen.filter(((heap, place)) => place == destination and not heap.is_empty())
    if heaps.size < 2 {
      @land(grams, destination)
    } else {
      // The log can't say how they lie, so any of their grams could be in any of their places.
      together = heaps.flat_map(((heap, _)) => heap)
      may_be_bad = together.any(gram => gram.may_be_bad)
      suspect_from = together.filter_map(gram => gram.suspect_from).min()
      @land(grams.map(gram => Gram { ..gram, may_be_bad, suspect_from }), destination)
    }
  }
}

pub fn Model.fill(edit self, silo: Str, lot: Str, count: Int) {
  @delivered.get_or_insert(lot, 0) += count
  gram = if lot == "bad" {
    Gram { lot, may_be_bad: true, suspect_from: 0 }
  } else {
    Gram { lot, may_be_bad: false }
  }

  @land_as_layer(List.filled(count, gram), silo)
}

// If this cuts a blend, `left_by_program` gives what's left of that, as the program rounded it.
pub fn Model.draw(edit self, silo: Str, place: Str, count: Int, left_by_program: fn() -> Tally) {
  @silos[silo].arrange_for_cut(count, left_by_program)
  drawn = @silos[silo].take_out(count, @allowance)
  for piece in drawn.chunks_by(gram => gram.layer) { @land_as_layer(piece, place) }
}

// `left_by_program` is as for a draw.
pub fn Model.skim(edit self, silo: Str, count: Int, left_by_program: fn() -> Tally) {
  @land(@silos[silo].take_off_top(count, left_by_program), "waste")
}

pub fn Model.switch_belt(edit self, name: Str) { @belts[name].is_running = not @is_running(name) }

pub fn Model.clean(edit self, name: Str) {
  var removed = List<Gram>()
  if edit @silos.get(name) is some(silo) { removed = silo.take_out(silo.grams.size - silo.next, 0) }
  if edit @belts.get(name) is some(belt) {
    for edit cell in belt.cells { removed.append(replace(edit cell, [])) }
  }

  if edit @mixers.get(name) is some(mixer) {
    for lot, grams in mixer.grams { removed.grow_by(grams, Gram { lot, may_be_bad: false }) }
    mixer = ModelMixer { residue: mixer.residue, given: mixer.given }
  }

  @land(removed, "waste")
}

pub fn Model.make_batch(edit self, batch: Str, mixer: Str) -> Scoop {
  grams = @grams_in_mixer(mixer) - @mixers[mixer].residue
  given = replace(edit @mixers[mixer].given, [])
  rework_of = replace(edit @mixers[mixer].rework_of, [])
  @batches[batch] = ModelBatch {
    mixer,
    made_at: @now(),
    may_be_bad: @mixers[mixer].may_be_bad,
    suspect_from: @mixers[mixer].suspect_from,
    was_given_suspect: given.any(gram => gram.is_suspect(@allowance)),
    rework_of: @batches.keys().filter(earlier => rework_of.has(earlier)),
  }

  Scoop { batch, purpose: :batch_from(mixer), grams }
}

// The bags get their powder when the scoops are settled.
pub fn Model.fill_bags(edit self, first: Int, count: Int, scoops: [Scoop]) {
  for bag in first..first + count { @bags[bag] = scoops.map(scoop => scoop.batch) }
  @bag_lines[first] = ModelBagLine { count, grams_each: scoops.sum(scoop => scoop.grams) / count }
}

// `left_by_program` gives what's left in the bag line that starts at a bag.
pub fn Model.empty_bags(
  edit self,
  first: Int,
  last: Int,
  place: Str,
  left_by_program: fn(Int) -> Tally,
) {
  var gram_lots = List<Text>(), batches = List<Text>(), counts = Map<Int, Int>()
  for bag in first..=last {
    @emptied.add(bag)
    batches.extend(@bags[bag])
    for start, line in @bag_lines {
      if start <= bag < start + line.count { counts.increment(start) }
    }
  }

  for start, count in counts {
    left = left_by_program(start)
    edit line = @bag_lines[start]
    gram_lots.append(checked_share(line.contents, left, count * line.grams_each))
    line.contents = left
  }

  for lot in gram_lots { @bagged[lot] -= 1 }
  @send_back(gram_lots, batches, place)
}

// Takes the program's word for what's now unbagged in the batch, if each lot's share is right to
// within a gram for each portion.
pub fn Model.settle(edit self, scoop: Scoop, unbagged: Tally) {
  whole = if scoop.purpose is :batch_from(mixer) {
    copy @mixers[mixer].grams
  } else {
    copy @batches[scoop.batch].unbagged
  }

  total = whole.values().sum()
  var taken = 0, reworked = List<Text>()
  expect unbagged.all((lot, _) => whole.has(lot))
  for lot, grams in whole {
    left = unbagged.get(lot) else 0
    share = if scoop.purpose is :batch_from(_) { left } else { grams - left }
    expect (share * total - grams * scoop.grams).abs() < total * scoop.portions
    taken += share
    match scoop.purpose {
      :batch_from(mixer) => @mixers[mixer].grams[lot] -= share
      :bags_from(first) => {
        @bagged.get_or_insert(lot, 0) += share
        @bag_lines[first].contents.get_or_insert(lot, 0) += share
      }
      :scrap => @scrapped.get_or_insert(lot, 0) += share
      :rework_to(_) => reworked.grow_by(share, lot)
    }
  }

  expect taken == scoop.grams
  @batches[scoop.batch].unbagged = unbagged
  if scoop.purpose is :batch_from(_) { @batches[scoop.batch].ingredients = unbagged }
  if scoop.purpose is :rework_to(place) { @send_back(reworked, [scoop.batch], place) }
}

// Lands a gram of each of these lots, all as suspect as the worst of the batches.
fn Model.send_back(edit self, gram_lots: [Text], batches: [Text], place: Str) {
  may_be_bad = batches.any(batch => @batches[batch].may_be_bad)
  suspect_from = batches.filter_map(batch => @batches[batch].suspect_from).min()
  @land_as_layer(
    gram_lots.map(lot => Gram { lot, may_be_bad, suspect_from, rework_of: batches }),
    place,
  )
}

// Returns the lot of each gram that was taken, if each lot's share is right to within a gram.
fn checked_share(whole: Tally, left: Tally, wanted: Int) -> List<Text> {
  total = whole.values().sum()
  var taken = List<Text>()
  expect left.all((lot, _) => whole.has(lot))
  for lot, grams in whole {
    share = grams - (left.get(lot) else 0)
    expect (share * total - grams * wanted).abs() < total
    taken.grow_by(share, lot)
  }

  expect taken.size == wanted
  taken
}

fn Model.land(edit self, grams: [Gram], place: Str) {
  for gram in grams {
    if edit @silos.get(place) is some(silo) { silo.grams.push(gram) }
    if edit @belts.get(place) is some(belt) { belt.cells[belt.cells.size - 1].push(gram) }
    if edit @mixers.get(place) is some(mixer) {
      mixer.grams.increment(gram.lot)
      mixer.given.push(gram)
      mixer.rework_of.extend(gram.rework_of)
      if gram.may_be_bad { mixer.may_be_bad = true }
      mixer.suspect_from = [mixer.suspect_from, gram.suspect_from].filter_map(least => least).min()
    }

    if place == "waste" { @waste.increment(gram.lot) }
  }
}

fn Model.land_as_layer(edit self, grams: [Gram], place: Str) {
  @layers_made += 1
  layer = @layers_made
  suspect_from = grams.filter_map(gram => gram.suspect_from).min()
  @land(grams.map(gram => Gram { ..gram, suspect_from, layer }), place)
}

// The places and the lots of what's still inside, of the layer that has this gram.
fn ModelSilo.layer_at(self, place: Int) -> (List<Int>, Tally) {
  var places = List<Int>(), whole = Map<Text, Int>()
  for at in @next..@grams.size {
    if @grams[at].layer != @grams[place].layer { continue }
    places.push(at)
    whole.increment(@grams[at].lot)
  }

  (places, whole)
}

// If a draw of `count` would cut through a blend, this moves a fair share of its lots below the
// cut.
fn ModelSilo.arrange_for_cut(edit self, count: Int, left_by_program: fn() -> Tally) {
  cut = @next + count
  (places, whole) = @layer_at(cut - 1)
  if whole.size == 1 or not places.has(cut) { return }
  left = left_by_program()
  var arranged = checked_share(whole, left, cut - places[0])
  for lot, grams in left { arranged.grow_by(grams, lot) }
  for i, at in places { @grams[at].lot = arranged[i] }
}

fn ModelSilo.take_off_top(edit self, count: Int, left_by_program: fn() -> Tally) -> List<Gram> {
  cut = @grams.size - count
  (places, whole) = @layer_at(cut)
  if whole.size > 1 and places[0] < cut {
    left = left_by_program()
    var arranged = List<Text>()
    for lot, grams in left { arranged.grow_by(grams, lot) }
    arranged.append(checked_share(whole, left, places.count(at => at >= cut)))
    for i, at in places { @grams[at].lot = arranged[i] }
  }

  taken = @grams.split_off(cut)
  for edit earlier in @skimmed { earlier.sunk_to = min(earlier.sunk_to, cut - 1) }
  for i, gram in taken {
    @skimmed.push(SkimmedGram { gram, place: cut + i, sunk_to: cut - 1 })
  }

  if @next == @grams.size { self = ModelSilo {} }
  taken
}

fn ModelSilo.take_out(edit self, count: Int, allowance: Int) -> List<Gram> {
  var drawn = List<Gram>()
  for at in @next..@next + count {
    within_reach = @grams[max(0, at - allowance)..min(@grams.size, at + allowance + 1)]
    var routes = List<Int>()
    for other, gram in @grams {
      if gram.suspect_from is some(least) { routes.push(max(least, (at - other).abs())) }
    }

    for gone in @skimmed {
      if gone.gram.suspect_from is some(least) { routes.push(max(least, gone.mingling_to(at))) }
    }

    drawn.push(Gram {
      ..@grams[at],
      may_be_bad: within_reach.any(gram => gram.may_be_bad)
        or @skimmed.any(gone => gone.gram.may_be_bad and gone.mingling_to(at) <= allowance),
      suspect_from: routes.min(),
    })
  }

  @next += count
  if @next == @grams.size { self = ModelSilo {} }
  drawn
}

pub fn kg(grams: Int) -> Text { "{F64(grams) / 1000.0}" }

pub fn time_text(moment: Moment) -> Text { "{moment}".replace(".000", "") }
