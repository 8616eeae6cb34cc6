// A slow model of a plant, which follows every gram through every second. It makes up a log as it
// goes, and shares no code with the program.
import random

const lots: List<Text> = ["bad", "x", "y"]
const residue = 3

// `may_be_bad` is whether the gram in this place could really be one of the bad lot's.
data Gram { lot: Text, may_be_bad: Bool }

// It has all the grams that came in since it was last empty, and `next` is the first still inside.
data ModelSilo { grams: List<Gram> = [], next: Int = 0 }

// It has a cell for each second of travel, and the first is at the far end.
data ModelBelt { destination: Text, cells: List<List<Gram>>, is_running: Bool = false }

data ModelMixer { grams: Map<Text, Int> = Map(), may_be_bad: Bool = false }

// What a mixer held as a batch was taken from it.
pub data Charge { grams: Map<Text, Int>, batch_grams: Int, may_be_bad: Bool }

pub type Model {
  rng: random.Rng,
  allowance: Int,
  has_transfers: Bool,
  second: Int = 0,
  silos: Map<Text, ModelSilo> = Map(),
  belts: Map<Text, ModelBelt> = Map(),
  mixers: Map<Text, ModelMixer> = Map(),
  pub readonly waste: Map<Text, Int> = Map(),
  pub lines: List<Text> = [],
}

// With `has_transfers`, material also goes from silo to silo.
pub fn Model.new(seed: u32, allowance: Int, has_transfers: Bool) -> Model {
  var model = Model { rng: random.new(seed), allowance, has_transfers }
  for name in ["S1", "S2"] {
    model.silos[name] = ModelSilo {}
    model.lines.push("silo {name}")
  }

  for name in ["M1", "M2"] {
    model.mixers[name] = ModelMixer {}
    model.lines.push("mixer {name} keeps {residue}g")
  }

  end = if has_transfers { "S2" } else { "M2" }
  for (name, seconds, destination) in [("C1", 4, end), ("C2", 2, "C1"), ("C3", 5, end)] {
    model.belts[name] = ModelBelt { destination, cells: List.filled(seconds, List<Gram>()) }
    model.lines.push("belt {name} takes {seconds}s to {destination}")
  }

  model
}

// Lets a few seconds pass, and then does something that the plant could do.
pub fn Model.step(edit self) {
  for _ in 0..@rng.below(4) { @tick() }
  match @rng.below(20) {
    0..=3 => @fill()
    4..=14 => @draw()
    15..=17 => @switch_belt()
    18 => @clean(@pick(["M1", "M2"]))
    else => @clean(@pick(["S1", "S2", "C1", "C2", "C3"]))
  }
}

// Starts a batch, if the mixer has enough. The caller finishes it with `discharge`, since the model
// leaves open how shares are rounded to whole grams.
pub fn Model.begin_batch(edit self, name: Str, mixer: Str) -> Charge? {
  ModelMixer { grams, may_be_bad } = copy @mixers[mixer]
  batch_grams = grams.values().sum() - residue
  if batch_grams <= 0 { return none }
  @log("batch {name} from {mixer}")
  Charge { grams, batch_grams, may_be_bad }
}

pub fn Model.discharge(edit self, mixer: Str, lot: Str, grams: Int) {
  @mixers[mixer].grams[lot] -= grams
}

fn Model.pick(edit self, names: [Str]) -> Text { names[@rng.below(names.size)] }

pub fn Model.log(edit self, event: Str) { @lines.push("{Moment.epoch() + @second * 1s} {event}") }

// The belts all move at once. Then what fell off them lands, in the order they were declared.
fn Model.tick(edit self) {
  @second += 1
  var fallen = List<(List<Gram>, Text)>()
  for _, edit belt in @belts {
    if not belt.is_running { continue }
    fallen.push((belt.cells.remove(0), belt.destination))
    belt.cells.push([])
  }

  for (grams, destination) in fallen { @land(grams, destination) }
}

fn Model.land(edit self, grams: [Gram], place: Str) {
  for gram in grams {
    if edit @silos.get(place) is some(silo) { silo.grams.push(gram) }
    if edit @belts.get(place) is some(belt) { belt.cells[belt.cells.size - 1].push(gram) }
    if edit @mixers.get(place) is some(mixer) {
      mixer.grams.increment(gram.lot)
      if gram.may_be_bad { mixer.may_be_bad = true }
    }

    if place == "waste" { @waste.increment(gram.lot) }
  }
}

fn Model.fill(edit self) {
  silo = @pick(["S1", "S2"])
  lot = if @rng.below(6) == 0 { lots[0] } else { lots[1 + @rng.below(2)] }
  count = 1 + @rng.below(30)
  @log("fill {silo} with {count}g of {lot}")
  @land(List.filled(count, Gram { lot, may_be_bad: lot == "bad" }), silo)
}

fn Model.draw(edit self) {
  silo = @pick(["S1", "S2"])
  place = @pick(["C1", "C2", "C3", "M1", "M1", "waste", if @has_transfers { "S2" } else { "M2" }])
  count = min(1 + @rng.below(8), @silos[silo].grams.size - @silos[silo].next)
  if count == 0 { return }
  @log("draw {count}g from {silo} to {place}")
  drawn = @silos[silo].take_out(count, @allowance)
  @land(drawn, place)
}

fn ModelSilo.take_out(edit self, count: Int, allowance: Int) -> List<Gram> {
  var drawn = List<Gram>()
  for at in @next..@next + count {
    within_reach = @grams[max(0, at - allowance)..min(@grams.size, at + allowance + 1)]
    drawn.push(Gram { lot: @grams[at].lot, may_be_bad: within_reach.any(gram => gram.may_be_bad) })
  }

  @next += count
  if @next == @grams.size { self = ModelSilo {} }
  drawn
}

fn Model.switch_belt(edit self) {
  name = @pick(["C1", "C2", "C3"])
  @belts[name].is_running = not @belts[name].is_running
  @log("{if @belts[name].is_running { "start" } else { "stop" }} {name}")
}

fn Model.clean(edit self, name: Str) {
  @log("clean {name}")
  var removed = List<Gram>()
  if edit @silos.get(name) is some(silo) { removed = silo.take_out(silo.grams.size - silo.next, 0) }
  if edit @belts.get(name) is some(belt) {
    for edit cell in belt.cells { removed.append(replace(edit cell, [])) }
  }

  if edit @mixers.get(name) is some(mixer) {
    for lot, grams in mixer.grams { removed.grow_by(grams, Gram { lot, may_be_bad: false }) }
    mixer = ModelMixer {}
  }

  @land(removed, "waste")
}
