// The plant's floor: its silos, belts and mixers, how they're connected, and its waste bin.
part floor_rules, floor_lemmas

import ./belt { Belt, Parcel }
import ./blend { Blend, Lot }
import ./entry { Equipment, Name, Refusal, refusal }
import ./exposure { Exposure }
import ./layer { Layer, grams_in, total_grams }
import ./mixer { Mix, Mixer }
import ./silo { Silo }
import ./weight { Grams }

// Where material can be sent. A unit is known by its position in the floor's list.
pub type Place = unit(Size) | waste

pub type Unit = silo(Silo) | belt(Belt, Place) | mixer(Mixer)

// What drops into one place at one instant: from how many belts, and the exposure of all of it.
data Landing { belts: Size = 0, exposure: Exposure = :unexposed }

// The log can't say which of two belts dropped first, so all that they drop is equally suspect.
// One belt's layers keep their order, and so share nothing.
fn Landing.shared_exposure(self) -> Exposure {
  if @belts >= 2 { @exposure } else { :unexposed }
}

pub type Floor {
  pub readonly units: List<Unit> = [],
  pub readonly waste: Blend = Blend(),
  pub readonly positions: Map<Name, Size> = Map(),
}
  claim every name, at in @positions { name != "waste" and at < @units.size }
  // A belt's destination has to be declared before it, so belts can't form a ring.
  claim every at, unit in @units {
    if unit is :belt(_, :unit(destination)) { destination < at }
  }

pub fn Floor.new() -> Floor { Floor {} }

// All that's in the silos and mixers, and on the belts.
pub fn Floor.contents(self) -> Blend {
  claim every lot: Lot {
    result.grams_of(lot) + @waste.grams_of(lot) == @grams_of(lot)
  }

  var total = Blend()
  for unit in @units {
    match unit {
      :silo(silo) => for layer in silo.layers { layer.add_to(edit total) }
      :belt(belt, _) => for parcel in belt.parcels { parcel.layer.add_to(edit total) }
      :mixer(mixer) => total.add_all(mixer.mix.lots)
    }
  }

  total
}

pub fn Floor.declare(edit self, name: Str, equipment: Equipment) {
  claim succeeds == (old self).can_declare(name, equipment)
  claim if succeeds { @has_declared(name, equipment, old self) } else { identical(self, old self) }
  claim every lot: Lot { @grams_of(lot) == (old self).grams_of(lot) }

  if name == "waste" or @positions.has(name) { fail refusal("the name {name} is taken") }
  unit: Unit = match equipment {
    :silo => :silo(Silo())
    :belt(travel_time, destination) => :belt(Belt(travel_time), @place(destination))
    :mixer(residue) => :mixer(Mixer(residue))
  }

  @positions[name] = @units.size
  @units.push(unit)
}

pub fn Floor.fill(edit self, name: Str, layer: Layer) {
  claim succeeds == (old self).can_fill(name)
  claim if succeeds { @has_been_sent(name, layer, old self) } else { identical(self, old self) }
  claim every lot: Lot {
    @grams_of(lot) == (old self).grams_of(lot) + if succeeds { grams_in([layer], lot) } else { 0 }
  }

  at = @position(name)
  if @units[at] is not :silo(_) { fail refusal("{name} isn't a silo") }
  @send([layer], :unit(at))
}

pub fn Floor.draw(edit self, name: Str, destination: Str, grams: Grams) {
  claim succeeds == (old self).can_draw(name, destination, grams)
  claim if succeeds {
    @has_drawn(name, destination, grams, old self)
  } else {
    identical(self, old self)
  }

  claim every lot: Lot {
    if (old self).suspects_all_of(lot) { @suspects_all_of(lot) }
  }

  claim every lot: Lot { @grams_of(lot) == (old self).grams_of(lot) }

  at = @position(name)
  place = @place(destination)
  edit silo = @units[at].silo_holding(grams, name)
  drawn = silo.draw(grams)
  prove @has_given(drawn, name, old self)
  @send(drawn, place)
}

// Sends the top of a silo to waste.
pub fn Floor.skim(edit self, name: Str, grams: Grams) {
  claim succeeds == (old self).can_skim(name, grams)
  claim if succeeds { @has_skimmed(name, grams, old self) } else { identical(self, old self) }
  claim every lot: Lot {
    if (old self).suspects_all_of(lot) { @suspects_all_of(lot) }
  }

  claim every lot: Lot { @grams_of(lot) == (old self).grams_of(lot) }

  at = @position(name)
  edit silo = @units[at].silo_holding(grams, name)
  @send(silo.skim(grams), :waste)
}

// A second start or stop means that a line is missing, and so the belt's running time is unknown.
pub fn Floor.set_running(edit self, name: Str, is_running: Bool) {
  claim succeeds == (old self).can_switch(name, is_running)
  claim if succeeds { @has_switched(name, is_running, old self) } else { identical(self, old self) }
  claim every lot: Lot { @grams_of(lot) == (old self).grams_of(lot) }

  at = @position(name)
  :belt(belt, _) = edit @units[at] else fail refusal("{name} isn't a belt")
  if belt.is_running == is_running {
    fail refusal("{name} is already {if is_running { "running" } else { "stopped" }}")
  }

  belt.set_running(is_running)
}

pub fn Floor.discharge(edit self, name: Str) -> Mix {
  claim succeeds == (old self).can_discharge(name)
  claim if succeeds { @has_discharged(name, result, old self) } else { identical(self, old self) }

  claim every lot: Lot {
    @grams_of(lot) + (if succeeds { result.lots.grams_of(lot) } else { 0 })
      == (old self).grams_of(lot)
  }

  at = @position(name)
  :mixer(mixer) = edit @units[at] else fail refusal("{name} isn't a mixer")
  if not mixer.has_batch() {
    held = weight.kilograms(mixer.mix.lots.grams)
    fail refusal("{name} holds {held} kg, which is no more than the residue that it keeps")
  }

  mixer.discharge()
}

// Sends all that's in a silo or a mixer, or on a belt, to waste.
pub fn Floor.clean(edit self, name: Str) {
  claim succeeds == (old self).can_clean(name)
  claim if succeeds { @has_cleaned(name, old self) } else { identical(self, old self) }
  claim every lot: Lot { @grams_of(lot) == (old self).grams_of(lot) }

  at = @position(name)
  match edit @units[at] {
    :silo(silo) => @send(silo.draw(silo.grams()), :waste)
    :belt(belt, _) => @send(belt.sweep(), :waste)
    :mixer(mixer) => @waste.add_all(mixer.clean())
  }
}

// Lets time pass. It stops at each arrival, so that layers land in the right order, and one that
// drops onto another belt starts along it at the right time.
pub fn Floor.run_for(edit self, duration: Duration) {
  require duration >= 0s

  claim @has_run_for(duration, old self)
  claim every lot: Lot {
    if (old self).suspects_all_of(lot) { @suspects_all_of(lot) }
  }

  claim @keeps_residue_of(old self, exempt: none)
  claim @stopped_belts_stood_still_since(old self, exempt: none)
  claim every lot: Lot { @grams_of(lot) == (old self).grams_of(lot) }

  var time_left = duration
  while time_left > 0s {
    // The steps so far are as good as one run of their whole length.
    invariant 0s <= time_left <= duration and @has_run_for(duration - time_left, old self)

    spec before = self
    step = min(time_left, @time_to_next_arrival() else time_left)
    @advance_all(step)
    proof runs_add_up(old self, before, self, duration - time_left, step)
    time_left -= step
  }
}

fn Floor.advance_all(edit self, step: Duration) {
  proved require step > 0s and every unit in @units { unit.can_run_for(step) }

  claim @has_run_for(step, old self)
  claim before Floor.send(_, layers, place) { (old self).would_drop(layers, place, step) }
  claim every lot: Lot {
    if (old self).suspects_all_of(lot) { @suspects_all_of(lot) }
  }

  claim every lot: Lot { @grams_of(lot) == (old self).grams_of(lot) }

  landings = @landings(step)

  // A belt comes after its destination, so what it drops isn't moved again in the same step.
  for at in 0..@units.size {
    // The belts before this one have had their turn, and the rest haven't been touched.
    invariant every done in 0..at { @has_run_at(done, step, old self) }
    invariant every later in at..@units.size { identical(@units[later], (old @units)[later]) }

    spec before = self
    @advance(at, step, landings)
    prove every done in 0..at { @has_run_at(done, step, old self) } by {
      stays_run(old self, before, self, done, step)
    }
  }
}

fn Floor.time_to_next_arrival(self) -> Duration? {
  claim if result is some(wait) { wait > 0s }
  claim every unit in @units {
    every step: Duration {
      if step <= (result else step) { unit.can_run_for(step) }
    }
  }

  @units
    .filter_map(unit => if unit is :belt(belt, _) { belt.time_to_next_arrival() } else { none })
    .min()
}

// What the belts are about to drop, at the end of this step.
fn Floor.landings(self, step: Duration) -> Map<Place, Landing> {
  claim are_landings_of(result, @units, step)

  var landings = Map<Place, Landing>()
  for at, unit in @units {
    invariant are_landings_of(landings, @units[..at], step)

    :belt(belt, destination) = unit else continue
    exposure = belt.exposure_due(step) else continue
    edit landing = landings.get_or_insert(destination, Landing {})
    landing.belts += 1
    landing.exposure = landing.exposure.combined(exposure)
  }

  landings
}

fn Floor.advance(edit self, at: Size, elapsed: Duration, landings: Map<Place, Landing>) {
  proved require at < @units.size and elapsed > 0s and @units[at].can_run_for(elapsed)

  claim @has_layout_of(old self) and @has_run_at(at, elapsed, old self)
  claim every lot: Lot {
    if (old self).suspects_all_of(lot) { @suspects_all_of(lot) }
  }

  claim every earlier in 0..at { @units[earlier].keeps_all_of((old @units)[earlier]) }
  claim every later in at + 1..@units.size { identical(@units[later], (old @units)[later]) }
  claim every lot: Lot { @waste.grams_of(lot) >= (old @waste).grams_of(lot) }
  claim every lot: Lot { @grams_of(lot) == (old self).grams_of(lot) }

  :belt(belt, destination) = edit @units[at] else return
  spec loaded = belt
  var arrived = belt.advance(elapsed)
  spec dropped = arrived
  for edit layer in arrived {
    invariant arrived.size == dropped.size and every i, each in arrived { each.covers(dropped[i]) }

    layer.exposure = layer.exposure.combined(landings[destination].shared_exposure())
  }

  @send(arrived, destination)

  prove if @units[at] is :belt(_, :waste) {
    every i in 0..arrived.size { @has_carried(at, loaded.parcels[i], elapsed) }
  }
}

pub fn Floor.send(edit self, layers: [Layer], place: Place) {
  claim @has_received(layers, place, old self)
  claim every lot: Lot {
    if (old self).suspects_all_of(lot) and are_suspect_if_of(layers, lot) { @suspects_all_of(lot) }
  }

  claim @keeps_residue_of(old self, exempt: none)
  claim @stopped_belts_stood_still_since(old self, exempt: none)
  claim every lot: Lot {
    @grams_of(lot) == (old self).grams_of(lot) + grams_in(layers, lot)
  }

  for done, layer in layers {
    invariant @has_received(layers[..done], place, old self)

    match place {
      :unit(at) => @units[at].receive(layer)
      :waste => layer.add_to(edit @waste)
    }
  }
}

fn Unit.receive(edit self, layer: Layer) {
  claim @has_received([layer], old self)
  claim every lot: Lot {
    @grams_of(lot) == (old self).grams_of(lot) + grams_in([layer], lot)
  }

  match edit self {
    :silo(silo) => silo.fill(layer)
    :belt(belt, _) => belt.load(layer)
    :mixer(mixer) => mixer.charge(layer)
  }
}

// Refuses a unit that isn't a silo, or holds less than this. The name is for the message.
fn Unit.silo_holding(self, grams: Grams, name: Str) -> edit Silo fails Refusal {
  :silo(silo) = edit self else fail refusal("{name} isn't a silo")
  if grams > silo.grams() {
    fail refusal("{name} holds only {weight.kilograms(silo.grams())} kg")
  }

  silo
}

fn Floor.position(self, name: Str) -> Size {
  @positions.get(name) else fail refusal("{name} hasn't been declared")
}

pub fn Floor.place(self, name: Str) -> Place {
  if name == "waste" { :waste } else { :unit(@position(name)) }
}
