// The terms that claims use to say what happens on the floor. None of this is built.
part of floor

spec fn Unit.grams_of(self, lot: Str) -> Int {
  match self {
    :silo(silo) => grams_in(silo.layers.items(), lot)
    :belt(belt, _) => belt.grams_of(lot)
    :mixer(mixer) => mixer.mix.lots.grams_of(lot)
  }
}

// How much of a lot is in the equipment or has gone to waste.
pub spec fn Floor.grams_of(self, lot: Str) -> Int {
  @units.sum(unit => unit.grams_of(lot)) + @waste.grams_of(lot)
}

// Says whether the unit at this position is a mixer that could hold some of the bad lot.
pub spec fn Floor.is_suspect_mixer(self, at: Int, allowance: Grams) -> Bool {
  0 <= at < @units.size and @units[at] is :mixer(mixer) and mixer.mix.exposure.is_suspect(allowance)
}

pub spec fn Floor.keeps_residue_of(self, before: Floor, exempt: Size?) -> Bool {
  every at in 0..before.units.size {
    every allowance: Grams {
      if exempt != at and before.is_suspect_mixer(at, allowance) {
        @is_suspect_mixer(at, allowance)
      }
    }
  }
}

// No gram has left a mixer, but for a batch, which leaves the residue behind.
spec fn Unit.keeps_grams_of(self, before: Unit, made_batch: Bool) -> Bool {
  :mixer(earlier) = before else return true
  :mixer(mixer) = self else return false
  mixer.mix.lots.grams >= min(earlier.mix.lots.grams, earlier.residue)
    and mixer.residue == earlier.residue
    and (made_batch or every lot: Lot {
      mixer.mix.lots.grams_of(lot) >= earlier.mix.lots.grams_of(lot)
    })
}

pub spec fn Floor.mixers_keep_grams_of(
  self,
  before: Floor,
  exempt: Size?,
  discharged: Size?,
) -> Bool {
  @units.size >= before.units.size and every at in 0..before.units.size {
    exempt == at or @units[at].keeps_grams_of(before.units[at], discharged == at)
  }
}

// More may have been loaded on a stopped belt, but what was on it is just where it was.
spec fn Unit.stood_still_since(self, before: Unit) -> Bool {
  :belt(earlier, _) = before else return true
  earlier.is_running
    or self is :belt(belt, _)
      and not belt.is_running
      and belt.parcels.size >= earlier.parcels.size
      and identical(belt.parcels[..earlier.parcels.size], earlier.parcels)
}

pub spec fn Floor.stopped_belts_stood_still_since(self, before: Floor, exempt: Size?) -> Bool {
  @units.size >= before.units.size and every at in 0..before.units.size {
    exempt == at or @units[at].stood_still_since(before.units[at])
  }
}

spec fn Floor.has_layout_of(self, before: Floor) -> Bool {
  @units.size == before.units.size and identical(@positions, before.positions)
}

spec fn Floor.differs_only_in(self, name: Str, before: Floor) -> Bool {
  @has_layout_of(before)
    and every at, unit in before.units { @positions.get(name) == at or identical(@units[at], unit) }
}

pub spec fn Floor.unit(self, name: Str) -> Unit? {
  if @positions.get(name) is some(at) and at < @units.size { @units[at] } else { none }
}

spec fn Floor.place_named(self, name: Str) -> Place? {
  if name == "waste" { :waste } else if @positions.get(name) is some(at) { :unit(at) } else { none }
}

spec fn Unit.has_received(self, layers: [Layer], before: Unit) -> Bool {
  match before {
    :silo(earlier) => self is :silo(silo) and silo.has_received(layers, earlier)
    :belt(earlier, end) =>
      self is :belt(belt, to) and to == end and belt.has_received(layers, earlier)
    :mixer(earlier) => self is :mixer(mixer) and mixer.has_received(layers, earlier)
  }
}

// These layers have landed in this place, and nothing else has changed.
spec fn Floor.has_received(self, layers: [Layer], place: Place, before: Floor) -> Bool {
  @has_layout_of(before)
    and (every at, unit in before.units {
      if place is :unit(to) and to == at {
        @units[at].has_received(layers, unit)
      } else {
        identical(@units[at], unit)
      }
    })
    and every lot: Lot {
      @waste.grams_of(lot)
        == before.waste.grams_of(lot) + if place is :waste { grams_in(layers, lot) } else { 0 }
    }
}

// When each of the log's lines can be true.

pub spec fn Floor.can_declare(self, name: Str, equipment: Equipment) -> Bool {
  @place_named(name) is none
    and if equipment is :belt(_, destination) {
      @place_named(destination) is not none
    } else {
      true
    }
}

pub spec fn Floor.can_fill(self, name: Str) -> Bool { @unit(name) is some(:silo(_)) }

pub spec fn Floor.can_draw(self, name: Str, destination: Str, grams: Grams) -> Bool {
  @unit(name) is some(:silo(silo))
    and grams <= total_grams(silo.layers.items())
    and @place_named(destination) is not none
}

pub spec fn Floor.can_skim(self, name: Str, grams: Grams) -> Bool {
  @unit(name) is some(:silo(silo)) and grams <= total_grams(silo.layers.items())
}

pub spec fn Floor.can_send_to(self, name: Str) -> Bool { @place_named(name) is not none }

pub spec fn Floor.can_switch(self, name: Str, is_running: Bool) -> Bool {
  @unit(name) is some(:belt(belt, _)) and belt.is_running != is_running
}

pub spec fn Floor.can_discharge(self, name: Str) -> Bool {
  @unit(name) is some(:mixer(mixer)) and mixer.mix.lots.grams > mixer.residue
}

pub spec fn Floor.can_clean(self, name: Str) -> Bool { @unit(name) is not none }

// What each of the log's lines does. In each case, nothing else has changed.

pub spec fn Floor.has_declared(self, name: Str, equipment: Equipment, before: Floor) -> Bool {
  @units.size == before.units.size + 1
    and (every at, unit in before.units { identical(@units[at], unit) })
    and identical(@waste, before.waste)
    and @positions.get(name) == before.units.size
    and (every other: Name {
      other == name or @positions.get(other) == before.positions.get(other)
    })
    and @units[before.units.size].is_empty()
    and match @units[before.units.size] {
      :silo(_) => equipment is :silo
      :belt(belt, place) => equipment is :belt(travel_time, destination)
        and belt.travel_time == travel_time
        and before.place_named(destination) == place
        and not belt.is_running
      :mixer(mixer) => equipment is :mixer(residue) and mixer.residue == residue
    }
}

spec fn Unit.is_empty(self) -> Bool {
  match self {
    :silo(silo) => silo.layers.is_empty()
    :belt(belt, _) => belt.parcels.is_empty()
    :mixer(mixer) => mixer.mix.lots.grams == 0
      and mixer.mix.exposure is :unexposed
      and mixer.mix.exposure_without_residue is :unexposed
      and mixer.mix.reworked.is_empty()
  }
}

pub spec fn Floor.has_been_sent(self, name: Str, layer: Layer, before: Floor) -> Bool {
  before.place_named(name) is some(place) and @has_received([layer], place, before)
}

pub spec fn Floor.has_drawn(
  self,
  name: Str,
  destination: Str,
  grams: Grams,
  before: Floor,
) -> Bool {
  before.place_named(destination) is some(place) and any pieces: List<Layer> {
    any between: Floor {
      total_grams(pieces) == grams
        and between.has_given(pieces, name, before)
        and @has_received(pieces, place, between)
    }
  }
}

spec fn Floor.has_given(self, pieces: [Layer], name: Str, before: Floor) -> Bool {
  @differs_only_in(name, before)
    and identical(@waste, before.waste)
    and before.unit(name) is some(:silo(earlier))
    and @unit(name) is some(:silo(silo))
    and silo.has_given(pieces, earlier)
}

pub spec fn Floor.has_skimmed(self, name: Str, grams: Grams, before: Floor) -> Bool {
  @differs_only_in(name, before)
    and before.unit(name) is some(:silo(earlier))
    and @unit(name) is some(:silo(silo))
    and any pieces: List<Layer> {
      total_grams(pieces) == grams and silo.has_lost_top(pieces, earlier) and every lot: Lot {
        @waste.grams_of(lot) == before.waste.grams_of(lot) + grams_in(pieces, lot)
      }
    }
}

pub spec fn Floor.has_switched(self, name: Str, is_running: Bool, before: Floor) -> Bool {
  @differs_only_in(name, before)
    and identical(@waste, before.waste)
    and before.unit(name) is some(:belt(earlier, end))
    and @unit(name) is some(:belt(belt, to))
    and belt.is_running == is_running
    and identical(belt.parcels, earlier.parcels)
    and belt.travel_time == earlier.travel_time
    and to == end
}

// The batch has the mixer's exposures and rework, and all of its contents but for the residue.
pub spec fn Floor.has_discharged(self, name: Str, batch: Mix, before: Floor) -> Bool {
  @differs_only_in(name, before)
    and identical(@waste, before.waste)
    and before.unit(name) is some(:mixer(earlier))
    and @unit(name) is some(:mixer(mixer))
    and batch.exposure == earlier.mix.exposure
    and mixer.mix.exposure == earlier.mix.exposure
    and batch.exposure_without_residue == earlier.mix.exposure_without_residue
    and mixer.mix.exposure_without_residue is :unexposed
    and identical(batch.reworked, earlier.mix.reworked)
    and mixer.mix.reworked.is_empty()
    and mixer.residue == earlier.residue
    and mixer.mix.lots.grams == earlier.residue
    and batch.lots.is_share_of(earlier.mix.lots)
    and every lot: Lot {
      mixer.mix.lots.grams_of(lot) + batch.lots.grams_of(lot) == earlier.mix.lots.grams_of(lot)
    }
}

pub spec fn Floor.has_cleaned(self, name: Str, before: Floor) -> Bool {
  @differs_only_in(name, before)
    and before.unit(name) is some(earlier)
    and @unit(name) is some(unit)
    and unit.is_empty()
    and unit.has_settings_of(earlier)
    and every lot: Lot {
      @waste.grams_of(lot) == before.waste.grams_of(lot) + earlier.grams_of(lot)
    }
}

spec fn Unit.has_settings_of(self, before: Unit) -> Bool {
  match before {
    :silo(_) => self is :silo(_)
    :belt(earlier, end) => self is :belt(belt, to)
      and to == end
      and belt.travel_time == earlier.travel_time
      and belt.is_running == earlier.is_running
    :mixer(earlier) => self is :mixer(mixer) and mixer.residue == earlier.residue
  }
}

// What time does.

// Running belts have carried their loads on for this long, and nothing has left any other place.
pub spec fn Floor.has_run_for(self, elapsed: Duration, before: Floor) -> Bool {
  @has_layout_of(before)
    and (every at in 0..before.units.size { @has_run_at(at, elapsed, before) })
    and every lot: Lot { @waste.grams_of(lot) >= before.waste.grams_of(lot) }
}

spec fn Floor.has_run_at(self, at: Int, elapsed: Duration, before: Floor) -> Bool {
  if not (0 <= at < @units.size and at < before.units.size) { return false }
  if before.units[at] is :belt(belt, _) and belt.is_running {
    @units[at].has_settings_of(before.units[at])
      and every parcel in belt.parcels { @has_carried(at, parcel, elapsed) }
  } else {
    @units[at].keeps_all_of(before.units[at])
  }
}

// Says whether a parcel that was on the belt at this position is just where it should be after this
// long. If it dropped off the end, it's followed along any later belts. It can only become more
// suspect where it lands.
spec fn Floor.has_carried(self, at: Int, parcel: Parcel, elapsed: Duration) -> Bool {
  decreases at

  if not 0 <= at < @units.size { return false }
  :belt(belt, destination) = @units[at] else return false
  if not belt.is_running { return belt.holds(parcel) }
  if elapsed < parcel.time_left {
    return belt.holds(Parcel { ..parcel, time_left: parcel.time_left - elapsed })
  }

  :unit(next) = destination else return parcel.layer.is_within(@waste)
  next < at and match @units[next] {
    :silo(silo) => any layer in silo.layers.items() { layer.covers(parcel.layer) }
    :belt(next_belt, _) => any layer: Layer {
      layer.covers(parcel.layer)
        and @has_carried(
          next,
          Parcel { layer, time_left: next_belt.travel_time },
          elapsed - parcel.time_left,
        )
    }
    :mixer(mixer) => mixer.mix.exposure.covers(parcel.layer.exposure)
      and mixer.mix.exposure_without_residue.covers(parcel.layer.exposure)
      and parcel.layer.is_within(mixer.mix.lots)
  }
}

// These are the first layers on a belt that ends in this place. Each is suspect just if it already
// was, or if two or more belts drop there in this step and any of them drops something suspect.
spec fn Floor.would_drop(self, layers: [Layer], place: Place, step: Duration) -> Bool {
  any unit in @units {
    unit is :belt(belt, destination)
      and destination == place
      and layers.size <= belt.parcels.size
      and every at, layer in layers {
        carried = belt.parcels[at].layer
        layer.is_same_material_as(carried) and every allowance: Grams {
          layer.exposure.is_suspect(allowance)
            == (carried.exposure.is_suspect(allowance)
              or belts_dropping(@units, place, step) >= 2
                and drop_suspect(@units, place, step, allowance))
        }
      }
  }
}

spec fn belts_dropping(units: [Unit], place: Place, step: Duration) -> Int {
  units.count(unit => unit is :belt(belt, end) and end == place and belt.drops_within(step))
}

spec fn drop_suspect(units: [Unit], place: Place, step: Duration, allowance: Grams) -> Bool {
  any unit in units {
    unit is :belt(belt, end) and end == place and belt.drops_suspect_within(step, allowance)
  }
}

spec fn are_landings_of(landings: Map<Place, Landing>, units: [Unit], step: Duration) -> Bool {
  every place: Place {
    landing = landings.get(place) else Landing {}
    landing.belts == belts_dropping(units, place, step) and every allowance: Grams {
      landing.exposure.is_suspect(allowance) == drop_suspect(units, place, step, allowance)
    }
  }
}

// More may have landed here, but nothing has moved, left or been forgotten.
spec fn Unit.keeps_all_of(self, before: Unit) -> Bool {
  @has_settings_of(before) and match before {
    :silo(earlier) => self is :silo(silo) and silo.keeps_all_of(earlier)
    :belt(earlier, _) => self is :belt(belt, _) and earlier.parcels.is_prefix_of(belt.parcels)
    :mixer(earlier) => self is :mixer(mixer)
      and mixer.mix.exposure.covers(earlier.mix.exposure)
      and mixer.mix.exposure_without_residue.covers(earlier.mix.exposure_without_residue)
      and mixer.mix.lots.grams >= earlier.mix.lots.grams
      and every lot: Lot {
        mixer.mix.lots.grams_of(lot) >= earlier.mix.lots.grams_of(lot)
      }
  }
}

// Nothing on this unit would drop off its end in less than this time.
spec fn Unit.can_run_for(self, elapsed: Duration) -> Bool {
  :belt(belt, _) = self else return true
  not belt.is_running or every parcel in belt.parcels { elapsed <= parcel.time_left }
}

// Says whether the last thing that was put in this place is suspect. Waste can't reach a bag.
pub spec fn Floor.was_given_suspect(self, name: Str, allowance: Grams) -> Bool {
  unit = @unit(name) else return name == "waste"
  match unit {
    :silo(silo) => silo.layers.items().last() is some(top) and top.exposure.is_suspect(allowance)
    :belt(belt, _) =>
      belt.parcels.last() is some(parcel) and parcel.layer.exposure.is_suspect(allowance)
    :mixer(mixer) => mixer.mix.exposure.is_suspect(allowance)
      and mixer.mix.exposure_without_residue.is_suspect(allowance)
  }
}

// Wherever there's a gram of this lot, it's suspect, even with no mingling.
pub spec fn Floor.suspects_all_of(self, lot: Str) -> Bool {
  every unit in @units { unit.suspects_all_of(lot) }
}

spec fn Unit.suspects_all_of(self, lot: Str) -> Bool {
  match self {
    :silo(silo) => are_suspect_if_of(silo.layers.items(), lot)
    :belt(belt, _) => every parcel in belt.parcels { parcel.layer.is_suspect_if_of(lot) }
    :mixer(mixer) => mixer.mix.lots.grams_of(lot) == 0 or mixer.mix.exposure.is_suspect(0)
  }
}

spec fn are_suspect_if_of(layers: [Layer], lot: Str) -> Bool {
  every layer in layers { layer.is_suspect_if_of(lot) }
}
