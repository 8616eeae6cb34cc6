// The terms that claims use to say what happens on the floor. None of this is built.
part of floor

spec fn Unit.grams_of(self, lot: Str) -> Int {
  match self {
    :silo(silo) => grams_in(silo.layers, lot)
    :belt(belt, _) => belt.grams_of(lot)
    :mixer(mixer) => mixer.contents.grams_of(lot)
  }
}

// How much of a lot is in the equipment or has gone to waste.
pub spec fn Floor.grams_of(self, lot: Str) -> Int {
  @units.sum(unit => unit.grams_of(lot)) + @waste.grams_of(lot)
}

// Says whether the unit at this position is a mixer that could hold some of the bad lot.
pub spec fn Floor.is_suspect_mixer(self, at: Int, allowance: Grams) -> Bool {
  0 <= at < @units.size and @units[at] is :mixer(mixer) and mixer.exposure.is_suspect(allowance)
}

pub spec fn Floor.keeps_residue_of(self, before: Floor, exempt: Size?) -> Bool {
  every at in 0..before.units.size {
    every allowance: Grams {
      if exempt != at and before.is_suspect_mixer(at, allowance) {
        @is_suspect_mixer(at, allowance)
      }
    }
  }
}

// More may have been loaded on a stopped belt, but what was on it is just where it was.
spec fn Unit.stood_still_since(self, before: Unit) -> Bool {
  :belt(earlier, _) = before else return true
  earlier.is_running
    or self is :belt(belt, _)
      and not belt.is_running
      and belt.parcels.size >= earlier.parcels.size
      and belt.parcels[..earlier.parcels.size] == earlier.parcels
}

pub spec fn Floor.stopped_belts_stood_still_since(self, before: Floor, exempt: Size?) -> Bool {
  @units.size >= before.units.size and every at in 0..before.units.size {
    exempt == at or @units[at].stood_still_since(before.units[at])
  }
}

spec fn Floor.differs_only_in(self, name: Str, before: Floor) -> Bool {
  every at, unit in before.units { @positions.get(name) == at or identical(@units[at], unit) }
}
