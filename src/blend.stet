// Powder that has been mixed, or that is only counted: so many grams of each lot.
import ./weight { Grams }

pub type Lot = Text

pub type Blend { pub readonly by_lot: Map<Lot, Grams> = Map(), pub readonly grams: Grams = 0 }
  claim @grams == @by_lot.values().sum()

pub fn Blend.new() -> Blend { Blend {} }

pub fn Blend.grams_of(self, lot: Str) -> Grams { @by_lot.get(lot) else 0 }

// Says whether this has each lot in the proportion that `whole` has, to within a gram.
pub spec fn Blend.is_share_of(self, whole: Blend) -> Bool {
  every lot: Lot {
    whole.grams == 0
      or (@grams_of(lot) * whole.grams - whole.grams_of(lot) * @grams).abs() < whole.grams
  }
}

pub fn Blend.add(edit self, lot: Str, grams: Grams) {
  claim @grams == old @grams + grams
  claim every other: Lot {
    @grams_of(other) == (old self).grams_of(other) + if other == lot { grams } else { 0 }
  }

  // A lot that has no grams isn't listed, or a mixer would name every lot that it ever held.
  if grams == 0 { return }
  @by_lot.get_or_insert(lot, 0) += grams
  @grams += grams
}

pub fn Blend.add_all(edit self, other: Blend) {
  claim @grams == old @grams + other.grams
  claim every lot: Lot {
    @grams_of(lot) == (old self).grams_of(lot) + other.grams_of(lot)
  }

  for lot, grams in other.by_lot {
    invariant @grams + _rest.entry_list().sum(entry => entry.value) == old @grams + other.grams

    @add(lot, grams)
  }
}

// Does what `add_all` does, but needn't copy the other if this is empty.
pub fn Blend.absorb(edit self, take other: Blend) {
  claim @grams == old @grams + old other.grams
  claim every lot: Lot {
    @grams_of(lot) == (old self).grams_of(lot) + (old other).grams_of(lot)
  }

  if @by_lot.is_empty() { self = other } else { @add_all(other) }
}

// Removes so many grams, with each lot in proportion to within a gram, and returns them.
pub fn Blend.scoop(edit self, wanted: Grams) -> Blend {
  require wanted <= @grams

  claim result.grams == wanted and @grams == old @grams - wanted
  claim result.is_share_of(old self)
  claim every lot: Lot {
    @grams_of(lot) + result.grams_of(lot) == (old self).grams_of(lot)
  }

  if wanted == 0 { return Blend() }

  // What's lost in rounding one lot's share is carried to the next, so the shares add up exactly.
  // The carry starts full, so that the oldest lot's last gram leaves and doesn't linger for ever.
  whole = i128(@grams)
  lots = @by_lot.keys()
  var scooped = Blend(), kept = Blend(), carry = whole - 1
  for at, lot in lots {
    invariant scooped.grams + kept.grams == @by_lot.values()[..at].sum()
    invariant 0 <= carry < whole
    invariant scooped.grams * whole + carry == (scooped.grams + kept.grams) * wanted + whole - 1
    invariant every done in lots[..at] {
      (scooped.grams_of(done) * whole - @grams_of(done) * wanted).abs() < whole
    }

    invariant every other: Lot { lots[..at].has(other) or scooped.grams_of(other) == 0 }

    grams = @by_lot[lot]
    due = i128(grams) * wanted + carry
    share = Int(due / whole)
    carry = due % whole
    scooped.add(lot, share)
    kept.add(lot, grams - share)
  }

  self = kept
  scooped
}
