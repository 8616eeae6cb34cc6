// Until it reaches a mixer, material stays in layers. Each is of one lot, or is an even blend that
// was sent back into the plant.
import ./blend { Blend, Lot }
import ./entry { Name }
import ./exposure { Exposure }
import ./weight { Grams }

// The batches that one `rework` or `empty` line's powder was last in. A recall can have thousands,
// so every layer, mixer and batch that gets some of it shares one set.
pub type Origin = Frozen<Set<Name>>

// A layer is copied each time that it moves, so the copies share a blend.
pub type Powder = delivery(Lot) | rework(lots: Frozen<Blend>, batches: Origin)

pub data Layer { powder: Powder, grams: Grams, exposure: Exposure }
  where grams > 0, if powder is :rework(lots, _) { lots.grams == grams } else { true }

pub fn Layer.of_lot(lot: Str, grams: Grams, exposure: Exposure) -> Layer {
  require grams > 0

  Layer { powder: :delivery(lot), grams, exposure }
}

pub fn Layer.of_rework(take lots: Blend, take batches: Origin, exposure: Exposure) -> Layer {
  require lots.grams > 0

  grams = lots.grams
  Layer { powder: :rework(Frozen.of(lots), batches), grams, exposure }
}

pub fn Layer.add_to(self, edit total: Blend) {
  claim total.grams == old total.grams + @grams
  claim every lot: Lot {
    total.grams_of(lot) == (old total).grams_of(lot) + @grams_of(lot)
  }

  match @powder {
    :delivery(lot) => total.add(lot, @grams)
    :rework(lots, _) => total.add_all(lots.value)
  }
}

// Removes part of the layer, and returns it.
pub fn Layer.cut(edit self, grams: Grams) -> Layer {
  require 0 < grams < @grams

  claim result.grams == grams and (old self).is_cut_into(result, self)

  :rework(lots, batches) = @powder else {
    @grams -= grams
    return Layer { ..self, grams }
  }

  var rest = copy lots.value
  piece = Layer.of_rework(rest.scoop(grams), batches, @exposure)
  self = Layer.of_rework(rest, batches, @exposure)
  piece
}

pub spec fn Layer.grams_of(self, lot: Str) -> Int {
  claim result >= 0

  match @powder {
    :delivery(own) => if own == lot { @grams } else { 0 }
    :rework(lots, _) => lots.grams_of(lot)
  }
}

pub spec fn Layer.is_rework_of(self, batch: Str) -> Bool {
  @powder is :rework(_, batches) and batches.has(batch)
}

pub spec fn grams_in(layers: [Layer], lot: Str) -> Int { layers.sum(layer => layer.grams_of(lot)) }

pub spec fn total_grams(layers: [Layer]) -> Int { layers.sum(layer => layer.grams) }

pub spec fn Layer.is_suspect_if_of(self, lot: Str) -> Bool {
  @grams_of(lot) == 0 or @exposure.is_suspect(0)
}

pub spec fn Layer.is_within(self, total: Blend) -> Bool {
  every lot: Lot { @grams_of(lot) <= total.grams_of(lot) }
}

pub spec fn Layer.is_same_material_as(self, other: Layer) -> Bool {
  identical(@powder, other.powder) and @grams == other.grams
}

// This is the same material, and it's no less suspect.
pub spec fn Layer.covers(self, other: Layer) -> Bool {
  @is_same_material_as(other) and @exposure.covers(other.exposure)
}

// The piece has this layer's lots in proportion, to within a gram, and all else is in the rest.
pub spec fn Layer.is_cut_into(self, piece: Layer, rest: Layer) -> Bool {
  piece.grams + rest.grams == @grams
    and rest.exposure == @exposure
    and (every lot: Lot { piece.grams_of(lot) + rest.grams_of(lot) == @grams_of(lot) })
    and match @powder {
      :delivery(_) => identical(piece.powder, @powder) and identical(rest.powder, @powder)
      :rework(lots, batches) => piece.powder is :rework(share, piece_batches)
        and rest.powder is :rework(_, rest_batches)
        and share.is_share_of(lots.value)
        and identical(piece_batches, batches)
        and identical(rest_batches, batches)
    }
}
