// Until it reaches a mixer, material stays in layers of one lot each.
import ./blend { Lot }
import ./exposure { Exposure }
import ./weight { Grams }

pub data Layer { lot: Lot, grams: Grams, exposure: Exposure } where grams > 0

pub spec fn grams_in(layers: [Layer], lot: Str) -> Int {
  layers.sum(layer => if layer.lot == lot { layer.grams } else { 0 })
}

pub spec fn total_grams(layers: [Layer]) -> Int { layers.sum(layer => layer.grams) }

pub spec fn Layer.is_suspect_if_of(self, lot: Str) -> Bool {
  @lot != lot or @exposure.is_suspect(0)
}

// This is the same material, and it's no less suspect.
pub spec fn Layer.covers(self, other: Layer) -> Bool {
  @lot == other.lot and @grams == other.grams and @exposure.covers(other.exposure)
}
