// A mixer blends all that it's given, and keeps back a residue of each batch.
import ./blend { Blend, Lot }
import ./entry { Name }
import ./exposure { Exposure }
import ./layer { Layer, Origin, grams_in, total_grams }
import ./weight { Grams }

// What's in a mixer, and what's known of it. A batch keeps the one that it was made from.
pub data Mix {
  lots: Blend = Blend(),
  // This outlasts the bad lot's last whole gram, since a trace stays until the mixer is cleaned.
  exposure: Exposure = :unexposed,
  // The exposure of just what the mixer has been given since its last batch or cleaning.
  exposure_without_residue: Exposure = :unexposed,
  // The origins of the rework that it's been given in that time. A batch may be in several.
  reworked: List<Origin> = [],
}

pub type Mixer { pub readonly residue: Grams, pub readonly mix: Mix = Mix {} }

// These layers have been added, and all that was in the mixer is still there.
pub spec fn Mixer.has_received(self, layers: [Layer], before: Mixer) -> Bool {
  earlier = before.mix
  @residue == before.residue
    and @mix.lots.grams == earlier.lots.grams + total_grams(layers)
    and (every lot: Lot {
      @mix.lots.grams_of(lot) == earlier.lots.grams_of(lot) + grams_in(layers, lot)
    })
    and has_gained(@mix.exposure, layers, earlier.exposure)
    and has_gained(@mix.exposure_without_residue, layers, earlier.exposure_without_residue)
    and every batch: Name {
      any_has(@mix.reworked, batch)
        == (any_has(earlier.reworked, batch) or any layer in layers { layer.is_rework_of(batch) })
    }
}

spec fn any_has(origins: [Origin], batch: Str) -> Bool {
  any origin in origins { origin.has(batch) }
}

spec fn has_gained(exposure: Exposure, layers: [Layer], before: Exposure) -> Bool {
  every allowance: Grams {
    exposure.is_suspect(allowance)
      == (before.is_suspect(allowance)
        or any layer in layers { layer.exposure.is_suspect(allowance) })
  }
}

pub fn Mixer.new(residue: Grams) -> Mixer { Mixer { residue } }

pub fn Mixer.charge(edit self, layer: Layer) {
  claim @mix.exposure == (old @mix.exposure).combined(layer.exposure)
  claim @has_received([layer], old self)

  layer.add_to(edit @mix.lots)
  @mix.exposure = @mix.exposure.combined(layer.exposure)
  @mix.exposure_without_residue = @mix.exposure_without_residue.combined(layer.exposure)

  // A weigh feeder gives many pieces of one layer in a row, and their origin is only kept once.
  if layer.powder is :rework(_, origin) and @mix.reworked.last() != origin {
    @mix.reworked.push(origin)
  }
}

pub fn Mixer.has_batch(self) -> Bool { @mix.lots.grams > @residue }

// Returns all but the residue, which keeps only the exposure.
pub fn Mixer.discharge(edit self) -> Mix {
  require @has_batch()

  claim @mix.lots.grams == @residue and @mix.exposure == old @mix.exposure
  claim result.lots.is_share_of(old @mix.lots)
  claim every lot: Lot {
    @mix.lots.grams_of(lot) + result.lots.grams_of(lot) == (old @mix.lots).grams_of(lot)
  }

  var batch = replace(edit @mix, Mix { exposure: @mix.exposure })
  scooped = batch.lots.scoop(batch.lots.grams - @residue)
  @mix.lots = replace(edit batch.lots, scooped)
  batch
}

// Returns all that was in the mixer.
pub fn Mixer.clean(edit self) -> Blend {
  claim @mix.lots.grams == 0 and @mix.exposure == :unexposed
  claim identical(result, old @mix.lots)

  replace(edit @mix, Mix {}).lots
}
