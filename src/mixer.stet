// A mixer blends all that it's given, and keeps back a residue of each batch.
import ./blend { Blend, Lot }
import ./entry { Name }
import ./exposure { Exposure }
import ./layer { Layer, Origin, grams_in, total_grams }
import ./weight { Grams }

pub type Mixer {
  pub readonly residue: Grams,
  pub readonly contents: Blend = Blend(),
  // This outlasts the bad lot's last whole gram, since a trace stays until the mixer is cleaned.
  pub readonly exposure: Exposure = :unexposed,
  // The exposure of just what it's been given since its last batch or cleaning.
  pub readonly fresh_exposure: Exposure = :unexposed,
  // The origins of the rework that it's been given in that time. A batch may be in several.
  pub readonly reworked: List<Origin> = [],
}

// What a mixer makes a batch of, with what it knew just then.
pub data Output {
  ingredients: Blend,
  exposure: Exposure,
  fresh_exposure: Exposure,
  reworked: List<Origin>,
}

// These layers have been added, and all that was in the mixer is still there.
pub spec fn Mixer.has_received(self, layers: [Layer], before: Mixer) -> Bool {
  @residue == before.residue
    and @contents.grams == before.contents.grams + total_grams(layers)
    and (every lot: Lot {
      @contents.grams_of(lot) == before.contents.grams_of(lot) + grams_in(layers, lot)
    })
    and has_gained(@exposure, layers, before.exposure)
    and has_gained(@fresh_exposure, layers, before.fresh_exposure)
    and every batch: Name {
      any_has(@reworked, batch)
        == (any_has(before.reworked, batch) or any layer in layers { layer.is_rework_of(batch) })
    }
}

spec fn any_has(origins: [Origin], batch: Str) -> Bool {
  any origin in origins { origin.has(batch) }
}

spec fn has_gained(exposure: Exposure, layers: [Layer], before: Exposure) -> Bool {
  every allowance: Grams {
    exposure.is_suspect(allowance)
      == (before.is_suspect(allowance)
        or any layer in layers { layer.exposure.is_suspect(allowance) })
  }
}

pub fn Mixer.new(residue: Grams) -> Mixer { Mixer { residue } }

pub fn Mixer.charge(edit self, layer: Layer) {
  claim @exposure == (old @exposure).combined(layer.exposure)
  claim @has_received([layer], old self)

  layer.add_to(edit @contents)
  @exposure = @exposure.combined(layer.exposure)
  @fresh_exposure = @fresh_exposure.combined(layer.exposure)

  // A weigh feeder gives many pieces of one layer in a row, and their origin is only kept once.
  if layer.powder is :rework(_, origin) and @reworked.last() != origin { @reworked.push(origin) }
}

pub fn Mixer.has_batch(self) -> Bool { @contents.grams > @residue }

// Returns all but the residue. The batch has the mixer's exposure.
pub fn Mixer.discharge(edit self) -> Output {
  require @has_batch()

  claim @contents.grams == @residue and @exposure == old @exposure
  claim result.ingredients.is_share_of(old @contents)
  claim every lot: Lot {
    @contents.grams_of(lot) + result.ingredients.grams_of(lot) == (old @contents).grams_of(lot)
  }

  Output {
    ingredients: @contents.scoop(@contents.grams - @residue),
    exposure: @exposure,
    fresh_exposure: replace(edit @fresh_exposure, :unexposed),
    reworked: replace(edit @reworked, []),
  }
}

// Returns all that was in the mixer.
pub fn Mixer.clean(edit self) -> Blend {
  claim @contents.grams == 0 and @exposure == :unexposed
  claim identical(result, old @contents)

  @exposure = :unexposed
  @fresh_exposure = :unexposed
  @reworked = []
  replace(edit @contents, Blend())
}
