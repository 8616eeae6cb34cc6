// A silo is filled at the top and drawn from the bottom, so its layers leave in the order they
// came, unless they're skimmed off the top.
import ./blend { Lot }
import ./layer { Layer, grams_in, total_grams }
import ./sources { Source, Sources, Span, cut_down }
import ./weight { Grams }

pub type Silo {
  pub readonly layers: Deque<Layer> = Deque(),  // The bottom one is first.
  filled: Grams = 0,
  drawn: Grams = 0,
  sources: Sources = Sources(),
}
  claim @filled - @drawn == total_grams(@layers.items())
  claim are_remembered(@layers.items(), @drawn, @sources.all())
  claim if @layers.is_empty() { @sources.all().is_empty() }

pub fn Silo.new() -> Silo { Silo {} }

pub fn Silo.grams(self) -> Grams { @filled - @drawn }

pub fn Silo.fill(edit self, layer: Layer) {
  claim @has_received([layer], old self)

  source = Source { start: @filled, end: @filled + layer.grams, exposure: layer.exposure }
  if layer.exposure is not :unexposed { @sources.add(source) }
  proof one_more_is_remembered(@layers.items(), layer, @drawn, (old @sources).all(), @sources.all())
  @layers.push_back(layer)
  @filled = source.end
}

// Returns the bottom `wanted` grams, in the order that they come out.
pub fn Silo.draw(edit self, wanted: Grams) -> List<Layer> {
  require wanted <= @grams()

  claim total_grams(result) == wanted
  claim @has_given(result, old self)

  // However it's drawn, a suspect layer comes out suspect.
  claim every at, piece in result {
    every allowance: Grams {
      if (old @layers).items()[at].exposure.is_suspect(allowance) {
        piece.exposure.is_suspect(allowance)
      }
    }
  }

  claim every lot: Lot {
    grams_in(@layers.items(), lot) + grams_in(result, lot) == grams_in((old @layers).items(), lot)
  }

  var pieces = List<Layer>()
  end = @drawn + wanted
  while @drawn < end {
    invariant @drawn == old @drawn + total_grams(pieces)
    invariant is_cut_from((old @layers).items(), pieces, @layers.items())
    invariant @drawn == end
      or pieces.is_empty()
      or pieces[pieces.size - 1].grams == (old @layers).items()[pieces.size - 1].grams

    // Each piece gets the exposure of the place that it had in the silo.
    invariant every at, piece in pieces {
      has_exposure_at(piece, old @drawn + total_grams(pieces[..at]), @sources.all())
    }

    grams = min(@layers[0].grams, end - @drawn)
    span = Span { start: @drawn, end: @drawn + grams }
    piece = if grams < @layers[0].grams { @layers[0].cut(grams) } else { @layers.remove(0) }
    pieces.push(Layer { ..piece, exposure: @sources.exposure_at(span) })
    @drawn = span.end
  }

  proof a_cut_loses_nothing((old @layers).items(), pieces, @layers.items())

  // Nothing can lag behind in an empty silo.
  if @layers.is_empty() { @sources = Sources() }
  pieces
}

// Returns the top `wanted` grams, in the order that they came in.
pub fn Silo.skim(edit self, wanted: Grams) -> List<Layer> {
  require wanted <= @grams()

  claim total_grams(result) == wanted
  claim @has_lost_top(result, old self)
  claim every lot: Lot {
    grams_in(@layers.items(), lot) + grams_in(result, lot) == grams_in((old @layers).items(), lot)
  }

  // A skim clears nothing that it leaves, and makes none of it more suspect.
  claim every gram in @drawn..@filled {
    every allowance: Grams {
      @suspects(gram, allowance) == (old self).suspects(gram, allowance)
    }
  }

  // With no mingling, nothing that came before makes a later fill suspect.
  claim every gram: Grams {
    if gram >= @filled { not @suspects(gram, 0) }
  }

  var skimmed = Deque<Layer>(), still_wanted = wanted
  while still_wanted > 0 {
    invariant 0 <= still_wanted <= total_grams(@layers.items())
      and total_grams(skimmed.items()) + still_wanted == wanted
    invariant total_grams(@layers.items()) + total_grams(skimmed.items())
      == total_grams((old @layers).items())
    invariant every lot: Lot {
      grams_in(@layers.items(), lot) + grams_in(skimmed.items(), lot)
        == grams_in((old @layers).items(), lot)
    }

    invariant is_skimmed_from((old @layers).items(), skimmed.items(), @layers.items())

    // Only the last piece can have been cut from a layer.
    invariant still_wanted == 0
      or identical((old @layers).items(), @layers.items() + skimmed.items())

    top = @layers.size - 1
    grams = min(@layers[top].grams, still_wanted)
    skimmed.push_front(
      if grams < @layers[top].grams { @layers[top].cut(grams) } else { @layers.remove(top) }
    )
    still_wanted -= grams
  }

  pieces = skimmed.into_list()
  @filled -= wanted
  proof the_rest_is_remembered(
    (old @layers).items(),
    pieces,
    @layers.items(),
    @drawn,
    @filled,
    @sources.all(),
  )
  if @layers.is_empty() { @sources = Sources() } else { @sources.skim_to(@filled) }
  pieces
}

// These layers have been put on top, in order. Each of their grams is remembered if it's suspect,
// and nothing has been forgotten.
pub spec fn Silo.has_received(self, layers: [Layer], before: Silo) -> Bool {
  identical(@layers.items(), before.layers.items() + layers)
    and @drawn == before.drawn
    and before.sources.all().is_prefix_of(@sources.all())
}

pub spec fn Silo.keeps_all_of(self, before: Silo) -> Bool {
  before.layers.items().is_prefix_of(@layers.items())
    and @has_received(@layers.items()[before.layers.size..], before)
}

// These pieces have been drawn from the bottom. Nothing has been forgotten, unless that emptied the
// silo.
pub spec fn Silo.has_given(self, pieces: [Layer], before: Silo) -> Bool {
  is_cut_from(before.layers.items(), pieces, @layers.items())
    and @filled == before.filled
    and (@layers.is_empty() or @sources.all() == before.sources.all())
    and every at, piece in pieces {
      has_exposure_at(piece, before.drawn + total_grams(pieces[..at]), before.sources.all())
    }
}

// These pieces have been skimmed off the top. Unless that emptied the silo, every source is still
// remembered, as far up as the cut.
pub spec fn Silo.has_lost_top(self, pieces: [Layer], before: Silo) -> Bool {
  is_skimmed_from(before.layers.items(), pieces, @layers.items())
    and @drawn == before.drawn
    and (@layers.is_empty() or @sources.all() == cut_down(before.sources.all(), @filled))
}

// Says whether the gram with this number would come out suspect, if it were drawn now.
spec fn Silo.suspects(self, gram: Int, allowance: Grams) -> Bool {
  any source in @sources.all() { source.reaches(gram, gram + 1, allowance) }
}

// The piece whose first gram has the number `start` is suspect just if a suspect layer, even one
// that's already been drawn, comes within the allowance of it.
spec fn has_exposure_at(piece: Layer, start: Int, sources: [Source]) -> Bool {
  every allowance: Grams {
    piece.exposure.is_suspect(allowance)
      == any source in sources { source.reaches(start, start + piece.grams, allowance) }
  }
}

// Says whether cutting `whole` in two gives `bottom` and `top`. The cut may go through a layer.
spec fn is_cut_from(whole: [Layer], bottom: [Layer], top: [Layer]) -> Bool {
  if bottom.size > whole.size { return false }
  if bottom.is_empty() { return identical(top, whole) }

  last = bottom.size - 1
  (every at in 0..last { bottom[at].is_same_material_as(whole[at]) })
    and if bottom[last].grams == whole[last].grams {
      bottom[last].is_same_material_as(whole[last]) and identical(top, whole[bottom.size..])
    } else {
      top.size > 0
        and whole[last].is_cut_into(bottom[last], top[0])
        and identical(top[1..], whole[bottom.size..])
    }
}

// Says whether taking `top` off `whole` leaves `rest`. The cut may go through a layer.
spec fn is_skimmed_from(whole: [Layer], top: [Layer], rest: [Layer]) -> Bool {
  last = rest.size - 1
  identical(whole, rest + top)
    or 0 <= last < whole.size
      and top.size > 0
      and identical(rest[..last], whole[..last])
      and whole[last].is_cut_into(top[0], rest[last])
      and identical(top[1..], whole[rest.size..])
}

// Each exposed layer has a source that covers it, where the bottom gram has the number `start`.
spec fn are_remembered(layers: [Layer], start: Int, sources: [Source]) -> Bool {
  bottom = layers.first() else return true
  is_remembered(bottom, start, sources)
    and are_remembered(layers[1..], start + bottom.grams, sources)
}

spec fn is_remembered(layer: Layer, start: Int, sources: [Source]) -> Bool {
  layer.exposure is :unexposed or any source in sources {
    source.exposure == layer.exposure
      and source.start <= start
      and source.end == start + layer.grams
  }
}

proof fn one_more_is_remembered(
  layers: [Layer],
  top: Layer,
  start: Int,
  before: [Source],
  sources: [Source],
) {
  require are_remembered(layers, start, before), before.is_prefix_of(sources)
  require is_remembered(top, start + total_grams(layers), sources)

  claim are_remembered(layers + [top], start, sources)

  if layers.first() is some(bottom) {
    one_more_is_remembered(layers[1..], top, start + bottom.grams, before, sources)
  }
}

proof fn the_rest_is_remembered(
  whole: [Layer],
  top: [Layer],
  rest: [Layer],
  start: Int,
  cut: Grams,
  sources: [Source],
) {
  require are_remembered(whole, start, sources), is_skimmed_from(whole, top, rest)
  require cut == start + total_grams(rest)

  claim are_remembered(rest, start, cut_down(sources, cut))

  if rest.size > 1 {
    the_rest_is_remembered(whole[1..], top, rest[1..], start + rest[0].grams, cut, sources)
  }
}

proof fn a_cut_loses_nothing(whole: [Layer], bottom: [Layer], top: [Layer]) {
  require is_cut_from(whole, bottom, top)

  claim total_grams(bottom) + total_grams(top) == total_grams(whole)
  claim every lot: Lot {
    grams_in(bottom, lot) + grams_in(top, lot) == grams_in(whole, lot)
  }

  if bottom.size > 1 { a_cut_loses_nothing(whole[1..], bottom[1..], top) }
}
