// A silo is filled at the top and drawn from the bottom, so its layers leave in the order they
// came.
import ./blend { Lot }
import ./exposure { Exposure }
import ./layer { Layer, grams_in }
import ./weight { Grams }

// The grams that pass through a silo are numbered in the order they came in. A Span is those from
// `start` up to, but not including, `end`.
data Span { start: Grams, end: Grams } where start < end

// How far the nearest gram of one span would have to move to be in the other.
fn Span.distance_to(self, other: Span) -> Grams {
  claim every here in @start..@end {
    every there in other.start..other.end { result <= (here - there).abs() }
  }

  max(0, max(@start - (other.end - 1), other.start - (@end - 1)))
}

// An exposed layer. It's remembered after it's drawn, since some of it may have lagged behind.
data Source { span: Span, exposure: Exposure }

pub type Silo {
  pub readonly layers: List<Layer> = [],  // The bottom one is first.
  filled: Grams = 0,
  drawn: Grams = 0,
  sources: List<Source> = [],
}
  claim @filled - @drawn == @layers.sum(layer => layer.grams)

pub fn Silo.new() -> Silo { Silo {} }

pub fn Silo.grams(self) -> Grams { @filled - @drawn }

pub fn Silo.fill(edit self, layer: Layer) {
  claim @layers == old @layers + [layer]

  span = Span { start: @filled, end: @filled + layer.grams }
  if layer.exposure is not :unexposed { @sources.push(Source { span, exposure: layer.exposure }) }
  @layers.push(layer)
  @filled = span.end
}

// Returns the bottom `wanted` grams, in the order that they come out.
pub fn Silo.draw(edit self, wanted: Grams) -> List<Layer> {
  require wanted <= @grams()

  claim result.sum(layer => layer.grams) == wanted
  claim every lot: Lot {
    grams_in(@layers, lot) + grams_in(result, lot) == grams_in(old @layers, lot)
  }

  var pieces = List<Layer>()
  end = @drawn + wanted
  while @drawn < end {
    bottom = @layers.remove(0)
    grams = min(bottom.grams, end - @drawn)
    if grams < bottom.grams {
      @layers.insert(0, Layer { ..bottom, grams: bottom.grams - grams })
    }

    span = Span { start: @drawn, end: @drawn + grams }
    pieces.push(Layer { lot: bottom.lot, grams, exposure: exposure_at(span, @sources) })
    @drawn = span.end
  }

  // Nothing can lag behind in an empty silo.
  if @layers.is_empty() { @sources.clear() }
  pieces
}

// The exposure of what's drawn in place of `span`. An exposed layer is its own source, at no
// distance.
fn exposure_at(span: Span, sources: [Source]) -> Exposure {
  claim every allowance: Grams {
    result.is_suspect(allowance) == sources.any(source => {
      source.exposure.is_suspect(allowance) and span.distance_to(source.span) <= allowance
    })
  }

  var exposure = Exposure.unexposed
  for source in sources {
    exposure = exposure.combined(source.exposure.across(span.distance_to(source.span)))
  }

  exposure
}
