// The exposed layers that a silo remembers, and the exposure that they give to what's drawn.
import ./exposure { Exposure }
import ./weight { Grams }

// The grams that pass through a silo are numbered in the order they came in, and the numbers of
// skimmed ones are used again. A Span is those from `start` up to, but not including, `end`.
pub data Span { start: Grams, end: Grams } where start < end

// An exposed layer. It's remembered after it's drawn, since some of it may have lagged behind, and
// after it's skimmed, since some may have sunk below the cut. A skim lowers its end to the cut,
// even past its start.
pub data Source { start: Grams, end: Grams, exposure: Exposure }

// Says whether this is suspect, and comes within the allowance of the grams from `start` to `end`.
// If all of it was skimmed, it also has to come within the allowance of the stock that was left.
pub spec fn Source.reaches(self, start: Int, end: Int, allowance: Grams) -> Bool {
  @exposure.is_suspect(allowance)
    and @start < end + allowance
    and @end > start - allowance
    and @start < @end + allowance
}

// How far the nearest gram of this layer would have to move to be in the span.
fn Source.distance_to(self, span: Span) -> Grams {
  claim every here in @start..@end {
    every there in span.start..span.end { result <= (here - there).abs() }
  }

  max(0, max(@start, span.start) - (min(@end, span.end) - 1))
}

fn Source.exposure_at(self, span: Span) -> Exposure {
  claim every allowance: Grams {
    result.is_suspect(allowance) == @reaches(span.start, span.end, allowance)
  }

  @exposure.across(@distance_to(span))
}

fn Source.skimmed_to(self, cut: Grams) -> Source { Source { ..self, end: min(@end, cut) } }

// Says whether this reaches all that the other does.
spec fn Source.covers(self, other: Source) -> Bool {
  @start <= other.start and other.end <= @end and @exposure.covers(other.exposure)
}

fn Source.joined(self, other: Source) -> Source {
  claim result.covers(self) and result.covers(other)

  Source {
    start: min(@start, other.start),
    end: max(@end, other.end),
    exposure: @exposure.combined(other.exposure),
  }
}

// These are the same sources, but that none of them ends above the cut.
pub spec fn cut_down(sources: [Source], cut: Grams) -> [Source] {
  sources.map(source => Source { ..source, end: min(source.end, cut) })
}

// A silo that's fed from another can have a million sources, so they're kept in a balanced tree.
pub type Sources { root: Group? = none }

// Either one source, which is its own outline, or an older and a newer half. The outline lets a
// search pass over the whole group. A skim lowers only the outline, so that it needn't visit each
// source, and so no source is taken to end above an outline that it's in.
type Group { outline: Source, count: Size = 1, halves: List<Group> = [] }
  claim @halves.size == 0 or @halves.size == 2
  claim every source in members(@outline, @halves) { @outline.covers(source) }

spec fn members(outline: Source, halves: [Group]) -> [Source] {
  if halves.size != 2 { return [outline] }
  cut_down(members(halves[0].outline, halves[0].halves), outline.end)
    + cut_down(members(halves[1].outline, halves[1].halves), outline.end)
}

spec fn Group.all(self) -> [Source] { members(@outline, @halves) }

// In the order they were added.
pub spec fn Sources.all(self) -> [Source] {
  if @root is some(root) { root.all() } else { [] }
}

pub fn Sources.new() -> Sources {
  claim result.all().is_empty()

  Sources {}
}

pub fn Sources.add(edit self, source: Source) {
  claim @all() == (old self).all() + [source]

  if edit @root is some(root) { root.add(source) } else { @root = Group { outline: source } }
}

pub fn Sources.skim_to(edit self, cut: Grams) {
  claim @all() == cut_down((old self).all(), cut)

  if edit @root is some(root) { root.skim_to(cut) }
}

// The exposure of what's drawn in place of `span`. An exposed layer is its own source, at no
// distance.
pub fn Sources.exposure_at(self, span: Span) -> Exposure {
  claim every allowance: Grams {
    result.is_suspect(allowance)
      == any source in @all() { source.reaches(span.start, span.end, allowance) }
  }

  if @root is some(root) {
    root.exposure_at(span, root.outline.end, :unexposed)
  } else {
    :unexposed
  }
}

fn Group.add(edit self, source: Source) {
  claim @all() == (old self).all() + [source]

  // The newer half grows until it's as large as the older one. Then the two become an older half.
  outline = @outline.joined(source)
  count = @count + 1
  if @halves.size == 2 and @halves[1].count < @halves[0].count {
    // The outline is about to rise, so the halves have to be told of any skim.
    @halves[0].skim_to(@outline.end)
    @halves[1].skim_to(@outline.end)
    @halves[1].add(source)
    @outline = outline
    @count = count
  } else {
    older = replace(edit self, Group { outline })
    self = Group { outline, count, halves: [older, Group { outline: source }] }
  }
}

fn Group.skim_to(edit self, cut: Grams) {
  claim @all() == cut_down((old self).all(), cut)

  @outline = @outline.skimmed_to(cut)
}

// Combines the exposure from this group, as if it were skimmed to the cut, with what's been found
// so far.
fn Group.exposure_at(self, span: Span, cut: Grams, so_far: Exposure) -> Exposure {
  claim every allowance: Grams {
    result.is_suspect(allowance)
      == (so_far.is_suspect(allowance)
        or any source in cut_down(@all(), cut) { source.reaches(span.start, span.end, allowance) })
  }

  outline = @outline.skimmed_to(cut)
  at_worst = so_far.combined(outline.exposure_at(span))
  if at_worst == so_far or @halves.is_empty() { return at_worst }

  // Searching the likelier half first usually leaves nothing to find in the other.
  from_older = @halves[0].outline.skimmed_to(outline.end).exposure_at(span)
  from_newer = @halves[1].outline.skimmed_to(outline.end).exposure_at(span)
  first = if from_newer.combined(from_older) == from_newer { 1 } else { 0 }
  found = @halves[first].exposure_at(span, outline.end, so_far)
  @halves[1 - first].exposure_at(span, outline.end, found)
}
