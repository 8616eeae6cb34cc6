// The exposed layers that a silo remembers, and the exposure that they give to what's drawn.
import ./exposure { Exposure }
import ./weight { Grams }

// The grams that pass through a silo are numbered in the order they came in. A Span is those from
// `start` up to, but not including, `end`.
pub data Span { start: Grams, end: Grams } where start < end

// How far the nearest gram of one span would have to move to be in the other.
fn Span.distance_to(self, other: Span) -> Grams {
  claim every here in @start..@end {
    every there in other.start..other.end { result <= (here - there).abs() }
  }

  max(0, max(@start - (other.end - 1), other.start - (@end - 1)))
}

// An exposed layer. It's remembered after it's drawn, since some of it may have lagged behind.
pub data Source { span: Span, exposure: Exposure }

// Says whether this is suspect, and comes within the allowance of the grams from `start` to `end`.
pub spec fn Source.reaches(self, start: Int, end: Int, allowance: Grams) -> Bool {
  @exposure.is_suspect(allowance)
    and @span.start < end + allowance
    and @span.end > start - allowance
}

fn Source.exposure_at(self, span: Span) -> Exposure {
  claim every allowance: Grams {
    result.is_suspect(allowance) == @reaches(span.start, span.end, allowance)
  }

  @exposure.across(span.distance_to(@span))
}

// Says whether this reaches all that the other does.
spec fn Source.covers(self, other: Source) -> Bool {
  @span.start <= other.span.start
    and other.span.end <= @span.end
    and @exposure.covers(other.exposure)
}

fn Source.joined(self, other: Source) -> Source {
  claim result.covers(self) and result.covers(other)

  Source {
    span: Span { start: min(@span.start, other.span.start), end: max(@span.end, other.span.end) },
    exposure: @exposure.combined(other.exposure),
  }
}

// A silo that's fed from another can have a million sources, so they're kept in a balanced tree.
pub type Sources { root: Group? = none }

// Either one source, which is its own outline, or an older and a newer half. The outline lets a
// search pass over the whole group.
type Group { outline: Source, count: Size = 1, halves: List<Group> = [] }
  claim @halves.size == 0 or @halves.size == 2
  claim every source in members(@outline, @halves) { @outline.covers(source) }

spec fn members(outline: Source, halves: [Group]) -> [Source] {
  if halves.size != 2 { return [outline] }
  members(halves[0].outline, halves[0].halves) + members(halves[1].outline, halves[1].halves)
}

spec fn Group.all(self) -> [Source] { members(@outline, @halves) }

// In the order they were added.
pub spec fn Sources.all(self) -> [Source] {
  if @root is some(root) { root.all() } else { [] }
}

pub fn Sources.new() -> Sources {
  claim result.all().is_empty()

  Sources {}
}

pub fn Sources.add(edit self, source: Source) {
  claim @all() == (old self).all() + [source]

  if edit @root is some(root) { root.add(source) } else { @root = Group { outline: source } }
}

// The exposure of what's drawn in place of `span`. An exposed layer is its own source, at no
// distance.
pub fn Sources.exposure_at(self, span: Span) -> Exposure {
  claim every allowance: Grams {
    result.is_suspect(allowance)
      == any source in @all() { source.reaches(span.start, span.end, allowance) }
  }

  if @root is some(root) { root.exposure_at(span, :unexposed) } else { :unexposed }
}

fn Group.add(edit self, source: Source) {
  claim @all() == (old self).all() + [source]

  // The newer half grows until it's as large as the older one. Then the two become an older half.
  outline = @outline.joined(source)
  count = @count + 1
  if @halves.size == 2 and @halves[1].count < @halves[0].count {
    @halves[1].add(source)
    @outline = outline
    @count = count
  } else {
    older = replace(edit self, Group { outline })
    self = Group { outline, count, halves: [older, Group { outline: source }] }
  }
}

// Combines the exposure from this group with what's been found so far.
fn Group.exposure_at(self, span: Span, so_far: Exposure) -> Exposure {
  claim every allowance: Grams {
    result.is_suspect(allowance)
      == (so_far.is_suspect(allowance)
        or any source in @all() { source.reaches(span.start, span.end, allowance) })
  }

  at_worst = so_far.combined(@outline.exposure_at(span))
  if at_worst == so_far or @halves.is_empty() { return at_worst }

  // Searching the likelier half first usually leaves nothing to find in the other.
  from_newer = @halves[1].outline.exposure_at(span)
  first = if from_newer.combined(@halves[0].outline.exposure_at(span)) == from_newer {
    1
  } else {
    0
  }

  @halves[1 - first].exposure_at(span, @halves[first].exposure_at(span, so_far))
}
