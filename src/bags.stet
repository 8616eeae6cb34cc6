// The register of filled bags. It keeps them in ranges, as the log does.
import ./bag_line { BagLine }
import ./bag_range { BagNumber, BagRange, count_in_both, count_of, includes }
import ./blend { Blend, Lot }
import ./entry { Name, refusal }
import ./exposure { Exposure }
import ./finding { Verdict }
import ./layer { Layer }
import ./range_map { RangeMap }
import ./weight { Grams }

// The lines are boxed, since adding one moves its neighbors.
pub type Bags { filled: RangeMap<Box<BagLine>> = RangeMap.new() }

// The full bags that get each verdict, and the emptied ones. Each list is in rising order, with
// neighbors joined into one range.
pub data BagLists {
  affected: List<BagRange> = [],
  possibly_affected: List<BagRange> = [],
  clear: List<BagRange> = [],
  emptied: List<BagRange> = [],
}

pub fn BagLists.for_verdict(self, verdict: Verdict) -> edit List<BagRange> {
  match verdict {
    :affected => @affected
    :possibly_affected => @possibly_affected
    :clear => @clear
  }
}

spec fn BagLists.are_of(self, lines: [Box<BagLine>], allowance: Grams) -> Bool {
  every bag: BagNumber {
    includes(@affected, bag) == has_verdict(lines, bag, :affected, allowance)
      and includes(@possibly_affected, bag)
        == has_verdict(lines, bag, :possibly_affected, allowance)
      and includes(@clear, bag) == has_verdict(lines, bag, :clear, allowance)
      and includes(@emptied, bag) == any line in lines { includes(line.emptied(), bag) }
  }
}

pub spec fn Bags.lines(self) -> [Box<BagLine>] { @filled.all() }

pub spec fn Bags.grams(self) -> Int { @lines().sum(line => line.contents.grams) }

pub spec fn Bags.grams_of(self, lot: Str) -> Int {
  @lines().sum(line => line.contents.grams_of(lot))
}

spec fn has_verdict(lines: [Box<BagLine>], bag: Int, verdict: Verdict, allowance: Grams) -> Bool {
  any line in lines {
    line.is_full(bag) and line.finding.verdict(allowance) == verdict
  }
}

pub spec fn Bags.has_any_of(self, numbers: BagRange) -> Bool { @filled.has_any_of(numbers) }

// This line is now in the register, and no other has changed.
pub spec fn Bags.has_added(self, added: BagLine, before: Bags) -> Bool {
  @lines().size == before.lines().size + 1 and any at in 0..@lines().size {
    identical(@lines()[at].value, added)
      and identical(@lines()[..at], before.lines()[..at])
      and identical(@lines()[at + 1..], before.lines()[at..])
  }
}

pub spec fn Bags.are_affected(self, numbers: BagRange) -> Bool {
  every bag in numbers.first..=numbers.last {
    every allowance: Grams { has_verdict(@lines(), bag, :affected, allowance) }
  }
}

pub spec fn Bags.are_clear(self, numbers: BagRange, allowance: Grams) -> Bool {
  every bag in numbers.first..=numbers.last { has_verdict(@lines(), bag, :clear, allowance) }
}

pub spec fn Bags.are_full(self, numbers: BagRange) -> Bool {
  every bag in numbers.first..=numbers.last {
    any line in @lines() { line.is_full(bag) }
  }
}

// What these bags weighed when they were filled.
pub spec fn Bags.weight_of(self, numbers: BagRange) -> Int { weight_in(@lines(), numbers) }

spec fn weight_in(lines: [Box<BagLine>], numbers: BagRange) -> Int {
  lines.sum(line => line.grams_each * count_in_both(line.numbers, numbers))
}

// Just these bags have been emptied.
pub spec fn Bags.has_emptied(self, numbers: BagRange, before: Bags) -> Bool {
  @lines().size == before.lines().size
    and (every at, line in before.lines() { @lines()[at].has_emptied(numbers, line.value) })
    and @grams() == before.grams() - before.weight_of(numbers)
}

// The layer is all that left these bags. It's as suspect as the most suspect of them, and names
// just the batches that filled them.
pub spec fn Bags.has_given(self, layer: Layer, numbers: BagRange, before: Bags) -> Bool {
  layer.grams == before.weight_of(numbers)
    and (every lot: Lot { @grams_of(lot) + layer.grams_of(lot) == before.grams_of(lot) })
    and (every allowance: Grams {
      layer.exposure.is_suspect(allowance) == is_any_suspect(before.lines(), numbers, allowance)
    })
    and every batch: Name {
      layer.is_rework_of(batch) == is_any_filled_from(before.lines(), numbers, batch)
    }
}

spec fn is_any_suspect(lines: [Box<BagLine>], numbers: BagRange, allowance: Grams) -> Bool {
  any line in lines {
    count_in_both(line.numbers, numbers) > 0 and line.finding.exposure.is_suspect(allowance)
  }
}

spec fn is_any_filled_from(lines: [Box<BagLine>], numbers: BagRange, batch: Name) -> Bool {
  any line in lines {
    count_in_both(line.numbers, numbers) > 0 and line.batches.has(batch)
  }
}

pub fn Bags.new() -> Bags { Bags {} }

// All that's in the bags that are still full.
pub fn Bags.contents(self) -> Blend {
  claim result.grams == @grams()
  claim every lot: Lot { result.grams_of(lot) == @grams_of(lot) }

  var total = Blend()
  for at, entry in @filled.iter() {
    invariant total.grams == @lines()[..at].sum(line => line.contents.grams)
    invariant every lot: Lot {
      total.grams_of(lot) == @lines()[..at].sum(line => line.contents.grams_of(lot))
    }

    prove identical(entry.value, @lines()[at])
    total.add_all(entry.value.contents)
  }

  total
}

// The line that has this bag, or else the next one above it.
pub fn Bags.line_from(self, bag: BagNumber) -> read BagLine? { (try @filled.first_from(bag)).value }

pub fn Bags.check_unused(self, numbers: BagRange) {
  claim fails == @has_any_of(numbers)

  if @filled.lowest_of(numbers) is some(bag) { fail refusal("bag {bag} was already filled") }
}

pub fn Bags.add(edit self, take added: BagLine) {
  proved require not @has_any_of(added.numbers)

  claim @has_added(old added, old self)
  claim @grams() == (old self).grams() + (old added).contents.grams
  claim every lot: Lot {
    @grams_of(lot) == (old self).grams_of(lot) + (old added).contents.grams_of(lot)
  }

  @filled.insert(Box.of(added))
}

// Refuses the lowest of these bags that isn't full.
pub fn Bags.weigh(self, numbers: BagRange) -> Grams {
  claim succeeds == @are_full(numbers)
  claim if succeeds { result == @weight_of(numbers) }

  var grams = 0, first = numbers.first
  spec var at = @filled.count_below(first)
  while @line_from(first) is some(line) and line.numbers.first <= first {
    // The bags below `first` are full, and are in the lines before this one.
    invariant at == @filled.count_below(first) and numbers.first <= first <= numbers.last
    invariant every later in at..@lines().size {
      first == numbers.first or first <= @lines()[later].numbers.first
    }

    invariant every bag in numbers.first..first {
      any earlier in @lines() { earlier.is_full(bag) }
    }

    invariant grams == weight_in(@lines()[..at], numbers)

    last = min(line.numbers.last, numbers.last)
    grams += line.weigh(BagRange { first, last })
    prove grams == weight_in(@lines()[..at + 1], numbers)
    if last == numbers.last {
      proof later_lines_add_no_weight(@lines(), at + 1, numbers)
      return grams
    }

    first = last + 1
    prove @lines()[at].numbers.last < first
      and (at + 1 == @lines().size or first <= @lines()[at + 1].numbers.last)
    spec at += 1
  }

  fail refusal("bag {first} was never filled")
}

// Returns all that was in these bags, as one even blend.
pub fn Bags.empty(edit self, numbers: BagRange) -> Layer {
  proved require @are_full(numbers)

  claim @has_emptied(numbers, old self) and @has_given(result, numbers, old self)
  claim every at, line in @lines() { line.is_left_of((old self).lines()[at].value) }

  var lots = Blend(), batches = Set<Name>(), exposure = Exposure.unexposed, first = numbers.first
  spec var at = @filled.count_below(first)
  loop {
    // The bags below `first` have been emptied, and no line from this one on has been touched.
    invariant at == @filled.count_below(first)
    invariant numbers.first <= first <= numbers.last and @lines().size == (old self).lines().size
    invariant every done in 0..at {
      (old self).lines()[done].numbers.last < first
        and @lines()[done].is_left_of((old self).lines()[done].value)
        and @lines()[done].has_emptied(numbers, (old self).lines()[done].value)
    }

    invariant every later in at..@lines().size {
      identical(@lines()[later], (old self).lines()[later])
        and first <= @lines()[later].numbers.last
        and (first == numbers.first or first <= @lines()[later].numbers.first)
    }

    invariant @grams() + lots.grams == (old self).grams()
    invariant lots.grams == weight_in((old self).lines()[..at], numbers)
    invariant every lot: Lot {
      @grams_of(lot) + lots.grams_of(lot) == (old self).grams_of(lot)
    }

    invariant every allowance: Grams {
      exposure.is_suspect(allowance) == is_any_suspect((old self).lines()[..at], numbers, allowance)
    }

    invariant every batch: Name {
      batches.has(batch) == is_any_filled_from((old self).lines()[..at], numbers, batch)
    }

    line = @line_from(first) else panic("every one of the bags is full")
    last = min(line.numbers.last, numbers.last)
    batches.extend(line.batches)
    exposure = exposure.combined(line.finding.exposure)
    lots.absorb(@empty_in_line(line.numbers.last, BagRange { first, last }))
    prove @lines()[at].has_emptied(numbers, (old self).lines()[at].value)
    prove every lot: Lot {
      @grams_of(lot) + lots.grams_of(lot) == (old self).grams_of(lot)
    }

    if last == numbers.last {
      prove lots.grams == weight_in((old self).lines()[..at + 1], numbers)
      proof later_lines_add_no_weight((old self).lines(), at + 1, numbers)
      return Layer.of_rework(lots, Frozen.of(batches), exposure)
    }

    first = last + 1
    prove @lines()[at].numbers.last < first
      and (at + 1 == @lines().size or first <= @lines()[at + 1].numbers.last)
    spec at += 1
  }
}

// Empties bags that are all in the line that ends with `line_end`, and returns what was in them.
fn Bags.empty_in_line(edit self, line_end: BagNumber, bags: BagRange) -> Blend {
  proved require @lines().get(@filled.count_below(bags.first)) is some(line)
    and line.numbers.last == line_end
    and line.are_full(bags)

  spec at = (old @filled).count_below(bags.first)
  claim @lines().size == (old self).lines().size
    and @lines()[at].has_emptied(bags, (old self).lines()[at].value)
    and every other, line in (old self).lines() { other == at or identical(@lines()[other], line) }
  claim result.grams == (old self).lines()[at].grams_each * count_of(bags)
  claim @grams() + result.grams == (old self).grams()
  claim every lot: Lot {
    @grams_of(lot) + result.grams_of(lot) == (old self).grams_of(lot)
  }

  proof range_map.ending_at_finds(@filled, at)
  edit line = @filled.ending_at(line_end) else panic("a line is kept under its last bag")
  line.empty(bags)
}

// Makes all four lists in one pass, since a million lines don't fit in the processor's cache.
pub fn Bags.lists(self, allowance: Grams) -> BagLists {
  claim result.are_of(@lines(), allowance)

  var lists = BagLists {}
  for at, entry in @filled.iter() {
    invariant at <= @lines().size
      and identical(_rest.entries().map(later => later.value), @lines()[at..])
    invariant lists.are_of(@lines()[..at], allowance)

    line = entry.value
    prove identical(line, @lines()[at])
    line.list_full(edit lists.for_verdict(line.finding.verdict(allowance)))
    line.list_emptied(edit lists.emptied)
  }

  lists
}

proof fn later_lines_add_no_weight(lines: [Box<BagLine>], end: Int, numbers: BagRange) {
  require 0 <= end <= lines.size
  require every later in end..lines.size { numbers.last < lines[later].numbers.first }
  decreases lines.size - end

  claim weight_in(lines, numbers) == weight_in(lines[..end], numbers)

  if end < lines.size { later_lines_add_no_weight(lines, end + 1, numbers) }
}

pub proof fn more_mingling_never_shortens_the_suspect_list(
  bags: Bags,
  bag: BagNumber,
  less: Grams,
  more: Grams,
) {
  require less <= more

  claim includes(bags.lists(less).affected, bag) == includes(bags.lists(more).affected, bag)
  claim if includes(bags.lists(less).possibly_affected, bag) {
    includes(bags.lists(more).possibly_affected, bag)
  }
}

pub proof fn each_filled_bag_is_in_one_list(bags: Bags, bag: BagNumber, allowance: Grams) {
  spec is_filled = any line in bags.lines() { line.numbers.first <= bag <= line.numbers.last }
  spec is_emptied = includes(bags.lists(allowance).emptied, bag)
  spec is_affected = includes(bags.lists(allowance).affected, bag)
  spec is_possible = includes(bags.lists(allowance).possibly_affected, bag)
  spec is_clear = includes(bags.lists(allowance).clear, bag)
  claim is_filled == (is_affected or is_possible or is_clear or is_emptied)
  claim not (is_emptied and (is_affected or is_possible or is_clear))
  claim not (is_affected and is_possible)
  claim not (is_clear and (is_affected or is_possible))
}
