// The register of filled bags. It keeps them in ranges, as the log does.
import sorted { SortedMap }
import ./blend { Blend, Lot }
import ./by_last { ByLast }
import ./entry { BagNumber, BagRange, Name, refusal }
import ./exposure { Exposure }
import ./finding { Verdict }
import ./layer { Layer }
import ./run { Run, count_in_both, includes }
import ./weight { Grams }

// Each run is kept under its last bag's number. They're boxed, since adding one moves its
// neighbors.
pub type Bags { by_last: ByLast<Box<Run>> = SortedMap.new() }
  claim @by_last.is_valid()
  claim every entry in @by_last.entries() { entry.key == entry.value.numbers.last }
  // The runs are in order, and no bag is in two of them.
  claim every later in 0..@runs().size {
    every earlier in 0..later { @runs()[earlier].numbers.last < @runs()[later].numbers.first }
  }

pub spec fn Bags.runs(self) -> [Box<Run>] { by_last.values_of(@by_last) }

pub spec fn Bags.grams(self) -> Int { @runs().sum(run => run.contents.grams) }

pub spec fn Bags.grams_of(self, lot: Str) -> Int { @runs().sum(run => run.contents.grams_of(lot)) }

spec fn has_verdict(runs: [Box<Run>], bag: Int, verdict: Verdict, allowance: Grams) -> Bool {
  any run in runs {
    run.is_full(bag) and run.finding.verdict(allowance) == verdict
  }
}

pub spec fn Bags.has_any_of(self, numbers: BagRange) -> Bool {
  any run in @runs() {
    run.numbers.first <= numbers.last and numbers.first <= run.numbers.last
  }
}

// This run is now in the register, and no other has changed.
pub spec fn Bags.has_added(self, added: Run, before: Bags) -> Bool {
  @runs().size == before.runs().size + 1 and any at in 0..@runs().size {
    identical(@runs()[at].value, added)
      and identical(@runs()[..at], before.runs()[..at])
      and identical(@runs()[at + 1..], before.runs()[at..])
  }
}

pub spec fn Bags.are_affected(self, numbers: BagRange) -> Bool {
  every bag in numbers.first..=numbers.last {
    every allowance: Grams { has_verdict(@runs(), bag, :affected, allowance) }
  }
}

pub spec fn Bags.are_clear(self, numbers: BagRange, allowance: Grams) -> Bool {
  every bag in numbers.first..=numbers.last { has_verdict(@runs(), bag, :clear, allowance) }
}

pub spec fn Bags.are_full(self, numbers: BagRange) -> Bool {
  every bag in numbers.first..=numbers.last {
    any run in @runs() { run.is_full(bag) }
  }
}

// What these bags weighed when they were filled.
pub spec fn Bags.weight_of(self, numbers: BagRange) -> Int { weight_in(@runs(), numbers) }

spec fn weight_in(runs: [Box<Run>], numbers: BagRange) -> Int {
  runs.sum(run => run.grams_each * count_in_both(run.numbers, numbers))
}

// Just these bags have been emptied.
pub spec fn Bags.has_emptied(self, numbers: BagRange, before: Bags) -> Bool {
  @runs().size == before.runs().size
    and (every at, run in before.runs() { @runs()[at].has_emptied(numbers, run.value) })
    and @grams() == before.grams() - before.weight_of(numbers)
}

// The layer is all that left these bags. It's as suspect as the most suspect of them, and names
// just the batches that filled them.
pub spec fn Bags.has_given(self, layer: Layer, numbers: BagRange, before: Bags) -> Bool {
  layer.grams == before.weight_of(numbers)
    and (every lot: Lot { @grams_of(lot) + layer.grams_of(lot) == before.grams_of(lot) })
    and (every allowance: Grams {
      layer.exposure.is_suspect(allowance) == is_any_suspect(before.runs(), numbers, allowance)
    })
    and every batch: Name {
      layer.is_rework_of(batch) == is_any_filled_from(before.runs(), numbers, batch)
    }
}

spec fn is_any_suspect(runs: [Box<Run>], numbers: BagRange, allowance: Grams) -> Bool {
  any run in runs {
    count_in_both(run.numbers, numbers) > 0 and run.finding.exposure.is_suspect(allowance)
  }
}

spec fn is_any_filled_from(runs: [Box<Run>], numbers: BagRange, batch: Name) -> Bool {
  any run in runs {
    count_in_both(run.numbers, numbers) > 0 and run.batches.has(batch)
  }
}

pub fn Bags.new() -> Bags { Bags {} }

// All that's in the bags that are still full.
pub fn Bags.contents(self) -> Blend {
  claim result.grams == @grams()
  claim every lot: Lot { result.grams_of(lot) == @grams_of(lot) }

  var total = Blend()
  for at, entry in @by_last.iter() {
    invariant total.grams == @runs()[..at].sum(run => run.contents.grams)
    invariant every lot: Lot {
      total.grams_of(lot) == @runs()[..at].sum(run => run.contents.grams_of(lot))
    }

    total.add_all(entry.value.contents)
  }

  total
}

// The run that has this bag, or else the next one above it.
pub fn Bags.run_from(self, bag: BagNumber) -> read Run? {
  (try by_last.first_from(@by_last, bag)).value
}

pub fn Bags.add(edit self, take added: Run) {
  claim if succeeds { @has_added(old added, old self) } else { identical(self, old self) }
  claim fails == (old self).has_any_of(old added.numbers)
  claim every lot: Lot {
    if succeeds {
      @grams_of(lot) == (old self).grams_of(lot) + (old added).contents.grams_of(lot)
    }
  }

  numbers = added.numbers
  if @run_from(numbers.first)?.numbers is some(next) and next.first <= numbers.last {
    fail refusal("bag {max(numbers.first, next.first)} was already filled")
  }

  by_last.insert(edit @by_last, numbers.last, Box.of(added))
}

// Returns all that was in these bags, as one even blend. If it fails, it may have emptied some.
pub fn Bags.empty(edit self, numbers: BagRange) -> Layer {
  claim succeeds == (old self).are_full(numbers)
  claim if succeeds {
    @has_emptied(numbers, old self) and @has_given(result, numbers, old self)
  }

  claim @runs().size == (old self).runs().size
    and every at, run in @runs() { run.is_left_of((old self).runs()[at].value) }

  var lots = Blend(), batches = Set<Name>(), exposure = Exposure.unexposed, first = numbers.first
  spec var at = by_last.count_below(@by_last, first)
  while @run_from(first)?.numbers is some(next) and next.first <= first {
    // The bags below `first` have been emptied, and the runs from this one on haven't been touched.
    invariant at == by_last.count_below(@by_last, first)
    invariant numbers.first <= first <= numbers.last and @runs().size == (old self).runs().size
    invariant every bag in numbers.first..first {
      any run in (old self).runs() { run.is_full(bag) }
    }

    invariant every done in 0..at {
      (old self).runs()[done].numbers.last < first
        and @runs()[done].is_left_of((old self).runs()[done].value)
        and @runs()[done].has_emptied(numbers, (old self).runs()[done].value)
    }

    invariant every later in at..@runs().size {
      identical(@runs()[later], (old self).runs()[later])
        and first <= @runs()[later].numbers.last
        and (first == numbers.first or first <= @runs()[later].numbers.first)
    }

    invariant @grams() + lots.grams == (old self).grams()
    invariant lots.grams == weight_in((old self).runs()[..at], numbers)
    invariant every lot: Lot {
      @grams_of(lot) + lots.grams_of(lot) == (old self).grams_of(lot)
    }

    invariant every allowance: Grams {
      exposure.is_suspect(allowance) == is_any_suspect((old self).runs()[..at], numbers, allowance)
    }

    invariant every batch: Name {
      batches.has(batch) == is_any_filled_from((old self).runs()[..at], numbers, batch)
    }

    prove sorted.index_of(@by_last.entries(), next.last) == at
    edit run = @by_last.get(next.last) else panic("a run is kept under its last number")
    last = min(run.numbers.last, numbers.last)
    lots.add_all(run.empty(BagRange { first, last }))
    batches.extend(run.batches)
    exposure = exposure.combined(run.finding.exposure)
    prove @runs()[at].has_emptied(numbers, (old self).runs()[at].value)
    prove every lot: Lot {
      @grams_of(lot) + lots.grams_of(lot) == (old self).grams_of(lot)
    }

    if last == numbers.last {
      prove lots.grams == weight_in((old self).runs()[..at + 1], numbers)
      proof later_runs_add_no_weight((old self).runs(), at + 1, numbers)
      return Layer.of_rework(lots, Frozen.of(batches), exposure)
    }

    first = last + 1
    prove @by_last.entries()[at].key < first
      and (at + 1 == @runs().size or first <= @by_last.entries()[at + 1].key)
    spec at += 1
  }

  fail refusal("bag {first} was never filled")
}

// Lists the full bags that get this verdict, in rising order, with neighbors joined into one range.
pub fn Bags.list(self, verdict: Verdict, allowance: Grams) -> List<BagRange> {
  claim every bag: BagNumber {
    includes(result, bag) == has_verdict(@runs(), bag, verdict, allowance)
  }

  var ranges = List<BagRange>()
  for at, entry in @by_last.iter() {
    invariant every bag: BagNumber {
      includes(ranges, bag) == has_verdict(@runs()[..at], bag, verdict, allowance)
    }

    run = entry.value
    if run.finding.verdict(allowance) == verdict { append_all(edit ranges, run.list_full()) }
  }

  ranges
}

// Lists the emptied bags in the same way.
pub fn Bags.list_emptied(self) -> List<BagRange> {
  claim every bag: BagNumber {
    includes(result, bag) == any run in @runs() { includes(run.emptied(), bag) }
  }

  var ranges = List<BagRange>()
  for at, entry in @by_last.iter() {
    invariant every bag: BagNumber {
      includes(ranges, bag) == any run in @runs()[..at] { includes(run.emptied(), bag) }
    }

    append_all(edit ranges, entry.value.list_emptied())
  }

  ranges
}

fn append_all(edit ranges: List<BagRange>, more: [BagRange]) {
  claim every bag: BagNumber {
    includes(ranges, bag) == (includes(old ranges, bag) or includes(more, bag))
  }

  for next in more { append(edit ranges, next) }
}

fn append(edit ranges: List<BagRange>, next: BagRange) {
  claim every bag: BagNumber {
    includes(ranges, bag) == (includes(old ranges, bag) or next.first <= bag <= next.last)
  }

  if edit ranges.last() is some(previous) and previous.last == next.first - 1 {
    previous.last = next.last
  } else {
    ranges.push(next)
  }
}

proof fn later_runs_add_no_weight(runs: [Box<Run>], end: Int, numbers: BagRange) {
  require 0 <= end <= runs.size
  require every later in end..runs.size { numbers.last < runs[later].numbers.first }
  decreases runs.size - end

  claim weight_in(runs, numbers) == weight_in(runs[..end], numbers)

  if end < runs.size { later_runs_add_no_weight(runs, end + 1, numbers) }
}

pub proof fn more_mingling_never_shortens_the_suspect_list(
  bags: Bags,
  bag: BagNumber,
  less: Grams,
  more: Grams,
) {
  require less <= more

  claim includes(bags.list(:affected, less), bag) == includes(bags.list(:affected, more), bag)
  claim if includes(bags.list(:possibly_affected, less), bag) {
    includes(bags.list(:possibly_affected, more), bag)
  }
}

pub proof fn each_filled_bag_is_in_one_list(bags: Bags, bag: BagNumber, allowance: Grams) {
  spec is_filled = any run in bags.runs() { run.numbers.first <= bag <= run.numbers.last }
  spec is_emptied = includes(bags.list_emptied(), bag)
  spec is_affected = includes(bags.list(:affected, allowance), bag)
  spec is_possible = includes(bags.list(:possibly_affected, allowance), bag)
  spec is_clear = includes(bags.list(:clear, allowance), bag)
  claim is_filled == (is_affected or is_possible or is_clear or is_emptied)
  claim not (is_emptied and (is_affected or is_possible or is_clear))
  claim not (is_affected and is_possible)
  claim not (is_clear and (is_affected or is_possible))
}
