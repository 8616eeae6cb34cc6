// The bags that one line of the log filled. They all weigh the same, and hold one even blend.
import ./bag_range { BagNumber, BagRange, append, count_in_both, count_of, includes }
import ./blend { Blend, Lot }
import ./entry { Amount, Name, refusal }
import ./finding { Finding }
import ./range_map { Numbered, RangeMap }
import ./weight { Grams }

pub type BagLine {
  pub readonly numbers: BagRange,
  pub readonly finding: Finding,
  pub readonly batches: List<Name>,
  pub readonly grams_each: Amount,
  pub readonly contents: Blend,  // All that's in the bags that are still full.
  emptied_ranges: RangeMap<BagRange> = RangeMap.new(),
}
  claim @contents.grams
    == @grams_each * (count_of(@numbers) - @emptied().sum(gone => count_of(gone)))
  claim every gone in @emptied() { @numbers.first <= gone.first and gone.last <= @numbers.last }

pub BagLine is Numbered {
  fn range(self) -> BagRange { @numbers }
}

pub spec fn BagLine.emptied(self) -> [BagRange] { @emptied_ranges.all() }

pub spec fn BagLine.is_full(self, bag: Int) -> Bool {
  @numbers.first <= bag <= @numbers.last and not includes(@emptied(), bag)
}

pub spec fn BagLine.are_full(self, bags: BagRange) -> Bool {
  every bag in bags.first..=bags.last { @is_full(bag) }
}

// These are the same bags, with the same history, and nothing has been added to them.
pub spec fn BagLine.is_left_of(self, before: BagLine) -> Bool {
  @numbers == before.numbers
    and @finding == before.finding
    and @batches == before.batches
    and @grams_each == before.grams_each
    and every lot: Lot { @contents.grams_of(lot) <= before.contents.grams_of(lot) }
}

// Those of these bags that are in this line have been emptied, and no others.
pub spec fn BagLine.has_emptied(self, bags: BagRange, before: BagLine) -> Bool {
  if count_in_both(before.numbers, bags) == 0 { return identical(self, before) }
  @is_left_of(before) and every bag: BagNumber {
    @is_full(bag) == (before.is_full(bag) and not bags.first <= bag <= bags.last)
  }
}

pub fn BagLine.new(
  numbers: BagRange,
  finding: Finding,
  take batches: List<Name>,
  grams_each: Amount,
  take contents: Blend,
) -> BagLine {
  require contents.grams == grams_each * numbers.count()

  BagLine { numbers, finding, batches, grams_each, contents }
}

// Refuses any of these bags that isn't full.
pub fn BagLine.weigh(self, bags: BagRange) -> Grams {
  proved require @numbers.first <= bags.first and bags.last <= @numbers.last

  claim succeeds == @are_full(bags)
  claim if succeeds { result == @grams_each * count_of(bags) }

  if @emptied_ranges.lowest_of(bags) is some(bag) {
    prove not @is_full(bag)
    fail refusal("bag {bag} was already emptied")
  }

  Int(@grams_each * bags.count())
}

// Returns what was in these bags.
pub fn BagLine.empty(edit self, bags: BagRange) -> Blend {
  proved require @are_full(bags)

  claim @is_left_of(old self)
  claim result.grams == @grams_each * count_of(bags) and result.is_share_of(old @contents)
  claim @contents.grams + result.grams == old @contents.grams
  claim every lot: Lot {
    @contents.grams_of(lot) + result.grams_of(lot) == (old @contents).grams_of(lot)
  }

  claim every bag: BagNumber {
    includes(@emptied(), bag)
      == (includes((old self).emptied(), bag) or bags.first <= bag <= bags.last)
  }

  prove @is_full(bags.first) and @is_full(bags.last)
  prove every gone in @emptied() {
    if gone.first <= bags.last and bags.first <= gone.last { @is_full(max(bags.first, gone.first)) }
  }

  @emptied_ranges.insert(bags)
  @contents.scoop(Int(@grams_each * bags.count()))
}

// Adds the emptied bags to the end of a list, in rising order.
pub fn BagLine.list_emptied(self, edit ranges: List<BagRange>) {
  claim every bag: BagNumber {
    includes(ranges, bag) == (includes(old ranges, bag) or includes(@emptied(), bag))
  }

  for at, entry in @emptied_ranges.iter() {
    invariant every bag: BagNumber {
      includes(ranges, bag) == (includes(old ranges, bag) or includes(@emptied()[..at], bag))
    }

    append(edit ranges, entry.value)
  }
}

// Adds the other bags in the same way.
pub fn BagLine.list_full(self, edit ranges: List<BagRange>) {
  claim every bag: BagNumber {
    includes(ranges, bag) == (includes(old ranges, bag) or @is_full(bag))
  }

  var passed = @numbers.first - 1
  for at, entry in @emptied_ranges.iter() {
    invariant passed == if at == 0 { @numbers.first - 1 } else { @emptied()[at - 1].last }
    invariant every bag: BagNumber {
      includes(ranges, bag) == (includes(old ranges, bag) or bag <= passed and @is_full(bag))
    }

    gone = entry.value
    if passed < gone.first - 1 {
      append(edit ranges, BagRange { first: passed + 1, last: gone.first - 1 })
    }

    passed = gone.last
  }

  if passed < @numbers.last {
    append(edit ranges, BagRange { first: passed + 1, last: @numbers.last })
  }
}
