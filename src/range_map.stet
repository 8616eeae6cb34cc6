// Keeps values that each stand for a range of bags. They come in any order, and are kept in the
// order of their bags.
import sorted { SortedMap }
import ./bag_range { BagNumber, BagRange }

pub trait Numbered { range(self) -> BagRange }

pub BagRange is Numbered {
  fn range(self) -> BagRange { self }
}

pub Box<V: Numbered> is Numbered {
  fn range(self) -> BagRange { @value.range() }
}

pub type RangeMap<V: Numbered> { by_last: SortedMap<BagNumber, V> = SortedMap.new() }
  claim @by_last.is_valid()
  claim every entry in @by_last.entries() { entry.key == entry.value.range().last }
  // The ranges are in order, and no bag is in two of them.
  claim every later in 0..@all().size {
    every earlier in 0..later { @all()[earlier].range().last < @all()[later].range().first }
  }

pub spec fn RangeMap.all<V: Numbered>(self) -> [V] { @by_last.entries().map(entry => entry.value) }

// How many of the ranges end below this bag.
pub spec fn RangeMap.count_below<V: Numbered>(self, bag: BagNumber) -> Int {
  opaque

  claim 0 <= result <= @all().size
  claim every at, value in @all() { (value.range().last < bag) == (at < result) } by {
    @by_last.is_ascending_when_valid()
    sorted.ranges_split_at_key(@by_last.entries(), sorted.WrappedKey { key: bag })
  }

  sorted.count_below(@by_last.entries(), bag)
}

pub fn RangeMap.new<V: Numbered>() -> RangeMap<V> {
  claim result.all().is_empty()

  RangeMap {}
}

// This is inline so that the proof of a loop knows which values it goes through.
pub inline fn RangeMap.iter<V: Numbered>(self) -> sorted.Iter<BagNumber, V> { @by_last.iter() }

// The value whose range has this bag, or else the next one above it.
pub fn RangeMap.first_from<V: Numbered>(self, bag: BagNumber) -> read V? {
  claim identical(result, @all().get(@count_below(bag)))

  (try @by_last.iter().at_least(bag).first()).value
}

// Whoever edits the value has to prove that its range is the same.
pub fn RangeMap.ending_at<V: Numbered>(self, last: BagNumber) -> edit V? { @by_last.get(last) }

// Tells a proof which value `ending_at` finds.
pub proof fn ending_at_finds<V: Numbered>(map: RangeMap<V>, at: Int) {
  require 0 <= at < map.all().size

  claim sorted.index_of(map.by_last.entries(), map.all()[at].range().last) == at
}

// The lowest of these bags that's in any of the ranges.
pub fn RangeMap.lowest_of<V: Numbered>(self, bags: BagRange) -> BagNumber? {
  claim (result is none) == not @has_any_of(bags)
  claim if result is some(lowest) {
    bags.first <= lowest <= bags.last
      and any value in @all() { value.range().first <= lowest <= value.range().last }
  }

  next = (try @first_from(bags.first)).range()
  if next.first <= bags.last { max(bags.first, next.first) } else { none }
}

pub spec fn RangeMap.has_any_of<V: Numbered>(self, bags: BagRange) -> Bool {
  any value in @all() {
    value.range().first <= bags.last and bags.first <= value.range().last
  }
}

pub fn RangeMap.insert<V: Numbered>(edit self, take value: V) {
  proved require not @has_any_of(value.range())

  spec at = (old self).count_below((old value).range().last)
  claim identical(@all(), (old self).all()[..at] + [old value] + (old self).all()[at..])

  last = value.range().last
  _ = @by_last.put(last, value)
}
