// Bags are numbered, and both the log and the report give them in ranges.

pub type BagNumber = Int where it >= 0

pub data BagRange { first: BagNumber, last: BagNumber } where first <= last

pub spec fn count_of(range: BagRange) -> Int { range.last - range.first + 1 }

pub spec fn count_in_both(a: BagRange, b: BagRange) -> Int {
  max(0, min(a.last, b.last) - max(a.first, b.first) + 1)
}

pub spec fn includes(ranges: [BagRange], bag: Int) -> Bool {
  any range in ranges { range.first <= bag <= range.last }
}

// Reads a bag number such as "1041", or a rising range such as "1001-1040".
pub fn parse(word: Str) -> BagRange? {
  (from, to) = word.cut('-')
  first = try parse_number(from)
  last = try parse_number(to else from)
  if first <= last { BagRange { first, last } } else { none }
}

fn parse_number(digits: Str) -> BagNumber? { BagNumber.of(try digits.parse_digits(10)) }

pub fn BagRange.text(self) -> Text {
  if @first == @last { "{@first}" } else { "{@first}-{@last}" }
}

// The widest range has one bag more than an Int can count.
pub fn BagRange.count(self) -> i128 {
  claim result == count_of(self)

  i128(@last - @first) + 1
}

// Adds a range to the end of a list, or joins it to the last one if they're neighbors.
pub fn append(edit ranges: List<BagRange>, next: BagRange) {
  claim every bag: BagNumber {
    includes(ranges, bag) == (includes(old ranges, bag) or next.first <= bag <= next.last)
  }

  if edit ranges.last() is some(previous) and previous.last == next.first - 1 {
    previous.last = next.last
  } else {
    ranges.push(next)
  }
}
