import ./bag_range { range }
import ./entry { Refusal }

// Each bag has 3 g of lot a and 1 g of lot b.
fn ten_bags(first: BagNumber) -> BagLine {
  var contents = Blend()
  contents.add("a", 30)
  contents.add("b", 10)
  BagLine(range(first, first + 9), Finding {}, ["B"], 4, contents)
}

fn BagLine.full_ranges(self) -> List<BagRange> {
  var ranges = List<BagRange>()
  @list_full(edit ranges)
  ranges
}

test "emptied bags give their share of each lot, and the others stay full" {
  var line = ten_bags(11)
  expect line.empty(range(16, 18)).by_lot == Map.of_pairs([("a", 9), ("b", 3)])
  expect line.empty(range(11, 11)).by_lot == Map.of_pairs([("a", 3), ("b", 1)])
  expect line.full_ranges() == [range(12, 15), range(19, 20)]

  for bags in [range(19, 20), range(12, 15)] { _ = line.empty(bags) }
  expect line.full_ranges() == [] and line.contents.grams == 0
}

test "a bag can't be emptied twice" {
  var line = ten_bags(11)
  for bags in [range(18, 18), range(14, 16)] { _ = line.empty(bags) }
  expect line.weigh(range(11, 20)) fails Refusal { reason: "bag 14 was already emptied" }
  expect line.weigh(range(16, 18)) fails Refusal { reason: "bag 16 was already emptied" }
}

test "the lowest and the highest bag numbers can be emptied" {
  first = each(0, Int.max_value() - 9)
  var line = ten_bags(first)
  for bag in [first, first + 9] { _ = line.empty(range(bag, bag)) }
  expect line.full_ranges() == [range(first + 1, first + 8)]
}
