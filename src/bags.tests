import ./bag_range { range }
import ./blend { Blend }
import ./entry { Refusal }
import ./finding { Finding }

const likely = Finding { is_likely: true, exposure: :from_mingling(0) }
const near = Finding { exposure: :from_mingling(50) }

// Each bag has 10 g of a batch and a lot that are named after the first bag.
fn filled(numbers: BagRange, finding: Finding) -> BagLine {
  var contents = Blend()
  contents.add("K{numbers.first}", Int(10 * numbers.count()))
  BagLine(numbers, finding, ["B{numbers.first}"], 10, contents)
}

test "bags are listed by verdict, in order, with neighbors joined" {
  var bags = Bags()
  bags.add(filled(range(21, 30), near))
  bags.add(filled(range(1, 10), Finding {}))
  bags.add(filled(range(40, 40), near))
  bags.add(filled(range(11, 20), near))
  bags.add(filled(range(31, 35), likely.combined(near)))

  expect bags.lists(50).affected == [range(31, 35)]
  expect bags.lists(50).possibly_affected == [range(11, 30), range(40, 40)]
  expect bags.lists(50).clear == [range(1, 10)]
  expect bags.lists(49).possibly_affected == []
  expect bags.lists(49).clear == [range(1, 30), range(40, 40)]
}

test "a bag number can't be used twice" {
  var bags = Bags()
  bags.add(filled(range(10, 20), near))
  expect bags.check_unused(range(1, 10)) fails Refusal { reason: "bag 10 was already filled" }
  expect bags.check_unused(range(1, 30)) fails Refusal { reason: "bag 10 was already filled" }
  expect bags.check_unused(range(20, 30)) fails Refusal { reason: "bag 20 was already filled" }
}

test "bags from several lines are emptied as one blend, as suspect as the worst of them" {
  var bags = Bags()
  bags.add(filled(range(21, 30), likely))
  bags.add(filled(range(1, 10), Finding {}))
  bags.add(filled(range(11, 20), near))

  var lots = Blend()
  lots.add("K1", 20)
  lots.add("K11", 100)
  expect bags.weigh(range(9, 20)) == 120
  expect bags.empty(range(9, 20))
    == Layer.of_rework(lots, Frozen.of(Set.of(["B1", "B11"])), :from_mingling(50))
  expect bags.empty(range(1, 2)).exposure == :unexposed
  expect bags.lists(50) == BagLists {
    affected: [range(21, 30)],
    clear: [range(3, 8)],
    emptied: [range(1, 2), range(9, 20)],
  }
}

test "the lowest bag that isn't full is named, whether it was emptied or never filled" {
  var bags = Bags()
  for numbers in [range(10, 19), range(21, 30)] { bags.add(filled(numbers, near)) }
  for numbers in [range(12, 13), range(25, 25)] { _ = bags.empty(numbers) }
  (numbers, reason) = each(
    (range(0, Int.max_value()), "bag 0 was never filled"),
    (range(10, 30), "bag 12 was already emptied"),
    (range(14, 30), "bag 20 was never filled"),
    (range(21, 31), "bag 25 was already emptied"),
    (range(26, 40), "bag 31 was never filled"),
  )
  _ = bags.weigh(numbers) catch e {
    expect e.reason == reason
    return
  }

  panic("the bags were weighed")
}
