import ./blend { Blend }
import ./entry { Refusal }
import ./finding { Finding }

const likely = Finding { is_likely: true, exposure: :from_mingling(0) }
const near = Finding { exposure: :from_mingling(50) }

fn range(first: BagNumber, last: BagNumber) -> BagRange { BagRange { first, last } }

// Each bag has 10 g of a batch and a lot that are named after the first bag.
fn filled(numbers: BagRange, finding: Finding) -> Run {
  var contents = Blend()
  contents.add("K{numbers.first}", 10 * (numbers.last - numbers.first + 1))
  Run(numbers, finding, ["B{numbers.first}"], 10, contents)
}

test "bags are listed by verdict, in order, with neighbors joined" {
  var bags = Bags()
  bags.add(filled(range(21, 30), near))
  bags.add(filled(range(1, 10), Finding {}))
  bags.add(filled(range(40, 40), near))
  bags.add(filled(range(11, 20), near))
  bags.add(filled(range(31, 35), likely.combined(near)))

  expect bags.list(:affected, 50) == [range(31, 35)]
  expect bags.list(:possibly_affected, 50) == [range(11, 30), range(40, 40)]
  expect bags.list(:clear, 50) == [range(1, 10)]
  expect bags.list(:possibly_affected, 49) == []
  expect bags.list(:clear, 49) == [range(1, 30), range(40, 40)]
}

test "a bag number can't be used twice" {
  var bags = Bags()
  bags.add(filled(range(10, 20), near))
  expect bags.add(filled(range(1, 10), near)) fails Refusal { reason: "bag 10 was already filled" }
  expect bags.add(filled(range(1, 30), near)) fails Refusal { reason: "bag 10 was already filled" }
  expect bags.add(filled(range(20, 30), near)) fails Refusal { reason: "bag 20 was already filled" }
}
