pub fn range(first: BagNumber, last: BagNumber) -> BagRange { BagRange { first, last } }

test "a range counts both of its ends, even if it's the widest" {
  expect range(7, 7).count() == 1 and range(7, 9).count() == 3
  expect range(0, Int.max_value()).count() == i128(Int.max_value()) + 1
}

test "what's written reads back the same" (numbers: BagRange) {
  expect parse(numbers.text()) == numbers
}
