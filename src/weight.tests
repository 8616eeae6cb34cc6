test "a weight is read in tonnes, kilograms or grams" {
  expect parse("1.5t") == 1_500_000
  expect parse("25kg") == 25_000
  expect parse("0.001kg") == 1
  expect parse("500g") == 500
  expect parse("0kg") == 0
}

test "zeros after the last whole gram change nothing" {
  expect parse(each("500.0g", "0.5000kg", "0.00050000t")) == 500
}

test "anything else is refused" {
  expect parse(each("", "25", "kg", "-1kg", "+1kg", "1.kg", ".5kg", "1.-5kg", "1,5kg", "5lb"))
    is none
  expect parse(each("0.5g", "0.0005kg", "1 kg", "1.2.3t", "9223372036854775808g")) is none
}

test "kilograms are written without needless zeros" {
  expect [0, 1, 1500, 100_000].map(grams => kilograms(grams)) == ["0", "0.001", "1.5", "100"]
}

test "what's written reads back the same" (grams: Grams) {
  expect parse("{kilograms(grams)}kg") == grams
}

type Zeros = Int where 0 <= it <= 30

test "a weight is read in any unit, to any number of places, just if it's whole grams" (
  grams: Grams,
  zeros: Zeros,
) {
  for (unit, size, places) in [("g", 1, 0), ("kg", 1000, 3), ("t", 1_000_000, 6)] {
    fraction = (grams % size).zero_pad(places).last_bytes(places) + "0".repeat(zeros)
    number = "{grams / size}.{fraction}"
    expect parse("{number.trim_suffix(".")}{unit}") == grams
    expect parse("{number}1{unit}") is none
  }
}
