// Weights are counted in whole grams, so that nothing is lost to rounding.

pub type Grams = Int where it >= 0

// What `parse` accepts, in words for an error message.
pub const description = "a weight in whole grams, such as 500g, 25kg or 1.5t"

// The suffixes are tried in this order, so "kg" has to come before "g".
table Unit | decimal_places: Int {
  t        | 6
  kg       | 3
  g        | 0
}

// Reads a weight such as "1.5t", "25kg" or "500g". Returns none for a fraction of a gram, and for a
// weight that's too large to count.
pub fn parse(text: Str) -> Grams? {
  unit = try Unit.all.first_where(unit => text.ends_with(unit.name))
  (whole, after_point) = text.trim_suffix(unit.name).cut('.')
  if whole.is_empty() or after_point == "" { return none }

  fraction = (after_point else "").trim_end_chars("0")
  if fraction.size > unit.decimal_places { return none }
  digits = "{whole}{fraction.pad_end(unit.decimal_places, '0')}"
  Grams.of(try digits.parse_digits(10))
}

// Writes a weight in kilograms, without a unit and with no more decimals than it needs.
pub fn kilograms(grams: Grams) -> Text {
  "{grams / 1000}.{(grams % 1000).zero_pad(3)}".without_trailing_zeros()
}
