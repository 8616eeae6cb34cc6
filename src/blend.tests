fn blend_of(lots: [(Str, Grams)]) -> Blend {
  var blend = Blend()
  for (lot, grams) in lots { blend.add(lot, grams) }
  blend
}

test "a scoop has each lot in proportion" {
  var blend = blend_of([("a", 500), ("b", 300), ("a", 200)])
  expect blend.scoop(100) == blend_of([("a", 70), ("b", 30)])
  expect blend == blend_of([("a", 630), ("b", 270)])
}

test "the oldest lot's last gram leaves with the next scoop" {
  var blend = blend_of([("old", 1), ("new", 999)])
  expect blend.scoop(1) == blend_of([("old", 1)])
  expect blend.by_lot.keys() == ["new"]
}

test "the heaviest blend can be scooped" {
  half = Int.max_value() / 2
  var blend = blend_of([("a", half), ("b", half)])
  expect blend.scoop(2 * half - 2) == blend_of([("a", half - 1), ("b", half - 1)])
}

test "no lot's share is off by a whole gram" (weights: List<u16>, wanted: u16) {
  var blend = Blend()
  for number, grams in weights { blend.add("lot {number}", grams) }
  before = blend
  if not 0 < wanted <= before.grams { return }

  scooped = blend.scoop(wanted)
  for lot, grams in before.by_lot {
    expect (scooped.grams_of(lot) * before.grams - grams * wanted).abs() < before.grams
  }
}
