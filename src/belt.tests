fn layer_of(lot: Str) -> Layer { Layer.of_lot(lot, 10, :unexposed) }

test "a layer arrives once the belt has run for its travel time" {
  var belt = Belt(60s)
  belt.set_running(true)
  belt.load(layer_of("a"))
  expect belt.advance(20s) == []
  belt.load(layer_of("b"))
  expect belt.time_to_next_arrival() == 40s
  expect belt.advance(40s) == [layer_of("a")]
  expect belt.advance(19s) == []
  expect belt.advance(1s) == [layer_of("b")]
  expect belt.time_to_next_arrival() is none
}

test "time that's spent standing still doesn't count" {
  var belt = Belt(60s)
  belt.load(layer_of("a"))
  expect belt.advance(1h) == []
  belt.set_running(true)
  expect belt.advance(59s) == []
  belt.set_running(false)
  expect belt.time_to_next_arrival() is none
  expect belt.advance(1h) == []
  belt.set_running(true)
  expect belt.advance(1s) == [layer_of("a")]
}

test "a swept belt delivers nothing" {
  var belt = Belt(60s)
  belt.load(layer_of("a"))
  expect belt.sweep() == [layer_of("a")]
  belt.set_running(true)
  expect belt.advance(1h) == []
}
