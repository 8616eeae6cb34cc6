fn good(grams: Grams) -> Layer { Layer { lot: "good", grams, exposure: :unexposed } }
fn bad(grams: Grams) -> Layer { Layer { lot: "bad", grams, exposure: :from_mingling(0) } }

fn near(grams: Grams, least: Grams) -> Layer {
  Layer { ..good(grams), exposure: :from_mingling(least) }
}

fn silo_of(layers: [Layer]) -> Silo {
  var silo = Silo()
  for layer in layers { silo.fill(layer) }
  silo
}

test "layers leave in the order they came" {
  var silo = silo_of([good(100), bad(50), good(100)])
  expect silo.draw(120) == [near(100, 1), bad(20)]
  expect silo.draw(40) == [bad(30), near(10, 1)]
  expect silo.grams() == 90
}

test "a bad layer can run ahead of its place, or lag behind it" {
  var silo = silo_of([good(100), bad(50), good(100)])
  expect silo.draw(60) == [near(60, 41)]
  _ = silo.draw(120)
  expect silo.draw(10) == [near(10, 31)]
}

test "a draw isn't exposed to a later fill" {
  var silo = silo_of([good(100)])
  expect silo.draw(99) == [good(99)]
  silo.fill(bad(50))
  expect silo.draw(1) == [near(1, 1)]
}

test "nothing lags behind in an empty silo, but one gram is enough to keep it exposed" {
  var emptied = silo_of([bad(50), good(10)]), nearly_emptied = copy emptied
  _ = emptied.draw(60)
  emptied.fill(good(5))
  expect emptied.draw(5) == [good(5)]

  _ = nearly_emptied.draw(59)
  nearly_emptied.fill(good(5))
  expect nearly_emptied.draw(6) == [near(1, 10), near(5, 11)]
}

test "the allowance applies afresh in each silo" {
  var silo = silo_of([near(10, 30), good(100)])
  expect silo.draw(20) == [near(10, 30), near(10, 30)]
  _ = silo.draw(40)
  expect silo.draw(10) == [near(10, 51)]
}
