const bad = Layer.of_lot("bad", 1000, :from_mingling(0))
const good = Layer.of_lot("good", 990, :unexposed)

fn Mixer.make_batch(edit self, layer: Layer) -> List<(Text, Grams)> {
  @charge(layer)
  @discharge().lots.by_lot.map((lot, grams) => (lot, grams))
}

test "residue thins out in later batches, and still exposes them once it's under a gram" {
  var mixer = Mixer(10)
  expect mixer.make_batch(bad) == [("bad", 990)]
  expect mixer.make_batch(good) == [("bad", 10), ("good", 980)]
  expect mixer.make_batch(good) == [("good", 990)]
  expect mixer.mix.exposure.is_suspect(0)
}

test "a cleaning takes out the residue" {
  var mixer = Mixer(10)
  _ = mixer.make_batch(bad)
  expect mixer.clean().grams_of("bad") == 10
  expect mixer.make_batch(good) == [("good", 980)]
  expect mixer.mix.exposure == :unexposed
}

test "a mixer with no weighable residue still carries a trace" {
  var mixer = Mixer(0)
  expect mixer.make_batch(bad) == [("bad", 1000)]
  expect mixer.mix.exposure.is_suspect(0)
}

test "residue alone isn't a batch" {
  var mixer = Mixer(10)
  _ = mixer.make_batch(good)
  expect not mixer.has_batch()
}
