import ./entry { Refusal }

fn good(lot: Str, grams: Grams) -> Layer { Layer.of_lot(lot, grams, :unexposed) }

// Silo A has 100 g of lot a, and B has 100 g of lot b. Belt feeder drops onto belt main, which
// drops into silo out. Belt short drops straight into out.
fn sample() -> Floor {
  var floor = Floor()
  for name in ["A", "B", "out"] { floor.declare(name, :silo) }
  floor.declare("M", :mixer(5))
  floor.declare("main", :belt(60s, "out"))
  floor.declare("feeder", :belt(30s, "main"))
  floor.declare("short", :belt(80s, "out"))
  floor.fill("A", good("a", 100))
  floor.fill("B", good("b", 100))
  floor
}

fn Floor.lots_in(self, name: Str) -> List<Text> {
  :silo(silo) = @units[@position(name)] else panic("that's a silo")
  silo.layers.map(layer => if layer.powder is :delivery(lot) { lot } else { "rework" })
}

test "layers land in the order that they arrive, however long the wait between lines" {
  var floor = sample()
  for name in ["main", "feeder", "short"] { floor.set_running(name, true) }
  floor.draw("A", "feeder", 10)
  floor.draw("B", "short", 10)
  floor.run_for(1h)
  expect floor.lots_in("out") == ["b", "a"]
}

test "a layer waits on a stopped belt that a running one feeds" {
  var floor = sample()
  floor.set_running("feeder", true)
  floor.draw("A", "feeder", 10)
  floor.run_for(1h)
  floor.set_running("main", true)
  floor.run_for(59s)
  expect floor.lots_in("out") == []
  floor.run_for(1s)
  expect floor.lots_in("out") == ["a"]
}

test "a cleaning sends everything to waste" {
  var floor = sample()
  floor.draw("A", "main", 10)
  floor.draw("A", "M", 20)
  floor.draw("B", "waste", 1)
  for name in ["A", "main", "M", "out"] { floor.clean(name) }
  expect floor.waste.by_lot == Map.of_pairs([("a", 100), ("b", 1)])
}

test "what can't have happened is refused" {
  var floor = sample()
  expect floor.declare("A", :silo) fails Refusal { reason: "the name A is taken" }
  expect floor.declare("waste", :silo) fails Refusal { reason: "the name waste is taken" }
  expect floor.declare("C", :belt(1s, "C")) fails Refusal { reason: "C hasn't been declared" }
  expect floor.fill("M", good("a", 1)) fails Refusal { reason: "M isn't a silo" }
  expect floor.draw("M", "A", 1) fails Refusal { reason: "M isn't a silo" }
  expect floor.draw("A", "M", 101) fails Refusal { reason: "A holds only 0.1 kg" }
  expect floor.skim("M", 1) fails Refusal { reason: "M isn't a silo" }
  expect floor.skim("main", 1) fails Refusal { reason: "main isn't a silo" }
  expect floor.skim("waste", 1) fails Refusal { reason: "waste hasn't been declared" }
  expect floor.skim("A", 101) fails Refusal { reason: "A holds only 0.1 kg" }
  expect floor.set_running("A", true) fails Refusal { reason: "A isn't a belt" }
  expect floor.set_running("main", false) fails Refusal { reason: "main is already stopped" }
  expect floor.discharge("A") fails Refusal { reason: "A isn't a mixer" }
  expect floor.discharge("M") fails Refusal {
    reason: "M holds 0 kg, which is no more than the residue that it keeps",
  }
}
