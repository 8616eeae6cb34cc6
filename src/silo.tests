import random
import ./blend { Blend }

fn good(grams: Grams) -> Layer { Layer.of_lot("good", grams, :unexposed) }
fn bad(grams: Grams) -> Layer { Layer.of_lot("bad", grams, :from_mingling(0)) }

fn near(grams: Grams, least: Grams) -> Layer {
  Layer { ..good(grams), exposure: :from_mingling(least) }
}

fn silo_of(layers: [Layer]) -> Silo {
  var silo = Silo()
  for layer in layers { silo.fill(layer) }
  silo
}

test "layers leave in the order they came" {
  var silo = silo_of([good(100), bad(50), good(100)])
  expect silo.draw(120) == [near(100, 1), bad(20)]
  expect silo.draw(40) == [bad(30), near(10, 1)]
  expect silo.grams() == 90
}

test "a bad layer can run ahead of its place, or lag behind it" {
  var silo = silo_of([good(100), bad(50), good(100)])
  expect silo.draw(60) == [near(60, 41)]
  _ = silo.draw(120)
  expect silo.draw(10) == [near(10, 31)]
}

test "a draw isn't exposed to a later fill" {
  var silo = silo_of([good(100)])
  expect silo.draw(99) == [good(99)]
  silo.fill(bad(50))
  expect silo.draw(1) == [near(1, 1)]
}

test "nothing lags behind in an empty silo, but one gram is enough to keep it exposed" {
  var emptied = silo_of([bad(50), good(10)]), nearly_emptied = copy emptied
  _ = emptied.draw(60)
  emptied.fill(good(5))
  expect emptied.draw(5) == [good(5)]

  _ = nearly_emptied.draw(59)
  nearly_emptied.fill(good(5))
  expect nearly_emptied.draw(6) == [near(1, 10), near(5, 11)]
}

test "the allowance applies afresh in each silo" {
  var silo = silo_of([near(10, 30), good(100)])
  expect silo.draw(20) == [near(10, 30), near(10, 30)]
  _ = silo.draw(40)
  expect silo.draw(10) == [near(10, 51)]
}

fn rework(good_grams: Grams, bad_grams: Grams) -> Layer {
  var lots = Blend()
  lots.add("good", good_grams)
  lots.add("bad", bad_grams)
  Layer.of_rework(lots, Frozen.of(Set.of(["B"])), :from_mingling(0))
}

test "a draw that cuts a blend takes its lots in proportion" {
  var silo = silo_of([good(10), rework(300, 100), good(10)])
  expect silo.draw(50) == [near(10, 1), rework(30, 10)]
  expect silo.draw(4) == [rework(3, 1)]
  expect silo.draw(360) == [rework(267, 89), near(4, 1)]
}

test "a piece of a blend is suspect even if its share of the bad lot is rounded to nothing" {
  var silo = silo_of([rework(999, 1)])
  expect silo.draw(10) == [rework(10, 0)]
  expect silo.draw(990) == [rework(989, 1)]
}

test "a skim takes the newest layers, and the next fill lies directly on what's left" {
  var silo = silo_of([bad(50), good(100), good(30), good(20)])
  expect silo.skim(130) == [good(80), good(30), good(20)]
  silo.fill(good(10))
  expect silo.draw(80) == [bad(50), near(20, 1), near(10, 21)]
}

test "a skim that cuts a blend takes its lots in proportion, and the rest is still suspect" {
  var silo = silo_of([rework(300, 100), good(10)])
  expect silo.skim(50) == [rework(30, 10), good(10)]
  expect silo.skim(359) == [rework(270, 89)]
  expect silo.draw(1) == [rework(0, 1)]
}

test "some of a skimmed layer may have sunk below the cut, and may lag into the next fill" {
  var silo = silo_of([good(100), bad(50)])
  _ = silo.skim(50)
  silo.fill(good(100))
  expect silo.draw(60) == [near(60, 41)]
  expect silo.draw(60) == [near(40, 1), near(20, 1)]
  expect silo.draw(10) == [near(10, 21)]
}

test "the further below a layer a skim goes, the more mingling it takes to leave any of it" {
  var silo = silo_of([good(100), bad(50)])
  _ = silo.skim(60)
  silo.fill(good(5))
  _ = silo.skim(25)
  silo.fill(good(100))
  expect silo.draw(60) == [near(60, 41)]
  expect silo.draw(50) == [near(10, 31), near(40, 31)]
  expect silo.draw(10) == [near(10, 41)]
}

test "a silo that's skimmed to nothing forgets even what was drawn, but not if a gram is left" {
  var emptied = silo_of([bad(50), good(10)])
  _ = emptied.draw(50)
  var nearly_emptied = copy emptied
  _ = emptied.skim(10)
  emptied.fill(good(5))
  expect emptied.draw(5) == [good(5)]

  _ = nearly_emptied.skim(9)
  nearly_emptied.fill(good(5))
  expect nearly_emptied.draw(6) == [near(1, 1), near(5, 2)]
}

// A gram in a real silo, and how many places it has moved each way.
data RealGram { is_bad: Bool, sunk: Int = 0, risen: Int = 0 }

// Has some neighbors change places. None sinks or rises by more than the allowance.
fn mingle(edit grams: List<RealGram>, allowance: Int, edit rng: random.Rng) {
  for upper in reverse 1..grams.size {
    if rng.below(3) > 0 and grams[upper].sunk < allowance and grams[upper - 1].risen < allowance {
      grams[upper].sunk += 1
      grams[upper - 1].risen += 1
      grams.swap(upper - 1, upper)
    }
  }
}

// How many places a real gram may move each way.
type Leeway = Int where 0 <= it <= 8

// This knows nothing of how a silo remembers. It just mingles the grams, and sees where they go.
test "however a silo is skimmed, a bad gram that really comes out of it is suspect" (
  seed: u32,
  allowance: Leeway,
) {
  var rng = random.new(seed), silo = Silo(), real = List<RealGram>()
  for _ in 0..200 {
    grams = 1 + rng.below(6)
    match rng.below(4) {
      0 | 1 => {
        is_bad = rng.below(5) == 0
        silo.fill(if is_bad { bad(grams) } else { good(grams) })
        real.grow_by(grams, RealGram { is_bad })
      }
      2 if grams <= real.size => {
        _ = silo.skim(grams)
        real.truncate(real.size - grams)
      }
      else => for _ in 0..min(grams, real.size) {
        piece = silo.draw(1)[0]
        if real.remove(0).is_bad { expect piece.exposure.is_suspect(allowance) }
      }
    }

    if rng.below(2) == 0 { mingle(edit real, allowance, edit rng) }
  }
}
