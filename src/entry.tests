const noon = "1970-01-01T12:00:00Z"

fn event(words: Str) -> Event? {
  if parse("{noon} {words}") is some(:event(_, found)) { found } else { none }
}

fn reason(line: [u8]) -> Text {
  _ = parse(line) catch e { return e.reason }
  "accepted"
}

test "equipment is declared" {
  expect parse("silo S") == :declaration("S", :silo)
  expect parse("belt C takes 1m30s to M") == :declaration("C", :belt(90s, "M"))
  expect parse("mixer M keeps 4kg") == :declaration("M", :mixer(4000))
}

test "each kind of event is read" {
  expect event("fill S with 2t of K#1") == :fill("S", "K#1", 2_000_000)
  expect event("draw 5kg from S to C") == :draw("S", "C", 5000)
  expect event("skim 5kg from S") == :skim("S", 5000)
  expect event("start C") == :start("C")
  expect event("stop C") == :stop("C")
  expect event("batch B from M") == :batch("B", "M")
  expect event("scrap 1g of B") == :scrap("B", 1)
  expect event("rework 1kg of B to M") == :rework("B", "M", 1000)
  expect event("empty 7-9 to M") == :empty(BagRange { first: 7, last: 9 }, "M")
  expect event("clean M") == :clean("M")
  expect event("bag 7-9 with 2g of B")
    == :bag(BagRange { first: 7, last: 9 }, [Portion { batch: "B", grams: 2 }])
  expect event("bag 007 with 2g of A and 3g of B") == :bag(BagRange { first: 7, last: 7 }, [
    Portion { batch: "A", grams: 2 },
    Portion { batch: "B", grams: 3 },
  ])
}

const own_words = "and of with from to takes keeps waste silo belt mixer fill draw start stop "
  + "batch bag scrap rework empty skim clean 1g 7"

test "a word is a name by where it stands, even if it's one of the log's own" {
  for a in own_words.words() {
    expect parse("silo {a}") == :declaration(a, :silo)
    expect parse("mixer {a} keeps 1g") == :declaration(a, :mixer(1))
    expect event("start {a}") == :start(a)
    expect event("stop {a}") == :stop(a)
    expect event("clean {a}") == :clean(a)
    expect event("empty 7 to {a}") == :empty(BagRange { first: 7, last: 7 }, a)
    expect event("scrap 1g of {a}") == :scrap(a, 1)
    for b in own_words.words() {
      expect parse("belt {a} takes 1s to {b}") == :declaration(a, :belt(1s, b))
      expect event("fill {a} with 1g of {b}") == :fill(a, b, 1)
      expect event("draw 1g from {a} to {b}") == :draw(a, b, 1)
      expect event("rework 1g of {a} to {b}") == :rework(a, b, 1)
      expect event("batch {a} from {b}") == :batch(a, b)
      expect event("bag 7 with 1g of {a} and 2g of {b} and 3g of {a}")
        == :bag(BagRange { first: 7, last: 7 }, [
          Portion { batch: a, grams: 1 },
          Portion { batch: b, grams: 2 },
          Portion { batch: a, grams: 3 },
        ])
    }
  }
}

test "a time's offset counts" {
  expect parse("1970-01-01T02:00:00+01:00 stop C") == :event(Moment.epoch() + 1h, :stop("C"))
}

test "blank lines and comments are skipped" {
  expect parse(each("", " \t", "# silo S", "  #", "# silo S\r")) is none
  expect parse("\tsilo   S  # the tall one") == :declaration("S", :silo)
}

// A control code may end a line somewhere else, or mark where a write was lost, as a run of zeros
// does. Either way, what follows it wasn't meant as part of the comment.
test "a comment may hold any text, but no control code or line break" {
  for code in 0..=0xffff {
    char = Char.of(u32(code)) else continue
    is_text = code is 0x9 | 0x20..=0x7e | 0xa0..=0x2027 | 0x202a..=0xffff
    line = "silo S  # checked{char}{noon} clean S"
    expect (code, reason(line) == "accepted") == (code, is_text)
  }
}

test "a form feed or a CR is a blank at either end of a line, and is refused anywhere else" {
  line = "silo S # ok"
  blanks = each("", " ", "\t")
  for code in 0..=0xa0 {
    char = Char.of(u32(code)) else continue
    if char is '\t' | '\n' or unicode.category(char) != :control { continue }
    for at in 0..=line.size {
      is_blank = char is '\u{c}' | '\r' and (at == 0 or at == line.size)
      changed = "{line[..at]}{blanks}{char}{blanks}{line[at..]}"
      expect (changed, reason(changed) == "accepted") == (changed, is_blank)
    }
  }
}

test "a line that can't be read is refused with a reason" {
  expect reason([0xff]) == "the line isn't UTF-8"
  expect reason("silo \u{1b}[2J") == "the line has a control character"
  expect reason("hopper H") == "expected silo, belt, mixer, or the time of an event"
  expect reason("start C") == "expected: TIME start BELT"
  expect reason("silo S T") == "expected: silo NAME"
  expect reason("belt C takes 0s to M") == "0s isn't a travel time, such as 90s or 2m30s"
  expect reason("08:00 start C") == "08:00 isn't a time, such as 2027-01-04T08:30:00Z"
  expect reason(noon)
    == "expected fill, draw, skim, start, stop, batch, bag, scrap, rework, empty or clean"
  expect reason("{noon} scrap 0kg of B") == "the weight has to be more than 0"
  expect reason("{noon} rework 0kg of B to M") == "the weight has to be more than 0"
  expect reason("{noon} rework 1kg of B") == "expected: TIME rework WEIGHT of BATCH to PLACE"
  expect reason("{noon} skim 0kg from S") == "the weight has to be more than 0"
  expect reason("{noon} skim 1kg from S to M") == "expected: TIME skim WEIGHT from SILO"
  expect reason("{noon} empty 7") == "expected: TIME empty NUMBERS to PLACE"
  expect reason("{noon} empty 9-7 to M").starts_with("9-7 isn't a bag number")
  expect reason("{noon} scrap 5 of B").starts_with("5 isn't a weight")
}

test "a bag line needs rising numbers and whole portions" {
  numbers = each("9-7", "-7", "7-", "1-2-3", "x", "9223372036854775808")
  expect reason("{noon} bag {numbers} with 1g of B").starts_with("{numbers} isn't a bag number")

  portions = each("", "1g", "1g of B and", "and 1g of B", "1g of B 1g of A", "1g of and 1g of A")
  expect reason("{noon} bag 1 with {portions}").starts_with("expected: TIME bag")
}
