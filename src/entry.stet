// What a line of the plant's log can say, and how it's read. Whether it can be true is for the
// plant to decide.
import time
import unicode
import ./bag_range { BagRange }
import ./belt { TravelTime }
import ./blend { Lot }
import ./weight { Grams }

pub type Name = Text
pub type Amount = Grams where it > 0

// What one batch gives to each bag of a range.
pub data Portion { batch: Name, grams: Amount }

pub type Equipment = silo | belt(travel_time: TravelTime, destination: Name) | mixer(residue: Grams)

pub type Event =
  | fill(silo: Name, lot: Lot, grams: Amount)
  | draw(silo: Name, destination: Name, grams: Amount)
  | skim(silo: Name, grams: Amount)
  | start(belt: Name)
  | stop(belt: Name)
  | batch(name: Name, mixer: Name)
  | bag(numbers: BagRange, portions: List<Portion>)
  | scrap(batch: Name, grams: Amount)
  | rework(batch: Name, destination: Name, grams: Amount)
  | empty(numbers: BagRange, destination: Name)
  | clean(equipment: Name)

pub type Entry = declaration(Name, Equipment) | event(Moment, Event)

// Why a line can't be read, or can't be true.
pub data Refusal { reason: Text }

pub fn refusal(reason: Str) -> Refusal { Refusal { reason } }

// How each kind of line is written, for the message about one that isn't.
table Keyword | form: Str {
  silo        | "silo NAME"
  belt        | "belt NAME takes DURATION to PLACE"
  mixer       | "mixer NAME keeps WEIGHT"
  fill        | "TIME fill SILO with WEIGHT of LOT"
  draw        | "TIME draw WEIGHT from SILO to PLACE"
  skim        | "TIME skim WEIGHT from SILO"
  start       | "TIME start BELT"
  stop        | "TIME stop BELT"
  batch       | "TIME batch NAME from MIXER"
  bag         | "TIME bag NUMBERS with WEIGHT of BATCH [and WEIGHT of BATCH]..."
  scrap       | "TIME scrap WEIGHT of BATCH"
  rework      | "TIME rework WEIGHT of BATCH to PLACE"
  empty       | "TIME empty NUMBERS to PLACE"
  clean       | "TIME clean EQUIPMENT"
}

const other_line_breaks: List<Text> = ["\r", "\u{b}", "\u{c}", "\u{85}", "\u{2028}", "\u{2029}"]

// Returns none for a line that's blank, or only a comment.
pub fn parse(line: [u8]) -> Entry? {
  // This trims form feeds and CRs too, which printed logs and some exports have around a line.
  text = (line.utf8() else fail refusal("the line isn't UTF-8")).trim()

  all_words = text.words().list()
  words = all_words[..(all_words.find_where(word => word.starts_with("#")) else all_words.size)]
  if not text.bytes.all(byte => byte is ' '..='~') { check_characters(text, words) }
  if words.is_empty() { return none }

  if words[0][0].is_digit() { return :event(parse_time(words[0]), parse_event(words[1..])) }
  match words {
    ["silo", name] => :declaration(name, :silo)
    ["belt", name, "takes", duration, "to", place] =>
      :declaration(name, :belt(parse_travel_time(duration), place))
    ["mixer", name, "keeps", residue] => :declaration(name, :mixer(parse_weight(residue)))
    else => fail malformed(words, "expected silo, belt, mixer, or the time of an event")
  }
}

// A line that's all printable ASCII would pass, so it can skip this.
fn check_characters(text: Str, words: [Str]) {
  // What looks like the next line would otherwise be skipped, if this one ends in a comment.
  if other_line_breaks.any(line_break => text.contains(line_break)) {
    fail refusal("the line has a line break that isn't LF or CR LF")
  }

  // A control code in a comment can hide an event too. Names are printed in the report, so they
  // can't have a direction mark either, which could disguise it.
  if text.chars.any(char => char != '\t' and unicode.category(char) == :control)
      or words.any(word => word.chars.any(char => char.is_unsafe_to_print())) {
    fail refusal("the line has a control character")
  }
}

fn parse_event(words: [Str]) -> Event {
  match words {
    ["fill", silo, "with", amount, "of", lot] => :fill(silo, lot, parse_amount(amount))
    ["draw", amount, "from", silo, "to", place] => :draw(silo, place, parse_amount(amount))
    ["skim", amount, "from", silo] => :skim(silo, parse_amount(amount))
    ["start", name] => :start(name)
    ["stop", name] => :stop(name)
    ["batch", name, "from", mixer] => :batch(name, mixer)
    ["bag", numbers, "with", ..] => :bag(parse_bag_range(numbers), parse_portions(words[3..]))
    ["scrap", amount, "of", batch] => :scrap(batch, parse_amount(amount))
    ["rework", amount, "of", batch, "to", place] => :rework(batch, place, parse_amount(amount))
    ["empty", numbers, "to", place] => :empty(parse_bag_range(numbers), place)
    ["clean", name] => :clean(name)
    else => fail malformed(
      words,
      "expected fill, draw, skim, start, stop, batch, bag, scrap, rework, empty or clean",
    )
  }
}

// Shows the right form if the first word is a keyword.
fn malformed(words: [Str], otherwise: Str) -> Refusal {
  if words.first() is some(word) and Keyword.from_name(word) is some(keyword) {
    return refusal("expected: {keyword.form}")
  }

  refusal(otherwise)
}

// The words are taken by position, since a batch may itself be named `and`.
fn parse_portions(words: [Str]) -> List<Portion> {
  var portions = List<Portion>(), rest = words
  loop {
    [amount, "of", batch] | [amount, "of", batch, "and", ..] =
      rest else fail refusal("expected: {Keyword.bag.form}")
    portions.push(Portion { batch, grams: parse_amount(amount) })
    if rest.size == 3 { return portions }
    rest = rest[4..]
  }
}

fn parse_time(word: Str) -> Moment {
  time.parse(word) else fail refusal("{word} isn't a time, such as 2027-01-04T08:30:00Z")
}

fn parse_travel_time(word: Str) -> TravelTime {
  if time.parse_duration(word) is some(duration) and duration > 0s { return duration }
  fail refusal("{word} isn't a travel time, such as 90s or 2m30s")
}

fn parse_weight(word: Str) -> Grams {
  weight.parse(word) else fail refusal("{word} isn't {weight.description}")
}

fn parse_amount(word: Str) -> Amount {
  Amount.of(parse_weight(word)) else fail refusal("the weight has to be more than 0")
}

fn parse_bag_range(word: Str) -> BagRange {
  bag_range.parse(word)
    else fail refusal("{word} isn't a bag number or a rising range, such as 1001-1040")
}
