import server/scenarios
import ./finding { Verdict }
import ./replay { replay, verdicts }
import ./tool { morning_log, refused, reported, run_tool }

test "a Turkish spelling of the bad lot is refused" with scenarios {
  (first, second, bad_lot, message) = each(
    ("sarı-1", "SARI-1", "SARI-1", "line 3: lot sarı-1 could be another spelling of SARI-1"),
    ("kil-1", "KİL-1", "kil-1", "line 7: lot KİL-1 could be another spelling of kil-1"),
    (
      "KİL-1",
      "ki\u{307}l-1",
      "KİL-1",
      "line 7: lot ki<U+0307>l-1 could be another spelling of KİL-1",
    ),
  )
  log = """
    silo clay
    mixer M1 keeps 0kg
    2027-01-04T06:00:00Z fill clay with 1t of {first}
    2027-01-04T06:01:00Z draw 1t from clay to M1
    2027-01-04T06:02:00Z batch B1 from M1
    2027-01-04T06:03:00Z bag 1-40 with 25kg of B1
    2027-01-04T06:04:00Z fill clay with 1t of {second}

    """
  expect run_tool("plant.log --lot {bad_lot} --mingling 0g", log) == refused(1, message)
}

test "other lots are still told apart by their exact names" with scenarios {
  log = """
    silo clay
    mixer M1 keeps 0kg
    2027-01-04T06:00:00Z fill clay with 300kg of sarı-1
    2027-01-04T06:01:00Z fill clay with 200kg of SARI-1
    2027-01-04T06:02:00Z fill clay with 500kg of KİL-20
    2027-01-04T06:03:00Z fill clay with 500kg of KİL-2
    2027-01-04T06:04:00Z draw 500kg from clay to M1
    2027-01-04T06:05:00Z batch B1 from M1
    2027-01-04T06:06:00Z bag 1-20 with 25kg of B1
    2027-01-04T06:07:00Z draw 1t from clay to M1
    2027-01-04T06:08:00Z batch B2 from M1
    2027-01-04T06:09:00Z bag 21-60 with 25kg of B2

    """
  expect run_tool("plant.log --lot KİL-2 --mingling 200kg", log) == reported("""
    Lot KİL-2, allowing 200 kg of mingling in each silo

    Verdict            Bags  Numbers
    affected             40  21-60
    possibly affected     0
    clear                20  1-20

    Batch B1: clear, unless mingling reaches 500.001 kg
      500 kg from M1 at 2027-01-04T06:05:00Z
      SARI-1  200 kg  40.0%
      sarı-1  300 kg  60.0%

    Batch B2: affected
      1000 kg from M1 at 2027-01-04T06:08:00Z
      KİL-2   500 kg  50.0%
      KİL-20  500 kg  50.0%

    Lot (kg)  Delivered  In equipment  Unbagged  Bagged  Waste
    sarı-1          300             0         0     300      0
    SARI-1          200             0         0     200      0
    KİL-20          500             0         0     500      0
    KİL-2           500             0         0     500      0
    All lots       1500             0         0    1500      0

    """)
}

// This makes the feldspar a second fill of BC-102, which would put the lot in every bag.
test "a fill of the bad lot in another spelling doesn't clear its bags" with scenarios {
  (spelling, shown) = each(
    ("bc-102", "bc-102"),
    ("BC-102\u{200b}", "BC-102<U+200B>"),
    ("BC\u{2013}102", "BC<U+2013>102"),
    ("BC-102#retested", "BC-102#retested"),
  )
  expect run_tool("--lot BC-102 --mingling 0g", input: morning_log.replace("FS-7", spelling))
    == refused(1, "line 10: lot {shown} could be another spelling of BC-102")
}

// What can happen to a name on its way through a keyboard, a spreadsheet or a web page.
type Slip =
  | other_case
  | turkish_case
  | other_dash
  | full_width
  | split_accents
  | invisible
  | stuck_comment

const dashes: List<Text> = ["\u{2010}", "\u{2011}", "\u{2013}", "\u{2014}", "\u{2212}"]
const invisibles: List<Text> = ["\u{a0}", "\u{ad}", "\u{200b}", "\u{202f}", "\u{3164}", "\u{feff}"]

const lots: List<Text> = ["BC-102", "BC-10", "BC-1-02", "BC-10-2", "Thé-7", "The-7", "K#1", "K#2"]
  + ["Sarı-1", "Sar-1", "KİL-1", "Kíl-1", "Siż-1", "Siz-1"]

// Turkish pairs i with İ, and ı with I.
fn turkish_upper(name: Str) -> Text { unicode.upper(name.replace("i", "İ")) }
fn turkish_lower(name: Str) -> Text { unicode.lower(name.replace("İ", "i").replace("I", "ı")) }

fn with_slip(name: Str, slip: Slip, choice: u8) -> Text {
  chars = name.char_list().map(char => "{char}")
  at = Int(choice) % (chars.size + 1)
  match slip {
    :other_case => unicode.lower(chars[..at].join("")) + unicode.upper(chars[at..].join(""))
    :turkish_case => turkish_lower(chars[..at].join("")) + turkish_upper(chars[at..].join(""))
    :other_dash => name.replace("-", dashes[Int(choice) % dashes.size])
    :full_width => name.replace("1", "１").replace("K", "Ｋ")
    :split_accents => unicode.nfd(name)
    :invisible =>
      chars[..at].join("") + invisibles[Int(choice) % invisibles.size] + chars[at..].join("")
    :stuck_comment => "{name}#note"
  }
}

// Returns none if the fill is refused.
fn verdict_on_fill(lot: Str, bad_lot: Str) -> Verdict? {
  events: List<Text> = [
    "00 fill S with 1kg of {lot}",
    "00 draw 1kg from S to M",
    "00 batch B from M",
  ]
  plant = replay(events, bad_lot) catch _ { return none }
  verdicts(plant, 0)[0]
}

test "however the bad lot's name has slipped, it's never clear" (
  which: u8,
  slips: List<(Slip, u8)>,
) {
  bad_lot = lots[Int(which) % lots.size]
  var name = copy bad_lot
  for (slip, choice) in slips { name = with_slip(name, slip, choice) }
  expect verdict_on_fill(name, bad_lot) != :clear
}

test "the bad lot is never clear in another case, whatever its letters and accents" {
  accent = each("", "\u{301}", "\u{307}", "\u{323}")
  var missed = List<Text>()
  for code in 0..=0x1ffff {
    letter = Char.of(u32(code)) else continue
    if not unicode.is_upper(letter) and not unicode.is_lower(letter) { continue }

    // Unicode has accents split off first, or one on ᾳ would move to the Ι of its capital, ΑΙ.
    name = unicode.nfd("{letter}{accent}-1")
    for other in [
      unicode.upper(name),
      unicode.lower(name),
      turkish_upper(name),
      turkish_lower(name),
    ] {
      if verdict_on_fill(other, name) == :clear or verdict_on_fill(name, other) == :clear {
        missed.push("{name} as {other}")
      }
    }
  }

  expect missed == []
}

test "a lot that's really another is accepted, however it's spelled" (slip: Slip, choice: u8) {
  for bad_lot in lots {
    for lot in lots {
      if lot == bad_lot {
        expect verdict_on_fill(lot, bad_lot) == :affected
      } else {
        expect verdict_on_fill(with_slip(lot, slip, choice), bad_lot) == :clear
      }
    }
  }
}

test "a lot that's asked for without its dash isn't found" with scenarios {
  log = """
    silo clay
    mixer M1 keeps 0kg
    2027-01-04T08:00:00Z fill clay with 1t of BC-102
    2027-01-04T08:02:00Z draw 500kg from clay to M1
    2027-01-04T08:04:00Z batch B1 from M1
    2027-01-04T08:06:00Z bag 5-12 with 25kg of B1
    2027-01-04T08:08:00Z empty 5-8 to clay

    """
  expect run_tool("plant.log --lot BC102 --mingling 200kg", log)
    == refused(1, "the log has no delivery of lot BC102")
}
