// Reading a log that's cut off or damaged, or whose lines start or end in unusual ways.
import tasks
import server/scenarios
import ./entry
import ./plant { Plant }
import ./report
import ./tool { cut_off_in, morning_log, morning_report, refused, reported, run_tool }

// The whole line went on "and 5kg of B2", which is a batch of the bad lot.
test "a log that's cut off before a top-up gets no report" with scenarios {
  log = """
    silo north
    silo south
    mixer M keeps 0g
    2027-01-04T06:00:00Z fill north with 1t of K1
    2027-01-04T06:00:00Z fill south with 1t of K2
    2027-01-04T08:00:00Z draw 400kg from north to M
    2027-01-04T08:10:00Z batch B1 from M
    2027-01-04T08:20:00Z draw 100kg from south to M
    2027-01-04T08:30:00Z batch B2 from M
    2027-01-04T08:40:00Z bag 1-20 with 20kg of B1
    """
  expect run_tool("plant.log --lot K2 --mingling 200kg", log) == cut_off_in(10)
  expect run_tool("--lot K2 --mingling 200kg", input: log) == cut_off_in(10)
}

// The last lines can be cut inside a character, and so as to leave just a blank or a comment.
test "wherever a log is cut, it's refused as cut off unless that's between lines" with scenarios {
  log = (morning_log + " \t\n  # Thé end\n").replace("\n", each("\n", "\r\n"))
  for size in 1..=log.size {
    input = log.bytes[..size]
    result = run_tool("--lot BC-101 --mingling 0g", input: input)
    line_breaks = input.count(byte => byte == '\n')
    if input.last() != '\n' {
      expect result == cut_off_in(line_breaks + 1)
    } else if input.contains("BC-101") {
      expect (result.exit_code, result.stderr) == (0, "")
    } else {
      expect result == refused(1, "the log has no delivery of lot BC-101")
    }
  }
}

test "a bad line is reported ahead of a cut that comes after it" with scenarios {
  expect run_tool("--lot K --mingling 0g", input: "silo S\nsilo S\nsilo T")
    == refused(1, "line 2: the name S is taken")
}

test "a line may be longer than a read, and a log may start with a byte-order mark" with scenarios {
  options = "--lot BC-102 --mingling 200kg"
  comment = "#".repeat(200_000)
  expect run_tool(options, input: "\u{feff}{comment}\n{morning_log}") == reported(morning_report)
  expect run_tool(options, input: morning_log + comment) == cut_off_in(41)
  expect run_tool(options, input: "\u{feff}") == refused(1, "the log has no delivery of lot BC-102")
}

test "a printed log may have page breaks, and an export's lines may end in CR CR LF"
    with scenarios {
  log = [
    "silo clay\r\r\n",
    "mixer M1 keeps 0kg\n",
    "\u{c}\n",
    "\u{c}2027-01-04T06:00:00Z fill clay with 500kg of BC-101\n",
    "\r2027-01-04T06:01:00Z fill clay with 500kg of BC-102\n",
    "2027-01-04T06:02:00Z draw 600kg from clay to M1 \u{c}\t\n",
    "2027-01-04T06:03:00Z batch B1 from M1 # end of page\u{c}\r\n",
    " \u{c} 2027-01-04T06:04:00Z bag 1-24 with 25kg of B1\r\r\n",
  ].join("")
  expect run_tool("plant.log --lot BC-102 --mingling 100kg", log) == reported("""
    Lot BC-102, allowing 100 kg of mingling in each silo

    Verdict            Bags  Numbers
    affected             24  1-24
    possibly affected     0
    clear                 0

    Batch B1: affected
      600 kg from M1 at 2027-01-04T06:03:00Z
      BC-101  500 kg  83.3%
      BC-102  100 kg  16.7%

    Lot (kg)  Delivered  In equipment  Unbagged  Bagged  Waste
    BC-101          500             0         0     500      0
    BC-102          500           400         0     100      0
    All lots       1000           400         0     600      0

    """)

  for unended in ["\u{c}", "\r\r"] {
    expect run_tool("plant.log --lot BC-102 --mingling 0g", log + unended) == cut_off_in(9)
  }
}

// If the second fill were read as part of the comment, bag 1 would be called clear.
test "a comment can't swallow the next line" with scenarios {
  line_break = each("\r", "\u{b}", "\u{c}", "\u{85}", "\u{2028}", "\u{2029}")
  input = """
    silo S
    mixer M keeps 0g
    2027-01-04T06:00:00Z fill S with 1kg of good  # checked{line_break}2027-01-04T06:01:00Z fill S with 1kg of K
    2027-01-04T06:02:00Z draw 1kg from S to M
    2027-01-04T06:03:00Z batch B from M
    2027-01-04T06:04:00Z bag 1 with 1kg of B
    2027-01-04T06:05:00Z fill S with 1kg of K
    """
  expect run_tool("--lot K --mingling 100g", input: input)
    == refused(1, "line 3: the line has a line break that isn't LF or CR LF")
}

// Changes one byte of the example, or cuts it off there.
test "a damaged log is traced or refused, with no crash or hang" (position: u16, new_byte: u8?) {
  var input = copy morning_log.bytes
  index = Int(position) % input.size
  if new_byte is some(byte) { input[index] = byte } else { input.truncate(index) }
  _ = tasks.isolated(limits: tasks.Limits { cpu: :total(1s), memory: 1 << 28 }, () => {
    var plant = Plant("BC-102")
    for line in input.split('\n') {
      {
        if entry.parse(line) is some(parsed) { plant.apply(parsed) }
      } catch _ {
        return 0
      }
    }

    var size = 0
    report.write(plant, 0, text => { size += text.size })
    size
  })
}

test "times may have any offset, weights any unit, and bag numbers leading zeros" with scenarios {
  log = """
    # Monday, line 1
    silo clay
    mixer M1 keeps 0g
    belt C1 takes 120s to M1

    2027-01-04T07:00:00+01:00 fill clay with 0.5t of BC-101
    2027-01-04T07:10:00+01:00 fill clay with 500000g of BC-102  # off grade
    2027-01-04T09:00:00+01:00 start C1
    2027-01-04T08:00:00Z draw 250kg from clay to C1
    2027-01-04T03:02:00-05:00 batch B1 from M1
    2027-01-04T09:05:00+01:00 bag 007-016 with 25kg of B1
    2027-01-04T09:10:00+01:00 draw 500kg from clay to C1
    2027-01-04T09:20:00+01:00 batch B2 from M1
    2027-01-04T09:25:00+01:00 bag 0017-36 with 25kg of B2

    """
  expect run_tool("- --lot BC-102 --mingling 0.1t", input: log) == reported("""
    Lot BC-102, allowing 100 kg of mingling in each silo

    Verdict            Bags  Numbers
    affected             20  17-36
    possibly affected     0
    clear                10  7-16

    Batch B1: clear, unless mingling reaches 250.001 kg
      250 kg from M1 at 2027-01-04T08:02:00Z
      BC-101  250 kg  100.0%

    Batch B2: affected
      500 kg from M1 at 2027-01-04T08:20:00Z
      BC-101  250 kg  50.0%
      BC-102  250 kg  50.0%

    Lot (kg)  Delivered  In equipment  Unbagged  Bagged  Waste
    BC-101          500             0         0     500      0
    BC-102          500           250         0     250      0
    All lots       1000           250         0     750      0

    """)
}
