// These tests run the real main on a simulated machine.
import tasks
import server/scenarios
import ./model { Mistake, WrongLine }
import ./model_report { expected_report }
import ./tool { cut_off_in, refused, reported, run_tool }
import ./trial { SmallAllowance, Trial }

const morning_log: Str = embed "../examples/morning.log"
const morning_report: Str = embed "../examples/morning.report"

test "the example is traced from a file, or from standard input" with scenarios {
  traced = reported(morning_report)
  options = "--lot BC-102 --mingling 200kg"
  expect run_tool("plant.log {options}", morning_log) == traced
  expect run_tool("- {options}", input: morning_log) == traced
  expect run_tool(options, input: morning_log.replace("\n", "\r\n")) == traced
}

test "without a cleaning, residue reaches the last batch" with scenarios {
  input = morning_log.replace("2027-01-04T09:20:00Z clean M1", "")
  output = run_tool("--lot BC-102 --mingling 0kg", input: input).stdout
  expect output.contains("\naffected             59  1041-1099\npossibly affected     0\n")

  traces = run_tool("--lot BC-102 --mingling 0kg", input: input.replace("keeps 5kg", "keeps 0g"))
  expect traces.stdout.contains("Batch B5: possibly affected, by mixer residue\n")
}

test "a lot that hasn't left its silo is reported too" with scenarios {
  input = "silo S\n2027-01-04T06:00:00Z fill S with 1500g of K\n"
  expect run_tool("--lot K --mingling 1t", input: input).stdout == """
    Lot K, allowing 1000 kg of mingling in each silo

    Verdict            Bags  Numbers
    affected              0
    possibly affected     0
    clear                 0

    No batches were made.

    Lot (kg)  Delivered  In equipment  Unbagged  Bagged  Waste
    K               1.5           1.5         0       0      0
    All lots        1.5           1.5         0       0      0

    """
}

fn as_log(lines: [Text]) -> Text { lines.join("\n") + "\n" }

type Rounds = Int where 1 <= it <= 40

test "a generated log gets the model's report, word for word" (
  seed: u32,
  allowance: SmallAllowance,
  has_transfers: Bool,
  has_rework: Bool,
  has_skims: Bool,
  rounds: Rounds,
) with scenarios {
  var trial = Trial(seed, allowance, has_transfers, has_rework, has_skims)
  trial.play(rounds)
  result = run_tool("--lot bad --mingling {allowance}g", input: as_log(trial.model.lines))
  if trial.model.delivered.has("bad") {
    expect (result.exit_code, result.stderr) == (0, "")
    expect result.stdout.lines().map(line => line.words().list().join(" "))
      == expected_report(trial.model)
  } else {
    expect result == refused(1, "the log has no delivery of lot bad")
  }
}

test "a share that's too small to print isn't shown as nothing" with scenarios {
  input = """
    silo S
    mixer M keeps 0g
    2027-01-04T06:00:00Z fill S with 1g of K
    2027-01-04T06:00:00Z fill S with 9kg of L
    2027-01-04T06:00:00Z draw 2kg from S to M
    2027-01-04T06:00:00Z batch B from M

    """
  output = run_tool("--lot K --mingling 0g", input: input).stdout
  expect output.contains("Batch B: affected\n")
  expect output.contains("  K  0.001 kg   <0.1%\n")
}

test "there's no report for a log that can't be true, or for an unknown lot" with scenarios {
  overdrawn = morning_log + "2027-01-04T10:00:00Z draw 2t from clay to C1\n"
  expect run_tool("--lot BC-102 --mingling 0g", input: overdrawn)
    == refused(1, "line 41: clay holds only 1395 kg")
  expect run_tool("plant.log --lot bc-102 --mingling 0g", morning_log)
    == refused(1, "line 8: lot BC-102 could be another spelling of bc-102")
  expect run_tool("plant.log --lot BC-999 --mingling 0g", morning_log)
    == refused(1, "the log has no delivery of lot BC-999")
  expect run_tool("--lot K --mingling 0g") == refused(1, "the log has no delivery of lot K")
}

test "a generated log with one wrong line is refused at that line" (
  seed: u32,
  has_transfers: Bool,
  has_rework: Bool,
  has_skims: Bool,
  rounds: Rounds,
) with scenarios {
  var trial = Trial(seed, 0, has_transfers, has_rework, has_skims)
  trial.play(rounds)
  for mistake in Mistake.all {
    var wrong = trial.model.wrong_line(mistake)
    while wrong is none {
      trial.play(2)
      wrong = trial.model.wrong_line(mistake)
    }

    WrongLine { line, reason } = wrong else panic("the loop found one")
    at = trial.model.lines.size
    trial.play(2)
    input = as_log(trial.model.lines[..at] + [line] + trial.model.lines[at..])
    expect run_tool("--lot bad --mingling 0g", input: input)
      == refused(1, "line {at + 1}: {reason}")
  }
}

// The last lines can be cut inside a character, and so as to leave just a blank or a comment.
test "wherever a log is cut, it's refused as cut off unless that's between lines" with scenarios {
  log = (morning_log + " \t\n  # Thé end\n").replace("\n", each("\n", "\r\n"))
  for size in 1..=log.size {
    input = log.bytes[..size]
    result = run_tool("--lot BC-101 --mingling 0g", input: input)
    line_breaks = input.count(byte => byte == '\n')
    if input.last() != '\n' {
      expect result == cut_off_in(line_breaks + 1)
    } else if input.contains("BC-101") {
      expect (result.exit_code, result.stderr) == (0, "")
    } else {
      expect result == refused(1, "the log has no delivery of lot BC-101")
    }
  }
}

test "a bad line is reported ahead of a cut that comes after it" with scenarios {
  expect run_tool("--lot K --mingling 0g", input: "silo S\nsilo S\nsilo T")
    == refused(1, "line 2: the name S is taken")
}

test "a line may be longer than a read, and a log may start with a byte-order mark" with scenarios {
  options = "--lot BC-102 --mingling 200kg"
  comment = "#".repeat(200_000)
  expect run_tool(options, input: "\u{feff}{comment}\n{morning_log}") == reported(morning_report)
  expect run_tool(options, input: morning_log + comment) == cut_off_in(41)
  expect run_tool(options, input: "\u{feff}") == refused(1, "the log has no delivery of lot BC-102")
}

// If the second fill were read as part of the comment, bag 1 would be called clear.
test "a comment can't swallow the next line" with scenarios {
  line_break = each("\r", "\u{b}", "\u{c}", "\u{85}", "\u{2028}", "\u{2029}")
  input = """
    silo S
    mixer M keeps 0g
    2027-01-04T06:00:00Z fill S with 1kg of good  # checked{line_break}2027-01-04T06:01:00Z fill S with 1kg of K
    2027-01-04T06:02:00Z draw 1kg from S to M
    2027-01-04T06:03:00Z batch B from M
    2027-01-04T06:04:00Z bag 1 with 1kg of B
    2027-01-04T06:05:00Z fill S with 1kg of K
    """
  expect run_tool("--lot K --mingling 100g", input: input)
    == refused(1, "line 3: the line has a line break that isn't LF or CR LF")
}

// This makes the feldspar a second fill of BC-102, which would put the lot in every bag.
test "a fill of the bad lot in another spelling doesn't clear its bags" with scenarios {
  (spelling, shown) = each(
    ("bc-102", "bc-102"),
    ("BC-102\u{200b}", "BC-102<U+200B>"),
    ("BC\u{2013}102", "BC<U+2013>102"),
    ("BC-102#retested", "BC-102#retested"),
  )
  expect run_tool("--lot BC-102 --mingling 0g", input: morning_log.replace("FS-7", spelling))
    == refused(1, "line 10: lot {shown} could be another spelling of BC-102")
}

test "a wrong command line or a missing file exits with 2" with scenarios {
  expect run_tool("x --lot K --mingling 0g") == refused(2, "\"x\": no such file or folder")
  for options in ["--lot BC-102", "--mingling 0g", "--lot BC-102 --mingling 200"] {
    result = run_tool("plant.log {options}", morning_log)
    expect (result.exit_code, result.stdout) == (2, "")
  }
}

test "a wrong --mingling is told what a weight looks like" with scenarios {
  expect run_tool("plant.log --lot BC-102 --mingling 200", morning_log) == refused(
    2,
    "--mingling has to be a weight in whole grams, such as 500g, 25kg or 1.5t (see --help)",
  )
}

// If only the last one counted, the bags with the first lot would be called clear.
test "an option that's given twice is refused" with scenarios {
  expect run_tool("plant.log --lot FS-7 --lot BC-102 --mingling 0g", morning_log)
    == refused(2, "--lot was given twice (see --help)")
  expect run_tool("plant.log --mingling 1t --lot BC-102 --mingling 0g", morning_log)
    == refused(2, "--mingling was given twice (see --help)")
}

// Changes one byte of the example, or cuts it off there.
test "a damaged log is traced or refused, with no crash or hang" (position: u16, new_byte: u8?) {
  var input = copy morning_log.bytes
  index = Int(position) % input.size
  if new_byte is some(byte) { input[index] = byte } else { input.truncate(index) }
  _ = tasks.isolated(limits: tasks.Limits { cpu: :total(1s), memory: 1 << 28 }, () => {
    var plant = Plant("BC-102")
    for line in input.split('\n') {
      {
        if entry.parse(line) is some(parsed) { plant.apply(parsed) }
      } catch _ {
        return 0
      }
    }

    var size = 0
    report.write(plant, 0, text => { size += text.size })
    size
  })
}
