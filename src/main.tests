// These tests run the real main on a simulated machine.
import server/scenarios
import ./model_log { Mistake, WrongLine }
import ./model_report { expected_report }
import ./tool { morning_log, morning_report, refused, reported, run_tool }
import ./trial { SmallAllowance, Trial }

test "the example is traced from a file, or from standard input" with scenarios {
  traced = reported(morning_report)
  options = "--lot BC-102 --mingling 200kg"
  expect run_tool("plant.log {options}", morning_log) == traced
  expect run_tool("- {options}", input: morning_log) == traced
  expect run_tool(options, input: morning_log.replace("\n", "\r\n")) == traced
}

fn as_log(lines: [Text]) -> Text { lines.join("\n") + "\n" }

type Rounds = Int where 1 <= it <= 40

test "a generated log gets the model's report, word for word" (
  seed: u32,
  allowance: SmallAllowance,
  has_transfers: Bool,
  has_rework: Bool,
  has_skims: Bool,
  rounds: Rounds,
) with scenarios {
  var trial = Trial(seed, allowance, has_transfers, has_rework, has_skims)
  trial.play(rounds)
  result = run_tool("--lot bad --mingling {allowance}g", input: as_log(trial.log.lines))
  if trial.log.model.delivered.has("bad") {
    expect (result.exit_code, result.stderr) == (0, "")
    expect result.stdout.lines().map(line => line.words().list().join(" "))
      == expected_report(trial.log.model)
  } else {
    expect result == refused(1, "the log has no delivery of lot bad")
  }
}

test "there's no report for a log that can't be true, or for an unknown lot" with scenarios {
  overdrawn = morning_log + "2027-01-04T10:00:00Z draw 2t from clay to C1\n"
  expect run_tool("--lot BC-102 --mingling 0g", input: overdrawn)
    == refused(1, "line 41: clay holds only 1395 kg")
  expect run_tool("plant.log --lot bc-102 --mingling 0g", morning_log)
    == refused(1, "line 8: lot BC-102 could be another spelling of bc-102")
  expect run_tool("plant.log --lot BC-999 --mingling 0g", morning_log)
    == refused(1, "the log has no delivery of lot BC-999")
  expect run_tool("--lot K --mingling 0g") == refused(1, "the log has no delivery of lot K")
}

test "a generated log with one wrong line is refused at that line" (
  seed: u32,
  has_transfers: Bool,
  has_rework: Bool,
  has_skims: Bool,
  rounds: Rounds,
) with scenarios {
  var trial = Trial(seed, 0, has_transfers, has_rework, has_skims)
  trial.play(rounds)
  for mistake in Mistake.all {
    var wrong = trial.log.wrong_line(mistake)
    while wrong is none {
      trial.play(2)
      wrong = trial.log.wrong_line(mistake)
    }

    WrongLine { line, reason } = wrong else panic("the loop found one")
    at = trial.log.lines.size
    trial.play(2)
    input = as_log(trial.log.lines[..at] + [line] + trial.log.lines[at..])
    expect run_tool("--lot bad --mingling 0g", input: input)
      == refused(1, "line {at + 1}: {reason}")
  }
}

test "a wrong command line or a missing file exits with 2" with scenarios {
  expect run_tool("x --lot K --mingling 0g") == refused(2, "\"x\": no such file or folder")
  for options in ["--lot BC-102", "--mingling 0g", "--lot BC-102 --mingling 200"] {
    result = run_tool("plant.log {options}", morning_log)
    expect (result.exit_code, result.stdout) == (2, "")
  }
}

test "a wrong --mingling is told what a weight looks like" with scenarios {
  expect run_tool("plant.log --lot BC-102 --mingling 200", morning_log) == refused(
    2,
    "--mingling has to be a weight in whole grams, such as 500g, 25kg or 1.5t (see --help)",
  )
}

// If only the last one counted, the bags with the first lot would be called clear.
test "an option that's given twice is refused" with scenarios {
  expect run_tool("plant.log --lot FS-7 --lot BC-102 --mingling 0g", morning_log)
    == refused(2, "--lot was given twice (see --help)")
  expect run_tool("plant.log --mingling 1t --lot BC-102 --mingling 0g", morning_log)
    == refused(2, "--mingling was given twice (see --help)")
}
