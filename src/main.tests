// These tests run the real main on a simulated machine.
import server/scenarios
import ./tool { morning_log, morning_report, refused, reported, run_tool }

const readme: Str = embed "../README.md"
const first_log: Str = embed "../examples/first.log"
const first_report: Str = embed "../examples/first.report"

test "the README's example runs as shown" with scenarios {
  options = "--lot BC-102 --mingling 200kg"
  expect run_tool("plant.log {options}", first_log) == reported(first_report)
  for shown in [first_log, "examples/first.log {options}", first_report] {
    expect readme.contains(shown)
  }
}

test "the morning's log is traced from a file, or from standard input" with scenarios {
  traced = reported(morning_report)
  options = "--lot BC-102 --mingling 200kg"
  expect run_tool("plant.log {options}", morning_log) == traced
  expect run_tool("- {options}", input: morning_log) == traced
  expect run_tool(options, input: morning_log.replace("\n", "\r\n")) == traced
}

test "there's no report for a log that can't be true, or for an unknown lot" with scenarios {
  overdrawn = morning_log + "2027-01-04T10:00:00Z draw 2t from clay to C1\n"
  expect run_tool("--lot BC-102 --mingling 0g", input: overdrawn)
    == refused(1, "line 41: clay holds only 1395 kg")
  expect run_tool("plant.log --lot bc-102 --mingling 0g", morning_log)
    == refused(1, "line 8: lot BC-102 could be another spelling of bc-102")
  expect run_tool("plant.log --lot BC-999 --mingling 0g", morning_log)
    == refused(1, "the log has no delivery of lot BC-999")
  expect run_tool("--lot K --mingling 0g") == refused(1, "the log has no delivery of lot K")
}

test "a wrong command line or a missing file exits with 2" with scenarios {
  expect run_tool("x --lot K --mingling 0g") == refused(2, "\"x\": no such file or folder")
  for options in ["--lot BC-102", "--mingling 0g", "--lot BC-102 --mingling 200"] {
    result = run_tool("plant.log {options}", morning_log)
    expect (result.exit_code, result.stdout) == (2, "")
  }
}

test "a wrong --mingling is told what a weight looks like" with scenarios {
  expect run_tool("plant.log --lot BC-102 --mingling 200", morning_log) == refused(
    2,
    "--mingling has to be a weight in whole grams, such as 500g, 25kg or 1.5t (see --help)",
  )
}

// If only the last one counted, the bags with the first lot would be called clear.
test "an option that's given twice is refused" with scenarios {
  expect run_tool("plant.log --lot FS-7 --lot BC-102 --mingling 0g", morning_log)
    == refused(2, "--lot was given twice (see --help)")
  expect run_tool("plant.log --mingling 1t --lot BC-102 --mingling 0g", morning_log)
    == refused(2, "--mingling was given twice (see --help)")
}
