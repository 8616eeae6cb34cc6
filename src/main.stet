// whichclay [LOG] --lot LOT --mingling WEIGHT
import cli
import io
import system
import ./entry { Refusal, refusal }
import ./plant { Plant }
import ./report
import ./weight

// Replays a plant's log, and reports which bags could contain a bad lot.
data Options {
  log: cli.FileOrDash?,  // the plant's log, or else standard input
  lot: Text,             // the lot that was off grade
  mingling: Text,        // how far out of turn material may leave a silo, such as 150kg
}

Options is cli.Cli {
  log as "LOG", lot as "--lot LOT", mingling as "--mingling WEIGHT"
}

// The log was read, but no report can be based on it.
type CannotTrace { message: Text }

const byte_order_mark = "\u{feff}"

// Returns the next line without its LF, or none at the end of the log. The library's ways of
// reading lines would pass a last one that has no line break, though what's missing may change its
// meaning.
fn read_whole_line(edit log: io.Reader) -> List<u8>? {
  var searched = 0
  while log.fill(searched + 1) > searched {
    invariant log.name == old log.name and log.end == old log.end
    invariant log.position() == (old log).position() and searched <= log.buffered().size

    if log.buffered()[searched..].find('\n') is some(at) {
      line = copy log.buffered()[..searched + at]
      log.skip(line.size + 1)
      return line
    }

    searched = log.buffered().size
  }

  if searched == 0 { return none }
  fail refusal(
    "the log may be cut off, since this line has no line break. If it's whole, end the line"
  )
}

fn replay(take log: io.Reader, bad_lot: Str) -> Plant {
  proved require log.position() == 0 and log.end == system.no_limit

  // A log that ends in the middle of a line is refused.
  claim never uses files except [files.read]
  claim every contents: List<u8> {
    if succeeds and io.holds(old log.name, contents) { contents.last() == '\n' }
  }

  // No line is passed over because it's malformed or can't be true.
  claim if succeeds { entry.parse never failed and Plant.apply never failed }

  // Each entry that's read is applied.
  claim after entry.parse(_) returned some(parsed) { Plant.apply(entry: parsed) called }
  claim if succeeds {
    result.bad_lot == bad_lot and result.delivered.grams_of(bad_lot) > 0
  }

  _ = log.fill(byte_order_mark.size)
  if log.buffered().starts_with(byte_order_mark) { log.skip(byte_order_mark.size) }

  var plant = Plant(bad_lot), line_number = 1
  {
    while read_whole_line(edit log) is some(line) {
      invariant log.name == old log.name and log.end == system.no_limit
      invariant every contents: List<u8> {
        if io.holds(log.name, contents) {
          log.position() <= contents.size
            and (plant.delivered.grams_of(bad_lot) == 0 or contents.get(log.position() - 1) == '\n')
        }
      }

      if entry.parse(line) is some(parsed) { plant.apply(parsed) }
      line_number += 1
    }
  } catch Refusal { reason } {
    fail CannotTrace { message: "line {line_number}: {reason}" }
  }

  // Otherwise a mistyped lot would clear every bag.
  if plant.delivered.grams_of(bad_lot) == 0 {
    fail CannotTrace { message: "the log has no delivery of lot {bad_lot}" }
  }

  plant
}

fn report_error(exit_code: u8, message: Str) -> u8 {
  io.report(exit_code, "whichclay: {system.unquoted_line(message)}")
}

fn main() -> u8 {
  // There's no report unless the whole log was accepted.
  claim before io.with_stdout(_) { replay returned _ }

  options = cli.read<Options>("whichclay", reject_repeats: true) catch e { return cli.report(e) }
  allowance = weight.parse(options.mingling) else {
    message = system.unquoted_line("--mingling has to be {weight.description}")
    return cli.report(cli.invalid("whichclay", message))
  }

  plant = replay(io.reader_or_stdin(options.log?.path()), options.lot) catch e {
    return match e {
      CannotTrace(failure) => report_error(1, failure.message)
      io.Error(reason) => report_error(2, "{reason}")
    }
  }

  io.with_stdout(print => report.write(plant, allowance, print)) catch e {
    return report_error(3, "the report is incomplete: {e}")
  }

  0
}
