// timeline [OPTIONS] LOG [OPTIONS] LOG ...
//
// Reads the logs and prints one timeline. Only this module touches files and the clock.
import cli
import io
import printf
import time
import ./ahead { BadAhead }
import ./dating { Unreadable }
import ./merge { Circle }
import ./messages { Ambiguous }
import ./options { BadOption, NamedLog, Options }
import ./report
import ./sources { Source }
import ./timeline { AheadConflict, Assumptions, Conflict, OutOfRange, Timeline }

table Exit      | code: u8 {
  contradiction | 1
  bad_input     | 2
  lost_output   | 3
}

data Failure { exit: Exit, message: Text }

fn bad_input(take message: Text) -> Failure { Failure { exit: :bad_input, message } }

fn contradiction(evidence: Str) -> Failure {
  Failure { exit: :contradiction, message: "contradiction: {evidence}" }
}

const byte_order_mark = "\u{feff}"

// Returns a log's lines, and whether the last one has no line ending.
fn read_lines(path: Path) -> (List<List<u8>>, Bool) {
  var reader = io.reader(path), lines = List<List<u8>>(), is_cut = false
  _ = reader.fill(byte_order_mark.size)
  var start = if reader.buffered().starts_with(byte_order_mark) { byte_order_mark.size } else { 0 }
  while reader.read_line() is some(line) {
    is_cut = reader.position() == start + line.size
    start = reader.position()
    lines.push(line)
  }

  (lines, is_cut)
}

fn read_source(log: NamedLog) -> Source {
  name = printf.replace_control_chars(log.file.text())
  format = log.options.format else fail BadOption { message: "{name} needs a --format" }
  (lines, is_cut) = read_lines(log.file.path())
  Source { name, lines, is_cut, format, settings: log.options.settings }
}

fn read_sources(logs: [NamedLog]) -> List<Source> {
  var sources = List<Source>()
  for i, log in logs {
    sources.push(read_source(log))
    for j in 0..i {
      if io.is_same_file(logs[j].file.path(), log.file.path()) {
        fail BadOption { message: "{sources[j].name} and {sources[i].name} are the same log" }
      }
    }
  }

  sources
}

fn run(options: Options) {
  sources = read_sources(options.logs()) catch e {
    fail match e {
      BadOption(problem) => bad_input(problem.message)
      io.Error(problem) => bad_input(problem.unquoted())
    }
  }

  assumed = Assumptions {
    today: time.date(Clock.now()),
    near: options.near,
    max_skew: options.max_skew,
    skips_ambiguous: options.skip_ambiguous,
  }

  merged = Timeline.of(sources, assumed) catch e {
    fail match e {
      BadAhead(problem) => bad_input(report.bad_ahead(sources, problem))
      Unreadable(problem) => bad_input(report.unreadable(sources, problem))
      Ambiguous(problem) => bad_input(report.ambiguous(sources, problem))
      Circle(circle) => contradiction(report.circle(sources, circle))
      Conflict(conflict) => contradiction(report.conflict(sources, conflict))
      AheadConflict(conflict) => contradiction(report.ahead_conflict(sources, conflict))
      OutOfRange(problem) => bad_input(report.out_of_range(sources, problem.place))
    }
  }

  io.with_stdout(add => report.write(sources, merged, add)) catch e {
    fail Failure { exit: :lost_output, message: "the timeline is incomplete: {e.text()}" }
  }
}

fn main() -> u8 {
  options = cli.read<Options>("timeline") catch e { return cli.report(e) }
  run(options) catch failure {
    io.print_error("timeline: {failure.message}")
    return failure.exit.code
  }

  0
}
