// timeline [OPTIONS] LOG [OPTIONS] LOG ...
//
// Reads the logs and prints one timeline. Only this module touches files and the clock.
import cli
import io
import printf
import time
import ./ahead { BadAhead }
import ./logs { Source, Unreadable }
import ./messages { Ambiguous }
import ./options { BadOption, LogOptions, Options }
import ./report
import ./timeline { AheadConflict, Assumptions, Circle, Conflict, OutOfRange, Timeline }

table Exit      | code: u8 {
  contradiction | 1
  bad_input     | 2
  lost_output   | 3
}

data Failure { exit: Exit, message: Text }

fn bad_input(take message: Text) -> Failure { Failure { exit: :bad_input, message } }

fn contradiction(evidence: Str) -> Failure {
  Failure { exit: :contradiction, message: "contradiction: {evidence}" }
}

fn read_source(log: LogOptions) -> Source {
  name = printf.replace_control_chars(log.file.text())
  format = log.settings.format else fail BadOption { message: "{name} needs a --format" }
  var lines = List<List<u8>>()
  io.reader(log.file.path()).each_line(line => lines.push(line))
  Source {
    name,
    lines,
    format,
    date_in: log.settings.date_in,
    zone: log.settings.zone,
    rules: log.settings.rules,
    machine: log.settings.machine,
    wander: log.settings.wander,
    ahead: log.settings.ahead,
  }
}

fn read_sources(logs: [LogOptions]) -> List<Source> {
  var sources = List<Source>()
  for i, log in logs {
    sources.push(read_source(log))
    for j in 0..i {
      if io.is_same_file(logs[j].file.path(), log.file.path()) {
        fail BadOption { message: "{sources[j].name} and {sources[i].name} are the same log" }
      }
    }
  }

  sources
}

fn run(options: Options) {
  sources = read_sources(options.logs()) catch e {
    fail match e {
      BadOption(problem) => bad_input(problem.message)
      io.Error(problem) => bad_input(problem.unquoted())
    }
  }

  assumed = Assumptions {
    today: time.date(Clock.now()),
    near: options.near,
    max_skew: options.max_skew,
    skips_ambiguous: options.skip_ambiguous,
  }

  merged = Timeline.of(sources, assumed) catch e {
    fail match e {
      BadAhead(problem) => bad_input(report.bad_ahead(sources, problem))
      Unreadable(problem) => bad_input(report.unreadable(sources, problem))
      Ambiguous(problem) => bad_input(report.ambiguous(sources, problem))
      Circle(circle) => contradiction(report.circle(sources, circle))
      Conflict(conflict) => contradiction(report.conflict(sources, conflict))
      AheadConflict(conflict) => contradiction(report.ahead_conflict(sources, conflict))
      OutOfRange(problem) => bad_input(report.out_of_range(sources, problem.place))
    }
  }

  io.with_stdout(add => report.write(sources, merged, add)) catch e {
    fail Failure { exit: :lost_output, message: "the timeline is incomplete: {e.text()}" }
  }
}

fn main() -> u8 {
  options = cli.read<Options>("timeline") catch e { return cli.report(e) }
  run(options) catch failure {
    io.print_error("timeline: {failure.message}")
    return failure.exit.code
  }

  0
}
