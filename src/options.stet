// The command line. An option before the first log applies to every log, and one after a log
// applies to that log alone.

import cli
import system
import time
import zone { Zone }
import ./formats { DateFormat }
import ./logs { Role, Rule }
import ./patterns { Expression }
import ./zones

// Merges logs from several machines into one timeline.
// An option about logs applies to all of them if it's before the first LOG, or else to the LOG
// that it follows.
pub data Options {
  arguments: List<Argument>,
  near: time.Date?,      // put logs that have no years near this date, such as 2026-12-31
  max_skew: Duration?,   // no two clocks ever disagree by more than this
  skip_ambiguous: Bool,  // leave out identifiers that several logs sent, instead of stopping
}

pub type Argument =
  | log(cli.File)
  | format(Text)                 // the date's format, as for strptime, with %f for a fraction
  | date_in(cli.AnyText)         // the date is this (group), and doesn't start the line
  | zone(Text)                   // dates are local times there, such as Europe/Berlin or +05:30
  | machine(Text)                // logs with the same NAME share one clock
  | wander(Duration)             // how much a clock's error may change, such as 50ms
  | ahead(cli.AnyText)           // after a LOG: its clock minus the first's, such as 41s or -2.5s
  | sent(Text, cli.AnyText)      // a matching line sent the message that the (group) names
  | received(Text, cli.AnyText)  // a matching line received it, if it's of the same KIND

pub Options is cli.Cli { near as "--near DATE", max_skew as "--max-skew DURATION" }

pub Argument is cli.Cli {
  log as "LOG",
  format as "-f --format FORMAT",
  date_in as "--date-in REGEX",
  zone as "--zone ZONE",
  machine as "--machine NAME",
  wander as "--wander DURATION",
  ahead as "--ahead DURATION",
  sent as "-s --sent KIND REGEX",
  received as "-r --received KIND REGEX"
}

pub data BadOption { message: Text }

// What the options say about one log.
pub data Settings {
  format: DateFormat? = none,
  date_in: Expression? = none,
  zone: Zone? = none,
  rules: List<Rule> = [],
  machine: Text? = none,
  wander: Duration = 0s,
  ahead: Duration? = none,
}

pub data LogOptions { file: cli.File, settings: Settings }

fn parse_format(text: Str) -> DateFormat {
  DateFormat.parse(text) catch problem {
    fail BadOption { message: "the format '{text}' {problem.message}" }
  }
}

fn parse_expression(text: cli.AnyText) -> Expression {
  bytes = system.raw_name_bytes(text.text())
  written = bytes.utf8() else fail BadOption {
    message: "can't use the expression '{bytes.utf8_lossy()}': it isn't UTF-8",
  }

  Expression.parse(written) catch problem {
    fail BadOption { message: "can't use the expression '{written}': {problem.message}" }
  }
}

fn parse_zone(text: Str) -> Zone {
  zones.parse(text) else fail BadOption {
    message: "the zone '{text}' isn't an IANA name, such as Europe/Berlin, "
      + "or an offset of less than a day, such as +05:30",
  }
}

// cli refuses a negative Duration, so it's given just what follows the sign.
data Unsigned { length: Duration }

Unsigned is cli.Cli

fn parse_ahead(text: Str) -> Duration {
  unsigned = cli.parse<Unsigned>("timeline", ["--length={text.trim_prefix("-")}"]) catch _ {
    fail BadOption { message: "--ahead has to be a length of time, such as 41s, 1m5s or -2.5s" }
  }

  if text.starts_with("-") { -unsigned.length } else { unsigned.length }
}

fn Settings.set_ahead(edit self, amount: Duration) {
  if @ahead is some(earlier) and earlier != amount {
    fail BadOption { message: "--ahead gives two different amounts after one log" }
  }

  @ahead = amount
}

fn Settings.add_rule(edit self, role: Role, kind: Str, expression: cli.AnyText) {
  rule = Rule { role, kind, expression: parse_expression(expression) }
  @rules.push(rule)
}

pub fn Options.logs(self) -> List<LogOptions> {
  var common = Settings {}, logs = List<LogOptions>()
  for argument in @arguments {
    if argument is :ahead(_) and logs.is_empty() {
      fail BadOption { message: "--ahead has to follow the log whose clock it corrects" }
    }

    edit settings = if logs.is_empty() { common } else { logs[logs.size - 1].settings }
    match argument {
      :log(file) => logs.push(LogOptions { file, settings: common })
      :format(text) => settings.format = parse_format(text)
      :date_in(expression) => settings.date_in = parse_expression(expression)
      :zone(text) => settings.zone = parse_zone(text)
      :machine(name) => settings.machine = name
      :wander(length) => settings.wander = length
      :ahead(text) => settings.set_ahead(parse_ahead(text.text()))
      :sent(kind, expression) => settings.add_rule(:sent, kind, expression)
      :received(kind, expression) => settings.add_rule(:received, kind, expression)
    }
  }

  if logs.is_empty() {
    fail BadOption { message: "name at least one log, or see --help" }
  }

  logs
}
