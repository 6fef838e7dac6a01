// The command line. An option before the first log applies to every log, and one after a log
// applies to that log alone.

import cli
import system
import time
import zone { Zone }
import ./formats { DateFormat }
import ./patterns { Expression }
import ./settings { Role, Rule, Settings }
import ./zones

// Merges logs from several machines into one timeline.
// An option about logs applies to all of them if it's before the first LOG, or else to the LOG
// that it follows.
pub data Options {
  arguments: List<Argument>,
  near: time.Date?,      // put logs that have no years near this date, such as 2026-12-31
  max_skew: Duration?,   // no two clocks ever disagree by more than this
  skip_ambiguous: Bool,  // leave out identifiers that several logs sent, instead of stopping
}

pub type Argument =
  | log(cli.File)
  | format(Text)                 // the date's format, as for strptime, with %f for a fraction
  | date_in(cli.AnyText)         // the date is this (group), and doesn't start the line
  | zone(Text)                   // dates are local times there, such as Europe/Berlin or +05:30
  | machine(Text)                // logs with the same NAME share one clock
  | wander(Duration)             // how much a clock's error may change, such as 50ms
  | ahead(cli.AnyText)           // after a LOG: its clock minus the first's, such as 41s or -2.5s
  | sent(Text, cli.AnyText)      // a matching line sent the message that the (group) names
  | received(Text, cli.AnyText)  // a matching line received it, if it's of the same KIND

pub Options is cli.Cli { near as "--near DATE", max_skew as "--max-skew DURATION" }

pub Argument is cli.Cli {
  log as "LOG",
  format as "-f --format FORMAT",
  date_in as "--date-in REGEX",
  zone as "--zone ZONE",
  machine as "--machine NAME",
  wander as "--wander DURATION",
  ahead as "--ahead DURATION",
  sent as "-s --sent KIND REGEX",
  received as "-r --received KIND REGEX"
}

pub data BadOption { message: Text }

// What the options say about one log. It can't be read unless they give a format.
pub data LogOptions { format: DateFormat? = none, settings: Settings = Settings {} }

pub data NamedLog { file: cli.File, options: LogOptions }

fn parse_format(text: Str) -> DateFormat {
  DateFormat.parse(text) catch problem {
    fail BadOption { message: "the format '{text}' {problem.message}" }
  }
}

fn parse_expression(text: cli.AnyText) -> Expression {
  bytes = system.raw_name_bytes(text.text())
  written = bytes.utf8() else fail BadOption {
    message: "can't use the expression '{bytes.utf8_lossy()}': it isn't UTF-8",
  }

  Expression.parse(written) catch problem {
    fail BadOption { message: "can't use the expression '{written}': {problem.message}" }
  }
}

fn parse_zone(text: Str) -> Zone {
  zones.parse(text) else fail BadOption {
    message: "the zone '{text}' isn't an IANA name, such as Europe/Berlin, "
      + "or an offset of less than a day, such as +05:30",
  }
}

// cli refuses a negative Duration, so it's given just what follows the sign.
data Unsigned { length: Duration }

Unsigned is cli.Cli

fn parse_ahead(text: Str) -> Duration {
  unsigned = cli.parse<Unsigned>("timeline", ["--length={text.trim_prefix("-")}"]) catch _ {
    fail BadOption { message: "--ahead has to be a length of time, such as 41s, 1m5s or -2.5s" }
  }

  if text.starts_with("-") { -unsigned.length } else { unsigned.length }
}

fn LogOptions.set_ahead(edit self, amount: Duration) {
  if @settings.ahead is some(earlier) and earlier != amount {
    fail BadOption { message: "--ahead gives two different amounts after one log" }
  }

  @settings.ahead = amount
}

fn LogOptions.add_rule(edit self, role: Role, kind: Str, expression: cli.AnyText) {
  rule = Rule { role, kind, expression: parse_expression(expression) }
  @settings.rules.push(rule)
}

pub fn Options.logs(self) -> List<NamedLog> {
  var common = LogOptions {}, logs = List<NamedLog>()
  for argument in @arguments {
    if argument is :ahead(_) and logs.is_empty() {
      fail BadOption { message: "--ahead has to follow the log whose clock it corrects" }
    }

    edit options = if logs.is_empty() { common } else { logs[logs.size - 1].options }
    match argument {
      :log(file) => logs.push(NamedLog { file, options: common })
      :format(text) => options.format = parse_format(text)
      :date_in(expression) => options.settings.date_in = parse_expression(expression)
      :zone(text) => options.settings.zone = parse_zone(text)
      :machine(name) => options.settings.machine = name
      :wander(length) => options.settings.wander = length
      :ahead(text) => options.set_ahead(parse_ahead(text.text()))
      :sent(kind, expression) => options.add_rule(:sent, kind, expression)
      :received(kind, expression) => options.add_rule(:received, kind, expression)
    }
  }

  if logs.is_empty() {
    fail BadOption { message: "name at least one log, or see --help" }
  }

  logs
}
