// Works out what a strptime format says. strptime fills in nothing that a format leaves out, so a
// format that can't fix a day and a time is refused here. So is one with a field that it would read
// and then ignore.

import ./micros { Micros, second }

pub type DateFormat {
  pub readonly head: Text,  // the format up to its %f, or all of it
  pub readonly fraction: Fraction?,
  pub readonly starts_with_space: Bool,
  pub readonly has_year: Bool,
  pub readonly has_weekday: Bool,
  pub readonly has_offset: Bool,     // whether it has %z
  pub readonly before_count: Text?,  // the format up to its %s, if it has one
  pub readonly resolution: Micros,   // what the smallest field before the fraction counts
}

// glibc has no %f, so stamps.stet reads a fraction of a second itself.
pub data Fraction {
  separator: Text,  // the . or , just before the %f, or else empty
  tail: Text,       // the rest of the format
}

pub table FormatProblem | message: Str {
  unknown_directive     | "has a % directive that isn't supported"
  no_day                | "needs a month and a day"
  no_time               | "needs an hour and a minute"
  no_meridiem           | "has a 12-hour clock, so it needs %p"
  needless_meridiem     | "has %p, so it needs a 12-hour clock, such as %I"
  repeated_field        | "gives part of the date or time twice"
  misplaced_fraction    | "can have one %f, after the seconds"
}

// The directives that give each field, alone or with others.
const year_directives = ascii_set("YyFDxs")
const month_directives = ascii_set("mbBhjFDxs")
const day_directives = ascii_set("dejFDxs")
const weekday_directives = ascii_set("aAuw")
const hour_directives = ascii_set("HkIlRTXrs")
const minute_directives = ascii_set("MRTXrs")
const second_directives = ascii_set("STXrs")
const meridiem_directives = ascii_set("pr")

// Week numbers are left out, since glibc ignores some, and so is %C, which would replace a supplied
// year.
const known_directives = ascii_set("YyFDxcsmbBhjdeaAuwHkIlpMRTXrSzZnt%f")

// The flags, widths and modifiers that glibc allows between a % and its letter.
const flags = ascii_set("_-^#0123456789EO")

// One of a format's directives, from its % to just past its letter.
data Directive { letter: u8, start: Size, end: Size }

fn directives_of(format: Str) -> List<Directive> {
  var directives = List<Directive>(), at = 0
  while format.bytes[at..].find('%') is some(distance) {
    start = at + distance
    letter_at = format.bytes.skip(start + 1, flags)
    letter = format.get(letter_at) else fail FormatProblem.unknown_directive
    if not known_directives.has(letter) { fail FormatProblem.unknown_directive }
    at = letter_at + 1
    directives.push(Directive { letter, start, end: at })
  }

  directives
}

fn has_any(directives: [Directive], letters: AsciiSet) -> Bool {
  directives.any(directive => letters.has(directive.letter))
}

fn repeats_a_field(directives: [Directive]) -> Bool {
  fields = [
    year_directives,
    month_directives,
    day_directives,
    hour_directives,
    minute_directives,
    second_directives,
    meridiem_directives,
    ascii_set("z"),
  ]

  // %s replaces any weekday that was read before it.
  fields.any(letters => directives.count(directive => letters.has(directive.letter)) > 1)
    or directives.count(it => weekday_directives.has(it.letter) or it.letter == 's') > 1
}

// Returns what comes before the fraction and its separator, and the fraction.
fn split_at_fraction(format: Str, directives: [Directive]) -> (Text, Fraction?) {
  index = directives.find_where(directive => directive.letter == 'f') else return (format, none)
  if not has_any(directives[..index], second_directives) or has_any(directives[index + 1..], "f") {
    fail FormatProblem.misplaced_fraction
  }

  Directive { start, end, .. } = directives[index]
  head_end = if format[start - 1] is '.' | ',' { start - 1 } else { start }
  (format[..head_end], Fraction { separator: format[head_end..start], tail: format[end..] })
}

// %c has spaces inside it, and a number that's split at one is only noticed if they're in plain
// view.
fn spelled_out(format: Str) -> Text {
  var text = "", at = 0
  for directive in directives_of(format) {
    if directive.letter != 'c' { continue }
    text.add("{format[at..directive.start]}%a %b %e %T %Y")
    at = directive.end
  }

  text + format[at..]
}

pub fn DateFormat.parse(written: Str) -> DateFormat {
  format = spelled_out(written)
  directives = directives_of(format)
  if not has_any(directives, month_directives) or not has_any(directives, day_directives) {
    fail FormatProblem.no_day
  }

  if not has_any(directives, hour_directives) or not has_any(directives, minute_directives) {
    fail FormatProblem.no_time
  }

  has_twelve_hours = has_any(directives, ascii_set("Ilr"))
  has_meridiem = has_any(directives, meridiem_directives)
  if has_twelve_hours and not has_meridiem { fail FormatProblem.no_meridiem }
  if has_meridiem and not has_twelve_hours { fail FormatProblem.needless_meridiem }
  if repeats_a_field(directives) { fail FormatProblem.repeated_field }

  (head, fraction) = split_at_fraction(format, directives)
  DateFormat {
    head,
    fraction,
    starts_with_space: format[0].is_space() or format.starts_with("%n") or format.starts_with("%t"),
    has_year: has_any(directives, year_directives),
    has_weekday: has_any(directives, weekday_directives),
    has_offset: has_any(directives, "z"),
    before_count: directives.first_where(it => it.letter == 's').map(it => copy format[..it.start]),
    resolution: if has_any(directives, second_directives) { second } else { 60 * second },
  }
}

pub fn DateFormat.counts_seconds(self) -> Bool { @before_count is not none }

// 1 is in range for every field, so strptime judges only the shape of what this returns.
pub fn with_ones(text: [u8]) -> List<u8> {
  text.map(byte => if byte.is_digit() { u8('1') } else { byte })
}

// The format for such a text, in case it has digits of its own, as 20%y does. strptime ignores a
// directive's width, so that may change too.
pub fn DateFormat.with_ones(self) -> DateFormat {
  DateFormat {
    ..self,
    head: with_ones(@head).utf8_lossy(),
    fraction: @fraction.map(it => Fraction { ..it, tail: with_ones(it.tail).utf8_lossy() }),
  }
}
