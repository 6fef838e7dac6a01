// Finds the dates in one log, and takes them to UTC.

import time
import ./fragments
import ./merge { Place }
import ./patterns { Capture }
import ./sources { Source }
import ./stamps { BadStamp, Ending, Stamp }
import ./years { Anchor }
import ./zones { Local }

pub type Unreadable = bad_date(Place, BadStamp, supplied_year: Int?) | no_dates(log: Size)

// A line that has a date, and the part of it that the date was read from.
pub data Dated { part: Capture, stamp: Stamp, local: Local? = none }

spec fn are_within(dated: [Dated], line_count: Size) -> Bool {
  every it in dated { it.part.line < line_count }
}

// strptime would skip the spaces, and take a date that the line only quotes. One space before a
// lone digit is just padding, as in " 6 Jan".
fn is_indented(line: [u8]) -> Bool {
  match line {
    [' ', digit, next, ..] if digit.is_digit() and not next.is_digit() => false
    [first, ..] => first.is_space()
    [] => false
  }
}

// Returns the part of each line that may hold its date.
fn date_parts(source: Source) -> List<Capture> {
  if source.settings.date_in is some(expression) {
    var firsts = expression.captures(source.lines)
    firsts.dedup_by(capture => capture.line)
    return firsts
  }

  var whole_lines = List<Capture>()
  for line, text in source.lines {
    if text.is_empty() or (is_indented(text) and not source.format.starts_with_space) { continue }
    whole_lines.push(Capture { line, start: 0, end: text.size })
  }

  whole_lines
}

// `year` is the one that was supplied, if any, and `above` is the nearest date above this one.
fn read_in_year(source: Source, part: Capture, year: Int?, above: Stamp?) -> Dated? {
  valid_year = year.map(number => time.Year.of(number) else fail BadStamp.impossible)
  ending: Ending = if source.settings.date_in is none { :word } else { :text }
  reading = try stamps.read(source.text(part), source.format, valid_year, ending)
  rules = source.local_zone() else return Dated { part, stamp: reading.in_utc() }

  // The offset changes on other days each year, so a date stays local until its year is known.
  if year is none and not source.format.has_year { return Dated { part, stamp: reading.stamp } }

  local = zones.read(rules, reading.stamp.time, above?.time) else fail BadStamp.impossible
  Dated { part, stamp: reading.in_utc(local.offset), local }
}

// The same, but a bad date is reported with its place.
fn read_date(log: Size, source: Source, part: Capture, year: Int?, above: Stamp?) -> Dated? {
  claim if succeeds and result is some(found) { found.part.line < source.lines.size }

  read_in_year(source, part, year, above) catch BadStamp(problem) {
    fail Unreadable.bad_date(Place { log, line: part.line }, problem, year)
  }
}

// If the format has no year, the stamps only say where each date is in its year, until
// `supply_years` is called.
pub fn find_dates(log: Size, source: Source) -> List<Dated> {
  claim if succeeds { are_within(result, source.lines.size) }

  var dated = List<Dated>()
  for part in fragments.leave_out(source, date_parts(source)) {
    found = read_date(log, source, part, none, dated.last()?.stamp) else continue
    dated.push(found)
  }

  if dated.is_empty() and not source.lines.is_empty() { fail Unreadable.no_dates(log) }
  dated
}

// Reads each date again in its real year, where it may turn out to be impossible. Returns the first
// of those years.
pub fn supply_years(
  log: Size,
  source: Source,
  edit dated: List<Dated>,
  anchor: Anchor,
) -> time.Year? {
  supplied = years.supply(dated.map(it => years.day_in_leap_year(it.stamp.time)), anchor)
  for i, year in supplied {
    dated[i] = read_date(log, source, dated[i].part, year, dated[..i].last()?.stamp)
      else panic("the year doesn't change a date's shape")
  }

  supplied.first().map(year => time.Year(year))
}
