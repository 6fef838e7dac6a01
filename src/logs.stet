// Finds what each log's own clock says about each of its lines.

import time
import ./formats { DateFormat }
import ./fragments
import ./merge { Place }
import ./micros { day }
import ./patterns { Capture }
import ./sources { Source }
import ./stamps { BadStamp, Reading, Stamp }
import ./years { Anchor }
import ./zones { Local }

// A log's times, with an item for each line. One with no stamp is only known to be in its order.
pub data Times {
  stamps: List<Stamp?>,
  dated_lines: List<Size> = [],      // those whose stamp is their own
  locals: List<Local> = [],          // how each of those was read, if that was by --zone
  supplied_year: time.Year? = none,  // the first date's, if the format has no year
}

pub type Unreadable = bad_date(Place, BadStamp, supplied_year: Int?) | no_dates(log: Size)

const leap_year_start = time.Date { year: years.leap_year, month: 1, day: 1 }.day_number()

// A line that has a date, and the part of it that the date was read from.
data Dated { part: Capture, stamp: Stamp, local: Local? = none }

spec fn are_within(dated: [Dated], line_count: Size) -> Bool {
  every it in dated { it.part.line < line_count }
}

// strptime would skip the spaces, and take a date that the line only quotes. One space before a
// lone digit is just padding, as in " 6 Jan".
fn is_indented(line: [u8]) -> Bool {
  match line {
    [' ', digit, next, ..] if digit.is_digit() and not next.is_digit() => false
    [first, ..] => first.is_space()
    [] => false
  }
}

// Returns the part of each line that may hold its date.
fn date_parts(source: Source) -> List<Capture> {
  if source.settings.date_in is some(expression) {
    var firsts = expression.captures(source.lines)
    firsts.dedup_by(capture => capture.line)
    return firsts
  }

  var whole_lines = List<Capture>()
  for line, text in source.lines {
    if text.is_empty() or (is_indented(text) and not source.format.starts_with_space) { continue }
    whole_lines.push(Capture { line, start: 0, end: text.size })
  }

  whole_lines
}

fn read_date(source: Source, part: Capture, format: DateFormat, year: time.Year) -> Reading? {
  stamps.read(
    source.text(part),
    format,
    year,
    ending: if source.settings.date_in is none { :word } else { :text },
  )
}

// Takes a date to UTC. `above` is the nearest line above it that has a date.
fn in_utc(source: Source, part: Capture, reading: Reading, above: Stamp?) -> Dated {
  rules = source.local_zone() else return Dated { part, stamp: reading.in_utc() }
  local = zones.read(rules, reading.stamp.time, above?.time) else fail BadStamp.impossible
  Dated { part, stamp: reading.in_utc(local.offset), local }
}

// Reads a log that has no years as if it were all in one leap year, whose weekdays aren't its own.
// Nor are that year's changes of offset, so such a log is left in local time.
fn first_reading(log: Size, source: Source) -> List<Dated> {
  claim if succeeds { are_within(result, source.lines.size) }

  format = if source.format.has_year { source.format } else { source.format.ignoring_weekday() }
  stays_local = not format.has_year and source.local_zone() is not none
  var dated = List<Dated>()
  for part in fragments.leave_out(source, date_parts(source)) {
    found = {
      reading = read_date(source, part, format, years.leap_year) else continue
      if stays_local {
        Dated { part, stamp: reading.stamp }
      } else {
        in_utc(source, part, reading, dated.last()?.stamp)
      }
    } catch BadStamp(problem) {
      fail Unreadable.bad_date(Place { log, line: part.line }, problem, none)
    }

    dated.push(found)
  }

  dated
}

// Reads each date again in its real year, where it may turn out to be impossible. Returns the first
// of those years.
fn supply_years(log: Size, source: Source, edit dated: List<Dated>, anchor: Anchor) -> time.Year? {
  days = dated.map(it => Int(it.stamp.time.floor_div(day)) - leap_year_start)
  supplied = years.supply(days, anchor)
  for i, number in supplied {
    place = Place { log, line: dated[i].part.line }
    year = time.Year.of(number) else fail Unreadable.bad_date(place, :impossible, number)
    dated[i] = {
      reading = read_date(source, dated[i].part, source.format, year)
        else panic("the year doesn't change a date's shape")
      in_utc(source, dated[i].part, reading, dated[..i].last()?.stamp)
    } catch BadStamp(problem) {
      fail Unreadable.bad_date(place, problem, number)
    }
  }

  supplied.first().map(year => time.Year(year))
}

spec fn has_own_stamp(dated: [Dated], stamps: [Stamp?], line: Int) -> Bool {
  any it in dated { it.part.line == line and stamps[line] == it.stamp }
}

// A line with no date that's empty or starts with white space, as in a stack trace, is known as
// well as the line above it. Any other may have been written much later, so it has no stamp.
spec fn is_stamped_fairly(dated: [Dated], lines: [List<u8>], stamps: [Stamp?], line: Int) -> Bool {
  goes_with_above = line > 0 and (lines[line].is_empty() or lines[line][0].is_space())
  has_own_stamp(dated, stamps, line)
    or if goes_with_above { stamps[line] == stamps[line - 1] } else { stamps[line] is none }
}

fn line_stamps(dated: [Dated], lines: [List<u8>]) -> List<Stamp?> {
  claim result.size == lines.size
  claim every line in 0..lines.size { is_stamped_fairly(dated, lines, result, line) }

  var all = List<Stamp?>.filled(lines.size, none)
  for it in dated { all[it.part.line] = it.stamp }

  for line, text in lines {
    invariant every i in line..all.size { all[i] is none or has_own_stamp(dated, all, i) }

    if line > 0 and all[line] is none and (text.first()?.is_space() else true) {
      all[line] = all[line - 1]
    }
  }

  all
}

fn read(log: Size, source: Source, anchor: Anchor) -> Times {
  claim if succeeds { result.stamps.size == source.lines.size }

  var dated = first_reading(log, source)
  if dated.is_empty() and not source.lines.is_empty() { fail Unreadable.no_dates(log) }
  supplied_year = if source.format.has_year {
    none
  } else {
    supply_years(log, source, edit dated, anchor)
  }

  Times {
    stamps: line_stamps(dated, source.lines),
    dated_lines: dated.map(it => it.part.line),
    locals: dated.filter_map(it => it.local),
    supplied_year,
  }
}

pub fn Times.undated_count(self) -> Int { @stamps.size - @dated_lines.size }

// The nearest line at or above this one that has a date. Any stamp that this one has is from there.
pub fn Times.dated_line(self, line: Size) -> Size? { @dated_lines.last_where(it => it <= line) }

// The offset from UTC that a dated line was read at, if that came from --zone.
pub fn Times.zone_offset(self, line: Size) -> i32? {
  @locals.get(try @dated_lines.find(line))?.offset
}

fn Times.last_date(self) -> time.Date? { @date(try @dated_lines.last()) }

// The day of a line's stamp, in UTC.
pub fn Times.date(self, line: Size) -> time.Date? {
  stamp = try @stamps[line]
  time.Date.from_day_number(try time.DayNumber.of(Int(stamp.time.floor_div(day))))
}

pub spec fn has_each_lines_stamp(sources: [Source], times: [Times]) -> Bool {
  times.size == sources.size
    and every log in 0..sources.size { times[log].stamps.size == sources[log].lines.size }
}

// The first pass reads the logs that have years, and the second reads the others.
spec fn is_read_up_to(sources: [Source], times: [Times], pass: Int) -> Bool {
  times.size == sources.size and every log, source in sources {
    own_pass = if source.format.has_year { 0 } else { 1 }
    if own_pass < pass { times[log].stamps.size == source.lines.size }
  }
}

// The last date of a machine's first log that has years.
fn machine_date(sources: [Source], times: [Times], machine: Text?) -> time.Date? {
  if machine is none { return none }
  for log, source in sources {
    if source.settings.machine == machine
        and source.format.has_year
        and times[log].last_date() is some(date) {
      return date
    }
  }

  none
}

// Reads all the logs. Unless `near` is given, missing years are chosen to be near the end of the
// first log that has years, on the same machine if there is one. If none has, the first log is made
// as recent as it can be, and the others are put near it.
pub fn read_all(sources: [Source], near: time.Date?, today: time.Date) -> List<Times> {
  claim if succeeds { has_each_lines_stamp(sources, result) }

  var all = List.filled(sources.size, Times { stamps: [] }), date = near
  for pass, has_year in [true, false] {
    invariant is_read_up_to(sources, all, pass)

    for log, source in sources {
      if source.format.has_year != has_year { continue }
      wanted = near else machine_date(sources, all, source.settings.machine) else date
      anchor: Anchor = if wanted is some(known) { :near(known, today) } else { :until(today) }
      all[log] = read(log, source, anchor)
      date = date else all[log].last_date()
    }
  }

  all
}
