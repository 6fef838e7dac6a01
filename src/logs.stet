// Finds what each log's own clock says about each of its lines.

import time
import ./dating { Dated }
import ./micros { day }
import ./sources { Source }
import ./stamps { Stamp }
import ./years { Anchor }
import ./zones { Local }

// A log's times. Each list has an item for each line.
pub data Times {
  stamps: List<Stamp?> = [],  // a line that has none is only known to be in its order
  date_kinds: List<DateKind> = [],
  supplied_year: time.Year? = none,  // the first date's, if the format has no year
}

// Whether a line has a date of its own, and how that was taken to UTC.
pub type DateKind = undated | by_format | by_zone(Local)

spec fn has_own_stamp(dated: [Dated], stamps: [Stamp?], line: Int) -> Bool {
  any it in dated { it.part.line == line and stamps[line] == it.stamp }
}

// A line with no date that's empty or starts with white space, as in a stack trace, is known as
// well as the line above it. Any other may have been written much later, so it has no stamp.
spec fn is_stamped_fairly(dated: [Dated], lines: [List<u8>], stamps: [Stamp?], line: Int) -> Bool {
  goes_with_above = line > 0 and (lines[line].is_empty() or lines[line][0].is_space())
  has_own_stamp(dated, stamps, line)
    or if goes_with_above { stamps[line] == stamps[line - 1] } else { stamps[line] is none }
}

fn line_stamps(dated: [Dated], lines: [List<u8>]) -> List<Stamp?> {
  claim result.size == lines.size
  claim every line in 0..lines.size { is_stamped_fairly(dated, lines, result, line) }

  var all = List<Stamp?>.filled(lines.size, none)
  for it in dated { all[it.part.line] = it.stamp }

  for line, text in lines {
    invariant every i in line..all.size { all[i] is none or has_own_stamp(dated, all, i) }

    if line > 0 and all[line] is none and (text.first()?.is_space() else true) {
      all[line] = all[line - 1]
    }
  }

  all
}

fn Times.of(dated: [Dated], lines: [List<u8>], supplied_year: time.Year?) -> Times {
  claim result.stamps.size == lines.size

  var date_kinds = List.filled(lines.size, DateKind.undated)
  for it in dated {
    date_kinds[it.part.line] = if it.local is some(local) { :by_zone(local) } else { :by_format }
  }

  Times { stamps: line_stamps(dated, lines), date_kinds, supplied_year }
}

pub fn Times.undated_count(self) -> Int { @date_kinds.count(kind => kind is :undated) }

// How many dates are local times that came twice.
pub fn Times.twice_count(self) -> Int {
  @date_kinds.count(kind => kind is :by_zone(local) and local.came_twice)
}

// The nearest line at or above this one that has a date. Any stamp that this one has is from there.
pub fn Times.dated_line(self, line: Size) -> Size? {
  @date_kinds[..line + 1].find_last_where(kind => kind is not :undated)
}

// The offset from UTC that a dated line was read at, if that came from --zone.
pub fn Times.zone_offset(self, line: Size) -> i32? {
  if @date_kinds[line] is :by_zone(local) { local.offset } else { none }
}

fn Times.last_date(self) -> time.Date? {
  @date(try @date_kinds.find_last_where(kind => kind is not :undated))
}

// The day of a line's stamp, in UTC.
pub fn Times.date(self, line: Size) -> time.Date? {
  stamp = try @stamps[line]
  time.Date.from_day_number(try time.DayNumber.of(Int(stamp.time.floor_div(day))))
}

pub spec fn has_each_lines_stamp(sources: [Source], times: [Times]) -> Bool {
  times.size == sources.size
    and every log in 0..sources.size { times[log].stamps.size == sources[log].lines.size }
}

// Returns an item for every log, which is empty if the log has no years.
fn read_logs_with_years(sources: [Source]) -> List<Times> {
  claim if succeeds {
    result.size == sources.size and every log, source in sources {
      if source.format.has_year { result[log].stamps.size == source.lines.size }
    }
  }

  var all = List.filled(sources.size, Times {})
  for log, source in sources {
    if source.format.has_year {
      all[log] = Times.of(dating.find_dates(log, source), source.lines, none)
    }
  }

  all
}

// The last date of a machine's first log that has years.
fn machine_date(sources: [Source], times: [Times], machine: Text?) -> time.Date? {
  if machine is none { return none }
  for log, source in sources {
    if source.settings.machine == machine
        and source.format.has_year
        and times[log].last_date() is some(date) {
      return date
    }
  }

  none
}

// Reads all the logs. Unless `near` is given, missing years are chosen to be near the end of the
// first log that has years, on the same machine if there is one. If none has, the first log is made
// as recent as it can be, and the others are put near it.
pub fn read_all(sources: [Source], near: time.Date?, today: time.Date) -> List<Times> {
  claim if succeeds { has_each_lines_stamp(sources, result) }

  var all = read_logs_with_years(sources)
  var first_end = all.filter_map(times => times.last_date()).first()
  for log, source in sources {
    if source.format.has_year { continue }
    wanted = near else machine_date(sources, all, source.settings.machine) else first_end
    anchor: Anchor = if wanted is some(date) { :near(date, today) } else { :until(today) }
    var dated = dating.find_dates(log, source)
    supplied_year = dating.supply_years(log, source, edit dated, anchor)
    all[log] = Times.of(dated, source.lines, supplied_year)
    first_end = first_end else all[log].last_date()
  }

  all
}
