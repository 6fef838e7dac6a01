// Finds what each log's own clock says about each of its lines.

import time
import ./dating { Dated }
import ./micros { day }
import ./sources { Source }
import ./stamps { Stamp }
import ./years { Anchor }
import ./zones { Local }

// A log's times, with an item for each line. One with no stamp is only known to be in its order.
pub data Times {
  stamps: List<Stamp?>,
  dated_lines: List<Size> = [],      // those whose stamp is their own
  locals: List<Local> = [],          // how each of those was read, if that was by --zone
  supplied_year: time.Year? = none,  // the first date's, if the format has no year
}

spec fn has_own_stamp(dated: [Dated], stamps: [Stamp?], line: Int) -> Bool {
  any it in dated { it.part.line == line and stamps[line] == it.stamp }
}

// A line with no date that's empty or starts with white space, as in a stack trace, is known as
// well as the line above it. Any other may have been written much later, so it has no stamp.
spec fn is_stamped_fairly(dated: [Dated], lines: [List<u8>], stamps: [Stamp?], line: Int) -> Bool {
  goes_with_above = line > 0 and (lines[line].is_empty() or lines[line][0].is_space())
  has_own_stamp(dated, stamps, line)
    or if goes_with_above { stamps[line] == stamps[line - 1] } else { stamps[line] is none }
}

fn line_stamps(dated: [Dated], lines: [List<u8>]) -> List<Stamp?> {
  claim result.size == lines.size
  claim every line in 0..lines.size { is_stamped_fairly(dated, lines, result, line) }

  var all = List<Stamp?>.filled(lines.size, none)
  for it in dated { all[it.part.line] = it.stamp }

  for line, text in lines {
    invariant every i in line..all.size { all[i] is none or has_own_stamp(dated, all, i) }

    if line > 0 and all[line] is none and (text.first()?.is_space() else true) {
      all[line] = all[line - 1]
    }
  }

  all
}

fn read(log: Size, source: Source, anchor: Anchor) -> Times {
  claim if succeeds { result.stamps.size == source.lines.size }

  var dated = dating.find_dates(log, source)
  supplied_year = if source.format.has_year {
    none
  } else {
    dating.supply_years(log, source, edit dated, anchor)
  }

  Times {
    stamps: line_stamps(dated, source.lines),
    dated_lines: dated.map(it => it.part.line),
    locals: dated.filter_map(it => it.local),
    supplied_year,
  }
}

pub fn Times.undated_count(self) -> Int { @stamps.size - @dated_lines.size }

// The nearest line at or above this one that has a date. Any stamp that this one has is from there.
pub fn Times.dated_line(self, line: Size) -> Size? { @dated_lines.last_where(it => it <= line) }

// The offset from UTC that a dated line was read at, if that came from --zone.
pub fn Times.zone_offset(self, line: Size) -> i32? {
  @locals.get(try @dated_lines.find(line))?.offset
}

fn Times.last_date(self) -> time.Date? { @date(try @dated_lines.last()) }

// The day of a line's stamp, in UTC.
pub fn Times.date(self, line: Size) -> time.Date? {
  stamp = try @stamps[line]
  time.Date.from_day_number(try time.DayNumber.of(Int(stamp.time.floor_div(day))))
}

pub spec fn has_each_lines_stamp(sources: [Source], times: [Times]) -> Bool {
  times.size == sources.size
    and every log in 0..sources.size { times[log].stamps.size == sources[log].lines.size }
}

// The first pass reads the logs that have years, and the second reads the others.
spec fn is_read_up_to(sources: [Source], times: [Times], pass: Int) -> Bool {
  times.size == sources.size and every log, source in sources {
    own_pass = if source.format.has_year { 0 } else { 1 }
    if own_pass < pass { times[log].stamps.size == source.lines.size }
  }
}

// The last date of a machine's first log that has years.
fn machine_date(sources: [Source], times: [Times], machine: Text?) -> time.Date? {
  if machine is none { return none }
  for log, source in sources {
    if source.settings.machine == machine
        and source.format.has_year
        and times[log].last_date() is some(date) {
      return date
    }
  }

  none
}

// Reads all the logs. Unless `near` is given, missing years are chosen to be near the end of the
// first log that has years, on the same machine if there is one. If none has, the first log is made
// as recent as it can be, and the others are put near it.
pub fn read_all(sources: [Source], near: time.Date?, today: time.Date) -> List<Times> {
  claim if succeeds { has_each_lines_stamp(sources, result) }

  var all = List.filled(sources.size, Times { stamps: [] }), date = near
  for pass, has_year in [true, false] {
    invariant is_read_up_to(sources, all, pass)

    for log, source in sources {
      if source.format.has_year != has_year { continue }
      wanted = near else machine_date(sources, all, source.settings.machine) else date
      anchor: Anchor = if wanted is some(known) { :near(known, today) } else { :until(today) }
      all[log] = read(log, source, anchor)
      date = date else all[log].last_date()
    }
  }

  all
}
