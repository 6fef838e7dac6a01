import random
import tzdata
import zone { Zone }
import ./dating { Unreadable }
import ./formats { DateFormat }
import ./merge { Place }
import ./patterns { Expression }
import ./settings { Settings }

const today = time.Date { year: 2027, month: 1, day: 6 }

fn source(format: Str, text: Str) -> Source {
  Source {
    name: "log",
    lines: text.bytes.lines().map(line => copy line),
    format: DateFormat.parse(format),
  }
}

// Returns the date of each line of each log, or ? if it has no stamp.
fn dates(sources: [Source], near: Str = "") -> Text {
  read_all(sources, time.Date.parse(near), today)
    .flat_map(times => times.stamps)
    .map(found => {
      stamp = found else return "?"
      "{time.Date.from_day_number(Int(stamp.time.floor_div(day)))}"
    })
    .join(" ")
}

test "only an empty or indented line takes the stamp above it" {
  log = source("%F %R", "heading\n2020-01-01 00:00 a\n  trace\n\n2020-01-02 00:00 b\nend")
  expect dates([log]) == "? 2020-01-01 2020-01-01 2020-01-01 2020-01-02 ?"
  expect read_all([log], none, today)[0].undated_count() == 4
}

test "an indented line has no stamp if the line above has none" {
  log = source("%F %R", "  heading\n\n2020-01-01 00:00 a\n 3 errors\npanic\n\ttrace\n\n")
  expect dates([log]) == "? ? 2020-01-01 2020-01-01 ? ? ?"
}

test "missing years are put near a log's last date, whatever lines follow it" {
  dated = source("%F %R", "2010-01-01 00:00\n2015-01-01 00:00\npanic")
  expect dates([dated, source("%b %e %R", "Mar 1 00:00")]) == "2010-01-01 2015-01-01 ? 2015-03-01"
}

test "a date that's indented is part of the entry above" {
  log = source(
    "%F %R",
    "2020-01-01 00:00 expiring:\n    2020-09-01 00:00 cert\n2020-01-02 00:00 ok",
  )
  expect dates([log]) == "2020-01-01 2020-01-01 2020-01-02"
}

test "whatever an indented line quotes, the stamps are those of the other lines" (count: u16) {
  quoted = time.Date.from_day_number(count)
  (month, day_of_month) = (quoted.month.zero_pad(2), quoted.day.zero_pad(2))
  indent = each(" ", "  ", "\t", " \t", "        ")
  (format, own, other) = each(
    ("%F %R", "2020-01-06 09:00", "{quoted} 10:00"),
    ("%e/%m/%Y %R", " 6/01/2020 09:00", "{day_of_month}/{month}/{quoted.year} 10:00"),
    ("%k:%M %F", " 9:00 2020-01-06", "10:00 {quoted}"),
    ("%b %e %R", "Jan  6 09:00", "Sep {day_of_month} 10:00"),
    ("%s", "1578301200", "{count}"),
  )
  log = source(format, "{own} a\n{indent}{other}{each("", " b", ", b")}\n{own} c")
  expect dates([log], near: "2020-01-06") == "2020-01-06 2020-01-06 2020-01-06"
  expect read_all([log], none, today)[0].undated_count() == 1
}

test "a format that starts with a space reads indented dates" {
  text = "  2020-01-01 00:00\n\t2020-01-02 00:00"
  expect dates([source("{each(" ", "%n", "%t")}%F %R", text)]) == "2020-01-01 2020-01-02"
  expect dates([source("%F %R", text)]) fails :no_dates(0)
}

test "only a line's first match of --date-in is its date" {
  log = Source {
    ..source("%F %R", "<2020-01-01 00:00> due <2021-01-01 00:00>\n<none> <2022-01-01 00:00>"),
    settings: Settings { date_in: Expression.parse("<([^>]*)>") },
  }

  expect dates([log]) == "2020-01-01 ?"
  expect read_all([log], none, today)[0].undated_count() == 1
}

test "short numbers are dates, unless the log has a %s stamp of nine digits" {
  expect dates([source("%s.%f", "5.123456789 a\n99999999 took 1234567890")])
    == "1970-01-01 1973-03-03"
  expect dates([source("[%s]", "[5] a\n[1234567890 rows")]) == "1970-01-01 ?"
  expect dates([Source { ..source("%s", "5 a\n123456789"), is_cut: true }]) == "1970-01-01 ?"
  expect dates([source("%s", "5 a\n000000007 b\n 6 c"), source("%s", "5 d")])
    == "? 1970-01-01 1970-01-01 1970-01-01"
}

test "a short number that --date-in finds is no date either" {
  log = Source {
    ..source("%s", "1 t=404\n2 t=1798624800"),
    settings: Settings { date_in: Expression.parse("t=([0-9]+)") },
  }

  expect dates([log]) == "? 2026-12-30"
}

test "a log has to have a date, unless it's empty" {
  expect dates([source("%F %R", ""), source("%b %e %R", "")]) == ""
  expect dates([source("%F %R", ""), source("%F %R", "Jan 1 00:00")]) fails :no_dates(1)
}

test "missing years come from the option, or a log that has years, or today" {
  syslog = source("%b %e %R", "Dec 31 23:59\nJan  1 00:00")
  dated = source("%F %R", "2021-01-02 00:00")
  expect dates([syslog, dated], near: "2010-02-01") == "2009-12-31 2010-01-01 2021-01-02"
  expect dates([syslog, dated]) == "2020-12-31 2021-01-01 2021-01-02"
  expect dates([syslog]) == "2026-12-31 2027-01-01"
}

test "of the logs that have years, the end of the first one counts, unless it's empty" {
  syslog = source("%b %e %R", "Mar 1 00:00")
  first = source("%F %R", "2010-01-01 00:00\n2015-01-01 00:00")
  later = source("%F %R", "2020-01-01 00:00")
  expect dates([first, later, syslog]) == "2010-01-01 2015-01-01 2020-01-01 2015-03-01"
  expect dates([syslog, source("%F %R", ""), later, first])
    == "2020-03-01 2020-01-01 2010-01-01 2015-01-01"
}

fn Source.on(self, machine: Str) -> Source {
  Source { ..self, settings: Settings { ..@settings, machine } }
}

test "missing years come from the same machine's first log that has them, if it has one" {
  syslog = source("%b %e %R", "Mar 1 00:00")
  other = source("%F %R", "2020-01-01 00:00")
  first = source("%F %R", "2005-01-01 00:00\n2010-01-01 00:00").on("m")
  later = source("%F %R", "2015-01-01 00:00").on("m")
  expect dates([other, syslog.on("m"), source("%F %R", "").on("m"), first, later])
    == "2020-01-01 2010-03-01 2005-01-01 2010-01-01 2015-01-01"
  expect dates([other, later, each(syslog, syslog.on("n"))]) == "2020-01-01 2015-01-01 2020-03-01"
  expect dates([later, other, syslog]) == "2015-01-01 2020-01-01 2015-03-01"
  expect dates([later, syslog.on("m")], near: "2001-01-01") == "2015-01-01 2001-03-01"
}

// Each of these logs is five months on from the one before, so a chain of them would drift.
test "every log with no years is put near the same date" {
  syslogs = ["Jan 1 00:00", "Jun 1 00:00", "Nov 1 00:00"].map(text => source("%b %e %R", text))
  expect dates(syslogs) == "2027-01-01 2026-06-01 2026-11-01"
  expect dates(syslogs[..1] + syslogs[1..].map(it => it.on("m"))) == dates(syslogs)
  expect dates(syslogs, near: "2020-01-01") == "2020-01-01 2020-06-01 2019-11-01"
  expect dates([source("%F %R", "2010-01-01 00:00")] + syslogs)
    == "2010-01-01 2010-01-01 2010-06-01 2009-11-01"
}

test "a log that's put near another isn't put months into the future" {
  quiet = source("%b %e %R", "Mar 1 00:00\nMay 1 00:00")
  expect dates([source("%b %e %R", "Jan 5 00:00"), quiet]) == "2027-01-05 2026-03-01 2026-05-01"

  long = source("%b %e %R", "Dec 20 00:00\nJun 1 00:00\nJan 5 23:59")
  expect dates([source("%F %R", "2027-01-06 00:00"), long])
    == "2027-01-06 2025-12-20 2026-06-01 2027-01-05"
}

type Gap = Int where -28 <= it <= 330

test "a log's real dates are found again without their years" (start: u16, gaps: List<Gap>) {
  var real: List<time.Date> = [time.Date.from_day_number(start)]
  for gap in gaps {
    real.push(real[real.size - 1].plus_days(gap) else panic("it's before 9999"))
  }

  by_month = source("%m/%d %R", real.map(it => "{it.month}/{it.day} 23:59").join("\n"))
  by_count = source("%j %R", real.map(it => "{it.day_of_year()} 00:00").join("\n"))

  // A log of over a year covers a date in two ways, and the one that ends just after it is chosen.
  // Until its year is known, a %j after February may be taken for the day before.
  near = "{real[real.size - 1].plus_days(-1) else panic("it's after the year 0")}"
  expect dates([each(by_month, by_count)], near) == real.map(it => "{it}").join(" ")
}

// Each log ended some days ago, and has a gap before each of its lines.
test "logs that were written by today end no more than a month or so after it" (
  logs: List<(u8, List<Gap>)>,
  first_has_years: Bool,
  is_near_given: Bool,
) {
  var sources = List<Source>()
  for (days_ago, gaps) in logs {
    var day_number = today.day_number() - Int(days_ago), lines = List<Text>()
    for gap in gaps {
      date = time.Date.from_day_number(day_number)

      // February 29 would be refused in a wrong year, which isn't what this is about.
      day_of_month = if date.month == 2 { min(date.day, 28) } else { date.day }
      lines.insert(0, "{date.month}/{day_of_month} 12:00 {date.year}")
      day_number -= gap.abs()
    }

    format = if first_has_years and sources.is_empty() { "%m/%d %R %Y" } else { "%m/%d %R" }
    sources.push(source(format, lines.join("\n")))
  }

  for times in read_all(sources, if is_near_given { today } else { none }, today) {
    expect (times.last_date() else today).day_number() <= today.day_number() + 32
  }
}

test "logs from about a year ago stay together" {
  expect dates([source("%b %e %R", "Jan 9 00:00"), source("%b %e %R", "Jan 8 00:00")])
    == "2026-01-09 2026-01-08"
}

test "February 29 and weekdays are checked in the year that's supplied" {
  log = source("%a %b %e %R", "Wed Feb 28 00:00\nThu Feb 29 00:00")
  expect dates([log], near: "2024-03-01") == "2024-02-28 2024-02-29"
  expect dates([log], near: "2018-03-01") fails :bad_date(
    Place { log: 0, line: 1 },
    :impossible,
    2018,
  )
  expect dates([log], near: "2020-03-01") fails :bad_date(
    Place { log: 0, line: 0 },
    :impossible,
    2020,
  )
}

test "an offset from UTC may take a line into another year" {
  log = source("%b %e %R%z", "Dec 31 23:00-02\nJan  1 01:00+02\nJan  1 03:00+02")
  expect dates([log]) == "2027-01-01 2026-12-31 2027-01-01"
}

test "a year past 9999 is impossible" {
  expect dates([source("%b %e %R", "Jan 1 00:00")], near: "9999-12-31") fails :bad_date(
    _,
    :impossible,
    10_000,
  )
}

fn Source.in_zone(self, name: Str) -> Source {
  rules = zones.parse(name) else panic("it's a zone")
  Source { ..self, settings: Settings { ..@settings, zone: rules } }
}

// Returns each line's time in UTC, to the second.
fn utc_times(log: Source, near: Str = "") -> Text {
  read_all([log], time.Date.parse(near), today)[0].stamps
    .map(found => {
      stamp = found else return "?"
      time.format(Moment.from_ms(Int(stamp.time / 1000))).replace(".000Z", "")
    })
    .join(" ")
}

test "a local time has the offset that was in force in its supplied year" {
  log = source("%b %e %R", "Mar 26 02:30\nMar 28 12:00").in_zone("Europe/Berlin")
  expect utc_times(log, near: "2026-03-28") == "2026-03-26T01:30:00 2026-03-28T11:00:00"
  expect utc_times(log, near: "2018-03-28") == "2018-03-26T00:30:00 2018-03-28T10:00:00"
  expect utc_times(log, near: "2023-03-28") fails :bad_date(
    Place { log: 0, line: 0 },
    :impossible,
    2023,
  )
}

test "a zone may take a line into another year" {
  log = source("%a %b %e %R", "Thu Dec 31 23:30\nFri Jan  1 00:30")
  expect utc_times(log.in_zone("+01:00")) == "2026-12-31T22:30:00 2026-12-31T23:30:00"
  expect utc_times(log.in_zone("-01:00")) == "2027-01-01T00:30:00 2027-01-01T01:30:00"
}

test "a date with %z or %s ignores the zone, and one with %Z doesn't" {
  (format, line) = each(
    ("%F %R%z", "2026-03-29 02:30+00:00"),
    ("%b %e %R%z", "Mar 29 02:30Z"),
    ("%s", "1774751400"),
    ("%F %R %Z", "2026-03-29 04:30 UTC"),
  )
  expect utc_times(source(format, line).in_zone("Europe/Berlin")) == "2026-03-29T02:30:00"
}

test "a leap second ends a day in UTC, and not in the zone" {
  (format, year) = each(("%F %T", "2017-"), ("%m-%d %T", ""))
  near = "2017-01-01"
  expect utc_times(source(format, "{year}01-01 02:59:60").in_zone("Europe/Istanbul"), near)
    == "2017-01-01T00:00:00"
  expect utc_times(
    source(format, "{year}01-01 23:59:60").in_zone("Europe/Istanbul"),
    near,
  ) fails :bad_date(_, :impossible, _)
}

test "a time that came twice is judged by the dated line above, whatever is between" {
  (format, year) = each(("%F %R", "2026-"), ("%m-%d %R", ""))
  log = source(format, "{year}10-25 02:50\npanic\n{year}10-25 02:10\n{year}10-25 02:55")
  expect utc_times(log.in_zone("Europe/Berlin"))
    == "2026-10-25T00:50:00 ? 2026-10-25T01:10:00 2026-10-25T01:55:00"
}

// The model only ever goes from UTC to local time. It tries each offset that's in force near then.
fn times_showing(rules: Zone, wall: Moment) -> List<Moment> {
  var offsets = Set<Int>()
  for hours in -30..=30 { offsets.add(rules.offset_at(wall + 1h * hours).seconds) }
  offsets.keys()
    .map(offset => wall - 1s * offset)
    .filter(moment => moment + 1s * rules.offset_at(moment).seconds == wall)
    .sorted()
}

test "around any zone's change of offset, dates are read as a plain search finds them" (seed: Int) {
  var rng = random.new(seed)
  names = tzdata.names()
  name = names[rng.below(names.size)]
  rules = tzdata.load(name) else panic("it's listed")
  start = Moment.from_seconds(rng.below(2_000_000_000))
  change = rules.next_change(start) else rules.previous_change(start) else start
  format = each("%F %T", "%b %e %T")

  // The clock starts near the change, and moves on by steps of 30 seconds, or now and then back.
  var wall = change + 1s * rules.offset_at(change).seconds + 30s * (rng.below(360) - 240)
  near = "{time.date(wall)}"
  var lines = List<Text>(), expected = List<Moment>(), twice = List<Bool>()
  for line in 0..1 + rng.below(8) {
    lines.push(zone.format(format, wall))
    found = times_showing(rules, wall)
    if found.is_empty() {
      _ = utc_times(source(format, lines.join("\n")).in_zone(name), near) catch Unreadable(e) {
        expect e is :bad_date(place, :impossible, _) and place.line == line
        return
      }

      panic("a skipped time was read")
    }

    is_second = found.size > 1 and expected.last() is some(above) and above - found[0] > 1m
    expected.push(found[if is_second { 1 } else { 0 }])
    twice.push(found.size > 1)
    wall += 30s * (rng.below([8, 160][rng.below(2)]) - [4, 4, 80][rng.below(3)])
  }

  log = source(format, lines.join("\n")).in_zone(name)
  expect utc_times(log, near) == expected.map(it => zone.format("%FT%T", it)).join(" ")
  kinds = read_all([log], time.Date.parse(near), today)[0].date_kinds
  expect kinds.filter_map(kind => if kind is :by_zone(local) { local.came_twice } else { none })
    == twice
}
