import random

// Returns the time in UTC and its resolution in microseconds, or what was wrong.
fn outcome(format: Str, line: Str, year: time.Year = 2027) -> Text {
  stamp = read(line, DateFormat.parse(format), year)?.in_utc() catch BadStamp(problem) {
    return match problem {
      :impossible => "impossible"
      :leftover(text) => "leftover {text.utf8_lossy()}"
    }
  } else return "no date"

  moment = Moment.checked_from_micros(Int(stamp.time)) else panic("years have four digits")
  "{time.format(moment)} {stamp.resolution}"
}

test "common formats are read" {
  expect outcome("%F %T", "2026-03-04 05:06:07 up") == "2026-03-04T05:06:07.000Z 1000000"
  expect outcome("%b %e %T", "Mar  4 05:06:07") == "2027-03-04T05:06:07.000Z 1000000"
  expect outcome("%D %R", "03/04/99 05:06\tup") == "1999-03-04T05:06:00.000Z 60000000"
  expect outcome("%j %T", "060 00:00:00", 2028) == "2028-02-29T00:00:00.000Z 1000000"
  expect outcome("%s.%f", "1803945600.25 up") == "2027-03-02T00:00:00.250Z 10000"
  expect outcome("%F %T", "1969-12-31 23:59:59") == "1969-12-31T23:59:59.000Z 1000000"
  expect outcome("%F %T ", "2026-03-04 05:06:07 up") == "2026-03-04T05:06:07.000Z 1000000"
}

test "an offset from UTC is taken away" {
  expect outcome("%FT%T%z", "2027-01-01T00:10:00+01:30") == "2026-12-31T22:40:00.000Z 1000000"
  expect outcome("%FT%T.%f%z", "2027-01-01T00:00:00.5-0100") == "2027-01-01T01:00:00.500Z 100000"
}

test "an offset from UTC is less than a day" {
  expect outcome("%F %T%z", "2027-01-06 00:00:00-2359") == "2027-01-06T23:59:00.000Z 1000000"
  expect outcome("%F %T%z", "2027-01-06 00:00:00{each("+2400", "-2400", "+9900", "+0175")}")
    == "impossible"
}

test "seconds since 1970 are in UTC, whatever offset is beside them" {
  expect outcome("%s %z", "1803945600 +0100") == "2027-03-02T00:00:00.000Z 1000000"
}

test "a fraction is as exact as its digits, down to a microsecond" {
  expect outcome("%F %T,%f", "2027-01-01 00:00:00,012") == "2027-01-01T00:00:00.012Z 1000"
  expect outcome("%F %T.%f", "2027-01-01 00:00:00.123456789") == "2027-01-01T00:00:00.123456Z 1"
  expect outcome("%F %H%M%S%f", "2027-01-01 000057123") == "2027-01-01T00:00:57.123Z 1000"
  expect outcome("%FT%T.%fZ", "2027-01-01T00:00:00Z") == "2027-01-01T00:00:00.000Z 1000000"
  expect outcome("%F %I:%M:%S.%f %p", "2027-01-01 01:00:00.5 PM")
    == "2027-01-01T13:00:00.500Z 100000"
}

test "leftover text is refused" {
  expect outcome("%F %T", "2027-01-01 00:00:00.123 up") == "leftover .123"
  expect outcome("%FT%T", "2027-01-01T00:00:00+01:00") == "leftover +01:00"
  expect outcome("%F %R", "2027-01-01 00:00:59") == "leftover :59"
  expect outcome("%F %T.%f", "2027-01-01 00:00:00. up") == "leftover ."
  expect outcome("%F %T", "2027-01-01 00:00:00\0") == "leftover \0"
}

test "%Z skips only a name" {
  expect outcome("%F %T %Z", "2027-01-01 00:00:00.900 UTC") == "leftover .900"
  expect outcome("%FT%T%Z", "2027-01-01T00:00:00+05:30 up") == "leftover +05:30"
  expect outcome("%F %T.%f %Z", "2027-01-01 00:00:00.5 -03 up") == "leftover -03"
  expect outcome("%F %T %Z", "2027-01-01 00:00:00{each("", "Z", " CET up", " Etc/GMT+1")}")
    == "2027-01-01T00:00:00.000Z 1000000"
}

// Each has a format and a line, in which ~ stands for some punctuation and NAME for the zone.
const closed_zones: List<(Text, Text)> = [
  ("%F %T %Z~", "2027-01-06 13:06:07 NAME~"),
  ("%FT%T%^Z~", "2027-01-06T13:06:07NAME~"),
  ("%Z~%F %T", "NAME~2027-01-06 13:06:07"),
  ("%F %I:%M:%S.%f %Z~ %p", "2027-01-06 01:06:07.0 NAME~ PM"),
  ("%b %e %T %Z~%Y", "Jan  6 13:06:07 NAME~2027"),
  ("%Z~ %F %T %Z~", "CET~ 2027-01-06 13:06:07 NAME~"),
  ("%F %T %Z~%f", "2027-01-06 13:06:07 NAME~0"),
]

test "a zone's name ends at any punctuation that follows %Z, and starts with a letter" {
  byte = u8(each(33..127))
  if byte.is_letter() or byte.is_digit() { return }
  mark = "{Char(byte)}"
  for (layout, text) in closed_zones {
    format = layout.replace("~", mark.replace("%", "%%"))
    resolution = if layout.contains("%f") { 100_000 } else { 1_000_000 }
    for name in ["UTC", "z", "Etc/GMT+1", "America/Port-au-Prince", "+05:30", "-03", ".900"] {
      if name.contains(mark) { continue }
      line = "{text.replace("NAME", name)} up~ x".replace("~", mark)
      expected = if name[0].is_letter() {
        "2027-01-06T13:06:07.000Z {resolution}"
      } else {
        "leftover {name}{mark}"
      }

      expect (format, line, outcome(format, line).first_bytes(expected.size))
        == (format, line, expected)
    }
  }
}

test "a zone in brackets has to be one word, and to end the date" {
  format = "[%F %T %Z]"
  expect outcome(format, "[2027-01-06 00:00:00 ] up") == "leftover ]"
  expect outcome(format, "[2027-01-06 00:00:00 UTC]: up") == "leftover :"
  expect outcome(format, "[2027-01-06 00:00:00 UTC{each("", " up", " up]")}") == "no date"
  expect outcome(format, "[2027-01-06 00:00:75{each(" ", "")}UTC] up") == "impossible"
}

test "any other %Z takes a whole word" {
  (format, line) = each(
    ("%F %T %Z", "2027-01-06 05:06:07 UTC] up"),
    ("[%F %T %Z ]", "[2027-01-06 05:06:07 UTC]x ] up"),
    ("%F %T %Z%t%%", "2027-01-06 05:06:07 U%C % up"),
    ("%F %T %%Z]", "2027-01-06 05:06:07 %Z] up"),
  )
  expect outcome(format, line) == "2027-01-06T05:06:07.000Z 1000000"
}

test "impossible dates are refused" {
  expect outcome(
    "%F %T",
    each(
      "2027-02-29 00:00:00",
      "2100-02-29 00:00:00",
      "2027-04-31 00:00:00",
      "2027-13-01 00:00:00",
      "2027-01-00 00:00:00",
      "2027-01-45 00:00:00",
      "2027-01-01 24:00:00",
      "2027-01-01 00:60:00",
      "2027-01-01 00:00:61",
      "2027-01-01 00:00:75",
    ),
  ) == "impossible"
  expect outcome("%F %H%M%S%f", "2027-01-01 000075123") == "impossible"
  expect outcome("%j %T", "366 00:00:00", 2027) == "impossible"
  expect outcome("%s", each("1803945600000", "18446744075513497216")) == "impossible"
}

// strptime would read 75 seconds as 7, and give the 5 to whatever comes next.
test "a number is never split between two fields" {
  (format, line) = each(
    ("%b %e %T %Y", "Jan  6 00:00:75 2027 up"),
    ("%b %e %T %Y", "Jan  6 00:00:123 2027 up"),
    ("%c", "Thu Jan  6 00:00:75 2027 up"),
    ("%Y %m %d %H %M", "2027 01 45 10 00 up"),
    ("%Y%n%m%t%d %H %M", "2027 21 01 10 00 up"),
    ("%F %T %Z", "2027-01-06 00:00:75 UTC up"),
    ("%F %T %Z", "2027-01-06 00:00:123 UTC up"),
    ("%FT%T%^Z", "2027-01-06T00:00:75Z up"),
    ("%FT%T.%f%Z", "2027-01-06T00:00:75.5Z up"),
  )
  expect outcome(format, line) == "impossible"
}

test "numbers that are meant to touch still may" {
  (format, line) = each(
    ("%Y%m%d%H%M%S", "20270106050607 up"),
    ("%Y%m%d %k%M%S", "20270106  50607 up"),
    ("%c", "Wed Jan  6 05:06:07 2027 up"),
    ("%F %T %Z", "2027-01-06 05:06:07 UTC up"),
    ("%FT%T%Z", "2027-01-06T05:06:07Z up"),
    ("%%Z%%c%F %T", "%Z%c2027-01-06 05:06:07 up"),
  )
  expect outcome(format, line) == "2027-01-06T05:06:07.000Z 1000000"
}

test "a format may have digits of its own" {
  expect outcome("%FT%T+00:00", "2027-13-06T00:00:00+00:00") == "impossible"
  expect outcome("20%y-%m-%d %T", each("2027-01-06 25:00:00", "2027-01-06 00:00:75"))
    == "impossible"
  expect outcome("%F %T.%3f 0", "2027-01-45 00:00:00.123 0") == "impossible"
  expect outcome("20%y%m%d%H%M%S%f", "20270106000057123") == "2027-01-06T00:00:57.123Z 1000"
  expect outcome("20%y%m%d%H%M%S%f", "20270106000075123") == "impossible"
}

test "a weekday has to be the date's" {
  expect outcome("%a %b %e %T", "Wed Jan  6 00:00:00") == "2027-01-06T00:00:00.000Z 1000000"
  expect outcome("%a %b %e %T", "Thu Jan  6 00:00:00") == "impossible"
}

test "a weekday is checked however it's written" {
  (directive, right, wrong) =
    each(("%A", "Wednesday", "Thursday"), ("%u", "3", "7"), ("%w", "3", "0"))
  expect outcome("{directive} %F %T", "{right} 2027-01-06 00:00:00")
    == "2027-01-06T00:00:00.000Z 1000000"
  expect outcome("{directive} %F %T", "{wrong} 2027-01-06 00:00:00") == "impossible"
  expect outcome("%c", "Thu Jan  6 00:00:00 2027") == "impossible"
}

test "a day of the year may have a weekday" {
  expect outcome("%a %Y-%j %T", "Mon 2027-060 10:00:00") == "2027-03-01T10:00:00.000Z 1000000"
  expect outcome("%j %T %a", "366 10:00:00 Sun", 2028) == "2028-12-31T10:00:00.000Z 1000000"
  expect outcome("%a %Y-%j %T", each("Tue 2027-060 10:00:00", "Sat 2027-366 10:00:00"))
    == "impossible"
}

test "each way to write a date gives its year and its seconds" {
  (format, line) = each(
    ("%x %X", "03/04/26 17:06:07"),
    ("%D %r", "03/04/26 05:06:07 PM"),
    ("%B %d %Y %l:%M:%S%p", "March 04 2026  5:06:07pm"),
    ("%h %e %y %k:%M:%S", "Mar  4 26 17:06:07"),
    ("%Y-%j %R:%S", "2026-063 17:06:07"),
  )
  expect DateFormat.parse(format).has_year
  expect outcome(format, line) == "2026-03-04T17:06:07.000Z 1000000"
}

test "a leap second can only end a day in UTC" {
  expect outcome("%F %T", "2016-12-31 23:59:60") == "2017-01-01T00:00:00.000Z 1000000"
  expect outcome("%F %T%z", "2017-01-01 00:59:60+01") == "2017-01-01T00:00:00.000Z 1000000"
  expect outcome("%F %T", "2016-12-31 {each("12:00", "11:59", "22:59")}:60") == "impossible"
}

test "other lines have no date" {
  expect outcome("%F %T", each("", "  at Main.java:12", "2027-01-01", "12 rows")) == "no date"
}

test "glibc agrees with Stet's own calendar" (year: time.Year, month: time.Month, day: time.Day) {
  text = "{year.zero_pad(4)}-{month.zero_pad(2)}-{day.zero_pad(2)}"
  expected = if time.Date.of(year, month, day) is none {
    "impossible"
  } else {
    "{text}T23:59:59.000Z 1000000"
  }

  expect outcome("%F %T", "{text} 23:59:59") == expected
}

// Numbers as a log might have them, which needn't make a date.
data Written { year: Int, month: Int, day: Int, hour: Int, minute: Int, second: Int }

// Returns a number of the range, or now and then any that has two digits.
fn draw(edit rng: random.Rng, low: Int, high: Int) -> Int {
  if rng.below(8) == 0 { rng.below(100) } else { low + rng.below(high - low + 1) }
}

fn Written.in_format(self, format: Str) -> Text {
  var text = format.replace("%F", "%Y-%m-%d").replace("%T", "%H:%M:%S")
  for (directive, number) in [
    ("%Y", @year),
    ("%y", @year % 100),
    ("%m", @month),
    ("%d", @day),
    ("%H", @hour),
    ("%M", @minute),
    ("%S", @second),
  ] {
    text = text.replace(directive, number.zero_pad(2))
  }

  text.replace("%f", "000").replace("%Z", "UTC").replace("%z", "+0000")
}

fn Written.outcome(self, resolution: Int) -> Text {
  is_real =
    time.Date.of(@year, @month, @day) is not none and @hour < 24 and @minute < 60 and @second < 60
  if is_real { "{@in_format("%FT%T.%fZ")} {resolution}" } else { "impossible" }
}

const layouts: List<Text> = [
  "%F %T",
  "%FT%T.%f%z",
  "%FT%T,%f%Z",
  "%FT%T+00:00",
  "%F %T %Z",
  "%d/%m/%Y:%T %z",
  "%m %d %T %Y",
  "%T %d.%m.%y",
  "%Y %m %d %H %M %S",
  "%Y%m%d %H%M%S",
  "%Y%m%d%H%M%S",
  "%Y%m%d%H%M%S%Z",
  "20%y%m%d%H%M%S%f",
  "[%F %T]",
  "[%F %T %Z]",
  "[%FT%T.%f%Z]",
  "%m %d %T (%Z) %Y",
]

test "in any format, a date is read as it was written or is refused" (seed: Int) {
  var rng = random.new(seed)
  for format in layouts {
    written = Written {
      year: 2000 + rng.below(60),
      month: draw(edit rng, 1, 12),
      day: draw(edit rng, 1, 31),
      hour: draw(edit rng, 0, 23),
      minute: draw(edit rng, 0, 59),
      second: draw(edit rng, 0, 59),
    }

    // A leap second is real, and has a test of its own.
    if (written.hour, written.minute, written.second) == (23, 59, 60) { continue }
    line = written.in_format(format) + ["", " up", " 12 34"][rng.below(3)]
    expect (line, outcome(format, line))
      == (line, written.outcome(if format.contains("%f") { 1000 } else { 1_000_000 }))
  }
}

test "in any format, stray text after a number never passes for part of the date" {
  format = each(layouts)
  stray = each(".5", ":30", "+01:00", ";")
  date = Written { year: 2027, month: 1, day: 6, hour: 5, minute: 58, second: 37 }.in_format(format)
  for at in 1..=date.size {
    if not date[at - 1].is_digit() { continue }
    line = "{date[..at]}{stray}{date[at..]} up"
    found = outcome(format, line)
    if line == "06/01/2027:05:58:37+01:00 +0000 up" {
      // Here it's the date's offset, and the other is part of the message.
      expect found == "2027-01-06T04:58:37.000Z 1000000"
    } else {
      expect found is "impossible" | "no date" or found.starts_with("leftover")
    }
  }
}

const month_names =
  "January February March April May June July August September October November December"

const weekday_names = "Thursday Friday Saturday Sunday Monday Tuesday Wednesday"

fn date_at(seconds: Int) -> time.Date { time.Date.from_day_number(seconds / 86_400) }

// Writes a time, in seconds since 1970, as strftime would for one directive.
fn written_as(letter: u8, seconds: Int) -> Text {
  date = date_at(seconds)
  hour = seconds / 3600 % 24
  joined = match letter {
    'F' => "Y-m-d"
    'D' | 'x' => "m/d/y"
    'R' => "H:M"
    'T' | 'X' => "H:M:S"
    'r' => "I:M:S p"
    'c' => "a b e T Y"
    'Y' => return "{date.year}"
    'y' => return (date.year % 100).zero_pad(2)
    'm' => return date.month.zero_pad(2)
    'B' => return month_names.words().list()[date.month - 1]
    'b' | 'h' => return written_as('B', seconds)[..3]
    'd' => return date.day.zero_pad(2)
    'e' => return "{date.day}".pad_start(2)
    'j' => return date.day_of_year().zero_pad(3)
    'A' => return weekday_names.words().list()[date.day_number() % 7]
    'a' => return written_as('A', seconds)[..3]
    'u' => return "{(date.day_number() + 3) % 7 + 1}"
    'w' => return "{(date.day_number() + 4) % 7}"
    'H' => return hour.zero_pad(2)
    'k' => return "{hour}".pad_start(2)
    'I' => return ((hour + 11) % 12 + 1).zero_pad(2)
    'l' => return "{(hour + 11) % 12 + 1}".pad_start(2)
    'p' => return if hour < 12 { "AM" } else { "PM" }
    'M' => return (seconds / 60 % 60).zero_pad(2)
    'S' => return (seconds % 60).zero_pad(2)
    's' => return "{seconds}"
    else => panic("it's a directive")
  }

  joined.bytes
    .map(it => if it.is_letter() { written_as(it, seconds) } else { "{Char(it)}" })
    .join("")
}

// Returns the letters of a date's and a time's directives, and maybe of some more, in any order.
fn draw_directives(edit rng: random.Rng) -> List<u8> {
  wholes = "FT Dr xX YmdHMS yBelMp bdkMS YjR jIMSp hdR c s".words().list()
  extras = "YyFDxcsmbBhjdeaAuwHkIlpMRTXrS"
  var letters = copy wholes[rng.below(wholes.size)].bytes
  for _ in 0..rng.below(3) { letters.push(extras[rng.below(extras.size)]) }
  rng.shuffle(edit letters)
  letters
}

fn format_of(letters: [u8]) -> Text { letters.map(letter => "%{Char(letter)}").join(" ") }

// A time from 1970 to 2065, all of which %y can give.
fn draw_time(edit rng: random.Rng) -> Int { rng.below(3_000_000_000) }

test "in any format that's accepted, a real date is read, and each of its fields counts" (
  seed: Int,
) {
  var rng = random.new(seed)
  letters = draw_directives(edit rng)
  format = format_of(letters)
  _ = DateFormat.parse(format) catch _ { return }
  seconds = draw_time(edit rng)
  year = date_at(seconds).year
  fields = letters.map(letter => written_as(letter, seconds))
  original = outcome(format, fields.join(" "), year)
  step = if letters.any(letter => "STXrcs".has(letter)) { 1 } else { 60 }
  expect (format, original)
    == (format, "{time.format(Moment.from_seconds(seconds / step * step))} {step * 1_000_000}")

  for i, letter in letters {
    var changed = copy fields
    changed[i] = written_as(letter, draw_time(edit rng))
    if changed == fields { continue }
    line = changed.join(" ")
    expect (format, line, outcome(format, line, year)) != (format, line, original)
  }
}

test "a damaged line is read or refused" (position: u8, byte: u8) {
  var line = copy "Wed 2027-01-06 05:58:37.25 +0100 up".bytes
  line[Int(position) % line.size] = byte
  _ = read(line, DateFormat.parse("%a %F %T.%f %z"), 2027)?.in_utc() catch BadStamp(_) { return }
}
