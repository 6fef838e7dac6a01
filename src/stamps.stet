// Reads one timestamp. strptime stops quietly at text that it can't use, or hands the end of a
// number to the next field, and timegm turns February 30 into a day in March. All are checked here.

import time
import ./calendar { Calendar, Fields, Parsed }
import ./formats { DateFormat, with_ones }
import ./micros { Micros, second, seconds_in_day }

// A clock's reading, which was at least `time` and less than `time + resolution`.
pub data Stamp { time: Micros, resolution: Micros }

// A date whose zone may not be known yet. A 60th second is stamped as the 59th, until its offset
// from UTC says whether it can be real.
pub data Reading { stamp: Stamp, is_leap_second: Bool }

pub type BadStamp = impossible | leftover(List<u8>)

// What the format matched, before anything is checked.
data Match { parsed: Parsed, fraction_digits: List<u8> = [] }

const digits = ascii_set("0123456789")
const fraction_places = 6

// glibc lets a longer %s overflow, and it may then wrap around to a date that looks right.
const max_count_digits = 18

// Runs strptime with the year in front of the text, so that a year in the format replaces it. glibc
// then knows the year as it reads, which it needs for a day of the year.
fn parse_in_year(text: [u8], format: [u8], year: time.Year) -> Parsed? {
  prefix = "{year};"
  parsed = try Calendar.strptime(concat([prefix, text]), concat(["%Y;", format]))
  Parsed {
    ..parsed,
    size: parsed.size - prefix.size,
    stray_at: parsed.stray_at.map(at => at - prefix.size),
  }
}

// Reads up to the fraction. Its separator may be the punctuation that ends a zone's name.
fn parse_head(text: [u8], format: DateFormat, year: time.Year) -> Parsed? {
  if format.head.ends_with("Z")
      and format.fraction?.separator is some(separator)
      and parse_in_year(text, format.head + separator, year) is some(closed) {
    return Parsed { ..closed, size: closed.size - separator.size }
  }

  parse_in_year(text, format.head, year)
}

fn match_format(text: [u8], format: DateFormat, year: time.Year) -> Match? {
  head = try parse_head(text, format, year)
  fraction = format.fraction else return Match { parsed: head }

  // With no separator, the 5 of an impossible 75 seconds would pass for the start of the fraction.
  if fraction.separator.is_empty()
      and parse_in_year(with_ones(text), with_ones(format.head), year)?.size != head.size {
    return none
  }

  // Some loggers leave out a fraction that's zero, along with its separator.
  var end = head.size, fraction_digits = List<u8>()
  if text[end..].starts_with(fraction.separator) {
    start = end + fraction.separator.size
    fraction_digits.extend(text[start..text.skip(start, digits)])
    if not fraction_digits.is_empty() { end = start + fraction_digits.size }
  }

  if fraction.tail.is_empty() {
    return Match { parsed: Parsed { ..head, size: end }, fraction_digits }
  }

  // Fields such as %I and %p only work together in one call, so read it all again, with the
  // fraction as literal text.
  whole_format = concat([format.head, text[head.size..end], fraction.tail])
  Match { parsed: try parse_in_year(text, whole_format, year), fraction_digits }
}

// Returns how much of the text has the format's shape, whatever its numbers are. This tells a date
// such as 2027-13-45 from a line that has no date.
fn shape_size(text: [u8], format: DateFormat, year: time.Year) -> Size? {
  match_format(with_ones(text), format.with_ones(), year)?.parsed.size
}

// Whether all of the text belongs to a date, even an impossible one.
pub fn is_all_date(text: [u8], format: DateFormat, year: time.Year) -> Bool {
  match_format(text, format, year)?.parsed.size == text.size
    or shape_size(text, format, year) == text.size
}

pub fn starts_with_date(text: [u8], format: DateFormat, year: time.Year) -> Bool {
  match_format(text, format, year) is not none
}

// How many digits %s would read, if the text has a date.
pub fn count_size(text: [u8], format: DateFormat, year: time.Year) -> Size? {
  before = try format.before_count

  // It's the first number, unless what's before it can have digits. That saves a call to glibc.
  start = if before.bytes.any(byte => byte == '%' or byte.is_digit()) {
    try parse_in_year(text, before, year)?.size
  } else {
    try text.find_in(digits)
  }

  text.skip(start, digits) - start
}

// Returns the seconds since 1970, or none if there was never such a time.
fn real_seconds(parsed: Parsed, format: DateFormat) -> Int? {
  if parsed.utc_offset.abs() >= seconds_in_day { return none }
  if time.Year.of(parsed.fields.year) is none { return none }
  written = Fields {
    ..parsed.fields,
    second: if parsed.fields.second == 60 { 59 } else { parsed.fields.second },
  }

  normalized = Calendar.timegm(written)
  weekday = if format.has_weekday { written.weekday } else { normalized.fields.weekday }
  if normalized.fields != (Fields { ..written, weekday }) { return none }

  normalized.seconds - if format.counts_seconds() { 0 } else { parsed.utc_offset }
}

fn has_overlong_number(text: [u8]) -> Bool {
  text.split_where(byte => not byte.is_digit()).any(number => number.size > max_count_digits)
}

fn stamp_of(seconds: Int, fraction_digits: [u8], format: DateFormat) -> Stamp {
  var stamp = Stamp { time: Micros(seconds) * second, resolution: format.resolution }
  for digit in fraction_digits.first_items(fraction_places) {
    stamp.resolution /= 10
    stamp.time += stamp.resolution * (digit - '0')
  }

  stamp
}

// Where a date has to end.
pub type Ending = word | text

fn first_word(text: [u8]) -> [u8] {
  text[..text.find_where(byte => byte.is_space()) else text.size]
}

fn leftover_after(text: [u8], size: Size, ending: Ending) -> [u8] {
  rest = text[size..]
  match ending {
    :text => rest
    :word if text[size - 1].is_space() => rest[..0]
    :word => first_word(rest)
  }
}

// Reads the date that the text starts with, or returns none if it doesn't start with one. `year` is
// used if the format has none.
pub fn read(text: [u8], format: DateFormat, year: time.Year, ending: Ending = :word) -> Reading? {
  found = match_format(text, format, year) else {
    if shape_size(text, format, year) is not none { fail BadStamp.impossible }
    return none
  }

  if found.parsed.splits_number { fail BadStamp.impossible }
  if found.parsed.stray_at is some(at) { fail BadStamp.leftover(first_word(text[at..])) }
  size = found.parsed.size
  leftover = leftover_after(text, size, ending)
  if not leftover.is_empty() {
    // Of 75 seconds, strptime reads the 7, and leaves the 5.
    if (shape_size(text, format, year) else size) > size { fail BadStamp.impossible }
    fail BadStamp.leftover(leftover)
  }

  if format.counts_seconds() and has_overlong_number(text[..size]) { fail BadStamp.impossible }
  seconds = real_seconds(found.parsed, format) else fail BadStamp.impossible
  Reading {
    stamp: stamp_of(seconds, found.fraction_digits, format),
    is_leap_second: found.parsed.fields.second == 60,
  }
}

// The stamp of a date that's `offset` seconds ahead of UTC, apart from any offset of its own.
pub fn Reading.in_utc(self, offset: Int = 0) -> Stamp {
  start = @stamp.time - Micros(offset) * second
  if not @is_leap_second { return Stamp { ..@stamp, time: start } }
  if (start.floor_div(second) + 1).floor_mod(seconds_in_day) != 0 { fail BadStamp.impossible }
  Stamp { ..@stamp, time: start + second }
}
