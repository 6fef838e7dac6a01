// Reads one timestamp. strptime stops quietly at text that it can't use, or hands the end of a
// number to the next field, and timegm turns February 30 into a day in March. All are checked here.

import time
import ./calendar { Calendar, Fields, Parsed }
import ./formats { DateFormat }
import ./micros { Micros, second, seconds_in_day }
import ./shapes
import ./years

// A clock's reading, which was at least `time` and less than `time + resolution`.
pub data Stamp { time: Micros, resolution: Micros }

// The latest reading that it covers.
pub fn Stamp.last_micro(self) -> Micros { @time + @resolution - 1 }

// Whether all of it is before a time. A stamp that's only vaguer than one above it isn't.
pub fn Stamp.ends_before(self, start: Micros) -> Bool { @last_micro() < start }

// A date whose zone may not be known yet. A 60th second is stamped as the 59th, until its offset
// from UTC says whether it can be real.
pub data Reading { stamp: Stamp, is_leap_second: Bool }

pub type BadStamp = impossible | leftover(List<u8>)

const fraction_places = 6

// glibc lets a longer %s overflow, and it may then wrap around to a date that looks right.
const max_count_digits = 18

// Returns the seconds since 1970, or none if there was never such a time.
fn real_seconds(parsed: Parsed, format: DateFormat, knows_year: Bool) -> Int? {
  if parsed.utc_offset.abs() >= seconds_in_day { return none }
  if time.Year.of(parsed.fields.year) is none { return none }
  written = Fields {
    ..parsed.fields,
    second: if parsed.fields.second == 60 { 59 } else { parsed.fields.second },
  }

  normalized = Calendar.timegm(written)
  weekday = if format.has_weekday and knows_year {
    written.weekday
  } else {
    normalized.fields.weekday
  }

  if normalized.fields != (Fields { ..written, weekday }) { return none }

  normalized.seconds - if format.counts_seconds() { 0 } else { parsed.utc_offset }
}

fn has_overlong_number(text: [u8]) -> Bool {
  text.split_where(byte => not byte.is_digit()).any(number => number.size > max_count_digits)
}

fn stamp_of(seconds: Int, fraction_digits: [u8], format: DateFormat) -> Stamp {
  var stamp = Stamp { time: Micros(seconds) * second, resolution: format.resolution }
  for digit in fraction_digits.first_items(fraction_places) {
    stamp.resolution /= 10
    stamp.time += stamp.resolution * (digit - '0')
  }

  stamp
}

// Where a date has to end.
pub type Ending = word | text

fn first_word(text: [u8]) -> [u8] {
  text[..text.find_where(byte => byte.is_space()) else text.size]
}

fn leftover_after(text: [u8], size: Size, ending: Ending) -> [u8] {
  rest = text[size..]
  match ending {
    :text => rest
    :word if text[size - 1].is_space() => rest[..0]
    :word => first_word(rest)
  }
}

// Reads the date that the text starts with, or returns none if it doesn't start with one. `year` is
// used if the format has none. With neither, the date is read as if in a leap year, and its weekday
// can't be checked.
pub fn read(text: [u8], format: DateFormat, year: time.Year?, ending: Ending = :word) -> Reading? {
  found = shapes.match_format(text, format, year else years.leap_year) else {
    if shapes.shape_size(text, format) is not none { fail BadStamp.impossible }
    return none
  }

  if found.parsed.splits_number { fail BadStamp.impossible }
  if found.parsed.stray_at is some(at) { fail BadStamp.leftover(first_word(text[at..])) }
  size = found.parsed.size
  leftover = leftover_after(text, size, ending)
  if not leftover.is_empty() {
    // Of 75 seconds, strptime reads the 7, and leaves the 5.
    if (shapes.shape_size(text, format) else size) > size { fail BadStamp.impossible }
    fail BadStamp.leftover(leftover)
  }

  if format.counts_seconds() and has_overlong_number(text[..size]) { fail BadStamp.impossible }
  knows_year = format.has_year or year is not none
  seconds = real_seconds(found.parsed, format, knows_year) else fail BadStamp.impossible
  Reading {
    stamp: stamp_of(seconds, found.fraction_digits, format),
    is_leap_second: found.parsed.fields.second == 60,
  }
}

// The stamp of a date that's `offset` seconds ahead of UTC, apart from any offset of its own.
pub fn Reading.in_utc(self, offset: Int = 0) -> Stamp {
  start = @stamp.time - Micros(offset) * second
  if not @is_leap_second { return Stamp { ..@stamp, time: start } }
  if (start.floor_div(second) + 1).floor_mod(seconds_in_day) != 0 { fail BadStamp.impossible }
  Stamp { ..@stamp, time: start + second }
}
