// Matches text against a format, by strptime. It doesn't judge whether a date is a real one.

import time
import ./calendar { Calendar, Parsed }
import ./formats { DateFormat, with_ones }

// What the format matched, before anything is checked.
pub data Match { parsed: Parsed, fraction_digits: List<u8> = [] }

const digits = ascii_set("0123456789")

// The year changes which date a text stands for, but not how much of the text matches.
const any_year = 2000

// Runs strptime with the year in front of the text, so that a year in the format replaces it. glibc
// then knows the year as it reads, which it needs for a day of the year.
fn parse_in_year(text: [u8], format: [u8], year: time.Year) -> Parsed? {
  prefix = "{year};"
  parsed = try Calendar.strptime(concat([prefix, text]), concat(["%Y;", format]))
  Parsed {
    ..parsed,
    size: parsed.size - prefix.size,
    stray_at: parsed.stray_at.map(at => at - prefix.size),
  }
}

// Reads up to the fraction. Its separator may be the punctuation that ends a zone's name.
fn parse_head(text: [u8], format: DateFormat, year: time.Year) -> Parsed? {
  if format.head.ends_with("Z")
      and format.fraction?.separator is some(separator)
      and parse_in_year(text, format.head + separator, year) is some(closed) {
    return Parsed { ..closed, size: closed.size - separator.size }
  }

  parse_in_year(text, format.head, year)
}

// `year` is used if the format has none.
pub fn match_format(text: [u8], format: DateFormat, year: time.Year) -> Match? {
  head = try parse_head(text, format, year)
  fraction = format.fraction else return Match { parsed: head }

  // With no separator, the 5 of an impossible 75 seconds would pass for the start of the fraction.
  if fraction.separator.is_empty()
      and parse_in_year(with_ones(text), with_ones(format.head), year)?.size != head.size {
    return none
  }

  // Some loggers leave out a fraction that's zero, along with its separator.
  var end = head.size, fraction_digits = List<u8>()
  if text[end..].starts_with(fraction.separator) {
    start = end + fraction.separator.size
    fraction_digits.extend(text[start..text.skip(start, digits)])
    if not fraction_digits.is_empty() { end = start + fraction_digits.size }
  }

  if fraction.tail.is_empty() {
    return Match { parsed: Parsed { ..head, size: end }, fraction_digits }
  }

  // Fields such as %I and %p only work together in one call, so read it all again, with the
  // fraction as literal text.
  whole_format = concat([format.head, text[head.size..end], fraction.tail])
  Match { parsed: try parse_in_year(text, whole_format, year), fraction_digits }
}

// Returns how much of the text strptime reads as a date.
pub fn date_size(text: [u8], format: DateFormat) -> Size? {
  match_format(text, format, any_year)?.parsed.size
}

// Returns how much of the text has the format's shape, whatever its numbers are. This tells a date
// such as 2027-13-45 from a line that has no date.
pub fn shape_size(text: [u8], format: DateFormat) -> Size? {
  date_size(with_ones(text), format.with_ones())
}

// How many digits %s would read, if the text has a date.
pub fn count_size(text: [u8], format: DateFormat) -> Size? {
  before = try format.before_count

  // It's the first number, unless what's before it can have digits. That saves a call to glibc.
  start = if before.bytes.any(byte => byte == '%' or byte.is_digit()) {
    try parse_in_year(text, before, any_year)?.size
  } else {
    try text.find_in(digits)
  }

  text.skip(start, digits) - start
}
