// Tells a date from a fragment that would be read as one, such as a last line that was cut short.

import ./patterns { Capture }
import ./shapes
import ./sources { Source }

// Seconds since 1970 have had at least this many digits since 1973.
const long_count_size = 9

// The log stops at a digit of this date, even an impossible one, so more digits may have been lost.
fn is_cut_in(source: Source, part: Capture) -> Bool {
  text = source.text(part)
  source.is_cut
    and part.line == source.lines.size - 1
    and part.end == source.lines[part.line].size
    and text[text.size - 1].is_digit()
    and (shapes.date_size(text, source.format) == text.size
      or shapes.shape_size(text, source.format) == text.size)
}

// Among seconds since 1970, a short number is something else, such as a status code.
fn without_short_counts(source: Source, take parts: List<Capture>) -> List<Capture> {
  long = parts.filter(part => {
    shapes.count_size(source.text(part), source.format) is some(size) and size >= long_count_size
  })

  has_long_stamp = long.any(part => shapes.date_size(source.text(part), source.format) is not none)
  if has_long_stamp { long } else { parts }
}

// `parts` are those of a log's lines that may hold a date, in order.
pub fn leave_out(source: Source, take parts: List<Capture>) -> List<Capture> {
  if parts.last() is some(last) and is_cut_in(source, last) { _ = parts.pop() }
  if source.format.counts_seconds() { without_short_counts(source, parts) } else { parts }
}
