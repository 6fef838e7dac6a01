// Finds the offset from UTC that a local time was written at. The zones' rules are built in, so
// they're the same on every machine.

import time
import tzdata
import zone { LocalTime, Offset, Zone }
import ./formats { second }
import ./merge { Micros }

// How one local time was read.
pub data Local {
  offset: i32,  // in seconds ahead of UTC
  came_twice: Bool,
}

// A line may be stamped this much before the one above it, without the clocks having gone back.
const max_disorder = 60 * second

// Reads an offset such as +05:30, in seconds.
fn parse_offset(text: Str) -> Int? {
  [sign, _, _, ':', _, _] = text.bytes else return none
  hours = try text.bytes[1..3].parse_digits(10)
  minutes = try text.bytes[4..].parse_digits(10)
  if sign is not '+' | '-' or hours >= 24 or minutes >= 60 { return none }
  (hours * 60 + minutes) * if sign == '+' { 60 } else { -60 }
}

// Reads an IANA name or an offset.
pub fn parse(text: Str) -> Zone? {
  seconds = parse_offset(text) else return tzdata.load(text)
  Zone.from_changes(Offset { seconds, name: text }, [])
}

// `written` is the local time, counted as if it were in UTC, and `above` is the time in UTC of the
// dated line above it. Returns none if the zone skipped it.
pub fn read(rules: Zone, written: Micros, above: Micros?) -> Local? {
  whole = Moment.from_seconds(Int(written.floor_div(second)))
  wall = LocalTime { date: time.date(whole), time: time.time_of_day(whole) }
  match rules.to_moment(wall) {
    :skipped(..) => none
    :unique(only) => Local { offset: i32((whole - only).seconds()), came_twice: false }
    :ambiguous(first, last) => {
      as_first = written - (whole - first).micros()
      is_second = above is some(before) and as_first < before - max_disorder
      Local {
        offset: i32((whole - if is_second { last } else { first }).seconds()),
        came_twice: true,
      }
    }
  }
}
