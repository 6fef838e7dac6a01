// Finds the offset from UTC that a local time was written at. The zones' rules are built in, so
// they're the same on every machine.

import time
import tzdata
import zone { LocalTime, Offset, Zone }
import ./micros { Micros, second }

// How one local time was read.
pub data Local {
  offset: i32,  // in seconds ahead of UTC
  came_twice: Bool,
}

// A line may be stamped this much before the one above it, without the clocks having gone back.
const max_disorder = 60 * second

// Reads an offset such as +05:30, in seconds.
fn parse_offset(text: Str) -> Int? {
  [sign, _, _, ':', _, _] = text.bytes else return none
  hours = try text.bytes[1..3].parse_digits(10)
  minutes = try text.bytes[4..].parse_digits(10)
  if sign is not '+' | '-' or hours >= 24 or minutes >= 60 { return none }
  (hours * 60 + minutes) * if sign == '+' { 60 } else { -60 }
}

// Reads an IANA name or an offset.
pub fn parse(text: Str) -> Zone? {
  seconds = parse_offset(text) else return tzdata.load(text)
  Zone.from_changes(Offset { seconds, name: text }, [])
}

// At this moment, the zone's clocks showed the whole second that was written.
spec fn shows(rules: Zone, moment: Moment, written: Micros) -> Bool {
  moment.micros() + 1_000_000 * rules.offset_at(moment).seconds
    == written.floor_div(1_000_000) * 1_000_000
}

// The zone library promises nothing about the years 0 and 9999.
spec fn is_in_promised_years(written: Micros) -> Bool {
  -62_135_596_800_000_000 <= written < 253_370_764_800_000_000
}

// `written` is the local time, counted as if it were in UTC, and `above` is the time in UTC of the
// dated line above it. Returns none if the zone skipped it.
pub fn read(rules: Zone, written: Micros, above: Micros?) -> Local? {
  // A time is only read at an offset that it really had, and only refused if it never existed.
  claim if is_in_promised_years(written) {
    match result {
      some(local) => any moment: Moment {
        shows(rules, moment, written) and rules.offset_at(moment).seconds == local.offset
      }
      none => every moment: Moment { not shows(rules, moment, written) }
    }
  }

  whole = Moment.from_seconds(Int(written.floor_div(second)))
  wall = LocalTime { date: time.date(whole), time: time.time_of_day(whole) }
  match rules.to_moment(wall) {
    :skipped(..) => none
    :unique(only) => Local { offset: i32((whole - only).seconds()), came_twice: false }
    :ambiguous(first, last) => {
      as_first = written - (whole - first).micros()
      is_second = above is some(before) and as_first < before - max_disorder
      Local {
        offset: i32((whole - if is_second { last } else { first }).seconds()),
        came_twice: true,
      }
    }
  }
}
