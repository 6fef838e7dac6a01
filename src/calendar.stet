// glibc's strptime and timegm. calendar.c answers the port, and stamps.stet judges what it returns.

// A `struct tm`, in which January is 1 and Sunday is 0. Nothing says that they make a real date.
pub data Fields {
  year: Int,
  month: i32,
  day: i32,
  hour: i32,
  minute: i32,
  second: i32,
  weekday: i32,
}

pub data Parsed {
  size: Size,  // how many bytes strptime read
  fields: Fields,
  utc_offset: i32,      // in seconds, and 0 if the format has none
  splits_number: Bool,  // whether a space or %Z in the format fell between two digits
  stray_at: Size?,      // where %Z skipped a word that isn't a zone's name
}

pub data Normalized {
  seconds: Int,    // since 1970
  fields: Fields,  // after timegm has carried over what's out of range, and found the weekday
}

pub port Calendar {
  // Reads the start of the text, which ends at its first zero byte, if it has one.
  strptime(text: [u8], format: [u8]) readonly -> Parsed?
  timegm(fields: Fields) readonly -> Normalized
    require 0 <= fields.year <= 9999
}
