// These tests call the real glibc, and record the habits that stamps.stet has to allow for.

test "strptime says how much it read" {
  parsed = Calendar.strptime("2027-01-06 05:58:37 +0130 up", "%F %T %z") else panic("it fits")
  expect parsed.size == 25 and parsed.utc_offset == 5400
  expect parsed.fields
    == Fields { year: 2027, month: 1, day: 6, hour: 5, minute: 58, second: 37, weekday: 3 }
}

test "text that doesn't fit is none, and a zero byte ends it" {
  expect Calendar.strptime("", "%F") is none
  expect Calendar.strptime("2027-01\0-06", "%F") is none
}

test "strptime may split a number at a space in the format" {
  parsed = Calendar.strptime("00:00:75 2027", "%T %Y") else panic("it fits")
  expect parsed.fields.second == 7 and parsed.fields.year == 5 and parsed.splits_number
  expect Calendar.strptime("00:00:07 2027", "%T %Y")?.splits_number == false
}

test "strptime accepts February 30, and timegm moves it into March" {
  parsed = Calendar.strptime("2027-02-30", "%F") else panic("it fits")
  normalized = Calendar.timegm(parsed.fields)
  expect normalized.fields.month == 3 and normalized.fields.day == 2
  expect normalized.seconds == 1_803_945_600
}
