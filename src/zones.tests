fn micros(text: Str) -> Micros {
  (date, some(clock)) = text.cut(' ') else panic("it has a time")
  (whole, fraction) = clock.cut('.')
  moment = time.parse("{date}T{whole}Z") else panic("it's a time")
  moment.micros() + ((fraction else "").pad_end(6, '0').to_int() else panic("it's a fraction"))
}

// Returns the offset in minutes, or what was wrong. `above` is in UTC.
fn outcome(name: Str, written: Str, above: Str? = none) -> Text {
  rules = parse(name) else return "no zone"
  local = read(rules, micros(written), above.map(it => micros(it))) else return "skipped"
  "{local.offset / 60}{if local.came_twice { " twice" } else { "" }}"
}

test "a zone is an IANA name, or an offset of less than a day" {
  (name, minutes) = each(
    ("Europe/Berlin", "120"),
    ("America/New_York", "-240"),
    ("UTC", "0"),
    ("+05:30", "330"),
    ("-08:00", "-480"),
    ("-00:30", "-30"),
    ("+23:59", "1439"),
  )
  expect outcome(name, "2026-07-01 12:00:00") == minutes
}

test "nothing else is a zone" {
  name = each(
    "",
    "Berlin",
    "europe/berlin",
    "Europe",
    "../UTC",
    "CEST",
    "JST-9",
    "UTC+1",
    "+24:00",
    "-24:00",
    "+05:60",
    "05:30",
    " 05:30",
    "+5:30",
    "+0530",
    "+05",
    "+05:30:00",
    "+-5:30",
    "+05:+3",
    "+é:30",
  )
  expect parse(name) is none
}

test "a time that the zone skipped isn't read" {
  expect outcome("Europe/Berlin", "2026-03-29 01:59:59.999999") == "60"
  expect outcome("Europe/Berlin", "2026-03-29 {each("02:00:00", "02:59:59.999999")}") == "skipped"
  expect outcome("Europe/Berlin", "2026-03-29 03:00:00") == "120"
  expect outcome("Pacific/Apia", "2011-12-30 12:00:00") == "skipped"
}

test "only the repeated hour came twice" {
  expect outcome("Europe/Berlin", "2026-10-25 01:59:59.999999", "2026-10-25 01:30:00") == "120"
  expect outcome("Europe/Berlin", "2026-10-25 {each("02:00:00", "02:59:59.999999")}") == "120 twice"
  expect outcome("Europe/Berlin", "2026-10-25 03:00:00") == "60"
}

test "a time that came twice is the first, unless that's over a minute before the line above" {
  written = "2026-10-25 02:10:00.000500"
  expect outcome("Europe/Berlin", written, "2026-10-25 00:11:00.000500") == "120 twice"
  expect outcome("Europe/Berlin", written, "2026-10-25 00:11:00.000501") == "60 twice"
  expect outcome("Europe/Berlin", written, "2026-10-26 00:00:00") == "60 twice"
}

test "the first and last days of the calendar can be read" {
  written = each("0000-01-01 00:00:00", "9999-12-31 23:59:59")
  expect outcome("+23:59", written) == "1439" and outcome("-23:59", written) == "-1439"
}
