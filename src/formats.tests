test "a format says whether it has a year" {
  expect DateFormat.parse(each("%F %T", "%D %R", "%s", "%c", "%y%j %r", "%EY-%-m-%-d %T")).has_year
  expect not DateFormat.parse(each("%b %e %T", "%j %T", "%%Y %m%d %T")).has_year
}

test "a format without seconds is only good to a minute" {
  expect DateFormat.parse("%F %H:%M").resolution == 60_000_000
  expect DateFormat.parse("%F %H:%M:%S").resolution == 1_000_000
}

test "a format is split at its fraction" {
  format = DateFormat.parse("%F %I:%M:%S,%f %p")
  expect format.head == "%F %I:%M:%S"
  expect format.fraction == Fraction { separator: ",", tail: " %p" }
  expect DateFormat.parse("%F %T:%3f").fraction == Fraction { separator: "", tail: "" }
  expect DateFormat.parse("%F %T%%f").fraction is none
}

test "a format that can't fix a moment is refused" {
  expect DateFormat.parse(each("", "%T", "%Y-%m %T", "%d %T")) fails :no_day
  expect DateFormat.parse(each("%F", "%F %H", "%F %M:%S")) fails :no_time
  expect DateFormat.parse(each("%F %I:%M", "%F %l:%M")) fails :no_meridiem
  expect DateFormat.parse(
    each("%F %T %", "%F %T %Q", "%C %b %e %T", "%F %T %é")
  ) fails :unknown_directive
  expect DateFormat.parse(each("%f %F %T", "%F %R.%f", "%F %T.%f.%f")) fails :misplaced_fraction
}

test "a format is refused if one of its fields would be ignored" {
  expect DateFormat.parse(each("%F %T %p", "%F %k:%M%p", "%s %p")) fails :needless_meridiem
  expect DateFormat.parse(
    each("%F %j %T", "%Y-%m %j %T", "%F %T %s", "%a %s", "%a %c", "%F %r %p", "%F %T%z %z")
  ) fails :repeated_field
}

test "no text makes the parser panic" (before: Text, after: Text) {
  _ = DateFormat.parse("{before}%F %T{after}") catch _ { return }
}
