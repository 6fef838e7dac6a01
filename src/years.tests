fn date(text: Str) -> time.Date { time.Date.parse(text) else panic("it's a date") }

fn near(text: Str) -> Anchor { :near(date(text), date("2027-01-06")) }

// Takes dates such as "12-31 01-01".
fn years_of(dates: Str, anchor: Anchor) -> List<Int> {
  supply(dates.words().map(word => date("2000-{word}").day_of_year() - 1), anchor)
}

test "a log carries on across New Year" {
  expect years_of("12-30 12-31 01-01", :until(date("2027-01-06"))) == [2026, 2026, 2027]
  expect years_of("06-01 02-01 11-01 03-01", :until(date("2027-04-01"))) == [2025, 2026, 2026, 2027]
}

test "a small step back isn't a new year, even across New Year" {
  expect years_of("03-10 03-09", near("2027-03-01")) == [2027, 2027]
  expect years_of("01-01 12-31 01-01", near("2027-01-01")) == [2027, 2026, 2027]
}

test "a step back of more than 30 days is a new year" {
  expect years_of("05-31 05-01", :until(date("2027-06-01"))) == [2027, 2027]
  expect years_of("05-31 04-30", :until(date("2027-06-01"))) == [2026, 2027]
}

test "a log doesn't end in the future, unless by a day or two" {
  expect years_of("01-08", :until(date("2027-01-06"))) == [2027]
  expect years_of("01-09", :until(date("2027-01-06"))) == [2026]
  expect years_of("01-01", :until(date("2026-12-31"))) == [2027]
}

test "a log that's put near a date may end a month after it, or after today if that's later" {
  expect years_of("02-05", near("2026-12-01")) == [2027]
  expect years_of("02-06", near("2026-12-01")) == [2026]
  expect years_of("07-01", near("2027-06-01")) == [2027]
  expect years_of("07-02", near("2027-06-01")) == [2026]
}

test "logs on either side of New Year are both put near the date" {
  anchor = near(each("2019-12-31", "2020-01-01", "2019-09-01", "2020-04-01"))
  expect years_of("12-31", anchor) == [2019] and years_of("01-01", anchor) == [2020]
}

test "a long log covers the date" {
  expect years_of("01-10 06-01 11-20", near(each("2020-01-10", "2020-11-20"))) == [2020, 2020, 2020]
}

test "a log that runs backward still ends at the date" {
  days = List.filled_by(22, i => 365 - 18 * i)
  expect supply(days.map(day => day.floor_mod(366)), near("1999-12-19")).last() == 1999
}

test "an empty log needs no years" { expect years_of("", near("2027-01-06")).is_empty() }

type Gap = Int where -20 <= it <= 300

test "real years are found again from the last date" (start: u16, gaps: List<Gap>) {
  var dates = [time.Date.from_day_number(start)] + List<time.Date>()
  for gap in gaps {
    dates.push(dates[dates.size - 1].plus_days(gap) else panic("it's before 9999"))
  }

  last = dates[dates.size - 1]
  text = dates.map(it => "{it.month.zero_pad(2)}-{it.day.zero_pad(2)}").join(" ")
  expect years_of(text, each(Anchor.near(last, last), Anchor.until(last)))
    == dates.map(it => Int(it.year))
}
