// Supplies the years that a log leaves out. Until they're known, every year is given 366 days, so
// that February 29 has a place. A *day* here is a year times 366, plus a day of that year.

import time
import ./micros { Micros }

pub const leap_year = 2000
const leap_year_start = time.Date { year: leap_year, month: 1, day: 1 }.day_number()
const days_in_year = 366

// A date that's further back than this from the line before is taken to be in the next year. A
// clock is seldom set back by more than a month, and a log is seldom silent for eleven.
const max_days_back = 30

// How far a log's last line may be past today in UTC, given time zones and wrong clocks.
const max_days_ahead = 2

// The same for a log that's put near a date, which is reason to believe in a clock that's far
// ahead.
const max_days_ahead_if_near = 30

// What a log's years are chosen by.
pub type Anchor =
  | near(time.Date, today: time.Date)  // the log covers the date, or comes as close as it can
  | until(today: time.Date)            // the log is as recent as it can be

// The day that `supply` takes, for a date that was read as if in `leap_year`.
pub fn day_in_leap_year(stamp: Micros) -> Int { Int(stamp.floor_div(micros.day)) - leap_year_start }

fn day_of(date: time.Date) -> Int {
  in_leap_year = time.Date { ..date, year: leap_year }
  date.year * days_in_year + in_leap_year.day_of_year() - 1
}

// From one line to the next, the date never goes back by more than a month, and no year is skipped.
spec fn runs_on(years: [Int], days: [Int]) -> Bool {
  years.size == days.size and every i in 1..days.size {
    -30 <= (years[i] * 366 + days[i]) - (years[i - 1] * 366 + days[i - 1]) < 366 - 30
  }
}

// Returns how many New Years each line comes after the first. It's -1 for a line that steps back
// across one.
fn years_since_first(days: [Int]) -> List<Int> {
  claim runs_on(result, days)
  claim if days.size > 0 { result[0] == 0 }

  var years = List<Int>()
  for i, day in days {
    if i == 0 {
      years.push(0)
    } else {
      years.push(years[i - 1] + (days[i - 1] - max_days_back - day).ceil_div(days_in_year))
    }
  }

  years
}

// Returns the year of a log's first line, given its first and last days counted from that year.
fn first_year(first: Int, last: Int, anchor: Anchor) -> Int {
  match anchor {
    :until(today) => (day_of(today) + max_days_ahead - last).floor_div(days_in_year)
    :near(date, today) => {
      // The first year in which the log ends on or after the date, or else the one before it.
      year = (day_of(date) - last).ceil_div(days_in_year)
      starts_late_by = year * days_in_year + min(first, last) - day_of(date)
      ends_early_by = day_of(date) - ((year - 1) * days_in_year + last)
      nearest = if starts_late_by < ends_early_by { year } else { year - 1 }
      limit = max(day_of(today), day_of(date)) + max_days_ahead_if_near
      min(nearest, (limit - last).floor_div(days_in_year))
    }
  }
}

// How far a day is outside a log that has this first and last day.
spec fn distance(day: Int, first: Int, last: Int) -> Int {
  max(max(min(first, last) - day, day - last), 0)
}

// The log doesn't end in the future, and moving all of it by some years couldn't suit the anchor
// better without doing so.
spec fn suits(anchor: Anchor, first: Int, last: Int) -> Bool {
  match anchor {
    :until(today) => last <= day_of(today) + 2 < last + 366
    :near(date, today) => {
      limit = max(day_of(today), day_of(date)) + 30
      last <= limit and every years: Int {
        if last + years * 366 <= limit {
          distance(day_of(date), first, last)
            <= distance(day_of(date), first + years * 366, last + years * 366)
        }
      }
    }
  }
}

// Returns each line's year, given its day counted from January 1 of `leap_year`, with that year
// standing in for its own.
pub fn supply(days: [Int], anchor: Anchor) -> List<Int> {
  claim runs_on(result, days)
  claim if days.size > 0 {
    suits(anchor, result[0] * 366 + days[0], result[days.size - 1] * 366 + days[days.size - 1])
  }

  if days.is_empty() { return [] }
  years = years_since_first(days)
  last = years[days.size - 1] * days_in_year + days[days.size - 1]
  start = first_year(days[0], last, anchor)
  years.map(year => start + year)
}
