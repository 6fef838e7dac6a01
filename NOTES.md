# Notes

## Rules that must always hold
1. Every line of my logs appears exactly once, in its original order within its own log.
2. A message is never shown received before it was sent, whatever alphabet its identifier is in.
3. If my evidence can't all be true, I'm told so, and shown the lines. If it can be, I get a timeline.
4. Each clock's real error is within the bounds that I'm given.
5. Neighboring lines are marked exactly when they could have happened the other way round.
6. An impossible date, or one with text left over, is never taken for some other date.
7. A log with no years carries on across New Year, and doesn't jump back twelve months.
8. I can work out each figure in a contradiction from the report alone.
9. All of a machine's logs get the same correction, and its bounds and marks are those of one clock.
10. A local time that never existed is never taken for another.
11. The heading gives the corrections that the times shown really got, to the last digit.
12. `--ahead` never narrows a bound, and the marks still go by the bounds.
13. A clock with no round trip is moved no further than needed. One with a round trip, if it can't be
    left alone, gets the middle of the bounds that it has without one-way messages, as far as those
    messages allow.
14. Where steady clocks fit, wander changes no correction.

Rule 4 and rule 5 take the evidence at its word: the patterns name real messages, the first send of
each is in the logs, no clock wanders further than it's allowed to, and an empty or indented line
with no date is known as well as the one above it. They hold, and so does rule 3, whenever between
its neighbors any other line with no date was really written. Between clocks with unequal wanders,
rules 3 and 5 go by the cautious reading of `--max-skew` below. Rules 3 to 5 also rest on the guess
about a local time that came twice.

Under rule 11, a dated line may still be moved to keep it in order, but only within its stamp and its
clock's wander.

## Other rules
Dates
- A format has to give a month, a day, an hour and a minute, and can't give any field twice. `%j`
  gives a month and a day, and `%s` gives everything but a fraction and an offset. A 12-hour clock
  and `%p` need each other. `%C` and week numbers are refused. Names of months and days are in English.
- A date without `%z` or `--zone` is read as UTC, and `%Z` is skipped. So a time zone that isn't given
  counts as clock error, for `--max-skew` too. An offset of a day or more is impossible, and one
  beside `%s` is ignored.
- `%Z` skips only a word that starts with a letter. Any other, such as `+03`, is leftover text.
  Before punctuation, which has to be ASCII, the name can't be missing or have a space in it.
- A date has to end at a space or the line's end. With `--date-in`, it has to fill the first match's
  group. Anything else is leftover text.
- A space in the format, or `%Z`, never ends a number early. Such a date is impossible.
- A line that has a date's shape and impossible numbers, or the wrong weekday, stops the run. So does
  one that differs from the format's own digits, as in `+00:00`, and a time outside the years 0 to
  9999, before or after it's corrected.
- A 60th second is accepted only at the end of a day in UTC, and is read as the next second.
- A fraction may be missing, along with the `.` or `,` before it. Digits past the sixth are dropped.
  After `%s` it needs a separator, so milliseconds since 1970 can't be read.
- A stamp is taken to be rounded down, so 10:00:00 means any time in that second.
- An indented line has no date, unless the format starts with a space or `--date-in` finds one. One
  space before a lone digit, as in ` 6 Jan`, isn't an indent.
- A last line with no line ending that stops at a digit of its date has no date, even if that date
  looks whole, or is impossible. One that stops at the `.` before a fraction, or at the `:` in an
  offset, has leftover text.
- In a log with a `%s` stamp of nine or more digits, a number with fewer is no date, whatever follows
  it. Leading zeros count as digits, and a fraction doesn't.
- A line that fits only the start of the format has no date. A log that has lines and no dates is
  refused.

Zones
- `--zone` takes an IANA name, in its own capitals, or an offset of less than a day, written as
  `+HH:MM` or `-HH:MM`. Anything else is a bad option, even for a log whose `%z` or `%s` ignores it.
- Each date is read at the offset in force then, in its supplied year if it has none. A zone isn't
  clock error, and a change of offset isn't wander. A time that the zone skipped is impossible.
- A local time that came twice is the first, unless that's more than a minute before the dated line
  above it. Then it's the second. The heading counts both kinds, but no lines that have no date.

Lines with no date
- Their messages are evidence like any others.
- Any white space at the start makes such a line go with the one above, even one space before a
  digit. It shares that line's limits, and needn't have been written at the same instant.
- An indented line before a log's first date doesn't move with the line above it. When a message
  brings that line forward, the indented one stays at the first date's time, so a trace can be split.

Years
- A date that's more than 30 days before the one above it is in the next year.
- With no `--near`, a log is put near the end of its own machine's first log that has years, or else
  of the first of all that has them. An empty log doesn't count.
- With no `--near` and no log that has years, the first log ends as late as it can, up to two days
  from today, and the others are put near its end.
- A log that's put near a date never ends more than 30 days after today, or after that date if it's
  later.
- Those days are counted as if every year had a February 29, so a limit can be a day off. With
  `--zone`, the days of the log that has no years are its local ones.
- February 29 and weekdays don't choose the year. They're checked against the one that was chosen.

Clocks and messages
- Logs with the same `--machine` share one clock, which the evidence of all of them bounds. Its
  wander is the largest `--wander` or step back of any of them. A log without one has its own clock.
- Messages between a machine's own logs are evidence. A contradiction that rests on a shared clock
  says so.
- A clock is steady unless `--wander` or its own stamps say otherwise. Messages that no such clocks
  could explain are a contradiction, even where some order would put every receipt after its send.
- If a log's stamps go back, its clock is allowed to wander by just the largest step that they show,
  unless `--wander` says more, and the heading says so. That isn't a contradiction.
- `--max-skew` is applied to each clock as it was when furthest ahead, and a clock may then be behind
  that by all of its wander. So it doesn't limit how far one clock wanders from a steadier one.
- If the evidence and every `--ahead` would also fit with no wander at all, the corrections are those
  of such steady clocks. For that, a line that goes back counts as having the latest stamp above it,
  to its own number of places if it has more. Otherwise they're all chosen with wander allowed for.
- The first log's clock and those with `--ahead` are settled first, and then the others in the order
  of their first logs.
- A clock has a round trip if messages bound it on both sides against one settled clock, directly or
  through other logs. It gets its middle even if only a one-way message rules out 0, and `--max-skew`
  narrows the bounds that it's the middle of.
- The heading compares each clock with the first log named before it that bounds it. A machine's
  later logs are only said to have the same clock as its first.
- A line may send or receive several messages, and a message may be received several times. A receipt
  with no send is counted in the heading, and is no evidence.
- If one log sent an identifier more than once, those are retries, and a receipt is only known to
  follow the first. If several logs sent it, even on one machine, the command refuses to guess.
- After a contradiction, only the evidence is printed, and no timeline.
- Only one contradiction is reported in a run. A `stamped` line follows the messages, and is the
  nearest of those that give the same figure. Wander is given as an amount, without the lines that
  show a step back.
- A figure gives the offset of each of its two stamps that was read by `--zone`. If either was, or
  either's format has `%z`, or they're a day or more apart, it also gives the date of each whose year
  was supplied.

Corrections that are given
- `--ahead` is its clock's correction, after any `--zone`. It has no part in choosing missing years.
- It's a bad option before the first log or for that log's clock, even as `0s`. So are two different
  amounts for one clock, even after the same log. The same amount may be given again.
- The amounts, with 0 for the first log's clock, are a contradiction if any two differ by more than
  their clocks' exact bounds allow, or if messages would carry a third clock past `--max-skew`. The
  heading's bounds are rounded outward, so their very ends may be refused. A contradiction in the
  evidence itself is reported first.
- If an amount only fits because a clock may wander, that clock's lines are brought forward, within its
  wander, where a message needs it. A later clock that then has nothing that fits gets the least
  correction that its lower bounds allow, up to `--max-skew`, and is treated in the same way.

Output
- A line's bytes are printed unchanged, apart from its ending and a log's byte-order mark.
- Times have three decimal places, or six if any stamp has more than three, or any `--ahead` isn't a
  whole number of milliseconds.
- A time's further digits are dropped, so each correction is in effect rounded up. The heading gives
  the differences between those.
- Of lines with the same time, the log that's being shown goes on, and then the first one named.
- Naming the same file twice is refused.
