# Notes

## Rules that must always hold
1. Every line of my logs appears exactly once, in its original order within its own log.
2. A message is never shown received before it was sent, whatever alphabet its identifier is in.
3. If my evidence can't all be true, I'm told so, and shown the lines. If it can be, I get a timeline.
4. Each clock's real error is within the bounds that I'm given.
5. Neighboring lines are marked exactly when they could have happened the other way round.
6. An impossible date, a local time that never existed, or a date with text left over is never taken
   for some other date.
7. A log with no years carries on across New Year, and doesn't jump back twelve months.
8. I can work out each figure in a contradiction from the report alone.
9. All of a machine's logs get the same correction, and its bounds and marks are those of one clock.
10. Where steady clocks fit, wander changes no correction.
11. The heading gives the corrections that the times shown really got, to the last digit. A dated line
    may still be moved to keep it in order, but only within its stamp and its clock's wander.
12. `--ahead` never narrows a bound, and the marks still go by the bounds.
13. A clock with no round trip is moved no further than needed. One with a round trip, if it can't be
    left alone, gets the middle of the bounds that it has without one-way messages, as far as those
    messages allow.

Rules 3 to 5 take the evidence at its word, as README.md lists under "What true evidence means". That
includes the guess about a local time that came twice. Between clocks with unequal wanders, rules 3
and 5 go by the cautious reading of `--max-skew` below.

## Other rules
These are the ones that neither SPEC.md nor README.md gives.

Formats
- A format has to give a month, a day, an hour and a minute, and can't give any field twice. `%j`
  gives a month and a day, and `%s` gives everything but a fraction and an offset. A 12-hour clock
  and `%p` need each other. `%C` and week numbers are refused. Names of months and days are in English.
- A fraction may be missing, along with the `.` or `,` before it. After `%s` it needs a separator, so
  milliseconds since 1970 can't be read.
- `%Z` skips only a word that starts with a letter. Any other, such as `+03`, is leftover text.
  Before punctuation, which has to be ASCII, the name can't be missing or have a space in it.

Dates
- A date has to end at a space or the line's end. With `--date-in`, it has to fill the first match's
  group. Anything else is leftover text.
- A line that has a date's shape is impossible if its numbers are, or if it has the wrong weekday, an
  offset of a day or more, or digits other than the format's own, as in `+00:00`. So is one in which a
  space of the format, or `%Z`, would end a number early.
- A time outside the years 0 to 9999 stops the run, before or after it's corrected.
- A 60th second is accepted only at the end of a day in UTC, and is read as the next second.
- A log that has lines and no dates is refused.

Lines with no date
- An indented line has no date, unless the format starts with a space or `--date-in` finds one. One
  space before a lone digit, as in ` 6 Jan`, doesn't hide a date, but if the line has none it still
  goes with the one above.
- A fragment has no date even if it looks whole, is impossible or has text left over. In counting a
  number's digits for `%s`, leading zeros count, and a fraction doesn't.
- A line that goes with the one above shares its limits, and needn't have been written at the same
  instant. Before a log's first date, it doesn't move with that line. When a message brings that one
  forward, the indented one stays at the first date's time, so a trace can be split.

Zones
- A date without `%z` or `--zone` is read as UTC, and an offset beside `%s` is ignored. So a zone that
  isn't given counts as clock error, for `--max-skew` too. One that's given doesn't, and its changes
  of offset aren't wander.
- `--zone` takes an IANA name in its own capitals, or an offset of less than a day, written as
  `+HH:MM` or `-HH:MM`. Anything else is a bad option, even for a log whose `%z` or `%s` ignores it.
- The heading counts a local time that came twice whichever of the two it's taken as, but counts no
  lines that have no date.

Years
- A date that's more than 30 days before the one above it is in the next year.
- An empty log doesn't count as the first that has years. With no `--near` and no log that has years,
  only the first log is made recent, and the others are put near its end.
- Years are chosen by a log's local days if it has `--zone`, and before any `--ahead`. February 29,
  weekdays and a zone's offsets don't choose the year. They're read in the one that was chosen.

Clocks
- `--max-skew` is applied to each clock as it was when furthest ahead, and a clock may then be behind
  that by all of its wander.
- Steady clocks fit if the evidence and every `--ahead` would fit with no wander at all. For that, a
  line that goes back counts as having the latest stamp above it, to its own number of places if it
  has more. If they don't fit, all the corrections are chosen with wander allowed for.
- After the first log's clock and those with `--ahead`, clocks are settled in the order of their first
  logs.
- A clock has a round trip if messages bound it on both sides against one settled clock, directly or
  through other logs. It gets its middle even if only a one-way message rules out 0, and `--max-skew`
  narrows the bounds that it's the middle of.
- The heading compares each clock with the first log named before it that bounds it. A machine's
  later logs are only said to have the same clock as its first.

Messages and contradictions
- Any line, with a date or without, may send or receive several messages, and a message may be received
  several times. A receipt with no send is counted in the heading, and is no evidence.
- Only one contradiction is reported in a run, and one in the evidence itself comes before one with
  `--ahead`.
- A `stamped` line follows the messages, and is the nearest of those that give the same figure. Wander
  is given as an amount, without the lines that show a step back.
- A figure gives the date of each of its two stamps whose year was supplied, if either was read by
  `--zone`, or either's format has `%z`, or they're a day or more apart.

`--ahead`
- Even `0s` is a bad option before the first log or for that log's clock, and so are two different
  amounts after the same log. The same amount may be given again.
- The amounts, with 0 for the first log's clock, are a contradiction if any two differ by more than
  their clocks' exact bounds allow, or if messages would carry a third clock past `--max-skew`.
- If an amount only fits because a clock may wander, that clock's lines are brought forward, within its
  wander, where a message needs it. A later clock that then has nothing that fits gets the least
  correction that its lower bounds allow, up to `--max-skew`, and is treated in the same way.

Output
- A line's bytes are printed unchanged, apart from its ending and a log's byte-order mark.
- Times have three decimal places, or six if any stamp has more than three, or any `--ahead` isn't a
  whole number of milliseconds. Their further digits are dropped, so each correction is in effect
  rounded up, and the heading gives the differences between those.
- Of lines with the same time, the log that's being shown goes on, and then the first one named.
- Naming the same file twice is refused.
