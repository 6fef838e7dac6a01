// Words the timeline, and what stood in its way.

import io
import time
import ./ahead { BadAhead, Misfit }
import ./clashes { Comparison }
import ./clocks { Disagreement }
import ./dating { Unreadable }
import ./evidence { Evidence }
import ./logs { Times }
import ./merge { Circle, Message, Place }
import ./messages { Ambiguous, Matches }
import ./micros { Micros, day, second }
import ./sources { Source }
import ./timeline { AheadConflict, Conflict, Timeline }
import ./windows

fn label(sources: [Source], place: Place) -> Text { "{sources[place.log].name}:{place.line + 1}" }

// A line of a message, which shows a line of a log.
fn quoted(sources: [Source], place: Place, prefix: Str = "") -> Text {
  "\n  {prefix}{label(sources, place)}: {sources[place.log].lines[place.line].utf8_lossy()}"
}

// Writes a length of time such as -1.25s.
fn seconds(length: Micros) -> Text {
  fraction = Int(length.abs() % second).zero_pad(6)
  number = "{length.abs() / second}.{fraction}".without_trailing_zeros()
  if length < 0 { "-{number}s" } else { "{number}s" }
}

// Writes an offset from UTC such as +05:30. Some old ones have seconds too.
fn utc_offset(offset: Int) -> Text {
  size = offset.abs()
  text =
    "{if offset < 0 { "-" } else { "+" }}{(size / 3600).zero_pad(2)}:{(size / 60 % 60).zero_pad(2)}"
  if size % 60 == 0 { text } else { "{text}:{(size % 60).zero_pad(2)}" }
}

// Times are shown to the millisecond, unless a log or an --ahead is more exact than that.
table Precision | places: Int | step: Micros {
  milliseconds  | 3           | 1000
  microseconds  | 6           | 1
}

fn Precision.of(sources: [Source], times: [Times]) -> Precision {
  is_fine = times.any(log => log.stamps.any(stamp => stamp is some(it) and it.resolution < 1000))
    or sources.any(source => source.settings.ahead is some(amount) and amount.micros() % 1000 != 0)
  if is_fine { :microseconds } else { :milliseconds }
}

fn Precision.down(self, length: Micros) -> Micros { length.floor_div(@step) * @step }
fn Precision.up(self, length: Micros) -> Micros { -@down(-length) }

spec fn is_shown_as(time: Int, shown: Int, step: Int) -> Bool {
  step > 0 and shown % step == 0 and shown <= time < shown + step
}

// A time is shown without its further digits, which in effect rounds its correction up.
fn Precision.as_applied(self, correction: Micros) -> Micros {
  claim every stamp: Micros {
    if stamp % @step == 0 { is_shown_as(stamp - correction, stamp - result, @step) }
  }

  @up(correction)
}

// Bounds are rounded outward, so that they stay true.
fn Precision.round(self, known: Disagreement) -> Disagreement {
  claim every difference: Micros {
    if known.covers(difference) { result.covers(difference) }
  }

  // No bound is lost, or loosened by a whole step.
  claim if known.least is some(low) { result.least is some(shown) and low - shown < @step }
  claim if known.most is some(high) { result.most is some(shown) and shown - high < @step }
  claim result.other == known.other

  Disagreement {
    ..known,
    least: known.least.map(low => @down(low)),
    most: known.most.map(high => @up(high)),
  }
}

fn clock_difference(sources: [Source], log: Size, other: Size) -> Text {
  "{sources[log].name}'s clock minus {sources[other].name}'s"
}

fn clock_note(sources: [Source], timeline: Timeline, log: Size, precision: Precision) -> Text {
  exact = timeline.disagreements[log] else Disagreement { other: 0, least: none, most: none }
  Disagreement { other, least, most } = precision.round(exact)

  corrections = timeline.corrections
  taken = precision.as_applied(corrections[log]) - precision.as_applied(corrections[other])

  var bounds = List<Text>()
  if least is some(low) { bounds.push("at least {seconds(low)}") }
  if most is some(high) { bounds.push("at most {seconds(high)}") }
  known = if bounds.is_empty() { "unknown" } else { bounds.join(" and ") }
  "{clock_difference(sources, log, other)} is {known}, and is taken as {seconds(taken)}"
}

// What had to be assumed to give a log's lines their times.
fn reading_notes(times: Times) -> List<Text> {
  var notes = List<Text>()
  if times.supplied_year is some(year) {
    notes.push("has no years, and is taken to start in {year}")
  }

  if times.undated_count() > 0 {
    notes.push("has {times.undated_count().with_noun("line", "lines")} with no date")
  }

  twice_count = times.twice_count()
  if twice_count > 0 {
    notes.push("has {twice_count.with_noun("line", "lines")} whose local time came twice")
  }

  step_back = windows.largest_step_back(times.stamps)
  if step_back > 0 {
    notes.push("goes back by {seconds(step_back)}, so its clock wanders at least that much")
  }

  notes
}

fn match_summary(matches: Matches) -> Text {
  var text = "{matches.messages.size.with_noun("receipt", "receipts")} matched to a send"
  if matches.unsent_count > 0 {
    text.add(", {matches.unsent_count.with_commas()} with no send")
  }

  if matches.ambiguous_count > 0 {
    text.add(", {matches.ambiguous_count.with_commas()} left out as ambiguous")
  }

  text
}

fn heading(sources: [Source], timeline: Timeline, precision: Precision) -> Text {
  var text = "# {match_summary(timeline.evidence.matches)}\n"
  for log, source in sources {
    for note in reading_notes(timeline.evidence.times[log]) { text.add("# {source.name} {note}\n") }
    first = timeline.evidence.tolerances.machines[log]
    if first != log {
      text.add("# {source.name} has the same clock as {sources[first].name}\n")
    } else if log > 0 {
      text.add("# {clock_note(sources, timeline, log, precision)}\n")
    }
  }

  if timeline.rows.any(row => row.is_doubtful) {
    text.add("# ? marks a line that may have come before the one above it\n")
  }

  text
}

// Writes a heading, whose lines start with #, and then a row for each line of the logs.
pub fn write(sources: [Source], timeline: Timeline, add: fn([u8]) fails io.Error) {
  precision = Precision.of(sources, timeline.evidence.times)
  add(heading(sources, timeline, precision))

  width = sources.map(source => "{source.name}:{source.lines.size}".char_count()).max() else 0
  for row in timeline.rows {
    when = time.Timestamp.of(row.time).format_fixed(precision.places)
    mark = if row.is_doubtful { "?" } else { " " }
    add("{when} {mark} {label(sources, row.place).pad_end(width)}  ")
    add(sources[row.place.log].lines[row.place.line])
    add("\n")
  }
}

pub fn bad_ahead(sources: [Source], problem: BadAhead) -> Text {
  match problem {
    :first_clock(log) => "--ahead can't follow {sources[log].name}, which has the first log's clock"
    :two_amounts(a, b) =>
      "--ahead gives different amounts for {sources[a].name} and {sources[b].name}, "
        + "which share a clock"
  }
}

pub fn unreadable(sources: [Source], problem: Unreadable) -> Text {
  match problem {
    :no_dates(log) => "no line of {sources[log].name} has a date in the format given"
    :bad_date(place, :leftover(text), _) =>
      "'{text.utf8_lossy()}' is left over after the date:{quoted(sources, place)}"
    :bad_date(place, :impossible, none) => "the date is impossible:{quoted(sources, place)}"
    :bad_date(place, :impossible, some(year)) => "the date is impossible in {year}. If that's the wrong year, use --near:{quoted(sources, place)}"
  }
}

pub fn out_of_range(sources: [Source], place: Place) -> Text {
  "the corrected time is outside the years 0 to 9999:{quoted(sources, place)}"
}

pub fn ambiguous(sources: [Source], problem: Ambiguous) -> Text {
  "two logs sent the identifier that a line received:"
    + quoted(sources, problem.first, "sent     ")
    + quoted(sources, problem.second, "sent     ")
    + quoted(sources, problem.received, "received ")
    + "\nGive each hop of a request, and its reply, a KIND of its own, or use --skip-ambiguous."
}

fn quoted_message(sources: [Source], message: Message) -> Text {
  quoted(sources, message.sent, "sent     ") + quoted(sources, message.received, "received ")
}

pub fn circle(sources: [Source], problem: Circle) -> Text {
  "whatever the clocks say, one of these messages was received before it was sent:"
    + problem.messages.map(message => quoted_message(sources, message)).join("")
}

// The dated line that a message's window gets one of its ends from.
fn stamp_place(times: [Times], log: Size, limiting: Size?) -> Place {
  line = limiting else panic("a figure comes from limits")
  Place { log, line: times[log].dated_line(line) else panic("a stamp comes from a date") }
}

fn zone_offsets(sources: [Source], times: [Times], start: Place, end: Place) -> Text {
  var text = ""
  for place in [start, end] {
    offset = times[place.log].zone_offset(place.line) else continue
    text.add(", reading {label(sources, place)} at {utc_offset(offset)} by --zone")
  }

  text
}

// A reader takes stamps with no years to be close together, so this gives their dates if not.
// Across zones, they could be close both with and without a February 29, so then it always does.
fn supplied_dates(sources: [Source], times: [Times], start: Place, end: Place) -> Text {
  stamps = [start, end].map(it => times[it.log].stamps[it.line] else panic("it has a date"))
  is_local = [start, end].any(it => {
    sources[it.log].format.has_offset or times[it.log].zone_offset(it.line) is not none
  })

  if not is_local and (stamps[1].time - stamps[0].time).abs() < day { return "" }

  var text = ""
  for place in [start, end] {
    if times[place.log].supplied_year is not none
        and times[place.log].date(place.line) is some(date) {
      text.add(", taking {label(sources, place)} to be on {date} in UTC")
    }
  }

  text
}

fn allowance(sources: [Source], log: Size, wander: Micros) -> Text {
  ", allowing for {seconds(wander)} of wander in {sources[log].name}'s clock"
}

// A figure runs from the start of the first send's window to the end of the last receipt's.
fn figure(sources: [Source], evidence: Evidence, comparison: Comparison) -> Text {
  Comparison { from, to, most, messages } = comparison
  difference = clock_difference(sources, to, from)
  if messages.is_empty() {
    if evidence.tolerances.machines[from] == evidence.tolerances.machines[to] {
      return "\n{difference} is 0s, by --machine."
    }

    return "\n{difference} is at most {seconds(most)}, by --max-skew."
  }

  sent = messages[0].sent
  received = messages[messages.size - 1].received
  times = evidence.times
  start = stamp_place(times, from, windows.start_line(times[from].stamps, sent.line))
  end = stamp_place(times, to, windows.end_line(times[to].stamps, received.line))

  // A window ends a microsecond short of a round number, so "less than" is the plainer way to say
  // it.
  var text = "\n{difference} is less than {seconds(most + 1)}"
  if evidence.tolerances.wanders[to] > 0 {
    text.add(allowance(sources, to, evidence.tolerances.wanders[to]))
  }

  text.add(zone_offsets(sources, times, start, end))
  text.add(supplied_dates(sources, times, start, end))
  text.add(":" + messages.map(message => quoted_message(sources, message)).join(""))
  if start != sent { text.add(quoted(sources, start, "stamped  ")) }
  if end != received { text.add(quoted(sources, end, "stamped  ")) }
  text
}

fn differences(sources: [Source], evidence: Evidence, comparisons: [Comparison]) -> Text {
  "these differences between clocks have to add up to 0, and can't."
    + comparisons.map(comparison => figure(sources, evidence, comparison)).join("")
}

const wander_advice =
  "\nIf a clock drifted or was set during its log, allow for that with --wander."

pub fn conflict(sources: [Source], problem: Conflict) -> Text {
  differences(sources, problem.evidence, problem.clash.comparisons) + wander_advice
}

// The two aheads lead back to the first clock, and so close the circle.
pub fn ahead_conflict(sources: [Source], problem: AheadConflict) -> Text {
  Misfit { from, to, comparisons, wanderer } = problem.misfit
  aheads = [from, to].map(log => problem.aheads[log] else panic("both have one"))
  lead = aheads[0] - aheads[1]

  var text = differences(sources, problem.evidence, comparisons)
  text.add("\n{clock_difference(sources, from, to)} is {seconds(lead)}, by --ahead")
  if from > 0 and to > 0 {
    text.add(" {seconds(aheads[0])} and --ahead {seconds(aheads[1])}")
  }

  if wanderer is some(log) and problem.evidence.tolerances.wanders[log] > 0 {
    text.add(
      ".\nThey still fall short{allowance(sources, log, problem.evidence.tolerances.wanders[log])}"
    )
  }

  text + ".\nChange --ahead, or leave it out to see the bounds." + wander_advice
}
