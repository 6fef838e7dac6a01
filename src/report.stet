// Words the timeline, and what stood in its way.

import io
import time
import ./logs { Source, Times, Unreadable }
import ./merge { Message, Place }
import ./messages { Ambiguous, Matches }
import ./timeline { Circle, Timeline }

fn label(sources: [Source], place: Place) -> Text { "{sources[place.log].name}:{place.line + 1}" }

// A line of a message, which shows a line of a log.
fn quoted(sources: [Source], place: Place, prefix: Str = "") -> Text {
  "\n  {prefix}{label(sources, place)}: {sources[place.log].lines[place.line].utf8_lossy()}"
}

// What had to be assumed to give a log's lines their times.
fn reading_notes(times: Times) -> List<Text> {
  var notes = List<Text>()
  if times.supplied_year is some(year) {
    notes.push("has no years, and is taken to start in {year}")
  }

  if times.undated_count > 0 {
    notes.push("has {times.undated_count.with_noun("line", "lines")} with no date")
  }

  notes
}

fn match_summary(matches: Matches) -> Text {
  var text = "{matches.messages.size.with_noun("receipt", "receipts")} matched to a send"
  if matches.unsent_count > 0 {
    text.add(", {matches.unsent_count.with_commas()} with no send")
  }

  if matches.ambiguous_count > 0 {
    text.add(", {matches.ambiguous_count.with_commas()} left out as ambiguous")
  }

  text
}

fn heading(sources: [Source], timeline: Timeline) -> Text {
  var text = "# {match_summary(timeline.matches)}\n"
  for log, source in sources {
    for note in reading_notes(timeline.times[log]) { text.add("# {source.name} {note}\n") }
  }

  text
}

// Writes a heading, whose lines start with #, and then a row for each line of the logs.
pub fn write(sources: [Source], timeline: Timeline, add: fn([u8]) fails io.Error) {
  add(heading(sources, timeline))

  has_micros = timeline.times.any(log => log.stamps.any(stamp => stamp.resolution < 1000))
  width = sources.map(source => "{source.name}:{source.lines.size}".char_count()).max() else 0
  for row in timeline.rows {
    when = time.Timestamp.of(row.time).format_fixed(if has_micros { 6 } else { 3 })
    add("{when}   {label(sources, row.place).pad_end(width)}  ")
    add(sources[row.place.log].lines[row.place.line])
    add("\n")
  }
}

pub fn unreadable(sources: [Source], problem: Unreadable) -> Text {
  match problem {
    :no_dates(log) => "no line of {sources[log].name} has a date in the format given"
    :bad_date(place, :leftover(text), _) =>
      "'{text.utf8_lossy()}' is left over after the date:{quoted(sources, place)}"
    :bad_date(place, :impossible, none) => "the date is impossible:{quoted(sources, place)}"
    :bad_date(place, :impossible, some(year)) => "the date is impossible in {year}. If that's the wrong year, use --near:{quoted(sources, place)}"
  }
}

pub fn out_of_range(sources: [Source], place: Place) -> Text {
  "the corrected time is outside the years 0 to 9999:{quoted(sources, place)}"
}

pub fn ambiguous(sources: [Source], problem: Ambiguous) -> Text {
  "two logs sent the identifier that a line received:"
    + quoted(sources, problem.first, "sent     ")
    + quoted(sources, problem.second, "sent     ")
    + quoted(sources, problem.received, "received ")
    + "\nGive each hop of a request, and its reply, a KIND of its own, or use --skip-ambiguous."
}

fn quoted_message(sources: [Source], message: Message) -> Text {
  quoted(sources, message.sent, "sent     ") + quoted(sources, message.received, "received ")
}

pub fn circle(sources: [Source], problem: Circle) -> Text {
  "whatever the clocks say, one of these messages was received before it was sent:"
    + problem.messages.map(message => quoted_message(sources, message)).join("")
}
