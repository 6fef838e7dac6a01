// Reads figures back from what the program printed, as a person would.
import ./story { Story }

// A number of seconds as it was written. `step` is what its last digit counts, in microseconds.
pub data Seconds { micros: Int, step: Int }

fn read_seconds(number: Str) -> Seconds {
  (whole, fraction) = number.cut('.')
  digits = fraction else ""
  Seconds {
    micros: "{whole}{digits.pad_end(6, '0')}".to_int() else panic("it's a number"),
    step: Int(10).pow(6 - digits.size),
  }
}

// Reads the length of time that follows some words of a heading, in microseconds.
pub fn length_after(note: Str, words: Str) -> Int? {
  number = (try note.cut_text(words).1).cut('s').0
  read_seconds(number).micros
}

// A reader works out each log's correction from the heading alone.
pub fn printed_corrections(story: Story, printed: Str) -> List<Int> {
  var corrections: List<Int> = [0]
  for log in 1..story.log_count() {
    if story.machines[log] != log {
      corrections.push(corrections[story.machines[log]])
      continue
    }

    note = printed.cut_text("# log{log}'s clock minus log").1 else panic("each clock has a note")
    other = note[..1].to_int() else panic("it names a log")
    corrections.push(
      corrections[other] + (length_after(note, "taken as ") else panic("it has a figure"))
    )
  }

  corrections
}

// The rows of a timeline, without its heading.
pub fn printed_rows(printed: Str) -> List<Str> {
  printed.lines().filter(line => not line.starts_with("#"))
}

// A row's time, within its second.
pub fn read_fraction(row: Str) -> Seconds { read_seconds(row[19..].cut('Z').0) }

// A line of a log as a report quotes it, with the times that its stamp covers if it has one.
pub data Quote { label: Text, log: Text, stamp: (Int, Int)? }

pub fn read_quote(story: Story, row: Str) -> Quote {
  (place, some(text)) = row[11..].cut_text(": ") else panic("a quote has a place")
  (log, some(number)) = place.cut(':') else panic("a place has a line")
  position = log[3..].to_int() else panic("a log has a number")
  expect text.bytes
    == story.text(story.log(position)[(number.to_int() else panic("it's a number")) - 1])

  stamp = text.cut(' ').0.strip_prefix("1.").map(digits => {
    start = read_seconds(".{digits}")
    (start.micros, start.micros + start.step)
  })

  Quote { label: row[..11].trim(), log, stamp }
}

// Works out a figure from its quotes as a reader would: from the latest stamp of the log that sent
// the first message, to the end of the earliest stamp of the one that received the last.
pub fn difference_shown(quotes: [Quote]) -> Int? {
  from = (try quotes.first_where(it => it.label == "sent")).log
  to = (try quotes.last_where(it => it.label == "received")).log
  start = try quotes.filter(it => it.log == from).filter_map(it => it.stamp?.0).max()
  (try quotes.filter(it => it.log == to).filter_map(it => it.stamp?.1).min()) - start
}
