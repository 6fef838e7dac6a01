// Works out one account of what happened from the logs. It reads no files and prints nothing.

import time
import ./logs { Source, Times }
import ./merge { Event, Events, Message, Micros, Place }
import ./messages { Matches }

// What the logs themselves don't say.
pub data Assumptions { today: time.Date, near: time.Date? = none, skips_ambiguous: Bool = false }

pub data Row { place: Place, time: Moment }

pub data Timeline { rows: List<Row>, times: List<Times>, matches: Matches }

// Each message was sent after the one before it was received, and the first after the last.
pub data Circle { messages: List<Message> }

// A line's time isn't in the years 0 to 9999, so it can't be shown.
pub data OutOfRange { place: Place }

fn moment_of(micros: Micros) -> Moment? {
  if not (time.min_millis <= micros.floor_div(1000) <= time.max_millis) { return none }
  Moment.checked_from_micros(Int(micros))
}

// Each line is shown at the earliest time that its own stamp and the lines before it allow.
fn rows_of(events: Events, order: [Place]) -> List<Row> {
  var rows = List<Row>(), now = Micros.min_value()
  for place in order {
    now = max(now, events[place.log][place.line].earliest)
    rows.push(Row { place, time: moment_of(now) else fail OutOfRange { place } })
  }

  rows
}

fn events_of(times: [Times], matched: [Message]) -> Events {
  var events: Events = times.map(log => log.stamps.map(stamp => {
    Event { earliest: stamp.time, latest: stamp.time + stamp.resolution - 1 }
  }))

  for message in matched {
    events[message.received.log][message.received.line].sends.push(message.sent)
  }

  events
}

fn safe_order(events: Events, leads: [Micros]) -> List<Place> {
  merge.interleave(events, leads) catch deadlock {
    fail Circle { messages: deadlock.circle(events) }
  }
}

pub fn Timeline.of(sources: [Source], assumed: Assumptions) -> Timeline {
  times = logs.read_all(sources, assumed.near, assumed.today)
  matches = messages.match_all(sources, assumed.skips_ambiguous)
  events = events_of(times, matches.messages)
  order = safe_order(events, List.filled(events.size, Micros(0)))
  Timeline { rows: rows_of(events, order), times, matches }
}
