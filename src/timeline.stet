// Works out one account of what happened from the logs. It reads no files and prints nothing.

import time
import ./clocks { Clocks }
import ./doubts
import ./logs { Source, Times }
import ./merge { Events, Message, Micros, Place }
import ./messages { Matches }
import ./windows

// What the logs themselves don't say.
pub data Assumptions {
  today: time.Date,
  near: time.Date? = none,
  max_skew: Duration? = none,
  skips_ambiguous: Bool = false,
}

pub data Row {
  place: Place,
  time: Moment,
  is_doubtful: Bool,  // it may have come before the row above
}

// What one log's clock reads minus what the other's does. A missing end has no limit.
pub data Disagreement { other: Size, least: Micros?, most: Micros?, assumed: Micros }

// The rows' times are by the first log's clock. `times` and `disagreements` have an item for each
// log.
pub data Timeline {
  rows: List<Row>,
  times: List<Times>,
  matches: Matches,
  disagreements: List<Disagreement?>,
}

// Each message was sent after the one before it was received, and the first after the last.
pub data Circle { messages: List<Message> }

// A line's time isn't in the years 0 to 9999, so it can't be shown.
pub data OutOfRange { place: Place }

fn moment_of(micros: Micros) -> Moment? {
  if not (time.min_millis <= micros.floor_div(1000) <= time.max_millis) { return none }
  Moment.checked_from_micros(Int(micros))
}

// Each line is shown at the earliest time that its corrected stamp and the lines before it allow.
fn rows_of(events: Events, order: [Place], leads: [Micros], is_doubtful: [Bool]) -> List<Row> {
  var rows = List<Row>(), now = Micros.min_value()
  for i, place in order {
    now = max(now, events[place.log][place.line].earliest - leads[place.log])
    moment = moment_of(now) else fail OutOfRange { place }
    rows.push(Row { place, time: moment, is_doubtful: is_doubtful[i] })
  }

  rows
}

fn events_of(times: [Times], wanders: [Micros], matched: [Message]) -> Events {
  var events = List.filled_by(times.size, log => windows.events_of(times[log].stamps, wanders[log]))
  for message in matched {
    events[message.received.log][message.received.line].sends.push(message.sent)
  }

  events
}

fn safe_order(events: Events, leads: [Micros]) -> List<Place> {
  merge.interleave(events, leads) catch deadlock {
    fail Circle { messages: deadlock.circle(events) }
  }
}

// Compares a log's clock with the first one before it that says anything about it. Clocks bounds
// the clocks as they were when furthest ahead, and at other moments each may be behind that by its
// wander.
fn disagreement(clocks: Clocks, leads: [Micros], wanders: [Micros], log: Size) -> Disagreement? {
  for other in 0..log {
    least = clocks.least_lead(log, other).map(lead => lead - wanders[log])
    most = clocks.most_lead(log, other).map(lead => lead + wanders[other])
    if least is not none or most is not none {
      return Disagreement { other, least, most, assumed: leads[log] - leads[other] }
    }
  }

  none
}

pub fn Timeline.of(sources: [Source], assumed: Assumptions) -> Timeline {
  times = logs.read_all(sources, assumed.near, assumed.today)
  matches = messages.match_all(sources, assumed.skips_ambiguous)
  wanders = List.filled_by(sources.size, log => {
    max(Micros(sources[log].wander.micros()), windows.largest_step_back(times[log].stamps))
  })

  events = events_of(times, wanders, matches.messages)

  // Another clock, at its furthest ahead, may have met this one at its furthest behind.
  promises = wanders.map(wander => assumed.max_skew.map(skew => skew.micros() + wander))

  // Any order with causes first will do for comparing the clocks, which then give the final one.
  clocks = Clocks.compare(events, safe_order(events, List.filled(events.size, Micros(0))), promises)
  leads = clocks.likely_leads()
  order = safe_order(events, leads)
  Timeline {
    rows: rows_of(events, order, leads, doubts.find(events, order, clocks)),
    times,
    matches,
    disagreements: List.filled_by(sources.size, log => disagreement(clocks, leads, wanders, log)),
  }
}
