// Works out one account of what happened from the logs. It reads no files and prints nothing.

import time
import ./clocks { Clocks }
import ./doubts
import ./logs { Source, Times }
import ./merge { Events, Message, Micros, Place }
import ./messages { Matches }
import ./windows

// What the logs themselves don't say.
pub data Assumptions {
  today: time.Date,
  near: time.Date? = none,
  max_skew: Duration? = none,
  skips_ambiguous: Bool = false,
}

pub data Row {
  place: Place,
  time: Moment,
  is_doubtful: Bool,  // it may have come before the row above
}

// What one log's clock reads minus what the other's does. A missing end has no limit.
pub data Disagreement { other: Size, least: Micros?, most: Micros?, assumed: Micros }

// The rows' times are by the first log's clock. `times` and `disagreements` have an item for each
// log.
pub data Timeline {
  rows: List<Row>,
  times: List<Times>,
  matches: Matches,
  disagreements: List<Disagreement?>,
}

// Each message was sent after the one before it was received, and the first after the last.
pub data Circle { messages: List<Message> }

// A line's time isn't in the years 0 to 9999, so it can't be shown.
pub data OutOfRange { place: Place }

// Each line of each log is there once, and in its log's order.
spec fn lists_each_line(times: [Times], order: [Place]) -> Bool {
  merge.keeps_each_logs_order(order) and every place: Place {
    order.count(it => it == place) == if has_line(times, place) { 1 } else { 0 }
  }
}

spec fn has_line(times: [Times], place: Place) -> Bool {
  place.log < times.size and place.line < times[place.log].stamps.size
}

// Each message's receipt is there, with its send above it.
spec fn has_sends_first(matched: [Message], order: [Place]) -> Bool {
  every message in matched {
    order.has(message.received) and every i, place in order {
      if place == message.received { order[..i].has(message.sent) }
    }
  }
}

spec fn places_of(rows: [Row]) -> [Place] { rows.map(row => row.place) }

// There's an event for each line, which waits for just the sends that it was matched to.
spec fn stands_for(events: Events, times: [Times], matched: [Message]) -> Bool {
  events.size == times.size
    and (every log in 0..times.size { events[log].size == times[log].stamps.size })
    and (every message in matched {
      has_line(times, message.received)
        and events[message.received.log][message.received.line].sends.has(message.sent)
    })
    and every received: Place {
      if has_line(times, received) {
        every sent in events[received.log][received.line].sends {
          any message in matched { message.sent == sent and message.received == received }
        }
      }
    }
}

fn moment_of(micros: Micros) -> Moment? {
  if not (time.min_millis <= micros.floor_div(1000) <= time.max_millis) { return none }
  Moment.checked_from_micros(Int(micros))
}

// Each line is shown at the earliest time that its corrected stamp and the lines before it allow.
fn rows_of(events: Events, order: [Place], leads: [Micros], is_doubtful: [Bool]) -> List<Row> {
  claim if succeeds { places_of(result) == order }

  var rows = List<Row>(), now = Micros.min_value()
  for i, place in order {
    now = max(now, events[place.log][place.line].earliest - leads[place.log])
    moment = moment_of(now) else fail OutOfRange { place }
    rows.push(Row { place, time: moment, is_doubtful: is_doubtful[i] })
  }

  rows
}

fn events_of(times: [Times], wanders: [Micros], matched: [Message]) -> Events {
  claim stands_for(result, times, matched)

  var events = List.filled_by(times.size, log => windows.events_of(times[log].stamps, wanders[log]))
  for i, message in matched {
    invariant stands_for(events, times, matched[..i])

    events[message.received.log][message.received.line].sends.push(message.sent)
  }

  events
}

fn safe_order(events: Events, leads: [Micros]) -> List<Place> {
  claim if succeeds { merge.is_safe(events, result) }
  claim if fails {
    every order: List<Place> { not merge.is_safe(events, order) }
  }

  merge.interleave(events, leads) catch deadlock {
    fail Circle { messages: deadlock.circle(events) }
  }
}

// Compares a log's clock with the first one before it that says anything about it. Clocks bounds
// the clocks as they were when furthest ahead, and at other moments each may be behind that by its
// wander.
fn disagreement(clocks: Clocks, leads: [Micros], wanders: [Micros], log: Size) -> Disagreement? {
  for other in 0..log {
    least = clocks.least_lead(log, other).map(lead => lead - wanders[log])
    most = clocks.most_lead(log, other).map(lead => lead + wanders[other])
    if least is not none or most is not none {
      return Disagreement { other, least, most, assumed: leads[log] - leads[other] }
    }
  }

  none
}

// `wanders` has how much each clock's error may change.
fn Timeline.infer(
  take times: List<Times>,
  take matches: Matches,
  wanders: [Micros],
  max_skew: Duration?,
) -> Timeline {
  claim if succeeds { result.times == times and result.matches == matches }
  claim if succeeds { lists_each_line(times, places_of(result.rows)) }
  claim if succeeds { has_sends_first(matches.messages, places_of(result.rows)) }
  claim if fails Circle(_) {
    every order: List<Place> {
      not (lists_each_line(times, order) and has_sends_first(matches.messages, order))
    }
  }

  events = events_of(times, wanders, matches.messages)

  // Another clock, at its furthest ahead, may have met this one at its furthest behind.
  promises = wanders.map(wander => max_skew.map(skew => skew.micros() + wander))

  // Any order with causes first will do for comparing the clocks, which then give the final one.
  clocks = Clocks.compare(events, safe_order(events, List.filled(events.size, Micros(0))), promises)
  leads = clocks.likely_leads()
  order = safe_order(events, leads)
  Timeline {
    rows: rows_of(events, order, leads, doubts.find(events, order, clocks)),
    disagreements: List.filled_by(times.size, log => disagreement(clocks, leads, wanders, log)),
    times,
    matches,
  }
}

pub fn Timeline.of(sources: [Source], assumed: Assumptions) -> Timeline {
  claim if succeeds {
    any messages.match_all(_, _) returned found { found == result.matches }
  }

  claim if succeeds { logs.has_each_lines_stamp(sources, result.times) }
  claim if succeeds { lists_each_line(result.times, places_of(result.rows)) }
  claim if succeeds {
    has_sends_first(result.matches.messages, places_of(result.rows))
  }

  times = logs.read_all(sources, assumed.near, assumed.today)
  matches = messages.match_all(sources, assumed.skips_ambiguous)
  wanders = List.filled_by(sources.size, log => {
    max(Micros(sources[log].wander.micros()), windows.largest_step_back(times[log].stamps))
  })

  Timeline.infer(times, matches, wanders, assumed.max_skew)
}
