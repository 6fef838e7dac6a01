// Turns a log's stamps into the windows of time in which its lines were written. A log's clock,
// here and from here on, is its machine's clock as it was when furthest ahead. So a clock that
// wanders can only have stamped a line too early.

import ./merge { Event, Micros }
import ./stamps { Stamp }

// The furthest that a stamp is behind one above it. The clock has wandered by at least that much.
pub fn largest_step_back(stamps: [Stamp]) -> Micros {
  var highest = Micros.min_value(), largest = Micros(0)
  for stamp in stamps {
    if stamp.time + stamp.resolution <= highest { largest = max(largest, highest - stamp.time) }
    highest = max(highest, stamp.time)
  }

  largest
}

// `wander` is how much the clock's error can change during the log. A line is no earlier than those
// above it and no later than those below, so neither end of the windows ever goes down.
pub fn events_of(stamps: [Stamp], wander: Micros) -> List<Event> {
  claim result.size == stamps.size and every event in result { event.sends.is_empty() }

  var events = List<Event>(), earliest = Micros.min_value()
  for stamp in stamps {
    earliest = max(earliest, stamp.time)
    events.push(Event { earliest, latest: stamp.time + stamp.resolution - 1 + wander })
  }

  for i in reverse 1..events.size {
    events[i - 1].latest = min(events[i - 1].latest, events[i].latest)
  }

  events
}
