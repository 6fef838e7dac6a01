// Turns a log's stamps into the windows of time in which its lines were written. A log's clock,
// here and from here on, is its machine's clock as it was when furthest ahead. So a clock that
// wanders can only have stamped a line too early.

import ./merge { Event, Micros }
import ./stamps { Stamp }
import ./truth { World }

// A stamp is wholly before one above it, by this much.
spec fn step_back(above: Stamp, below: Stamp) -> Int {
  if below.time + below.resolution <= above.time { above.time - below.time } else { 0 }
}

// The furthest that a stamp is behind one above it. The clock has wandered by at least that much.
pub fn largest_step_back(stamps: [Stamp]) -> Micros {
  claim every j in 0..stamps.size {
    every i in 0..j { step_back(stamps[i], stamps[j]) <= result }
  }

  claim result == 0 or any j in 0..stamps.size {
    any i in 0..j { step_back(stamps[i], stamps[j]) == result }
  }

  var highest = Micros.min_value(), largest = Micros(0)
  for line, stamp in stamps {
    invariant highest == Micros.min_value() or any i in 0..line { stamps[i].time == highest }
    invariant largest >= 0 and every i in 0..line { stamps[i].time <= highest }

    if stamp.time + stamp.resolution <= highest { largest = max(largest, highest - stamp.time) }
    highest = max(highest, stamp.time)
  }

  largest
}

// `wander` is how much the clock's error can change during the log. A line is no earlier than those
// above it and no later than those below, so neither end of the windows ever goes down.
pub fn events_of(stamps: [Stamp], wander: Micros) -> List<Event> {
  claim result.size == stamps.size and every event in result { event.sends.is_empty() }
  claim every world: World {
    every log: Size {
      if world.fits_stamps(log, stamps, wander) { world.fits_windows(log, result) }
    }
  }

  var events = List<Event>(), earliest = Micros.min_value()
  for line, stamp in stamps {
    invariant events.size == line
      and earliest == if line == 0 { Micros.min_value() } else { events[line - 1].earliest }

    earliest = max(earliest, stamp.time)
    events.push(Event { earliest, latest: stamp.time + stamp.resolution - 1 + wander })
  }

  for i in reverse 1..events.size {
    events[i - 1].latest = min(events[i - 1].latest, events[i].latest)
  }

  events
}
