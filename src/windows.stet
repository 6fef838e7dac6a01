// Turns a log's stamps into the windows of time in which its lines were written. A log's clock,
// here and from here on, is its machine's clock as it was when furthest ahead. So a clock that
// wanders can only have stamped a line too early.

import ./merge { Event }
import ./micros { Micros, later, sooner }
import ./stamps { Stamp }
import ./truth { World }

// A stamp is wholly before one above it, by this much.
spec fn step_back(above: Stamp?, below: Stamp?) -> Int {
  if above is some(high) and below is some(low) and low.time + low.resolution <= high.time {
    high.time - low.time
  } else {
    0
  }
}

// The furthest that a stamp is behind one above it. The clock has wandered by at least that much.
pub fn largest_step_back(stamps: [Stamp?]) -> Micros {
  claim every j in 0..stamps.size {
    every i in 0..j { step_back(stamps[i], stamps[j]) <= result }
  }

  claim result == 0 or any j in 0..stamps.size {
    any i in 0..j { step_back(stamps[i], stamps[j]) == result }
  }

  var highest = Micros.min_value(), largest = Micros(0)
  for line, found in stamps {
    invariant highest == Micros.min_value() or any i in 0..line { stamps[i]?.time == highest }
    invariant largest >= 0 and every i in 0..line { (stamps[i]?.time else highest) <= highest }

    stamp = found else continue
    if stamp.ends_before(highest) { largest = max(largest, highest - stamp.time) }
    highest = max(highest, stamp.time)
  }

  largest
}

// The stamps that a steady clock would have given: one that goes back becomes the latest above it.
// It's made no coarser, so that it ends within the wander that it shows.
pub fn steadied(stamps: [Stamp?]) -> List<Stamp?> {
  var all = copy stamps, latest: Stamp? = none
  for edit found in all {
    stamp = copy found else continue
    above = copy latest else stamp
    if stamp.ends_before(above.time) {
      found = Stamp { time: above.time, resolution: min(above.resolution, stamp.resolution) }
    } else if stamp.time >= above.time {
      latest = stamp
    }
  }

  all
}

// `wander` is how much the clock's error can change during the log. A line is no earlier than those
// above it and no later than those below, so neither end of the windows ever goes down. That's all
// that limits a line with no stamp.
pub fn events_of(stamps: [Stamp?], wander: Micros) -> List<Event> {
  claim result.size == stamps.size and every event in result { event.sends.is_empty() }
  claim every world: World {
    every log: Size {
      if world.fits_stamps(log, stamps, wander) { world.fits_windows(log, result) }
    }
  }

  var events = List<Event>(), earliest: Micros? = none
  for line, stamp in stamps {
    invariant events.size == line
      and earliest == if line == 0 { none } else { events[line - 1].earliest }

    earliest = later(earliest, stamp?.time)
    events.push(Event { earliest, latest: stamp.map(it => it.last_micro() + wander) })
  }

  for i in reverse 1..events.size {
    events[i - 1].latest = sooner(events[i - 1].latest, events[i].latest)
  }

  events
}

// The nearest line whose stamp starts this one's window, which may be the line itself.
pub fn start_line(stamps: [Stamp?], line: Size) -> Size? {
  start = try events_of(stamps, 0)[line].earliest
  stamps[..line + 1].find_last_where(stamp => stamp?.time == start)
}

// The nearest line whose stamp ends this one's window.
pub fn end_line(stamps: [Stamp?], line: Size) -> Size? {
  end = try events_of(stamps, 0)[line].latest
  line + (try stamps[line..].find_where(stamp => stamp?.last_micro() == end))
}
