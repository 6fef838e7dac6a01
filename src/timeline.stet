// Works out one account of what happened from the logs. It reads no files and prints nothing.

import time
import ./logs { Source, Times }
import ./merge { Event, Events, Micros, Place }

pub data Row { place: Place, time: Moment }

pub data Timeline { rows: List<Row>, times: List<Times> }

// A line's time isn't in the years 0 to 9999, so it can't be shown.
pub data OutOfRange { place: Place }

fn moment_of(micros: Micros) -> Moment? {
  if not (time.min_millis <= micros.floor_div(1000) <= time.max_millis) { return none }
  Moment.checked_from_micros(Int(micros))
}

// Each line is shown at the earliest time that its own stamp and the lines before it allow.
fn rows_of(events: Events, order: [Place]) -> List<Row> {
  var rows = List<Row>(), now = Micros.min_value()
  for place in order {
    now = max(now, events[place.log][place.line].earliest)
    rows.push(Row { place, time: moment_of(now) else fail OutOfRange { place } })
  }

  rows
}

pub fn Timeline.of(sources: [Source], near: time.Date?, today: time.Date) -> Timeline {
  times = logs.read_all(sources, near, today)
  events: Events = times.map(log => log.stamps.map(stamp => {
    Event { earliest: stamp.time, latest: stamp.time + stamp.resolution - 1 }
  }))

  order = merge.interleave(events, List.filled(events.size, Micros(0))) catch _ {
    panic("no line waits for a message")
  }

  Timeline { rows: rows_of(events, order), times }
}
