// Chooses the time at which each line is shown. Nothing that's proved depends on it.

import ./causes { Graph }
import ./merge { Event, Place }
import ./micros { Micros }

// Puts all of a log's lines at its first date.
fn at_first_date(events: [Event], correction: Micros) -> List<Micros> {
  if events.is_empty() { return [] }
  first = events.first_where(event => event.earliest is not none)?.earliest
    else panic("a log that has lines has a date")
  List.filled(events.size, first - correction)
}

// Returns each line's time by the timeline's clock. `peaks` are from corrections.peaks.
pub fn shown_times(graph: Graph, corrections: [Micros], peaks: [Micros]) -> List<List<Micros>> {
  var times = corrected_times(graph, corrections)
  if peaks != corrections { bring_forward(edit times, graph, peaks) }
  times
}

// A line starts at its log's first date, is brought forward so as not to delay its effects, and is
// then held back to what the corrected stamps allow. From the first date on, only the last of those
// counts.
fn corrected_times(graph: Graph, corrections: [Micros]) -> List<List<Micros>> {
  floors = graph.earliest(corrections.map(correction => some(-correction)))
  events = graph.events
  var times = List.filled_by(events.size, log => at_first_date(events[log], corrections[log]))
  for place in reverse graph.order {
    Place { log, line } = place
    wanted = min(times[log][line], times[log].get(line + 1) else times[log][line])
    time = max(wanted, floors.at(place) else wanted)
    times[log][line] = time
    for send in events[log][line].sends {
      times[send.log][send.line] = min(times[send.log][send.line], time)
    }
  }

  times
}

// Brings forward each line that's shown later than it can have been, given each clock's correction
// at its furthest ahead. So a clock's wander moves its own sends, and not a steady clock's
// receipts.
fn bring_forward(edit times: List<List<Micros>>, graph: Graph, peaks: [Micros]) {
  ceilings = graph.latest(peaks.map(peak => some(-peak)))
  for place in graph.order {
    edit time = times[place.log][place.line]
    time = min(time, ceilings.at(place) else continue)
  }
}
