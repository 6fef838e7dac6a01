// Chooses the time at which each line is shown. Nothing that's proved depends on it.

import ./causes
import ./merge { Events, Micros, Place }

// Returns each line's time by the timeline's clock, given how far each log's clock is ahead of
// that. It's the earliest that its corrected stamp and its causes allow. `order` is one that
// merge.interleave gave.
pub fn shown_times(events: Events, order: [Place], leads: [Micros]) -> List<List<Micros>> {
  floors = causes.earliest(events, order, List.filled_by(leads.size, log => some(-leads[log])))
  List.filled_by(events.size, log => {
    List.filled_by(
      events[log].size,
      line => floors.at(Place { log, line }) else panic("it has a stamp"),
    )
  })
}
