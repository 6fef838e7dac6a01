// All that the logs and the engineer say about when the lines were written. An --ahead is only her
// best figure, so it's no part of this.

import ./logs { Times }
import ./merge { Events, Message, Place }
import ./messages { Matches }
import ./tolerances { Tolerances }
import ./truth { World }
import ./windows

pub data Evidence {
  times: List<Times>,  // each log's
  matches: Matches,
  tolerances: Tolerances,
}

pub spec fn has_line(times: [Times], place: Place) -> Bool {
  place.log < times.size and place.line < times[place.log].stamps.size
}

// There's an event for each line, which waits for just the sends that it was matched to.
spec fn stands_for(events: Events, times: [Times], matched: [Message]) -> Bool {
  events.size == times.size
    and (every log in 0..times.size { events[log].size == times[log].stamps.size })
    and (every message in matched {
      has_line(times, message.received)
        and events[message.received.log][message.received.line].sends.has(message.sent)
    })
    and every received: Place {
      if has_line(times, received) {
        every sent in events[received.log][received.line].sends {
          any message in matched { message.sent == sent and message.received == received }
        }
      }
    }
}

// Gives each line its window of time, and the sends that it waits for.
pub fn Evidence.events(self) -> Events {
  claim stands_for(result, @times, @matches.messages)
  claim every world: World {
    every log in 0..@times.size {
      if log < @tolerances.wanders.size
          and world.fits_stamps(log, @times[log].stamps, @tolerances.wanders[log]) {
        world.fits_windows(log, result[log])
      }
    }
  }

  var events = List.filled_by(@times.size, log => {
    windows.events_of(@times[log].stamps, @tolerances.wanders[log])
  })

  for i, message in @matches.messages {
    invariant stands_for(events, @times, @matches.messages[..i])

    events[message.received.log][message.received.line].sends.push(message.sent)
  }

  events
}
