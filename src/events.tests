// Lines for the tests of the steps that know only windows of time.
import ./merge { Event, Place }

// A line whose stamp is exact. It receives a message from each (log, line) of `from`.
pub fn at(time: Int, from: [(Size, Size)] = []) -> Event {
  Event { earliest: time, latest: time, sends: from.map(((log, line)) => Place { log, line }) }
}
