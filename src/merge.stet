// Interleaves the logs' lines. The order that it returns is safe whatever the times say, so a
// mistake about a clock can't lose a line or put a receipt before its send.

import ./micros { Micros }

// A line of a log. Both numbers count from 0.
pub data Place { log: Size, line: Size }

pub data Message { sent: Place, received: Place }

// What's known about when a line was written. A missing end has no limit.
pub data Event {
  earliest: Micros?,  // by its own log's clock
  latest: Micros?,
  sends: List<Place> = [],  // the lines that sent the messages that this one receives
}

// Each log's events, with one for each line.
pub type Events = List<List<Event>>

// The merge took this many lines of each log, and all the next ones wait for a message.
pub data Deadlock { taken: List<Size> }

// Each message was sent after the one before it was received, and the first after the last.
pub data Circle { messages: List<Message> }

spec fn is_line(logs: Events, place: Place) -> Bool {
  place.log < logs.size and place.line < logs[place.log].size
}

spec fn has_each_line_once(logs: Events, order: [Place]) -> Bool {
  (every place in order { is_line(logs, place) }) and every place: Place {
    if is_line(logs, place) { order.count(it => it == place) == 1 }
  }
}

pub spec fn keeps_each_logs_order(order: [Place]) -> Bool {
  every j in 0..order.size {
    every i in 0..j {
      if order[i].log == order[j].log { order[i].line < order[j].line }
    }
  }
}

spec fn has_sends_first(logs: Events, order: [Place]) -> Bool {
  every j, place in order {
    is_line(logs, place)
      and every send in logs[place.log][place.line].sends { order[..j].has(send) }
  }
}

fn is_taken(taken: [Size], place: Place) -> Bool {
  place.log < taken.size and place.line < taken[place.log]
}

// Whether a log has a next line, and all that it receives has been sent.
fn is_ready(events: [Event], next: Size, taken: [Size]) -> Bool {
  next < events.size and events[next].sends.all(send => is_taken(taken, send))
}

// A line, and its time on the timeline's clock.
data Turn { log: Size, time: Micros }

// Chooses the ready line that's earliest. A tie goes to the log that had the last turn, which keeps
// a stack trace in one piece, and then to the log that was named first.
fn next_turn(logs: Events, times: [List<Micros>], taken: [Size], last: Turn?) -> Turn? {
  require times.size == logs.size, taken.size == logs.size
  claim match result {
    some(turn) => turn.log < logs.size and is_ready(logs[turn.log], taken[turn.log], taken)
    none => every log in 0..logs.size { not is_ready(logs[log], taken[log], taken) }
  }

  var best: Turn? = none
  for log, events in logs {
    if not is_ready(events, taken[log], taken) { continue }
    own_time = times[log][taken[log]]
    time = max(own_time, last?.time else own_time)
    if best is some(rival) and (rival.time < time or (rival.time == time and last?.log != log)) {
      continue
    }

    best = Turn { log, time }
  }

  best
}

// In each log that has lines left, the next one waits for one that hasn't been taken.
spec fn is_stuck(logs: Events, taken: [Size]) -> Bool {
  taken.size == logs.size and every log in 0..logs.size {
    if taken[log] < logs[log].size {
      any send in logs[log][taken[log]].sends { not is_taken(taken, send) }
    }
  }
}

pub spec fn is_safe(logs: Events, order: [Place]) -> Bool {
  has_each_line_once(logs, order) and keeps_each_logs_order(order) and has_sends_first(logs, order)
}

// A safe order could never get to a line that's beyond a deadlock.
proof fn stays_behind(logs: Events, taken: [Size], order: [Place], count: Int) {
  require is_stuck(logs, taken), is_safe(logs, order), 0 <= count <= order.size
  claim every i in 0..count { is_taken(taken, order[i]) }

  if count > 0 {
    stays_behind(logs, taken, order, count - 1)
    place = order[count - 1]
    if not is_taken(taken, place) {
      head = Place { log: place.log, line: taken[place.log] }
      prove order.count(it => it == head) == 1
      prove order[..count].has(head)
      prove place == head
    }
  }
}

proof fn has_no_safe_order(logs: Events, taken: [Size], left: Place, order: [Place]) {
  require is_stuck(logs, taken), is_line(logs, left), not is_taken(taken, left)
  claim not is_safe(logs, order)

  if is_safe(logs, order) { stays_behind(logs, taken, order, order.size) }
}

// Orders all the lines, as nearly as it can by `times`, which has one for each.
pub fn interleave(logs: Events, times: [List<Micros>]) -> List<Place> {
  require times.size == logs.size
  claim if succeeds { has_each_line_once(logs, result) }
  claim if succeeds { keeps_each_logs_order(result) }
  claim if succeeds { has_sends_first(logs, result) }

  // It gives up only if no order at all would do.
  claim if fails {
    every other: List<Place> { not is_safe(logs, other) }
  }

  var order = List<Place>(), taken = List.filled(logs.size, Size(0)), last: Turn? = none
  while next_turn(logs, times, taken, last) is some(turn) {
    // The order so far has exactly the lines that are taken.
    invariant every place: Place {
      order.count(it => it == place) == if is_taken(taken, place) { 1 } else { 0 }
    }

    order.push(Place { log: turn.log, line: taken[turn.log] })
    taken[turn.log] += 1
    last = turn
  }

  for log, events in logs {
    if taken[log] < events.size {
      prove every other: List<Place> { not is_safe(logs, other) } by {
        has_no_safe_order(logs, taken, Place { log, line: taken[log] }, other)
      }

      fail Deadlock { taken }
    }
  }

  order
}

// Returns messages that go round in a circle: each is sent at or after the line that receives the
// one before it, and the first follows the last in the same way.
fn Deadlock.circle(self, logs: Events) -> List<Message> {
  is_unfinished = List.filled_by(logs.size, log => @taken[log] < logs[log].size)
  var log = is_unfinished.find(true) else panic("a deadlock leaves lines")
  var waits = List<Message>()
  loop {
    if waits.find_where(wait => wait.received.log == log) is some(start) {
      return waits[start..].reversed()
    }

    received = Place { log, line: @taken[log] }
    sent = logs[log][received.line].sends.first_where(send => not is_taken(@taken, send))
      else panic("a deadlocked line waits for a send")
    waits.push(Message { sent, received })
    log = sent.log
  }
}

// Does what `interleave` does, but fails with the messages that stand in the way.
pub fn safe_order(logs: Events, times: [List<Micros>]) -> List<Place> {
  claim if succeeds { is_safe(logs, result) }
  claim if fails {
    every order: List<Place> { not is_safe(logs, order) }
  }

  interleave(logs, times) catch deadlock { fail Circle { messages: deadlock.circle(logs) } }
}
