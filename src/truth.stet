// What may really have happened. The program never knows that, so nothing here is built: claims use
// it to say that an answer holds in every world that could have left the same evidence.

import ./evidence { Evidence }
import ./merge { Event, Events, Message, Place }
import ./micros { Micros }
import ./stamps { Stamp }
import ./tolerances { Tolerances }

// A real time, and what each log's clock read then minus that time. Both are in microseconds.
pub spec data Instant { time: Int, errors: List<Int> }

pub spec data World {
  written: List<List<Instant>>,   // when each line of each log was written
  furthest_ahead: List<Instant>,  // when each log's clock had its highest error
}

pub spec fn Instant.error(self, log: Int) -> Int { @errors.get(log) else 0 }

pub spec fn World.time(self, log: Int, line: Int) -> Int {
  opaque
  if 0 <= log < @written.size and 0 <= line < @written[log].size {
    @written[log][line].time
  } else {
    0
  }
}

pub spec fn World.is_before(self, a: Place, b: Place) -> Bool {
  @time(a.log, a.line) < @time(b.log, b.line)
}

pub spec fn World.highest_error(self, log: Int) -> Int {
  opaque
  if 0 <= log < @furthest_ahead.size { @furthest_ahead[log].error(log) } else { 0 }
}

// How far one clock is ahead of another, with each at its furthest ahead.
pub spec fn World.lead(self, log: Int, other: Int) -> Int {
  @highest_error(log) - @highest_error(other)
}

// When a line was written, by the clock of any log at its furthest ahead.
pub spec fn World.reading(self, clock: Int, log: Int, line: Int) -> Int {
  @time(log, line) + @highest_error(clock)
}

// No clock is more than its wander behind its highest error, and no two are more than `max_skew`
// apart. The logs of one machine have the same error.
pub spec fn World.allows(self, instant: Instant, tolerances: Tolerances) -> Bool {
  Tolerances { machines, wanders, max_skew } = tolerances
  every log in 0..wanders.size {
    @highest_error(log) - wanders[log] <= instant.error(log) <= @highest_error(log)
      and every other in 0..wanders.size {
        (if max_skew is some(skew) { instant.error(log) - instant.error(other) <= skew })
          and (if machines.get(log) == machines.get(other) {
            instant.error(log) == instant.error(other)
          })
      }
  }
}

// The lines were written in order, and each stamp is its clock's reading, rounded down. A line with
// no stamp may have been written at any time that keeps the order.
spec fn could_stamp(instants: [Instant], log: Int, stamps: [Stamp?]) -> Bool {
  instants.size == stamps.size and every line in 0..stamps.size {
    reading = instants[line].time + instants[line].error(log)
    (if stamps[line] is some(stamp) { stamp.time <= reading < stamp.time + stamp.resolution })
      and (line == 0 or instants[line - 1].time <= instants[line].time)
  }
}

// This world could have left the evidence, and its clocks are no worse than the engineer said.
pub spec fn World.explains(self, evidence: Evidence) -> Bool {
  Evidence { times, matches, tolerances } = evidence
  @written.size == times.size
    and @furthest_ahead.size == times.size
    and tolerances.machines.size == times.size
    and tolerances.wanders.size == times.size
    and (every log in 0..times.size {
      could_stamp(@written[log], log, times[log].stamps)
        and @allows(@furthest_ahead[log], tolerances)
        and every instant in @written[log] { @allows(instant, tolerances) }
    })
    and every message in matches.messages {
      @time(message.sent.log, message.sent.line)
        <= @time(message.received.log, message.received.line)
    }
}

// Claims about the worlds that explain some evidence would say nothing if none could. Here a
// message takes 2 microseconds, and reaches a clock that's 5 behind and has wandered 1 further. A
// line with no date follows much later.
pub proof fn an_ordinary_story_is_explained(evidence: Evidence, message: Message) {
  require evidence.times.size == 2
  require evidence.tolerances.machines == [0, 1], evidence.tolerances.wanders == [0, 1]
  require evidence.tolerances.max_skew == 6
  require evidence.times[0].stamps == [some(Stamp { time: 100, resolution: 10 })]
  require evidence.times[1].stamps == [some(Stamp { time: 99, resolution: 1 }), none]
  require evidence.matches.messages == [message]
  require message.sent == Place { log: 0, line: 0 }, message.received == Place { log: 1, line: 0 }
  claim any world: World { world.explains(evidence) }

  sent = Instant { time: 103, errors: [0, -5] }
  received = Instant { time: 105, errors: [0, -6] }
  later = Instant { time: 9000, errors: [0, -5] }
  world = World { written: [[sent], [received, later]], furthest_ahead: [sent, sent] }
  prove world.explains(evidence)
}

// Here two logs share a clock, which is set back by 2 between a send and its receipt.
pub proof fn a_shared_clock_is_explained(evidence: Evidence, message: Message) {
  require evidence.times.size == 2
  require evidence.tolerances.machines == [0, 0], evidence.tolerances.wanders == [2, 2]
  require evidence.tolerances.max_skew is none
  require evidence.times[0].stamps == [some(Stamp { time: 100, resolution: 1 })]
  require evidence.times[1].stamps == [some(Stamp { time: 99, resolution: 1 })]
  require evidence.matches.messages == [message]
  require message.sent == Place { log: 0, line: 0 }, message.received == Place { log: 1, line: 0 }
  claim any world: World { world.explains(evidence) }

  sent = Instant { time: 95, errors: [5, 5] }
  received = Instant { time: 96, errors: [3, 3] }
  world = World { written: [[sent], [received]], furthest_ahead: [sent, sent] }
  prove world.explains(evidence)
}

// The rest of this file restates that for the steps between, which know only windows of time.

// A log's lines were written in order, and no later than its stamps and its wander allow.
pub spec fn World.fits_stamps(self, log: Int, stamps: [Stamp?], wander: Micros) -> Bool {
  every line in 0..stamps.size {
    (if stamps[line] is some(stamp) {
      stamp.time <= @reading(log, log, line) < stamp.time + stamp.resolution + wander
    }) and (line == 0 or @time(log, line - 1) <= @time(log, line))
  }
}

spec fn is_in_window(event: Event, reading: Int) -> Bool {
  (if event.earliest is some(start) { start <= reading })
    and (if event.latest is some(end) { reading <= end })
}

pub spec fn World.fits_windows(self, log: Int, events: [Event]) -> Bool {
  every line in 0..events.size { is_in_window(events[line], @reading(log, log, line)) }
}

// Each line is in its window, and no earlier than its causes.
pub spec fn World.fits(self, events: Events) -> Bool {
  every log in 0..events.size {
    every line in 0..events[log].size {
      is_in_window(events[log][line], @reading(log, log, line))
        and (line == 0 or @time(log, line - 1) <= @time(log, line))
        and every send in events[log][line].sends { @time(send.log, send.line) <= @time(log, line) }
    }
  }
}

// No log's clock leads another's by more than --max-skew, or at all if they're on one machine.
pub spec fn World.keeps(self, tolerances: Tolerances) -> Bool {
  Tolerances { machines, max_skew, .. } = tolerances
  every from in 0..machines.size {
    every to in 0..machines.size {
      (if max_skew is some(most) { @lead(to, from) <= most })
        and (if machines[from] == machines[to] { @lead(to, from) == 0 })
    }
  }
}
