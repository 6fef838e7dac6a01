// How far the logs' clocks may be from each other, before any message is looked at.

import ./logs { Times }
import ./machines { machines_of, share_a_clock }
import ./micros { Micros }
import ./sources { Source }
import ./windows

// The lists have an item for each log.
pub data Tolerances {
  machines: List<Size>,   // the first log that has the same clock
  wanders: List<Micros>,  // how much its clock's error may change
  max_skew: Micros?,      // no two clocks ever disagree by more than this
}

// The wander that one log asks for or shows.
spec fn own_wander(source: Source, times: Times) -> Int {
  max(source.settings.wander.micros(), windows.largest_step_back(times.stamps))
}

// A clock's wander is the largest of any of its logs.
pub spec fn are_largest_wanders(sources: [Source], times: [Times], wanders: [Micros]) -> Bool {
  times.size == sources.size and wanders.size == sources.size and every log in 0..sources.size {
    (every other in 0..sources.size {
      if share_a_clock(sources, log, other) {
        own_wander(sources[other], times[other]) <= wanders[log]
      }
    })
      and any other in 0..sources.size {
        share_a_clock(sources, log, other)
          and own_wander(sources[other], times[other]) == wanders[log]
      }
  }
}

// The largest of the wanders that the logs of one log's machine have.
fn shared_wander(own: [Micros], machines: [Size], log: Size) -> Micros {
  require own.size == machines.size
  claim every other in 0..own.size {
    if machines[other] == machines[log] { own[other] <= result }
  }

  claim any other in 0..own.size { machines[other] == machines[log] and own[other] == result }

  var largest = own[log]
  for other, wander in own {
    if machines[other] == machines[log] { largest = max(largest, wander) }
  }

  largest
}

pub fn Tolerances.of(sources: [Source], times: [Times], max_skew: Duration?) -> Tolerances {
  require times.size == sources.size
  claim result.machines == machines_of(sources)
  claim are_largest_wanders(sources, times, result.wanders)
  claim result.max_skew == max_skew.map(skew => Micros(skew.micros()))

  machines = machines_of(sources)
  own = List.filled_by(sources.size, log => {
    max(Micros(sources[log].settings.wander.micros()), windows.largest_step_back(times[log].stamps))
  })

  Tolerances {
    wanders: List.filled_by(sources.size, log => shared_wander(own, machines, log)),
    machines,
    max_skew: max_skew.map(skew => Micros(skew.micros())),
  }
}

pub fn Tolerances.without_wander(self) -> Tolerances {
  Tolerances { ..self, wanders: List.filled(@wanders.size, Micros(0)) }
}

// The most that the clock of `log` may lead that of `other` by, or none if nothing limits it.
pub fn Tolerances.most_lead(self, log: Size, other: Size) -> Micros? {
  if @machines[log] == @machines[other] { 0 } else { @max_skew }
}
