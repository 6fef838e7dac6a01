// The corrections that the engineer gives with --ahead. They aren't evidence, so no bound or mark
// is worked out from them.

import ./logs { Source }
import ./merge { Micros }
import ./truth { Instant }

pub type BadAhead = first_clock(log: Size) | two_amounts(log: Size, other: Size)

// No amount is for the first log's clock, and no clock has two.
spec fn are_well_placed(sources: [Source]) -> Bool {
  every a in 0..sources.size {
    if sources[a].ahead is some(amount) {
      not logs.share_a_clock(sources, a, 0) and every b in 0..a {
        if logs.share_a_clock(sources, a, b) and sources[b].ahead is some(its) { its == amount }
      }
    }
  }
}

// The first log isn't corrected, and each amount is the correction of all its machine's logs.
pub spec fn is_obeyed(sources: [Source], corrections: [Micros]) -> Bool {
  corrections.size == sources.size and every a in 0..sources.size {
    corrections[0] == 0 and every b in 0..sources.size {
      if sources[a].ahead is some(amount) and logs.share_a_clock(sources, a, b) {
        corrections[b] == amount.micros()
      }
    }
  }
}

pub spec fn agree(given: [Micros?], machines: [Size]) -> Bool {
  given.size == machines.size and every a in 0..given.size {
    every b in 0..given.size {
      if machines[a] == machines[b] and given[a] is some(x) and given[b] is some(y) { x == y }
    }
  }
}

// Each clock was then just as far ahead of the first log's as it's said to be.
pub spec fn are_true_at(given: [Micros?], instant: Instant) -> Bool {
  every log in 0..given.size {
    if given[log] is some(amount) { instant.error(log) - instant.error(0) == amount }
  }
}

// Returns the amount that follows each log, if any. The first log's is always 0.
pub fn amounts(sources: [Source]) -> List<Micros?> {
  claim succeeds == are_well_placed(sources)
  claim if succeeds { agree(result, logs.machines(sources)) }
  claim if succeeds {
    result.size == sources.size and every log in 0..sources.size {
      result[0] == 0
        and if sources[log].ahead is some(amount) {
          result[log] is some(it) and it == amount.micros()
        }
    }
  }

  machines = logs.machines(sources)
  for log, source in sources {
    amount = source.ahead else continue
    if machines[log] == machines[0] { fail BadAhead.first_clock(log) }
    for other in 0..log {
      if machines[other] == machines[log] and sources[other].ahead is some(its) and its != amount {
        fail BadAhead.two_amounts(other, log)
      }
    }
  }

  List.filled_by(sources.size, log => {
    if log == 0 { some(Micros(0)) } else { sources[log].ahead.map(it => Micros(it.micros())) }
  })
}
