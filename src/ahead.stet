// The corrections that the engineer gives with --ahead. They aren't evidence, so no bound or mark
// is worked out from them.

import ./logs { Source }
import ./merge { Micros }

pub type BadAhead = first_clock(log: Size) | two_amounts(log: Size, other: Size)

// Returns the amount that follows each log, if any. The first log's is always 0.
pub fn amounts(sources: [Source]) -> List<Micros?> {
  machines = logs.machines(sources)
  for log, source in sources {
    amount = source.ahead else continue
    if machines[log] == machines[0] { fail BadAhead.first_clock(log) }
    for other in 0..log {
      if machines[other] == machines[log] and sources[other].ahead is some(its) and its != amount {
        fail BadAhead.two_amounts(other, log)
      }
    }
  }

  List.filled_by(sources.size, log => {
    if log == 0 { some(Micros(0)) } else { sources[log].ahead.map(it => Micros(it.micros())) }
  })
}

// The amount that follows any of a machine's logs.
pub fn of_machine(given: [Micros?], machines: [Size], machine: Size) -> Micros? {
  for log, amount in given {
    if machines[log] == machine and amount is not none { return amount }
  }

  none
}
