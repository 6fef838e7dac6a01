// The corrections that the engineer gives with --ahead. They aren't evidence, so no bound or mark
// is worked out from them.

import ./clashes { Comparison }
import ./clocks { Clocks }
import ./machines { machines_of, share_a_clock }
import ./micros { Micros }
import ./sources { Source }
import ./tolerances { Tolerances }
import ./truth { Instant, World }

pub type BadAhead = first_clock(log: Size) | two_amounts(log: Size, other: Size)

// The --ahead of `to` is further above that of `from` than these comparisons allow. They go from
// the one clock to the other. The two may be from a time when the clock of `wanderer` was behind by
// all of its wander, and even that isn't enough.
pub data Misfit { from: Size, to: Size, comparisons: List<Comparison>, wanderer: Size? }

// No amount is for the first log's clock, and no clock has two.
spec fn are_well_placed(sources: [Source]) -> Bool {
  every a in 0..sources.size {
    if sources[a].settings.ahead is some(amount) {
      not share_a_clock(sources, a, 0) and every b in 0..a {
        if share_a_clock(sources, a, b) and sources[b].settings.ahead is some(its) { its == amount }
      }
    }
  }
}

// The first log isn't corrected, and each amount is the correction of all its machine's logs.
pub spec fn is_obeyed(sources: [Source], corrections: [Micros]) -> Bool {
  corrections.size == sources.size and every a in 0..sources.size {
    corrections[0] == 0 and every b in 0..sources.size {
      if sources[a].settings.ahead is some(amount) and share_a_clock(sources, a, b) {
        corrections[b] == amount.micros()
      }
    }
  }
}

pub spec fn agree(aheads: [Micros?], machines: [Size]) -> Bool {
  aheads.size == machines.size and every a in 0..aheads.size {
    every b in 0..aheads.size {
      if machines[a] == machines[b] and aheads[a] is some(x) and aheads[b] is some(y) { x == y }
    }
  }
}

// Each clock was then just as far ahead of the first log's as it's said to be.
pub spec fn are_true_at(aheads: [Micros?], instant: Instant) -> Bool {
  every log in 0..aheads.size {
    if aheads[log] is some(amount) { instant.error(log) - instant.error(0) == amount }
  }
}

// Returns the --ahead that follows each log, if any. The first log's is always 0.
pub fn aheads_of(sources: [Source]) -> List<Micros?> {
  claim succeeds == are_well_placed(sources)
  claim if succeeds { agree(result, machines_of(sources)) }
  claim if succeeds {
    result.size == sources.size and every log in 0..sources.size {
      result[0] == 0
        and if sources[log].settings.ahead is some(amount) {
          result[log] is some(it) and it == amount.micros()
        }
    }
  }

  machines = machines_of(sources)
  for log, source in sources {
    amount = source.settings.ahead else continue
    if machines[log] == machines[0] { fail BadAhead.first_clock(log) }
    for other in 0..log {
      if machines[other] == machines[log]
          and sources[other].settings.ahead is some(its)
          and its != amount {
        fail BadAhead.two_amounts(other, log)
      }
    }
  }

  List.filled_by(sources.size, log => {
    if log == 0 {
      some(Micros(0))
    } else {
      sources[log].settings.ahead.map(it => Micros(it.micros()))
    }
  })
}

// The aheads were true at an instant when the clocks kept within their wanders and --max-skew.
spec fn could_give(
  aheads: [Micros?],
  world: World,
  instant: Instant,
  tolerances: Tolerances,
) -> Bool {
  Tolerances { wanders, max_skew, .. } = tolerances
  are_true_at(aheads, instant) and every a in 0..wanders.size {
    world.highest_error(a) - wanders[a] <= instant.error(a) <= world.highest_error(a)
      and every b in 0..wanders.size {
        if max_skew is some(most) { instant.error(a) - instant.error(b) <= most }
      }
  }
}

// Fails if the bounds rule out any two of the aheads.
pub fn check(clocks: Clocks, aheads: [Micros?]) {
  require aheads.size == clocks.tolerances.wanders.size
  claim every world: World {
    if clocks.bounds.hold(world)
        and (any instant: Instant { could_give(aheads, world, instant, clocks.tolerances) }) {
      succeeds
    }
  }

  Tolerances { wanders, max_skew, .. } = clocks.tolerances
  for from in 0..aheads.size {
    for to in 0..aheads.size {
      lead = (aheads[to] else continue) - (aheads[from] else continue)
      if clocks.bounds.most_lead(to, from) is some(most) and lead > most + wanders[from] {
        fail Misfit { from, to, comparisons: clocks.explain(from, to), wanderer: from }
      }

      // --max-skew holds at every moment, so wander adds nothing to it.
      skew = max_skew else continue
      step = Comparison { from, to, most: skew, messages: [] }
      if lead > skew {
        fail Misfit { from, to, comparisons: [step], wanderer: none }
      }

      // Nor may messages carry a third clock past it.
      for via in 0..aheads.size {
        if clocks.bounds.most_lead(to, via) is some(most) and lead > skew + most + wanders[via] {
          comparisons = [Comparison { ..step, to: via }] + clocks.explain(via, to)
          fail Misfit { from, to, comparisons, wanderer: via }
        }
      }
    }
  }
}
