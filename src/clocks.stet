// Compares the logs' clocks, and keeps the bounds along with what they were worked out from.

import ./ahead
import ./bounds { Bounds }
import ./causes { Graph }
import ./clashes { Clash, Comparison }
import ./merge { Micros }
import ./tolerances { Tolerances }
import ./truth { Instant, World }
import ./witnesses { Witnesses }

pub type Clocks {
  pub readonly graph: Graph,
  pub readonly tolerances: Tolerances,
  pub readonly witnesses: Witnesses,
  pub readonly bounds: Bounds,
}

// The lead that's given for `to` is further above that for `from` than these comparisons allow.
// They go from the one clock to the other. The leads may be from a time when the clock of
// `wanderer` was behind by all of its wander, and even that isn't enough.
pub data Misfit { from: Size, to: Size, comparisons: List<Comparison>, wanderer: Size? }

pub fn Clocks.compare(take graph: Graph, take tolerances: Tolerances) -> Clocks {
  claim every world: World {
    if world.fits(graph.events) and world.keeps(tolerances) {
      succeeds and result.bounds.hold(world)
    }
  }

  claim if succeeds { result.graph == graph and result.tolerances == tolerances }

  witnesses = Witnesses.of(graph)
  bounds = Bounds.of(tolerances, witnesses) catch shortfall {
    fail Clash { comparisons: clashes.explain(graph, tolerances, witnesses, shortfall.route) }
  }

  Clocks { graph, tolerances, witnesses, bounds }
}

// The comparisons that the bound on `to`'s lead over `from` adds up.
fn Clocks.explain(self, from: Size, to: Size) -> List<Comparison> {
  route = @bounds.route(from, to) else panic("there's a bound to explain")
  clashes.explain(@graph, @tolerances, @witnesses, route)
}

// The leads were true at an instant when the clocks kept within their wanders and --max-skew.
spec fn could_give(
  given: [Micros?],
  world: World,
  instant: Instant,
  tolerances: Tolerances,
) -> Bool {
  Tolerances { wanders, max_skew, .. } = tolerances
  ahead.are_true_at(given, instant) and every a in 0..wanders.size {
    world.highest_error(a) - wanders[a] <= instant.error(a) <= world.highest_error(a)
      and every b in 0..wanders.size {
        if max_skew is some(most) { instant.error(a) - instant.error(b) <= most }
      }
  }
}

// Fails if the bounds rule out any two of the leads that are given.
pub fn Clocks.check(self, given: [Micros?]) {
  require given.size == @tolerances.wanders.size
  claim every world: World {
    if @bounds.hold(world)
        and (any instant: Instant { could_give(given, world, instant, @tolerances) }) {
      succeeds
    }
  }

  Tolerances { wanders, max_skew, .. } = @tolerances
  for from in 0..given.size {
    for to in 0..given.size {
      lead = (given[to] else continue) - (given[from] else continue)
      if @bounds.most_lead(to, from) is some(bound) and lead > bound + wanders[from] {
        fail Misfit { from, to, comparisons: @explain(from, to), wanderer: from }
      }

      // --max-skew holds at every moment, so wander adds nothing to it.
      most = max_skew else continue
      step = Comparison { from, to, most, messages: [] }
      if lead > most {
        fail Misfit { from, to, comparisons: [step], wanderer: none }
      }

      // Nor may messages carry a third clock past it.
      for via in 0..given.size {
        if @bounds.most_lead(to, via) is some(bound) and lead > most + bound + wanders[via] {
          comparisons = [Comparison { ..step, to: via }] + @explain(via, to)
          fail Misfit { from, to, comparisons, wanderer: via }
        }
      }
    }
  }
}
