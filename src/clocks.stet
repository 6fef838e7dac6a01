// Compares the logs' clocks, and keeps the bounds along with what they were worked out from.

import ./bounds { Bounds }
import ./causes { Graph }
import ./clashes { Clash, Comparison }
import ./micros { Micros, later, sooner }
import ./tolerances { Tolerances }
import ./truth { World }
import ./witnesses { Witnesses }

pub type Clocks {
  pub readonly graph: Graph,
  pub readonly tolerances: Tolerances,
  pub readonly witnesses: Witnesses,
  pub readonly bounds: Bounds,
}

// What one log's clock reads minus what the other's does. A missing end has no limit.
pub data Disagreement { other: Size, least: Micros?, most: Micros? }

pub spec fn Disagreement.covers(self, difference: Int) -> Bool {
  (if @least is some(low) { low <= difference }) and (if @most is some(high) { difference <= high })
}

pub spec fn Disagreement.is_within(self, skew: Int) -> Bool {
  @least is some(low) and @most is some(high) and -skew <= low and high <= skew
}

pub fn Clocks.compare(take graph: Graph, take tolerances: Tolerances) -> Clocks {
  claim every world: World {
    if world.fits(graph.events) and world.keeps(tolerances) {
      succeeds and result.bounds.hold(world)
    }
  }

  claim if succeeds { result.graph == graph and result.tolerances == tolerances }

  witnesses = Witnesses.of(graph)
  bounds = Bounds.of(tolerances, witnesses) catch shortfall {
    fail Clash { comparisons: clashes.explain(graph, tolerances, witnesses, shortfall.route) }
  }

  Clocks { graph, tolerances, witnesses, bounds }
}

// The comparisons that the bound on `to`'s lead over `from` adds up.
pub fn Clocks.explain(self, from: Size, to: Size) -> List<Comparison> {
  route = @bounds.route(from, to) else panic("there's a bound to explain")
  clashes.explain(@graph, @tolerances, @witnesses, route)
}

// Compares a log's clock with the first one before it that says anything about it. The bounds are
// for the clocks as they were when furthest ahead, and at other moments each may be behind that by
// its wander. --max-skew holds at every moment.
pub fn Clocks.disagreement(self, log: Size) -> Disagreement? {
  require log < @tolerances.wanders.size
  claim if log > 0 and @tolerances.max_skew is some(skew) {
    result is some(known) and known.is_within(skew)
  }

  claim every world: World {
    if @bounds.hold(world) and result is some(known) {
      known.other < log
        and (if known.least is some(low) {
          low <= world.lead(log, known.other) - @tolerances.wanders[log]
            or @tolerances.max_skew == -low
        })
        and (if known.most is some(high) {
          world.lead(log, known.other) + @tolerances.wanders[known.other] <= high
            or @tolerances.max_skew == high
        })
    }
  }

  Tolerances { wanders, max_skew, .. } = @tolerances
  for other in 0..log {
    least = later(
      @bounds.least_lead(log, other).map(lead => lead - wanders[log]),
      max_skew.map(skew => -skew),
    )
    most = sooner(@bounds.most_lead(log, other).map(lead => lead + wanders[other]), max_skew)
    if least is not none or most is not none { return Disagreement { other, least, most } }
  }

  none
}

// Gives the graph back, so that it can be sorted without a copy.
pub fn Clocks.into_parts(take self) -> (Graph, Bounds) { (@graph, @bounds) }
