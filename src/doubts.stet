// Decides which neighbors in the timeline could have happened the other way round.

import ./bounds { Bounds }
import ./causes { Graph }
import ./merge { Events, Place }
import ./truth { World }

// A longer chain of causes would have its other lines between the two, so for neighbors this is all
// that there is to look for.
fn is_direct_cause(events: Events, above: Place, below: Place) -> Bool {
  above.log == below.log or events[below.log][below.line].sends.has(above)
}

// Each line that isn't in doubt was caused by the one above it, or was really written later.
spec fn is_sure(is_doubtful: [Bool], events: Events, order: [Place], world: World) -> Bool {
  is_doubtful.size == order.size and every i in 1..order.size {
    is_doubtful[i]
      or is_caused(events, order[i - 1], order[i])
      or world.is_before(order[i - 1], order[i])
  }
}

spec fn is_caused(events: Events, above: Place, below: Place) -> Bool {
  above.log == below.log
    or (below.log < events.size
      and below.line < events[below.log].size
      and events[below.log][below.line].sends.has(above))
}

// Returns whether each line of the order may have come before the one above it. It can't if that
// one caused it, or if, by any one clock, the latest that one can be is before the earliest this
// can.
pub fn find(graph: Graph, bounds: Bounds) -> List<Bool> {
  claim every world: World {
    if world.fits(graph.events) and bounds.hold(world) {
      is_sure(result, graph.events, graph.order, world)
    }
  }

  Graph { events, order } = graph
  var is_doubtful = List.filled_by(order.size, i => {
    i > 0 and not is_direct_cause(events, order[i - 1], order[i])
  })

  for clock in 0..events.size {
    least_shifts = List.filled_by(events.size, log => bounds.least_lead(clock, log))
    most_shifts = List.filled_by(events.size, log => bounds.most_lead(clock, log))
    earliest = graph.earliest(least_shifts)
    latest = graph.latest(most_shifts)
    prove every world: World {
      if world.fits(events) and bounds.hold(world) {
        earliest.are_floors(world, clock) and latest.are_ceilings(world, clock)
      }
    }

    for i in 1..order.size {
      if latest.at(order[i - 1]) is some(end)
          and earliest.at(order[i]) is some(start)
          and end < start {
        is_doubtful[i] = false
      }
    }
  }

  is_doubtful
}
