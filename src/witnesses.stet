// Finds what the messages say about each two clocks, with no third between them. One clock's *lead*
// over another is its reading minus the other's at the same moment. A message that left a at
// 10:00:00 and reached b at 10:00:03 shows that b's lead over a is at most 3 seconds, and the reply
// limits it from the other side.

import ./causes { Graph }
import ./merge { Events, Message, Place }
import ./micros { Micros }
import ./truth { World }

// A line that bounds its log's lead, by coming after a line of another log.
pub data Witness { most: Micros, place: Place }

// For logs a and b, `best[a][b]` is the line of b that puts the lowest limit on its lead over a.
pub type Witnesses { best: List<List<Witness?>> }

spec fn row_holds(row: [Witness?], world: World, from: Int) -> Bool {
  every to in 0..row.size {
    if row[to] is some(witness) { world.lead(to, from) <= witness.most }
  }
}

// No clock really leads another by more than its witness allows.
pub spec fn Witnesses.hold(self, world: World) -> Bool {
  every from in 0..@best.size { row_holds(@best[from], world, from) }
}

// The earliest that each line can be by one log's clock, going by that log's stamps alone.
fn earliest_by(graph: Graph, log: Size) -> causes.Limits {
  claim every world: World {
    if world.fits(graph.events) { result.are_floors(world, log) }
  }

  var shifts = List<Micros?>.filled(graph.events.size, none)
  shifts[log] = 0
  graph.earliest(shifts)
}

// Finds the line that puts the lowest limit on a log's lead.
fn best_witness(events: Events, earliest: causes.Limits, log: Size) -> Witness? {
  claim if result is some(witness) {
    witness.place.line < events[log].size
      and witness.place.log == log
      and earliest.at(witness.place) is some(floor)
      and events[log][witness.place.line].latest is some(ceiling)
      and witness.most == ceiling - floor
  }

  var best: Witness? = none
  for line, event in events[log] {
    place = Place { log, line }
    most = (event.latest else continue) - (earliest.at(place) else continue)
    if best is none or (best is some(rival) and most < rival.most) {
      best = Witness { most, place }
    }
  }

  best
}

fn witnesses_against(graph: Graph, from: Size) -> List<Witness?> {
  claim result.size == graph.events.size
  claim every world: World {
    if world.fits(graph.events) { row_holds(result, world, from) }
  }

  earliest = earliest_by(graph, from)
  List.filled_by(graph.events.size, to => {
    if to == from { none } else { best_witness(graph.events, earliest, to) }
  })
}

// The times in each log of `graph` mustn't go down.
pub fn Witnesses.of(graph: Graph) -> Witnesses {
  claim every world: World {
    if world.fits(graph.events) { result.hold(world) }
  }

  Witnesses { best: List.filled_by(graph.events.size, from => witnesses_against(graph, from)) }
}

// The line of `to` that limits its lead over `from`, if messages lead from the one to the other.
pub fn Witnesses.between(self, from: Size, to: Size) -> Witness? { @best[from][to] }

// Keeps just those between logs that have the same number in `groups`.
pub fn Witnesses.within(self, groups: [Size]) -> Witnesses {
  Witnesses {
    best: List.filled_by(@best.size, from => List.filled_by(@best.size, to => {
      if groups[from] == groups[to] { @best[from][to] } else { none }
    })),
  }
}

// Traces the line's earliest time back to the log that it came from, and returns the messages that
// carried it.
pub fn Witness.chain(self, graph: Graph, from: Size) -> List<Message> {
  earliest = earliest_by(graph, from)
  var chain = List<Message>(), place = @place
  while place.log != from {
    sends = graph.events[place.log][place.line].sends
    carrier = sends.first_where(send => earliest.at(send) == earliest.at(@place))
    if carrier is some(sent) { chain.push(Message { sent, received: place }) }
    place = carrier else Place { ..place, line: place.line - 1 }
  }

  chain.reversed()
}
