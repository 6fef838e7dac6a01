import ./clocks { compared }
import ./events { at }

test "any clock may settle a doubt, however many logs are named before it" {
  a = each(0..6)
  b = a + 1
  var events: Events = List.filled(b + 1, [])
  events[a] = [at(0), at(2, [(b, 0)]), at(10), at(30)]
  events[b] = [at(1, [(a, 0)]), at(20), at(31)]
  stamps = events.map(log => log.map(event => event.earliest else panic("it has a stamp")))
  (graph, bounds) = compared(events).into_parts()

  // The clocks are within 1 of each other, so only 30 and 31 are too close to tell.
  expect find(graph.sorted_by(stamps), bounds) == [false, false, false, false, false, false, true]
}
