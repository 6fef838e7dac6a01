// Explains bounds that can't all be true, by the messages and options that each of them rests on.

import ./bounds
import ./causes { Graph }
import ./merge { Message }
import ./micros { Micros }
import ./tolerances { Tolerances }
import ./witnesses { Witnesses }

// The clock of `to` leads that of `from` by at most this much, as a chain of messages shows. If
// there are none, --max-skew says so, or the logs share a clock.
pub data Comparison { from: Size, to: Size, most: Micros, messages: List<Message> }

// Comparisons that go round a circle of clocks. Real leads would add up to 0, and these fall short.
pub data Clash { comparisons: List<Comparison> }

// Returns the comparison of each log of a route with the next.
pub fn explain(
  graph: Graph,
  tolerances: Tolerances,
  witnesses: Witnesses,
  route: [Size],
) -> List<Comparison> {
  List.filled_by(route.size - 1, i => {
    (from, to) = (route[i], route[i + 1])
    most = bounds.direct_bound(tolerances, witnesses, from, to)
      else panic("each step of a route has a bound")
    var comparison = Comparison { from, to, most, messages: [] }
    if witnesses.between(from, to) is some(witness) and witness.most == most {
      comparison.messages = witness.chain(graph, from)
    }

    comparison
  })
}
