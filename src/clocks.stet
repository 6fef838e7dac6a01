// Bounds how far the logs' clocks disagree. One clock's *lead* over another is its reading minus
// the other's at the same moment. A message that left a at 10:00:00 and reached b at 10:00:03 shows
// that b's lead over a is at most 3 seconds, and the reply limits it from the other side.

import ./ahead
import ./causes { Graph }
import ./merge { Events, Message, Micros, Place }
import ./tolerances { Tolerances }
import ./truth { Instant, World }

// The most that one clock can lead another by, and the logs whose clocks were compared on the way,
// not counting the first.
data Bound { most: Micros, route: List<Size> }

// For logs a and b, `bounds[a][b]` limits b's lead over a. None can be tightened by way of a third.
pub type Clocks {
  pub readonly graph: Graph,
  pub readonly tolerances: Tolerances,
  bounds: List<List<Bound?>>,
  groups: List<Size>,                  // the first log that messages bound each against, both ways
  two_way_bounds: List<List<Bound?>>,  // the bounds without the messages from one group to another
}

// The clock of `to` leads that of `from` by at most this much, as a chain of messages shows. If
// there are none, --max-skew says so, or the logs share a clock.
pub data Comparison { from: Size, to: Size, most: Micros, messages: List<Message> }

// Comparisons that go round a circle of clocks. Real leads would add up to 0, and these fall short.
pub data Clash { comparisons: List<Comparison> }

// The lead that's given for `to` is further above that for `from` than these comparisons allow.
// They go from the one clock to the other. The leads may be from a time when the clock of
// `wanderer` was behind by all of its wander, and even that isn't enough.
pub data Misfit { from: Size, to: Size, comparisons: List<Comparison>, wanderer: Size? }

// A line that bounds its log's lead, by coming after a line of another log.
data Witness { most: Micros, place: Place }

spec fn Bound.holds(self, world: World, from: Int, to: Int) -> Bool {
  world.lead(to, from) <= @most
}

spec fn row_holds(row: [Bound?], world: World, from: Int) -> Bool {
  every to in 0..row.size {
    if row[to] is some(bound) { bound.holds(world, from, to) }
  }
}

spec fn all_hold(bounds: [List<Bound?>], world: World) -> Bool {
  every from in 0..bounds.size { row_holds(bounds[from], world, from) }
}

// No clock really leads another by more than its bound.
pub spec fn Clocks.hold(self, world: World) -> Bool { all_hold(@bounds, world) }

// The earliest that each line can be by one log's clock, going by that log's stamps alone.
fn earliest_by(graph: Graph, log: Size) -> causes.Limits {
  claim every world: World {
    if world.fits(graph.events) { result.are_floors(world, log) }
  }

  var shifts = List<Micros?>.filled(graph.events.size, none)
  shifts[log] = 0
  graph.earliest(shifts)
}

// Finds the line that puts the lowest limit on a log's lead.
fn best_witness(events: Events, earliest: causes.Limits, log: Size) -> Witness? {
  claim if result is some(witness) {
    witness.place.line < events[log].size
      and witness.place.log == log
      and earliest.at(witness.place) is some(floor)
      and events[log][witness.place.line].latest is some(ceiling)
      and witness.most == ceiling - floor
  }

  var best: Witness? = none
  for line, event in events[log] {
    place = Place { log, line }
    most = (event.latest else continue) - (earliest.at(place) else continue)
    if best is none or (best is some(rival) and most < rival.most) {
      best = Witness { most, place }
    }
  }

  best
}

// Traces a line's earliest time back to the log that it came from, and returns the messages that
// carried it.
fn chain_to(events: Events, earliest: causes.Limits, from: Size, end: Place) -> List<Message> {
  var chain = List<Message>(), place = end
  while place.log != from {
    carrier =
      events[place.log][place.line].sends.first_where(send => earliest.at(send) == earliest.at(end))
    if carrier is some(sent) { chain.push(Message { sent, received: place }) }
    place = carrier else Place { ..place, line: place.line - 1 }
  }

  chain.reversed()
}

// The most that messages alone let each clock lead that of `from` by.
fn leads_by_messages(graph: Graph, from: Size) -> List<Micros?> {
  claim result.size == graph.events.size
  claim every world: World {
    every to in 0..result.size {
      if world.fits(graph.events) and result[to] is some(most) { world.lead(to, from) <= most }
    }
  }

  earliest = earliest_by(graph, from)
  List.filled_by(graph.events.size, to => {
    if to == from { none } else { best_witness(graph.events, earliest, to)?.most }
  })
}

// Compares each two clocks with no third between them.
fn direct_bounds(by_messages: [List<Micros?>], tolerances: Tolerances) -> List<List<Bound?>> {
  List.filled_by(by_messages.size, from => List.filled_by(by_messages.size, to => {
    if to == from { return Bound { most: 0, route: [] } }
    causes.sooner(by_messages[from][to], tolerances.most_lead(to, from))
      .map(most => Bound { most, route: [to] })
  }))
}

fn explain(graph: Graph, tolerances: Tolerances, from: Size, to: Size) -> Comparison {
  earliest = earliest_by(graph, from)
  found = best_witness(graph.events, earliest, to)
  most = causes.sooner(found?.most, tolerances.most_lead(to, from))
    else panic("each step of a route has a bound")
  var comparison = Comparison { from, to, most, messages: [] }
  if found is some(witness) and witness.most == most {
    comparison.messages = chain_to(graph.events, earliest, from, witness.place)
  }

  comparison
}

fn explain_route(graph: Graph, tolerances: Tolerances, route: [Size]) -> List<Comparison> {
  List.filled_by(route.size - 1, i => explain(graph, tolerances, route[i], route[i + 1]))
}

// No clock leads itself.
spec fn starts_level(bounds: [List<Bound?>]) -> Bool {
  every log in 0..bounds.size { log < bounds[log].size and bounds[log][log]?.most == 0 }
}

// Combines the bounds by Floyd and Warshall's method. Returns a circle of logs whose bounds add up
// to less than 0, as soon as there is one.
fn tighten(edit bounds: List<List<Bound?>>) -> List<Size>? {
  proved require starts_level(bounds)
  claim every world: World {
    if all_hold(old bounds, world) { result is none and all_hold(bounds, world) }
  }

  count = bounds.size
  for via in 0..count {
    invariant starts_level(bounds)
    invariant every world: World {
      if all_hold(old bounds, world) { all_hold(bounds, world) }
    }

    for from in 0..count {
      first = copy bounds[from][via] else continue
      for to in 0..count {
        second = bounds[via][to] else continue
        most = first.most + second.most
        if bounds[from][to] is some(known) and known.most <= most { continue }
        route = first.route + second.route
        if from == to { return [from] + route }
        bounds[from][to] = Bound { most, route }
      }
    }
  }

  none
}

// Returns, for each log, the first one that it's bounded against on both sides, directly or through
// others. So all messages between two groups go the same way.
fn two_way_groups(by_messages: [List<Micros?>], machines: [Size]) -> List<Size> {
  count = machines.size
  var reaches = List.filled_by(count, from => List.filled_by(count, to => {
    by_messages[from][to] is not none or machines[from] == machines[to]
  }))

  for via in 0..count {
    for from in 0..count {
      if not reaches[from][via] { continue }
      for to in 0..count {
        if reaches[via][to] { reaches[from][to] = true }
      }
    }
  }

  List.filled_by(count, log => {
    for other in 0..log {
      if reaches[log][other] and reaches[other][log] { return other }
    }

    log
  })
}

fn within_groups(by_messages: [List<Micros?>], groups: [Size]) -> List<List<Micros?>> {
  List.filled_by(by_messages.size, from => List.filled_by(by_messages.size, to => {
    if groups[from] == groups[to] { by_messages[from][to] } else { none }
  }))
}

// The times in each log of `graph` mustn't go down.
pub fn Clocks.compare(take graph: Graph, take tolerances: Tolerances) -> Clocks {
  claim every world: World {
    if world.fits(graph.events) and world.keeps(tolerances) { succeeds and result.hold(world) }
  }

  claim if succeeds { result.graph == graph and result.tolerances == tolerances }

  by_messages = List.filled_by(graph.events.size, from => leads_by_messages(graph, from))
  var bounds = direct_bounds(by_messages, tolerances)
  if tighten(edit bounds) is some(circle) {
    fail Clash { comparisons: explain_route(graph, tolerances, circle) }
  }

  groups = two_way_groups(by_messages, tolerances.machines)
  var two_way_bounds = direct_bounds(within_groups(by_messages, groups), tolerances)
  _ = tighten(edit two_way_bounds)  // With fewer bounds, there's no clash either.
  Clocks { graph, tolerances, bounds, groups, two_way_bounds }
}

// The most that the clock of `log` can lead that of `other` by, or none if nothing limits it.
pub fn Clocks.most_lead(self, log: Size, other: Size) -> Micros? {
  claim every world: World {
    if @hold(world) and result is some(most) { world.lead(log, other) <= most }
  }

  @bounds[other][log]?.most
}

pub fn Clocks.least_lead(self, log: Size, other: Size) -> Micros? {
  claim every world: World {
    if @hold(world) and result is some(least) { least <= world.lead(log, other) }
  }

  @most_lead(other, log).map(most => -most)
}

// The leads were true at an instant when the clocks kept within their wanders and --max-skew.
spec fn could_give(
  given: [Micros?],
  world: World,
  instant: Instant,
  tolerances: Tolerances,
) -> Bool {
  Tolerances { wanders, max_skew, .. } = tolerances
  ahead.are_true_at(given, instant) and every a in 0..wanders.size {
    world.highest_error(a) - wanders[a] <= instant.error(a) <= world.highest_error(a)
      and every b in 0..wanders.size {
        if max_skew is some(most) { instant.error(a) - instant.error(b) <= most }
      }
  }
}

// Fails if the bounds rule out any two of the leads that are given.
pub fn Clocks.check(self, given: [Micros?]) {
  require given.size == @tolerances.wanders.size
  claim every world: World {
    if @hold(world) and (any instant: Instant { could_give(given, world, instant, @tolerances) }) {
      succeeds
    }
  }

  Tolerances { wanders, max_skew, .. } = @tolerances
  for from in 0..given.size {
    for to in 0..given.size {
      lead = (given[to] else continue) - (given[from] else continue)
      if @bounds[from][to] is some(bound) and lead > bound.most + wanders[from] {
        comparisons = explain_route(@graph, @tolerances, [from] + bound.route)
        fail Misfit { from, to, comparisons, wanderer: from }
      }

      // --max-skew holds at every moment, so wander adds nothing to it.
      most = max_skew else continue
      step = Comparison { from, to, most, messages: [] }
      if lead > most {
        fail Misfit { from, to, comparisons: [step], wanderer: none }
      }

      // Nor may messages carry a third clock past it.
      for via in 0..given.size {
        if @bounds[via][to] is some(bound) and lead > most + bound.most + wanders[via] {
          rest = explain_route(@graph, @tolerances, [via] + bound.route)
          comparisons = [Comparison { ..step, to: via }] + rest
          fail Misfit { from, to, comparisons, wanderer: via }
        }
      }
    }
  }
}

// What a lead can be. A missing end has no limit.
data Span { least: Micros? = none, most: Micros? = none }

fn Span.narrow(edit self, least: Micros?, most: Micros?) {
  @least = causes.later(@least, least)
  @most = causes.sooner(@most, most)
}

// The ends can cross if leads that were given only fit by wander. Then the lower limit is kept,
// since peak_leads can raise the other.
fn Span.nearest_to(self, lead: Micros) -> Micros {
  lowered = min(lead, @most else lead)
  max(lowered, @least else lowered)
}

fn Span.middle(self) -> Micros? { ((try @least) + (try @most)) / 2 }

// The lead at which messages are as quick in one direction as in the other. There's none unless
// they go both ways between this clock and one that's settled.
fn Clocks.balanced_lead(self, log: Size, settled: [Micros?]) -> Micros? {
  // The bounds are for clocks at their furthest ahead, so their own middle is skewed by wander.
  var at_any_time = Span {}, has_round_trip = false
  for other, found in settled {
    lead = found else continue
    if @groups[other] == @groups[log] { has_round_trip = true }
    at_any_time.narrow(
      @two_way_bounds[log][other].map(it => lead - it.most - @tolerances.wanders[log]),
      @two_way_bounds[other][log].map(it => lead + it.most + @tolerances.wanders[other]),
    )
  }

  if has_round_trip { at_any_time.middle() } else { none }
}

// Chooses a lead that fits those that are settled. A clock is left alone unless the evidence says
// that it's wrong. Then it's as near as it can be to its balanced lead, or to 0 if it has none.
fn Clocks.likely_lead(self, log: Size, settled: [Micros?]) -> Micros {
  var possible = Span {}, allowed = Span {}
  for other, found in settled {
    lead = found else continue
    possible.narrow(
      @least_lead(log, other).map(it => lead + it),
      @most_lead(log, other).map(it => lead + it),
    )
    allowed.narrow(none, @tolerances.max_skew.map(skew => lead + skew))
  }

  wanted = if possible.nearest_to(0) == 0 { 0 } else { @balanced_lead(log, settled) else 0 }

  allowed.nearest_to(possible.nearest_to(wanted))
}

// Settles each clock's lead over the first log's. Those that are given count from the start, and
// each other machine is settled at its first log, such that they fit all the evidence together.
pub fn Clocks.likely_leads(self, given: [Micros?]) -> List<Micros> {
  require given.size == @tolerances.machines.size
  claim result.size == @tolerances.machines.size and every b in 0..@tolerances.machines.size {
    every a in 0..b {
      if @tolerances.machines[a] == @tolerances.machines[b] { result[a] == result[b] }
    }
  }

  claim if ahead.agree(given, @tolerances.machines) {
    every log in 0..given.size {
      if given[log] is some(lead) { result[log] == lead }
    }
  }

  machines = @tolerances.machines
  var leads = List<Micros>()
  for log, machine in machines {
    invariant leads.size == log and every done in 0..log {
      if ahead.agree(given, machines) {
        every other in 0..given.size {
          if machines[other] == machines[done] and given[other] is some(lead) {
            leads[done] == lead
          }
        }
      }
    }

    if machines[..log].find(machine) is some(first) {
      leads.push(leads[first])
      continue
    }

    settled = List.filled_by(given.size, other => leads.get(other) else given[other])
    leads.push(ahead.of_machine(given, machines, machine) else @likely_lead(log, settled))
  }

  leads
}

// The least that each lead can have been with its clock at its furthest ahead. That's the lead
// itself, unless it was given, and only fits a time when the clock had wandered back.
pub fn Clocks.peak_leads(self, leads: [Micros]) -> List<Micros> {
  var peaks = copy leads
  for log, edit peak in peaks {
    for other, lead in leads {
      peak = max(peak, lead + (@least_lead(log, other) else continue))
    }
  }

  peaks
}
