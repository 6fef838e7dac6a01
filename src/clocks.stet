// Compares the logs' clocks, and keeps the bounds along with what they were worked out from.

import ./ahead
import ./bounds { Bounds }
import ./causes { Graph }
import ./clashes { Clash, Comparison }
import ./merge { Micros }
import ./tolerances { Tolerances }
import ./truth { Instant, World }
import ./witnesses { Witnesses }

pub type Clocks {
  pub readonly graph: Graph,
  pub readonly tolerances: Tolerances,
  pub readonly witnesses: Witnesses,
  pub readonly bounds: Bounds,
  groups: List<Size>,      // the first log that messages bound each against, both ways
  two_way_bounds: Bounds,  // the bounds without the messages from one group to another
}

// The lead that's given for `to` is further above that for `from` than these comparisons allow.
// They go from the one clock to the other. The leads may be from a time when the clock of
// `wanderer` was behind by all of its wander, and even that isn't enough.
pub data Misfit { from: Size, to: Size, comparisons: List<Comparison>, wanderer: Size? }

// Returns, for each log, the first one that it's bounded against on both sides, directly or through
// others. So all messages between two groups go the same way.
fn two_way_groups(witnesses: Witnesses, machines: [Size]) -> List<Size> {
  count = machines.size
  var reaches = List.filled_by(count, from => List.filled_by(count, to => {
    witnesses.between(from, to) is not none or machines[from] == machines[to]
  }))

  for via in 0..count {
    for from in 0..count {
      if not reaches[from][via] { continue }
      for to in 0..count {
        if reaches[via][to] { reaches[from][to] = true }
      }
    }
  }

  List.filled_by(count, log => {
    for other in 0..log {
      if reaches[log][other] and reaches[other][log] { return other }
    }

    log
  })
}

pub fn Clocks.compare(take graph: Graph, take tolerances: Tolerances) -> Clocks {
  claim every world: World {
    if world.fits(graph.events) and world.keeps(tolerances) {
      succeeds and result.bounds.hold(world)
    }
  }

  claim if succeeds { result.graph == graph and result.tolerances == tolerances }

  witnesses = Witnesses.of(graph)
  bounds = Bounds.of(tolerances, witnesses) catch shortfall {
    fail Clash { comparisons: clashes.explain(graph, tolerances, witnesses, shortfall.route) }
  }

  groups = two_way_groups(witnesses, tolerances.machines)
  two_way_bounds = Bounds.of(tolerances, witnesses.within(groups)) catch _ {
    panic("with fewer witnesses, there's no clash either")
  }

  Clocks { graph, tolerances, witnesses, bounds, groups, two_way_bounds }
}

// The comparisons that the bound on `to`'s lead over `from` adds up.
fn Clocks.explain(self, from: Size, to: Size) -> List<Comparison> {
  route = @bounds.route(from, to) else panic("there's a bound to explain")
  clashes.explain(@graph, @tolerances, @witnesses, route)
}

// The leads were true at an instant when the clocks kept within their wanders and --max-skew.
spec fn could_give(
  given: [Micros?],
  world: World,
  instant: Instant,
  tolerances: Tolerances,
) -> Bool {
  Tolerances { wanders, max_skew, .. } = tolerances
  ahead.are_true_at(given, instant) and every a in 0..wanders.size {
    world.highest_error(a) - wanders[a] <= instant.error(a) <= world.highest_error(a)
      and every b in 0..wanders.size {
        if max_skew is some(most) { instant.error(a) - instant.error(b) <= most }
      }
  }
}

// Fails if the bounds rule out any two of the leads that are given.
pub fn Clocks.check(self, given: [Micros?]) {
  require given.size == @tolerances.wanders.size
  claim every world: World {
    if @bounds.hold(world)
        and (any instant: Instant { could_give(given, world, instant, @tolerances) }) {
      succeeds
    }
  }

  Tolerances { wanders, max_skew, .. } = @tolerances
  for from in 0..given.size {
    for to in 0..given.size {
      lead = (given[to] else continue) - (given[from] else continue)
      if @bounds.most_lead(to, from) is some(bound) and lead > bound + wanders[from] {
        fail Misfit { from, to, comparisons: @explain(from, to), wanderer: from }
      }

      // --max-skew holds at every moment, so wander adds nothing to it.
      most = max_skew else continue
      step = Comparison { from, to, most, messages: [] }
      if lead > most {
        fail Misfit { from, to, comparisons: [step], wanderer: none }
      }

      // Nor may messages carry a third clock past it.
      for via in 0..given.size {
        if @bounds.most_lead(to, via) is some(bound) and lead > most + bound + wanders[via] {
          comparisons = [Comparison { ..step, to: via }] + @explain(via, to)
          fail Misfit { from, to, comparisons, wanderer: via }
        }
      }
    }
  }
}

// What a lead can be. A missing end has no limit.
data Span { least: Micros? = none, most: Micros? = none }

fn Span.narrow(edit self, least: Micros?, most: Micros?) {
  @least = causes.later(@least, least)
  @most = causes.sooner(@most, most)
}

// The ends can cross if leads that were given only fit by wander. Then the lower limit is kept,
// since peak_leads can raise the other.
fn Span.nearest_to(self, lead: Micros) -> Micros {
  lowered = min(lead, @most else lead)
  max(lowered, @least else lowered)
}

fn Span.middle(self) -> Micros? { ((try @least) + (try @most)) / 2 }

// The lead at which messages are as quick in one direction as in the other. There's none unless
// they go both ways between this clock and one that's settled.
fn Clocks.balanced_lead(self, log: Size, settled: [Micros?]) -> Micros? {
  // The bounds are for clocks at their furthest ahead, so their own middle is skewed by wander.
  var at_any_time = Span {}, has_round_trip = false
  for other, found in settled {
    lead = found else continue
    if @groups[other] == @groups[log] { has_round_trip = true }
    at_any_time.narrow(
      @two_way_bounds.least_lead(log, other).map(it => lead + it - @tolerances.wanders[log]),
      @two_way_bounds.most_lead(log, other).map(it => lead + it + @tolerances.wanders[other]),
    )
  }

  if has_round_trip { at_any_time.middle() } else { none }
}

// Chooses a lead that fits those that are settled. A clock is left alone unless the evidence says
// that it's wrong. Then it's as near as it can be to its balanced lead, or to 0 if it has none.
fn Clocks.likely_lead(self, log: Size, settled: [Micros?]) -> Micros {
  var possible = Span {}, allowed = Span {}
  for other, found in settled {
    lead = found else continue
    possible.narrow(
      @bounds.least_lead(log, other).map(it => lead + it),
      @bounds.most_lead(log, other).map(it => lead + it),
    )
    allowed.narrow(none, @tolerances.max_skew.map(skew => lead + skew))
  }

  wanted = if possible.nearest_to(0) == 0 { 0 } else { @balanced_lead(log, settled) else 0 }

  allowed.nearest_to(possible.nearest_to(wanted))
}

// Settles each clock's lead over the first log's. Those that are given count from the start, and
// each other machine is settled at its first log, such that they fit all the evidence together.
pub fn Clocks.likely_leads(self, given: [Micros?]) -> List<Micros> {
  require given.size == @tolerances.machines.size
  claim result.size == @tolerances.machines.size and every b in 0..@tolerances.machines.size {
    every a in 0..b {
      if @tolerances.machines[a] == @tolerances.machines[b] { result[a] == result[b] }
    }
  }

  claim if ahead.agree(given, @tolerances.machines) {
    every log in 0..given.size {
      if given[log] is some(lead) { result[log] == lead }
    }
  }

  machines = @tolerances.machines
  var leads = List<Micros>()
  for log, machine in machines {
    invariant leads.size == log and every done in 0..log {
      if ahead.agree(given, machines) {
        every other in 0..given.size {
          if machines[other] == machines[done] and given[other] is some(lead) {
            leads[done] == lead
          }
        }
      }
    }

    if machines[..log].find(machine) is some(first) {
      leads.push(leads[first])
      continue
    }

    settled = List.filled_by(given.size, other => leads.get(other) else given[other])
    leads.push(ahead.of_machine(given, machines, machine) else @likely_lead(log, settled))
  }

  leads
}

// The least that each lead can have been with its clock at its furthest ahead. That's the lead
// itself, unless it was given, and only fits a time when the clock had wandered back.
pub fn Clocks.peak_leads(self, leads: [Micros]) -> List<Micros> {
  var peaks = copy leads
  for log, edit peak in peaks {
    for other, lead in leads {
      peak = max(peak, lead + (@bounds.least_lead(log, other) else continue))
    }
  }

  peaks
}
