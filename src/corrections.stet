// Chooses each clock's *correction*, which is how far it's taken to be ahead of the first log's.
// That decides the times shown, but no bound. This is the whole rule:
//
// 1. If clocks with no wander would fit the evidence and every --ahead, it goes by their bounds.
// 2. The first log's clock and those with --ahead are settled first, and then the others in the
//    order of their first logs. All of a machine's logs get one correction.
// 3. A clock is left alone if that fits the settled ones.
// 4. If not, and it has a round trip with one of them, it gets the middle of the bounds that it has
//    without one-way messages, as far as those messages allow.
// 5. Any other clock is moved no further than needed.

import ./ahead
import ./bounds { Bounds }
import ./clocks { Clocks }
import ./logs { Times }
import ./micros { Micros, later, sooner }
import ./windows
import ./witnesses { Witnesses }

spec fn has_one_per_machine(corrections: [Micros], machines: [Size]) -> Bool {
  corrections.size == machines.size and every b in 0..machines.size {
    every a in 0..b {
      if machines[a] == machines[b] { corrections[a] == corrections[b] }
    }
  }
}

spec fn has_each_ahead(corrections: [Micros], aheads: [Micros?]) -> Bool {
  every log in 0..aheads.size {
    if aheads[log] is some(amount) { corrections.get(log) == amount }
  }
}

// Returns each log's correction. `times` are those that the clocks' windows were made from.
pub fn choose(clocks: Clocks, times: [Times], aheads: [Micros?]) -> List<Micros> {
  require aheads.size == clocks.tolerances.machines.size
  claim has_one_per_machine(result, clocks.tolerances.machines)
  claim if ahead.agree(aheads, clocks.tolerances.machines) { has_each_ahead(result, aheads) }

  if clocks.tolerances.wanders.any(wander => wander > 0)
      and steady_clocks(clocks, times, aheads) is some(steady) {
    return settle(steady, aheads)
  }

  settle(clocks, aheads)
}

// Compares the clocks as if none wandered. Returns none if the evidence or `aheads` rules that out.
fn steady_clocks(clocks: Clocks, times: [Times], aheads: [Micros?]) -> Clocks? {
  graph =
    clocks.graph.with_windows(times.map(log => windows.events_of(windows.steadied(log.stamps), 0)))
  steady = Clocks.compare(graph, clocks.tolerances.without_wander()) catch _ { return none }
  ahead.check(steady, aheads) catch _ { return none }
  steady
}

// Gives the machines their corrections one at a time, so that those fit the bounds together.
fn settle(clocks: Clocks, aheads: [Micros?]) -> List<Micros> {
  require aheads.size == clocks.tolerances.machines.size
  claim has_one_per_machine(result, clocks.tolerances.machines)
  claim if ahead.agree(aheads, clocks.tolerances.machines) { has_each_ahead(result, aheads) }

  machines = clocks.tolerances.machines
  round_trips = RoundTrips.of(clocks)
  var corrections = List<Micros>()
  for log, machine in machines {
    invariant corrections.size == log and every done in 0..log {
      if ahead.agree(aheads, machines) {
        every other in 0..aheads.size {
          if machines[other] == machines[done] and aheads[other] is some(amount) {
            corrections[done] == amount
          }
        }
      }
    }

    if machines[..log].find(machine) is some(first) {
      corrections.push(corrections[first])
      continue
    }

    settled = List.filled_by(aheads.size, other => corrections.get(other) else aheads[other])
    corrections.push(
      ahead_of_machine(aheads, machines, machine) else likeliest(clocks, round_trips, settled, log)
    )
  }

  corrections
}

// The --ahead that follows any of a machine's logs.
fn ahead_of_machine(aheads: [Micros?], machines: [Size], machine: Size) -> Micros? {
  require aheads.size == machines.size
  claim if result is none {
    every log in 0..aheads.size {
      if machines[log] == machine { aheads[log] is none }
    }
  } else {
    any log in 0..aheads.size { machines[log] == machine and aheads[log] == result }
  }

  for log, amount in aheads {
    if machines[log] == machine and amount is not none { return amount }
  }

  none
}

// Chooses one clock's correction, to fit those that are settled.
fn likeliest(clocks: Clocks, round_trips: RoundTrips, settled: [Micros?], log: Size) -> Micros {
  var possible = Span {}, allowed = Span {}
  for other, found in settled {
    correction = found else continue
    possible.narrow(
      clocks.bounds.least_lead(log, other).map(lead => correction + lead),
      clocks.bounds.most_lead(log, other).map(lead => correction + lead),
    )
    allowed.narrow(none, clocks.tolerances.max_skew.map(skew => correction + skew))
  }

  wanted = if possible.nearest_to(0) == 0 { 0 } else { round_trips.middle(settled, log) else 0 }
  allowed.nearest_to(possible.nearest_to(wanted))
}

// What a correction can be. A missing end has no limit.
data Span { least: Micros? = none, most: Micros? = none }

fn Span.narrow(edit self, least: Micros?, most: Micros?) {
  @least = later(@least, least)
  @most = sooner(@most, most)
}

// The ends can cross if an --ahead only fits by wander. Then the lower limit is kept, since `peaks`
// can raise the other.
fn Span.nearest_to(self, wanted: Micros) -> Micros {
  lowered = min(wanted, @most else wanted)
  max(lowered, @least else lowered)
}

fn Span.middle(self) -> Micros? { ((try @least) + (try @most)) / 2 }

// What's known about the clocks without the messages that only go one way.
data RoundTrips {
  groups: List<Size>,  // two logs have a round trip if they have the same number here
  bounds: Bounds,
  wanders: List<Micros>,
}

fn RoundTrips.of(clocks: Clocks) -> RoundTrips {
  groups = two_way_groups(clocks.witnesses, clocks.tolerances.machines)
  bounds = Bounds.of(clocks.tolerances, clocks.witnesses.within(groups)) catch _ {
    panic("with fewer witnesses, there's no clash either")
  }

  RoundTrips { groups, bounds, wanders: clocks.tolerances.wanders }
}

// Returns, for each log, the first one that it's bounded against on both sides, directly or through
// others. So all messages between two groups go the same way.
fn two_way_groups(witnesses: Witnesses, machines: [Size]) -> List<Size> {
  count = machines.size
  var reaches = List.filled_by(count, from => List.filled_by(count, to => {
    witnesses.between(from, to) is not none or machines[from] == machines[to]
  }))

  for via in 0..count {
    for from in 0..count {
      if not reaches[from][via] { continue }
      for to in 0..count {
        if reaches[via][to] { reaches[from][to] = true }
      }
    }
  }

  List.filled_by(count, log => {
    for other in 0..log {
      if reaches[log][other] and reaches[other][log] { return other }
    }

    log
  })
}

// The correction at which messages are as quick in one direction as in the other. There's none
// unless they go both ways between this clock and one that's settled.
fn RoundTrips.middle(self, settled: [Micros?], log: Size) -> Micros? {
  // The bounds are for clocks at their furthest ahead, so their own middle is skewed by wander.
  var at_any_time = Span {}, has_round_trip = false
  for other, found in settled {
    correction = found else continue
    if @groups[other] == @groups[log] { has_round_trip = true }
    at_any_time.narrow(
      @bounds.least_lead(log, other).map(lead => correction + lead - @wanders[log]),
      @bounds.most_lead(log, other).map(lead => correction + lead + @wanders[other]),
    )
  }

  if has_round_trip { at_any_time.middle() } else { none }
}

// The least that each correction can have been with its clock at its furthest ahead. That's the
// correction itself, unless an --ahead only fits a time when a clock had wandered back.
pub fn peaks(clocks: Clocks, corrections: [Micros]) -> List<Micros> {
  var highest = copy corrections
  for log, edit peak in highest {
    for other, correction in corrections {
      peak = max(peak, correction + (clocks.bounds.least_lead(log, other) else continue))
    }
  }

  highest
}
