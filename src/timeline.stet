// Works out one account of what happened from the logs. It reads no files and prints nothing.

import time
import ./ahead { Misfit }
import ./causes { Graph }
import ./clashes { Clash }
import ./clocks { Clocks, Disagreement }
import ./corrections
import ./doubts
import ./evidence { Evidence, has_line }
import ./logs
import ./machines { machines_of }
import ./merge { Circle, Place }
import ./messages
import ./micros { Micros }
import ./schedule
import ./sources { Source }
import ./tolerances { Tolerances, are_largest_wanders }
import ./truth { Instant, World }

// What the logs themselves don't say.
pub data Assumptions {
  today: time.Date,
  near: time.Date? = none,
  max_skew: Duration? = none,
  skips_ambiguous: Bool = false,
}

pub data Row {
  place: Place,
  time: Moment,
  is_doubtful: Bool,  // it may have come before the row above
}

// The rows' times are by the first log's clock. The other lists have an item for each log.
pub data Timeline {
  rows: List<Row>,
  corrections: List<Micros>,  // how far each clock was taken to be ahead of the first log's
  disagreements: List<Disagreement?>,
  evidence: Evidence,
}

// The clocks clash.
pub data Conflict { clash: Clash, evidence: Evidence }

// The evidence can all be true, but not along with the corrections of --ahead.
pub data AheadConflict { misfit: Misfit, aheads: List<Micros?>, evidence: Evidence }

// A line's time isn't in the years 0 to 9999, so it can't be shown.
pub data OutOfRange { place: Place }

// Each line of each log is there once, and in its log's order.
spec fn lists_each_line(evidence: Evidence, order: [Place]) -> Bool {
  merge.keeps_each_logs_order(order) and every place: Place {
    order.count(it => it == place) == if has_line(evidence.times, place) { 1 } else { 0 }
  }
}

// Each message's receipt is there, with its send above it.
spec fn has_sends_first(evidence: Evidence, order: [Place]) -> Bool {
  every message in evidence.matches.messages {
    order.has(message.received) and every i, place in order {
      if place == message.received { order[..i].has(message.sent) }
    }
  }
}

// Whenever the clocks are read, their difference is within the bounds.
spec fn Timeline.has_true_bounds(self, world: World) -> Bool {
  every instant: Instant {
    every log in 0..@disagreements.size {
      if world.allows(instant, @evidence.tolerances) and @disagreements[log] is some(known) {
        known.covers(instant.error(log) - instant.error(known.other))
      }
    }
  }
}

// Each clock but the first has bounds that say no less than the engineer did.
spec fn Timeline.is_within_max_skew(self) -> Bool {
  @disagreements.size == @evidence.times.size and every log in 1..@disagreements.size {
    if @evidence.tolerances.max_skew is some(skew) {
      @disagreements[log] is some(known) and known.is_within(skew)
    }
  }
}

// A row with no mark is from the same log as the row above, or receives its message, or was really
// written later.
spec fn Timeline.marks_each_doubt(self, world: World) -> Bool {
  every i in 1..@rows.size {
    above = @rows[i - 1].place
    below = @rows[i].place
    @rows[i].is_doubtful
      or above.log == below.log
      or (any it in @evidence.matches.messages { it.sent == above and it.received == below })
      or world.is_before(above, below)
  }
}

spec fn places_of(rows: [Row]) -> [Place] { rows.map(row => row.place) }

fn moment_of(shown: Micros) -> Moment? {
  if not (time.min_millis <= shown.floor_div(1000) <= time.max_millis) { return none }
  Moment.checked_from_micros(Int(shown))
}

fn rows_of(order: [Place], shown: [List<Micros>], is_doubtful: [Bool]) -> List<Row> {
  claim if succeeds { places_of(result) == order }
  claim if succeeds {
    every i, row in result { is_doubtful.get(i) == row.is_doubtful }
  }

  var rows = List<Row>()
  for i, place in order {
    moment = moment_of(shown[place.log][place.line]) else fail OutOfRange { place }
    rows.push(Row { place, time: moment, is_doubtful: is_doubtful[i] })
  }

  rows
}

fn Timeline.infer(take evidence: Evidence, aheads: [Micros?]) -> Timeline {
  require evidence.tolerances.machines.size == evidence.times.size
  require evidence.tolerances.wanders.size == evidence.times.size
  require aheads.size == evidence.times.size
  claim if succeeds { result.evidence == evidence }
  claim if succeeds { lists_each_line(evidence, places_of(result.rows)) }
  claim if succeeds { has_sends_first(evidence, places_of(result.rows)) }
  claim if succeeds { result.is_within_max_skew() }

  claim if fails Circle(_) {
    every order: List<Place> {
      not (lists_each_line(evidence, order) and has_sends_first(evidence, order))
    }
  }

  claim every world: World {
    if world.explains(evidence) {
      not (fails Conflict(_))
        and if succeeds {
          result.has_true_bounds(world) and result.marks_each_doubt(world)
        }
    }
  }

  // Aheads that were ever all true at once are never refused.
  claim every world: World {
    every instant: Instant {
      if world.explains(evidence)
          and world.allows(instant, evidence.tolerances)
          and ahead.are_true_at(aheads, instant) {
        never fails AheadConflict(_)
      }
    }
  }

  spec machines = (old evidence).tolerances.machines
  claim if succeeds and ahead.agree(aheads, machines) {
    result.corrections.size == aheads.size and every a in 0..aheads.size {
      every b in 0..aheads.size {
        if machines[a] == machines[b] and aheads[a] is some(amount) {
          result.corrections[b] == amount
        }
      }
    }
  }

  // A world that explains the evidence fits what each step below is given.
  events = evidence.events()
  prove every world: World {
    if world.explains(evidence) {
      every log in 0..evidence.times.size {
        world.fits_stamps(log, evidence.times[log].stamps, evidence.tolerances.wanders[log])
      }
    }
  }

  prove every world: World {
    if world.explains(evidence) { world.fits(events) }
  }

  // When a clock was furthest ahead, each other one was within --max-skew of it, and can only have
  // been further ahead at another time.
  prove every world: World {
    if world.explains(evidence) { world.keeps(evidence.tolerances) }
  }

  graph = Graph.of(events)
  clocks = Clocks.compare(graph, evidence.tolerances) catch clash {
    fail Conflict { clash, evidence }
  }

  ahead.check(clocks, aheads) catch misfit { fail AheadConflict { misfit, aheads, evidence } }

  chosen = corrections.choose(clocks, evidence.times, aheads)
  shown = schedule.shown_times(clocks.graph, chosen, corrections.peaks(clocks, chosen))
  disagreements = List.filled_by(evidence.times.size, log => clocks.disagreement(log))
  (unsorted, bounds) = clocks.into_parts()
  sorted = unsorted.sorted_by(shown)
  Timeline {
    rows: rows_of(sorted.order, shown, doubts.find(sorted, bounds)),
    corrections: chosen,
    disagreements,
    evidence,
  }
}

pub fn Timeline.of(sources: [Source], assumed: Assumptions) -> Timeline {
  claim if succeeds {
    any messages.match_all(_, _) returned found { found == result.evidence.matches }
  }

  claim if succeeds { logs.has_each_lines_stamp(sources, result.evidence.times) }
  claim if succeeds { lists_each_line(result.evidence, places_of(result.rows)) }
  claim if succeeds { has_sends_first(result.evidence, places_of(result.rows)) }

  claim if succeeds { result.is_within_max_skew() }

  claim if succeeds {
    result.evidence.tolerances.max_skew == assumed.max_skew.map(skew => Micros(skew.micros()))
  }

  claim if succeeds { result.evidence.tolerances.machines == machines_of(sources) }

  claim if succeeds {
    are_largest_wanders(sources, result.evidence.times, result.evidence.tolerances.wanders)
  }

  claim if succeeds { ahead.is_obeyed(sources, result.corrections) }

  claim every world: World {
    if succeeds and world.explains(result.evidence) {
      result.has_true_bounds(world) and result.marks_each_doubt(world)
    }
  }

  aheads = ahead.aheads_of(sources)
  times = logs.read_all(sources, assumed.near, assumed.today)
  matches = messages.match_all(sources, assumed.skips_ambiguous)
  tolerances = Tolerances.of(sources, times, assumed.max_skew)
  Timeline.infer(Evidence { times, matches, tolerances }, aheads)
}
