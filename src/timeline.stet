// Works out one account of what happened from the logs. It reads no files and prints nothing.

import time
import ./ahead { Misfit }
import ./causes { Graph }
import ./clashes { Clash }
import ./clocks { Clocks, Disagreement }
import ./corrections
import ./doubts
import ./logs { Source, Times }
import ./merge { Circle, Events, Message, Micros, Place }
import ./messages { Matches }
import ./schedule
import ./tolerances { Tolerances, are_largest_wanders }
import ./truth { Instant, World }
import ./windows

// What the logs themselves don't say.
pub data Assumptions {
  today: time.Date,
  near: time.Date? = none,
  max_skew: Duration? = none,
  skips_ambiguous: Bool = false,
}

pub data Row {
  place: Place,
  time: Moment,
  is_doubtful: Bool,  // it may have come before the row above
}

// The rows' times are by the first log's clock. The other lists have an item for each log.
pub data Timeline {
  rows: List<Row>,
  times: List<Times>,
  tolerances: Tolerances,
  corrections: List<Micros>,  // how far each clock was taken to be ahead of the first log's
  matches: Matches,
  disagreements: List<Disagreement?>,
}

// What a contradiction's figures came from.
pub data Basis { times: List<Times>, tolerances: Tolerances }

// The clocks clash.
pub data Conflict { clash: Clash, basis: Basis }

// The evidence can all be true, but not along with the corrections of --ahead.
pub data AheadConflict { misfit: Misfit, aheads: List<Micros?>, basis: Basis }

// A line's time isn't in the years 0 to 9999, so it can't be shown.
pub data OutOfRange { place: Place }

// Each line of each log is there once, and in its log's order.
spec fn lists_each_line(times: [Times], order: [Place]) -> Bool {
  merge.keeps_each_logs_order(order) and every place: Place {
    order.count(it => it == place) == if has_line(times, place) { 1 } else { 0 }
  }
}

spec fn has_line(times: [Times], place: Place) -> Bool {
  place.log < times.size and place.line < times[place.log].stamps.size
}

// Each message's receipt is there, with its send above it.
spec fn has_sends_first(matched: [Message], order: [Place]) -> Bool {
  every message in matched {
    order.has(message.received) and every i, place in order {
      if place == message.received { order[..i].has(message.sent) }
    }
  }
}

// Whenever the clocks are read, their difference is within the bounds.
spec fn are_true_bounds(
  disagreements: [Disagreement?],
  world: World,
  tolerances: Tolerances,
) -> Bool {
  every instant: Instant {
    every log in 0..disagreements.size {
      if world.allows(instant, tolerances) and disagreements[log] is some(known) {
        known.covers(instant.error(log) - instant.error(known.other))
      }
    }
  }
}

// Each clock but the first has bounds that say no less than the engineer did.
spec fn are_within(disagreements: [Disagreement?], count: Size, max_skew: Micros?) -> Bool {
  disagreements.size == count and every log in 1..count {
    if max_skew is some(skew) { disagreements[log] is some(known) and known.is_within(skew) }
  }
}

// A row with no mark is from the same log as the row above, or receives its message, or was really
// written later.
spec fn marks_each_doubt(rows: [Row], matched: [Message], world: World) -> Bool {
  every i in 1..rows.size {
    above = rows[i - 1].place
    below = rows[i].place
    rows[i].is_doubtful
      or above.log == below.log
      or (any message in matched { message.sent == above and message.received == below })
      or world.is_before(above, below)
  }
}

spec fn places_of(rows: [Row]) -> [Place] { rows.map(row => row.place) }

// There's an event for each line, which waits for just the sends that it was matched to.
spec fn stands_for(events: Events, times: [Times], matched: [Message]) -> Bool {
  events.size == times.size
    and (every log in 0..times.size { events[log].size == times[log].stamps.size })
    and (every message in matched {
      has_line(times, message.received)
        and events[message.received.log][message.received.line].sends.has(message.sent)
    })
    and every received: Place {
      if has_line(times, received) {
        every sent in events[received.log][received.line].sends {
          any message in matched { message.sent == sent and message.received == received }
        }
      }
    }
}

fn moment_of(micros: Micros) -> Moment? {
  if not (time.min_millis <= micros.floor_div(1000) <= time.max_millis) { return none }
  Moment.checked_from_micros(Int(micros))
}

fn rows_of(order: [Place], shown: [List<Micros>], is_doubtful: [Bool]) -> List<Row> {
  claim if succeeds { places_of(result) == order }
  claim if succeeds {
    every i, row in result { is_doubtful.get(i) == row.is_doubtful }
  }

  var rows = List<Row>()
  for i, place in order {
    moment = moment_of(shown[place.log][place.line]) else fail OutOfRange { place }
    rows.push(Row { place, time: moment, is_doubtful: is_doubtful[i] })
  }

  rows
}

fn events_of(times: [Times], wanders: [Micros], matched: [Message]) -> Events {
  claim stands_for(result, times, matched)
  claim every world: World {
    every log in 0..times.size {
      if log < wanders.size and world.fits_stamps(log, times[log].stamps, wanders[log]) {
        world.fits_windows(log, result[log])
      }
    }
  }

  var events = List.filled_by(times.size, log => windows.events_of(times[log].stamps, wanders[log]))
  for i, message in matched {
    invariant stands_for(events, times, matched[..i])

    events[message.received.log][message.received.line].sends.push(message.sent)
  }

  events
}

// `aheads` has the corrections that aren't to be chosen.
fn Timeline.infer(
  take times: List<Times>,
  take matches: Matches,
  take tolerances: Tolerances,
  aheads: [Micros?],
) -> Timeline {
  require tolerances.machines.size == times.size, tolerances.wanders.size == times.size
  require aheads.size == times.size
  claim if succeeds {
    result.times == times and result.matches == matches and result.tolerances == tolerances
  }

  claim if succeeds { lists_each_line(times, places_of(result.rows)) }
  claim if succeeds { has_sends_first(matches.messages, places_of(result.rows)) }
  claim if succeeds {
    are_within(result.disagreements, times.size, tolerances.max_skew)
  }

  claim if fails Circle(_) {
    every order: List<Place> {
      not (lists_each_line(times, order) and has_sends_first(matches.messages, order))
    }
  }

  claim every world: World {
    if world.explains(times, matches.messages, tolerances) {
      not (fails Conflict(_))
        and if succeeds {
          are_true_bounds(result.disagreements, world, tolerances)
            and marks_each_doubt(result.rows, matches.messages, world)
        }
    }
  }

  // Corrections that were ever all true at once are never refused.
  claim every world: World {
    every instant: Instant {
      if world.explains(times, matches.messages, tolerances)
          and world.allows(instant, tolerances)
          and ahead.are_true_at(aheads, instant) {
        never fails AheadConflict(_)
      }
    }
  }

  claim if succeeds and ahead.agree(aheads, tolerances.machines) {
    result.corrections.size == aheads.size and every a in 0..aheads.size {
      every b in 0..aheads.size {
        if tolerances.machines[a] == tolerances.machines[b] and aheads[a] is some(amount) {
          result.corrections[b] == amount
        }
      }
    }
  }

  // A world that explains the evidence fits what each step below is given.
  events = events_of(times, tolerances.wanders, matches.messages)
  prove every world: World {
    if world.explains(times, matches.messages, tolerances) {
      every log in 0..times.size {
        world.fits_stamps(log, times[log].stamps, tolerances.wanders[log])
      }
    }
  }

  prove every world: World {
    if world.explains(times, matches.messages, tolerances) { world.fits(events) }
  }

  // When a clock was furthest ahead, each other one was within --max-skew of it, and can only have
  // been further ahead at another time.
  prove every world: World {
    if world.explains(times, matches.messages, tolerances) { world.keeps(tolerances) }
  }

  graph = Graph.of(events)
  clocks = Clocks.compare(graph, tolerances) catch clash {
    fail Conflict { clash, basis: Basis { times, tolerances } }
  }

  ahead.check(clocks, aheads) catch misfit {
    fail AheadConflict { misfit, aheads, basis: Basis { times, tolerances } }
  }

  chosen = corrections.choose(clocks, times, aheads)
  shown = schedule.shown_times(clocks.graph, chosen, corrections.peaks(clocks, chosen))
  order = merge.safe_order(clocks.graph.events, shown)
  Timeline {
    rows: rows_of(order, shown, doubts.find(clocks, order)),
    disagreements: List.filled_by(times.size, log => clocks.disagreement(log)),
    times,
    tolerances,
    corrections: chosen,
    matches,
  }
}

pub fn Timeline.of(sources: [Source], assumed: Assumptions) -> Timeline {
  claim if succeeds {
    any messages.match_all(_, _) returned found { found == result.matches }
  }

  claim if succeeds { logs.has_each_lines_stamp(sources, result.times) }
  claim if succeeds { lists_each_line(result.times, places_of(result.rows)) }
  claim if succeeds {
    has_sends_first(result.matches.messages, places_of(result.rows))
  }

  claim if succeeds {
    are_within(result.disagreements, sources.size, result.tolerances.max_skew)
  }

  claim if succeeds {
    result.tolerances.max_skew == assumed.max_skew.map(skew => Micros(skew.micros()))
  }

  claim if succeeds { result.tolerances.machines == logs.machines(sources) }
  claim if succeeds {
    are_largest_wanders(sources, result.times, result.tolerances.wanders)
  }

  claim if succeeds { ahead.is_obeyed(sources, result.corrections) }

  claim every world: World {
    if succeeds and world.explains(result.times, result.matches.messages, result.tolerances) {
      are_true_bounds(result.disagreements, world, result.tolerances)
        and marks_each_doubt(result.rows, result.matches.messages, world)
    }
  }

  aheads = ahead.aheads_of(sources)
  times = logs.read_all(sources, assumed.near, assumed.today)
  matches = messages.match_all(sources, assumed.skips_ambiguous)
  tolerances = Tolerances.of(sources, times, assumed.max_skew)
  Timeline.infer(times, matches, tolerances, aheads)
}
