// Carries what's known about times along the lines' order in their logs, and along messages.

import ./merge { Events, Place }
import ./micros { Micros, later, sooner }
import ./truth { World }

// The logs' lines, and what each of them has to follow.
pub type Graph {
  pub readonly events: Events,
  pub readonly order: List<Place>,  // every line, with its causes before it
}

pub fn Graph.of(take events: Events) -> Graph {
  claim if succeeds { result.events == events }
  claim if fails {
    every order: List<Place> { not merge.is_safe(events, order) }
  }

  // Any order with causes first will do, so the lines are all given one time.
  all_at_once = events.map(log => List.filled(log.size, Micros(0)))
  Graph { order: merge.safe_order(events, all_at_once), events }
}

// Puts the lines in the order of `times`, as far as their causes allow.
pub fn Graph.sorted_by(take self, times: [List<Micros>]) -> Graph {
  claim if succeeds {
    result.events == @events and merge.is_safe(result.events, result.order)
  }

  claim if fails {
    every order: List<Place> { not merge.is_safe(@events, order) }
  }

  Graph { order: merge.safe_order(@events, times), events: @events }
}

// The same lines and messages, with each line in the window of time that `windows` has for it.
pub fn Graph.with_windows(self, take windows: Events) -> Graph {
  for log, events in @events {
    for line, event in events { windows[log][line].sends = event.sends }
  }

  Graph { events: windows, order: @order }
}

// A limit on each line's time, or none where there's no limit.
pub type Limits { times: List<List<Micros?>> }

fn Limits.empty(events: Events) -> Limits {
  Limits { times: events.map(log => List<Micros?>.filled(log.size, none)) }
}

pub fn Limits.at(self, place: Place) -> Micros? { @times[place.log][place.line] }

// By the given clock, no line is really before its limit.
pub spec fn Limits.are_floors(self, world: World, clock: Int) -> Bool {
  every log in 0..@times.size {
    every line in 0..@times[log].size {
      if @times[log][line] is some(limit) { limit <= world.reading(clock, log, line) }
    }
  }
}

// No shift takes a log's times past what the given clock read.
pub spec fn are_low(shifts: [Micros?], world: World, clock: Int) -> Bool {
  every log in 0..shifts.size {
    if shifts[log] is some(shift) { shift <= world.lead(clock, log) }
  }
}

// By the given clock, no line is really after its limit.
pub spec fn Limits.are_ceilings(self, world: World, clock: Int) -> Bool {
  every log in 0..@times.size {
    every line in 0..@times[log].size {
      if @times[log][line] is some(limit) { world.reading(clock, log, line) <= limit }
    }
  }
}

// No shift leaves a log's times short of what the given clock read.
pub spec fn are_high(shifts: [Micros?], world: World, clock: Int) -> Bool {
  every log in 0..shifts.size {
    if shifts[log] is some(shift) { world.lead(clock, log) <= shift }
  }
}

fn shifted(limit: Micros?, shift: Micros?) -> Micros? { (try limit) + (try shift) }

// Returns the earliest that each line can be, given that it follows its causes. `shifts` has what
// to add to each log's own times, or none to leave them out.
pub fn Graph.earliest(self, shifts: [Micros?]) -> Limits {
  claim every world: World {
    every clock: Size {
      if world.fits(@events) and are_low(shifts, world, clock) { result.are_floors(world, clock) }
    }
  }

  var limits = Limits.empty(@events)
  for place in @order {
    invariant every world: World {
      every clock: Size {
        if world.fits(@events) and are_low(shifts, world, clock) { limits.are_floors(world, clock) }
      }
    }

    event = @events[place.log][place.line]
    var limit = shifted(event.earliest, shifts[place.log])
    if place.line > 0 {
      limit = later(limit, limits.times[place.log][place.line - 1])
    }

    for send in event.sends { limit = later(limit, limits.at(send)) }
    limits.times[place.log][place.line] = limit
  }

  limits
}

// Returns the latest that each line can be, given that it's before its effects.
pub fn Graph.latest(self, shifts: [Micros?]) -> Limits {
  claim every world: World {
    every clock: Size {
      if world.fits(@events) and are_high(shifts, world, clock) {
        result.are_ceilings(world, clock)
      }
    }
  }

  var limits = Limits.empty(@events)
  for place in reverse @order {
    invariant every world: World {
      every clock: Size {
        if world.fits(@events) and are_high(shifts, world, clock) {
          limits.are_ceilings(world, clock)
        }
      }
    }

    event = @events[place.log][place.line]
    limit = sooner(limits.at(place), shifted(event.latest, shifts[place.log]))
    limits.lower(place, limit)
    if place.line > 0 { limits.lower(Place { ..place, line: place.line - 1 }, limit) }
    for send in event.sends { limits.lower(send, limit) }
  }

  limits
}

fn Limits.lower(edit self, place: Place, limit: Micros?) {
  @times[place.log][place.line] = sooner(@at(place), limit)
}
