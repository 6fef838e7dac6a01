// Combines what's known about each two clocks, to bound every clock's lead over every other.

import ./micros { Micros, sooner }
import ./tolerances { Tolerances }
import ./truth { World }
import ./witnesses { Witnesses }

// The most that one clock can lead another by, and the logs whose clocks were compared on the way,
// not counting the first.
data Bound { most: Micros, route: List<Size> }

// For logs a and b, `rows[a][b]` limits b's lead over a. None can be tightened by way of a third.
pub type Bounds { rows: List<List<Bound?>> }

// The bounds from each of these logs to the next add up to less than 0. The last log is the first.
pub data Shortfall { route: List<Size> }

spec fn Bound.holds(self, world: World, from: Int, to: Int) -> Bool {
  world.lead(to, from) <= @most
}

spec fn row_holds(row: [Bound?], world: World, from: Int) -> Bool {
  every to in 0..row.size {
    if row[to] is some(bound) { bound.holds(world, from, to) }
  }
}

spec fn all_hold(bounds: [List<Bound?>], world: World) -> Bool {
  every from in 0..bounds.size { row_holds(bounds[from], world, from) }
}

// No clock really leads another by more than its bound.
pub spec fn Bounds.hold(self, world: World) -> Bool { all_hold(@rows, world) }

// Compares two clocks with no third between them.
pub fn direct_bound(tolerances: Tolerances, witnesses: Witnesses, from: Size, to: Size) -> Micros? {
  sooner(witnesses.between(from, to)?.most, tolerances.most_lead(to, from))
}

fn direct_bounds(tolerances: Tolerances, witnesses: Witnesses, from: Size) -> List<Bound?> {
  claim result.size == tolerances.machines.size
    and if from < result.size { result[from]?.most == 0 }
  claim every world: World {
    if world.keeps(tolerances) and witnesses.hold(world) { row_holds(result, world, from) }
  }

  List.filled_by(tolerances.machines.size, to => {
    if to == from { return Bound { most: 0, route: [] } }
    direct_bound(tolerances, witnesses, from, to).map(most => Bound { most, route: [to] })
  })
}

// No clock leads itself.
spec fn starts_level(bounds: [List<Bound?>]) -> Bool {
  every log in 0..bounds.size { log < bounds[log].size and bounds[log][log]?.most == 0 }
}

// Combines the bounds by Floyd and Warshall's method. Returns a circle of logs whose bounds add up
// to less than 0, as soon as there is one.
fn tighten(edit bounds: List<List<Bound?>>) -> List<Size>? {
  proved require starts_level(bounds)
  claim every world: World {
    if all_hold(old bounds, world) { result is none and all_hold(bounds, world) }
  }

  count = bounds.size
  for via in 0..count {
    invariant starts_level(bounds)
    invariant every world: World {
      if all_hold(old bounds, world) { all_hold(bounds, world) }
    }

    for from in 0..count {
      first = copy bounds[from][via] else continue
      for to in 0..count {
        second = bounds[via][to] else continue
        most = first.most + second.most
        if bounds[from][to] is some(known) and known.most <= most { continue }
        route = first.route + second.route
        if from == to { return [from] + route }
        bounds[from][to] = Bound { most, route }
      }
    }
  }

  none
}

pub fn Bounds.of(tolerances: Tolerances, witnesses: Witnesses) -> Bounds {
  claim every world: World {
    if world.keeps(tolerances) and witnesses.hold(world) { succeeds and result.hold(world) }
  }

  count = tolerances.machines.size
  var rows = List.filled_by(count, from => direct_bounds(tolerances, witnesses, from))
  if tighten(edit rows) is some(route) { fail Shortfall { route } }
  Bounds { rows }
}

// The most that the clock of `log` can lead that of `other` by, or none if nothing limits it.
pub fn Bounds.most_lead(self, log: Size, other: Size) -> Micros? {
  claim every world: World {
    if @hold(world) and result is some(most) { world.lead(log, other) <= most }
  }

  @rows[other][log]?.most
}

pub fn Bounds.least_lead(self, log: Size, other: Size) -> Micros? {
  claim every world: World {
    if @hold(world) and result is some(least) { least <= world.lead(log, other) }
  }

  @most_lead(other, log).map(most => -most)
}

// The logs whose clocks were compared to bound the lead of `to` over `from`, from the one to the
// other.
pub fn Bounds.route(self, from: Size, to: Size) -> List<Size>? {
  [from] + (try @rows[from][to]).route
}
