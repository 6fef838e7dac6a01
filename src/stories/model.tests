// A slow model of what a story's logs show. It shares no code with the program.
import /src/micros { Micros }
import ./story { Story, largest_on_machine }

// The model has an unknown for each line's real time, and after those one for the real time at
// which each machine's clock read 0. `most[a][b]` is the most that b can be after a, and
// `causes[a][b]` says whether line a has to come before line b.
pub data Model {
  most: List<List<Int>>,
  causes: List<List<Bool>>,
  machines: List<Size>,
  wanders: List<Int>,
  max_skew: Int?,
}

pub const unlimited = 1 << 60

fn Model.limit(edit self, a: Int, b: Int, most: Int) { @most[a][b] = min(@most[a][b], most) }

fn Model.put_before(edit self, a: Int, b: Int) {
  @causes[a][b] = true
  @limit(b, a, 0)
}

pub fn Model.of(story: Story) -> Model {
  count = story.lines.size
  log_count = story.log_count()
  size = count + log_count
  var model = Model {
    most: List.filled_by(size, a => List.filled_by(size, b => if a == b { 0 } else { unlimited })),
    causes: List.filled(size, List.filled(size, false)),
    machines: story.machines,
    wanders: story.wanders,
    max_skew: story.max_skew,
  }

  for b, line in story.lines {
    for a in line.senders { model.put_before(a, b) }
    for a in story.log(line.log).filter(it => it < b) {
      model.put_before(a, b)
      step_back = story.lines[a].stamp - line.stamp
      if line.start is :date and story.lines[a].start is :date and step_back >= line.resolution {
        model.wanders[line.log] = max(model.wanders[line.log], step_back)
      }
    }
  }

  model.wanders =
    List.filled_by(log_count, log => largest_on_machine(model.wanders, story.machines, log))
  for i in 0..count {
    line = story.stamped_by(i) else continue
    clock = count + story.machines[line.log]
    model.limit(i, clock, -line.stamp)
    model.limit(clock, i, line.stamp + line.resolution - 1 + model.wanders[line.log])
  }

  if story.max_skew is some(skew) {
    for a in 0..log_count {
      for b in 0..log_count { model.limit(count + b, count + a, skew) }
    }
  }

  model.close()
  model
}

// Adds --max-skew to a model that has none, as README.md words it: it holds at every moment. That
// takes one more unknown for each clock, for when it read 0 while furthest behind. Two clocks can
// keep within the limit only if their highest errors are within it, and so are their lowest.
pub fn Model.add_max_skew(edit self, story: Story, skew: Int) {
  ahead = story.lines.size
  behind = ahead + story.log_count()
  size = behind + story.log_count()
  @most.grow_to(size, [])
  @causes.grow_to(size, [])
  for a in 0..size {
    @most[a].grow_to(size, unlimited)
    @causes[a].grow_to(size, false)
    @limit(a, a, 0)
  }

  for i in 0..story.lines.size {
    line = story.stamped_by(i) else continue
    @limit(behind + story.machines[line.log], i, line.stamp + line.resolution - 1)
  }

  for a in 0..story.log_count() {
    @limit(behind + a, ahead + a, 0)
    @limit(ahead + a, behind + a, @wanders[a])
    for b in 0..story.log_count() {
      @limit(ahead + a, ahead + b, skew)
      @limit(behind + a, behind + b, skew)
    }
  }

  @close()
}

fn Model.close(edit self) {
  size = @most.size
  for via in 0..size {
    for a in 0..size {
      for b in 0..size {
        if @causes[a][via] and @causes[via][b] { @causes[a][b] = true }
        if @most[a][via] < unlimited and @most[via][b] < unlimited {
          // After a clash, the sums fall without end.
          @limit(a, b, max(@most[a][via] + @most[via][b], -unlimited))
        }
      }
    }
  }
}

pub fn Model.verdict(self) -> Text {
  all = List.filled_by(@most.size, i => i)
  if all.any(i => @causes[i][i]) { return "circle" }
  if all.any(i => @most[i][i] < 0) { "clash" } else { "possible" }
}

// The most that one log's clock can read beyond another's, with each at its furthest ahead.
pub fn Model.most_lead(self, log: Int, other: Int) -> Int {
  first_clock = @most.size - @wanders.size
  @most[first_clock + @machines[log]][first_clock + @machines[other]]
}

// The same, at any moment.
pub fn Model.most_ahead(self, log: Int, other: Int) -> Micros? {
  most = @most_lead(log, other)
  if most == unlimited {
    none
  } else {
    Micros(min(most + @wanders[other], @max_skew else unlimited))
  }
}

// Each two amounts are within their bounds, and leave every third clock within --max-skew.
pub fn Model.allows(self, aheads: Map<Size, Int>) -> Bool {
  aheads.all((a, high) => aheads.all((b, low) => {
    high - low <= (@most_ahead(a, b) else unlimited) and @machines.all(third => {
      high - (@most_ahead(a, third) else unlimited) <= low + (@max_skew else unlimited)
    })
  }))
}

pub fn is_possible(story: Story) -> Bool {
  model = Model.of(story)
  model.verdict() == "possible" and model.allows(story.aheads_by_machine())
}

fn Model.bounds_both_ways(self, a: Int, b: Int) -> Bool {
  @most_lead(a, b) < unlimited and @most_lead(b, a) < unlimited
}

// A model of just the clocks, from one that has no --max-skew.
fn Model.without_one_way_bounds(self, max_skew: Int?) -> Model {
  count = @machines.size
  var model = Model {
    ..self,
    most: List.filled_by(count, a => List.filled_by(count, b => {
      min(
        if @bounds_both_ways(a, b) { @most_lead(a, b) } else { unlimited },
        max_skew else unlimited,
      )
    })),
    causes: List.filled(count, List.filled(count, false)),
    max_skew,
  }

  model.close()
  model
}

// Each log's correction. Those that are given come first. Another machine is left alone if that
// fits the machines before it. Otherwise it gets the nearest that fits to 0, or, if messages bound
// it on both sides against one of them, to the middle of the bounds that it has without one-way
// messages. If nothing fits, it gets its lower bound, up to --max-skew.
pub fn corrections_of(story: Story) -> List<Int> {
  model = Model.of(story)
  by_messages = Model.of(Story { ..story, max_skew: none })
  two_way = by_messages.without_one_way_bounds(story.max_skew)
  var settled = story.aheads_by_machine()
  for machine in story.machines {
    if settled.has(machine) { continue }
    var least = -unlimited, most = unlimited, low = -unlimited, high = unlimited
    for other, correction in settled {
      least = max(least, correction - model.most_lead(other, machine))
      most = min(most, correction + model.most_lead(machine, other))
      low = max(low, correction - two_way.most_lead(other, machine) - model.wanders[machine])
      high = min(high, correction + two_way.most_lead(machine, other) + model.wanders[other])
    }

    has_round_trip = settled.keys().any(other => by_messages.bounds_both_ways(machine, other))
    settled[machine] = if least <= 0 <= most {
      0
    } else if least > most {
      min(least, (settled.values().min() else 0) + (story.max_skew else unlimited))
    } else {
      (if has_round_trip { (low + high) / 2 } else { 0 }).clamp(least, most)
    }
  }

  story.machines.map(machine => settled.get(machine) else panic("each is settled"))
}

// The story with no wander, in which a line that goes back has the latest stamp above it.
pub fn steadied(story: Story) -> Story {
  var steady = Story { ..story, wanders: story.wanders.map(_ => 0) }
  for i, edit line in steady.lines {
    above = story.lines[..i].filter(it => it.log == line.log and it.start is :date)
    latest = copy above.sorted_by(it => it.stamp).last() else continue
    if line.stamp + line.resolution <= latest.stamp {
      line.stamp = latest.stamp
      line.resolution = min(line.resolution, latest.resolution)
    }
  }

  steady
}
