// Makes up stories, and changes them.
import random
import ./model { Model }
import ./story { Line, Story, largest_on_machine }

fn draw_resolution(edit rng: random.Rng) -> Int {
  [1, 1, 10, 100, 1000, 1000, 10_000, 10_000][rng.below(8)]
}

fn draw_machines(edit rng: random.Rng, log_count: Int, shares_clocks: Bool) -> List<Size> {
  var machines = List<Size>()
  for log in 0..log_count {
    machines.push(
      if shares_clocks and rng.below(2) == 0 { rng.choice(machines) else log } else { log }
    )
  }

  machines
}

// Makes up a true story, with clocks that are wrong by up to 20 ms and may stamp only to 10 ms.
pub fn true_story(edit rng: random.Rng, shares_clocks: Bool, most_wander: Int = 3000) -> Story {
  log_count = 2 + rng.below(4)
  machines = draw_machines(edit rng, log_count, shares_clocks)
  errors = List.filled_by(log_count, _ => rng.below(21) * 1000)
  wanders = List.filled_by(log_count, _ => [0, 0, most_wander][rng.below(3)])
  resolutions = List.filled_by(log_count, _ => draw_resolution(edit rng))
  var lines = List<Line>(), real_time = 100_000
  for i in 0..rng.below(18) {
    real_time += rng.below(5) * 1000
    log = rng.below(log_count)
    wander = largest_on_machine(wanders, machines, log)
    clock_error = errors[machines[log]] - rng.below(wander + 1)
    resolution = if rng.below(8) == 0 { draw_resolution(edit rng) } else { resolutions[log] }
    stamp = (real_time + clock_error) / resolution * resolution
    var senders = List<Size>()
    for _ in 0..min(i, [0, 0, 1, 1, 1, 3][rng.below(6)]) {
      senders.push(i - 1 - rng.below(min(i, 4)))
    }

    lines.push(Line { log, real_time, clock_error, stamp, resolution, senders })
  }

  Story { lines, machines, wanders, max_skew: if rng.below(3) == 0 { 23_000 } else { none } }
}

// Steady clocks, with few enough messages that many only go one way.
pub fn quiet_story(edit rng: random.Rng) -> Story {
  var story = true_story(edit rng, shares_clocks: rng.below(2) == 0, most_wander: 0)
  for edit line in story.lines { line.senders.retain(_ => rng.below(3) > 0) }
  story.max_skew = [none, some(23_000), some(500_000)][rng.below(3)]
  if rng.below(3) == 0 { give_aheads(edit story, edit rng) }
  story
}

pub fn coarsen(edit story: Story) {
  for edit line in story.lines {
    line.resolution = max(line.resolution, 1000)
    line.stamp -= line.stamp % line.resolution
  }
}

// Takes the dates off some lines, and leaves each log at least one. The story stays true, since a
// line is only indented under a stamp that it would have had itself.
pub fn drop_dates(edit story: Story, edit rng: random.Rng) {
  quarters = 1 + rng.below(3)
  for log in 0..story.log_count() {
    indexes = story.log(log)
    kept = rng.choice(indexes) else continue
    for i in indexes {
      if i == kept or rng.below(4) >= quarters { continue }
      story.lines[i].start = :indent
      reading = story.lines[i].real_time + story.lines[i].clock_error
      is_false =
        story.stamped_by(i) is some(it) and not (it.stamp <= reading < it.stamp + it.resolution)
      if is_false or rng.below(3) == 0 { story.lines[i].start = :word }
    }
  }
}

// Adds a line to a log twice: once with the latest stamp above it, and once with an earlier one.
pub fn with_late_line(story: Story, log: Size, edit rng: random.Rng) -> (Story, Story) {
  index = story.log(log).sorted_by(it => story.lines[it].stamp).last() else return (story, story)
  repeated = Line { ..story.lines[index], senders: [] }
  late = Line { ..repeated, stamp: repeated.stamp - 10_000 * (2 + rng.below(8)) }
  (
    Story { ..story, lines: story.lines + [repeated] },
    Story { ..story, lines: story.lines + [late] },
  )
}

// Changes some stamps and senders, so that the evidence may or may not still be possible.
pub fn tamper(edit story: Story, edit rng: random.Rng) {
  count = story.lines.size
  for i, edit line in story.lines {
    if rng.below(8) == 0 { line.stamp += (rng.below(5) - 2) * 10_000 }
    other = rng.below(count)
    if rng.below(8) == 0 and other != i {
      line.senders.insert(rng.below(line.senders.size + 1), other)
    }
  }
}

// Gives some clocks an --ahead, which may or may not fit. Some are at the very end of their bounds.
pub fn give_aheads(edit story: Story, edit rng: random.Rng) {
  model = Model.of(story)
  by_machine = List.filled_by(story.log_count(), log => {
    ends = [model.most_ahead(log, 0), model.most_ahead(0, log).map(it => -it), none, none]
    ends[rng.below(4)].map(end => Int(end) + rng.below(3) - 1) else (rng.below(41) - 20) * 1000
  })

  for log, machine in story.machines {
    if machine != 0 and rng.below(2) == 0 { story.aheads[log] = by_machine[machine] }
  }
}
