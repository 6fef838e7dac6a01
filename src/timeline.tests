// Whole timelines, from generated logs. They're checked against what really happened, and against a
// slow model. stories/ has the helpers.
import random
import ./report
import ./stories/checks { expect_as_modeled }
import ./stories/makers {
  coarsen, drop_dates, give_aheads, quiet_story, tamper, true_story, with_late_line,
}
import ./stories/model { Model, is_possible }
import ./stories/readers { length_after, printed_corrections, printed_rows, read_fraction }
import ./stories/story { Line, Story }

test "a true story gets a timeline that never misleads" (seed: Int) {
  var rng = random.new(seed)
  var story = true_story(edit rng, shares_clocks: each(false, true))
  if each(false, true) { drop_dates(edit story, edit rng) }
  timeline = story.timeline()
  shown = timeline.rows.map(row => story.index_of(row.place))
  expect shown.sorted() == List.filled_by(story.lines.size, i => i)
  expect timeline.rows.map(row => row.time).is_sorted()
  for at, index in shown {
    for sender in story.lines[index].senders { expect shown[..at].has(sender) }
    if at > 0 and not timeline.rows[at].is_doubtful { expect shown[at - 1] < index }
  }

  for line in story.lines {
    known = timeline.disagreements[line.log] else continue
    for other in story.lines.filter(it => it.log == known.other) {
      difference = Micros(line.clock_error - other.clock_error)
      expect (known.least else difference) <= difference <= (known.most else difference)
    }
  }
}

test "contradictions, bounds, marks and times are exactly the model's" (seed: Int) {
  var rng = random.new(seed)
  var story = true_story(edit rng, shares_clocks: each(false, true))
  if each(false, true) { drop_dates(edit story, edit rng) }
  expect_as_modeled(story)
  tamper(edit story, edit rng)
  expect_as_modeled(story)
}

test "the tampered stories reach every verdict" {
  var rng = random.new(1), verdicts = Set<Text>()
  drops_dates = each(false, true)
  shares_clocks = each(false, true)
  for _ in 0..200 {
    var story = true_story(edit rng, shares_clocks)
    if drops_dates { drop_dates(edit story, edit rng) }
    tamper(edit story, edit rng)
    expect_as_modeled(story)
    verdicts.add(Model.of(story).verdict())
  }

  expect verdicts.size == 3
}

test "with --ahead, contradictions, bounds, marks and times are exactly the model's" (seed: Int) {
  var rng = random.new(seed)
  var story = true_story(edit rng, shares_clocks: each(false, true))
  if each(false, true) { drop_dates(edit story, edit rng) }
  if rng.below(3) == 0 { tamper(edit story, edit rng) }
  give_aheads(edit story, edit rng)
  expect_as_modeled(story)
}

test "the amounts that are given reach every outcome" {
  var rng = random.new(1), outcomes = Set<Text>()
  for _ in 0..200 {
    var story = true_story(edit rng, shares_clocks: true)
    give_aheads(edit story, edit rng)
    if story.aheads.is_empty() { continue }
    expect_as_modeled(story)

    model = Model.of(story)
    aheads = story.aheads_by_machine()
    is_steady = aheads.all((a, high) => aheads.all((b, low) => high - low <= model.most_lead(a, b)))
    outcomes.add(
      if not model.allows(aheads) { "refused" } else if is_steady { "fits" } else { "wanders" }
    )
  }

  expect outcomes.size == 3
}

test "--max-skew is applied exactly, if the clocks may all wander alike" (seed: Int) {
  var rng = random.new(seed)
  var story = Story { ..true_story(edit rng, shares_clocks: each(false, true)), max_skew: none }
  if each(false, true) { drop_dates(edit story, edit rng) }
  if rng.below(2) == 0 { tamper(edit story, edit rng) }
  wander = (Model.of(story).wanders.max() else 0) + rng.below(3) * 1000
  story.wanders = List.filled(story.log_count(), wander)
  skew = rng.below(24) * 1000
  var model = Model.of(story)
  model.add_max_skew(story, skew)

  timeline = Story { ..story, max_skew: skew }.timeline() catch e {
    expect model.verdict() == if e is Circle(_) { "circle" } else { "clash" }
    return
  }

  expect model.verdict() == "possible"
  ahead = story.lines.size
  behind = ahead + story.log_count()
  for log in 1..story.log_count() {
    known = timeline.disagreements[log] else panic("--max-skew bounds each clock")
    expect known.other == 0
    machine = story.machines[log]
    expect known.least == Micros(-min(skew, model.most[ahead][behind + machine]))
    expect known.most == Micros(min(skew, model.most[ahead + machine][behind]))
    expect (timeline.corrections[log] - timeline.corrections[0]).abs() <= skew
  }

  for at in 1..timeline.rows.size {
    above = story.index_of(timeline.rows[at - 1].place)
    index = story.index_of(timeline.rows[at].place)
    expect timeline.rows[at].is_doubtful
      == (not model.causes[above][index] and model.most[index][above] >= 0)
  }
}

test "a clock with no round trip to a settled one couldn't have been moved any less" (seed: Int) {
  var rng = random.new(seed)
  for _ in 0..10 {
    story = quiet_story(edit rng)
    timeline = story.timeline() catch AheadConflict(_) { continue }
    model = Model.of(story)
    var settled = story.aheads_by_machine()
    for machine in story.machines {
      if settled.has(machine) { continue }
      correction = Int(timeline.corrections[machine])
      if correction != 0 and not settled.keys().any(other => story.goes_both_ways(machine, other)) {
        settled[machine] = correction - correction.sign()
        expect not model.allows(settled)
      }

      settled[machine] = correction
      expect model.allows(settled)
    }
  }
}

test "one-way messages that the corrections already fit don't change them" (seed: Int) {
  var rng = random.new(seed)
  for _ in 0..10 {
    story = quiet_story(edit rng)
    var without = copy story
    for edit line in without.lines {
      line.senders.retain(it => story.goes_both_ways(story.lines[it].log, line.log))
    }

    corrections = without.timeline().corrections catch AheadConflict(_) { continue }
    if Model.of(story).allows(Map.of(story.machines, it => (it, Int(corrections[it])))) {
      expect story.timeline().corrections == corrections
    }
  }
}

// Allowing for wander adds no evidence.
test "two steady clocks get the same correction, whatever wander is allowed for" (seed: Int) {
  var rng = random.new(seed), lines = List<Line>(), real_time = 100_000
  errors = [rng.below(20_000), rng.below(20_000)]
  for i in 0..3 + rng.below(6) {
    real_time += rng.below(4000)
    clock_error = errors[i % 2]
    senders: List<Size> = if i == 0 { [] } else { [i - 1] }
    stamp = real_time + clock_error
    lines.push(Line { log: i % 2, real_time, clock_error, stamp, resolution: 1, senders })
  }

  steady = Story { lines, machines: [0, 1], wanders: [0, 0], max_skew: none }
  wanders = List.filled_by(2, _ => rng.below(2) * rng.below(50_000))
  timeline = Story { ..steady, wanders }.timeline()
  expect timeline.corrections == steady.timeline().corrections
}

test "where steady clocks fit, wander changes no correction and no time" (seed: Int) {
  var rng = random.new(seed)
  for _ in 0..5 {
    var story = quiet_story(edit rng)
    if rng.below(2) == 0 { coarsen(edit story) }
    (steady, goes_back) = with_late_line(story, rng.below(story.log_count()), edit rng)
    if not is_possible(steady) { continue }
    expected = steady.timeline()
    wanders = List.filled_by(story.log_count(), _ => rng.below(2) * rng.below(50_000))
    for other in [Story { ..steady, wanders }, goes_back, Story { ..goes_back, wanders }] {
      timeline = other.timeline()
      expect timeline.corrections == expected.corrections
      expect timeline.rows.map(it => (it.place, it.time))
        == expected.rows.map(it => (it.place, it.time))
    }
  }
}

test "what's printed is the timeline, with its bounds rounded outward" (seed: Int) {
  var rng = random.new(seed), output = List<u8>()
  var story = true_story(edit rng, shares_clocks: each(false, true))

  // Half of the stories have only stamps that are shown to the millisecond.
  if rng.below(2) == 0 { coarsen(edit story) }

  for edit wander in story.wanders { wander += rng.below(1000) }
  timeline = story.timeline()
  report.write(story.sources(), timeline, bytes => output.extend(bytes))
  printed = output.utf8_lossy()
  (places, step) = if story.lines.any(line => line.resolution <= 100) { (6, 1) } else { (3, 1000) }

  rows = printed_rows(printed)
  expect rows.map(row => row.words().list().join(" ")) == timeline.rows.map(row => {
    fraction = (row.time.micros() % 1_000_000 / step).zero_pad(places)
    mark = if row.is_doubtful { " ?" } else { "" }
    text = story.text(story.index_of(row.place)).utf8_lossy()
    "1970-01-01T00:00:01.{fraction}Z{mark} log{row.place.log}:{row.place.line + 1} {text}"
  })

  expect printed.contains("# ? marks") == timeline.rows.any(row => row.is_doubtful)
  for log, found in timeline.disagreements {
    first = story.machines[log]
    expect printed.contains("# log{log} has the same clock as log{first}\n") == (first != log)
    expect printed.contains("# log{log}'s clock minus") == (first == log and log > 0)
    if first != log { continue }
    known = found else continue
    note = printed.cut_text("# log{log}'s clock minus log{known.other}'s is ").1?.cut('\n').0
      else panic("each clock has a note")
    expect length_after(note, "at least ") == known.least.map(it => Int(it).floor_div(step) * step)
    expect length_after(note, "at most ") == known.most.map(it => Int(it).ceil_div(step) * step)

    // It's the difference between the times at which one stamp would be shown in the two logs.
    shown = [log, known.other].map(it => (100_000 - Int(timeline.corrections[it])).floor_div(step))
    expect length_after(note, "taken as ") == (shown[1] - shown[0]) * step
  }
}

test "the heading gives each amount, and the corrections that the printed times got" (seed: Int) {
  var rng = random.new(seed), output = List<u8>()
  var story = true_story(edit rng, shares_clocks: each(false, true))
  if each(false, true) { coarsen(edit story) }
  if each(false, true) { give_aheads(edit story, edit rng) }
  timeline = story.timeline() catch AheadConflict(_) { return }
  report.write(story.sources(), timeline, bytes => output.extend(bytes))
  printed = output.utf8_lossy()

  model = Model.of(story)
  corrections = printed_corrections(story, printed)
  for log, amount in story.aheads { expect corrections[log] == amount }
  for at, row in printed_rows(printed) {
    index = story.index_of(timeline.rows[at].place)
    line = story.lines[index]
    shown = read_fraction(row)
    wander = timeline.evidence.tolerances.wanders[line.log]
    moved = shown.micros - (line.stamp - corrections[line.log])
    expect -wander - shown.step <= moved < line.resolution + wander + shown.step

    // A line that no cause holds back got just that, unless its own clock's wander moved it.
    corrected = story.lines.map(it => it.stamp - timeline.corrections[it.log])
    is_held = List
      .filled_by(corrected.size, it => it)
      .any(it => model.causes[it][index] and corrected[it] > corrected[index])
    if not is_held and (wander == 0 or story.aheads.is_empty()) { expect moved == 0 }
  }
}
