// Whole timelines, from generated logs. They're checked against what really happened, and against a
// slow model that shares no code with the program.
import random
import ./clashes { Comparison }
import ./merge { Message }
import ./report
import ./stories/makers {
  coarsen, drop_dates, give_aheads, quiet_story, tamper, true_story, with_late_line,
}
import ./stories/model { Model, corrections_of, is_possible, steadied, unlimited }
import ./stories/story { Line, Story }

fn Timeline.taken_as(self, log: Size, other: Size) -> Micros {
  @corrections[log] - @corrections[other]
}

test "a true story gets a timeline that never misleads" (seed: Int) {
  var rng = random.new(seed)
  var story = true_story(edit rng, shares_clocks: each(false, true))
  if each(false, true) { drop_dates(edit story, edit rng) }
  timeline = story.timeline()
  shown = timeline.rows.map(row => story.index_of(row.place))
  expect shown.sorted() == List.filled_by(story.lines.size, i => i)
  expect timeline.rows.map(row => row.time).is_sorted()
  for at, index in shown {
    for sender in story.lines[index].senders { expect shown[..at].has(sender) }
    if at > 0 and not timeline.rows[at].is_doubtful { expect shown[at - 1] < index }
  }

  for line in story.lines {
    known = timeline.disagreements[line.log] else continue
    for other in story.lines.filter(it => it.log == known.other) {
      difference = Micros(line.clock_error - other.clock_error)
      expect (known.least else difference) <= difference <= (known.most else difference)
    }
  }
}

// Allowing for wander adds no evidence.
test "two steady clocks get the same correction, whatever wander is allowed for" (seed: Int) {
  var rng = random.new(seed), lines = List<Line>(), real_time = 100_000
  errors = [rng.below(20_000), rng.below(20_000)]
  for i in 0..3 + rng.below(6) {
    real_time += rng.below(4000)
    clock_error = errors[i % 2]
    senders: List<Size> = if i == 0 { [] } else { [i - 1] }
    stamp = real_time + clock_error
    lines.push(Line { log: i % 2, real_time, clock_error, stamp, resolution: 1, senders })
  }

  steady = Story { lines, machines: [0, 1], wanders: [0, 0], max_skew: none }
  wanders = List.filled_by(2, _ => rng.below(2) * rng.below(50_000))
  timeline = Story { ..steady, wanders }.timeline()
  expect timeline.corrections == steady.timeline().corrections
}

// Reads the length of time that follows some words of a heading, in microseconds.
fn length_after(note: Str, words: Str) -> Int? {
  number = (try note.cut_text(words).1).cut('s').0
  (whole, fraction) = number.cut('.')
  "{whole}{(fraction else "").pad_end(6, '0')}".to_int() else panic("it's a number")
}

test "what's printed is the timeline, with its bounds rounded outward" (seed: Int) {
  var rng = random.new(seed), output = List<u8>()
  var story = true_story(edit rng, shares_clocks: each(false, true))

  // Half of the stories have only stamps that are shown to the millisecond.
  if rng.below(2) == 0 { coarsen(edit story) }

  for edit wander in story.wanders { wander += rng.below(1000) }
  timeline = story.timeline()
  report.write(story.sources(), timeline, bytes => output.extend(bytes))
  printed = output.utf8_lossy()
  (places, step) = if story.lines.any(line => line.resolution <= 100) { (6, 1) } else { (3, 1000) }

  rows = printed.lines().filter(line => not line.starts_with("#"))
  expect rows.map(row => row.words().list().join(" ")) == timeline.rows.map(row => {
    fraction = (row.time.micros() % 1_000_000 / step).zero_pad(places)
    mark = if row.is_doubtful { " ?" } else { "" }
    text = story.text(story.index_of(row.place)).utf8_lossy()
    "1970-01-01T00:00:01.{fraction}Z{mark} log{row.place.log}:{row.place.line + 1} {text}"
  })

  expect printed.contains("# ? marks") == timeline.rows.any(row => row.is_doubtful)
  for log, found in timeline.disagreements {
    first = story.machines[log]
    expect printed.contains("# log{log} has the same clock as log{first}\n") == (first != log)
    expect printed.contains("# log{log}'s clock minus") == (first == log and log > 0)
    if first != log { continue }
    known = found else continue
    note = printed.cut_text("# log{log}'s clock minus log{known.other}'s is ").1?.cut('\n').0
      else panic("each clock has a note")
    expect length_after(note, "at least ") == known.least.map(it => Int(it).floor_div(step) * step)
    expect length_after(note, "at most ") == known.most.map(it => Int(it).ceil_div(step) * step)

    // It's the difference between the times at which one stamp would be shown in the two logs.
    shown = [log, known.other].map(it => (100_000 - Int(timeline.corrections[it])).floor_div(step))
    expect length_after(note, "taken as ") == (shown[1] - shown[0]) * step
  }
}

fn Story.expect_real(self, message: Message) {
  expect @lines[@index_of(message.received)].senders.has(@index_of(message.sent))
}

// Whether a message was sent by the line that received another, or by a later one of that log.
fn follows(message: Message, before: Message) -> Bool {
  message.sent.log == before.received.log and message.sent.line >= before.received.line
}

fn Story.expect_circle(self, circle: [Message]) {
  expect not circle.is_empty()
  for i, message in circle {
    @expect_real(message)
    expect follows(circle[(i + 1) % circle.size], message)
  }
}

// What a step of a clash can say, going by the stamps at and around the ends of its messages.
fn Story.most_shown_by(self, step: Comparison, wanders: [Int]) -> Int {
  is_shared = @machines[step.from] == @machines[step.to]
  first = step.messages.first() else return if is_shared { 0 } else { @max_skew else unlimited }
  last = step.messages[step.messages.size - 1]
  starts = @log(step.from)[..first.sent.line + 1].filter_map(i => @stamped_by(i)?.stamp)
  ends = @log(step.to)[last.received.line..]
    .filter_map(i => @stamped_by(i).map(line => line.stamp + line.resolution - 1))
  (ends.min() else unlimited) + wanders[step.to] - (starts.max() else 0)
}

fn Story.expect_step(self, step: Comparison, wanders: [Int]) {
  expect (step.messages.first()?.sent.log else step.from) == step.from
  expect (step.messages.last()?.received.log else step.to) == step.to
  expect not step.messages.is_empty()
    or @max_skew is not none
    or @machines[step.from] == @machines[step.to]
  expect step.most == @most_shown_by(step, wanders)
  for message in step.messages { @expect_real(message) }
  for j in 1..step.messages.size { expect follows(step.messages[j], step.messages[j - 1]) }
}

fn Story.expect_clash(self, clash: Clash, wanders: [Int]) {
  steps = clash.comparisons
  expect steps.sum(step => step.most) < 0
  for i, step in steps {
    expect step.to == steps[(i + 1) % steps.size].from
    @expect_step(step, wanders)
  }
}

// The steps lead from one clock to another, and the amounts that are printed can't lead back.
fn Story.expect_misfit(self, misfit: Misfit, wanders: [Int], printed: Str) {
  Misfit { from, to, comparisons: steps, .. } = misfit
  expect steps.map(step => step.from) + [to] == [from] + steps.map(step => step.to)
  for step in steps { @expect_step(step, wanders) }

  closing = printed.lines().first_where(it => it.contains("by --ahead")) else panic("it's named")
  lead = (@aheads.get(from) else 0) - (@aheads.get(to) else 0)
  expect length_after(closing, "log{from}'s clock minus log{to}'s is ") == lead

  // Only the clock that the steps start from, before or after --max-skew, can make up for any of
  // it.
  wander = length_after(printed, "They still fall short, allowing for ") else 0
  expect wander == (misfit.wanderer.map(log => wanders[log]) else 0)
  if misfit.wanderer != from {
    expect steps[0].messages.is_empty() and misfit.wanderer == steps.get(1)?.from
  }

  expect steps.sum(step => step.most) + lead + wander < 0
}

// A line of a log as a report quotes it, with the times that its stamp covers if it has one.
data Quote { label: Text, log: Text, stamp: (Int, Int)? }

fn Story.read_quote(self, row: Str) -> Quote {
  (place, some(text)) = row[11..].cut_text(": ") else panic("a quote has a place")
  (log, some(number)) = place.cut(':') else panic("a place has a line")
  position = log[3..].to_int() else panic("a log has a number")
  expect text.bytes == @text(@log(position)[(number.to_int() else panic("it's a number")) - 1])

  stamp = text.cut(' ').0.strip_prefix("1.").map(digits => {
    start = digits.pad_end(6, '0').to_int() else panic("it's a fraction")
    (start, start + Int(10).pow(6 - digits.size))
  })

  Quote { label: row[..11].trim(), log, stamp }
}

// Works out a figure from its quotes as a reader would: from the latest stamp of the log that sent
// the first message, to the end of the earliest stamp of the one that received the last.
fn difference_shown(quotes: [Quote]) -> Int? {
  from = (try quotes.first_where(it => it.label == "sent")).log
  to = (try quotes.last_where(it => it.label == "received")).log
  start = try quotes.filter(it => it.log == from).filter_map(it => it.stamp?.0).max()
  (try quotes.filter(it => it.log == to).filter_map(it => it.stamp?.1).min()) - start
}

// Each figure follows from what's printed with it, and wouldn't without any one `stamped` line.
fn Story.expect_checkable(self, printed: Str) {
  rows = printed.lines()
  for at, row in rows {
    figure = length_after(row, "is less than ") else continue
    wander = length_after(row, "allowing for ")
    expect wander != 0
    if wander is not none {
      expect row.ends_with(" of wander in {row.cut(' ').0} clock:")
    }

    below = rows[at + 1..]
    count = below.find_where(it => not it.starts_with("  ")) else below.size
    quotes = below[..count].map(it => @read_quote(it))
    expect difference_shown(quotes) == figure - (wander else 0)
    for i, quote in quotes {
      if quote.label is "sent" | "received" { continue }
      expect quote.label == "stamped"
      expect difference_shown(quotes[..i] + quotes[i + 1..]) != difference_shown(quotes)
    }
  }
}

// A report says that two logs share a clock if, and only if, one of its steps rests on that.
fn Story.expect_shared_clocks_named(self, clash: Clash, printed: Str) {
  for step in clash.comparisons {
    expect printed.contains("\nlog{step.to}'s clock minus log{step.from}'s is 0s, by --machine.\n")
      == (step.messages.is_empty() and @machines[step.from] == @machines[step.to])
  }
}

// A line is shown as early as its corrected stamp and its causes allow. One before its log's first
// date is shown at that date, or with an earlier receipt of what it or a line below it sends. But
// no line is later than it can have been, if each clock was at some time as far ahead as it's
// taken.
fn Story.expect_times(self, timeline: Timeline, model: Model) {
  corrections = timeline.corrections.map(it => Int(it))
  steady = steadied(self)
  expect corrections
    == if is_possible(steady) { corrections_of(steady) } else { corrections_of(self) }

  var shown = List.filled(@lines.size, 0)
  for row in timeline.rows { shown[@index_of(row.place)] = row.time.micros() - 1_000_000 }
  all = List.filled_by(@lines.size, i => i)
  dated = all.filter(i => @lines[i].start is :date)
  corrected = @lines.map(line => line.stamp - corrections[line.log])
  for i, line in @lines {
    var floors = dated.filter(it => it == i or model.causes[it][i]).map(it => corrected[it])
    first = dated.first_where(it => @lines[it].log == line.log) else panic("one is kept")
    if i < first {
      below = @log(line.log).filter(it => it >= i)
      receipts = all.filter(it => @lines[it].senders.any(sender => below.has(sender)))
      floors.push(min(corrected[first], receipts.map(it => shown[it]).min() else unlimited))
    }

    ceilings = @machines.map(machine => model.most[@lines.size + machine][i] - corrections[machine])
    floor = floors.max() else panic("each line has one")
    expect shown[i] == if @aheads.is_empty() { some(floor) } else { (ceilings + [floor]).min() }

    // Whatever the rule is, a line really got its clock's correction.
    if line.start is :date {
      wander = model.wanders[line.log]
      expect -wander <= shown[i] - corrected[i] < line.resolution + wander
    }
  }
}

fn expect_as_modeled(story: Story) {
  model = Model.of(story)
  timeline = story.timeline() catch e {
    match e {
      Circle(circle) => {
        expect model.verdict() == "circle"
        story.expect_circle(circle.messages)
      }
      Conflict(conflict) => {
        expect model.verdict() == "clash"
        story.expect_clash(conflict.clash, model.wanders)
        printed = report.conflict(story.sources(), conflict)
        story.expect_checkable(printed)
        story.expect_shared_clocks_named(conflict.clash, printed)
      }
      AheadConflict(conflict) => {
        expect model.verdict() == "possible" and not model.allows(story.aheads_by_machine())
        printed = report.ahead_conflict(story.sources(), conflict)
        story.expect_misfit(conflict.misfit, model.wanders, printed)
        story.expect_checkable(printed)
      }
      else => panic("a story's logs can be read and shown")
    }

    return
  }

  expect model.verdict() == "possible" and model.allows(story.aheads_by_machine())
  for log, known in timeline.disagreements {
    earlier = List.filled_by(log, it => it)
    bounded = earlier.first_where(
      it => (model.most_ahead(it, log) else model.most_ahead(log, it)) is not none
    )
    expect known?.other == bounded
    other = bounded else continue
    expect known?.least == model.most_ahead(other, log).map(it => -it)
    expect known?.most == model.most_ahead(log, other)
    taken = timeline.taken_as(log, other)
    expect known is some(it) and (it.least else taken) <= taken <= (it.most else taken)
  }

  story.expect_times(timeline, model)
  for at, row in timeline.rows {
    index = story.index_of(row.place)
    for other in timeline.rows {
      // The times that are shown could all be true together.
      expect other.time.micros() - row.time.micros()
        <= model.most[index][story.index_of(other.place)]
    }

    if at == 0 { continue }
    above = story.index_of(timeline.rows[at - 1].place)
    expect row.is_doubtful == (not model.causes[above][index] and model.most[index][above] >= 0)
  }
}

test "contradictions, bounds, marks and times are exactly the model's" (seed: Int) {
  var rng = random.new(seed)
  var story = true_story(edit rng, shares_clocks: each(false, true))
  if each(false, true) { drop_dates(edit story, edit rng) }
  expect_as_modeled(story)
  tamper(edit story, edit rng)
  expect_as_modeled(story)
}

test "with --ahead, they're still exactly the model's" (seed: Int) {
  var rng = random.new(seed)
  var story = true_story(edit rng, shares_clocks: each(false, true))
  if each(false, true) { drop_dates(edit story, edit rng) }
  if rng.below(3) == 0 { tamper(edit story, edit rng) }
  give_aheads(edit story, edit rng)
  expect_as_modeled(story)
}

test "a clock with no round trip to a settled one couldn't have been moved any less" (seed: Int) {
  var rng = random.new(seed)
  for _ in 0..10 {
    story = quiet_story(edit rng)
    timeline = story.timeline() catch AheadConflict(_) { continue }
    model = Model.of(story)
    var settled = story.aheads_by_machine()
    for machine in story.machines {
      if settled.has(machine) { continue }
      correction = Int(timeline.corrections[machine])
      if correction != 0 and not settled.keys().any(other => story.goes_both_ways(machine, other)) {
        settled[machine] = correction - correction.sign()
        expect not model.allows(settled)
      }

      settled[machine] = correction
      expect model.allows(settled)
    }
  }
}

test "one-way messages that the corrections already fit don't change them" (seed: Int) {
  var rng = random.new(seed)
  for _ in 0..10 {
    story = quiet_story(edit rng)
    var without = copy story
    for edit line in without.lines {
      line.senders.retain(it => story.goes_both_ways(story.lines[it].log, line.log))
    }

    corrections = without.timeline().corrections catch AheadConflict(_) { continue }
    if Model.of(story).allows(Map.of(story.machines, it => (it, Int(corrections[it])))) {
      expect story.timeline().corrections == corrections
    }
  }
}

test "where steady clocks fit, wander changes no correction and no time" (seed: Int) {
  var rng = random.new(seed)
  for _ in 0..5 {
    var story = quiet_story(edit rng)
    if rng.below(2) == 0 { coarsen(edit story) }
    (steady, goes_back) = with_late_line(story, rng.below(story.log_count()), edit rng)
    if not is_possible(steady) { continue }
    expected = steady.timeline()
    wanders = List.filled_by(story.log_count(), _ => rng.below(2) * rng.below(50_000))
    for other in [Story { ..steady, wanders }, goes_back, Story { ..goes_back, wanders }] {
      timeline = other.timeline()
      expect timeline.corrections == expected.corrections
      expect timeline.rows.map(it => (it.place, it.time))
        == expected.rows.map(it => (it.place, it.time))
    }
  }
}

// A reader works out each log's correction from the heading alone.
fn Story.printed_corrections(self, printed: Str) -> List<Int> {
  var corrections: List<Int> = [0]
  for log in 1..@log_count() {
    if @machines[log] != log {
      corrections.push(corrections[@machines[log]])
      continue
    }

    note = printed.cut_text("# log{log}'s clock minus log").1 else panic("each clock has a note")
    other = note[..1].to_int() else panic("it names a log")
    corrections.push(
      corrections[other] + (length_after(note, "taken as ") else panic("it has a figure"))
    )
  }

  corrections
}

test "the heading gives each amount, and the corrections that the printed times got" (seed: Int) {
  var rng = random.new(seed), output = List<u8>()
  var story = true_story(edit rng, shares_clocks: each(false, true))
  if each(false, true) { coarsen(edit story) }
  if each(false, true) { give_aheads(edit story, edit rng) }
  timeline = story.timeline() catch AheadConflict(_) { return }
  report.write(story.sources(), timeline, bytes => output.extend(bytes))
  printed = output.utf8_lossy()

  model = Model.of(story)
  corrections = story.printed_corrections(printed)
  for log, amount in story.aheads { expect corrections[log] == amount }
  for at, row in printed.lines().filter(line => not line.starts_with("#")) {
    index = story.index_of(timeline.rows[at].place)
    line = story.lines[index]
    digits = row[20..].cut('Z').0
    shown = digits.pad_end(6, '0').to_int() else panic("it's a fraction")
    wander = timeline.evidence.tolerances.wanders[line.log]
    rounding = Int(10).pow(6 - digits.size)
    moved = shown - (line.stamp - corrections[line.log])
    expect -wander - rounding <= moved < line.resolution + wander + rounding

    // A line that no cause holds back got just that, unless its own clock's wander moved it.
    corrected = story.lines.map(it => it.stamp - timeline.corrections[it.log])
    is_held = List
      .filled_by(corrected.size, it => it)
      .any(it => model.causes[it][index] and corrected[it] > corrected[index])
    if not is_held and (wander == 0 or story.aheads.is_empty()) { expect moved == 0 }
  }
}

test "the amounts that are given reach every outcome" {
  var rng = random.new(1), outcomes = Set<Text>()
  for _ in 0..200 {
    var story = true_story(edit rng, shares_clocks: true)
    give_aheads(edit story, edit rng)
    if story.aheads.is_empty() { continue }
    expect_as_modeled(story)

    model = Model.of(story)
    aheads = story.aheads_by_machine()
    is_steady = aheads.all((a, high) => aheads.all((b, low) => high - low <= model.most_lead(a, b)))
    outcomes.add(
      if not model.allows(aheads) { "refused" } else if is_steady { "fits" } else { "wanders" }
    )
  }

  expect outcomes.size == 3
}

test "the tampered stories reach every verdict" {
  var rng = random.new(1), verdicts = Set<Text>()
  drops_dates = each(false, true)
  shares_clocks = each(false, true)
  for _ in 0..200 {
    var story = true_story(edit rng, shares_clocks)
    if drops_dates { drop_dates(edit story, edit rng) }
    tamper(edit story, edit rng)
    expect_as_modeled(story)
    verdicts.add(Model.of(story).verdict())
  }

  expect verdicts.size == 3
}

test "--max-skew is applied exactly, if the clocks may all wander alike" (seed: Int) {
  var rng = random.new(seed)
  var story = Story { ..true_story(edit rng, shares_clocks: each(false, true)), max_skew: none }
  if each(false, true) { drop_dates(edit story, edit rng) }
  if rng.below(2) == 0 { tamper(edit story, edit rng) }
  wander = (Model.of(story).wanders.max() else 0) + rng.below(3) * 1000
  story.wanders = List.filled(story.log_count(), wander)
  skew = rng.below(24) * 1000
  var model = Model.of(story)
  model.add_max_skew(story, skew)

  timeline = Story { ..story, max_skew: skew }.timeline() catch e {
    expect model.verdict() == if e is Circle(_) { "circle" } else { "clash" }
    return
  }

  expect model.verdict() == "possible"
  ahead = story.lines.size
  behind = ahead + story.log_count()
  for log in 1..story.log_count() {
    known = timeline.disagreements[log] else panic("--max-skew bounds each clock")
    expect known.other == 0
    machine = story.machines[log]
    expect known.least == Micros(-min(skew, model.most[ahead][behind + machine]))
    expect known.most == Micros(min(skew, model.most[ahead + machine][behind]))
    expect timeline.taken_as(log, 0).abs() <= skew
  }

  for at in 1..timeline.rows.size {
    above = story.index_of(timeline.rows[at - 1].place)
    index = story.index_of(timeline.rows[at].place)
    expect timeline.rows[at].is_doubtful
      == (not model.causes[above][index] and model.most[index][above] >= 0)
  }
}
