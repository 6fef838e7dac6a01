// Whole timelines, from generated logs. They're checked against what really happened, and against a
// slow model that shares no code with the program.
import random
import ./clashes { Comparison }
import ./formats { DateFormat }
import ./merge { Message }
import ./patterns { Expression }
import ./report
import ./settings { Rule, Settings }

const today = time.Date { year: 2027, month: 1, day: 6 }

// A line, with its times in microseconds.
data Line {
  log: Size,
  real_time: Int,
  clock_error: Int,  // what its log's clock read then, minus the real time
  stamp: Int,
  resolution: Int,
  senders: List<Size>,  // the lines whose messages this one receives. Each sends its own index.
  start: Start = :date,
}

// What a line's text starts with. Only a date shows its stamp.
type Start = date | indent | word

// The lines of all the logs, in the order that they were written. Each log has a machine, which is
// numbered by its first log, and a --wander. Some have an --ahead.
data Story {
  lines: List<Line>,
  machines: List<Size>,
  wanders: List<Int>,
  max_skew: Int?,
  aheads: Map<Size, Int> = Map(),
}

fn Story.log_count(self) -> Int { @wanders.size }

fn draw_resolution(edit rng: random.Rng) -> Int {
  [1, 1, 10, 100, 1000, 1000, 10_000, 10_000][rng.below(8)]
}

fn largest_on_machine(wanders: [Int], machines: [Size], log: Int) -> Int {
  List
      .filled_by(wanders.size, it => if machines[it] == machines[log] { wanders[it] } else { 0 })
      .max()
    else panic("there's a log")
}

fn draw_machines(edit rng: random.Rng, log_count: Int, shares_clocks: Bool) -> List<Size> {
  var machines = List<Size>()
  for log in 0..log_count {
    machines.push(
      if shares_clocks and rng.below(2) == 0 { rng.choice(machines) else log } else { log }
    )
  }

  machines
}

// Makes up a true story, with clocks that are wrong by up to 20 ms and may stamp only to 10 ms.
fn true_story(edit rng: random.Rng, shares_clocks: Bool, most_wander: Int = 3000) -> Story {
  log_count = 2 + rng.below(4)
  machines = draw_machines(edit rng, log_count, shares_clocks)
  errors = List.filled_by(log_count, _ => rng.below(21) * 1000)
  wanders = List.filled_by(log_count, _ => [0, 0, most_wander][rng.below(3)])
  resolutions = List.filled_by(log_count, _ => draw_resolution(edit rng))
  var lines = List<Line>(), real_time = 100_000
  for i in 0..rng.below(18) {
    real_time += rng.below(5) * 1000
    log = rng.below(log_count)
    wander = largest_on_machine(wanders, machines, log)
    clock_error = errors[machines[log]] - rng.below(wander + 1)
    resolution = if rng.below(8) == 0 { draw_resolution(edit rng) } else { resolutions[log] }
    stamp = (real_time + clock_error) / resolution * resolution
    var senders = List<Size>()
    for _ in 0..min(i, [0, 0, 1, 1, 1, 3][rng.below(6)]) {
      senders.push(i - 1 - rng.below(min(i, 4)))
    }

    lines.push(Line { log, real_time, clock_error, stamp, resolution, senders })
  }

  Story { lines, machines, wanders, max_skew: if rng.below(3) == 0 { 23_000 } else { none } }
}

// The line whose stamp a line is known by: itself, or the one that it's indented under.
fn Story.stamped_by(self, index: Int) -> Line? {
  above = @log(@lines[index].log).filter(it => it <= index).map(it => @lines[it])
  line = try above.last_where(it => it.start is not :indent)
  if line.start is :date { line } else { none }
}

// Takes the dates off some lines, and leaves each log at least one. The story stays true, since a
// line is only indented under a stamp that it would have had itself.
fn drop_dates(edit story: Story, edit rng: random.Rng) {
  quarters = 1 + rng.below(3)
  for log in 0..story.log_count() {
    indexes = story.log(log)
    kept = rng.choice(indexes) else continue
    for i in indexes {
      if i == kept or rng.below(4) >= quarters { continue }
      story.lines[i].start = :indent
      reading = story.lines[i].real_time + story.lines[i].clock_error
      is_false =
        story.stamped_by(i) is some(it) and not (it.stamp <= reading < it.stamp + it.resolution)
      if is_false or rng.below(3) == 0 { story.lines[i].start = :word }
    }
  }
}

// Changes some stamps and senders, so that the evidence may or may not still be possible.
fn tamper(edit story: Story, edit rng: random.Rng) {
  count = story.lines.size
  for i, edit line in story.lines {
    if rng.below(8) == 0 { line.stamp += (rng.below(5) - 2) * 10_000 }
    other = rng.below(count)
    if rng.below(8) == 0 and other != i {
      line.senders.insert(rng.below(line.senders.size + 1), other)
    }
  }
}

// Gives some clocks an --ahead, which may or may not fit. Some are at the very end of their bounds.
fn give_aheads(edit story: Story, edit rng: random.Rng) {
  model = Model.of(story)
  by_machine = List.filled_by(story.log_count(), log => {
    ends = [model.most_ahead(log, 0), model.most_ahead(0, log).map(it => -it), none, none]
    ends[rng.below(4)].map(end => Int(end) + rng.below(3) - 1) else (rng.below(41) - 20) * 1000
  })

  for log, machine in story.machines {
    if machine != 0 and rng.below(2) == 0 { story.aheads[log] = by_machine[machine] }
  }
}

// The machines whose corrections aren't to be chosen.
fn Story.aheads_by_machine(self) -> Map<Size, Int> {
  var aheads = Map<Size, Int>()
  aheads[0] = 0
  for log, amount in @aheads { aheads[@machines[log]] = amount }
  aheads
}

// The indexes of a log's lines.
fn Story.log(self, log: Int) -> List<Int> {
  List.filled_by(@lines.size, i => i).filter(i => @lines[i].log == log)
}

fn Story.index_of(self, place: Place) -> Int { @log(place.log)[place.line] }

fn Story.text(self, index: Int) -> List<u8> {
  line = @lines[index]
  places = match line.resolution {
    1 => 6
    10 => 5
    100 => 4
    1000 => 3
    else => 2
  }

  receipts = line.senders.map(sender => " <{sender}").join("")
  start = match line.start {
    :date => "1.{(line.stamp / line.resolution).zero_pad(places)} "
    :indent => [" ", "\t", "    at "][index % 3]
    :word => "panic: "
  }

  concat(["{start}>{index}{receipts}"])
}

fn Story.sources(self) -> List<Source> {
  format = DateFormat.parse("%s.%f")
  rules: List<Rule> = [
    Rule { role: :sent, kind: "m", expression: Expression.parse(">([0-9]+)") },
    Rule { role: :received, kind: "m", expression: Expression.parse("<([0-9]+)") },
  ]
  List.filled_by(@log_count(), log => Source {
    name: "log{log}",
    lines: @log(log).map(i => @text(i)),
    format,
    settings: Settings {
      rules,
      machine: if @machines.count(it => it == @machines[log]) > 1 {
        "m{@machines[log]}"
      } else {
        none
      },
      wander: 1us * @wanders[log],
      ahead: @aheads.get(log).map(amount => 1us * amount),
    },
  })
}

fn Story.timeline(self) -> Timeline {
  Timeline.of(@sources(), Assumptions { today, max_skew: @max_skew.map(skew => 1us * skew) })
}

fn Timeline.taken_as(self, log: Size, other: Size) -> Micros {
  @corrections[log] - @corrections[other]
}

test "a true story gets a timeline that never misleads" (seed: Int) {
  var rng = random.new(seed)
  var story = true_story(edit rng, shares_clocks: each(false, true))
  if each(false, true) { drop_dates(edit story, edit rng) }
  timeline = story.timeline()
  shown = timeline.rows.map(row => story.index_of(row.place))
  expect shown.sorted() == List.filled_by(story.lines.size, i => i)
  expect timeline.rows.map(row => row.time).is_sorted()
  for at, index in shown {
    for sender in story.lines[index].senders { expect shown[..at].has(sender) }
    if at > 0 and not timeline.rows[at].is_doubtful { expect shown[at - 1] < index }
  }

  for line in story.lines {
    known = timeline.disagreements[line.log] else continue
    for other in story.lines.filter(it => it.log == known.other) {
      difference = Micros(line.clock_error - other.clock_error)
      expect (known.least else difference) <= difference <= (known.most else difference)
    }
  }
}

// Allowing for wander adds no evidence.
test "two steady clocks get the same correction, whatever wander is allowed for" (seed: Int) {
  var rng = random.new(seed), lines = List<Line>(), real_time = 100_000
  errors = [rng.below(20_000), rng.below(20_000)]
  for i in 0..3 + rng.below(6) {
    real_time += rng.below(4000)
    clock_error = errors[i % 2]
    senders: List<Size> = if i == 0 { [] } else { [i - 1] }
    stamp = real_time + clock_error
    lines.push(Line { log: i % 2, real_time, clock_error, stamp, resolution: 1, senders })
  }

  steady = Story { lines, machines: [0, 1], wanders: [0, 0], max_skew: none }
  wanders = List.filled_by(2, _ => rng.below(2) * rng.below(50_000))
  timeline = Story { ..steady, wanders }.timeline()
  expect timeline.corrections == steady.timeline().corrections
}

// Reads the length of time that follows some words of a heading, in microseconds.
fn length_after(note: Str, words: Str) -> Int? {
  number = (try note.cut_text(words).1).cut('s').0
  (whole, fraction) = number.cut('.')
  "{whole}{(fraction else "").pad_end(6, '0')}".to_int() else panic("it's a number")
}

fn coarsen(edit story: Story) {
  for edit line in story.lines {
    line.resolution = max(line.resolution, 1000)
    line.stamp -= line.stamp % line.resolution
  }
}

test "what's printed is the timeline, with its bounds rounded outward" (seed: Int) {
  var rng = random.new(seed), output = List<u8>()
  var story = true_story(edit rng, shares_clocks: each(false, true))

  // Half of the stories have only stamps that are shown to the millisecond.
  if rng.below(2) == 0 { coarsen(edit story) }

  for edit wander in story.wanders { wander += rng.below(1000) }
  timeline = story.timeline()
  report.write(story.sources(), timeline, bytes => output.extend(bytes))
  printed = output.utf8_lossy()
  (places, step) = if story.lines.any(line => line.resolution <= 100) { (6, 1) } else { (3, 1000) }

  rows = printed.lines().filter(line => not line.starts_with("#"))
  expect rows.map(row => row.words().list().join(" ")) == timeline.rows.map(row => {
    fraction = (row.time.micros() % 1_000_000 / step).zero_pad(places)
    mark = if row.is_doubtful { " ?" } else { "" }
    text = story.text(story.index_of(row.place)).utf8_lossy()
    "1970-01-01T00:00:01.{fraction}Z{mark} log{row.place.log}:{row.place.line + 1} {text}"
  })

  expect printed.contains("# ? marks") == timeline.rows.any(row => row.is_doubtful)
  for log, found in timeline.disagreements {
    first = story.machines[log]
    expect printed.contains("# log{log} has the same clock as log{first}\n") == (first != log)
    expect printed.contains("# log{log}'s clock minus") == (first == log and log > 0)
    if first != log { continue }
    known = found else continue
    note = printed.cut_text("# log{log}'s clock minus log{known.other}'s is ").1?.cut('\n').0
      else panic("each clock has a note")
    expect length_after(note, "at least ") == known.least.map(it => Int(it).floor_div(step) * step)
    expect length_after(note, "at most ") == known.most.map(it => Int(it).ceil_div(step) * step)

    // It's the difference between the times at which one stamp would be shown in the two logs.
    shown = [log, known.other].map(it => (100_000 - Int(timeline.corrections[it])).floor_div(step))
    expect length_after(note, "taken as ") == (shown[1] - shown[0]) * step
  }
}

// The model has an unknown for each line's real time, and after those one for the real time at
// which each machine's clock read 0. `most[a][b]` is the most that b can be after a, and
// `causes[a][b]` says whether line a has to come before line b.
data Model {
  most: List<List<Int>>,
  causes: List<List<Bool>>,
  machines: List<Size>,
  wanders: List<Int>,
  max_skew: Int?,
}

const unlimited = 1 << 60

fn Model.limit(edit self, a: Int, b: Int, most: Int) { @most[a][b] = min(@most[a][b], most) }

fn Model.put_before(edit self, a: Int, b: Int) {
  @causes[a][b] = true
  @limit(b, a, 0)
}

fn Model.of(story: Story) -> Model {
  count = story.lines.size
  log_count = story.log_count()
  size = count + log_count
  var model = Model {
    most: List.filled_by(size, a => List.filled_by(size, b => if a == b { 0 } else { unlimited })),
    causes: List.filled(size, List.filled(size, false)),
    machines: story.machines,
    wanders: story.wanders,
    max_skew: story.max_skew,
  }

  for b, line in story.lines {
    for a in line.senders { model.put_before(a, b) }
    for a in story.log(line.log).filter(it => it < b) {
      model.put_before(a, b)
      step_back = story.lines[a].stamp - line.stamp
      if line.start is :date and story.lines[a].start is :date and step_back >= line.resolution {
        model.wanders[line.log] = max(model.wanders[line.log], step_back)
      }
    }
  }

  model.wanders =
    List.filled_by(log_count, log => largest_on_machine(model.wanders, story.machines, log))
  for i in 0..count {
    line = story.stamped_by(i) else continue
    clock = count + story.machines[line.log]
    model.limit(i, clock, -line.stamp)
    model.limit(clock, i, line.stamp + line.resolution - 1 + model.wanders[line.log])
  }

  if story.max_skew is some(skew) {
    for a in 0..log_count {
      for b in 0..log_count { model.limit(count + b, count + a, skew) }
    }
  }

  model.close()
  model
}

fn Model.close(edit self) {
  size = @most.size
  for via in 0..size {
    for a in 0..size {
      for b in 0..size {
        if @causes[a][via] and @causes[via][b] { @causes[a][b] = true }
        if @most[a][via] < unlimited and @most[via][b] < unlimited {
          // After a clash, the sums fall without end.
          @limit(a, b, max(@most[a][via] + @most[via][b], -unlimited))
        }
      }
    }
  }
}

fn Model.verdict(self) -> Text {
  all = List.filled_by(@most.size, i => i)
  if all.any(i => @causes[i][i]) { return "circle" }
  if all.any(i => @most[i][i] < 0) { "clash" } else { "possible" }
}

// The most that one log's clock can read beyond another's, with each at its furthest ahead.
fn Model.most_lead(self, log: Int, other: Int) -> Int {
  first_clock = @most.size - @wanders.size
  @most[first_clock + @machines[log]][first_clock + @machines[other]]
}

// The same, at any moment.
fn Model.most_ahead(self, log: Int, other: Int) -> Micros? {
  most = @most_lead(log, other)
  if most == unlimited {
    none
  } else {
    Micros(min(most + @wanders[other], @max_skew else unlimited))
  }
}

// Each two amounts are within their bounds, and leave every third clock within --max-skew.
fn Model.allows(self, aheads: Map<Size, Int>) -> Bool {
  aheads.all((a, high) => aheads.all((b, low) => {
    high - low <= (@most_ahead(a, b) else unlimited) and @machines.all(third => {
      high - (@most_ahead(a, third) else unlimited) <= low + (@max_skew else unlimited)
    })
  }))
}

// Each log's correction. Those that are given come first. Another machine is left alone if that
// fits the machines before it. Otherwise it gets the nearest that fits to 0, or, if messages bound
// it on both sides against one of them, to the middle of the bounds that it has without one-way
// messages. If nothing fits, it gets its lower bound, up to --max-skew.
fn Story.corrections(self) -> List<Int> {
  model = Model.of(self)
  by_messages = Model.of(Story { ..self, max_skew: none })
  two_way = by_messages.without_one_way_bounds(@max_skew)
  var settled = @aheads_by_machine()
  for machine in @machines {
    if settled.has(machine) { continue }
    var least = -unlimited, most = unlimited, low = -unlimited, high = unlimited
    for other, correction in settled {
      least = max(least, correction - model.most_lead(other, machine))
      most = min(most, correction + model.most_lead(machine, other))
      low = max(low, correction - two_way.most_lead(other, machine) - model.wanders[machine])
      high = min(high, correction + two_way.most_lead(machine, other) + model.wanders[other])
    }

    has_round_trip = settled.keys().any(other => by_messages.bounds_both_ways(machine, other))
    settled[machine] = if least <= 0 <= most {
      0
    } else if least > most {
      min(least, (settled.values().min() else 0) + (@max_skew else unlimited))
    } else {
      (if has_round_trip { (low + high) / 2 } else { 0 }).clamp(least, most)
    }
  }

  @machines.map(machine => settled.get(machine) else panic("each is settled"))
}

// The story with no wander, in which a line that goes back has the latest stamp above it.
fn Story.steadied(self) -> Story {
  var story = Story { ..self, wanders: @wanders.map(_ => 0) }
  for i, edit line in story.lines {
    above = @lines[..i].filter(it => it.log == line.log and it.start is :date)
    latest = copy above.sorted_by(it => it.stamp).last() else continue
    if line.stamp + line.resolution <= latest.stamp {
      line.stamp = latest.stamp
      line.resolution = min(line.resolution, latest.resolution)
    }
  }

  story
}

fn Story.is_possible(self) -> Bool {
  model = Model.of(self)
  model.verdict() == "possible" and model.allows(@aheads_by_machine())
}

fn Model.bounds_both_ways(self, a: Int, b: Int) -> Bool {
  @most_lead(a, b) < unlimited and @most_lead(b, a) < unlimited
}

// A model of just the clocks, from one that has no --max-skew.
fn Model.without_one_way_bounds(self, max_skew: Int?) -> Model {
  count = @machines.size
  var model = Model {
    ..self,
    most: List.filled_by(count, a => List.filled_by(count, b => {
      min(
        if @bounds_both_ways(a, b) { @most_lead(a, b) } else { unlimited },
        max_skew else unlimited,
      )
    })),
    causes: List.filled(count, List.filled(count, false)),
    max_skew,
  }

  model.close()
  model
}

fn Story.expect_real(self, message: Message) {
  expect @lines[@index_of(message.received)].senders.has(@index_of(message.sent))
}

// Whether a message was sent by the line that received another, or by a later one of that log.
fn follows(message: Message, before: Message) -> Bool {
  message.sent.log == before.received.log and message.sent.line >= before.received.line
}

fn Story.expect_circle(self, circle: [Message]) {
  expect not circle.is_empty()
  for i, message in circle {
    @expect_real(message)
    expect follows(circle[(i + 1) % circle.size], message)
  }
}

// What a step of a clash can say, going by the stamps at and around the ends of its messages.
fn Story.most_shown_by(self, step: Comparison, wanders: [Int]) -> Int {
  is_shared = @machines[step.from] == @machines[step.to]
  first = step.messages.first() else return if is_shared { 0 } else { @max_skew else unlimited }
  last = step.messages[step.messages.size - 1]
  starts = @log(step.from)[..first.sent.line + 1].filter_map(i => @stamped_by(i)?.stamp)
  ends = @log(step.to)[last.received.line..]
    .filter_map(i => @stamped_by(i).map(line => line.stamp + line.resolution - 1))
  (ends.min() else unlimited) + wanders[step.to] - (starts.max() else 0)
}

fn Story.expect_step(self, step: Comparison, wanders: [Int]) {
  expect (step.messages.first()?.sent.log else step.from) == step.from
  expect (step.messages.last()?.received.log else step.to) == step.to
  expect not step.messages.is_empty()
    or @max_skew is not none
    or @machines[step.from] == @machines[step.to]
  expect step.most == @most_shown_by(step, wanders)
  for message in step.messages { @expect_real(message) }
  for j in 1..step.messages.size { expect follows(step.messages[j], step.messages[j - 1]) }
}

fn Story.expect_clash(self, clash: Clash, wanders: [Int]) {
  steps = clash.comparisons
  expect steps.sum(step => step.most) < 0
  for i, step in steps {
    expect step.to == steps[(i + 1) % steps.size].from
    @expect_step(step, wanders)
  }
}

// The steps lead from one clock to another, and the amounts that are printed can't lead back.
fn Story.expect_misfit(self, misfit: Misfit, wanders: [Int], printed: Str) {
  Misfit { from, to, comparisons: steps, .. } = misfit
  expect steps.map(step => step.from) + [to] == [from] + steps.map(step => step.to)
  for step in steps { @expect_step(step, wanders) }

  closing = printed.lines().first_where(it => it.contains("by --ahead")) else panic("it's named")
  lead = (@aheads.get(from) else 0) - (@aheads.get(to) else 0)
  expect length_after(closing, "log{from}'s clock minus log{to}'s is ") == lead

  // Only the clock that the steps start from, before or after --max-skew, can make up for any of
  // it.
  wander = length_after(printed, "They still fall short, allowing for ") else 0
  expect wander == (misfit.wanderer.map(log => wanders[log]) else 0)
  if misfit.wanderer != from {
    expect steps[0].messages.is_empty() and misfit.wanderer == steps.get(1)?.from
  }

  expect steps.sum(step => step.most) + lead + wander < 0
}

// A line of a log as a report quotes it, with the times that its stamp covers if it has one.
data Quote { label: Text, log: Text, stamp: (Int, Int)? }

fn Story.read_quote(self, row: Str) -> Quote {
  (place, some(text)) = row[11..].cut_text(": ") else panic("a quote has a place")
  (log, some(number)) = place.cut(':') else panic("a place has a line")
  position = log[3..].to_int() else panic("a log has a number")
  expect text.bytes == @text(@log(position)[(number.to_int() else panic("it's a number")) - 1])

  stamp = text.cut(' ').0.strip_prefix("1.").map(digits => {
    start = digits.pad_end(6, '0').to_int() else panic("it's a fraction")
    (start, start + Int(10).pow(6 - digits.size))
  })

  Quote { label: row[..11].trim(), log, stamp }
}

// Works out a figure from its quotes as a reader would: from the latest stamp of the log that sent
// the first message, to the end of the earliest stamp of the one that received the last.
fn difference_shown(quotes: [Quote]) -> Int? {
  from = (try quotes.first_where(it => it.label == "sent")).log
  to = (try quotes.last_where(it => it.label == "received")).log
  start = try quotes.filter(it => it.log == from).filter_map(it => it.stamp?.0).max()
  (try quotes.filter(it => it.log == to).filter_map(it => it.stamp?.1).min()) - start
}

// Each figure follows from what's printed with it, and wouldn't without any one `stamped` line.
fn Story.expect_checkable(self, printed: Str) {
  rows = printed.lines()
  for at, row in rows {
    figure = length_after(row, "is less than ") else continue
    wander = length_after(row, "allowing for ")
    expect wander != 0
    if wander is not none {
      expect row.ends_with(" of wander in {row.cut(' ').0} clock:")
    }

    below = rows[at + 1..]
    count = below.find_where(it => not it.starts_with("  ")) else below.size
    quotes = below[..count].map(it => @read_quote(it))
    expect difference_shown(quotes) == figure - (wander else 0)
    for i, quote in quotes {
      if quote.label is "sent" | "received" { continue }
      expect quote.label == "stamped"
      expect difference_shown(quotes[..i] + quotes[i + 1..]) != difference_shown(quotes)
    }
  }
}

// A report says that two logs share a clock if, and only if, one of its steps rests on that.
fn Story.expect_shared_clocks_named(self, clash: Clash, printed: Str) {
  for step in clash.comparisons {
    expect printed.contains("\nlog{step.to}'s clock minus log{step.from}'s is 0s, by --machine.\n")
      == (step.messages.is_empty() and @machines[step.from] == @machines[step.to])
  }
}

// A line is shown as early as its corrected stamp and its causes allow. One before its log's first
// date is shown at that date, or with an earlier receipt of what it or a line below it sends. But
// no line is later than it can have been, if each clock was at some time as far ahead as it's
// taken.
fn Story.expect_times(self, timeline: Timeline, model: Model) {
  corrections = timeline.corrections.map(it => Int(it))
  steady = @steadied()
  expect corrections == if steady.is_possible() { steady.corrections() } else { @corrections() }

  var shown = List.filled(@lines.size, 0)
  for row in timeline.rows { shown[@index_of(row.place)] = row.time.micros() - 1_000_000 }
  all = List.filled_by(@lines.size, i => i)
  dated = all.filter(i => @lines[i].start is :date)
  corrected = @lines.map(line => line.stamp - corrections[line.log])
  for i, line in @lines {
    var floors = dated.filter(it => it == i or model.causes[it][i]).map(it => corrected[it])
    first = dated.first_where(it => @lines[it].log == line.log) else panic("one is kept")
    if i < first {
      below = @log(line.log).filter(it => it >= i)
      receipts = all.filter(it => @lines[it].senders.any(sender => below.has(sender)))
      floors.push(min(corrected[first], receipts.map(it => shown[it]).min() else unlimited))
    }

    ceilings = @machines.map(machine => model.most[@lines.size + machine][i] - corrections[machine])
    floor = floors.max() else panic("each line has one")
    expect shown[i] == if @aheads.is_empty() { some(floor) } else { (ceilings + [floor]).min() }

    // Whatever the rule is, a line really got its clock's correction.
    if line.start is :date {
      wander = model.wanders[line.log]
      expect -wander <= shown[i] - corrected[i] < line.resolution + wander
    }
  }
}

fn expect_as_modeled(story: Story) {
  model = Model.of(story)
  timeline = story.timeline() catch e {
    match e {
      Circle(circle) => {
        expect model.verdict() == "circle"
        story.expect_circle(circle.messages)
      }
      Conflict(conflict) => {
        expect model.verdict() == "clash"
        story.expect_clash(conflict.clash, model.wanders)
        printed = report.conflict(story.sources(), conflict)
        story.expect_checkable(printed)
        story.expect_shared_clocks_named(conflict.clash, printed)
      }
      AheadConflict(conflict) => {
        expect model.verdict() == "possible" and not model.allows(story.aheads_by_machine())
        printed = report.ahead_conflict(story.sources(), conflict)
        story.expect_misfit(conflict.misfit, model.wanders, printed)
        story.expect_checkable(printed)
      }
      else => panic("a story's logs can be read and shown")
    }

    return
  }

  expect model.verdict() == "possible" and model.allows(story.aheads_by_machine())
  for log, known in timeline.disagreements {
    earlier = List.filled_by(log, it => it)
    bounded = earlier.first_where(
      it => (model.most_ahead(it, log) else model.most_ahead(log, it)) is not none
    )
    expect known?.other == bounded
    other = bounded else continue
    expect known?.least == model.most_ahead(other, log).map(it => -it)
    expect known?.most == model.most_ahead(log, other)
    taken = timeline.taken_as(log, other)
    expect known is some(it) and (it.least else taken) <= taken <= (it.most else taken)
  }

  story.expect_times(timeline, model)
  for at, row in timeline.rows {
    index = story.index_of(row.place)
    for other in timeline.rows {
      // The times that are shown could all be true together.
      expect other.time.micros() - row.time.micros()
        <= model.most[index][story.index_of(other.place)]
    }

    if at == 0 { continue }
    above = story.index_of(timeline.rows[at - 1].place)
    expect row.is_doubtful == (not model.causes[above][index] and model.most[index][above] >= 0)
  }
}

test "contradictions, bounds, marks and times are exactly the model's" (seed: Int) {
  var rng = random.new(seed)
  var story = true_story(edit rng, shares_clocks: each(false, true))
  if each(false, true) { drop_dates(edit story, edit rng) }
  expect_as_modeled(story)
  tamper(edit story, edit rng)
  expect_as_modeled(story)
}

test "with --ahead, they're still exactly the model's" (seed: Int) {
  var rng = random.new(seed)
  var story = true_story(edit rng, shares_clocks: each(false, true))
  if each(false, true) { drop_dates(edit story, edit rng) }
  if rng.below(3) == 0 { tamper(edit story, edit rng) }
  give_aheads(edit story, edit rng)
  expect_as_modeled(story)
}

// Whether messages lead from one log's machine to another's, directly or through others.
fn Story.reaches(self, from: Size, to: Size) -> Bool {
  var reached = Set.of([@machines[from]])
  for _ in @machines {
    for line in @lines {
      if line.senders.any(it => reached.has(@machines[@lines[it].log])) {
        reached.add(@machines[line.log])
      }
    }
  }

  reached.has(@machines[to])
}

fn Story.goes_both_ways(self, a: Size, b: Size) -> Bool { @reaches(a, b) and @reaches(b, a) }

// Steady clocks, with few enough messages that many only go one way.
fn quiet_story(edit rng: random.Rng) -> Story {
  var story = true_story(edit rng, shares_clocks: rng.below(2) == 0, most_wander: 0)
  for edit line in story.lines { line.senders.retain(_ => rng.below(3) > 0) }
  story.max_skew = [none, some(23_000), some(500_000)][rng.below(3)]
  if rng.below(3) == 0 { give_aheads(edit story, edit rng) }
  story
}

test "a clock with no round trip to a settled one couldn't have been moved any less" (seed: Int) {
  var rng = random.new(seed)
  for _ in 0..10 {
    story = quiet_story(edit rng)
    timeline = story.timeline() catch AheadConflict(_) { continue }
    model = Model.of(story)
    var settled = story.aheads_by_machine()
    for machine in story.machines {
      if settled.has(machine) { continue }
      correction = Int(timeline.corrections[machine])
      if correction != 0 and not settled.keys().any(other => story.goes_both_ways(machine, other)) {
        settled[machine] = correction - correction.sign()
        expect not model.allows(settled)
      }

      settled[machine] = correction
      expect model.allows(settled)
    }
  }
}

test "one-way messages that the corrections already fit don't change them" (seed: Int) {
  var rng = random.new(seed)
  for _ in 0..10 {
    story = quiet_story(edit rng)
    var without = copy story
    for edit line in without.lines {
      line.senders.retain(it => story.goes_both_ways(story.lines[it].log, line.log))
    }

    corrections = without.timeline().corrections catch AheadConflict(_) { continue }
    if Model.of(story).allows(Map.of(story.machines, it => (it, Int(corrections[it])))) {
      expect story.timeline().corrections == corrections
    }
  }
}

// Adds a line to a log twice: once with the latest stamp above it, and once with an earlier one.
fn with_late_line(story: Story, log: Size, edit rng: random.Rng) -> (Story, Story) {
  index = story.log(log).sorted_by(it => story.lines[it].stamp).last() else return (story, story)
  repeated = Line { ..story.lines[index], senders: [] }
  late = Line { ..repeated, stamp: repeated.stamp - 10_000 * (2 + rng.below(8)) }
  (
    Story { ..story, lines: story.lines + [repeated] },
    Story { ..story, lines: story.lines + [late] },
  )
}

test "where steady clocks fit, wander changes no correction and no time" (seed: Int) {
  var rng = random.new(seed)
  for _ in 0..5 {
    var story = quiet_story(edit rng)
    if rng.below(2) == 0 { coarsen(edit story) }
    (steady, goes_back) = with_late_line(story, rng.below(story.log_count()), edit rng)
    if not steady.is_possible() { continue }
    expected = steady.timeline()
    wanders = List.filled_by(story.log_count(), _ => rng.below(2) * rng.below(50_000))
    for other in [Story { ..steady, wanders }, goes_back, Story { ..goes_back, wanders }] {
      timeline = other.timeline()
      expect timeline.corrections == expected.corrections
      expect timeline.rows.map(it => (it.place, it.time))
        == expected.rows.map(it => (it.place, it.time))
    }
  }
}

// A reader works out each log's correction from the heading alone.
fn Story.printed_corrections(self, printed: Str) -> List<Int> {
  var corrections: List<Int> = [0]
  for log in 1..@log_count() {
    if @machines[log] != log {
      corrections.push(corrections[@machines[log]])
      continue
    }

    note = printed.cut_text("# log{log}'s clock minus log").1 else panic("each clock has a note")
    other = note[..1].to_int() else panic("it names a log")
    corrections.push(
      corrections[other] + (length_after(note, "taken as ") else panic("it has a figure"))
    )
  }

  corrections
}

test "the heading gives each amount, and the corrections that the printed times got" (seed: Int) {
  var rng = random.new(seed), output = List<u8>()
  var story = true_story(edit rng, shares_clocks: each(false, true))
  if each(false, true) { coarsen(edit story) }
  if each(false, true) { give_aheads(edit story, edit rng) }
  timeline = story.timeline() catch AheadConflict(_) { return }
  report.write(story.sources(), timeline, bytes => output.extend(bytes))
  printed = output.utf8_lossy()

  model = Model.of(story)
  corrections = story.printed_corrections(printed)
  for log, amount in story.aheads { expect corrections[log] == amount }
  for at, row in printed.lines().filter(line => not line.starts_with("#")) {
    index = story.index_of(timeline.rows[at].place)
    line = story.lines[index]
    digits = row[20..].cut('Z').0
    shown = digits.pad_end(6, '0').to_int() else panic("it's a fraction")
    wander = timeline.evidence.tolerances.wanders[line.log]
    rounding = Int(10).pow(6 - digits.size)
    moved = shown - (line.stamp - corrections[line.log])
    expect -wander - rounding <= moved < line.resolution + wander + rounding

    // A line that no cause holds back got just that, unless its own clock's wander moved it.
    corrected = story.lines.map(it => it.stamp - timeline.corrections[it.log])
    is_held = List
      .filled_by(corrected.size, it => it)
      .any(it => model.causes[it][index] and corrected[it] > corrected[index])
    if not is_held and (wander == 0 or story.aheads.is_empty()) { expect moved == 0 }
  }
}

test "the amounts that are given reach every outcome" {
  var rng = random.new(1), outcomes = Set<Text>()
  for _ in 0..200 {
    var story = true_story(edit rng, shares_clocks: true)
    give_aheads(edit story, edit rng)
    if story.aheads.is_empty() { continue }
    expect_as_modeled(story)

    model = Model.of(story)
    aheads = story.aheads_by_machine()
    is_steady = aheads.all((a, high) => aheads.all((b, low) => high - low <= model.most_lead(a, b)))
    outcomes.add(
      if not model.allows(aheads) { "refused" } else if is_steady { "fits" } else { "wanders" }
    )
  }

  expect outcomes.size == 3
}

test "the tampered stories reach every verdict" {
  var rng = random.new(1), verdicts = Set<Text>()
  drops_dates = each(false, true)
  shares_clocks = each(false, true)
  for _ in 0..200 {
    var story = true_story(edit rng, shares_clocks)
    if drops_dates { drop_dates(edit story, edit rng) }
    tamper(edit story, edit rng)
    expect_as_modeled(story)
    verdicts.add(Model.of(story).verdict())
  }

  expect verdicts.size == 3
}

// Adds --max-skew to a model that has none, as README.md words it: it holds at every moment. That
// takes one more unknown for each clock, for when it read 0 while furthest behind. Two clocks can
// keep within the limit only if their highest errors are within it, and so are their lowest.
fn Model.add_max_skew(edit self, story: Story, skew: Int) {
  ahead = story.lines.size
  behind = ahead + story.log_count()
  size = behind + story.log_count()
  @most.grow_to(size, [])
  @causes.grow_to(size, [])
  for a in 0..size {
    @most[a].grow_to(size, unlimited)
    @causes[a].grow_to(size, false)
    @limit(a, a, 0)
  }

  for i in 0..story.lines.size {
    line = story.stamped_by(i) else continue
    @limit(behind + story.machines[line.log], i, line.stamp + line.resolution - 1)
  }

  for a in 0..story.log_count() {
    @limit(behind + a, ahead + a, 0)
    @limit(ahead + a, behind + a, @wanders[a])
    for b in 0..story.log_count() {
      @limit(ahead + a, ahead + b, skew)
      @limit(behind + a, behind + b, skew)
    }
  }

  @close()
}

test "--max-skew is applied exactly, if the clocks may all wander alike" (seed: Int) {
  var rng = random.new(seed)
  var story = Story { ..true_story(edit rng, shares_clocks: each(false, true)), max_skew: none }
  if each(false, true) { drop_dates(edit story, edit rng) }
  if rng.below(2) == 0 { tamper(edit story, edit rng) }
  wander = (Model.of(story).wanders.max() else 0) + rng.below(3) * 1000
  story.wanders = List.filled(story.log_count(), wander)
  skew = rng.below(24) * 1000
  var model = Model.of(story)
  model.add_max_skew(story, skew)

  timeline = Story { ..story, max_skew: skew }.timeline() catch e {
    expect model.verdict() == if e is Circle(_) { "circle" } else { "clash" }
    return
  }

  expect model.verdict() == "possible"
  ahead = story.lines.size
  behind = ahead + story.log_count()
  for log in 1..story.log_count() {
    known = timeline.disagreements[log] else panic("--max-skew bounds each clock")
    expect known.other == 0
    machine = story.machines[log]
    expect known.least == Micros(-min(skew, model.most[ahead][behind + machine]))
    expect known.most == Micros(min(skew, model.most[ahead + machine][behind]))
    expect timeline.taken_as(log, 0).abs() <= skew
  }

  for at in 1..timeline.rows.size {
    above = story.index_of(timeline.rows[at - 1].place)
    index = story.index_of(timeline.rows[at].place)
    expect timeline.rows[at].is_doubtful
      == (not model.causes[above][index] and model.most[index][above] >= 0)
  }
}
