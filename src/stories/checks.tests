// Checks the program's whole answer for a story, whether that's a timeline or a contradiction.
import /src/ahead { Misfit }
import /src/clashes { Clash, Comparison }
import /src/merge { Circle, Message }
import /src/report
import /src/timeline { AheadConflict, Conflict, Timeline }
import ./model { Model, corrections_of, is_possible, steadied, unlimited }
import ./readers { difference_shown, length_after, read_quote }
import ./story { Story }

pub fn expect_as_modeled(story: Story) {
  model = Model.of(story)
  timeline = story.timeline() catch e {
    match e {
      Circle(circle) => {
        expect model.verdict() == "circle"
        expect_circle(story, circle.messages)
      }
      Conflict(conflict) => {
        expect model.verdict() == "clash"
        expect_clash(story, conflict.clash, model.wanders)
        printed = report.conflict(story.sources(), conflict)
        expect_checkable(story, printed)
        expect_shared_clocks_named(story, conflict.clash, printed)
      }
      AheadConflict(conflict) => {
        expect model.verdict() == "possible" and not model.allows(story.aheads_by_machine())
        printed = report.ahead_conflict(story.sources(), conflict)
        expect_misfit(story, conflict.misfit, model.wanders, printed)
        expect_checkable(story, printed)
      }
      else => panic("a story's logs can be read and shown")
    }

    return
  }

  expect model.verdict() == "possible" and model.allows(story.aheads_by_machine())
  for log, known in timeline.disagreements {
    earlier = List.filled_by(log, it => it)
    bounded = earlier.first_where(
      it => (model.most_ahead(it, log) else model.most_ahead(log, it)) is not none
    )
    expect known?.other == bounded
    other = bounded else continue
    expect known?.least == model.most_ahead(other, log).map(it => -it)
    expect known?.most == model.most_ahead(log, other)
    lead = timeline.corrections[log] - timeline.corrections[other]
    expect known is some(it) and (it.least else lead) <= lead <= (it.most else lead)
  }

  expect_times(story, timeline, model)
  for at, row in timeline.rows {
    index = story.index_of(row.place)
    for other in timeline.rows {
      // The times that are shown could all be true together.
      expect other.time.micros() - row.time.micros()
        <= model.most[index][story.index_of(other.place)]
    }

    if at == 0 { continue }
    above = story.index_of(timeline.rows[at - 1].place)
    expect row.is_doubtful == (not model.causes[above][index] and model.most[index][above] >= 0)
  }
}

// A line is shown as early as its corrected stamp and its causes allow. One before its log's first
// date is shown at that date, or with an earlier receipt of what it or a line below it sends. But
// no line is later than it can have been, if each clock was at some time as far ahead as it's
// taken.
fn expect_times(story: Story, timeline: Timeline, model: Model) {
  corrections = timeline.corrections.map(it => Int(it))
  steady = steadied(story)
  expect corrections
    == if is_possible(steady) { corrections_of(steady) } else { corrections_of(story) }

  var shown = List.filled(story.lines.size, 0)
  for row in timeline.rows {
    shown[story.index_of(row.place)] = row.time.micros() - 1_000_000
  }

  all = List.filled_by(story.lines.size, i => i)
  dated = all.filter(i => story.lines[i].start is :date)
  corrected = story.lines.map(line => line.stamp - corrections[line.log])
  for i, line in story.lines {
    var floors = dated.filter(it => it == i or model.causes[it][i]).map(it => corrected[it])
    first = dated.first_where(it => story.lines[it].log == line.log) else panic("one is kept")
    if i < first {
      below = story.log(line.log).filter(it => it >= i)
      receipts = all.filter(it => story.lines[it].senders.any(sender => below.has(sender)))
      floors.push(min(corrected[first], receipts.map(it => shown[it]).min() else unlimited))
    }

    ceilings = story.machines.map(
      machine => model.most[story.lines.size + machine][i] - corrections[machine]
    )
    floor = floors.max() else panic("each line has one")
    expect shown[i]
      == if story.aheads.is_empty() { some(floor) } else { (ceilings + [floor]).min() }

    // Whatever the rule is, a line really got its clock's correction.
    if line.start is :date {
      wander = model.wanders[line.log]
      expect -wander <= shown[i] - corrected[i] < line.resolution + wander
    }
  }
}

fn expect_real(story: Story, message: Message) {
  expect story.lines[story.index_of(message.received)].senders.has(story.index_of(message.sent))
}

// Whether a message was sent by the line that received another, or by a later one of that log.
fn follows(message: Message, before: Message) -> Bool {
  message.sent.log == before.received.log and message.sent.line >= before.received.line
}

fn expect_circle(story: Story, circle: [Message]) {
  expect not circle.is_empty()
  for i, message in circle {
    expect_real(story, message)
    expect follows(circle[(i + 1) % circle.size], message)
  }
}

// What a step of a clash can say, going by the stamps at and around the ends of its messages.
fn most_shown_by(story: Story, step: Comparison, wanders: [Int]) -> Int {
  is_shared = story.machines[step.from] == story.machines[step.to]
  first = step.messages.first()
    else return if is_shared { 0 } else { story.max_skew else unlimited }
  last = step.messages[step.messages.size - 1]
  starts = story.log(step.from)[..first.sent.line + 1].filter_map(i => story.stamped_by(i)?.stamp)
  ends = story.log(step.to)[last.received.line..]
    .filter_map(i => story.stamped_by(i).map(line => line.stamp + line.resolution - 1))
  (ends.min() else unlimited) + wanders[step.to] - (starts.max() else 0)
}

fn expect_step(story: Story, step: Comparison, wanders: [Int]) {
  expect (step.messages.first()?.sent.log else step.from) == step.from
  expect (step.messages.last()?.received.log else step.to) == step.to
  expect not step.messages.is_empty()
    or story.max_skew is not none
    or story.machines[step.from] == story.machines[step.to]
  expect step.most == most_shown_by(story, step, wanders)
  for message in step.messages { expect_real(story, message) }
  for j in 1..step.messages.size { expect follows(step.messages[j], step.messages[j - 1]) }
}

fn expect_clash(story: Story, clash: Clash, wanders: [Int]) {
  steps = clash.comparisons
  expect steps.sum(step => step.most) < 0
  for i, step in steps {
    expect step.to == steps[(i + 1) % steps.size].from
    expect_step(story, step, wanders)
  }
}

// The steps lead from one clock to another, and the amounts that are printed can't lead back.
fn expect_misfit(story: Story, misfit: Misfit, wanders: [Int], printed: Str) {
  Misfit { from, to, comparisons: steps, .. } = misfit
  expect steps.map(step => step.from) + [to] == [from] + steps.map(step => step.to)
  for step in steps { expect_step(story, step, wanders) }

  closing = printed.lines().first_where(it => it.contains("by --ahead")) else panic("it's named")
  lead = (story.aheads.get(from) else 0) - (story.aheads.get(to) else 0)
  expect length_after(closing, "log{from}'s clock minus log{to}'s is ") == lead

  // Only the clock that the steps start from, before or after --max-skew, can make up for any of
  // it.
  wander = length_after(printed, "They still fall short, allowing for ") else 0
  expect wander == (misfit.wanderer.map(log => wanders[log]) else 0)
  if misfit.wanderer != from {
    expect steps[0].messages.is_empty() and misfit.wanderer == steps.get(1)?.from
  }

  expect steps.sum(step => step.most) + lead + wander < 0
}

// Each figure follows from what's printed with it, and wouldn't without any one `stamped` line.
fn expect_checkable(story: Story, printed: Str) {
  rows = printed.lines()
  for at, row in rows {
    figure = length_after(row, "is less than ") else continue
    wander = length_after(row, "allowing for ")
    expect wander != 0
    if wander is not none {
      expect row.ends_with(" of wander in {row.cut(' ').0} clock:")
    }

    below = rows[at + 1..]
    count = below.find_where(it => not it.starts_with("  ")) else below.size
    quotes = below[..count].map(it => read_quote(story, it))
    expect difference_shown(quotes) == figure - (wander else 0)
    for i, quote in quotes {
      if quote.label is "sent" | "received" { continue }
      expect quote.label == "stamped"
      expect difference_shown(quotes[..i] + quotes[i + 1..]) != difference_shown(quotes)
    }
  }
}

// A report says that two logs share a clock if, and only if, one of its steps rests on that.
fn expect_shared_clocks_named(story: Story, clash: Clash, printed: Str) {
  for step in clash.comparisons {
    expect printed.contains("\nlog{step.to}'s clock minus log{step.from}'s is 0s, by --machine.\n")
      == (step.messages.is_empty() and story.machines[step.from] == story.machines[step.to])
  }
}
