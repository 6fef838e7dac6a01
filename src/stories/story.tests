// A story says what really happened on some machines, and writes the logs that they would have.
import time
import /src/formats { DateFormat }
import /src/merge { Place }
import /src/patterns { Expression }
import /src/settings { Rule, Settings }
import /src/sources { Source }
import /src/timeline { Assumptions, Timeline }

const today = time.Date { year: 2027, month: 1, day: 6 }

// A line, with its times in microseconds.
pub data Line {
  log: Size,
  real_time: Int,
  clock_error: Int,  // what its log's clock read then, minus the real time
  stamp: Int,
  resolution: Int,
  senders: List<Size>,  // the lines whose messages this one receives. Each sends its own index.
  start: Start = :date,
}

// What a line's text starts with. Only a date shows its stamp.
pub type Start = date | indent | word

// The lines of all the logs, in the order that they were written. Each log has a machine, which is
// numbered by its first log, and a --wander. Some have an --ahead.
pub data Story {
  lines: List<Line>,
  machines: List<Size>,
  wanders: List<Int>,
  max_skew: Int?,
  aheads: Map<Size, Int> = Map(),
}

pub fn Story.log_count(self) -> Int { @wanders.size }

// The indexes of a log's lines.
pub fn Story.log(self, log: Int) -> List<Int> {
  List.filled_by(@lines.size, i => i).filter(i => @lines[i].log == log)
}

pub fn Story.index_of(self, place: Place) -> Int { @log(place.log)[place.line] }

// The line whose stamp a line is known by: itself, or the one that it's indented under.
pub fn Story.stamped_by(self, index: Int) -> Line? {
  above = @log(@lines[index].log).filter(it => it <= index).map(it => @lines[it])
  line = try above.last_where(it => it.start is not :indent)
  if line.start is :date { line } else { none }
}

// The machines whose corrections aren't to be chosen.
pub fn Story.aheads_by_machine(self) -> Map<Size, Int> {
  var aheads = Map<Size, Int>()
  aheads[0] = 0
  for log, amount in @aheads { aheads[@machines[log]] = amount }
  aheads
}

pub fn largest_on_machine(wanders: [Int], machines: [Size], log: Int) -> Int {
  List
      .filled_by(wanders.size, it => if machines[it] == machines[log] { wanders[it] } else { 0 })
      .max()
    else panic("there's a log")
}

// Whether messages lead from one log's machine to another's, directly or through others.
fn Story.reaches(self, from: Size, to: Size) -> Bool {
  var reached = Set.of([@machines[from]])
  for _ in @machines {
    for line in @lines {
      if line.senders.any(it => reached.has(@machines[@lines[it].log])) {
        reached.add(@machines[line.log])
      }
    }
  }

  reached.has(@machines[to])
}

pub fn Story.goes_both_ways(self, a: Size, b: Size) -> Bool { @reaches(a, b) and @reaches(b, a) }

pub fn Story.text(self, index: Int) -> List<u8> {
  line = @lines[index]
  places = match line.resolution {
    1 => 6
    10 => 5
    100 => 4
    1000 => 3
    else => 2
  }

  receipts = line.senders.map(sender => " <{sender}").join("")
  start = match line.start {
    :date => "1.{(line.stamp / line.resolution).zero_pad(places)} "
    :indent => [" ", "\t", "    at "][index % 3]
    :word => "panic: "
  }

  concat(["{start}>{index}{receipts}"])
}

pub fn Story.sources(self) -> List<Source> {
  format = DateFormat.parse("%s.%f")
  rules: List<Rule> = [
    Rule { role: :sent, kind: "m", expression: Expression.parse(">([0-9]+)") },
    Rule { role: :received, kind: "m", expression: Expression.parse("<([0-9]+)") },
  ]
  List.filled_by(@log_count(), log => Source {
    name: "log{log}",
    lines: @log(log).map(i => @text(i)),
    format,
    settings: Settings {
      rules,
      machine: if @machines.count(it => it == @machines[log]) > 1 {
        "m{@machines[log]}"
      } else {
        none
      },
      wander: 1us * @wanders[log],
      ahead: @aheads.get(log).map(amount => 1us * amount),
    },
  })
}

pub fn Story.timeline(self) -> Timeline {
  Timeline.of(@sources(), Assumptions { today, max_skew: @max_skew.map(skew => 1us * skew) })
}
