// These tests run the real main on a simulated machine, where today is 2027-03-01.
import random
import system
import zone
import server/scenarios { CommandResult, run_command, start_command, write_file }

// Runs a test's commands on a machine that has these files.
pub fn with_files(files: [(Str, [u8])], scene: fn()) {
  scenarios.run(main, autostart: false, files: files, scene)
}

// The same, for logs that are named a, b and c.
pub fn with_logs(a: Str, b: Str = "", c: Str = "", scene: fn()) {
  with_files([("a", a), ("b", b), ("c", c)], scene)
}

pub fn printed(lines: Str) -> CommandResult { CommandResult { stdout: "{lines}\n" } }

pub fn refused(message: Str) -> CommandResult {
  CommandResult { exit_code: 2, stderr: "timeline: {message}\n" }
}

pub fn contradicted(evidence: Str) -> CommandResult {
  CommandResult { exit_code: 1, stderr: "timeline: contradiction: {evidence}\n" }
}

// In these logs, dates are seconds since 1970, >x sends the message x, and <x receives it.
pub const arrows = "-f %s.%f -s m '>(.)' -r m '<(.)'"

// In these logs, dates are written out, and a message is asked for and got.
pub const asks = "-f '%F %T.%f' -s q 'ask id=([0-9]+)' -r q 'got id=([0-9]+)'"

test "logs in different formats are merged" with scenarios {
  a = "2026-12-31 23:59:58.250 one\n  trace\n2027-01-01 00:00:02.000 four"
  b = "Dec 31 23:59:59 two\r\nJan  1 00:00:01 three\r\n"
  with_logs(a, b, scene: () => {
    expect run_command("--format '%F %T.%f' a b --format '%b %e %T' c") == printed("""
      # 0 receipts matched to a send
      # a has 1 line with no date
      # b has no years, and is taken to start in 2026
      # b's clock minus a's is unknown, and is taken as 0s
      # c's clock minus a's is unknown, and is taken as 0s
      # ? marks a line that may have come before the one above it
      2026-12-31T23:59:58.250Z   a:1  2026-12-31 23:59:58.250 one
      2026-12-31T23:59:58.250Z   a:2    trace
      2026-12-31T23:59:59.000Z ? b:1  Dec 31 23:59:59 two
      2027-01-01T00:00:01.000Z   b:2  Jan  1 00:00:01 three
      2027-01-01T00:00:02.000Z ? a:3  2027-01-01 00:00:02.000 four
      """)
  })
}

// These are the pieces that a reader or a printer might drop, trim or take for an ending.
const awkward: List<Text> = [
  "",
  " ",
  "\t",
  "#",
  "?",
  "x\ry",
  "\0",
  "é",
  "\u{feff}",
  "\u{1b}[0m",
  "same",
]

data Entry { is_second_log: Bool, stamp: u8?, pieces: (u8, u8), ends_with_cr: Bool }

test "every line of the files is printed once, unchanged and in order" (entries: List<Entry>)
    with scenarios {
  var files: List<Text> = ["0 a\n", "0 b\n"], lines: List<List<Text>> = [["0 a"], ["0 b"]]
  for entry in entries {
    log = if entry.is_second_log { 1 } else { 0 }
    date = if entry.stamp is some(stamp) { "{stamp} " } else { "" }
    (first, second) = entry.pieces
    line = date + awkward[first % awkward.size] + awkward[second % awkward.size]
    lines[log].push(line)
    files[log].add(line + if entry.ends_with_cr { "\r\n" } else { "\n" })
  }

  with_logs(files[0], files[1], scene: () => {
    var shown: List<List<Text>> = [[], []]
    for row in run_command("-f %s a b").stdout.split('\n') {
      if row.is_empty() or row.starts_with("#") { continue }
      log = if row[27] == 'a' { 0 } else { 1 }
      label = "{["a", "b"][log]}:{shown[log].size + 1}"
      width = "a:{max(lines[0].size, lines[1].size)}".size
      shown[log].push(row[27..].strip_prefix("{label.pad_end(width)}  ") else panic("it's labeled"))
    }

    expect shown == lines
  })
}

test "a byte-order mark is dropped, and a last line needs no ending" with scenarios {
  with_logs("\u{feff}1 x\n\n1 x", scene: () => {
    expect run_command("-f %s a").stdout.ends_with(
      "a:1  1 x\n1970-01-01T00:00:01.000Z   a:2  \n1970-01-01T00:00:01.000Z   a:3  1 x\n"
    )
  })
}

test "a receipt isn't shown before its send, whatever the stamps say" with scenarios {
  with_logs("1 <x <y", "5 >x", scene: () => {
    expect run_command("{arrows} a b") == printed("""
      # 1 receipt matched to a send, 1 with no send
      # b's clock minus a's is at least 3s, and is taken as 3.001s
      1970-01-01T00:00:01.999Z   b:1  5 >x
      1970-01-01T00:00:01.999Z   a:1  1 <x <y
      """)
  })
}

test "a line that receives several messages waits for them all" with scenarios {
  with_logs("1 <x <y", "2 >x", "9 >y", () => {
    expect run_command("{arrows} a b c") == printed("""
      # 2 receipts matched to a send
      # b's clock minus a's is at least 0s, and is taken as 0.001s
      # c's clock minus a's is at least 7s, and is taken as 7.001s
      # ? marks a line that may have come before the one above it
      1970-01-01T00:00:01.999Z   b:1  2 >x
      1970-01-01T00:00:01.999Z ? c:1  9 >y
      1970-01-01T00:00:01.999Z   a:1  1 <x <y
      """)
  })
}

test "times have six places if any stamp has more than three" with scenarios {
  (digits, shown) = each(
    ("1", "100"),
    ("12", "120"),
    ("123", "123"),
    ("1234", "123400"),
    ("12345", "123450"),
    ("123456", "123456"),
    ("1234567", "123456"),
  )
  with_logs("1 coarse", "2 coarse\n3.{digits} fine\n4 coarse", scene: () => {
    expect run_command("{arrows} a b").stdout.contains("T00:00:03.{shown}Z   b:2")
  })
}

test "a log's own option replaces the common one, for that log alone" with scenarios {
  with_logs("10.000000 >x", "20.000000 <x", "30.000000 <x", () => {
    expect run_command("{arrows} --wander 1s a b --wander 5s c").stdout.contains("""
      # b's clock minus a's is at most 16s, and is taken as 0s
      # c's clock minus a's is at most 22s, and is taken as 0s
      """)
  })
}

test "long identifiers that differ at the end are different messages" with scenarios {
  id = "0123456789abcdef".repeat(20)
  with_logs("1 >{id}0", "2 <{id}0\n3 <{id}1", scene: () => {
    expect run_command("-f %s -s m '>(.+)' -r m '<(.+)' a b").stdout
      .starts_with("# 1 receipt matched to a send, 1 with no send\n")
  })
}

test "a line with no date may have been written at any time before the next date" with scenarios {
  a = "2026-12-31 10:00:00.000 ready\npanic: out of memory\n\tmain.go:88\n"
    + "2026-12-31 10:05:01.000 ready"
  b = "2026-12-31 10:02:00.000 app is healthy\n2026-12-31 10:05:00.000 app is down"
  with_logs(a, b, scene: () => {
    expect run_command("{asks} --max-skew 10ms a b") == printed("""
      # 0 receipts matched to a send
      # a has 2 lines with no date
      # b's clock minus a's is at least -0.01s and at most 0.01s, and is taken as 0s
      # ? marks a line that may have come before the one above it
      2026-12-31T10:00:00.000Z   a:1  2026-12-31 10:00:00.000 ready
      2026-12-31T10:00:00.000Z   a:2  panic: out of memory
      2026-12-31T10:00:00.000Z   a:3  \tmain.go:88
      2026-12-31T10:02:00.000Z ? b:1  2026-12-31 10:02:00.000 app is healthy
      2026-12-31T10:05:00.000Z   b:2  2026-12-31 10:05:00.000 app is down
      2026-12-31T10:05:01.000Z   a:4  2026-12-31 10:05:01.000 ready
      """)
  })
}

test "after a log's last date, a line may receive a message however late" with scenarios {
  a = "2026-12-31 10:00:00.000 ready\npanic: got id=7\n\tmain.go:88"
  b = "2026-12-31 10:04:59.000 ask id=7\n2026-12-31 10:05:30.000 timeout"
  with_logs(a, b, scene: () => {
    expect run_command("{asks} --max-skew 10ms a b") == printed("""
      # 1 receipt matched to a send
      # a has 2 lines with no date
      # b's clock minus a's is at least -0.01s and at most 0.01s, and is taken as 0s
      # ? marks a line that may have come before the one above it
      2026-12-31T10:00:00.000Z   a:1  2026-12-31 10:00:00.000 ready
      2026-12-31T10:04:59.000Z   b:1  2026-12-31 10:04:59.000 ask id=7
      2026-12-31T10:04:59.000Z   a:2  panic: got id=7
      2026-12-31T10:04:59.000Z   a:3  \tmain.go:88
      2026-12-31T10:05:30.000Z ? b:2  2026-12-31 10:05:30.000 timeout
      """)
  })
}

test "a receipt with no date bounds its clock by the next date" with scenarios {
  a = "2026-12-31 10:00:00.000 ready\npanic: got id=7\n2026-12-31 10:05:01.000 ready"
  with_logs(a, "2026-12-31 10:04:59.000 ask id=7", scene: () => {
    expect run_command("{asks} a b") == printed("""
      # 1 receipt matched to a send
      # a has 1 line with no date
      # b's clock minus a's is at least -2.001s, and is taken as 0s
      # ? marks a line that may have come before the one above it
      2026-12-31T10:00:00.000Z   a:1  2026-12-31 10:00:00.000 ready
      2026-12-31T10:04:59.000Z ? b:1  2026-12-31 10:04:59.000 ask id=7
      2026-12-31T10:04:59.000Z   a:2  panic: got id=7
      2026-12-31T10:05:01.000Z   a:3  2026-12-31 10:05:01.000 ready
      """)
  })
}

test "a send before its log's first date doesn't delay the receipt" with scenarios {
  a = "ask id=1\nstarting up\n2026-12-31 10:05:00.000 error\n\n  at boot.py:3"
  b = "2026-12-31 10:00:00.000 ready\n2026-12-31 10:01:00.000 got id=1\n"
    + "2026-12-31 10:02:00.000 idle\n2026-12-31 10:06:00.000 idle"
  with_logs(a, b, scene: () => {
    expect run_command("{asks} --max-skew 10ms a b") == printed("""
      # 1 receipt matched to a send
      # a has 4 lines with no date
      # b's clock minus a's is at least -0.01s and at most 0.01s, and is taken as 0s
      # ? marks a line that may have come before the one above it
      2026-12-31T10:00:00.000Z   b:1  2026-12-31 10:00:00.000 ready
      2026-12-31T10:01:00.000Z ? a:1  ask id=1
      2026-12-31T10:01:00.000Z   b:2  2026-12-31 10:01:00.000 got id=1
      2026-12-31T10:02:00.000Z   b:3  2026-12-31 10:02:00.000 idle
      2026-12-31T10:05:00.000Z ? a:2  starting up
      2026-12-31T10:05:00.000Z   a:3  2026-12-31 10:05:00.000 error
      2026-12-31T10:05:00.000Z   a:4  {""}
      2026-12-31T10:05:00.000Z   a:5    at boot.py:3
      2026-12-31T10:06:00.000Z   b:4  2026-12-31 10:06:00.000 idle
      """)
  })
}

test "names that differ in a letter outside ASCII are different identifiers" with scenarios {
  a = "2026-12-30 09:59:00.000 ask job=müller\n2026-12-30 10:00:05.000 ask job=möller\n"
  with_logs(a, "2026-12-30 10:00:00.000 reçu job=möller\n", scene: () => {
    received = "{each("re[çc]u", "re.u", "reçu")} job=([[:alnum:]]+)"
    expect run_command("-f '%F %T.%f' a -s q 'ask job=([[:alnum:]]+)' b -r q '{received}'")
      == printed("""
        # 1 receipt matched to a send
        # b's clock minus a's is at most -4.999s, and is taken as -4.999s
        2026-12-30T09:59:00.000Z   a:1  2026-12-30 09:59:00.000 ask job=müller
        2026-12-30T10:00:05.000Z   a:2  2026-12-30 10:00:05.000 ask job=möller
        2026-12-30T10:00:05.000Z   b:1  2026-12-30 10:00:00.000 reçu job=möller
        """)
  })
}

// The first letter of each, and how many follow it without a gap.
const alphabets: List<(Char, Int)> = [
  ('a', 26),
  ('à', 23),
  ('α', 17),
  ('а', 32),
  ('ա', 38),
  ('א', 27),
  ('ا', 20),
  ('क', 37),
  ('ก', 46),
  ('ა', 33),
  ('ぁ', 86),
  ('一', 20_000),
  ('가', 11_172),
  ('𐐨', 40),
]

test "in any alphabet, a receipt is shown below its own send" (seed: Int) with scenarios {
  var rng = random.new(seed)
  (first, count) = alphabets[rng.below(alphabets.size)]
  letters = List.filled_by(count, i => Char.of(u32(Int(first) + i)) else panic("it's a letter"))
  stem = List.filled_by(rng.below(4), _ => "{letters[rng.below(count)]}").join("")
  last = 1 + rng.below(count - 1)
  (other, name) = ("x{stem}{letters[rng.below(last)]}", "x{stem}{letters[last]}")
  with_logs("1 >{other}.\n9 >{name}.\n", "5 <{name}.\n", scene: () => {
    id = ["[[:alpha:]]+", "[[:alnum:]]+", `\w+`, "[x{first}-{letters[count - 1]}]+"][rng.below(4)]
    output = run_command("-f %s -s m '>({id})' -r m '<({id})' a b").stdout
    expect output.starts_with("# 1 receipt matched") and output.ends_with("b:1  5 <{name}.\n")
  })
}

test "an expression that isn't UTF-8 is a bad option" with scenarios {
  with_logs("1 x\n", scene: () => {
    latin_1 = system.decode_file_name(concat(["re", [0xe7], "u (.)"]))
    found = run_command("-f %s a {each("-s q", "-r q", "--date-in")} '{latin_1}'")
    expect found.exit_code == 2 and found.stderr.ends_with("it isn't UTF-8\n")
  })
}

test "the same words may mean a send in one log and a receipt in another" with scenarios {
  with_logs("1 -> 7", "5 -> 7", scene: () => {
    output = run_command("-f %s a -r call '-> (.)' b -s call '-> (.)'").stdout
    expect output.contains("# 1 receipt matched") and output.ends_with("a:1  1 -> 7\n")
  })
}

test "an identifier that two logs sent stops the merge, unless it's skipped" with scenarios {
  with_logs("1 >x", "2 >x", "3 <x", () => {
    expect run_command("{arrows} a b c") == refused("""
      two logs sent the identifier that a line received:
        sent     a:1: 1 >x
        sent     b:1: 2 >x
        received c:1: 3 <x
      Give each hop of a request, and its reply, a KIND of its own, or use --skip-ambiguous.
      """)
    expect run_command("{arrows} a b c --skip-ambiguous").stdout
      .starts_with("# 0 receipts matched to a send, 1 left out as ambiguous\n")
  })
}

test "a last line that's cut inside its seconds has no date" with scenarios {
  a = "2026-12-30 10:00:05.000 ask id=1\n2026-12-30 10:00:05.040 got id=2\n"
    + "2026-12-30 10:00:43.000 timeout\n"
  b = "2026-12-30 10:00:00.010 got id=1\n2026-12-30 10:00:00.030 ask id=2\n"
    + "2026-12-30 10:00:40.000 disk full\n2026-12-30 10:00:4"
  with_logs(a, b, scene: () => {
    expect run_command("{asks} a b") == printed("""
      # 2 receipts matched to a send
      # b has 1 line with no date
      # b's clock minus a's is at least -5.011s and at most -4.989s, and is taken as -5s
      2026-12-30T10:00:05.000Z   a:1  2026-12-30 10:00:05.000 ask id=1
      2026-12-30T10:00:05.010Z   b:1  2026-12-30 10:00:00.010 got id=1
      2026-12-30T10:00:05.030Z   b:2  2026-12-30 10:00:00.030 ask id=2
      2026-12-30T10:00:05.040Z   a:2  2026-12-30 10:00:05.040 got id=2
      2026-12-30T10:00:43.000Z   a:3  2026-12-30 10:00:43.000 timeout
      2026-12-30T10:00:45.000Z   b:3  2026-12-30 10:00:40.000 disk full
      2026-12-30T10:00:45.000Z   b:4  2026-12-30 10:00:4
      """)
  })
}

test "a log whose only date is cut has no dates" with scenarios {
  mark = each("", "\u{feff}")
  with_logs(
    "{mark}2026-12-30 10:00:4",
    "{mark}2026-12-30 10:00:40{each("\n", "\r\n", " ")}",
    scene: () => {
      expect run_command("-f '%F %T' a") == refused("no line of a has a date in the format given")
      expect run_command("-f '%F %T' b").stdout.contains("2026-12-30T10:00:40.000Z   b:1")
    },
  )
}

test "among seconds since 1970, a status code is no date" with scenarios {
  with_logs("1798624800.000 fetching\n404 not found\n1798624801.000 gave up\n", scene: () => {
    expect run_command("-f %s.%f a") == printed("""
      # 0 receipts matched to a send
      # a has 1 line with no date
      2026-12-30T10:00:00.000Z   a:1  1798624800.000 fetching
      2026-12-30T10:00:00.000Z   a:2  404 not found
      2026-12-30T10:00:01.000Z   a:3  1798624801.000 gave up
      """)
  })
}

// The options for a log, and how it writes the start of a line.
const layouts: List<(Text, Text)> = [
  ("-f '%F %T.%f'", "%F %T.250"),
  ("-f %FT%T%z", "%FT%T+01:30"),
  ("-f '%a %b %e %T %Y'", "%a %b %e %T %Y"),
  ("-f '%R %d/%m/%y'", "%R %d/%m/%y"),
  ("-f '%b %e %T' --near 2026-06-01 --zone +01:00", "%b %e %T"),
  ("-f %Y%m%d%H%M%S", "%Y%m%d%H%M%S"),
  ("-f %s.%f", "%s.250"),
  ("-f '%F %T' --date-in 'at=([0-9-]+ [0-9:]+)'", "at=%F %T"),
]

fn row_times(output: Str) -> List<Text> {
  output.lines().filter(row => not row.starts_with("#")).map(row => copy row.cut(' ').0)
}

test "wherever a log is cut, its last line has its own time or no date" (seed: Int) with scenarios {
  var rng = random.new(seed)
  (options, layout) = layouts[rng.below(layouts.size)]
  moment = Moment.from_seconds(1_770_000_000 + rng.below(20_000_000))
  above = ["", "\u{feff}"][rng.below(2)]
    + zone.format(layout, moment)
    + " one"
    + ["\n", "\r\n"][rng.below(2)]
  date = zone.format(layout, moment + 1m + 1s * rng.below(100_000))
  line = "{date} id=12"
  kept = line[..1 + rng.below(line.size)]
  with_logs("{above}{date}\n", above + kept, scene: () => {
    times = row_times(run_command("{options} a").stdout)
    expect times.size == 2 and times[0] < times[1]
    found = run_command("{options} b")
    if kept.size > date.size {
      expect row_times(found.stdout) == times
    } else if kept.ends_with(".") or kept.ends_with("+01:") {
      expect found.exit_code == 2 and found.stderr.contains("'{kept.last_bytes(1)}' is left over")
    } else {
      expect row_times(found.stdout) == [times[0], times[0]]
      expect found.stdout.contains("# b has 1 line with no date\n")
    }
  })
}

test "among long %s stamps, a line with a shorter number is like one with a word" (seed: Int)
    with scenarios {
  var rng = random.new(seed)
  (format, start, end) = [
    ("%s", "", ""),
    ("%s.%f", "", ".123456789"),
    ("[%s.%f]", "[", ".5]"),
    ("web1 %s", "web1 ", ""),
    ("%z %s", "+0100 ", ""),
  ][rng.below(5)]
  stamp = [100_000_000, 999_999_998, 1_798_624_800][rng.below(3)]
  var numbers: List<Text> = [0, 1, 2].map(i => "{start}{stamp + i}{end} up\n"), words = copy numbers
  for _ in 0..1 + rng.below(3) {
    at = rng.below(numbers.size + 1)
    short = [99_999_999, rng.below(Int(10).pow(1 + rng.below(8)))][rng.below(2)]
    rest = [end, "{end} rows of 1234567890", ": not found", ".0.0.1", "ms"][rng.below(5)]
    numbers.insert(at, "{start}{short}{rest}\n")
    words.insert(at, "word\n")
  }

  with_logs(numbers.join(""), words.join(""), scene: () => {
    found = run_command("-f '{format}' a").stdout
    expect row_times(found) == row_times(run_command("-f '{format}' b").stdout)
    expect found.contains("# a has {numbers.size - 3} line")
  })
}

test "a bad date is shown, and nothing is merged" with scenarios {
  with_logs("2027-02-30 00:00 x", "2027-01-01 00:00:30 x", "Feb 29 00:00 x", () => {
    expect run_command("-f '%F %R' a")
      == refused("the date is impossible:\n  a:1: 2027-02-30 00:00 x")
    expect run_command("-f '%F %R' b")
      == refused("':30' is left over after the date:\n  b:1: 2027-01-01 00:00:30 x")
    expect run_command("-f '%F %R' c") == refused("no line of c has a date in the format given")
    expect run_command("-f '%b %e %R' c") == refused(
      "the date is impossible in 2027. If that's the wrong year, use --near:\n  c:1: Feb 29 00:00 x"
    )
    expect run_command("-f '%b %e %R' c --near 2024-01-01").stdout.contains("2024-02-29T00:00")
  })
}

test "a format is refused if strptime would ignore part of the date" with scenarios {
  with_logs("2027-01-05 01:00:00 PM x", "2027-01-05 200 10:00 x", scene: () => {
    expect run_command("-f '%F %T %p' a")
      == refused("the format '%F %T %p' has %p, so it needs a 12-hour clock, such as %I")
    expect run_command("-f '%F %j %R' b")
      == refused("the format '%F %j %R' gives part of the date or time twice")
  })
}

test "a zone's name may be in brackets, as in PHP's error log" with scenarios {
  warning = "[31-Dec-2026 10:00:00 UTC] PHP Warning: x"
  a = "{warning}\n[31-Dec-2026 10:00:05 Atlantic/Reykjavik] PHP Fatal error: y[0]"
  b = "{warning}\n[31-Dec-2026 15:30:05 +05:30] PHP Warning: y"
  with_logs(a, b, scene: () => {
    expect run_command("a -f '[%d-%b-%Y %T %Z]'") == printed("""
      # 0 receipts matched to a send
      2026-12-31T10:00:00.000Z   a:1  [31-Dec-2026 10:00:00 UTC] PHP Warning: x
      2026-12-31T10:00:05.000Z   a:2  [31-Dec-2026 10:00:05 Atlantic/Reykjavik] PHP Fatal error: y[0]
      """)
    expect run_command("b -f '[%d-%b-%Y %T %Z]'") == refused(
      "'+05:30]' is left over after the date:\n  b:2: [31-Dec-2026 15:30:05 +05:30] PHP Warning: y"
    )
  })
}

test "a date may be in the middle of its line" with scenarios {
  with_logs("::1 [06/Jan/2027:06:00:00 +0100] GET [x]\n  [trace]", scene: () => {
    brackets = `--date-in '\[([^]]*)]'`
    expect run_command("a {brackets} -f '%d/%b/%Y:%T %z'") == printed("""
      # 0 receipts matched to a send
      # a has 1 line with no date
      2027-01-06T05:00:00.000Z   a:1  ::1 [06/Jan/2027:06:00:00 +0100] GET [x]
      2027-01-06T05:00:00.000Z   a:2    [trace]
      """)
    expect run_command("a {brackets} -f %d/%b/%Y:%T").stderr.contains("' +0100' is left over")
  })
}

test "a time that can't be shown is refused" with scenarios {
  with_logs("9999-12-31 23:30-01\n", "0000-01-01 00:30+01\n", scene: () => {
    expect run_command("-f '%F %R%z' b")
      == refused("the corrected time is outside the years 0 to 9999:\n  b:1: 0000-01-01 00:30+01")
    expect run_command("-f '%F %R%z' a")
      == refused("the corrected time is outside the years 0 to 9999:\n  a:1: 9999-12-31 23:30-01")
  })
}

test "mistakes on the command line" with scenarios {
  with_logs("", scene: () => {
    expect run_command("") == refused("name at least one log, or see --help")
    expect run_command("a -f '%F %T' b") == refused("b needs a --format")
    expect run_command("a -f %T") == refused("the format '%T' needs a month and a day")
    expect run_command("-f %s a ./a") == refused("a and ./a are the same log")
    expect run_command("-f %s a b a") == refused("a and a are the same log")
    expect run_command("-f %s -s m id a")
      == refused("can't use the expression 'id': it needs exactly one group in parentheses")
    expect run_command("-f %s --wander=-1s a")
      == refused("--wander has to be a length of time, such as 250ms, 30s or 1h30m (see --help)")
    expect run_command("-f %s a --zone Berlin") == refused(
      "the zone 'Berlin' isn't an IANA name, such as Europe/Berlin, "
        + "or an offset of less than a day, such as +05:30"
    )
    expect run_command("-f %s x") == refused("x: no such file or folder")
    expect run_command("--help").stdout.contains("--format FORMAT")
    expect run_command("--help").stdout.contains("--ahead DURATION")
    expect run_command("--help").stdout.contains("--sent KIND REGEX      a matching line sent")
  })
}

test "a reader that goes away ends the tool with 141" with scenarios {
  with_logs("1 x", scene: () => {
    process = start_command("-f %s a")
    process.close_output()
    expect process.wait_for_exit(1m) == 141
  })
}

test "a syslog gets its year from an access log that has offsets" with scenarios {
  a = "\u{feff}10.0.0.1 - - [01/Jan/2027:00:59:58 +0100] \"GET /pay\" 200\r\n"
    + "10.0.0.1 - - [01/Jan/2027:01:00:05 +0100] \"GET /pay\" 502\r\n"
  with_logs(a, "Dec 31 23:59:50 db: checkpoint\nJan  1 00:00:02 db: disk full\n", scene: () => {
    command = `--max-skew 1s a --date-in '\[([^]]*)]' -f '%d/%b/%Y:%T %z' b -f '%b %e %T'`
    expect run_command(command) == printed("""
      # 0 receipts matched to a send
      # b has no years, and is taken to start in 2026
      # b's clock minus a's is at least -1s and at most 1s, and is taken as 0s
      2026-12-31T23:59:50.000Z   b:1  Dec 31 23:59:50 db: checkpoint
      2026-12-31T23:59:58.000Z   a:1  10.0.0.1 - - [01/Jan/2027:00:59:58 +0100] "GET /pay" 200
      2027-01-01T00:00:02.000Z   b:2  Jan  1 00:00:02 db: disk full
      2027-01-01T00:00:05.000Z   a:2  10.0.0.1 - - [01/Jan/2027:01:00:05 +0100] "GET /pay" 502
      """)
  })
}

test "the heading counts receipts that are matched, unsent and ambiguous, and no retries"
    with scenarios {
  a = "2026-12-30 10:00:00.000 ask id=1\n2026-12-30 10:00:02.000 ask id=1 again\n"
    + "2026-12-30 10:00:03.000 ask id=2\n"
  c = "2026-12-30 10:00:01.000 got id=1\n2026-12-30 10:00:05.000 got id=2\n"
    + "2026-12-30 10:00:06.000 got id=9\n"
  with_logs(a, "2026-12-30 10:00:04.000 ask id=2\n", c, () => {
    expect run_command("{asks} --max-skew 100ms --skip-ambiguous a b c") == printed("""
      # 1 receipt matched to a send, 1 with no send, 1 left out as ambiguous
      # b's clock minus a's is at least -0.1s and at most 0.1s, and is taken as 0s
      # c's clock minus a's is at least -0.1s and at most 0.1s, and is taken as 0s
      2026-12-30T10:00:00.000Z   a:1  2026-12-30 10:00:00.000 ask id=1
      2026-12-30T10:00:01.000Z   c:1  2026-12-30 10:00:01.000 got id=1
      2026-12-30T10:00:02.000Z   a:2  2026-12-30 10:00:02.000 ask id=1 again
      2026-12-30T10:00:03.000Z   a:3  2026-12-30 10:00:03.000 ask id=2
      2026-12-30T10:00:04.000Z   b:1  2026-12-30 10:00:04.000 ask id=2
      2026-12-30T10:00:05.000Z   c:2  2026-12-30 10:00:05.000 got id=2
      2026-12-30T10:00:06.000Z   c:3  2026-12-30 10:00:06.000 got id=9
      """)
  })
}

test "a last line that's cut at the . before its fraction stops the run" with scenarios {
  with_logs("2026-12-30 10:00:40.000 disk full\n2026-12-30 10:00:41.", scene: () => {
    expect run_command("-f '%F %T.%f' a")
      == refused("'.' is left over after the date:\n  a:2: 2026-12-30 10:00:41.")
  })
}
