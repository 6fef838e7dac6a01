// The tests here and in commands/ run the real main on a simulated machine, where today is
// 2027-03-01. This file has their helpers, and the tests of files, printing and the command line.
import server/scenarios { CommandResult, run_command, start_command }

// Runs a test's commands on a machine that has these files.
pub fn with_files(files: [(Str, [u8])], scene: fn()) {
  scenarios.run(main, autostart: false, files: files, scene)
}

// The same, for logs that are named a, b and c.
pub fn with_logs(a: Str, b: Str = "", c: Str = "", scene: fn()) {
  with_files([("a", a), ("b", b), ("c", c)], scene)
}

pub fn printed(lines: Str) -> CommandResult { CommandResult { stdout: "{lines}\n" } }

pub fn refused(message: Str) -> CommandResult {
  CommandResult { exit_code: 2, stderr: "timeline: {message}\n" }
}

pub fn contradicted(evidence: Str) -> CommandResult {
  CommandResult { exit_code: 1, stderr: "timeline: contradiction: {evidence}\n" }
}

// In these logs, dates are seconds since 1970, >x sends the message x, and <x receives it.
pub const arrows = "-f %s.%f -s m '>(.)' -r m '<(.)'"

// In these logs, dates are written out, and a message is asked for and got.
pub const asks = "-f '%F %T.%f' -s q 'ask id=([0-9]+)' -r q 'got id=([0-9]+)'"

test "logs in different formats are merged" with scenarios {
  a = "2026-12-31 23:59:58.250 one\n  trace\n2027-01-01 00:00:02.000 four"
  b = "Dec 31 23:59:59 two\r\nJan  1 00:00:01 three\r\n"
  with_logs(a, b, scene: () => {
    expect run_command("--format '%F %T.%f' a b --format '%b %e %T' c") == printed("""
      # 0 receipts matched to a send
      # a has 1 line with no date
      # b has no years, and is taken to start in 2026
      # b's clock minus a's is unknown, and is taken as 0s
      # c's clock minus a's is unknown, and is taken as 0s
      # ? marks a line that may have come before the one above it
      2026-12-31T23:59:58.250Z   a:1  2026-12-31 23:59:58.250 one
      2026-12-31T23:59:58.250Z   a:2    trace
      2026-12-31T23:59:59.000Z ? b:1  Dec 31 23:59:59 two
      2027-01-01T00:00:01.000Z   b:2  Jan  1 00:00:01 three
      2027-01-01T00:00:02.000Z ? a:3  2027-01-01 00:00:02.000 four
      """)
  })
}

// These are the pieces that a reader or a printer might drop, trim or take for an ending.
const awkward: List<Text> = [
  "",
  " ",
  "\t",
  "#",
  "?",
  "x\ry",
  "\0",
  "é",
  "\u{feff}",
  "\u{1b}[0m",
  "same",
]

data Entry { is_second_log: Bool, stamp: u8?, pieces: (u8, u8), ends_with_cr: Bool }

test "every line of the files is printed once, unchanged and in order" (entries: List<Entry>)
    with scenarios {
  var files: List<Text> = ["0 a\n", "0 b\n"], lines: List<List<Text>> = [["0 a"], ["0 b"]]
  for entry in entries {
    log = if entry.is_second_log { 1 } else { 0 }
    date = if entry.stamp is some(stamp) { "{stamp} " } else { "" }
    (first, second) = entry.pieces
    line = date + awkward[first % awkward.size] + awkward[second % awkward.size]
    lines[log].push(line)
    files[log].add(line + if entry.ends_with_cr { "\r\n" } else { "\n" })
  }

  with_logs(files[0], files[1], scene: () => {
    var shown: List<List<Text>> = [[], []]
    for row in run_command("-f %s a b").stdout.split('\n') {
      if row.is_empty() or row.starts_with("#") { continue }
      log = if row[27] == 'a' { 0 } else { 1 }
      label = "{["a", "b"][log]}:{shown[log].size + 1}"
      width = "a:{max(lines[0].size, lines[1].size)}".size
      shown[log].push(row[27..].strip_prefix("{label.pad_end(width)}  ") else panic("it's labeled"))
    }

    expect shown == lines
  })
}

test "a byte-order mark is dropped, and a last line needs no ending" with scenarios {
  with_logs("\u{feff}1 x\n\n1 x", scene: () => {
    expect run_command("-f %s a").stdout.ends_with(
      "a:1  1 x\n1970-01-01T00:00:01.000Z   a:2  \n1970-01-01T00:00:01.000Z   a:3  1 x\n"
    )
  })
}

test "times have six places if any stamp has more than three" with scenarios {
  (digits, shown) = each(
    ("1", "100"),
    ("12", "120"),
    ("123", "123"),
    ("1234", "123400"),
    ("12345", "123450"),
    ("123456", "123456"),
    ("1234567", "123456"),
  )
  with_logs("1 coarse", "2 coarse\n3.{digits} fine\n4 coarse", scene: () => {
    expect run_command("{arrows} a b").stdout.contains("T00:00:03.{shown}Z   b:2")
  })
}

test "a reader that goes away ends the tool with 141" with scenarios {
  with_logs("1 x", scene: () => {
    process = start_command("-f %s a")
    process.close_output()
    expect process.wait_for_exit(1m) == 141
  })
}

test "a log's own option replaces the common one, for that log alone" with scenarios {
  with_logs("10.000000 >x", "20.000000 <x", "30.000000 <x", () => {
    expect run_command("{arrows} --wander 1s a b --wander 5s c").stdout.contains("""
      # b's clock minus a's is at most 16s, and is taken as 0s
      # c's clock minus a's is at most 22s, and is taken as 0s
      """)
  })
}

test "mistakes on the command line" with scenarios {
  with_logs("", scene: () => {
    expect run_command("") == refused("name at least one log, or see --help")
    expect run_command("a -f '%F %T' b") == refused("b needs a --format")
    expect run_command("a -f %T") == refused("the format '%T' needs a month and a day")
    expect run_command("-f %s a ./a") == refused("a and ./a are the same log")
    expect run_command("-f %s a b a") == refused("a and a are the same log")
    expect run_command("-f %s -s m id a")
      == refused("can't use the expression 'id': it needs exactly one group in parentheses")
    expect run_command("-f %s --wander=-1s a")
      == refused("--wander has to be a length of time, such as 250ms, 30s or 1h30m (see --help)")
    expect run_command("-f %s a --zone Berlin") == refused(
      "the zone 'Berlin' isn't an IANA name, such as Europe/Berlin, "
        + "or an offset of less than a day, such as +05:30"
    )
    expect run_command("-f %s x") == refused("x: no such file or folder")
    expect run_command("--help").stdout.contains("--format FORMAT")
    expect run_command("--help").stdout.contains("--ahead DURATION")
    expect run_command("--help").stdout.contains("--sent KIND REGEX      a matching line sent")
  })
}
