// Logs that share a clock, by --machine.
import server/scenarios { run_command }
import /src/main { arrows, asks, contradicted, printed, with_files, with_logs }

// In these logs, a is a web server that queries a database.
pub const web_log = "2026-12-30 10:00:00.000 query id=1\n2026-12-30 10:00:00.040 result id=1\n"
pub const queries = "-f '%F %T.%f' a -s q 'query id=([0-9]+)' -r r 'result id=([0-9]+)'"
pub const answers = "-r q 'start id=([0-9]+)' -s r 'done id=([0-9]+)'"

test "a log with no messages is corrected along with the rest of its machine" with scenarios {
  a = web_log + "2026-12-30 10:00:05.000 query id=2\n2026-12-30 10:00:15.000 timeout id=2"
  b = "2026-12-30 10:00:41.010 start id=1\n2026-12-30 10:00:41.030 done id=1\n"
    + "2026-12-30 10:00:46.010 start id=2\n2026-12-30 10:00:48.300 worker was killed"
  with_logs(a, b, "Dec 30 10:00:48 kernel: Out of memory", () => {
    expect run_command("{queries} b --machine db {answers} c --machine db -f '%b %e %T'")
      == printed("""
        # 3 receipts matched to a send
        # b's clock minus a's is at least 40.989s and at most 41.011s, and is taken as 41s
        # c has no years, and is taken to start in 2026
        # c has the same clock as b
        # ? marks a line that may have come before the one above it
        2026-12-30T10:00:00.000Z   a:1  2026-12-30 10:00:00.000 query id=1
        2026-12-30T10:00:00.010Z   b:1  2026-12-30 10:00:41.010 start id=1
        2026-12-30T10:00:00.030Z   b:2  2026-12-30 10:00:41.030 done id=1
        2026-12-30T10:00:00.040Z   a:2  2026-12-30 10:00:00.040 result id=1
        2026-12-30T10:00:05.000Z   a:3  2026-12-30 10:00:05.000 query id=2
        2026-12-30T10:00:05.010Z   b:3  2026-12-30 10:00:46.010 start id=2
        2026-12-30T10:00:07.000Z   c:1  Dec 30 10:00:48 kernel: Out of memory
        2026-12-30T10:00:07.300Z ? b:4  2026-12-30 10:00:48.300 worker was killed
        2026-12-30T10:00:15.000Z   a:4  2026-12-30 10:00:15.000 timeout id=2
        """)
  })
}

test "a machine is bounded by all its logs together, and one may be in local time" with scenarios {
  files: [(Str, [u8])] = [
    ("lb", "2026-07-01 12:00:00.000 ask id=1\n2026-07-01 12:00:00.100 answer id=1"),
    ("syslog", "Jul  1 07:59:57 kernel: link down"),
    ("in", "2026-07-01 11:59:55.020 got id=1"),
    ("out", "2026-07-01 11:59:55.060 sent id=1"),
  ]
  command = "-f '%F %T.%f' lb -s q 'ask id=([0-9]+)' -r r 'answer id=([0-9]+)' "
    + "syslog --machine app --zone America/New_York -f '%b %e %T' "
    + "in --machine app -r q 'got id=([0-9]+)' out --machine app -s r 'sent id=([0-9]+)'"
  with_files(files, () => {
    expect run_command(command) == printed("""
      # 2 receipts matched to a send
      # syslog has no years, and is taken to start in 2026
      # syslog's clock minus lb's is at least -5.041s and at most -4.979s, and is taken as -5.01s
      # in has the same clock as syslog
      # out has the same clock as syslog
      2026-07-01T12:00:00.000Z   lb:1      2026-07-01 12:00:00.000 ask id=1
      2026-07-01T12:00:00.030Z   in:1      2026-07-01 11:59:55.020 got id=1
      2026-07-01T12:00:00.070Z   out:1     2026-07-01 11:59:55.060 sent id=1
      2026-07-01T12:00:00.100Z   lb:2      2026-07-01 12:00:00.100 answer id=1
      2026-07-01T12:00:02.010Z   syslog:1  Jul  1 07:59:57 kernel: link down
      """)
  })
}

test "a log with no years follows its own machine's clock, however wrong that is" with scenarios {
  b = "2000-01-01 00:00:10.010 start id=1\n2000-01-01 00:00:10.030 done id=1"
  with_logs(web_log, b, "Jan  1 00:00:12 kernel: rtc battery is flat", () => {
    command = "{queries} b --machine box {answers} c --machine box -f '%b %e %T'"
    expect run_command(command) == printed("""
      # 2 receipts matched to a send
      # b's clock minus a's is at least -851939990.011s and at most -851939989.989s, and is taken as -851939990s
      # c has no years, and is taken to start in 2000
      # c has the same clock as b
      2026-12-30T10:00:00.000Z   a:1  2026-12-30 10:00:00.000 query id=1
      2026-12-30T10:00:00.010Z   b:1  2000-01-01 00:00:10.010 start id=1
      2026-12-30T10:00:00.030Z   b:2  2000-01-01 00:00:10.030 done id=1
      2026-12-30T10:00:00.040Z   a:2  2026-12-30 10:00:00.040 result id=1
      2026-12-30T10:00:02.000Z   c:1  Jan  1 00:00:12 kernel: rtc battery is flat
      """)
  })
}

test "a step back in one log lets the whole machine's clock wander" with scenarios {
  a = "2026-12-30 10:00:05.000 four\n2026-12-30 10:00:04.600 five"
  b = "2026-12-30 10:00:01.000 one\n2026-12-30 10:00:02.000 three"
  with_logs(a, b, "2026-12-30 10:00:01.300 two", () => {
    expect run_command("-f '%F %T.%f' --machine m a b c") == printed("""
      # 0 receipts matched to a send
      # a goes back by 0.4s, so its clock wanders at least that much
      # b has the same clock as a
      # c has the same clock as a
      # ? marks a line that may have come before the one above it
      2026-12-30T10:00:01.000Z   b:1  2026-12-30 10:00:01.000 one
      2026-12-30T10:00:01.300Z ? c:1  2026-12-30 10:00:01.300 two
      2026-12-30T10:00:02.000Z   b:2  2026-12-30 10:00:02.000 three
      2026-12-30T10:00:05.000Z   a:1  2026-12-30 10:00:05.000 four
      2026-12-30T10:00:05.000Z   a:2  2026-12-30 10:00:04.600 five
      """)
  })
}

test "a message between a machine's own logs may be a contradiction" with scenarios {
  with_logs("2026-12-30 10:00:05.000 ask id=1", "2026-12-30 10:00:03.000 got id=1", scene: () => {
    expect run_command("{asks} --machine m a b {each("", "--max-skew 0s")}") == contradicted("""
      these differences between clocks have to add up to 0, and can't.
      a's clock minus b's is 0s, by --machine.
      b's clock minus a's is less than -1.999s:
        sent     a:1: 2026-12-30 10:00:05.000 ask id=1
        received b:1: 2026-12-30 10:00:03.000 got id=1
      If a clock drifted or was set during its log, allow for that with --wander.
      """)
    expect run_command("{asks} --machine m a --wander 2s b").exit_code == 0
  })
}

test "a log may have a machine of its own, and a machine's name isn't a log's" with scenarios {
  with_logs("1 x", "2 x", "3 x", () => {
    expect run_command(
      "-f %s {each("--machine m a b --machine n c", "a --machine b b c --machine b")}"
    ).stdout
      .contains("""
        # b's clock minus a's is unknown, and is taken as 0s
        # c has the same clock as a
        """)
  })
}

test "an identifier that two logs sent is ambiguous, even on one machine" with scenarios {
  with_logs("1 >x", "2 >x", "3 <x", () => {
    found = run_command("{arrows} a --machine m b --machine m c")
    expect found.exit_code == 2 and found == run_command("{arrows} a b c")
  })
}
