// Local times, which are read by --zone.
import server/scenarios { run_command }
import /src/main { printed, refused, with_logs }

test "a zone that's given isn't clock error, for --max-skew either" with scenarios {
  a = "2026-12-30 15:30:00.000 one"
  with_logs(a, "2026-12-30 10:00:00.200 two", "2026-12-30 02:00:00.600 three", () => {
    logs = "a --machine m --zone +05:30 b --machine m c --zone -08:00"
    expect run_command("-f '%F %T.%f' --max-skew 1s {logs}") == printed("""
      # 0 receipts matched to a send
      # b has the same clock as a
      # c's clock minus a's is at least -1s and at most 1s, and is taken as 0s
      # ? marks a line that may have come before the one above it
      2026-12-30T10:00:00.000Z   a:1  2026-12-30 15:30:00.000 one
      2026-12-30T10:00:00.200Z   b:1  2026-12-30 10:00:00.200 two
      2026-12-30T10:00:00.600Z ? c:1  2026-12-30 02:00:00.600 three
      """)
  })
}

test "the end of summer time isn't wander, and the repeated hour's lines are counted"
    with scenarios {
  b = "Oct 25 01:59:00 one\nOct 25 02:50:00 two\nOct 25 02:10:00 three\nOct 25 02:55:00 four\n"
    + "Oct 25 03:00:00 five"
  with_logs("2026-10-25T01:00:30+00:00 backup failed", b, scene: () => {
    command = "--machine m --zone Europe/Berlin a -f %FT%T%z b -f '%b %e %T'"
    expect run_command(command) == printed("""
      # 0 receipts matched to a send
      # b has no years, and is taken to start in 2026
      # b has 3 lines whose local time came twice
      # b has the same clock as a
      2026-10-24T23:59:00.000Z   b:1  Oct 25 01:59:00 one
      2026-10-25T00:50:00.000Z   b:2  Oct 25 02:50:00 two
      2026-10-25T01:00:30.000Z   a:1  2026-10-25T01:00:30+00:00 backup failed
      2026-10-25T01:10:00.000Z   b:3  Oct 25 02:10:00 three
      2026-10-25T01:55:00.000Z   b:4  Oct 25 02:55:00 four
      2026-10-25T02:00:00.000Z   b:5  Oct 25 03:00:00 five
      """)
  })
}

test "times that came twice are counted after the lines with no date, and without them"
    with scenarios {
  with_logs("2026-10-25 02:00:10 one\n  trace\n2026-10-25 01:59:50 two", scene: () => {
    expect run_command("a -f '%F %T' --zone Europe/Berlin").stdout.contains("""
      # a has 1 line with no date
      # a has 1 line whose local time came twice
      # a goes back by 20s, so its clock wanders at least that much
      """)
  })
}

test "a local time that the zone skipped is impossible" with scenarios {
  with_logs("2026-03-29 01:59:59 one\n2026-03-29 02:30:00 two", scene: () => {
    expect run_command("a -f '%F %T' --zone Europe/Berlin")
      == refused("the date is impossible:\n  a:2: 2026-03-29 02:30:00 two")
  })
}
