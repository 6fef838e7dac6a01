// Reading dates, and refusing bad ones.
import server/scenarios { run_command }
import /src/main { printed, refused, with_logs }

test "a date may be in the middle of its line" with scenarios {
  with_logs("::1 [06/Jan/2027:06:00:00 +0100] GET [x]\n  [trace]", scene: () => {
    brackets = `--date-in '\[([^]]*)]'`
    expect run_command("a {brackets} -f '%d/%b/%Y:%T %z'") == printed("""
      # 0 receipts matched to a send
      # a has 1 line with no date
      2027-01-06T05:00:00.000Z   a:1  ::1 [06/Jan/2027:06:00:00 +0100] GET [x]
      2027-01-06T05:00:00.000Z   a:2    [trace]
      """)
    expect run_command("a {brackets} -f %d/%b/%Y:%T").stderr.contains("' +0100' is left over")
  })
}

test "a syslog gets its year from an access log that has offsets" with scenarios {
  a = "\u{feff}10.0.0.1 - - [01/Jan/2027:00:59:58 +0100] \"GET /pay\" 200\r\n"
    + "10.0.0.1 - - [01/Jan/2027:01:00:05 +0100] \"GET /pay\" 502\r\n"
  with_logs(a, "Dec 31 23:59:50 db: checkpoint\nJan  1 00:00:02 db: disk full\n", scene: () => {
    command = `--max-skew 1s a --date-in '\[([^]]*)]' -f '%d/%b/%Y:%T %z' b -f '%b %e %T'`
    expect run_command(command) == printed("""
      # 0 receipts matched to a send
      # b has no years, and is taken to start in 2026
      # b's clock minus a's is at least -1s and at most 1s, and is taken as 0s
      2026-12-31T23:59:50.000Z   b:1  Dec 31 23:59:50 db: checkpoint
      2026-12-31T23:59:58.000Z   a:1  10.0.0.1 - - [01/Jan/2027:00:59:58 +0100] "GET /pay" 200
      2027-01-01T00:00:02.000Z   b:2  Jan  1 00:00:02 db: disk full
      2027-01-01T00:00:05.000Z   a:2  10.0.0.1 - - [01/Jan/2027:01:00:05 +0100] "GET /pay" 502
      """)
  })
}

test "a zone's name may be in brackets, as in PHP's error log" with scenarios {
  warning = "[31-Dec-2026 10:00:00 UTC] PHP Warning: x"
  a = "{warning}\n[31-Dec-2026 10:00:05 Atlantic/Reykjavik] PHP Fatal error: y[0]"
  b = "{warning}\n[31-Dec-2026 15:30:05 +05:30] PHP Warning: y"
  with_logs(a, b, scene: () => {
    expect run_command("a -f '[%d-%b-%Y %T %Z]'") == printed("""
      # 0 receipts matched to a send
      2026-12-31T10:00:00.000Z   a:1  [31-Dec-2026 10:00:00 UTC] PHP Warning: x
      2026-12-31T10:00:05.000Z   a:2  [31-Dec-2026 10:00:05 Atlantic/Reykjavik] PHP Fatal error: y[0]
      """)
    expect run_command("b -f '[%d-%b-%Y %T %Z]'") == refused(
      "'+05:30]' is left over after the date:\n  b:2: [31-Dec-2026 15:30:05 +05:30] PHP Warning: y"
    )
  })
}

test "a bad date is shown, and nothing is merged" with scenarios {
  with_logs("2027-02-30 00:00 x", "2027-01-01 00:00:30 x", "Feb 29 00:00 x", () => {
    expect run_command("-f '%F %R' a")
      == refused("the date is impossible:\n  a:1: 2027-02-30 00:00 x")
    expect run_command("-f '%F %R' b")
      == refused("':30' is left over after the date:\n  b:1: 2027-01-01 00:00:30 x")
    expect run_command("-f '%F %R' c") == refused("no line of c has a date in the format given")
    expect run_command("-f '%b %e %R' c") == refused(
      "the date is impossible in 2027. If that's the wrong year, use --near:\n  c:1: Feb 29 00:00 x"
    )
    expect run_command("-f '%b %e %R' c --near 2024-01-01").stdout.contains("2024-02-29T00:00")
  })
}

test "a format is refused if strptime would ignore part of the date" with scenarios {
  with_logs("2027-01-05 01:00:00 PM x", "2027-01-05 200 10:00 x", scene: () => {
    expect run_command("-f '%F %T %p' a")
      == refused("the format '%F %T %p' has %p, so it needs a 12-hour clock, such as %I")
    expect run_command("-f '%F %j %R' b")
      == refused("the format '%F %j %R' gives part of the date or time twice")
  })
}

test "a time that can't be shown is refused" with scenarios {
  with_logs("9999-12-31 23:30-01\n", "0000-01-01 00:30+01\n", scene: () => {
    expect run_command("-f '%F %R%z' b")
      == refused("the corrected time is outside the years 0 to 9999:\n  b:1: 0000-01-01 00:30+01")
    expect run_command("-f '%F %R%z' a")
      == refused("the corrected time is outside the years 0 to 9999:\n  a:1: 9999-12-31 23:30-01")
  })
}
