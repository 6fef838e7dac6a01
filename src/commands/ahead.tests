// Corrections that are given with --ahead.
import server/scenarios { run_command, write_file }
import /src/main { arrows, asks, contradicted, printed, refused, with_logs }
import ./machines { answers, queries, web_log }

test "--ahead corrects a clock that has no bounds, and leaves it in doubt" with scenarios {
  a = "2026-12-30 10:00:00.000 health check passed\n2026-12-30 10:00:15.000 timeout"
  with_logs(a, "2026-12-30 10:00:48.300 link down", scene: () => {
    expect run_command("-f '%F %T.%f' a b --ahead 41s") == printed("""
      # 0 receipts matched to a send
      # b's clock minus a's is unknown, and is taken as 41s
      # ? marks a line that may have come before the one above it
      2026-12-30T10:00:00.000Z   a:1  2026-12-30 10:00:00.000 health check passed
      2026-12-30T10:00:07.300Z ? b:1  2026-12-30 10:00:48.300 link down
      2026-12-30T10:00:15.000Z ? a:2  2026-12-30 10:00:15.000 timeout
      """)
  })
}

test "--ahead corrects a clock that would have been left alone" with scenarios {
  a = "2026-12-30 10:00:00.000 ask id=1\n2026-12-30 10:00:02.000 gave up"
  with_logs(a, "2026-12-30 10:00:05.010 got id=1", scene: () => {
    expect run_command("{asks} a b --ahead 5s") == printed("""
      # 1 receipt matched to a send
      # b's clock minus a's is at most 5.011s, and is taken as 5s
      # ? marks a line that may have come before the one above it
      2026-12-30T10:00:00.000Z   a:1  2026-12-30 10:00:00.000 ask id=1
      2026-12-30T10:00:00.010Z   b:1  2026-12-30 10:00:05.010 got id=1
      2026-12-30T10:00:02.000Z ? a:2  2026-12-30 10:00:02.000 gave up
      """)
  })
}

test "--ahead may be negative, and is applied after --zone" with scenarios {
  a = "2026-12-30 10:00:00.000 one\n2026-12-30 10:00:10.000 three"
  with_logs(a, "2026-12-30 11:00:06.000 two\n2026-12-30 11:00:08.000 four", scene: () => {
    command = "-f '%F %T.%f' --max-skew 3s a b --ahead -2.5s --zone Europe/Berlin"
    expect run_command(command) == printed("""
      # 0 receipts matched to a send
      # b's clock minus a's is at least -3s and at most 3s, and is taken as -2.5s
      # ? marks a line that may have come before the one above it
      2026-12-30T10:00:00.000Z   a:1  2026-12-30 10:00:00.000 one
      2026-12-30T10:00:08.500Z   b:1  2026-12-30 11:00:06.000 two
      2026-12-30T10:00:10.000Z   a:2  2026-12-30 10:00:10.000 three
      2026-12-30T10:00:10.500Z ? b:2  2026-12-30 11:00:08.000 four
      """)
  })
}

test "--ahead after any of a machine's logs applies to them all" with scenarios {
  b = "2026-12-30 10:00:41.010 start id=1\n2026-12-30 10:00:41.030 done id=1"
  with_logs(web_log, b, "Dec 30 10:00:48 kernel: Out of memory", () => {
    command = "{queries} b --machine db {answers} {each("", "--ahead 41005ms")} "
      + "c --machine db -f '%b %e %T' --ahead 41.005s"
    expect run_command(command) == printed("""
      # 2 receipts matched to a send
      # b's clock minus a's is at least 40.989s and at most 41.011s, and is taken as 41.005s
      # c has no years, and is taken to start in 2026
      # c has the same clock as b
      2026-12-30T10:00:00.000Z   a:1  2026-12-30 10:00:00.000 query id=1
      2026-12-30T10:00:00.005Z   b:1  2026-12-30 10:00:41.010 start id=1
      2026-12-30T10:00:00.025Z   b:2  2026-12-30 10:00:41.030 done id=1
      2026-12-30T10:00:00.040Z   a:2  2026-12-30 10:00:00.040 result id=1
      2026-12-30T10:00:06.995Z   c:1  Dec 30 10:00:48 kernel: Out of memory
      """)
  })
}

test "messages carry --ahead to a machine that was named earlier" with scenarios {
  b = "2026-12-30 10:01:00.000 ask id=1\n2026-12-30 10:01:00.040 answer id=1"
  c = "2026-12-30 10:01:05.010 got id=1\n2026-12-30 10:01:05.030 sent id=1"
  with_logs("2026-12-30 10:00:30.000 alert", b, c, () => {
    replies = "-s r 'sent id=([0-9]+)' -r r 'answer id=([0-9]+)'"
    expect run_command("{asks} {replies} a b c --ahead 1m5s") == printed("""
      # 2 receipts matched to a send
      # b's clock minus a's is unknown, and is taken as 60s
      # c's clock minus b's is at least 4.989s and at most 5.011s, and is taken as 5s
      # ? marks a line that may have come before the one above it
      2026-12-30T10:00:00.000Z   b:1  2026-12-30 10:01:00.000 ask id=1
      2026-12-30T10:00:00.010Z   c:1  2026-12-30 10:01:05.010 got id=1
      2026-12-30T10:00:00.030Z   c:2  2026-12-30 10:01:05.030 sent id=1
      2026-12-30T10:00:00.040Z   b:2  2026-12-30 10:01:00.040 answer id=1
      2026-12-30T10:00:30.000Z ? a:1  2026-12-30 10:00:30.000 alert
      """)
  })
}

test "an amount that only fits by wander doesn't move a steady clock's lines" with scenarios {
  with_logs("10.000 <x\n10.100 next", "15.500 >x\n25.000 set back by now", scene: () => {
    expect run_command("{arrows} a b --ahead 5s").exit_code == 1
    expect run_command("{arrows} a b --ahead 5s --wander 1s") == printed("""
      # 1 receipt matched to a send
      # b's clock minus a's is at least 4.499s, and is taken as 5s
      # ? marks a line that may have come before the one above it
      1970-01-01T00:00:10.000Z   b:1  15.500 >x
      1970-01-01T00:00:10.000Z   a:1  10.000 <x
      1970-01-01T00:00:10.100Z   a:2  10.100 next
      1970-01-01T00:00:20.000Z ? b:2  25.000 set back by now
      """)
  })
}

test "an amount that's finer than a millisecond isn't rounded" with scenarios {
  with_logs("10.000 one", "20.000 two", scene: () => {
    output = run_command("{arrows} a b --ahead 1.0004s").stdout
    expect output.contains("is taken as 1.0004s\n") and output.contains(":18.999600Z ? b:1")
  })
}

// b's correction is 60.0005s, so it and the 4.9995s that's left would both be rounded up.
test "the heading's figures add up to the amount that was given" with scenarios {
  with_logs("1.000 alone", "70.000 >x\n70.041 <y", "75.010 <x\n75.030 >y", () => {
    expect run_command("{arrows} a b c --ahead 65s").stdout.contains("""
      # b's clock minus a's is unknown, and is taken as 60.001s
      # c's clock minus b's is at least 4.988s and at most 5.011s, and is taken as 4.999s
      # ? marks a line that may have come before the one above it
      1970-01-01T00:00:01.000Z   a:1  1.000 alone
      1970-01-01T00:00:09.999Z ? b:1  70.000 >x
      1970-01-01T00:00:10.010Z   c:1  75.010 <x
      """)
  })
}

test "a single one-way message may contradict --ahead" with scenarios {
  a = "2026-12-30 10:00:00.000 ask id=1\n"
  with_logs(a, "2026-12-30 10:00:05.010 got id=1\n", scene: () => {
    expect run_command("{asks} a b --ahead 6s") == contradicted("""
      these differences between clocks have to add up to 0, and can't.
      b's clock minus a's is less than 5.011s:
        sent     a:1: 2026-12-30 10:00:00.000 ask id=1
        received b:1: 2026-12-30 10:00:05.010 got id=1
      a's clock minus b's is -6s, by --ahead.
      Change --ahead, or leave it out to see the bounds.
      If a clock drifted or was set during its log, allow for that with --wander.
      """)
  })
}

test "an --ahead that would put a receipt before its send is a contradiction" with scenarios {
  with_logs("10 >x\n13 <y", "70 <x\n71 >y", scene: () => {
    expect run_command("{arrows} a b --ahead 61s") == contradicted("""
      these differences between clocks have to add up to 0, and can't.
      b's clock minus a's is less than 61s:
        sent     a:1: 10 >x
        received b:1: 70 <x
      a's clock minus b's is -61s, by --ahead.
      Change --ahead, or leave it out to see the bounds.
      If a clock drifted or was set during its log, allow for that with --wander.
      """)
    expect run_command("{arrows} a b --ahead 57s").stderr.contains("""
      a's clock minus b's is less than -57s:
        sent     b:2: 71 >y
        received a:2: 13 <y
      b's clock minus a's is 57s, by --ahead.
      """)
    expect run_command("{arrows} a b --ahead {each("57.000001s", "60.999999s")}").exit_code == 0
    expect run_command("{arrows} a b --wander 2s --ahead 55s").stderr.contains(
      "is 55s, by --ahead.\nThey still fall short, allowing for 2s of wander in b's clock.\n"
    )
  })
}

test "two amounts may contradict the messages between their clocks" with scenarios {
  with_logs("1 alone", "10 >x", "20 <x", () => {
    write_file("d", "5 quiet")
    expect run_command("{arrows} a b --ahead -5s c --machine m d --machine m --ahead 6s").stderr
      .contains("""
        c's clock minus b's is less than 11s:
          sent     b:1: 10 >x
          received c:1: 20 <x
        d's clock minus c's is 0s, by --machine.
        b's clock minus d's is -11s, by --ahead -5s and --ahead 6s.
        """)
  })
}

test "--ahead may contradict --max-skew, however much the clocks wander" with scenarios {
  with_logs("10 one", "20 two", scene: () => {
    command = "-f %s --max-skew 3s --wander {each("0s", "1m")} a b"
    expect run_command("{command} --ahead 3s").exit_code == 0
    found = run_command("{command} --ahead 41s")
    expect found.exit_code == 1 and found.stderr.contains("""
      b's clock minus a's is at most 3s, by --max-skew.
      a's clock minus b's is -41s, by --ahead.
      """)
  })
}

test "messages don't carry --ahead past --max-skew" with scenarios {
  with_logs("1.000 alone", "10.000 <x", "12.000 >x", () => {
    command = "{arrows} --max-skew 3s a --wander 5s b --ahead 2s c"
    expect run_command(command).stderr.contains("""
      c's clock minus a's is at most 3s, by --max-skew.
      b's clock minus c's is less than -1.999s:
        sent     c:1: 12.000 >x
        received b:1: 10.000 <x
      a's clock minus b's is -2s, by --ahead.
      Change --ahead
      """)
    expect run_command("{command} --wander 1s").stdout.contains("at most 3s, and is taken as 3s\n")
  })
}

test "--ahead is refused for the first log's clock, and if one clock has two amounts"
    with scenarios {
  with_logs("1 one", "6 two", "8 three", () => {
    amount = each("5s", "0s")
    expect run_command("-f %s --ahead {amount} a b")
      == refused("--ahead has to follow the log whose clock it corrects")
    expect run_command("-f %s a --ahead {amount} b")
      == refused("--ahead can't follow a, which has the first log's clock")
    expect run_command("-f %s a --machine m b --machine m --ahead {amount}")
      == refused("--ahead can't follow b, which has the first log's clock")
    expect run_command("-f %s a b --machine m --ahead {amount} c --machine m --ahead 6s")
      == refused("--ahead gives different amounts for b and c, which share a clock")
    expect run_command("-f %s a b --ahead {amount} --ahead 6s")
      == refused("--ahead gives two different amounts after one log")
    expect run_command("-f %s a b --ahead 60s --ahead 1m").exit_code == 0
  })
}

test "--ahead takes what --wander does, with or without a minus sign" with scenarios {
  with_logs("1 one", "6 two", scene: () => {
    sign = each("", "-")
    for (text, taken) in [(".5s", "0.5s"), ("1m 5s", "65s"), ("PT5M", "300s")] {
      expect run_command("-f %s a b --wander '{text}' --ahead '{sign}{text}'").stdout
        .contains("is taken as {sign}{taken}\n")
    }

    for text in ["", "5", "1.5us", "--5s", "99999999999h"] {
      expect run_command("-f %s a b --wander={text}").exit_code == 2
      expect run_command("-f %s a b --ahead={sign}{text}")
        == refused("--ahead has to be a length of time, such as 41s, 1m5s or -2.5s")
    }

    expect run_command("-f %s a b --ahead {sign}30000y")
      == refused("the corrected time is outside the years 0 to 9999:\n  b:1: 6 two")
  })
}
