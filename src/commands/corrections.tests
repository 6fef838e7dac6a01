// The correction that's chosen for each clock, and how the heading gives it.
import server/scenarios { run_command }
import /src/main { arrows, asks, printed, with_logs }

test "a request and its reply correct a clock" with scenarios {
  with_logs(
    "10.000 >x\n10.500 waiting\n11.000 <y",
    "70.100 <x\n70.900 >y\n71.500 idle",
    scene: () => {
      expect run_command("{arrows} a b") == printed("""
        # 2 receipts matched to a send
        # b's clock minus a's is at least 59.899s and at most 60.101s, and is taken as 60s
        1970-01-01T00:00:10.000Z   a:1  10.000 >x
        1970-01-01T00:00:10.100Z   b:1  70.100 <x
        1970-01-01T00:00:10.500Z   a:2  10.500 waiting
        1970-01-01T00:00:10.900Z   b:2  70.900 >y
        1970-01-01T00:00:11.000Z   a:3  11.000 <y
        1970-01-01T00:00:11.500Z   b:3  71.500 idle
        """)
    },
  )
}

test "a clock gets the middle of its round trip, though a one-way message narrows its bounds"
    with scenarios {
  a = "2026-12-30 10:00:00.000 ask id=1\n2026-12-30 10:00:00.100 got id=2\n"
  c = "2026-12-30 10:00:30.040 got id=1\n2026-12-30 10:00:30.060 ask id=2\n"
    + "2026-12-30 10:00:31.000 ask id=3\n"
  with_logs(a, "2026-12-30 10:00:01.020 got id=3\n", c, () => {
    expect run_command("{asks} a b c") == printed("""
      # 3 receipts matched to a send
      # b's clock minus a's is at most 0.062s, and is taken as 0s
      # c's clock minus a's is at least 29.959s and at most 30.041s, and is taken as 30s
      2026-12-30T10:00:00.000Z   a:1  2026-12-30 10:00:00.000 ask id=1
      2026-12-30T10:00:00.040Z   c:1  2026-12-30 10:00:30.040 got id=1
      2026-12-30T10:00:00.060Z   c:2  2026-12-30 10:00:30.060 ask id=2
      2026-12-30T10:00:00.100Z   a:2  2026-12-30 10:00:00.100 got id=2
      2026-12-30T10:00:01.000Z   c:3  2026-12-30 10:00:31.000 ask id=3
      2026-12-30T10:00:01.020Z   b:1  2026-12-30 10:00:01.020 got id=3
      """)
  })
}

const asker = "2026-12-30 10:00:05.000 ask id=1\n2026-12-30 10:00:20.000 gave up\n"
const crasher = "2026-12-30 10:00:00.000 got id=1\n2026-12-30 10:00:01.000 crashed\n"

test "--max-skew is no reply to a message that only goes one way" with scenarios {
  with_logs(asker, crasher, scene: () => {
    expect run_command("{asks} --max-skew 1h a b") == printed("""
      # 1 receipt matched to a send
      # b's clock minus a's is at least -3600s and at most -4.999s, and is taken as -4.999s
      # ? marks a line that may have come before the one above it
      2026-12-30T10:00:05.000Z   a:1  2026-12-30 10:00:05.000 ask id=1
      2026-12-30T10:00:05.000Z   b:1  2026-12-30 10:00:00.000 got id=1
      2026-12-30T10:00:05.999Z   b:2  2026-12-30 10:00:01.000 crashed
      2026-12-30T10:00:20.000Z ? a:2  2026-12-30 10:00:20.000 gave up
      """)
  })
}

test "a message that's passed on to a third clock is no reply" with scenarios {
  b = "2026-12-30 10:00:00.000 got id=1\n2026-12-30 10:00:01.000 ask id=2\n"
  with_logs(asker, b, "2026-12-30 11:00:01.000 got id=2\n", () => {
    expect run_command("{asks} a c b") == printed("""
      # 2 receipts matched to a send
      # c's clock minus a's is at most 3595.002s, and is taken as 0s
      # b's clock minus a's is at most -4.999s, and is taken as -4.999s
      # ? marks a line that may have come before the one above it
      2026-12-30T10:00:05.000Z   a:1  2026-12-30 10:00:05.000 ask id=1
      2026-12-30T10:00:05.000Z   b:1  2026-12-30 10:00:00.000 got id=1
      2026-12-30T10:00:05.999Z   b:2  2026-12-30 10:00:01.000 ask id=2
      2026-12-30T10:00:20.000Z ? a:2  2026-12-30 10:00:20.000 gave up
      2026-12-30T11:00:01.000Z ? c:1  2026-12-30 11:00:01.000 got id=2
      """)
  })
}

test "the heading's correction is the one that the times got" with scenarios {
  with_logs(asker, crasher, scene: () => {
    expect run_command("{asks} b a") == printed("""
      # 1 receipt matched to a send
      # a's clock minus b's is at least 4.999s, and is taken as 5s
      # ? marks a line that may have come before the one above it
      2026-12-30T10:00:00.000Z   a:1  2026-12-30 10:00:05.000 ask id=1
      2026-12-30T10:00:00.000Z   b:1  2026-12-30 10:00:00.000 got id=1
      2026-12-30T10:00:01.000Z   b:2  2026-12-30 10:00:01.000 crashed
      2026-12-30T10:00:15.000Z ? a:2  2026-12-30 10:00:20.000 gave up
      """)
  })
}

test "the heading gives the correction that whole-second stamps got, even before 1970"
    with scenarios {
  date = each("2026-12-30", "1969-12-30")
  logs = [asker, crasher].map(log => log.replace(".000", "").replace("2026-12-30", date))
  with_logs(logs[0], logs[1], scene: () => {
    output = run_command("{asks} b a").stdout
    expect output.contains("is at least 4s, and is taken as 4.001s\n")
    expect output.ends_with("{date}T10:00:15.999Z ? a:2  {date} 10:00:20 gave up\n")
  })
}

test "allowing a clock to wander doesn't shift its lines" with scenarios {
  with_logs("10.000 >x\n10.010 <y\n20.000 first", "10.105 <x >y\n21.100 second", scene: () => {
    expect run_command("{arrows} a b --wander 10s") == printed("""
      # 2 receipts matched to a send
      # b's clock minus a's is at least -9.906s and at most 10.106s, and is taken as 0.1s
      # ? marks a line that may have come before the one above it
      1970-01-01T00:00:10.000Z   a:1  10.000 >x
      1970-01-01T00:00:10.005Z   b:1  10.105 <x >y
      1970-01-01T00:00:10.010Z   a:2  10.010 <y
      1970-01-01T00:00:20.000Z   a:3  20.000 first
      1970-01-01T00:00:21.000Z ? b:2  21.100 second
      """)
  })
}

// A request and its reply put the second log's clock 30 seconds ahead.
const caller = "2026-12-30 10:00:00.000 ask id=1\n2026-12-30 10:00:00.020 got id=2\n"
  + "2026-12-30 10:00:10.000 timeout\n"

const fast_server = "2026-12-30 10:00:30.010 got id=1\n2026-12-30 10:00:30.010 ask id=2\n"
  + "2026-12-30 10:00:35.000 disk full\n"

test "--wander doesn't cancel a correction that every message agrees on" with scenarios {
  with_logs(caller, fast_server, scene: () => {
    expect run_command("{asks} --wander 1m a b") == printed("""
      # 2 receipts matched to a send
      # b's clock minus a's is at least -90.011s and at most 150.011s, and is taken as 30s
      # ? marks a line that may have come before the one above it
      2026-12-30T10:00:00.000Z   a:1  2026-12-30 10:00:00.000 ask id=1
      2026-12-30T10:00:00.010Z   b:1  2026-12-30 10:00:30.010 got id=1
      2026-12-30T10:00:00.010Z   b:2  2026-12-30 10:00:30.010 ask id=2
      2026-12-30T10:00:00.020Z   a:2  2026-12-30 10:00:00.020 got id=2
      2026-12-30T10:00:05.000Z ? b:3  2026-12-30 10:00:35.000 disk full
      2026-12-30T10:00:10.000Z ? a:3  2026-12-30 10:00:10.000 timeout
      """)
  })
}

test "a slow request that's stamped at its start doesn't cancel a correction" with scenarios {
  a = caller + "2026-12-30 10:01:05.000 GET /health\n2026-12-30 10:00:05.000 GET /report took 60s\n"
  with_logs(a, fast_server, scene: () => {
    expect run_command("{asks} a b") == printed("""
      # 2 receipts matched to a send
      # a goes back by 60s, so its clock wanders at least that much
      # b's clock minus a's is at least -30.011s and at most 90.011s, and is taken as 30s
      # ? marks a line that may have come before the one above it
      2026-12-30T10:00:00.000Z   a:1  2026-12-30 10:00:00.000 ask id=1
      2026-12-30T10:00:00.010Z   b:1  2026-12-30 10:00:30.010 got id=1
      2026-12-30T10:00:00.010Z   b:2  2026-12-30 10:00:30.010 ask id=2
      2026-12-30T10:00:00.020Z   a:2  2026-12-30 10:00:00.020 got id=2
      2026-12-30T10:00:05.000Z ? b:3  2026-12-30 10:00:35.000 disk full
      2026-12-30T10:00:10.000Z ? a:3  2026-12-30 10:00:10.000 timeout
      2026-12-30T10:01:05.000Z   a:4  2026-12-30 10:01:05.000 GET /health
      2026-12-30T10:01:05.000Z   a:5  2026-12-30 10:00:05.000 GET /report took 60s
      """)
  })
}

test "if steady clocks don't fit, a clock is left alone where its wander allows" with scenarios {
  with_logs("10.000 >x\n11.000 <y", "70.000 <x\n75.000 >y", scene: () => {
    (wander, taken) = each(("10s", "62s"), ("2m", "0s"))
    expect run_command("{arrows} --wander {wander} a b").stdout.contains("is taken as {taken}\n")
  })
}

test "a round trip that only fits by wander gets the correction nearest its middle that fits"
    with scenarios {
  a = "2026-12-30 10:00:00.000 ask id=1\n2026-12-30 10:00:01.000 got id=2\n"
  b = "2026-12-30 10:01:00.000 got id=1\n2026-12-30 10:01:05.000 ask id=2\n"
  with_logs(a, b, scene: () => {
    expect run_command("{asks} a b --wander 10s") == printed("""
      # 2 receipts matched to a send
      # b's clock minus a's is at least 53.999s and at most 70.001s, and is taken as 64s
      2026-12-30T10:00:00.000Z   a:1  2026-12-30 10:00:00.000 ask id=1
      2026-12-30T10:00:00.000Z   b:1  2026-12-30 10:01:00.000 got id=1
      2026-12-30T10:00:01.000Z   b:2  2026-12-30 10:01:05.000 ask id=2
      2026-12-30T10:00:01.000Z   a:2  2026-12-30 10:00:01.000 got id=2
      """)
  })
}

test "a line that goes back isn't moved past its wander by a coarser stamp above it"
    with scenarios {
  with_logs("5 tick\n3.000 <x", "9.000 >x", scene: () => {
    expect run_command("{arrows} a b {each("", "--wander 1m")}").stdout
      .ends_with("1970-01-01T00:00:05.000Z   a:2  3.000 <x\n")
  })
}
