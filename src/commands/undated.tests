// Lines that have no date.
import server/scenarios { run_command }
import /src/main { asks, printed, with_logs }

test "a line with no date may have been written at any time before the next date" with scenarios {
  a = "2026-12-31 10:00:00.000 ready\npanic: out of memory\n\tmain.go:88\n"
    + "2026-12-31 10:05:01.000 ready"
  b = "2026-12-31 10:02:00.000 app is healthy\n2026-12-31 10:05:00.000 app is down"
  with_logs(a, b, scene: () => {
    expect run_command("{asks} --max-skew 10ms a b") == printed("""
      # 0 receipts matched to a send
      # a has 2 lines with no date
      # b's clock minus a's is at least -0.01s and at most 0.01s, and is taken as 0s
      # ? marks a line that may have come before the one above it
      2026-12-31T10:00:00.000Z   a:1  2026-12-31 10:00:00.000 ready
      2026-12-31T10:00:00.000Z   a:2  panic: out of memory
      2026-12-31T10:00:00.000Z   a:3  \tmain.go:88
      2026-12-31T10:02:00.000Z ? b:1  2026-12-31 10:02:00.000 app is healthy
      2026-12-31T10:05:00.000Z   b:2  2026-12-31 10:05:00.000 app is down
      2026-12-31T10:05:01.000Z   a:4  2026-12-31 10:05:01.000 ready
      """)
  })
}

test "after a log's last date, a line may receive a message however late" with scenarios {
  a = "2026-12-31 10:00:00.000 ready\npanic: got id=7\n\tmain.go:88"
  b = "2026-12-31 10:04:59.000 ask id=7\n2026-12-31 10:05:30.000 timeout"
  with_logs(a, b, scene: () => {
    expect run_command("{asks} --max-skew 10ms a b") == printed("""
      # 1 receipt matched to a send
      # a has 2 lines with no date
      # b's clock minus a's is at least -0.01s and at most 0.01s, and is taken as 0s
      # ? marks a line that may have come before the one above it
      2026-12-31T10:00:00.000Z   a:1  2026-12-31 10:00:00.000 ready
      2026-12-31T10:04:59.000Z   b:1  2026-12-31 10:04:59.000 ask id=7
      2026-12-31T10:04:59.000Z   a:2  panic: got id=7
      2026-12-31T10:04:59.000Z   a:3  \tmain.go:88
      2026-12-31T10:05:30.000Z ? b:2  2026-12-31 10:05:30.000 timeout
      """)
  })
}

test "a receipt with no date bounds its clock by the next date" with scenarios {
  a = "2026-12-31 10:00:00.000 ready\npanic: got id=7\n2026-12-31 10:05:01.000 ready"
  with_logs(a, "2026-12-31 10:04:59.000 ask id=7", scene: () => {
    expect run_command("{asks} a b") == printed("""
      # 1 receipt matched to a send
      # a has 1 line with no date
      # b's clock minus a's is at least -2.001s, and is taken as 0s
      # ? marks a line that may have come before the one above it
      2026-12-31T10:00:00.000Z   a:1  2026-12-31 10:00:00.000 ready
      2026-12-31T10:04:59.000Z ? b:1  2026-12-31 10:04:59.000 ask id=7
      2026-12-31T10:04:59.000Z   a:2  panic: got id=7
      2026-12-31T10:05:01.000Z   a:3  2026-12-31 10:05:01.000 ready
      """)
  })
}

test "a send before its log's first date doesn't delay the receipt" with scenarios {
  a = "ask id=1\nstarting up\n2026-12-31 10:05:00.000 error\n\n  at boot.py:3"
  b = "2026-12-31 10:00:00.000 ready\n2026-12-31 10:01:00.000 got id=1\n"
    + "2026-12-31 10:02:00.000 idle\n2026-12-31 10:06:00.000 idle"
  with_logs(a, b, scene: () => {
    expect run_command("{asks} --max-skew 10ms a b") == printed("""
      # 1 receipt matched to a send
      # a has 4 lines with no date
      # b's clock minus a's is at least -0.01s and at most 0.01s, and is taken as 0s
      # ? marks a line that may have come before the one above it
      2026-12-31T10:00:00.000Z   b:1  2026-12-31 10:00:00.000 ready
      2026-12-31T10:01:00.000Z ? a:1  ask id=1
      2026-12-31T10:01:00.000Z   b:2  2026-12-31 10:01:00.000 got id=1
      2026-12-31T10:02:00.000Z   b:3  2026-12-31 10:02:00.000 idle
      2026-12-31T10:05:00.000Z ? a:2  starting up
      2026-12-31T10:05:00.000Z   a:3  2026-12-31 10:05:00.000 error
      2026-12-31T10:05:00.000Z   a:4  {""}
      2026-12-31T10:05:00.000Z   a:5    at boot.py:3
      2026-12-31T10:06:00.000Z   b:4  2026-12-31 10:06:00.000 idle
      """)
  })
}
