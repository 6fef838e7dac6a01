// The clocks' bounds, and the marks on lines whose order they leave in doubt.
import server/scenarios { run_command }
import /src/main { arrows, asks, printed, with_logs }

test "only neighbors that are closer than the clocks' bounds are marked" with scenarios {
  a = "10.000 >x\n10.020 <y\n11.000 close\n12.000 apart"
  b = "70.010 <x >y\n71.005 close\n72.015 apart"
  with_logs(a, b, scene: () => {
    expect run_command("{arrows} a b") == printed("""
      # 2 receipts matched to a send
      # b's clock minus a's is at least 59.989s and at most 60.011s, and is taken as 60s
      # ? marks a line that may have come before the one above it
      1970-01-01T00:00:10.000Z   a:1  10.000 >x
      1970-01-01T00:00:10.010Z   b:1  70.010 <x >y
      1970-01-01T00:00:10.020Z   a:2  10.020 <y
      1970-01-01T00:00:11.000Z   a:3  11.000 close
      1970-01-01T00:00:11.005Z ? b:2  71.005 close
      1970-01-01T00:00:12.000Z   a:4  12.000 apart
      1970-01-01T00:00:12.015Z   b:3  72.015 apart
      """)
  })
}

// The exact bounds are 59.898801s and 60.101199s, and each is nearer to the millisecond inside it.
test "the heading's bounds are rounded outward" with scenarios {
  with_logs("10.000 >x\n11.000 <y", "70.100 <x\n70.900 >y", scene: () => {
    expect run_command("{arrows} a --wander 150us b --wander 50us").stdout
      .contains("is at least 59.898s and at most 60.102s, and is taken as 60s")
  })
}

test "stamps in microseconds give bounds and times in microseconds" with scenarios {
  a = "2026-12-30 10:00:00.000100 ask id=1\n2026-12-30 10:00:00.000900 got id=2\n"
  b = "2026-12-30 10:00:02.000400 got id=1\n2026-12-30 10:00:02.000600 ask id=2\n"
    + "2026-12-30 10:00:02.5 idle\n"
  with_logs(a, b, scene: () => {
    expect run_command("{asks} a b") == printed("""
      # 2 receipts matched to a send
      # b's clock minus a's is at least 1.9997s and at most 2.0003s, and is taken as 2s
      2026-12-30T10:00:00.000100Z   a:1  2026-12-30 10:00:00.000100 ask id=1
      2026-12-30T10:00:00.000400Z   b:1  2026-12-30 10:00:02.000400 got id=1
      2026-12-30T10:00:00.000600Z   b:2  2026-12-30 10:00:02.000600 ask id=2
      2026-12-30T10:00:00.000900Z   a:2  2026-12-30 10:00:00.000900 got id=2
      2026-12-30T10:00:00.500000Z   b:3  2026-12-30 10:00:02.5 idle
      """)
  })
}

test "logs that only talk to each other are compared with each other" with scenarios {
  with_logs("1 alone", "5.000001 >x", "4.000001 <x", () => {
    expect run_command("{arrows} a b c") == printed("""
      # 1 receipt matched to a send
      # b's clock minus a's is unknown, and is taken as 0s
      # c's clock minus b's is at most -1s, and is taken as -1s
      # ? marks a line that may have come before the one above it
      1970-01-01T00:00:01.000000Z   a:1  1 alone
      1970-01-01T00:00:05.000001Z ? b:1  5.000001 >x
      1970-01-01T00:00:05.000001Z   c:1  4.000001 <x
      """)
  })
}

test "a clock is compared with one that was itself corrected" with scenarios {
  with_logs("10.000001 >x", "7.000001 <x <y", "9.000001 >y", () => {
    expect run_command("{arrows} a b c").stdout.contains("""
      # b's clock minus a's is at most -3s, and is taken as -3s
      # c's clock minus b's is at least 2s, and is taken as 3s
      """)
  })
}

test "--max-skew orders logs that share no messages" with scenarios {
  with_logs("10.000 one\n20.000 three", "15.000 two\n20.500 four", scene: () => {
    expect run_command("{arrows} a b --max-skew 1s") == printed("""
      # 0 receipts matched to a send
      # b's clock minus a's is at least -1s and at most 1s, and is taken as 0s
      # ? marks a line that may have come before the one above it
      1970-01-01T00:00:10.000Z   a:1  10.000 one
      1970-01-01T00:00:15.000Z   b:1  15.000 two
      1970-01-01T00:00:20.000Z   a:2  20.000 three
      1970-01-01T00:00:20.500Z ? b:2  20.500 four
      """)
  })
}

test "--wander doesn't loosen --max-skew" with scenarios {
  with_logs("10.000 >x", "12.500 later", "7.500 <x", () => {
    expect run_command("{arrows} --max-skew 1s --wander 1s a b") == printed("""
      # 0 receipts matched to a send
      # b's clock minus a's is at least -1s and at most 1s, and is taken as 0s
      1970-01-01T00:00:10.000Z   a:1  10.000 >x
      1970-01-01T00:00:12.500Z   b:1  12.500 later
      """)
    expect run_command("{arrows} --max-skew 1s --wander 1s a c").stderr
      .contains("a's clock minus c's is at most 1s, by --max-skew.")
  })
}

// No clocks within a second of each other could do this, since b's is steady. README.md has it as a
// limit.
test "--max-skew doesn't limit how far one clock wanders from a steadier one" with scenarios {
  with_logs("5 <x", "10 >x", scene: () => {
    expect run_command("{arrows} --max-skew 1s a --wander 10s b").stdout
      .contains("b's clock minus a's is at least -1s and at most 1s")
  })
}

test "stamps that go back are noted, and their lines stay in order" with scenarios {
  with_logs("5 one\n3 two\n6 three", scene: () => {
    expect run_command("-f %s a") == printed("""
      # 0 receipts matched to a send
      # a goes back by 2s, so its clock wanders at least that much
      1970-01-01T00:00:05.000Z   a:1  5 one
      1970-01-01T00:00:05.000Z   a:2  3 two
      1970-01-01T00:00:06.000Z   a:3  6 three
      """)
  })
}

test "the smallest step back is noted" with scenarios {
  with_logs("1.000001 one\n1.000000 two", scene: () => {
    expect run_command("-f %s.%f a").stdout.contains("# a goes back by 0.000001s")
  })
}
