// Evidence that can't all be true, and the figures that show it.
import random
import time
import server/scenarios { run_command, write_file }
import /src/main { arrows, asks, contradicted, with_logs }
import /src/zones

test "messages that go round in a circle are a contradiction" with scenarios {
  with_logs("1 <y\n2 >x", "1 <x\n2 >y", scene: () => {
    expect run_command("{arrows} a b") == contradicted("""
      whatever the clocks say, one of these messages was received before it was sent:
        sent     a:2: 2 >x
        received b:1: 1 <x
        sent     b:2: 2 >y
        received a:1: 1 <y
      """)
  })
}

test "no amount of --wander excuses messages that go round in a circle" with scenarios {
  a = "2026-12-30 10:00:00.000 got id=2\n2026-12-30 10:00:01.000 ask id=1\n"
  b = "2026-12-30 10:00:00.000 got id=1\n2026-12-30 10:00:01.000 ask id=2\n"
  with_logs(a, b, scene: () => {
    expect run_command("{asks} --wander 1h a b") == contradicted("""
      whatever the clocks say, one of these messages was received before it was sent:
        sent     a:2: 2026-12-30 10:00:01.000 ask id=1
        received b:1: 2026-12-30 10:00:00.000 got id=1
        sent     b:2: 2026-12-30 10:00:01.000 ask id=2
        received a:1: 2026-12-30 10:00:00.000 got id=2
      """)
  })
}

test "a reply that's back before the work is done is a contradiction" with scenarios {
  with_logs("10 >x\n11 <y", "70 <x\n75 >y", scene: () => {
    expect run_command("{arrows} a b") == contradicted("""
      these differences between clocks have to add up to 0, and can't.
      a's clock minus b's is less than -63s:
        sent     b:2: 75 >y
        received a:2: 11 <y
      b's clock minus a's is less than 61s:
        sent     a:1: 10 >x
        received b:1: 70 <x
      If a clock drifted or was set during its log, allow for that with --wander.
      """)

    expect run_command("{arrows} a b --wander 2s").exit_code == 1
    expect run_command("{arrows} a b --wander 3s").stdout
      .contains("# b's clock minus a's is at least 60s and at most 64s")
  })
}

test "a message may contradict --max-skew" with scenarios {
  with_logs("10 >x", "5 <x", scene: () => {
    expect run_command("{arrows} a b --max-skew 1s") == contradicted("""
      these differences between clocks have to add up to 0, and can't.
      a's clock minus b's is at most 1s, by --max-skew.
      b's clock minus a's is less than -4s:
        sent     a:1: 10 >x
        received b:1: 5 <x
      If a clock drifted or was set during its log, allow for that with --wander.
      """)
  })
}

test "a contradiction quotes a higher stamp above the send" with scenarios {
  a = "2026-12-31 10:00:10.000 tick\n2026-12-31 10:00:09.000 ask id=1"
  with_logs(a, "2026-12-31 10:00:09.500 got id=1", scene: () => {
    expect run_command("{asks} --max-skew 100ms a b") == contradicted("""
      these differences between clocks have to add up to 0, and can't.
      a's clock minus b's is at most 0.1s, by --max-skew.
      b's clock minus a's is less than -0.499s:
        sent     a:2: 2026-12-31 10:00:09.000 ask id=1
        received b:1: 2026-12-31 10:00:09.500 got id=1
        stamped  a:1: 2026-12-31 10:00:10.000 tick
      If a clock drifted or was set during its log, allow for that with --wander.
      """)
  })
}

test "a contradiction quotes the date that limits a line with none" with scenarios {
  a = "2026-12-31 10:00:00.000 ready\npanic: got id=7\n2026-12-31 10:01:00.000 ready"
  with_logs(a, "2026-12-31 10:04:59.000 ask id=7", scene: () => {
    expect run_command("{asks} --max-skew 10ms a b") == contradicted("""
      these differences between clocks have to add up to 0, and can't.
      a's clock minus b's is less than -238.999s:
        sent     b:1: 2026-12-31 10:04:59.000 ask id=7
        received a:2: panic: got id=7
        stamped  a:3: 2026-12-31 10:01:00.000 ready
      b's clock minus a's is at most 0.01s, by --max-skew.
      If a clock drifted or was set during its log, allow for that with --wander.
      """)
  })
}

test "a contradiction says how much wander a figure allows for, and whose" with scenarios {
  with_logs("10 >x\n11 error\n  <y\n11 again", "70 <x\n75 first\n75 >y", scene: () => {
    expect run_command("{arrows} a --wander 2s b") == contradicted("""
      these differences between clocks have to add up to 0, and can't.
      a's clock minus b's is less than -61s, allowing for 2s of wander in a's clock:
        sent     b:3: 75 >y
        received a:3:   <y
        stamped  a:2: 11 error
      b's clock minus a's is less than 61s:
        sent     a:1: 10 >x
        received b:1: 70 <x
      If a clock drifted or was set during its log, allow for that with --wander.
      """)
  })
}

test "a contradiction gives the year that a figure rests on" with scenarios {
  with_logs("2026-12-31 23:59:58 >x", "Dec 31 23:59:50 <x", scene: () => {
    command = "{arrows} --max-skew 1s a -f '%F %T' b -f '%b %e %T'"
    expect run_command("{command} --near 2025-12-31") == contradicted("""
      these differences between clocks have to add up to 0, and can't.
      a's clock minus b's is at most 1s, by --max-skew.
      b's clock minus a's is less than -31536007s, taking b:1 to be on 2025-12-31 in UTC:
        sent     a:1: 2026-12-31 23:59:58 >x
        received b:1: Dec 31 23:59:50 <x
      If a clock drifted or was set during its log, allow for that with --wander.
      """)
    expect run_command(command).stderr.contains("b's clock minus a's is less than -7s:\n")
  })
}

type DaysEarlier = Int where 0 <= it <= 150

// Unless it's told their dates, a reader takes two stamps to be less than a day apart.
test "a figure can be checked without knowing which years were supplied" (
  count: u16,
  gap: DaysEarlier,
) with scenarios {
  days = each(0, 1, gap)
  dates = [Int(count), Int(count) - days].map(number => time.Date.from_day_number(number))
  has_years = each([true, true], [true, false], [false, true], [false, false])
  lines = List.filled_by(2, log => {
    date = dates[log]
    written = if has_years[log] { "{date}" } else { "{date.month}/{date.day}" }
    "{written} {["12:00:00 >x", "11:00:00 <x"][log]}"
  })

  formats = has_years.map(it => if it { "-f '%F %T'" } else { "-f '%m/%d %T'" })
  with_logs(lines[0], lines[1], scene: () => {
    report =
      run_command("{arrows} --max-skew 1s --near {dates[0]} a {formats[0]} b {formats[1]}").stderr
    expect report.contains("is less than -{days * 86_400 + 3599}s")
    for log, name in ["a", "b"] {
      expect report.contains("taking {name}:1 to be on {dates[log]} in UTC")
        == (days > 0 and not has_years[log])
    }
  })
}

test "a contradiction gives the offset of the stamp that counts, and of no other" with scenarios {
  a = "2026-10-25 02:50:00 tick\n2026-10-25 02:10:00 tick\npanic: >x"
  with_logs(a, "2026-10-25 02:00:00+01:00 <x", scene: () => {
    command = "{arrows} --machine m --zone Europe/Berlin a -f '%F %T' b -f '%F %T%z'"
    expect run_command(command) == contradicted("""
      these differences between clocks have to add up to 0, and can't.
      a's clock minus b's is 0s, by --machine.
      b's clock minus a's is less than -599s, reading a:2 at +01:00 by --zone:
        sent     a:3: panic: >x
        received b:1: 2026-10-25 02:00:00+01:00 <x
        stamped  a:2: 2026-10-25 02:10:00 tick
      If a clock drifted or was set during its log, allow for that with --wander.
      """)
  })
}

// With one, the send is 23 hours after the receipt, and without one it's an hour before.
test "a figure from local times says whether there was a February 29" with scenarios {
  with_logs("Feb 28 20:00:00 <x", "Mar  1 03:00:00 >x", scene: () => {
    command = "{arrows} -f '%b %e %T' --machine m a --zone -08:00 b"
    expect run_command("{command} --near 2026-03-01").exit_code == 0
    expect run_command("{command} --near 2024-03-01").stderr.contains(
      "less than -82799s, reading a:1 at -08:00 by --zone, taking b:1 to be on 2024-03-01 in UTC, "
        + "taking a:1 to be on 2024-02-29 in UTC:"
    )
  })
}

test "a figure gives its supplied dates if either stamp was read with %z" with scenarios {
  with_logs("Feb 28 20:00-0800 ask id=1", "Mar 1 03:00+0000 got id=1", scene: () => {
    command = "{asks} --near 2026-03-01 --max-skew 1s -f '%b %e %R%z'"
    expect run_command("{command} a b") == contradicted("""
      these differences between clocks have to add up to 0, and can't.
      a's clock minus b's is at most 1s, by --max-skew.
      b's clock minus a's is less than -3540s, taking a:1 to be on 2026-03-01 in UTC, taking b:1 to be on 2026-03-01 in UTC:
        sent     a:1: Feb 28 20:00-0800 ask id=1
        received b:1: Mar 1 03:00+0000 got id=1
      If a clock drifted or was set during its log, allow for that with --wander.
      """)

    write_file("c", "Mar 1 04:00 ask id=1")
    expect run_command("{command} c -f '%b %e %R' b").stderr
      .contains("-3540s, taking c:1 to be on 2026-03-01 in UTC, taking b:1 to be on 2026-03-01")

    write_file("a", "2026-02-28 20:00-0800 ask id=1")
    write_file("b", "Mar 1 03:00 got id=1")
    expect run_command("{command} a -f '%F %R%z' b -f '%b %e %R'").stderr
      .contains("-3540s, taking b:1 to be on 2026-03-01 in UTC:\n")

    // %s needs no zone either, but it has no offset.
    write_file("a", "1772337600 ask id=1")
    expect run_command("{command} a -f %s b -f '%b %e %R'").stderr.contains("-3540s:\n")
  })
}

// Works out a quoted stamp's seconds since 1970, from a report in which its date has an offset.
fn quoted_seconds(report: Str, place: Str) -> Int {
  words = (report.cut_text(" {place}: ").1 else panic("it's quoted")).words().list()
  given = report.cut_text("reading {place} at ").1 else panic("it has an offset")
  parts = given[1..].cut(' ').0.split(':').map(it => it.to_int() else panic("it's a number"))
  size = parts[0] * 3600 + parts[1] * 60 + (parts.get(2) else 0)
  clock = time.TimeOfDay.parse(words[1]) else panic("it has a time")
  in_utc = clock.ms_since_midnight() / 1000 - if given[0] == '-' { -size } else { size }
  if time.Date.parse(words[0]) is some(date) { return date.day_number() * 86_400 + in_utc }

  supplied = report.cut_text("taking {place} to be on ").1 else panic("it has a date")
  date = time.Date.parse(supplied[..10]) else panic("it's a date")
  date.day_number() * 86_400 + in_utc.floor_mod(86_400)
}

const some_zones: List<Text> = [
  "Europe/Berlin", "America/St_Johns", "Australia/Lord_Howe", "Africa/Monrovia", "Pacific/Apia",
  "-00:30",
]

test "a figure from local times can be worked out from the report" (seed: Int) with scenarios {
  var rng = random.new(seed)
  names = List.filled_by(2, _ => some_zones[rng.below(some_zones.size)])
  rules = names.map(name => zones.parse(name) else panic("it's a zone"))
  formats = List.filled_by(2, _ => ["%F %T", "%m/%d %T"][rng.below(2)])

  // One end is near a change of offset, and the receipt is hours before the send.
  start = Moment.from_seconds(rng.below(1_700_000_000))
  moment = (rules[rng.below(2)].next_change(start) else start) + 1s * (rng.below(14_400) - 7200)
  gap = 2h + 1s * rng.below(200_000)
  sent = moment + gap * rng.below(2)
  a = rules[0].format("{formats[0]} >x", sent)
  with_logs(a, rules[1].format("{formats[1]} <x", sent - gap), scene: () => {
    logs = "a -f '{formats[0]}' --zone {names[0]} b -f '{formats[1]}' --zone {names[1]}"
    report = run_command("{arrows} --machine m --near {time.date(sent)} {logs}").stderr
    figure = quoted_seconds(report, "b:1") + 1 - quoted_seconds(report, "a:1")
    expect report.contains("b's clock minus a's is less than {figure}s, ")
  })
}
