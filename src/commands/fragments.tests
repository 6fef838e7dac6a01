// Text that would be read as a date, but is a cut line or a short number.
import random
import zone
import server/scenarios { run_command }
import /src/main { asks, printed, refused, with_logs }

test "a last line that's cut inside its seconds has no date" with scenarios {
  a = "2026-12-30 10:00:05.000 ask id=1\n2026-12-30 10:00:05.040 got id=2\n"
    + "2026-12-30 10:00:43.000 timeout\n"
  b = "2026-12-30 10:00:00.010 got id=1\n2026-12-30 10:00:00.030 ask id=2\n"
    + "2026-12-30 10:00:40.000 disk full\n2026-12-30 10:00:4"
  with_logs(a, b, scene: () => {
    expect run_command("{asks} a b") == printed("""
      # 2 receipts matched to a send
      # b has 1 line with no date
      # b's clock minus a's is at least -5.011s and at most -4.989s, and is taken as -5s
      2026-12-30T10:00:05.000Z   a:1  2026-12-30 10:00:05.000 ask id=1
      2026-12-30T10:00:05.010Z   b:1  2026-12-30 10:00:00.010 got id=1
      2026-12-30T10:00:05.030Z   b:2  2026-12-30 10:00:00.030 ask id=2
      2026-12-30T10:00:05.040Z   a:2  2026-12-30 10:00:05.040 got id=2
      2026-12-30T10:00:43.000Z   a:3  2026-12-30 10:00:43.000 timeout
      2026-12-30T10:00:45.000Z   b:3  2026-12-30 10:00:40.000 disk full
      2026-12-30T10:00:45.000Z   b:4  2026-12-30 10:00:4
      """)
  })
}

test "a last line that's cut at the . before its fraction stops the run" with scenarios {
  with_logs("2026-12-30 10:00:40.000 disk full\n2026-12-30 10:00:41.", scene: () => {
    expect run_command("-f '%F %T.%f' a")
      == refused("'.' is left over after the date:\n  a:2: 2026-12-30 10:00:41.")
  })
}

test "a log whose only date is cut has no dates" with scenarios {
  mark = each("", "\u{feff}")
  with_logs(
    "{mark}2026-12-30 10:00:4",
    "{mark}2026-12-30 10:00:40{each("\n", "\r\n", " ")}",
    scene: () => {
      expect run_command("-f '%F %T' a") == refused("no line of a has a date in the format given")
      expect run_command("-f '%F %T' b").stdout.contains("2026-12-30T10:00:40.000Z   b:1")
    },
  )
}

// The options for a log, and how it writes the start of a line.
const layouts: List<(Text, Text)> = [
  ("-f '%F %T.%f'", "%F %T.250"),
  ("-f %FT%T%z", "%FT%T+01:30"),
  ("-f '%a %b %e %T %Y'", "%a %b %e %T %Y"),
  ("-f '%R %d/%m/%y'", "%R %d/%m/%y"),
  ("-f '%b %e %T' --near 2026-06-01 --zone +01:00", "%b %e %T"),
  ("-f %Y%m%d%H%M%S", "%Y%m%d%H%M%S"),
  ("-f %s.%f", "%s.250"),
  ("-f '%F %T' --date-in 'at=([0-9-]+ [0-9:]+)'", "at=%F %T"),
]

fn row_times(output: Str) -> List<Text> {
  output.lines().filter(row => not row.starts_with("#")).map(row => copy row.cut(' ').0)
}

test "wherever a log is cut, its last line has its own time or no date" (seed: Int) with scenarios {
  var rng = random.new(seed)
  (options, layout) = layouts[rng.below(layouts.size)]
  moment = Moment.from_seconds(1_770_000_000 + rng.below(20_000_000))
  above = ["", "\u{feff}"][rng.below(2)]
    + zone.format(layout, moment)
    + " one"
    + ["\n", "\r\n"][rng.below(2)]
  date = zone.format(layout, moment + 1m + 1s * rng.below(100_000))
  line = "{date} id=12"
  kept = line[..1 + rng.below(line.size)]
  with_logs("{above}{date}\n", above + kept, scene: () => {
    times = row_times(run_command("{options} a").stdout)
    expect times.size == 2 and times[0] < times[1]
    found = run_command("{options} b")
    if kept.size > date.size {
      expect row_times(found.stdout) == times
    } else if kept.ends_with(".") or kept.ends_with("+01:") {
      expect found.exit_code == 2 and found.stderr.contains("'{kept.last_bytes(1)}' is left over")
    } else {
      expect row_times(found.stdout) == [times[0], times[0]]
      expect found.stdout.contains("# b has 1 line with no date\n")
    }
  })
}

test "among seconds since 1970, a status code is no date" with scenarios {
  with_logs("1798624800.000 fetching\n404 not found\n1798624801.000 gave up\n", scene: () => {
    expect run_command("-f %s.%f a") == printed("""
      # 0 receipts matched to a send
      # a has 1 line with no date
      2026-12-30T10:00:00.000Z   a:1  1798624800.000 fetching
      2026-12-30T10:00:00.000Z   a:2  404 not found
      2026-12-30T10:00:01.000Z   a:3  1798624801.000 gave up
      """)
  })
}

test "among long %s stamps, a line with a shorter number is like one with a word" (seed: Int)
    with scenarios {
  var rng = random.new(seed)
  (format, start, end) = [
    ("%s", "", ""),
    ("%s.%f", "", ".123456789"),
    ("[%s.%f]", "[", ".5]"),
    ("web1 %s", "web1 ", ""),
    ("%z %s", "+0100 ", ""),
  ][rng.below(5)]
  stamp = [100_000_000, 999_999_998, 1_798_624_800][rng.below(3)]
  var numbers: List<Text> = [0, 1, 2].map(i => "{start}{stamp + i}{end} up\n"), words = copy numbers
  for _ in 0..1 + rng.below(3) {
    at = rng.below(numbers.size + 1)
    short = [99_999_999, rng.below(Int(10).pow(1 + rng.below(8)))][rng.below(2)]
    rest = [end, "{end} rows of 1234567890", ": not found", ".0.0.1", "ms"][rng.below(5)]
    numbers.insert(at, "{start}{short}{rest}\n")
    words.insert(at, "word\n")
  }

  with_logs(numbers.join(""), words.join(""), scene: () => {
    found = run_command("-f '{format}' a").stdout
    expect row_times(found) == row_times(run_command("-f '{format}' b").stdout)
    expect found.contains("# a has {numbers.size - 3} line")
  })
}
