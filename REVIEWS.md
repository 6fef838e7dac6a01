# Reviews

## 2027-01-06, at 260aee9
Three bugs were found. None lost a line or put a receipt above the send that it was matched to.

Tried, on the built program:
- 10,000 generated runs from known true stories, with 2 to 5 logs, shared clocks, wander, undated
  lines, `--max-skew`, and true and false `--ahead`s. The bounds held, no unmarked line was out of
  order, and no true story or true amount was refused. Only bug 3 showed.
- About 45 odd dates and formats, 20 ways to write `--ahead`, leap seconds, and the years 0 and 9999.
- A file cut short, a copy, a link, slow pipes, a full disk, and the program's own output as a log.
- A million lines in 2 and in 100 logs, 500 short logs, a 200 MB line, and 100,000 sends on one line.

The commands below use:

```sh
M=(-f '%F %T.%f' -s q 'ask id=([0-9]+)' -r q 'got id=([0-9]+)')
printf '2026-12-30 %s\n' '10:00:05.000 ask id=1' '10:00:20.000 gave up' > a.log
printf '2026-12-30 %s\n' '10:00:00.000 got id=1' '10:00:01.000 crashed' > b.log
```

### Bugs, worst first
**1. With `--max-skew`, a clock whose messages only go one way is moved by about half of the skew.**
- Input: `timeline "${M[@]}" a.log b.log --max-skew 1h`
- Right: b.log's clock is taken as -4.999s, and `crashed` is shown at 10:00:05.999, above `gave up`,
  just as it is without `--max-skew`. NOTES.md says "If they only go one way, it's corrected as little
  as it can be."
- Got: `is at least -3600s and at most -4.999s, and is taken as -1802.499s`. The message takes half an
  hour to arrive, and `crashed` is shown at 10:30:03.499, below `gave up`. So a true but generous
  limit makes the timeline much worse. With b.log named first, a.log is moved back to 09:30.

**2. One long line takes minutes, if a pattern starts with its identifier.**
- Input: a log of one 200 KB line, such as a request's body in hex.
  ```sh
  python3 -c "print('2026-12-30 10:00:00.000 body=' + '0123456789abcdef' * 12500)" > dump.log
  timeline -f '%F %T.%f' dump.log -s q '([0-9a-f]+) sent'
  ```
- Right: an answer within a second or so. `grep -E` takes 0.01 s with the same pattern and file, and
  README.md gives no limit on lines or patterns.
- Got: the right answer after 229 s. A line of 20 KB takes 2 s, 40 KB takes 7 s, and 80 KB takes 33 s.
  `'.*ask id=([0-9]+)'` grows in the same way, and takes 2 s at 80 KB. `'id=([0-9a-f]+) sent'` is quick.

**3. The heading's correction can be a millisecond off the one that every time shown got.**
- Input: `timeline "${M[@]}" b.log a.log`
- Right: the heading and the times agree. That's the ticket's first "Must hold", and rule 11.
- Got: `a.log's clock minus b.log's ... is taken as 4.999s`, but 10:00:20.000 is shown at
  10:00:15.000, which is 5s earlier, and outside its stamp by the heading's figure. With the same
  stamps in whole seconds, the heading says `4s` and 10:00:20 is shown at 10:00:15.999. Giving that
  figure back, as `--ahead 4s`, is then a contradiction. It also happens to a clock that messages carry
  an `--ahead` to. About 1 in 10 of the generated runs had such a line.
- Mending it for runs without `--ahead` goes against the ticket's "every answer is as before".

### Gaps for the owner to decide
Each of these follows README.md or NOTES.md, or can be read so. Each was seen, with exit code 0.

1. **An identifier that's used again, whose first send was rotated away, moves a clock.** One log asks
   `id=7` at 10:05:00. Another, whose clock is right, got `id=7` at 10:00:00 and again at 10:05:00. Its
   clock is given as `at most -299.989s`, which is false, and nothing warns of it.
2. **A clock that was set back gets false bounds.** Set back by 60 s between lines that are 59 s apart,
   it was given as within 1.002s. A line written at 10:01:29 was shown above one from 10:01:10, with no
   `?`. The heading does say that the log goes back by 1s.
3. **A last line that's cut inside its seconds cancels the log's correction.** `10:00:4` is read as
   10:00:04, so the clock may wander by 36 s. Bounds of -5.011s to -4.989s became -41.011s to 31.011s,
   the correction went from -5s to 0s, and two lines changed places, with a `?`. The heading gives the
   step back, but not its line. With `%s`, a line such as `404 not found` goes back by 56 years.
4. **One stray date in a log with no years puts all the lines above it a year early.** `Jun 30`,
   `Jan  1` and `Jun 30`, as from a machine that boots with no clock, become June 2025, January 2026
   and June 2026. The heading only says that the log starts in 2025.
5. **The hour that comes twice is guessed, even where the line names its zone.** With `%Z` and
   `--zone Europe/Berlin`, `2026-10-25 02:40:00 CET` after `02:10:00 CEST` is shown an hour early.
6. **Some dated lines are taken to have no date, and are shown at the time of the line above.** The
   heading only counts them. Seen with `[2026-12-30 10:30:40.5]` for `'[%F %T]'`, with `+01:00` where
   the format has `Z`, even on February 30, and after the zero bytes that a crash leaves in a log.
7. **Unequal wanders can hide a contradiction.** With `--max-skew 1s`, and `--wander 10s` on the
   receiver alone, a message that's received 5 s before it's sent gets a timeline.
8. **A receipt can be shown above the retry that it answers,** with a `?` on the retry.
9. **A clock isn't left alone where only the other clock's wander makes that fit.**
   `timeline "${M[@]}" a.log --wander 10s b.log` gives `at most 5.001s, and is taken as -4.999s`, though
   `--ahead 0s` is accepted. NOTES.md says "A clock is left alone if that fits all the evidence."
10. **Many logs are slow.** A million lines took 18 s in 2 logs, and 83 s in 100. 100,000 lines in 500
    logs took 36 s. These are times for `stet build`, and README.md gives 8 s for a million lines.

## 2027-01-06, at 77071e5
A second review, of what the first left out. Three more bugs were found. None lost a line or panicked.

Tried, on a release build unless it says otherwise:
- 2,500 generated stories in 2 to 9 logs. Each was run again with its logs in another order, and again
  in mixed formats and zones across New Year, with missing years, CRLF and a byte-order mark. The
  order never changed a verdict or a pair's mark, the formats changed no time, and no time went back.
- A year of stamps with no years in each of 598 zones, compared with Python's. Only Moldova's two names
  differed, at 03:00 on 2024-03-31. Python's rules were 2025b and Stet's 2026f, so it isn't counted.
- Patterns with anchors and accents, formats with no separators, nanoseconds, and a log of 1.2 GB.
- One processor, a pause, a kill, and a log that's rotated during the run. With `stet build`, odd file
  names, closed input and output, a link to the program, and output that's added to one of the logs.

The commands below use `M`, a.log and b.log from the first review, and:

```sh
L() { f=$1; shift; printf '2026-12-30 %s\n' "$@" > "$f"; }
```

### Bugs, worst first
**1. Patterns misread letters outside ASCII, so a receipt can be shown before its send.**
- Input, in UTF-8 and with `LC_ALL=C.UTF-8`:
  ```sh
  L c.log '09:59:00.000 ask job=müller' '10:00:05.000 ask job=möller'
  L d.log '10:00:00.000 got job=möller'
  timeline -f '%F %T.%f' -s q 'ask job=([[:alnum:]]+)' -r q 'got job=([[:alnum:]]+)' c.log d.log
  ```
- Right: d.log's clock is `at most -4.999s`, and `got job=möller` is below `ask job=möller` (rule 2).
  README.md says that a REGEX is a POSIX extended expression, and `grep -oE` finds both whole names.
  Neither README.md nor NOTES.md says that patterns only know ASCII.
- Got: `1 receipt matched to a send`, `taken as 0s`, and the receipt 5 s above its send, which has a
  `?`. The two names are taken for one identifier. Without c.log's second line, and with its first at
  10:00:05, they still match, and d.log gets a false bound and is moved, with no `?` or warning.
- Also: `'re[çc]u id=([0-9]+)'` and `'re.u id=([0-9]+)'` don't find `reçu id=1`. In a Latin-1 log, even
  the exact bytes, `$'re\xe7u id=([0-9]+)'`, are accepted and find nothing, with `LC_ALL=C` too.
  `grep -E` finds all three.

**2. One line that receives a large batch makes a long log take minutes.**
- Input:
  ```sh
  seq -f '2026-12-30 10:00:00.000 ask id=%.0f' 0 999999 > asks.log
  L batch.log "10:00:01.000 $(seq -s ' ' -f 'got id=%.0f' 0 99999)"
  timeline "${M[@]}" asks.log batch.log
  ```
- Right: about 10 s, which is what the same 100,000 receipts take on a line each. NOTES.md lets a line
  receive several messages, with no limit.
- Got: a timeline after 232 s. With 10,000 receipts on the line, it takes 28 s. This isn't the first
  review's bug 2: 200,000 sends on one line take 2 s, and as receipts, by the same pattern, 49 s.

**3. True stamps in nanoseconds can be called a contradiction.** It needs a round trip of under a
microsecond, so few users will meet it.
- Input:
  ```sh
  L c.log '10:00:00.000000000 ask id=1' '10:00:00.000004800 got id=2'
  L d.log '10:00:00.000000800 got id=1' '10:00:00.000005000 ask id=2'
  timeline "${M[@]}" c.log d.log
  ```
- Right: a timeline (rule 3). d.log's clock is a steady 500 ns ahead, and each message takes 300 ns.
  That story still fits once the digits past the sixth are dropped.
- Got: exit code 1, since `less than 0s` and `less than 0.000001s` "have to add up to 0, and can't".
  They can. README.md calls it proved that true evidence is never a contradiction, and doesn't say
  that this is only for times and errors in whole microseconds.

### More gaps for the owner to decide
Each of these follows README.md or NOTES.md, or can be read so. Each was seen, with exit code 0.

11. **One line that's out of order can move another log by hours.** A log quoted a schedule, so a line
    that starts `2026-12-30 23:00:00.000` came between 10:00:01 and 10:00:02. Both clocks were right, and
    messages took 10 ms each way. The other clock was `taken as -46797.989s`, though 0 was within its
    bounds, and every line but the first was shown at about 23:00. The heading gives the step back.
12. **Wander can cancel a correction that every message agrees on.** A request and its reply put a
    clock 30 s ahead, within 11 ms. With `--wander 1m` for both logs, it's `taken as 0s`, and the first
    log's lines from 10:00:00.020 and 10:00:10 are both shown at 10:00:30.010. One slow request in the
    first log, stamped at its start and logged a minute later, does the same with no option.
13. **A quiet log can put the others a year early.** A syslog from `Jan  5`, a log that ends on
    2026-05-01 and one from 2027-01-05 were named in that order. The first and third exchanged
    messages, and both were shown in January 2026, with a correction of `31535999.501s`.
14. **A log that was rotated in the hour that comes twice is shuffled into its older part.** On one
    `--machine` in Berlin, the old file had 02:50 and 02:05, and the new one 02:06, 02:59 and 03:00. They
    were shown as 02:06, 02:50, 02:59, 02:05 and 03:00, with no `?`. The other way round, one line that's
    90 s out of order in the first hour puts the rest of that hour's lines an hour late.
15. **The first review's bug 1 has a form with no `--max-skew`.** Let b.log pass the message on to a
    third log, which gets it an hour later. b.log is `taken as -4.999s` if it's named before that log,
    and as `-1802.25s` if it's named after. Its heading has only `at most -4.999s` both times.
16. **An indented line that was written later moves its clock.** `  got id=1`, between lines at
    10:00:00 and 10:00:09, answers a.log's 10:00:05. Its clock, which is right, is `at most -4.999s`.
17. **A retry across a rotation loses its evidence.** Two files of one `--machine` that both ask `id=1`
    are refused. With `--skip-ambiguous`, as the refusal advises, the receipt is shown above both.
18. **A second `--format` for a log replaces the first,** though `--help` says "can be repeated". In a
    log that has both, lines from 10:00 and 10:20 were counted as having no date, and shown at 10:10.
19. **Some text is read as a date that it isn't.** `30/12/26` with `%d/%m/%Y` is in the year 26.
    `123456789 rows` with `%Y%m%d%H%M%S` is 1234-05-06 07:08:09. `%Z` skips `GMT+02:00`, and `PM`.
