# Reviews

## 2027-01-06, at 260aee9
Three bugs were found. None lost a line or put a receipt above the send that it was matched to.

Tried, on the built program:
- 10,000 generated runs from known true stories, with 2 to 5 logs, shared clocks, wander, undated
  lines, `--max-skew`, and true and false `--ahead`s. The bounds held, no unmarked line was out of
  order, and no true story or true amount was refused. Only bug 3 showed.
- About 45 odd dates and formats, 20 ways to write `--ahead`, leap seconds, and the years 0 and 9999.
- A file cut short, a copy, a link, slow pipes, a full disk, and the program's own output as a log.
- A million lines in 2 and in 100 logs, 500 short logs, a 200 MB line, and 100,000 sends on one line.

The commands below use:

```sh
M=(-f '%F %T.%f' -s q 'ask id=([0-9]+)' -r q 'got id=([0-9]+)')
printf '2026-12-30 %s\n' '10:00:05.000 ask id=1' '10:00:20.000 gave up' > a.log
printf '2026-12-30 %s\n' '10:00:00.000 got id=1' '10:00:01.000 crashed' > b.log
```

### Bugs, worst first
**1. With `--max-skew`, a clock whose messages only go one way is moved by about half of the skew.**
- Input: `timeline "${M[@]}" a.log b.log --max-skew 1h`
- Right: b.log's clock is taken as -4.999s, and `crashed` is shown at 10:00:05.999, above `gave up`,
  just as it is without `--max-skew`. NOTES.md says "If they only go one way, it's corrected as little
  as it can be."
- Got: `is at least -3600s and at most -4.999s, and is taken as -1802.499s`. The message takes half an
  hour to arrive, and `crashed` is shown at 10:30:03.499, below `gave up`. So a true but generous
  limit makes the timeline much worse. With b.log named first, a.log is moved back to 09:30.

**2. One long line takes minutes, if a pattern starts with its identifier.**
- Input: a log of one 200 KB line, such as a request's body in hex.
  ```sh
  python3 -c "print('2026-12-30 10:00:00.000 body=' + '0123456789abcdef' * 12500)" > dump.log
  timeline -f '%F %T.%f' dump.log -s q '([0-9a-f]+) sent'
  ```
- Right: an answer within a second or so. `grep -E` takes 0.01 s with the same pattern and file, and
  README.md gives no limit on lines or patterns.
- Got: the right answer after 229 s. A line of 20 KB takes 2 s, 40 KB takes 7 s, and 80 KB takes 33 s.
  `'.*ask id=([0-9]+)'` grows in the same way, and takes 2 s at 80 KB. `'id=([0-9a-f]+) sent'` is quick.

**3. The heading's correction can be a millisecond off the one that every time shown got.**
- Input: `timeline "${M[@]}" b.log a.log`
- Right: the heading and the times agree. That's the ticket's first "Must hold", and rule 11.
- Got: `a.log's clock minus b.log's ... is taken as 4.999s`, but 10:00:20.000 is shown at
  10:00:15.000, which is 5s earlier, and outside its stamp by the heading's figure. With the same
  stamps in whole seconds, the heading says `4s` and 10:00:20 is shown at 10:00:15.999. Giving that
  figure back, as `--ahead 4s`, is then a contradiction. It also happens to a clock that messages carry
  an `--ahead` to. About 1 in 10 of the generated runs had such a line.
- Mending it for runs without `--ahead` goes against the ticket's "every answer is as before".

### Gaps for the owner to decide
Each of these follows README.md or NOTES.md, or can be read so. Each was seen, with exit code 0.

1. **An identifier that's used again, whose first send was rotated away, moves a clock.** One log asks
   `id=7` at 10:05:00. Another, whose clock is right, got `id=7` at 10:00:00 and again at 10:05:00. Its
   clock is given as `at most -299.989s`, which is false, and nothing warns of it.
2. **A clock that was set back gets false bounds.** Set back by 60 s between lines that are 59 s apart,
   it was given as within 1.002s. A line written at 10:01:29 was shown above one from 10:01:10, with no
   `?`. The heading does say that the log goes back by 1s.
3. **A last line that's cut inside its seconds cancels the log's correction.** `10:00:4` is read as
   10:00:04, so the clock may wander by 36 s. Bounds of -5.011s to -4.989s became -41.011s to 31.011s,
   the correction went from -5s to 0s, and two lines changed places, with a `?`. The heading gives the
   step back, but not its line. With `%s`, a line such as `404 not found` goes back by 56 years.
4. **One stray date in a log with no years puts all the lines above it a year early.** `Jun 30`,
   `Jan  1` and `Jun 30`, as from a machine that boots with no clock, become June 2025, January 2026
   and June 2026. The heading only says that the log starts in 2025.
5. **The hour that comes twice is guessed, even where the line names its zone.** With `%Z` and
   `--zone Europe/Berlin`, `2026-10-25 02:40:00 CET` after `02:10:00 CEST` is shown an hour early.
6. **Some dated lines are taken to have no date, and are shown at the time of the line above.** The
   heading only counts them. Seen with `[2026-12-30 10:30:40.5]` for `'[%F %T]'`, with `+01:00` where
   the format has `Z`, even on February 30, and after the zero bytes that a crash leaves in a log.
7. **Unequal wanders can hide a contradiction.** With `--max-skew 1s`, and `--wander 10s` on the
   receiver alone, a message that's received 5 s before it's sent gets a timeline.
8. **A receipt can be shown above the retry that it answers,** with a `?` on the retry.
9. **A clock isn't left alone where only the other clock's wander makes that fit.**
   `timeline "${M[@]}" a.log --wander 10s b.log` gives `at most 5.001s, and is taken as -4.999s`, though
   `--ahead 0s` is accepted. NOTES.md says "A clock is left alone if that fits all the evidence."
10. **Many logs are slow.** A million lines took 18 s in 2 logs, and 83 s in 100. 100,000 lines in 500
    logs took 36 s. These are times for `stet build`, and README.md gives 8 s for a million lines.
