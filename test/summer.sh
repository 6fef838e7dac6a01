#!/bin/sh
# Merges two long logs of one machine across the end of summer time, with one in UTC and one in
# Berlin's time. Its argument is the number of lines in each, which has to divide 7,200,000.
set -eu
count=${1:-50000}

# The logs take turns for four hours from 23:00 UTC. Berlin's clocks go back after two of them.
awk -v count="$count" '
function clock(ms) {
  return sprintf("%02d:%02d:%02d.%03d", ms / 3600000 % 24, ms / 60000 % 60, ms / 1000 % 60, ms % 1000)
}
BEGIN {
  step = 7200000 / count
  for (turn = 0; turn < 2 * count; turn++) {
    ms = turn * step
    if (turn % 2 == 0) print (ms < 3600000 ? "2026-10-24" : "2026-10-25"), clock(ms + 82800000), turn > "app"
    else print "Oct 25", clock(ms < 7200000 ? ms + 3600000 : ms), turn > "syslog"
  }
}'

"$PROGRAM" --machine m app -f '%F %T.%f' syslog -f '%b %e %T.%f' --zone Europe/Berlin > out

# Half of the syslog is in the hour that came twice. No line is out of turn or in doubt.
grep '^# syslog' out | tr -d , > notes
grep -qx "# syslog has $((count / 2)) lines whose local time came twice" notes
awk -v count="$count" '
/^#/ { next }
$2 == "?" || $NF != rows++ { exit 1 }
END { if (rows != 2 * count) exit 1 }' out
