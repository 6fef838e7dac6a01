#!/bin/sh
# Merges the logs of many requests across New Year, with the server's clock 90 seconds fast, and checks
# the output with other tools. Its argument is the number of requests, each of which has four lines.
set -eu
requests=${1:-50000}

# The client has years, and the server has none. A request is made every 20 ms from 23:55:00.
awk -v requests="$requests" '
function clock(ms) {
  return sprintf("%02d:%02d:%02d.%03d", ms / 3600000 % 24, ms / 60000 % 60, ms / 1000 % 60, ms % 1000)
}
function client(ms, text) {
  print (ms < 86400000 ? "2026-12-31" : "2027-01-01"), clock(ms), text > "client"
}
function server(ms, text) {
  ms += 90000
  print (ms < 86400000 ? "Dec 31" : "Jan  1"), clock(ms), text > "server"
}
BEGIN {
  for (id = 0; id < requests; id++) {
    ms = 86100000 + id * 20
    client(ms, "calling id=" id)
    server(ms + 2, "serving id=" id)
    server(ms + 9, "replying id=" id)
    client(ms + 11, "answered id=" id)
  }
}'

"$PROGRAM" \
  client -f '%F %T.%f' -s request 'calling id=([0-9]+)' -r reply 'answered id=([0-9]+)' \
  server -f '%b %e %T.%f' -r request 'serving id=([0-9]+)' -s reply 'replying id=([0-9]+)' > out

grep -qF "is at least 89.997s and at most 90.003s, and is taken as 90s" out

# Every line is there once, in its own log's order, and none is in doubt.
for log in client server; do
  sed -n "s/^[^ ]*   $log:[0-9]*  *//p" out | cmp "$log" -
done

# The four lines of each request are together, in the order that they happened.
awk -v requests="$requests" '
BEGIN { split("calling serving replying answered", steps) }
/^#/ { next }
$(NF - 1) != steps[rows % 4 + 1] || $NF != "id=" int(rows / 4) { exit 1 }
{ rows++ }
END { if (rows != 4 * requests) exit 1 }' out

# Wander that's larger than the correction changes no time, and nor does a line that isn't ASCII.
sed 's/ id=/ id=é/' client > client-utf8
sed 's/ id=/ id=é/' server > server-utf8
"$PROGRAM" --wander 5m \
  client-utf8 -f '%F %T.%f' -s request 'calling id=(\w+)' -r reply 'answered id=(\w+)' \
  server-utf8 -f '%b %e %T.%f' -r request 'serving id=(\w+)' -s reply 'replying id=(\w+)' > wandered

grep -v '^#' out | cut -c 1-24 > times
grep -v '^#' wandered | cut -c 1-24 | cmp times -

# Given a correction that's a millisecond off the middle, every line of the server's gets just that.
"$PROGRAM" \
  client -f '%F %T.%f' -s request 'calling id=([0-9]+)' -r reply 'answered id=([0-9]+)' \
  server -f '%b %e %T.%f' -r request 'serving id=([0-9]+)' -s reply 'replying id=([0-9]+)' \
  --ahead 90.001s > out

grep -qF "is at least 89.997s and at most 90.003s, and is taken as 90.001s" out
awk -v requests="$requests" '
function ms(clock, parts) {
  split(clock, parts, "[:.]")
  return ((parts[1] * 60 + parts[2]) * 60 + parts[3]) * 1000 + parts[4]
}
/^#/ { next }
(ms($(NF - 2)) - ms(substr($1, 12, 12)) + 86400000) % 86400000 != ($2 ~ /^server/ ? 90001 : 0) { exit 1 }
{ rows++ }
END { if (rows != 4 * requests) exit 1 }' out
