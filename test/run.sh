#!/bin/sh
# Tries the built program, $PROGRAM, on what a simulated machine can't show.
set -eu

# Bytes that aren't text come through unchanged, and the machine's time zone makes no difference.
printf '1 caf\351 \000 end\n' > a
printf '1970-01-01T00:00:01.000Z   a:1  1 caf\351 \000 end\n' > expected
TZ=Asia/Tokyo "$PROGRAM" --format %s a > out
grep -av '^#' out | cmp expected -
TZ=JST-9 "$PROGRAM" --format %s a | cmp out -

# A log may be a pipe.
echo '2 piped' | "$PROGRAM" --format %s a /dev/stdin > out
grep -aq '/dev/stdin:1  2 piped$' out

# Output that's lost is reported.
code=0
"$PROGRAM" --format %s a > /dev/full 2> err || code=$?
test "$code" = 3
grep -q 'the timeline is incomplete' err
