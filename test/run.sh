#!/bin/sh
# Tries the built program, $PROGRAM, on what a simulated machine can't show.
set -eu

# Bytes that aren't text come through unchanged, and the machine's time zone makes no difference.
printf '1 caf\351 \000 end\n' > a
printf '1970-01-01T00:00:01.000Z   a:1  1 caf\351 \000 end\n' > expected
TZ=Asia/Tokyo "$PROGRAM" --format %s a > out
grep -av '^#' out | cmp expected -
TZ=JST-9 "$PROGRAM" --format %s a | cmp out -

# Patterns read UTF-8 in any locale, and Latin-1 by its bytes. They have to be UTF-8 themselves.
printf '1 >m\303\274ller\n9 >m\303\266ller ]m\366ller\n' > b
printf '5 <m\303\266ller [m\366ller\n' > c
for locale in C C.UTF-8 en_US.ISO-8859-1; do
  LANG=$locale LC_ALL=$locale "$PROGRAM" --format %s b -s q '>([[:alpha:]]+)' -s r '](m.ller)' \
    c -r q '<([[:alpha:]]+)' -r r '\[([^ ]+)' > out
  grep -aq '^# 2 receipts matched to a send$' out
  tail -n 1 out | grep -aq ' c:1 '
done
code=0
"$PROGRAM" --format %s b -s q "$(printf '(m\366ller)')" 2> err || code=$?
test "$code" = 2

# A log may be a pipe.
echo '2 piped' | "$PROGRAM" --format %s a /dev/stdin > out
grep -aq '/dev/stdin:1  2 piped$' out

# Its last line may be cut, as a file's may.
printf '20 piped\n2' | "$PROGRAM" --format %s /dev/stdin > out
grep -q '^# /dev/stdin has 1 line with no date$' out

# Output that's lost is reported.
code=0
"$PROGRAM" --format %s a > /dev/full 2> err || code=$?
test "$code" = 3
grep -q 'the timeline is incomplete' err
