#!/bin/sh
# Gives the built program, $PROGRAM, several patches at once. It runs in an empty folder.
set -eu

expect_refusal() {
  expected="$1 regdelta: $2"
  shift 2
  code=0
  "$PROGRAM" apply "$@" 2> message || code=$?
  test "$code $(cat message)" = "$expected" || { echo "'$*' gave $code $(cat message)"; exit 1; }
}

# Every day of a leap year has edits, an arrival and a removal. The allowances rise each week, a column
# comes or goes each month, and the separator changes each quarter.
make_day() {
  awk -v day="$1" 'BEGIN {
    OFS = substr(",;|\t", int(day / 92) + 1, 1)
    has_country = int(day / 30) % 2
    print "id", "status", "allowance", "note" (has_country ? OFS "country" : "")
    for (i = day; i < day + 300; i++) {
      raise = i % 3 ? 0 : 35 * int(day / 7)
      note = int((day + i) / 50)
      print 1000 + i, "s" i % 3, i * 7919 % 997 + raise, note (has_country ? OFS "SE" : "")
    }
  }'
}

mkdir updates
make_day 0 > first
cp first latest
for day in $(seq 366); do
  make_day "$day" > next
  "$PROGRAM" diff latest next "updates/$((1000 + day))" > /dev/null
  mv next latest
done

# A year takes no more open files than a few days do.
cp first register
(ulimit -n 32; "$PROGRAM" apply register updates/* register > printed 2>&1)
cmp latest register
test ! -s printed

# A failure late in the year leaves the register as it was, and nothing else.
cp first register
printf x >> updates/1360
printf x >> updates/1365
: > message
names=$(ls -A)
expect_refusal 1 'updates/1360: the patch is damaged' register updates/* register
expect_refusal 1 'updates/1002: the patch was made from a different snapshot' \
  register updates/1002 updates/1001 register
expect_refusal 2 "-: it's a folder" register updates/1001 - register < updates
cmp first register
test "$(ls -A)" = "$names"

# These days take many jobs each, and their patches don't fit in a pipe.
"$PROGRAM" invent old new --people 1000000
"$PROGRAM" diff old new forth --no-rules > /dev/null
"$PROGRAM" diff new old back > /dev/null

# One writer may fill the patches' pipes in turn.
mkfifo old_pipe forth_pipe back_pipe
cat old > old_pipe &
{ cat forth > forth_pipe; cat back > back_pipe; } &
cat forth | "$PROGRAM" apply old_pipe forth_pipe back_pipe - piped
cmp new piped

# Only /dev/null needs the temporary folder. A link stays a link, and a private copy stays private.
mkdir temporary elsewhere
TMPDIR=temporary "$PROGRAM" apply old forth back forth /dev/null
test -z "$(ls -A temporary)"
cp old elsewhere/private
chmod 600 elsewhere/private
ln -s elsewhere/private link
TMPDIR=missing "$PROGRAM" apply link forth back forth link
test -L link
cmp new elsewhere/private
test "$(find elsewhere -type f)" = "$(find elsewhere/private -perm 600)"

# A signal stops a long run of days promptly, though none of them waits for a pipe.
mkdir stopped
"$PROGRAM" apply old forth_pipe $(yes 'back forth' | head -n 1000) stopped/out 2> message &
command=$!
cat forth > forth_pipe
sleep 0.3
sent=$(date +%s)
kill -s TERM $command
code=0
wait $command 2> /dev/null || code=$?
test "$code" = 143
test $(($(date +%s) - sent)) -le 5
test -z "$(ls -A stopped; cat message)"

# Even a kill leaves nothing of the days in between. The pipe only opens once there's been one.
mkdir killed
"$PROGRAM" apply old forth back forth_pipe forth killed/out &
command=$!
exec 3> forth_pipe
kill -s KILL $command
wait $command 2> /dev/null || true
exec 3>&-
test -z "$(find killed -type f -size +0)"
