#!/bin/sh
# Stops the built program, $PROGRAM, while it's saving. It runs in an empty folder.
set -eu

fail() { echo "$*"; exit 1; }

# The outputs are in saved/, and anything hidden there is a draft.
drafts() { find saved -name '.*' -type f "$@"; }

# Runs a command that reads from the pipe, and signals it once it has a draft with something in it.
stop() {
  signal=$1
  number=$2
  shift 2

  # A command that a script starts with & would otherwise ignore SIGINT.
  env --default-signal "$PROGRAM" "$@" < pipe 2> errors 3>&- &
  command=$!
  for _ in $(seq 2000); do
    test -z "$(drafts -size +0)" || break
    sleep 0.01
  done

  sent=$(date +%s)
  kill -s "$signal" $command
  code=0
  wait $command 2> /dev/null || code=$?
  test "$code" = $((128 + number)) || fail "'$*' exited with $code after SIG$signal"
  test $(($(date +%s) - sent)) -le 5 || fail "'$*' was slow to stop"
  test -z "$(drafts)" || fail "'$*' left $(drafts) after SIG$signal"
  test ! -s errors || fail "'$*' said $(cat errors) after SIG$signal"
  test "$(ls saved)" = out && test "$(cat saved/out)" = earlier || fail "'$*' changed an output"
}

"$PROGRAM" invent old new --people 100000
"$PROGRAM" diff old new patch > /dev/null

# diff takes seconds over these, since it reads the long line again for each span of arrivals.
{ echo id; head -c 40000000 /dev/zero | tr '\0' x; } > long
{ echo id; seq 1000000 3999999; tail -n 1 long; } > longer
mkdir saved
echo earlier > saved/out
ln -s saved/out link
mkfifo pipe

for each in 'HUP 1' 'INT 2' 'TERM 15'; do
  for output in saved/out link; do
    # The script keeps the pipe open, so apply waits for more.
    exec 3<> pipe
    cat old > pipe 3>&- &
    stop $each apply - patch $output
    stop $each diff long longer $output --no-rules
    stop $each invent saved/other $output --people 50000000
    exec 3>&-
    wait
  done
done
