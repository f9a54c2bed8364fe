#!/bin/sh
# Tests the built program, $PROGRAM, with real files and pipes. It runs in an empty folder.
set -eu

expect_exit() {
  expected=$1
  shift
  code=0
  "$PROGRAM" "$@" || code=$?
  test "$code" = "$expected" || { echo "'$*' exited with $code, and not $expected"; exit 1; }
}

"$PROGRAM" invent old new --people 20000
"$PROGRAM" diff old new patch
"$PROGRAM" apply old patch out
cmp new out

# A patch can be checked without saving anything, and a link stays a link.
"$PROGRAM" apply old patch /dev/null
ln -s target link
"$PROGRAM" apply old patch link
test -L link
cmp new target

# These commands fail only after most of their output has been written. They leave a link and its
# target alone, make no target for a link that has none, and leave no draft behind.
{ cat patch; printf x; } > damaged
{ cat new; echo 0; } > unsorted
sed '$s/Road/Lane/' old > other
ln -s nowhere dangling
names=$(ls -A)
for output in target link dangling; do
  expect_exit 1 apply other patch $output
  expect_exit 1 apply old damaged $output
  expect_exit 1 diff old unsorted $output --no-rules
  test -L link
  test -L dangling
  cmp new target
  test "$(ls -A)" = "$names"
done

# Once a patch has been saved, it isn't a failure that its summary can't be printed.
if [ -c /dev/full ]; then
  "$PROGRAM" diff old new again > /dev/full 2> warning
  grep -q 'its summary was lost' warning
  cmp patch again
fi

# Nor is it one, or taken for a signal to stop, that its reader has gone.
mkfifo summary
exec 3<> summary 4> summary 3>&-
"$PROGRAM" diff old new unread >&4 2> warning
exec 4>&-
test ! -s warning
cmp patch unread

# A private copy stays private, whether it's updated in place or through a link.
umask 022
ln -s private private_link
for output in private private_link; do
  cp old private
  chmod 600 private
  "$PROGRAM" apply $output patch $output
  cmp new private
  test -n "$(find private -perm 600)"
  "$PROGRAM" diff old new $output
  test -n "$(find private -perm 600)"
done

# A patch isn't taken for NEW, by any name, and a pipe isn't opened to find out.
cp patch last
ln -s last last_link
for output in last last_link; do
  expect_exit 2 apply old patch $output 2> message
  grep -q "$output: it holds a patch" message
  cmp patch last
done
mkfifo unopened
expect_exit 2 apply old patch unopened 2> message
test -p unopened

# A name with a slash after it isn't a file's.
expect_exit 2 apply old patch folder/
test ! -e folder

# Pipes can be read only once, and in order.
mkfifo old_pipe
cat old > old_pipe &
gzip < patch | gunzip | "$PROGRAM" apply old_pipe - piped
cmp new piped

# That's why diff refuses one.
expect_exit 2 diff old_pipe new refused
test ! -e refused
