#!/bin/sh
# Tests the built program, $PROGRAM, with real files and pipes. It runs in an empty folder.
set -eu

"$PROGRAM" invent old new --people 20000
"$PROGRAM" diff old new patch
"$PROGRAM" apply old patch out
cmp new out

# A patch can be checked without saving anything, and a link stays a link.
"$PROGRAM" apply old patch /dev/null
ln -s target link
"$PROGRAM" apply old patch link
test -L link
cmp new target

# A name with a slash after it isn't a file's.
code=0
"$PROGRAM" apply old patch folder/ || code=$?
test "$code" = 2
test ! -e folder

# Pipes can be read only once, and in order.
mkfifo old_pipe
cat old > old_pipe &
gzip < patch | gunzip | "$PROGRAM" apply old_pipe - piped
cmp new piped

# That's why diff refuses one.
code=0
"$PROGRAM" diff old_pipe new refused || code=$?
test "$code" = 2
test ! -e refused
