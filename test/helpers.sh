# Helpers for the scripts that compare the files `old` and `new`. This has no #! line, so it isn't
# run as a test.

# Leaves the patch in `patch`, and what diff printed in `summary`.
round_trip() {
  "$PROGRAM" diff old new patch > summary
  "$PROGRAM" apply old patch out
  cmp new out
}

expect_line() {
  grep -q -- "$1" summary || { echo "expected '$1' in: $(head summary)"; exit 1; }
}

# Pins a patch's bytes, on a day that's too large for the plain version.
expect_sum() {
  sum=$(cksum < "$1")
  test "$sum" = "$2" || { echo "$1 has changed: its cksum is '$sum', and not '$2'"; exit 1; }
}
