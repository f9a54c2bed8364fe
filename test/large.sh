#!/bin/sh
# Runs large and awkward inputs through the built program, $PROGRAM. It runs in an empty folder.
set -eu

round_trip() {
  "$PROGRAM" diff old new patch > summary
  "$PROGRAM" apply old patch out
  cmp new out
}

expect_line() {
  grep -q -- "$1" summary || { echo "expected '$1' in: $(head summary)"; exit 1; }
}

# The invented register's three mass changes are found, and nothing else is.
"$PROGRAM" invent old new --people 2000000
round_trip
expect_line 'where status is "retired", add 35 to allowance'
expect_line 'where district is "Birchstead", set district to "Lakeside"'
expect_line 'where district is "Elmwick", add 53000 to postcode'
expect_line '^3 rules'
"$PROGRAM" diff old new edits_only --no-rules > /dev/null
test "$(($(wc -c < patch) * 15))" -lt "$(wc -c < edits_only)"

# 100 villages of 50 people are renamed, while every record's date and every fifth name change too.
awk 'BEGIN {
  print "id,name,village,date" > "old"
  print "id,name,village,date" > "new"
  for (i = 0; i < 500000; i++) {
    name = i * 7919 % 99991
    village = i % 10000
    printf "%07d,n%d,Village %d,2027-01-07\n", i, name, village > "old"
    printf "%07d,n%d,%s %d,2027-01-08\n", i, i % 5 == 1 ? i * 31 % 99989 : name,
      village % 100 ? "Village" : "Town" village * 3, village > "new"
  }
}'
round_trip
expect_line '^101 rules'

# Records with 20,000 fields, most of which change.
wide() {
  awk -v seed="$1" 'BEGIN {
    srand(seed)
    for (i = 0; i < 10; i++) {
      printf "%d", i
      for (j = 0; j < 20000; j++) printf ",%d", rand() * 3
      print ""
    }
  }'
}

wide 1 > old
wide 2 > new
round_trip

# One field of 50 MB, which isn't text, gains a byte.
{ printf 'id\n1,\377'; head -c 50000000 /dev/zero; } > old
{ cat old; printf x; } > new
round_trip
test "$(wc -c < patch)" -lt 100
