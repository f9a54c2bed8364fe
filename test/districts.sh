#!/bin/sh
# Gives the built program, $PROGRAM, large days on which many districts get the same change. It runs
# in an empty folder.
set -eu
. "$(dirname "$0")/helpers.sh"

# $1 is a function that gives a record's fields after its key, $2 their names, and $3 the count.
make_days() {
  awk -v header="$2" -v count="$3" "$1"' BEGIN {
    print "id," header > "old"
    print "id," header > "new"
    for (i = 0; i < count; i++) {
      printf "%07d,%s\n", i, fields(i, 0) > "old"
      printf "%07d,%s\n", i, fields(i, 1) > "new"
    }
  }'
}

# 180 of 200 districts get a raise, though only one record in five has an allowance.
make_days 'function fields(i, is_new,  d) {
  d = int(i / 20000)
  return sprintf("D%03d,%s", d, i % 5 ? "" : 1000 + i * 7919 % 9001 + (is_new && d % 10 ? 35 : 0))
}' district,allowance 4000000
round_trip
expect_line '^180 rules, 0 edited records, .*: 1,654 bytes'

# Every other one of 4,000 districts gets it.
make_days 'function fields(i, is_new,  d) {
  d = int(i / 1000)
  return sprintf("D%04d,%d", d, 1000 + i * 7919 % 9001 + (is_new && d % 2 ? 35 : 0))
}' district,allowance 4000000
round_trip
expect_line '^2,000 rules, 0 edited records, .*: 20,034 bytes'
STET_CORES=1 "$PROGRAM" diff old new again > /dev/null
cmp patch again

# With 20,000 rules, some crowd each other out of the tally, and are left for a later survey.
make_days 'function fields(i, is_new,  d) {
  d = int(i / 25)
  return sprintf("D%05d,%d", d, 1000 + i * 7919 % 9001 + (is_new && d % 2 ? 35 : 0))
}' district,allowance 1000000
round_trip
expect_line '^20,000 rules, 0 edited'

# A small district at the end gets the same new name as a huge one.
make_days 'function fields(i, is_new) {
  return is_new ? "Lakeside" : i < 2000000 ? "Elmwick" : "Ashford"
}' district 2001000
round_trip
expect_line '^2 rules, 0 edited records, .*: 74 bytes'

# Half of 400 districts close, where every record was open.
make_days 'function fields(i, is_new,  d) {
  d = int(i / 5000)
  return sprintf("D%03d,%s", d, is_new && d % 2 ? "closed" : "open")
}' district,status 2000000
round_trip
expect_line '^200 rules, 0 edited records, .*: 3,034 bytes'

# One office and one school each serve all of Elmwick, and a different third of Ashford.
make_days 'function fields(i, is_new,  k, d) {
  k = i % 100
  d = k >= 43 ? "Oakham" : is_new ? "Lakeside" : k < 40 ? "Elmwick" : "Ashford"
  return d "," (k <= 40 ? "North" : "South") "," (k < 40 || k == 41 ? "Hill" : "Mill")
}' district,office,school 100000
round_trip
expect_line '^2 rules, 0 edited'
test "$(wc -c < patch)" -le 73

# Two of three districts close, and their records come in turn.
make_days 'function fields(i, is_new) {
  return substr("ABC", i % 3 + 1, 1) "," (is_new && i % 3 < 2 ? "closed" : "open")
}' district,status 90000
round_trip
expect_line '^2 rules, 0 edited records, .*: 57 bytes'
