#!/bin/sh
# Runs large and awkward inputs through the built program, $PROGRAM. It runs in an empty folder.
set -eu
. "$(dirname "$0")/helpers.sh"

# The invented register's three mass changes are found, and nothing else is.
"$PROGRAM" invent old new --people 2000000
round_trip
expect_line 'where status is "retired", add 35 to allowance'
expect_line 'where district is "Birchstead", set district to "Lakeside"'
expect_line 'where district is "Elmwick", add 53000 to postcode'
expect_line '^3 rules'
"$PROGRAM" diff old new edits_only --no-rules > /dev/null
test "$(($(wc -c < patch) * 15))" -lt "$(wc -c < edits_only)"
expect_sum patch '333302746 228702'
expect_sum edits_only '3767425935 4947297'

# The number of cores makes no difference, and a copy can be updated in place.
for cores in 1 7; do
  STET_CORES=$cores "$PROGRAM" diff old new again > /dev/null
  cmp patch again
done
STET_CORES=1 "$PROGRAM" apply old edits_only old
cmp new old

# 125 of 997 postcodes each get an unrelated new one, apart from one record in 199.
awk 'BEGIN {
  print "id,ward,postcode" > "old"
  print "id,ward,postcode" > "new"
  for (i = 0; i < 2000000; i++) {
    code = i * 7919 % 997
    printf "%07d,Ward %d,%d\n", i, code % 30, 10000 + code > "old"
    is_reformed = code % 8 == 0 && i % 199
    printf "%07d,Ward %d,%d\n", i, code % 30,
      is_reformed ? 20000 + code * code % 7001 : 10000 + code > "new"
  }
}'
round_trip
expect_line '^125 rules'
expect_sum patch '2150781138 6571'

# 100 villages of 50 people are renamed, while every record's date and every fifth name change too.
awk 'BEGIN {
  print "id,name,village,date" > "old"
  print "id,name,village,date" > "new"
  for (i = 0; i < 500000; i++) {
    name = i * 7919 % 99991
    village = i % 10000
    printf "%07d,n%d,Village %d,2027-01-07\n", i, name, village > "old"
    printf "%07d,n%d,%s %d,2027-01-08\n", i, i % 5 == 1 ? i * 31 % 99989 : name,
      village % 100 ? "Village" : "Town" village * 3, village > "new"
  }
}'
round_trip
expect_line '^101 rules'
expect_sum patch '1376685759 878514'

# One status gets a raise, though only three in ten have an allowance. One district stops a benefit,
# which nine in ten didn't have.
awk 'BEGIN {
  print "id,status,district,allowance,benefit" > "old"
  print "id,status,district,allowance,benefit" > "new"
  for (i = 0; i < 1000000; i++) {
    allowance = i % 10 < 3 ? i * 7919 % 9973 : ""
    benefit = i % 10 == 5 ? 100 + i * 31 % 997 : 0
    printf "%07d,s%d,d%d,%s,%d\n", i, i % 3, i % 47, allowance, benefit > "old"
    if (i % 3 == 1 && i % 10 < 3) allowance += 35
    printf "%07d,s%d,d%d,%s,%d\n", i, i % 3, i % 47, allowance, i % 47 == 7 ? 0 : benefit > "new"
  }
}'
round_trip
expect_line 'where status is "s1", add 35 to allowance'
expect_line 'where district is "d7", set benefit to "0"'
expect_line '^2 rules, 0 edited'
STET_CORES=1 "$PROGRAM" diff old new again > /dev/null
cmp patch again

# One status gets a raise with cents, and one to a column in which every other amount is quoted.
awk 'BEGIN {
  print "id,status,allowance,rent" > "old"
  print "id,status,allowance,rent" > "new"
  for (i = 0; i < 200000; i++) {
    cents = i * 7919 % 299993
    rent = i * 31 % 997
    quote = i % 2 ? "\"" : ""
    line = "%06d,s%d,%d.%02d," quote "%d" quote "\n"
    printf line, i, i % 3, cents / 100, cents % 100, rent > "old"
    if (i % 3 == 1) { cents += 3550; rent += 35 }
    printf line, i, i % 3, cents / 100, cents % 100, rent > "new"
  }
}'
round_trip
expect_line 'where status is "s1", add 35.50 to allowance'
expect_line 'where status is "s1", add 35 to rent'
expect_line '^2 rules, 0 edited'

# Records with 20,000 fields, most of which change.
wide() {
  awk -v seed="$1" 'BEGIN {
    srand(seed)
    for (i = 0; i < 10; i++) {
      printf "%d", i
      for (j = 0; j < 20000; j++) printf ",%d", rand() * 3
      print ""
    }
  }'
}

wide 1 > old
wide 2 > new
round_trip

# One field of 50 MB, which isn't text, gains a byte.
{ printf 'id\n1,\377'; head -c 50000000 /dev/zero; } > old
{ cat old; printf x; } > new
round_trip
test "$(wc -c < patch)" -lt 100
