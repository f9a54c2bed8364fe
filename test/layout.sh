#!/bin/sh
# Runs large days on which the columns change through the built program, $PROGRAM. It runs in an
# empty folder.
set -eu
. "$(dirname "$0")/helpers.sh"

# Beside the three mass changes, a column is dropped, two are swapped and one is added. That costs
# next to nothing.
"$PROGRAM" invent old today --people 1000000
"$PROGRAM" diff old today usual > /dev/null
awk -F, -v OFS=, '{ print $1, $3, $2, $5, $6, $7, $8, $9, NR == 1 ? "country" : "SE" }' today > new
round_trip
expect_line '^drop column born$'
expect_line '^add column country, filled with "SE"$'
expect_line '^reorder the columns$'
expect_line '^3 rules'
test "$(wc -c < patch)" -lt "$(($(wc -c < usual) + 100))"

# The number of cores makes no difference, and the old snapshot is still read only once.
for cores in 1 7; do
  STET_CORES=$cores "$PROGRAM" diff old new again > /dev/null
  cmp patch again
done
cat old | "$PROGRAM" apply - patch piped
cmp new piped

# Older programs have to be able to apply this patch, so its bytes mustn't drift.
"$PROGRAM" diff old new forbidden --no-layout --no-rules > /dev/null
expect_sum forbidden '3613261725 70402187'

# The 60 districts give way to regions, beside a new column in which every record differs.
awk -F, -v OFS=, '{
  region = NR == 1 ? "region" : "Region " substr($7, 1, 2) length($7)
  print $1, $2, $3, $4, $5, $6, $8, $9, region, NR == 1 ? "phone" : NR * 7919 % 10000019
}' old > new
round_trip
expect_line '^add column region, filled with ""$'
expect_line '^where district is "Ashford", set region to "Region As7"'
expect_line '^60 rules'

# Records with 20,000 fields are turned back to front, and lose one.
awk 'BEGIN {
  for (i = 0; i < 10; i++) {
    printf "%d", i > "old"
    printf "%d", i > "new"
    for (j = 1; j <= 20000; j++) printf ",%d", j * (i + 1) > "old"
    for (j = 20000; j > 1; j--) printf ",%d", j * (i + 1) > "new"
    print "" > "old"
    print "" > "new"
  }
}'
round_trip
expect_line '^drop column 1$'
expect_line '^0 rules, 0 edited records, 0 arrivals, 0 removals'
