#!/bin/sh
# Measures the peak memory of $PROGRAM on awkward days, and fails if four times as many records take
# much more. Run it by hand, in a folder with 4 GB free. It needs GNU time.
set -eu
export STET_CORES=4

# On a late day, every record in the second half is edited, after the spans have grown large. On
# the column days there's a new column, which is the same for all, or different for each. Where
# half of 4,000 districts get a raise, and their records come in runs, `diff` has to survey again.
make_day() {
  awk -v day="$1" -v count="$2" 'BEGIN {
    print "id,ward,note" > "old"
    print "id,ward,note" (day ~ /column/ ? ",extra" : "") > "new"
    for (i = 0; i < count; i++) {
      ward = "Ward " i % 7
      note = i * 7919 % 99991 "-" i * 31 % 99989
      if (day == "districts") {
        ward = int(i / 1000) % 4000
        note = i * 7919 % 9001
      }
      if (day != "arrivals") printf "%08d,%s,%s\n", i, ward, note > "old"
      if (day == "districts" && ward % 2) note += 35
      if (day == "exceptions" && i % 5) ward = "New " ward
      if (day == "edits" || (day == "late" && i > count / 2) || (day == "quiet" && i % 20 == 0)) {
        note = i * 613 % 99991 "+" i * 17 % 99989 "+" i * 1299709 % 99971
      }
      if (day == "column") note = note ",SE"
      if (day == "varied_column") note = note "," i * 613 % 9999991
      if (day != "removals") printf "%08d,%s,%s\n", i, ward, note > "new"
    }
  }'
}

# Prints the peak in KB.
peak() {
  env time -f %M -o peak "$PROGRAM" "$@" > /dev/null
  cat peak
}

peaks() {
  make_day "$@"
  peak diff old new patch --no-rules
  peak diff old new patch
  peak apply old patch /dev/null
  cat old | peak apply - patch /dev/null
  "$PROGRAM" diff new old undo --no-rules > /dev/null
  peak apply old patch undo patch out
}

# The peak depends a little on how many spans happened to wait at once. The allowance for that is
# less than a byte for each further record.
for day in quiet arrivals removals exceptions edits late column varied_column districts; do
  peaks $day 4000000 > few
  peaks $day 16000000 > many
  printf '%s\n' 'diff --no-rules' diff apply 'apply from a pipe' 'apply three' |
    paste - few many |
    awk -F '\t' -v day=$day '
      { print day, $1 ": " $2 " KB, and then " $3 " KB" }
      $3 > $2 + 10000 { print "that has grown too much"; exit 1 }'
done
