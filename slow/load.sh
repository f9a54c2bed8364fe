#!/bin/sh
# Times $PROGRAM on four kinds of day, of $PEOPLE records each. Run it in a folder with 8 GB free,
# where it keeps the snapshots for next time. If $REFERENCE names another build, its patches and
# summaries have to be the same.
set -eu

# One record in 200 has an edit of its own, and one in 2,000 arrives or leaves. The first $1
# postcodes that are drawn each get an unrelated new one, apart from one record in 200.
next_day() {
  awk -F, -v OFS=, -v reformed="$1" '
    function draw(n) { return int(rand() * n) }
    BEGIN {
      srand(1)
      while (count < reformed) {
        code = (10 + draw(60)) * 1000 + draw(40)
        if (!(code in new_code)) { new_code[code] = 70000 + 97 * count++ + draw(97) }
      }
    }
    NR == 1 { print; next }
    {
      split(last, other)
      last = $0
      if ($6 in new_code && draw(200) > 0) $6 = new_code[$6]
      luck = NR > 2 ? draw(4000) : 99
      if (luck == 0) next
      if (luck >= 2 && luck < 10) $2 = other[2]
      if (luck >= 10 && luck < 22) { $5 = other[5]; $6 = other[6]; $7 = other[7] }
      print
      if (luck == 1) { $1 = sprintf("%.0f", $1 + 1); $3 = other[3]; $4 = other[4]; print }
    }' yesterday
}

if [ ! -e reform ]; then
  "$PROGRAM" invent yesterday mass --people "${PEOPLE:-10000000}"
  next_day 0 > quiet
  next_day 300 > reform
fi

if [ ! -e column ]; then
  awk '{ print $0 "," (NR == 1 ? "country" : "SE") }' quiet > column
fi

for day in quiet mass reform column; do
  rm -f copy
  sync
  env time -f "$day diff: %e s, %M KB" "$PROGRAM" diff yesterday $day patch > summary
  env time -f "$day apply: %e s, %M KB" "$PROGRAM" apply yesterday patch copy
  cmp $day copy
  if [ -n "${REFERENCE:-}" ]; then
    "$REFERENCE" diff yesterday $day reference_patch | cmp - summary
    cmp reference_patch patch
  fi
done

# Nine patches at once have to take no longer than they do one at a time.
"$PROGRAM" diff yesterday mass forth > /dev/null
"$PROGRAM" diff mass yesterday back > /dev/null
days='forth back forth back forth back forth back forth'
cp yesterday copy
sync
env time -f %e -o apart sh -ec 'for day in $1; do "$0" apply copy $day copy; done' \
  "${REFERENCE:-$PROGRAM}" "$days"
cp yesterday copy
sync
env time -f '%e s, %M KB' -o together "$PROGRAM" apply copy $days copy
cmp mass copy
echo "nine patches: $(cat together), against $(cat apart) s one at a time"
awk -v apart="$(cat apart)" '$1 > apart { exit 1 }' together
