# Reviews

## 2027-01-08, at b50d38d
One bug, which makes a patch far too large. No patch gave a wrong snapshot, and nothing panicked.

### What I tried
- About 19,000 `diff`s of generated days, of up to 60,000 records at first, with odd bytes, open quotes,
  ragged lines, mixed endings, 18-digit amounts, changed columns and separators, and unsorted keys.
  Each refusal agreed with a separate check of the keys. Each patch was exact, alone or in a chain of
  up to three, was smaller with its rules than with none, and was refused once it was damaged.
- `apply` through links and pipes, with 255-byte and non-UTF-8 names, closed standard streams, a limit
  on file size, 5,000 patches, 60 runs at once, and each signal. Seven patches at once took 0.6 s,
  against 1.5 s one at a time. `diff` noticed a snapshot that was cut or overwritten as it ran.
- Days built from known rules, with up to 3 million records or 1,000 columns, to see which were found.

### Bug: a renamed district gets no rule, where other columns overlap it
Elmwick (40,000 records) and Ashford (3,000) both become Lakeside, and nothing else changes. One office
and one school each serve all of Elmwick and a different third of Ashford.

    day() { awk -v new=$1 'BEGIN { print "id,district,office,school"
      for (i = 0; i < 100000; i++) { k = i % 100
        d = k < 40 ? "Elmwick" : k < 43 ? "Ashford" : "Oakham"
        printf "%06d,%s,%s,%s\n", i, (new && k < 43 ? "Lakeside" : d),
          (k <= 40 ? "North" : "South"), (k < 40 || k == 41 ? "Hill" : "Mill") } }'; }
    day 0 > old.csv; day 1 > new.csv
    regdelta diff old.csv new.csv update

**The right answer** is two rules and no edits, in about 73 bytes. SPEC.md says that when many records
with one field value change in the same way, it writes a single conditional rule, and its example is a
renamed district. Elmwick's has no exception, and none of the limits in NOTES.md applies to it. `diff`
gives those 73 bytes if the last two columns are cut from both files, and a patch of that size that I
wrote by hand turns the whole old.csv into new.csv.

**The program** sends every Elmwick record as an edit, in a patch that's exact but 6,000 times as large:

    where district is "Ashford", set district to "Lakeside" (3,000 records, 0 exceptions)
    1 rule, 40,000 edited records, 0 arrivals, 0 removals: 441,051 bytes

The first 1,000 records show it too. README.md allows that the search "can miss one", but this is
the largest change of the day, and is nearly all that happened.

### For the owner to decide
README.md or NOTES.md names each of these gaps but the last. I saw them all.

1. **A forgotten NEW destroys a patch.** `apply register.csv updates/*` exits with 0 and prints nothing.
   The last patch now holds a snapshot, and register.csv hasn't changed. This is the open question in
   NOTES.md, and I'd refuse it. `apply old first - last < last` also replaces the patch `last`.
2. **A broad rule with many exceptions can hide exact ones.** 90,000 records of `id,district,status` are
   in districts A, B and C in turn, and all are `open`. Those in A and B become `closed`. `diff` sends
   `where status is "open", set status to "closed"` with 30,000 exceptions, in 90,046 bytes. A rule for
   each district takes 57. With 200 of 400 districts closed, in 2 million records, it sends 3 MB.
3. **Large changes are missed on a busy day.** Each of 300 districts gets its own raise in 12 columns, in
   a million records. `diff` finds 3,452 rules where there are 3,600, of about 3,300 records each, and
   edits 360,117 records, in 3.3 MB.
4. **A change to many columns can take minutes.** Where empty fields, nine in ten or more, become `NULL`,
   `diff` takes 31 s for a million records of 40 columns (54 MB), and 110 s for 200,000 of 300 (65 MB).
   `--no-rules` takes about a second for each.
5. **A quoted field with a newline, such as an address, makes a valid CSV file "unsorted".** So does a
   blank last line. The message only says that the key isn't above the one before it.
6. **A file whose lines end in CR alone is one long header.** With 300,000 records (7 MB) and one renamed
   district, `diff` takes 257 MB, prints 12,572 lines, such as `drop column Dist0`, and sends 2.7 MB.
7. **Of two runs that update one copy, the last to finish wins.** While `apply reg - reg` waited for the
   first day's patch, `apply reg p1 p2 p3 reg` finished. The first run then put `reg` back by two days,
   and both exited with 0. The next day's patch would be refused, so that wouldn't stay hidden.
