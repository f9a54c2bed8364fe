# Reviews

## 2027-01-08, at b50d38d
One bug, which makes a patch far too large. No patch gave a wrong snapshot, and nothing panicked.

### What I tried
- About 19,000 `diff`s of generated days, of up to 60,000 records at first, with odd bytes, open quotes,
  ragged lines, mixed endings, 18-digit amounts, changed columns and separators, and unsorted keys.
  Each refusal agreed with a separate check of the keys. Each patch was exact, alone or in a chain of
  up to three, was smaller with its rules than with none, and was refused once it was damaged.
- `apply` through links and pipes, with 255-byte and non-UTF-8 names, closed standard streams, a limit
  on file size, 5,000 patches, 60 runs at once, and each signal. Seven patches at once took 0.6 s,
  against 1.5 s one at a time. `diff` noticed a snapshot that was cut or overwritten as it ran.
- Days built from known rules, with up to 3 million records or 1,000 columns, to see which were found.

### Bug: a renamed district gets no rule, where other columns overlap it
Elmwick (40,000 records) and Ashford (3,000) both become Lakeside, and nothing else changes. One office
and one school each serve all of Elmwick and a different third of Ashford.

    day() { awk -v new=$1 'BEGIN { print "id,district,office,school"
      for (i = 0; i < 100000; i++) { k = i % 100
        d = k < 40 ? "Elmwick" : k < 43 ? "Ashford" : "Oakham"
        printf "%06d,%s,%s,%s\n", i, (new && k < 43 ? "Lakeside" : d),
          (k <= 40 ? "North" : "South"), (k < 40 || k == 41 ? "Hill" : "Mill") } }'; }
    day 0 > old.csv; day 1 > new.csv
    regdelta diff old.csv new.csv update

**The right answer** is two rules and no edits, in about 73 bytes. SPEC.md says that when many records
with one field value change in the same way, it writes a single conditional rule, and its example is a
renamed district. Elmwick's has no exception, and none of the limits in NOTES.md applies to it. `diff`
gives those 73 bytes if the last two columns are cut from both files, and a patch of that size that I
wrote by hand turns the whole old.csv into new.csv.

**The program** sends every Elmwick record as an edit, in a patch that's exact but 6,000 times as large:

    where district is "Ashford", set district to "Lakeside" (3,000 records, 0 exceptions)
    1 rule, 40,000 edited records, 0 arrivals, 0 removals: 441,051 bytes

The first 1,000 records show it too. README.md allows that the search "can miss one", but this is
the largest change of the day, and is nearly all that happened.

### For the owner to decide
README.md or NOTES.md names each of these gaps but the last. I saw them all.

1. **A forgotten NEW destroys a patch.** `apply register.csv updates/*` exits with 0 and prints nothing.
   The last patch now holds a snapshot, and register.csv hasn't changed. This is the open question in
   NOTES.md, and I'd refuse it. `apply old first - last < last` also replaces the patch `last`.
2. **A broad rule with many exceptions can hide exact ones.** 90,000 records of `id,district,status` are
   in districts A, B and C in turn, and all are `open`. Those in A and B become `closed`. `diff` sends
   `where status is "open", set status to "closed"` with 30,000 exceptions, in 90,046 bytes. A rule for
   each district takes 57. With 200 of 400 districts closed, in 2 million records, it sends 3 MB.
3. **Large changes are missed on a busy day.** Each of 300 districts gets its own raise in 12 columns, in
   a million records. `diff` finds 3,452 rules where there are 3,600, of about 3,300 records each, and
   edits 360,117 records, in 3.3 MB.
4. **A change to many columns can take minutes.** Where empty fields, nine in ten or more, become `NULL`,
   `diff` takes 31 s for a million records of 40 columns (54 MB), and 110 s for 200,000 of 300 (65 MB).
   `--no-rules` takes about a second for each.
5. **A quoted field with a newline, such as an address, makes a valid CSV file "unsorted".** So does a
   blank last line. The message only says that the key isn't above the one before it.
6. **A file whose lines end in CR alone is one long header.** With 300,000 records (7 MB) and one renamed
   district, `diff` takes 257 MB, prints 12,572 lines, such as `drop column Dist0`, and sends 2.7 MB.
7. **Of two runs that update one copy, the last to finish wins.** While `apply reg - reg` waited for the
   first day's patch, `apply reg p1 p2 p3 reg` finished. The first run then put `reg` back by two days,
   and both exited with 0. The next day's patch would be refused, so that wouldn't stay hidden.

## 2027-01-08, a second review, at 1a8096b
One more bug, which also makes a patch far too large. No patch gave a wrong snapshot, and nothing
panicked. I looked where the first review didn't, and its findings still stand.

### What I tried
- About 14,500 small days, against a separate reader that I wrote from FORMAT.md. It got the new snapshot
  from each patch, and agreed with every count in each summary. It also found each patch larger without
  any one of its rules, trying up to 25 of them.
- About 43,000 patches made by hand, with sound checksums and extreme columns, gaps, layouts and raises.
- 200 days of up to 700,000 records, with long runs of arrivals and removals, and lines of up to 2.5 MB.
  One, two and four cores gave the same exact patch. Of 600 unsorted copies, each got the right line.
- A whole register exported anew (upper case, quotes, dates, cents, CR LF), an indexed allowance, records
  that hold photos, and the same changes with a district's records together or scattered.
- Devices, pipes and nested links as outputs, another owner's file, odd values of `TMPDIR`, names like
  `-p`, and SIGTERM at five points of a slow `diff` and while `apply` waits for a pipe to open.

### Bug: where many districts get the same change, those late in the file get no rule
There are 200 districts of 20,000 records, and each district's records are together, as they are where a
key begins with the district's number. One record in five has an allowance. In 180 districts, every
allowance goes up by 35, and nothing else changes.

    day() { awk -v new=$1 'BEGIN { print "id,district,allowance"
      for (i = 0; i < 4000000; i++) { d = int(i / 20000)
        a = 1000 + i * 7919 % 9001 + (new && d % 10 ? 35 : 0)
        printf "%07d,D%03d,%s\n", i, d, (i % 5 ? "" : a) } }'; }
    day 0 > old.csv; day 1 > new.csv
    regdelta diff old.csv new.csv update

**The right answer** is 180 rules and no edits, in 1,654 bytes. SPEC.md says that when many records with
one field value change in the same way, it writes a single conditional rule. NOTES.md lets a rule like
these be missed "if it changes fewer than 16, or isn't among the 256 likeliest", but each changes 4,000
records with no exception, and there are only 180. `diff` gives those 1,654 bytes if the districts are
scattered, by `d = int(i / 5) % 200`. A patch of that size that I wrote by hand turns old.csv into new.csv.

**The program** finds no rule for 42 of the districts, and sends 4,263 rules about single amounts. The
patch is exact, but over 400 times as large, and the summary doesn't say what happened:

    where allowance is "9968", add 35 to allowance (80 records, 8 exceptions)
    4,401 rules, 124,473 edited records, 0 arrivals, 0 removals: 706,547 bytes

README.md allows that the search can miss a change, but one raise is all that happened on this day. Unlike
the first review's bug, it needs no overlapping columns. These two days miss rules too, though no rule
leaves any of its records alone:
- Every other one of 4,000 districts, of 1,000 records each, gets a raise of 35 for all. `diff` finds 492
  of the first 500 rules and 153 of the last 500, and sends 4,594,834 bytes where 20,034 would do.
- Elmwick (the first 2,000,000 records) and Ashford (the last 1,000) both become Lakeside, in a file of
  just `id,district`. Ashford gets no rule, and the patch has 11,054 bytes where about 74 would do.

### For the owner to decide
These are beside the first review's seven. I saw them all, and none breaks a written rule.

1. **A new column that a few rules would fill can be sent as everyone leaving and arriving.** A million
   records of `id,code,status` are in four counties, one after another, and gain a column with the county's
   name. Rule 7 weighs a layout with no rules, so there's none, and `diff` sends 9,396,927 bytes. A layout
   and four rules, which I wrote by hand, take 137.
2. **A private register gives outputs that anyone can read.** With both snapshots at mode 600 and the usual
   umask, a new patch and a new copy from `apply` get 644. A patch holds the arrivals' personal details.
   README.md says so only among what's tested. I'd make a new output no more open than its inputs.
3. **An export that was cut short is sent without a warning.** With NEW cut to half its size, in the middle
   of a record, `diff` exits with 0, and `apply` gives that half record and drops the rest. The only sign
   is `50,310 removals` in the summary. OLD ended in a newline and NEW didn't, which could be a warning.
4. **`diff` can take five times the 38 MB of README.md's worst day.** Of 600,000 records (41 MB), the
   second half have 30 one-digit fields emptied. That takes 197 MB on four cores, with short lines and 30
   rules. It doesn't grow with the records: a similar day took about 240 MB at both one and four million.
5. **Updating a copy in place leaves its hard links behind.** After `ln reg other` and `apply reg p reg`,
   `other` still has yesterday's register. README.md's "link" only means a symbolic one, and doesn't say so.
