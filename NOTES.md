# Notes

## Rules that must always hold
1. Applying a patch to the snapshot that it was made from gives exactly the new snapshot, byte for byte.
2. A wrong snapshot or a damaged patch never produces a file, and a command that fails leaves the
   file that was there. The exception is a disk that fails after an output has been renamed into
   place. That output is then the whole new file, though it may not last. The command exits with 2,
   and its message names each such output and says `was replaced`, as no other failure does.
3. Rules test only old values, so one rule never triggers another, and none tests a layout's fill.
4. A rule is in a patch only if it and its exceptions are smaller than the edits that it replaces.
   The patch would be larger without any one of its rules, and larger with no rules at all.
5. Memory doesn't grow with the number of records, and applying a patch reads each input once, from
   start to end.
6. A command that's stopped by SIGINT, SIGTERM or SIGHUP leaves no draft and no partly written output,
   and ends by that signal within a few seconds.
7. A patch has a layout just when, with no rules either way, it's smaller with the layout than without,
   unless `--no-layout` forbids one. A patch without one is byte for byte what `--no-layout` gives.
8. Several patches give, byte for byte, the snapshot that applying them one at a time gives, in the
   order given, with none skipped, and take no longer. NEW is only replaced after the last, so rules 2,
   5 and 6 hold for the whole command, and no day in between is left on the disk, even by SIGKILL.
9. Forgetting NEW never destroys a sound patch. Before it applies anything, `apply` refuses a NEW that's
   a file, or a link to one, that begins with `RCS1` or `RCS2`, unless NEW is OLD.

## Other rules
### Snapshots
- Nothing is trimmed, and only a raise looks inside quotes. A key sorts, and a rule matches, by its
  bytes as written. `--numeric` puts shorter keys first, and keys of one length in byte order.
- A repeated key is refused, like one that's out of order. A refused line is called `blank` if it has
  nothing but its ending, and its key isn't mentioned. If it or the line before it has an odd number of
  double quotes, the message adds that a quoted field can't hold a `newline`.
- A snapshot's separator is whichever of the four comes first in its header, outside a quoted name.
  If it has none, it's the other snapshot's, or else a comma.
- The header may change, and records may have different numbers of fields. A record whose number of
  fields, separator or line ending changes is sent as a removal and an arrival. Where there's a layout,
  its fields are counted as that leaves them.

### Layouts
- The first column stays the key, whatever its name. The others match each other by name, byte for byte,
  and repeated names pair off from the left. A new and an old column that are both unmatched, and in the
  same position, are one renamed column.
- There's no layout if either snapshot is empty, or if their separators differ, since a patch has only
  the new one.
- An added column is filled with the value that more than half of NEW's records have in that position,
  however many fields they have. One that's too short counts against every value. If there's no such
  value, or it's over 255 bytes, the fill is empty.
- A rule may test a dropped column, and change an added one. An old record with more or fewer fields than
  its header is left alone by the layout and the rules.

### Finding rules
- The same snapshots give the same patch, on any number of cores.
- Where some values of one column all get the same change, the patch is no larger than with a rule for
  each, wherever their records are, apart from README.md's limits. A broad rule with exceptions is sent
  in their place if that makes the patch smaller, even though it leaves edits.
- A raise fits amounts with one number of decimals, so a column that mixes `12.5` and `12.50` needs a
  rule for each. Where bare and quoted whole numbers get the same raise, it's sent as FORMAT.md's change
  4 only if that rule, taken by itself, is estimated to save more than with change 3. A lone quoted
  amount is sent as an edit.

### The summary
- It calls a column with no name by its position, from 1, as in `drop column 4`. A rule's line takes its
  names from the new header, except that with a layout, the tested column's is from the old.
- It writes a raise with a point and all of its decimals.
- An exception is a record that a rule decides and gets wrong. It's also counted among the edited
  records.
- If `diff` can't print it, it still exits with 0, since the patch has been saved by then. It says so on
  standard error, unless the reader just closed the pipe.

### Operands and outputs
- A command refuses any PATCH that names the same file as NEW, and `diff` also one that names OLD.
  `invent` refuses one file for both days. No check sees through a link to a file that doesn't exist yet,
  or through `-`, so an OLD that's given as `-` never counts as being NEW.
- A NEW that's refused by rule 9 is said to hold a patch. `apply` also refuses an existing NEW that it
  can't read, unless that's empty, since it might hold one.
- `apply` opens each patch only when its turn comes, and stops at the first that's damaged, doesn't fit
  or can't be read. That one decides the exit code. If there are several patches, the message names it
  as it was given, even if that's `-`. A wrong OLD is reported as a first patch that doesn't fit. A patch
  that can't even be looked up, to tell it from NEW, is reported before any is applied.
- An output's draft is beside it, or beside a link's target, and is private if it replaces a private
  file. The days between patches are in private files there too, or for /dev/null, in `$TMPDIR` or /tmp.
- An output counts as replaced even if no file had its name before. One that's a link is named as it
  was given. If a save fails at its last steps, and the disk won't even say which file has the name,
  the message says `may have been replaced`.
- A stopped command prints nothing, and a stopped `invent` may have replaced OLD and not NEW. A second
  Ctrl-C, or a minute's wait, ends it whether or not it has cleaned up. A signal that was ignored when
  the command began, as SIGHUP is under `nohup`, is still ignored.
