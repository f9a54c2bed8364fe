# Notes

## Rules that must always hold
1. Applying a patch to the snapshot that it was made from gives exactly the new snapshot, byte for
   byte, down to each amount's quotes, mark and zeros, with a layout or without.
2. A wrong snapshot or a damaged patch never produces a file, and a command that fails leaves the
   file that was there. The exception is a disk that fails after an output has been renamed into
   place. That output is then the whole new file, though it may not last. The command exits with 2,
   and its message names each such output and says `was replaced`, as no other failure does.
3. Rules test only old values, so one rule never triggers another, and none tests a layout's fill.
4. A rule is in a patch only if it and its exceptions are smaller than the edits that it replaces.
   The patch would be larger without any one of its rules, and larger with no rules at all.
5. Memory doesn't grow with the number of records, and applying a patch reads each input once, from
   start to end.
6. A command that's stopped by SIGINT, SIGTERM or SIGHUP leaves no draft and no partly written output,
   and ends by that signal within a few seconds.
7. A patch has a layout just when, with no rules either way, it's smaller with the layout than without,
   unless `--no-layout` forbids one. A patch without one is byte for byte what `--no-layout` gives.
8. Several patches give, byte for byte, the snapshot that applying them one at a time gives, in the
   order given, with none skipped. NEW is only replaced after the last, so rules 2, 5 and 6 hold for the
   whole command, and no day in between is left on the disk.
9. Apart from rule 10, `apply` with one patch gives the results and refusals that it did before it took
   several, as fast and in as little memory. With several, it takes no longer than a run for each would.
10. Forgetting NEW never destroys a sound patch. Before it applies anything, `apply` refuses a NEW that's
    a file, or a link to one, that begins with `RCS1` or `RCS2`, unless NEW is OLD.

## Other rules
- A record is one line, so a quoted field can't hold a newline. Its second line would be read as a
  record, and most likely refused as out of order.
- A line that's refused as out of order is called `blank` if it has nothing but its ending, and its key
  isn't mentioned. If it or the line before it has an odd number of double quotes, the message adds that
  a quoted field can't hold a `newline`.
- Nothing is trimmed, and only a raise looks inside quotes. A key sorts, and a rule matches, by its
  bytes as written.
- `--numeric` puts shorter keys first, and keys of one length in byte order.
- A repeated key is refused, like one that's out of order.
- A snapshot's separator is whichever of the four comes first in its header, outside a quoted name.
  If it has none, it's the other snapshot's, or else a comma.
- The header may change, and records may have different numbers of fields. A record whose number of
  fields, separator or line ending changes is sent as a removal and an arrival. Where there's a layout,
  its fields are counted as that leaves them.
- There's no layout if either snapshot is empty, or if their separators differ, since a patch has only
  the new one. A column that has the key's old name isn't matched with the key.
- Towards a fill, each of NEW's records counts for its field in that position, even if it has more or
  fewer fields than the header. One that's too short to have such a field counts against every value.
- `diff` reads its snapshots several times, so it refuses a pipe, and fails if one changes while it
  runs.
- The same snapshots give the same patch, on any number of cores.
- A command refuses any PATCH that names the same file as NEW, and `diff` also one that names OLD.
  `invent` refuses one file for both days. Neither check sees through `-`, or through a link to a
  file that doesn't exist yet.
- `apply` refuses an existing NEW that it can't read, unless that's empty, since it might hold a patch.
  An OLD that's given as `-` never counts as being NEW.
- `apply` opens each patch only when its turn comes, and stops at the first that's damaged, doesn't fit
  or can't be read. That one decides the exit code. If there are several patches, the message names it
  as it was given, even if that's `-`. A wrong OLD is reported as a first patch that doesn't fit. A patch
  that can't even be looked up, to tell it from NEW, is reported before any is applied.
- `diff` proposes no rule that holds a value of over 255 bytes, or that tests or changes the key. A
  column after the old header's 64th is tested only by rules that change that same column, wherever
  a layout has put it. Such changes are sent as edits.
- Where some values of one column all get the same change, the patch is no larger than with a rule for
  each, wherever their records are, apart from what README.md says can still be missed. A broad rule with
  exceptions is sent in their place if that makes the patch smaller, even though it leaves edits.
- A rule that would save only a few bytes may be left out, since its cost is never underestimated.
- If `diff` can't print its summary, it still exits with 0, since the patch has been saved by then.
  It says so on standard error, unless the reader just closed the pipe.
- A raise fits amounts with one number of decimals, so a column that mixes `12.5` and `12.50` needs a
  rule for each. The summary writes a raise with a point and all of its decimals.
- Where bare and quoted whole numbers get the same raise, it's sent as change 4 only if that rule, taken
  by itself, is estimated to save more than with change 3. A lone quoted amount is sent as an edit.
- An output counts as replaced even if no file had its name before. One that's a link is named as it
  was given. If a save fails at its last steps, and the disk won't even say which file has the name,
  the message says `may have been replaced`.
- A stopped command prints nothing. A stopped `invent` may have replaced OLD and not NEW.
- A signal that was ignored when the command began, as SIGHUP is under `nohup`, is still ignored.
- The summary calls a column with no name by its position, from 1, as in `drop column 4`. Without a
  layout, a rule's line takes both of its names from the new header.
- In the summary, an exception is a record that a rule decides and gets wrong. It's also counted
  among the edited records.
