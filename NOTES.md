# Notes

## Open questions
- SPEC.md gives no file format. A snapshot is taken to be delimited text, such as CSV, with a header
  line, one record on each line and the key in the first field. Is that what the register exports?
- SPEC.md doesn't say what "smaller than the edits it replaces" means where rules overlap. Both
  readings are kept to: see rule 4.

## Rules that must always hold
1. Applying a patch to the snapshot that it was made from gives exactly the new snapshot, byte for
   byte.
2. A wrong snapshot or a damaged patch never produces a file, and a command that fails leaves the
   file that was there.
3. Rules test only old values, so one rule never triggers another.
4. A rule is in a patch only if it and its exceptions are smaller than the edits that it replaces.
   The patch would be larger without any one of its rules, and larger with no rules at all.
5. Memory doesn't grow with the number of records, and applying a patch reads each input once, from
   start to end.
