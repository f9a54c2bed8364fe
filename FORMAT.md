# The patch format
A *number* is an unsigned LEB128, and a *string* is a number and that many bytes. A *checksum* is
CRC-64/XZ, in 8 bytes, lowest first. Columns count from 0. The header line is a record like any other.

    patch   = "RCS1", separator byte, rules, 0, steps, trailer
            | "RCS2", separator byte, layout, rules, 0, steps, trailer
    trailer = checksum of the old snapshot, of the new snapshot, and of all of the patch before it

## Layout
A layout is the old header's number of columns, the new header's, and for each new column after the
key, either its old column's number, or 0 and its *fill*, as a string. A patch is damaged if either
header has no columns, or if an old column is out of range or used twice.

The layout puts each old record's fields in the new order, with the fills, and keeps its ending. Rules
and then edits work on those fields, which aren't split again. So below, a field's old value is its
laid-out value, and columns are numbered as in the new header. But a rule's condition is about the
record as it was: its column is numbered as in the old header, and may be one that's dropped.

An old record with more or fewer fields than the old header is left alone by the layout and by the
rules. An edit's columns are then that record's own.

## Rules
A rule is a change, the column that it changes, the column that it tests, and the string that the
tested field has to equal.

| Change | Meaning |
|-|-|
| 1, string | The field becomes the string |
| 2, string, string | If the field begins with the first string, that's replaced by the second |
| 3, zigzag number | If the field is a whole number of up to 18 digits, with no `+` or leading zero, this is added |
| 4, number, zigzag number | If the field is an amount with exactly that many decimals, this many units of its last decimal place are added. So 35.50 is 2 and 3550 |

An *amount* is an optional `-`, a whole part with no leading zero (`0` is fine), and optionally a point
or a comma with one or more decimals. It has at most 18 digits, and may stand inside one pair of double
quotes. Zero has no sign, so `-0.00` isn't an amount, and nor are `007.50` and `.50`. The result keeps
the field's decimals, mark and quotes: less 12.75, `12,75` becomes `0,00` and `12,50` becomes `-0,25`.

A patch is damaged if change 4 has more than 17 decimals, or if change 3 or 4 adds more than any two
numbers of 18 digits can differ by.

Conditions and changes see only the old record. If several rules fit one field, the last decides,
and an edit overrides them all. So an exception is just an edit, which may keep the old value.

## Steps
A step begins with the number `4 * gap + kind`. First `gap` old records are passed on, as the rules
leave them, and then:

| Kind | Meaning | What follows |
|-|-|-|
| 0 | The next old record is edited | For each edited field, by rising column: the number `2 * column + is_last`, and a delta from its old value |
| 1 | The next old record is removed | Nothing |
| 2 | A record arrives | The number `3 * (fields - 1) + ending`, and for each field, a delta from the latest arrival's value in that column, or from nothing. The endings are LF, CR LF and none |
| 3 | The end | The trailer |

## Deltas
The number 0 keeps the base value. Any other is `1 + 4 * size + 2 * has_front + has_back`, and is
followed by the number `front` if it has one, the number `back` if it has one, and `size` bytes. The
value is the base's first `front` bytes, those bytes, and the base's last `back` bytes.
