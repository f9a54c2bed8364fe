// Says what a patch holds, for the person who made it.
import decimal
import printf
import ./amount { Decimals }
import ./assemble { Totals }
import ./change { Raise }
import ./comparison { ColumnNames }
import ./layout { Layout }
import ./ledger { Entry }

// Returns any layout's lines, a line for each rule, and one for everything else.
pub fn describe(totals: Totals, layout: Layout?, names: ColumnNames) -> Text {
  counts = [
    counted(totals.rules.size, "rule"),
    counted(totals.edits, "edited record"),
    counted(totals.arrivals, "arrival"),
    counted(totals.removals, "removal"),
  ]

  var lines: List<Text> = if layout is some(given) { describe_layout(given, names) } else { [] }
  tested_names = if layout is none { names.after } else { names.before }
  for entry in totals.rules { lines.push(describe_rule(entry, tested_names, names.after)) }
  lines.push("{counts.join(", ")}: {counted(totals.patch_size, "byte")}")
  lines.join("\n")
}

fn describe_layout(layout: Layout, names: ColumnNames) -> List<Text> {
  var lines = layout.dropped().map(column => "drop {title_of(column, names.before)}")
  for at, source in layout.sources {
    if source is :added(fill) {
      lines.push("add {title_of(at + 1, names.after)}, filled with {quoted(fill)}")
    }
  }

  if layout.reorders() { lines.push("reorder the columns") }
  lines
}

fn describe_rule(entry: Entry, tested_names: [List<u8>], changed_names: [List<u8>]) -> Text {
  (condition, column) = (entry.rule.condition, name_of(entry.rule.column, changed_names))
  action = match entry.rule.change {
    :set(value) => "set {column} to {quoted(value)}"
    :replace_prefix(from, to) => "start {column} with {quoted(to)} in place of {quoted(from)}"
    :add(raise) => describe_raise(raise, 0, column)
    :add_units(decimals, raise) => describe_raise(raise, decimals, column)
  }

  test = "{name_of(condition.column, tested_names)} is {quoted(condition.value)}"
  "where {test}, {action} ({counted(entry.followed, "record")}, {counted(entry.exceptions, "exception")})"
}

fn describe_raise(raise: Raise, decimals: Decimals, column: Str) -> Text {
  size = decimal.text(raise.abs(), decimals)
  if raise < 0 { "subtract {size} from {column}" } else { "add {size} to {column}" }
}

fn name_of(column: Int, column_names: [List<u8>]) -> Text {
  given_name(column, column_names) else "column {column + 1}"
}

// Unlike a name, this always begins with "column".
fn title_of(column: Int, column_names: [List<u8>]) -> Text {
  "column {given_name(column, column_names) else "{column + 1}"}"
}

fn given_name(column: Int, column_names: [List<u8>]) -> Text? {
  name = try column_names.get(column)
  if name.is_empty() { none } else { printable(name) }
}

fn quoted(value: [u8]) -> Text { "\"{printable(value)}\"" }
fn printable(value: [u8]) -> Text { printf.replace_control_chars(value.utf8_lossy()) }

fn counted(count: Int, noun: Str) -> Text {
  "{count.with_commas()} {noun}{if count == 1 { "" } else { "s" }}"
}
