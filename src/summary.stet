// Says what a patch holds, for the person who made it.
import decimal
import printf
import ./amount { Decimals }
import ./assemble { Totals }
import ./change { Raise }
import ./ledger { Entry }

// Returns a line for each rule, and one for everything else.
pub fn describe(totals: Totals, column_names: [List<u8>]) -> Text {
  counts = [
    counted(totals.rules.size, "rule"),
    counted(totals.edits, "edited record"),
    counted(totals.arrivals, "arrival"),
    counted(totals.removals, "removal"),
  ]

  rule_lines = totals.rules.map(entry => describe_rule(entry, column_names) + "\n")
  "{rule_lines.join("")}{counts.join(", ")}: {counted(totals.patch_size, "byte")}"
}

fn describe_rule(entry: Entry, column_names: [List<u8>]) -> Text {
  (condition, column) = (entry.rule.condition, name_of(entry.rule.column, column_names))
  action = match entry.rule.change {
    :set(value) => "set {column} to {quoted(value)}"
    :replace_prefix(from, to) => "start {column} with {quoted(to)} in place of {quoted(from)}"
    :add(raise) => describe_raise(raise, 0, column)
    :add_units(decimals, raise) => describe_raise(raise, decimals, column)
  }

  test = "{name_of(condition.column, column_names)} is {quoted(condition.value)}"
  "where {test}, {action} ({counted(entry.followed, "record")}, {counted(entry.exceptions, "exception")})"
}

fn describe_raise(raise: Raise, decimals: Decimals, column: Str) -> Text {
  size = decimal.text(raise.abs(), decimals)
  if raise < 0 { "subtract {size} from {column}" } else { "add {size} to {column}" }
}

fn name_of(column: Int, column_names: [List<u8>]) -> Text {
  if column_names.get(column) is some(name) and not name.is_empty() { return printable(name) }
  "column {column + 1}"
}

fn quoted(value: [u8]) -> Text { "\"{printable(value)}\"" }
fn printable(value: [u8]) -> Text { printf.replace_control_chars(value.utf8_lossy()) }

fn counted(count: Int, noun: Str) -> Text {
  "{count.with_commas()} {noun}{if count == 1 { "" } else { "s" }}"
}
