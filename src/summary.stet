// Says what a patch holds, for the person who made it.
import ./encode { Totals }

pub fn describe(totals: Totals) -> Text {
  counts = [
    counted(totals.edits, "edited record"),
    counted(totals.arrivals, "arrival"),
    counted(totals.removals, "removal"),
  ]

  "{counts.join(", ")}: {counted(totals.patch_size, "byte")}"
}

fn counted(count: Int, noun: Str) -> Text {
  "{count.with_commas()} {noun}{if count == 1 { "" } else { "s" }}"
}
