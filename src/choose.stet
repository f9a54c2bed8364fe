// Decides whether a patch has a layout, by measuring it both ways with no rules.
import ./assemble { Assembler, Sums }
import ./comparison { ColumnNames, Comparison }
import ./encode { Docket, Encoder }
import ./fills { with_fills }
import ./layout { Layout }
import ./passes { sweep_parts }
import ./spans { Cutter }

// Gives the comparison a layout if that pays. It reads no record unless some column has moved, come
// or gone.
pub fn choose_layout(edit comparison: Comparison, names: ColumnNames) {
  // `apply` finds the old fields by the new separator, so it couldn't lay them out.
  if comparison.old_separator != comparison.new_separator { return }
  matched = Layout.between(names.before, names.after) else return
  comparison.layout = with_fills(comparison, matched)
  size = size_with_no_rules(comparison, Int.max_value()) else panic("no patch is that large")
  layout = comparison.layout.take()
  if size_with_no_rules(comparison, size) is none { comparison.layout = layout }
}

type OverLimit {}

// A patch that's thrown away as it's made. `dropped` counts its bytes that are gone.
type Gauge { assembler: Assembler, dropped: Int = 0 }

// Returns none if it's over the limit. That shows early if every record would leave and arrive.
fn size_with_no_rules(comparison: Comparison, limit: Int) -> Int? {
  docket = Docket.sending_all([])
  var cutter = Cutter(comparison)
  (gauge, _) = sweep_parts(
    comparison,
    edit cutter,
    :whole(:unchecked),
    () => Encoder(docket),
    (edit encoder, part) => encoder.add_part(part, docket),
    (edit encoder) => encoder.finish_span(),
    Gauge { assembler: Assembler(comparison.patch_header(), []) },
    (edit so_far, take piece) => {
      so_far.assembler.add(piece, Sums {})
      so_far.dropped += so_far.assembler.drop_pending()
      if so_far.dropped > limit { fail OverLimit {} }
    },
  ) catch OverLimit(_) {
    return none
  }

  size = gauge.dropped + gauge.assembler.size_to_finish()
  if size > limit { none } else { size }
}
