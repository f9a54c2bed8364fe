// Decides whether a patch has a layout, by measuring it both ways with no rules.
import ./assemble { Assembler, Sums }
import ./comparison { ColumnNames, Comparison }
import ./encode { Docket, Encoder }
import ./fills { with_fills }
import ./layout { Layout }
import ./pairing { Part }
import ./sorting { Disorder, RisingKeys }
import ./spans { Cutter }
import ./sweep { sweep }

// Gives the comparison a layout if that pays. It reads no record unless some column has moved, come
// or gone.
pub fn choose_layout(edit comparison: Comparison, names: ColumnNames) {
  // `apply` finds the old fields by the new separator, so it couldn't lay them out.
  if comparison.old_separator != comparison.new_separator { return }
  matched = Layout.between(names.before, names.after) else return
  comparison.layout = with_fills(comparison, matched)
  size = size_with_no_rules(comparison, Int.max_value()) else panic("no patch is that large")
  layout = comparison.layout.take()
  if size_with_no_rules(comparison, size) is none { comparison.layout = layout }
}

type OverLimit {}

// Returns none if it's over the limit. That shows early if every record would leave and arrive.
fn size_with_no_rules(comparison: Comparison, limit: Int) -> Int? {
  docket = Docket.sending_all([])
  var cutter = Cutter(comparison)
  ((assembler, dropped), _) = sweep(
    comparison,
    edit cutter,
    () => (Part(), Encoder(docket)),
    (edit worker, take span) => {
      var keys = RisingKeys(span)
      while worker.0.read(comparison, edit span) {
        keys.check(comparison, worker.0)
        worker.1.add_part(worker.0, docket)
      }

      piece = worker.1.finish_span()
      weight = piece.weight()
      (piece, weight)
    },
    (Assembler(comparison.patch_header(), []), 0),
    (edit total, take piece) => {
      total.0.add(piece, Sums {})
      total.1 += total.0.drop_pending()
      if total.1 > limit { fail OverLimit {} }
    },
  ) catch failure {
    match failure {
      OverLimit(_) => return none
      Disorder(_) => fail sorting.find_unsorted(comparison)
      else => fail failure
    }
  }

  size = dropped + assembler.size_to_finish()
  if size > limit { none } else { size }
}
