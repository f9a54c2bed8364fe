// Makes the patch between two snapshots, and saves it.
import io
import ./comparison { Comparison }
import ./encode { Totals }

pub fn save_patch(comparison: Comparison, path: Path) -> Totals {
  var totals = Totals {}
  io.save_with(path, add => {
    totals = comparison.fail_if_changed(() => {
      (before, after) = comparison.start()
      encode.write_patch(before, after, comparison.order, [], add)
    })
  })

  totals
}
