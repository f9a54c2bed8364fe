// Sweeps over the paired records of two snapshots, a part at a time, as most of `diff`'s passes do.
import io
import ./comparison { Comparison }
import ./pairing { Part }
import ./sorting { Disorder, RisingKeys }
import ./spans { Cutter }
import ./sweep { sweep }

// A pass checks that the keys rise, unless an earlier one has. It fails with `Unsorted` if not.
pub type Keys = unchecked | known_to_rise

// What a pass reads of each span.
pub type Reading = whole(Keys) | first_part

// A span's result, which may have to wait for its turn to be gathered.
pub trait Weighted {
  // Returns about how many bytes it holds.
  weight(self) -> Int
}

// What one core keeps between spans.
type Desk<W> { part: Part, worker: W }

// Each core has a worker, which is given each part of a span, and is then asked for that span's
// result. The results are gathered in order. Returns their total, and the workers.
pub inline fn sweep_parts<W: Copy + Owned, R: Copy + Owned + Weighted, S: Owned, E: Copy>(
  comparison: Comparison,
  edit cutter: Cutter,
  reading: Reading,
  new_worker: concurrent fn() -> W,
  add_part: concurrent fn(edit W, Part),
  finish_span: concurrent fn(edit W) -> R,
  take initial: S,
  gather: concurrent fn(edit S, take R) fails E | io.Error,
) -> (S, List<W>) {
  (total, desks) = sweep(
    comparison,
    edit cutter,
    () => Desk { part: Part(), worker: new_worker() },
    (edit desk, take span) => {
      var keys = RisingKeys(span)
      while desk.part.read(comparison, edit span) {
        if reading is :whole(:unchecked) { keys.check(comparison, desk.part) }
        add_part(edit desk.worker, desk.part)

        // A smaller span wouldn't make this result any lighter.
        if reading is :first_part { return (finish_span(edit desk.worker), 0) }
      }

      result = finish_span(edit desk.worker)
      weight = result.weight()
      (result, weight)
    },
    initial,
    gather,
  ) catch Disorder(_) {
    fail sorting.find_unsorted(comparison)
  }

  var workers = List<W>()
  for desk in take desks { workers.push(take desk.worker) }
  (total, workers)
}

type NoResult {}

NoResult is Weighted {
  fn weight(self) -> Int { 0 }
}

// For a pass whose workers keep all that they find, since its order doesn't matter. Returns them.
pub inline fn visit_parts<W: Copy + Owned>(
  comparison: Comparison,
  edit cutter: Cutter,
  reading: Reading,
  new_worker: concurrent fn() -> W,
  add_part: concurrent fn(edit W, Part),
) -> List<W> {
  (_, workers) = sweep_parts(
    comparison,
    edit cutter,
    reading,
    new_worker,
    add_part,
    (edit _worker) => NoResult {},
    NoResult {},
    (edit _total, take _result) => {},
  )

  workers
}
