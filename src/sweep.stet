// Goes through the spans of two snapshots on all cores, and gathers the results in order.
import cores
import io
import net { ThisCore }
import ./comparison { Comparison, Sizes }
import ./spans { Cutter, Span }

// Each core keeps a worker between spans, so that its buffers and tables stay in that core's cache.
port Workers<W: Owned> {
  borrow(core: Int) -> W?
  give_back(core: Int, take worker: W, span_size: Size)
  span_size() -> Size
  retire() -> List<W>
}

// `span_size` is the latest advice on how large a span should be.
locked type IdleWorkers<W: Owned> { idle: List<(Int, W)>, span_size: Size }

IdleWorkers<W: Owned> is Workers<W> {
  fn borrow(edit self, core: Int) -> W? {
    at = try @idle.find_where(each => each.0 == core)
    @idle.swap_remove(at).1
  }

  fn give_back(edit self, core: Int, take worker: W, span_size: Size) {
    @idle.push((core, worker))
    @span_size = span_size
  }

  fn span_size(self) -> Size { @span_size }

  fn retire(edit self) -> List<W> {
    var workers = List<W>()
    while @idle.pop() is some((_, worker)) { workers.push(worker) }
    workers
  }
}

// Up to four results for each core may be waiting to be gathered. Where much has changed, spans are
// made smaller, so that each result takes about this much memory.
const result_size = 1 << 18

// Returns the size that would have given a result of `result_size`.
fn advice(sizes: Sizes, span_size: Int, weight: Int) -> Size {
  smallest = sizes.span.ceil_div(64)
  (span_size.mul_div(result_size, max(weight, 1), :half_even) else sizes.span).clamp(
    smallest, sizes.span,
  )
}

// Returns the total, and the workers. `work` returns a span's result, and how many bytes that
// holds.
pub inline fn sweep<W: Copy + Owned, R: Copy + Owned, S: Owned, E: Copy>(
  comparison: Comparison,
  edit cutter: Cutter,
  new_worker: concurrent fn() -> W,
  work: concurrent fn(edit W, take Span) -> (R, Int) fails E | io.Error,
  take initial: S,
  gather: concurrent fn(edit S, take R) fails E | io.Error,
) -> (S, List<W>) {
  sizes = comparison.sizes
  if comparison.old_size() + comparison.new_size() <= sizes.span / 4 {
    // Starting the other cores would take longer than the work.
    var worker = new_worker(), total = initial
    while cutter.next(comparison, sizes.span) is some(span) {
      gather(edit total, work(edit worker, span).0)
    }

    return (total, [worker])
  }

  with Workers<W> = IdleWorkers<W> { idle: [], span_size: sizes.span.ceil_div(16) } {
    (total, rest) = cores.fold_stream(
      copy cutter,
      (edit source) => source.next(comparison, Workers<W>.span_size()),
      :in_order,
      initial,
      (take span) => {
        (core, span_size) = (ThisCore.me(), span.size())
        var worker = Workers<W>.borrow(core) else new_worker()
        (result, weight) = work(edit worker, span)
        Workers<W>.give_back(core, worker, advice(sizes, span_size, weight))
        result
      },
      gather,
    )

    cutter = rest
    (total, Workers<W>.retire())
  }
}
