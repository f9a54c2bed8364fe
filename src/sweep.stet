// Goes through the spans of two snapshots on all cores, and gathers the results in order.
import cores
import io
import net { ThisCore }
import ./comparison { Comparison }
import ./spans { Cutter, Span }

// Each core keeps a worker between spans, so that its buffers and tables stay in that core's cache.
port Workers<W: Owned> {
  borrow(core: Int) -> W?
  give_back(core: Int, take worker: W)
  retire() -> List<W>
}

locked type IdleWorkers<W: Owned> { idle: List<(Int, W)> }

IdleWorkers<W: Owned> is Workers<W> {
  fn borrow(edit self, core: Int) -> W? {
    at = try @idle.find_where(each => each.0 == core)
    @idle.swap_remove(at).1
  }

  fn give_back(edit self, core: Int, take worker: W) { @idle.push((core, worker)) }

  fn retire(edit self) -> List<W> {
    var workers = List<W>()
    while @idle.pop() is some((_, worker)) { workers.push(worker) }
    workers
  }
}

// Returns the total, and the workers. Only a few spans for each core are under way at once, so
// memory doesn't grow with the snapshots.
pub inline fn sweep<W: Copy + Owned, R: Copy + Owned, S: Owned, E: Copy>(
  comparison: Comparison,
  edit cutter: Cutter,
  new_worker: concurrent fn() -> W,
  work: concurrent fn(edit W, take Span) -> R fails E | io.Error,
  take initial: S,
  gather: concurrent fn(edit S, take R) fails E | io.Error,
) -> (S, List<W>) {
  with Workers<W> = IdleWorkers<W> { idle: [] } {
    (total, rest) = cores.fold_stream(
      copy cutter,
      (edit source) => source.next(comparison),
      :in_order,
      initial,
      (take span) => {
        core = ThisCore.me()
        var worker = Workers<W>.borrow(core) else new_worker()
        result = work(edit worker, span)
        Workers<W>.give_back(core, worker)
        result
      },
      gather,
    )

    cutter = rest
    (total, Workers<W>.retire())
  }
}
