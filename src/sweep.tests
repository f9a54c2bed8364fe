import system { FakeDisk }
import tasks
import ./helpers { comparison_of }
import ./spans { Range }

with Fs, Disk, FileInfo, FileControl = FakeDisk.new()

const text = "id\n" + List.filled_by(40, i => "{100 + i}\n").join("")

test "spans that finish in any order are gathered in order, and each has one worker" {
  comparison = comparison_of(text, text, Sizes { span: 16 })
  weight = each(0, 100 * result_size)
  simulate(() => {
    var cutter = Cutter(comparison)
    (gathered, workers) = sweep(
      comparison,
      edit cutter,
      () => List<Int>(),
      (edit starts, take span) => {
        _ = tasks.sleep(Duration.from_ms(span.before.start % 7))
        starts.push(span.before.start)
        (span.before, weight)
      },
      List<Range>(),
      (edit ranges, take range) => ranges.push(range),
    ) catch io.Error(_) {
      return
    }

    expect [0] + gathered.map(range => range.stop)
      == gathered.map(range => range.start) + [text.size]
    expect workers.flatten().sorted() == gathered.map(range => range.start)
  })
}

test "heavy results make spans smaller, within limits" {
  expect advice(Sizes {}, 1 << 19, 4 * result_size) == 1 << 17
  expect advice(Sizes {}, 1 << 19, 0) == Sizes {}.span
  expect advice(Sizes {}, 1, Int.max_value()) == Sizes {}.span / 64
}

test "few spans wait behind one that's slow" {
  long_text = "id\n" + List.filled_by(900, i => "{100 + i}\n").join("")
  comparison = comparison_of(long_text, long_text, Sizes { span: 8 })
  var cutter = Cutter(comparison)
  started = Clock.monotonic()
  (were_early, _) = sweep(
    comparison,
    edit cutter,
    () => 0,
    (edit _worker, take span) => {
      if span.before.start == 0 { _ = tasks.sleep(1s) }
      (Clock.monotonic() - started < 1s, 0)
    },
    List<Bool>(),
    (edit all, take was_early) => all.push(was_early),
  )

  expect were_early.size > 100 * cores.count()
  expect 0 < were_early.count(was_early => was_early) <= 4 * cores.count()
}
