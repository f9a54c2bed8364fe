// Finds each added column's fill, which is the value that more than half of the new records have.
//
// One pass finds the only value that could be, by Boyer and Moore's vote, and another counts it.
import ./block { Block }
import ./comparison { Comparison }
import ./layout { Layout }
import ./pairing { read_lines }
import ./records { Record }
import ./spans { Cutter }
import ./sweep { sweep }

// A longer value is never a fill.
const max_fill_size = 255

// Votes for different values cancel each other, and `margin` are left, which are all for `leader`.
type Vote { leader: List<u8> = [], margin: Size = 0 }

// This is at least the value's votes less all of the others, so it's positive for a majority.
spec fn Vote.standing(self, value: [u8]) -> Int {
  if value == @leader { @margin } else { -@margin }
}

inline fn Vote.add(edit self, value: [u8], count: Size) {
  claim every other: List<u8> {
    @standing(other) >= (old self).standing(other) + if other == value { count } else { -count }
  }

  if value == @leader {
    @margin += count
  } else if count <= @margin {
    @margin -= count
  } else {
    @leader.clear()
    @leader.extend(value)
    @margin = count - @margin
  }
}

// Returns the layout with its fills.
pub fn with_fills(comparison: Comparison, layout: Layout) -> Layout {
  var columns = List<Int>(), sources = layout.sources
  for at, source in sources {
    if source is :added(_) { columns.push(at + 1) }
  }

  if columns.is_empty() { return layout }
  leaders = find_leaders(comparison, columns)
  Recount { records, with_leader } = count_leaders(comparison, columns, leaders)
  for at, column in columns {
    sources[column - 1] = :added(if 2 * with_leader[at] > records { leaders[at] } else { [] })
  }

  Layout { ..layout, sources }
}

fn find_leaders(comparison: Comparison, columns: [Int]) -> List<List<u8>> {
  blank = List.filled(columns.size, Vote {})
  shares = scan_new_records(comparison, blank, (edit votes, record) => {
    for at, column in columns {
      if column >= record.field_count() { break }
      if record.field(column).size <= max_fill_size { votes[at].add(record.field(column), 1) }
    }
  })

  List.filled_by(columns.size, at => {
    var total = Vote {}
    for votes in shares { total.add(votes[at].leader, votes[at].margin) }
    take total.leader
  })
}

// How many records there are, and how many have each column's leader.
type Recount { records: Int = 0, with_leader: List<Int> }

fn count_leaders(comparison: Comparison, columns: [Int], leaders: [List<u8>]) -> Recount {
  blank = Recount { with_leader: List.filled(columns.size, 0) }
  shares = scan_new_records(comparison, blank, (edit share, record) => {
    share.records += 1
    for at, column in columns {
      if column >= record.field_count() { break }
      share.with_leader[at] += Int(record.field(column) == leaders[at])
    }
  })

  Recount {
    records: shares.sum(share => share.records),
    with_leader: List.filled_by(columns.size, at => shares.sum(share => share.with_leader[at])),
  }
}

// One core's state.
type Scanner<S> { block: Block, share: S }

// Visits all of the new records but the header. Each core has its own copy of `blank` to change,
// and those are returned.
inline fn scan_new_records<S: Copy + Owned>(
  comparison: Comparison,
  blank: S,
  visit: concurrent fn(edit S, Record),
) -> List<S> {
  var cutter = Cutter(comparison)
  (_, scanners) = sweep(
    comparison,
    edit cutter,
    () => Scanner { block: Block(), share: blank },
    (edit scanner, take span) => {
      var rest = copy span.after
      while rest.start < rest.stop {
        _ = read_lines(comparison.new_file, rest, comparison.sizes.part, edit scanner.block)
        scanner.block.split(comparison.new_separator)
        for line in Int(rest.start == 0)..scanner.block.line_count {
          visit(edit scanner.share, scanner.block.record(line))
        }

        rest.start += scanner.block.size
      }

      (0, 0)
    },
    0,
    (edit _total, take _nothing) => {},
  )

  scanners.map(scanner => scanner.share)
}
