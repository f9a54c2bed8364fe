// Says which changes would explain a field that differs, and remembers the answers. In a mass
// change, the same old and new values come up again and again.
import ./change { Change, each_change }
import ./format { edit_size }
import ./hashing { Head, no_head }
import ./pairing { Difference, Part }

// No rule is proposed that holds a longer value.
pub const max_value_size = 255

// A label stands for a change to one column. Those after the first `count` are 0.
pub data Explanation { labels: [u64; 3] = [0; 3], count: Int = 0, edit_size: Int = 0 }

pub inline fn Explanation.has(self, label: u64) -> Bool {
  (@labels[0] == label) | (@labels[1] == label) | (@labels[2] == label)
}

type Memo { before: Head, after: Head, column: Int, explanation: Explanation }

// When this many are remembered, they're all forgotten.
const capacity = 2048
const slot_bits = 13

// `slots` is an open-addressed table of positions in `memos`, whose first stands for none.
pub type Explainer {
  slots: List<u16> = List.filled(1 << slot_bits, 0),
  memos: List<Memo> = [
    Memo { before: no_head, after: no_head, column: 0, explanation: Explanation {} },
  ],
}
  claim @slots.size == 1 << slot_bits and @memos.size <= capacity + 1

pub fn Explainer.new() -> Explainer { Explainer {} }

// An explainer has to be given the same `label` every time.
pub inline fn Explainer.explain(
  edit self,
  part: Part,
  difference: Difference,
  label: fn(Int, Change) -> u64,
) -> Explanation {
  before = if difference.is_fill {
    Head.of_value(part.old_value(difference))
  } else {
    Head.at(part.before.text, difference.old_start, difference.old_stop)
  }

  after = Head.at(part.after.text, difference.start, difference.stop)
  mixed = Head { low: before.hash() ^ after.low ^ u64(difference.column), high: after.high }
  var at = Int(mixed.hash() >> (64 - slot_bits))
  while @slots[at] != 0 {
    memo = @memos[@slots[at]]
    if memo.before == before and memo.after == after and memo.column == difference.column {
      return memo.explanation
    }

    at = (at + 1) % (1 << slot_bits)
  }

  explanation =
    work_out(difference.column, part.old_value(difference), part.new_value(difference), label)
  if before.is_whole() and after.is_whole() {
    @remember(at, Memo { before, after, column: difference.column, explanation })
  }

  explanation
}

fn work_out(
  column: Int,
  old_value: [u8],
  new_value: [u8],
  label: fn(Int, Change) -> u64,
) -> Explanation {
  var explanation = Explanation { edit_size: edit_size(column, old_value, new_value) }
  each_change(old_value, new_value, max_value_size, change => {
    explanation.labels[explanation.count] = label(column, change)
    explanation.count += 1
  })

  explanation
}

fn Explainer.remember(edit self, at: Int, memo: Memo) {
  if @memos.size > capacity {
    @slots.fill(0)
    @memos.truncate(1)
  } else {
    @slots[at] = u16(@memos.size)
    @memos.push(memo)
  }
}
