// Writes the steps for one span with given rules, and weighs the rules as it goes.
import hint
import masks { Lane64 }
import ./explain { Explainer }
import ./format { FieldEdits, Step, StepKind, edit_size }
import ./ledger { Charge, Credit, Effect, Journal }
import ./pairing { Difference, Part, Unpaired }
import ./rules { Match, Matcher, RuleBook, split_column }

// An arrival is coded from the one before, which may be in another span. So it's left as its line,
// which stops at `line_end` in the piece's `arrived`, and belongs at `at` in its `bytes`.
pub data Arrival { at: Size, line_end: Size }

// One span's share of a patch. Its first step's gap goes back into earlier spans, so that step's
// number isn't among the bytes.
pub data Piece {
  first_step: Step? = none,
  bytes: List<u8> = [],
  arrivals: List<Arrival> = [],
  arrived: List<u8> = [],
  gap: Int = 0,     // How many records were passed on after the last step.
  paired: Int = 0,  // How many records were paired.
  edits: Int = 0,
  removals: Int = 0,
  charges: List<Charge> = [],
}

fn Piece.put_step(edit self, kind: StepKind) {
  step = Step { gap: @gap, kind }
  if @first_step is none { @first_step = step } else { step.put(edit @bytes) }
  @gap = 0
}

inline fn Piece.pass_on(edit self, count: Int) {
  @gap += count
  @paired += count
}

// One core's state, for one book of rules.
pub type Encoder {
  matcher: Matcher = Matcher(),
  explainer: Explainer = Explainer(),
  predicted: List<u8> = [],
  edits: FieldEdits = FieldEdits(),
  journal: Journal,
  piece: Piece = Piece {},
}

pub fn Encoder.new(book: RuleBook) -> Encoder { Encoder { journal: Journal(book.rules.size) } }

// Returns what each rule has earned, in all of this encoder's spans.
pub fn Encoder.credits(self) -> [Credit] { @journal.credits }

pub fn Encoder.finish_span(edit self) -> Piece {
  @piece.charges = @journal.take_charges()
  replace(edit @piece, Piece {})
}

pub simd fn Encoder.add_part(edit self, part: Part, book: RuleBook) {
  part.each_group(group => {
    met = @matcher.test_group(book, part.before, group.first) & group.paired
    var busy = met, differences = group.differences, unpaired = group.unpaired, next_lane = 0
    for each in differences { busy |= u64(1) << (each.line - group.first) }
    for each in unpaired { busy |= u64(1) << (each.line() - group.first) }
    while busy != 0 {
      lane = masks.first_set_bit(busy)
      busy = masks.clear_first_set_bit(busy)
      line = group.first + lane
      @piece.pass_on(lane - next_lane)
      next_lane = lane + 1
      while unpaired.first() is some(each) and each.line() == line {
        @put_unpaired(part, each)
        unpaired = unpaired[1..]
      }

      if (group.paired >> lane) & 1 == 0 { continue }
      count = differences.find_where(each => each.line != line) else differences.size
      if count == 1 and @follows_rules(part, book, lane, differences[0]) {
        @piece.pass_on(1)
      } else {
        @put_pair(part, book, group.first, lane, differences[..count])
      }

      differences = differences[count..]
    }

    @piece.pass_on(max(group.paired.bit_width() - next_lane, 0))
  })
}

fn Encoder.put_unpaired(edit self, part: Part, unpaired: Unpaired) {
  match unpaired {
    :removal(_) => {
      @piece.put_step(:removal)
      @piece.removals += 1
    }
    :arrival(_, start, stop) => {
      @piece.put_step(:arrival)
      @piece.arrived.extend(part.after.text[start..stop])
      @piece.arrivals.push(Arrival { at: @piece.bytes.size, line_end: @piece.arrived.size })
    }
  }
}

// Deals with the usual record of a mass change: one field differs, and every rule that the record
// meets makes just that change. Returns false, and does nothing, for any other.
inline fn Encoder.follows_rules(
  edit self,
  part: Part,
  book: RuleBook,
  lane: Lane64,
  difference: Difference,
) -> Bool {
  if book.rules.is_empty() { return false }
  explanation =
    @explainer.explain(part, difference, (column, change) => book.changes.label_of(column, change))
  var first = book.rules.size, last = -1, all_agree = true
  @matcher.each_match(book, lane, each => {
    all_agree &= explanation.has(each.label)
    (first, last) = (min(first, each.rule), max(last, each.rule))
  })

  if not all_agree or last < 0 { return false }
  @journal.post_agreement(first, last, explanation.edit_size)
  true
}

fn Encoder.put_pair(
  edit self,
  part: Part,
  book: RuleBook,
  first: Size,
  lane: Lane64,
  differences: [Difference],
) {
  hint.no_inline()
  @piece.paired += 1
  @matcher.select(book, lane)
  record = part.before.record(first + lane)
  var matches = @matcher.matches(book), later = differences
  loop {
    column = min(
      matches.first()?.column else record.field_count(),
      later.first()?.column else record.field_count(),
    )
    if column >= record.field_count() { break }
    (field_matches, rest) = split_column(matches, column)
    matches = rest
    old_value = record.field(column)
    var new_value = old_value
    if later.first() is some(difference) and difference.column == column {
      (new_value, later) = (part.new_value(difference), later[1..])
    }

    is_right = not field_matches.is_empty()
      and try_rules(
        book,
        field_matches,
        old_value,
        new_value,
        @piece.paired,
        edit @predicted,
        edit @journal,
      )
    if not is_right { @edits.add(column, old_value, new_value) }
  }

  if @edits.is_empty() {
    @piece.gap += 1
    return
  }

  @piece.put_step(:change)
  @edits.move_to(edit @piece.bytes)
  @piece.edits += 1
}

// Returns whether these rules, which are all for one field, leave it with its new value.
fn try_rules(
  book: RuleBook,
  matches: [Match],
  old_value: [u8],
  new_value: [u8],
  position: Int,
  edit predicted: List<u8>,
  edit journal: Journal,
) -> Bool {
  size = edit_size(matches[0].column, old_value, new_value)
  var is_right = old_value == new_value, decision: (Int, Effect)? = none
  for each in matches {
    predicted.clear()
    if not book.rules[each.rule].change.rewrite(old_value, edit predicted) { continue }
    effect = Effect {
      was_right: is_right,
      is_right: predicted == new_value,
      edit_size: size,
      position,
    }

    journal.post_fit(each.rule, effect)
    is_right = effect.is_right
    decision = (each.rule, effect)
  }

  if decision is some((rule, effect)) { journal.post_decision(rule, effect) }
  is_right
}
