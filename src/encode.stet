// Writes the steps for one span with given rules, and weighs the rules as it goes.
import masks { Lane64 }
import ./change { Change }
import ./explain { Explainer }
import ./format { FieldEdits, Step, StepKind, edit_size }
import ./layout { laid_out_count, laid_out_field, takes_rules }
import ./ledger { Charge, Effect, Journal }
import ./pairing { Difference, Group, Part, Unpaired }
import ./passes { Weighted }
import ./rules { Match, Matcher, Rule, RuleBook, split_column }

// An arrival is coded from the one before, which may be in another span. So it's left as its line,
// which stops at `line_end` in the piece's `arrived`, and belongs at `at` in its `bytes`.
pub data Arrival { at: Size, line_end: Size }

// One span's share of a patch. Its first step's gap goes back into earlier spans, so that step's
// number isn't among the bytes.
pub data Piece {
  first_step: Step? = none,
  bytes: List<u8> = [],
  arrivals: List<Arrival> = [],
  arrived: List<u8> = [],
  gap: Int = 0,     // How many records were passed on after the last step.
  paired: Int = 0,  // How many records were paired.
  edits: Int = 0,
  removals: Int = 0,
  charges: List<Charge> = [],
  trial_charges: List<Charge> = [],
}

pub Piece is Weighted {
  fn weight(self) -> Int {
    @bytes.size + @arrived.size + 16 * @arrivals.size + 32 * (@charges.size + @trial_charges.size)
  }
}

fn Piece.put_step(edit self, kind: StepKind) {
  step = Step { gap: @gap, kind }
  if @first_step is none { @first_step = step } else { step.put(edit @bytes) }
  @gap = 0
}

inline fn Piece.pass_on(edit self, count: Int) {
  @gap += count
  @paired += count
}

// The rules to weigh. The patch has those that `is_sent`, and if that isn't all of them, then all
// are also weighed on trial, as if for another patch.
pub type Docket {
  pub readonly book: RuleBook,
  pub readonly is_sent: List<Bool>,
  pub readonly has_trial: Bool,
} where is_sent.size == book.rules.size

pub fn Docket.new(rules: [Rule], is_sent: [Bool]) -> Docket {
  Docket { book: RuleBook(rules), is_sent, has_trial: is_sent.has(false) }
}

pub fn Docket.sending_all(rules: [Rule]) -> Docket { Docket(rules, List.filled(rules.size, true)) }

// Keeps the items of the rules that are sent.
pub fn Docket.select<T: Copy>(self, items: [T]) -> List<T> { select(@is_sent, items) }

pub fn select<T: Copy>(is_sent: [Bool], items: [T]) -> List<T> {
  claim result == selected(is_sent, items)

  var sent = List<T>()
  for rule, item in items {
    if is_sent[rule] { sent.push(item) }
  }

  sent
}

pub spec fn selected<T: Exact>(is_sent: [Bool], items: [T]) -> List<T> {
  last = items.last() else return []
  earlier = selected(is_sent, items[..items.size - 1])
  if is_sent.get(items.size - 1) == true { earlier + [last] } else { earlier }
}

// One core's state, for one docket.
pub type Encoder {
  matcher: Matcher = Matcher(),
  explainer: Explainer = Explainer(),
  predicted: List<u8> = [],
  edits: FieldEdits = FieldEdits(),
  pub readonly journal: Journal,
  pub readonly trial: Journal,
  piece: Piece = Piece {},
}

pub fn Encoder.new(docket: Docket) -> Encoder {
  Encoder { journal: Journal(docket.is_sent.size), trial: Journal(docket.is_sent.size) }
}

pub fn Encoder.finish_span(edit self) -> Piece {
  @piece.charges = @journal.take_charges()
  @piece.trial_charges = @trial.take_charges()
  replace(edit @piece, Piece {})
}

pub simd fn Encoder.add_part(edit self, part: Part, docket: Docket) {
  // A rule only acts on a field's old value, and only if the old record meets its condition.
  claim before Change.rewrite(change, value, _) {
    docket.book.calls_for(change, value, part.before, part.layout)
  }

  part.each_group(group => @add_group(part, docket, group))
}

inline fn Encoder.add_group(edit self, part: Part, docket: Docket, group: Group) {
  met = @matcher.test_group(docket.book, part.before, group.first) & group.ruled
  var busy = met, differences = group.differences, unpaired = group.unpaired, next_lane = 0
  for each in differences { busy |= u64(1) << (each.line - group.first) }
  for each in unpaired { busy |= u64(1) << (each.line() - group.first) }
  while busy != 0 {
    invariant @matcher.is_about(docket.book, part.before, group.first)

    lane = masks.first_set_bit(busy)
    busy = masks.clear_first_set_bit(busy)
    line = group.first + lane
    @piece.pass_on(lane - next_lane)
    next_lane = lane + 1
    while unpaired.first() is some(each) and each.line() == line {
      @put_unpaired(part, each)
      unpaired = unpaired[1..]
    }

    if (group.paired >> lane) & 1 == 0 { continue }
    count = differences.find_where(each => each.line != line) else differences.size
    if count == 1
        and (met >> lane) & 1 == 1
        and @follows_rules(part, docket, lane, differences[0]) {
      @piece.pass_on(1)
    } else {
      @put_pair(part, docket, group.first, lane, differences[..count])
    }

    differences = differences[count..]
  }

  @piece.pass_on(max(group.paired.bit_width() - next_lane, 0))
}

fn Encoder.put_unpaired(edit self, part: Part, unpaired: Unpaired) {
  match unpaired {
    :removal(_) => {
      @piece.put_step(:removal)
      @piece.removals += 1
    }
    :arrival(_, start, stop) => {
      @piece.put_step(:arrival)
      @piece.arrived.extend(part.after.text[start..stop])
      @piece.arrivals.push(Arrival { at: @piece.bytes.size, line_end: @piece.arrived.size })
    }
  }
}

// The first and the last of some rules, if `last` isn't -1.
type Extent { first: Int = Int.max_value(), last: Int = -1 }

inline fn Extent.add_if(edit self, is_wanted: Bool, rule: Int) {
  @first = min(@first, if is_wanted { rule } else { Int.max_value() })
  @last = max(@last, if is_wanted { rule } else { -1 })
}

// Deals with the usual record of a mass change: one field differs, and every rule that the record
// meets makes just that change. Returns false, and does nothing, for any other.
inline fn Encoder.follows_rules(
  edit self,
  part: Part,
  docket: Docket,
  lane: Lane64,
  difference: Difference,
) -> Bool {
  book = docket.book
  explanation =
    @explainer.explain(part, difference, (column, change) => book.changes.label_of(column, change))
  var all = Extent {}, sent = Extent {}, all_agree = true
  @matcher.each_match(book, lane, each => {
    all_agree &= explanation.has(each.label)
    all.add_if(true, each.rule)
    sent.add_if(docket.is_sent[each.rule], each.rule)
  })

  if not all_agree or sent.last < 0 { return false }
  @journal.post_agreement(sent.first, sent.last, explanation.edit_size)
  if docket.has_trial {
    @trial.post_agreement(all.first, all.last, explanation.edit_size)
  }

  true
}

fn Encoder.put_pair(
  edit self,
  part: Part,
  docket: Docket,
  first: Size,
  lane: Lane64,
  differences: [Difference],
) {
  @piece.paired += 1
  @matcher.select(docket.book, lane)
  record = part.before.record(first + lane)
  field_count = laid_out_count(part.layout, record)
  var matches = @matcher.matches(docket.book), later = differences
  if not takes_rules(part.layout, record) { matches = [] }
  loop {
    invariant every each in matches { (old @matcher).has_found(docket.book, lane, each) }

    column = min(matches.first()?.column else field_count, later.first()?.column else field_count)
    if column >= field_count { break }
    (field_matches, rest) = split_column(matches, column)
    matches = rest
    old_value = laid_out_field(part.layout, record, column)
    var new_value = old_value
    if later.first() is some(difference) and difference.column == column {
      (new_value, later) = (part.new_value(difference), later[1..])
    }

    field = Field { column, old_value, new_value, position: @piece.paired }
    if docket.has_trial {
      _ = try_rules(docket, field_matches, true, field, edit @predicted, edit @trial)
    }

    if not try_rules(docket, field_matches, false, field, edit @predicted, edit @journal) {
      @edits.add(column, old_value, new_value)
    }
  }

  if @edits.is_empty() {
    @piece.gap += 1
    return
  }

  @piece.put_step(:change)
  @edits.move_to(edit @piece.bytes)
  @piece.edits += 1
}

// `position` counts the span's paired records.
type Field { column: Int, old_value: [u8], new_value: [u8], position: Int }

spec fn Docket.that_count(self, matches: [Match], is_trial: Bool) -> List<Match> {
  matches.filter(each => is_trial or @is_sent.get(each.rule) == true)
}

// Returns whether these rules, which are all for the field, leave it with its new value.
fn try_rules(
  docket: Docket,
  matches: [Match],
  is_trial: Bool,
  field: Field,
  edit predicted: List<u8>,
  edit journal: Journal,
) -> Bool {
  // It foresees just what `apply` will write, given the rules that count.
  claim result
    == (docket.book.outcome(docket.that_count(matches, is_trial), field.old_value)
      == field.new_value)

  var is_right = field.old_value == field.new_value, decision: (Int, Effect)? = none
  if matches.is_empty() { return is_right }
  size = edit_size(field.column, field.old_value, field.new_value)
  for at, each in matches {
    invariant is_right
      == (docket.book.outcome(docket.that_count(matches[..at], is_trial), field.old_value)
        == field.new_value)

    if not is_trial and not docket.is_sent[each.rule] { continue }
    predicted.clear()
    if not docket.book.rules[each.rule].change.rewrite(field.old_value, edit predicted) { continue }
    was_right = replace(edit is_right, predicted == field.new_value)
    effect = Effect { was_right, is_right, edit_size: size, position: field.position }
    journal.post_fit(each.rule, effect)
    decision = (each.rule, effect)
  }

  if decision is some((rule, effect)) { journal.post_decision(rule, effect) }
  is_right
}
