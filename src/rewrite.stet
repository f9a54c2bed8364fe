// Carries out one job of a patch, turning some old lines into new ones.
import masks
import ./change { Change }
import ./conditions { group_size }
import ./delta { Mismatch }
import ./format { Header }
import ./layout { Layout }
import ./records { Record, Separator }
import ./rules { Match, Matcher, RuleBook, split_column }
import ./script { Instruction, Job }

// Keeps its memory from one job to the next.
pub type Rewriter { matcher: Matcher = Matcher(), draft: Draft = Draft {} }

pub fn Rewriter.new() -> Rewriter { Rewriter {} }

// Returns the last job's new lines.
pub fn Rewriter.lines(self) -> [u8] { @draft.bytes }

// `text[..copied]` has been dealt with. What no rule or step touches is copied in long runs.
type Draft { bytes: List<u8> = [], copied: Size = 0 }

inline fn Draft.replace(edit self, text: [u8], start: Size, stop: Size) {
  @bytes.extend(text[@copied..start])
  @copied = stop
}

// The job's block has to be split. Returns false if its edits don't fit its lines.
pub fn Rewriter.run(edit self, job: Job, header: Header, book: RuleBook) -> Bool {
  @draft.bytes.clear()
  @draft.copied = 0
  write_lines(job, header, book, edit @matcher, edit @draft) catch Mismatch(_) { return false }
  true
}

simd fn write_lines(
  job: Job,
  header: Header,
  book: RuleBook,
  edit matcher: Matcher,
  edit draft: Draft,
) {
  // A rule only acts on a field's old value, and only if the old record meets its condition.
  claim before Change.rewrite(change, value, _) {
    book.calls_for(change, value, job.block, header.layout)
  }

  block = job.block
  var instructions = job.instructions[..]
  for first in 0..block.line_count by group_size {
    var busy = matcher.test_group(book, block, first)
    if header.layout is not none {
      busy = u64.max_value() >> (group_size - min(block.line_count - first, group_size))
    }

    for instruction in instructions {
      if instruction.line >= min(first + group_size, block.line_count) { break }
      busy |= u64(1) << (instruction.line - first)
    }

    while busy != 0 {
      invariant matcher.is_about(book, block, first)

      lane = masks.first_set_bit(busy)
      busy = masks.clear_first_set_bit(busy)
      count = instructions.find_where(each => each.line != first + lane) else instructions.size
      matcher.select(book, lane)
      (record, matches) = (block.record(first + lane), matcher.matches(book))
      prove every each in matches { matcher.has_found(book, lane, each) }
      own = instructions[..count]
      match header.layout {
        none => write_record(record, book, matches, own, job.literals, edit draft)
        some(layout) if layout.fits(record) => write_laid_out(
          record,
          layout,
          header.separator,
          book,
          matches,
          own,
          job.literals,
          edit draft,
        )
        else => write_record(record, book, [], own, job.literals, edit draft)
      }

      instructions = instructions[count..]
    }
  }

  draft.replace(block.text, block.size, block.size)
  for instruction in instructions {
    :insert(start, stop) = instruction.action else panic("only an arrival can follow the last line")
    draft.bytes.extend(job.literals[start..stop])
  }
}

// Deals with the arrivals before a record, and then with the record. An edit overrides the rules
// for its field.
inline fn write_record(
  record: Record,
  book: RuleBook,
  matches: [Match],
  instructions: [Instruction],
  literals: [u8],
  edit draft: Draft,
) {
  var later_matches = matches
  for instruction in instructions {
    invariant every each in later_matches { matches.has(each) }

    match instruction.action {
      :insert(start, stop) => {
        draft.replace(record.text, record.start, record.start)
        draft.bytes.extend(literals[start..stop])
      }
      :remove => {
        draft.replace(record.text, record.start, record.stop)
        return
      }
      :edit_field(column, delta) => {
        if column >= record.field_count() { fail Mismatch {} }
        later_matches = follow_rules(record, book, later_matches, column, edit draft)
        later_matches = split_column(later_matches, column).1
        draft.replace(record.text, record.start_of(column), record.end_of(column))
        delta.apply(record.field(column), literals, edit draft.bytes)
      }
    }
  }

  _ = follow_rules(record, book, later_matches, record.field_count(), edit draft)
}

// Does the same for a record that the layout fits, all of whose fields have to be written again.
fn write_laid_out(
  record: Record,
  layout: Layout,
  separator: Separator,
  book: RuleBook,
  matches: [Match],
  instructions: [Instruction],
  literals: [u8],
  edit draft: Draft,
) {
  var later_matches = matches, later = instructions
  draft.replace(record.text, record.start, record.end_of(record.field_count() - 1))
  while later.first()?.action is some(:insert(start, stop)) {
    draft.bytes.extend(literals[start..stop])
    later = later[1..]
  }

  if later.first()?.action is some(:remove) {
    draft.copied = record.stop
    return
  }

  for column in 0..layout.new_count() {
    invariant every each in later_matches { matches.has(each) }

    if column > 0 { draft.bytes.push(separator.byte) }
    (field_matches, rest) = split_column(later_matches, column)
    later_matches = rest
    value = layout.field(record, column)
    if later.first()?.action is some(:edit_field(edited, delta)) and edited == column {
      delta.apply(value, literals, edit draft.bytes)
      later = later[1..]
    } else {
      book.write_field(field_matches, value, edit draft.bytes)
    }
  }

  if not later.is_empty() { fail Mismatch {} }
}

// Follows the matches for the columns before `limit`, and returns the rest.
inline fn follow_rules(
  record: Record,
  book: RuleBook,
  matches: [Match],
  limit: Int,
  edit draft: Draft,
) -> [Match] {
  var later_matches = matches
  while later_matches.first() is some(first) and first.column < limit {
    invariant every each in later_matches { matches.has(each) }

    (field_matches, rest) = split_column(later_matches, first.column)
    draft.replace(record.text, record.start_of(first.column), record.end_of(first.column))
    book.write_field(field_matches, record.field(first.column), edit draft.bytes)
    later_matches = rest
  }

  later_matches
}
