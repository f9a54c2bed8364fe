// The parts of a patch that its writer and its reader share. FORMAT.md describes the whole.
import crc
import io
import ./delta { Recipe, delta_size, put_delta }
import ./input { Input }
import ./layout { Layout, read_layout }
import ./records { Separator }
import ./wire { DamagedPatch, number_bytes, number_size, put_number, read_number }

const magic = "RCS1"
const layout_magic = "RCS2"

pub data NotAPatch {}

// Whether the file begins as every patch does, sound or not.
pub fn begins_as_patch(file: io.File) -> Bool {
  file.read_exact(0, magic.size) is some(start)
    and (start == magic.bytes or start == layout_magic.bytes)
}

// What a patch has before its rules.
pub data Header { separator: Separator, layout: Layout? = none }

pub spec fn Header.bytes(self) -> List<u8> {
  layout = @layout else return magic.bytes + [@separator.byte]
  layout_magic.bytes + [@separator.byte] + layout.bytes()
}

pub fn Header.put(self, edit out: List<u8>) {
  claim out == old out + @bytes()

  out.extend(if @layout is none { magic } else { layout_magic })
  out.push(@separator.byte)
  if @layout is some(layout) { layout.put(edit out) }
}

pub fn read_header(edit patch: Input) -> Header {
  claim patch.seen.follows(old patch.seen)
  claim every whole: List<u8> {
    every written: Header {
      if patch.came_to(old patch, whole, written.bytes()) {
        fails io.Error
          or (succeeds and result == written and patch.went_past(old patch, written.bytes()))
      }
    }
  }

  if not patch.fill(magic.size + 1) { fail NotAPatch {} }
  has_layout = patch.buffered().starts_with(layout_magic)
  if not has_layout and not patch.buffered().starts_with(magic) { fail NotAPatch {} }
  byte = patch.buffered()[magic.size]
  patch.skip(magic.size + 1)
  separator = Separator.of_byte(byte) else fail DamagedPatch {}
  Header { separator, layout: if has_layout { read_layout(edit patch) } else { none } }
}

pub type StepKind = change | removal | arrival | end

// A step's number has to fit in an Int.
type Gap = Int where 0 <= it <= Int.max_value() / 4

// `gap` is the number of old records that are passed on before the step.
pub data Step { gap: Gap, kind: StepKind }

pub spec fn Step.bytes(self) -> List<u8> { number_bytes(4 * @gap + Int(@kind)) }

pub fn Step.put(self, edit out: List<u8>) {
  claim out == old out + @bytes()

  put_number(edit out, 4 * @gap + Int(@kind))
}

// Returns how many bytes a step's number takes. The first has room for 5 bits of the gap.
pub fn step_size(gap: Size) -> Int {
  claim result == number_bytes(4 * gap).size
  claim every kind: StepKind { result == Step { gap, kind }.bytes().size }

  (u64(gap).bit_width() + 8) / 7
}

// The ledger relies on these two. Dropping a step joins the gaps on either side of it.
pub proof fn dropping_a_step_never_costs(gap: Size, next_gap: Size, joined: Size) {
  require joined == gap + 1 + next_gap

  claim step_size(joined) <= step_size(gap) + step_size(next_gap)
}

pub proof fn a_shorter_gap_never_costs(shorter: Size, longer: Size) {
  require shorter <= longer

  claim step_size(shorter) <= step_size(longer)
}

pub fn read_step(edit patch: Input) -> Step {
  claim patch.seen.follows(old patch.seen)
  claim every whole: List<u8> {
    every step: Step {
      if patch.came_to(old patch, whole, step.bytes()) {
        fails io.Error or (succeeds and result == step and patch.went_past(old patch, step.bytes()))
      }
    }
  }

  number = read_number(edit patch)
  Step { gap: number / 4, kind: StepKind.all[number % 4] }
}

// The edits to one record's fields, while they're being written.
pub type FieldEdits {
  bytes: List<u8> = [],
  last_start: Size = 0,
  pub readonly added: ProofOnly<List<FieldEdit>> = proof_only([]),
}
  claim @bytes == unmarked(@added)
  claim every each in @added { each.column >= 0 }
  claim @added.is_empty() or @last_start == unmarked(@added[..@added.size - 1]).size

// `delta` is as it's written.
pub spec data FieldEdit { column: Int, delta: List<u8> }

spec fn tag_bytes(column: Int, is_last: Bool) -> List<u8> {
  number_bytes(2 * column + Int(is_last))
}

spec fn unmarked(edits: [FieldEdit]) -> List<u8> {
  edits.flat_map(each => tag_bytes(each.column, false) + each.delta)
}

pub fn FieldEdits.new() -> FieldEdits { FieldEdits {} }
pub fn FieldEdits.is_empty(self) -> Bool { @bytes.is_empty() }

pub fn FieldEdits.add(edit self, column: Int, old_value: [u8], new_value: [u8]) {
  claim any recipe: Recipe {
    recipe.turns(old_value, new_value)
      and @added == old @added + [FieldEdit { column, delta: recipe.bytes() }]
  }

  claim @bytes.size == old @bytes.size + edit_size(column, old_value, new_value)

  @last_start = @bytes.size
  put_number(edit @bytes, 2 * column)
  spec delta_start = @bytes.size
  put_delta(edit @bytes, old_value, new_value)
  @added = proof_only(@added + [FieldEdit { column, delta: @bytes[delta_start..] }])
}

// Returns how many bytes `FieldEdits.add` would add.
pub fn edit_size(column: Int, old_value: [u8], new_value: [u8]) -> Int {
  number_size(2 * column) + delta_size(old_value, new_value)
}

// Marks the last edit as the last, and moves them all to `out`.
pub fn FieldEdits.move_to(edit self, edit out: List<u8>) {
  claim if (old @added).last() is some(last) {
    out
      == old out
        + unmarked((old @added)[..old @added.size - 1])
        + tag_bytes(last.column, true)
        + last.delta
  }

  claim out.size == old out.size + old @bytes.size and @added.is_empty()

  @bytes[@last_start] |= 1
  spec last = @added[@added.size - 1]
  proof the_mark_is_the_lowest_bit(last.column)
  out.extend(@bytes)
  @bytes.clear()
  @added = proof_only([])
}

proof fn the_mark_is_the_lowest_bit(column: Int) {
  require column >= 0

  claim tag_bytes(column, true)
    == tag_bytes(column, false).with_item_at(0, tag_bytes(column, false)[0] | 1)
}

// What comes before an edited field's delta.
pub data FieldTag { column: Int, is_last: Bool }

pub fn read_field_tag(edit patch: Input) -> FieldTag {
  claim patch.seen.follows(old patch.seen)
  claim every whole: List<u8> {
    every tag: FieldTag {
      bytes = tag_bytes(tag.column, tag.is_last)
      if 0 <= tag.column <= Size.largest() and patch.came_to(old patch, whole, bytes) {
        fails io.Error or (succeeds and result == tag and patch.went_past(old patch, bytes))
      }
    }
  }

  number = read_number(edit patch)
  FieldTag { column: number / 2, is_last: number % 2 == 1 }
}

pub data Checksums { old_snapshot: u64, new_snapshot: u64 }

pub fn Checksums.put(self, edit out: List<u8>) {
  claim (old out).is_prefix_of(out) and out.size == old out.size + 16
  claim every own_checksum: [u8; 8] { @are_in(out + own_checksum) }

  out.put_le64(@old_snapshot)
  out.put_le64(@new_snapshot)
}

// Whether these are the checksums in a whole patch's trailer.
pub spec fn Checksums.are_in(self, patch: [u8]) -> Bool {
  patch.size >= 24
    and @old_snapshot == little_endian(patch[patch.size - 24..patch.size - 16])
    and @new_snapshot == little_endian(patch[patch.size - 16..patch.size - 8])
}

// Any message that's followed by its CRC has the same CRC, so this is the empty message's.
const intact_crc = crc.crc64(0, crc.crc64(0, []).le_bytes())

pub spec fn is_intact(patch: [u8]) -> Bool { crc.crc64_of(0, patch) == intact_crc }

pub proof fn a_changed_byte_is_noticed(patch: [u8], at: Size, byte: u8) {
  require is_intact(patch), at < patch.size, byte != patch[at]

  claim not is_intact(patch.with_item_at(at, byte))
}

// Reads the rest of the patch, which has to be just the trailer.
pub fn read_trailer(edit patch: Input) -> Checksums {
  claim patch.seen.follows(old patch.seen)
  claim every whole: List<u8> {
    if succeeds and patch.seen.fits(whole) { is_intact(whole) and result.are_in(whole) }
  }

  if not patch.fill(24) or patch.fill(25) { fail DamagedPatch {} }
  trailer = patch.buffered()
  checksums = Checksums { old_snapshot: trailer.load_le64(0), new_snapshot: trailer.load_le64(8) }
  require_intact(edit patch)
  checksums
}

// Skips the rest of the patch, and fails unless it ends with its own checksum.
pub fn require_intact(edit patch: Input) {
  claim patch.seen.follows(old patch.seen)
  claim every whole: List<u8> {
    if patch.seen.fits(whole) { fails io.Error or succeeds == is_intact(whole) }
  }

  patch.skip_to_end()
  if patch.checksum != intact_crc { fail DamagedPatch {} }
}
