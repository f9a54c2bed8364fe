// Says where each of the new header's columns comes from, when columns are added, dropped or moved.
import io
import ./input { Input }
import ./records { Record }
import ./wire {
  DamagedPatch, number_bytes, put_bytes, put_number, read_bytes, read_number, string_bytes,
}

// A column of the old header, other than the key.
pub type OldColumn = Int where it >= 1

pub type Source = kept(OldColumn) | added(fill: List<u8>)

// `sources` has one for each new column after the key, which always stays first.
pub data Layout { old_count: Int, sources: List<Source> } where is_sound(old_count, sources)

// Whether the old header has a key, and each kept column is one of its own, used only once.
pub fn is_sound(old_count: Int, sources: [Source]) -> Bool {
  kept = kept_columns(sources)
  old_count >= 1 and kept.all(column => column < old_count) and Set.of(kept).size == kept.size
}

fn kept_columns(sources: [Source]) -> List<OldColumn> {
  sources.filter_map(source => if source is :kept(column) { column } else { none })
}

// Matches two headers' columns, and leaves the fills empty. Returns none if a header is missing, or
// if the layout would change no record.
pub fn Layout.between(old_names: [List<u8>], new_names: [List<u8>]) -> Layout? {
  if old_names.is_empty() or new_names.is_empty() or old_names == new_names { return none }
  var by_name = Map<List<u8>, List<OldColumn>>(), sources = List<Source>()
  for column in reverse 1..old_names.size {
    by_name.get_or_insert(old_names[column], []).push(column)
  }

  for name in new_names[1..] {
    leftmost = by_name.get_or_insert(name, []).pop()
    sources.push(if leftmost is some(column) { :kept(column) } else { :added([]) })
  }

  // Two unmatched columns in the same position are one that was renamed.
  unmatched = Layout { old_count: old_names.size, sources }.dropped()
  for column in unmatched {
    if sources.get(column - 1) is some(:added(_)) { sources[column - 1] = :kept(column) }
  }

  is_unchanged = old_names.size == new_names.size
    and every at, source in sources { source == :kept(at + 1) }
  if is_unchanged { none } else { Layout { old_count: old_names.size, sources } }
}

pub inline fn Layout.new_count(self) -> Int { 1 + @sources.size }

// Returns the old columns that aren't kept, in the old order.
pub fn Layout.dropped(self) -> List<OldColumn> {
  kept = Set.of(kept_columns(@sources))
  var dropped = List<OldColumn>()
  for column in 1..@old_count {
    if not kept.has(column) { dropped.push(column) }
  }

  dropped
}

// Whether the kept columns have changed order.
pub fn Layout.reorders(self) -> Bool { not kept_columns(@sources).is_sorted() }

// Returns how much of the old snapshot the layout can't make much longer than `size`. Each field of
// a record that it fits has at least a separator or an ending.
pub fn Layout.old_share(self, size: Size) -> Size {
  growth = @sources.sum(source => if source is :added(fill) { 1 + fill.size } else { 0 })
  size.ceil_div(1 + growth / @old_count)
}

// A record with more or fewer fields than the old header is left alone, even by the rules.
pub inline fn Layout.fits(self, record: Record) -> Bool { record.field_count() == @old_count }

// Returns a new column's field, for an old record that the layout fits.
pub inline fn Layout.field(self, record: Record, column: Int) -> [u8] {
  if column == 0 { return record.key() }
  match @sources[column - 1] {
    :kept(old_column) => record.field(old_column)
    :added(fill) => fill
  }
}

// The next four are for any old record, in a patch that may have no layout.
pub inline fn takes_rules(layout: Layout?, record: Record) -> Bool {
  if layout is some(given) { given.fits(record) } else { true }
}

pub inline fn laid_out_count(layout: Layout?, record: Record) -> Int {
  if layout is some(given) and given.fits(record) {
    given.new_count()
  } else {
    record.field_count()
  }
}

pub inline fn laid_out_field(layout: Layout?, record: Record, column: Int) -> [u8] {
  if layout is some(given) and given.fits(record) { return given.field(record, column) }
  record.field(column)
}

// Returns where a laid-out field is in the old record, or none if it's a fill.
pub inline fn old_column_of(layout: Layout?, record: Record, column: Int) -> Int? {
  if layout is some(given) and given.fits(record) and column > 0 {
    return if given.sources[column - 1] is :kept(old_column) { old_column } else { none }
  }

  column
}

spec fn Source.bytes(self) -> List<u8> {
  match self {
    :kept(column) => number_bytes(column)
    :added(fill) => number_bytes(0) + string_bytes(fill)
  }
}

spec fn sources_bytes(sources: [Source]) -> List<u8> { sources.flat_map(source => source.bytes()) }

pub spec fn Layout.bytes(self) -> List<u8> {
  number_bytes(@old_count) + number_bytes(1 + @sources.size) + sources_bytes(@sources)
}

pub fn Layout.put(self, edit out: List<u8>) {
  claim out == old out + @bytes()

  put_number(edit out, @old_count)
  put_number(edit out, @new_count())
  for source in @sources {
    match source {
      :kept(column) => put_number(edit out, column)
      :added(fill) => {
        put_number(edit out, 0)
        put_bytes(edit out, fill)
      }
    }
  }
}

pub fn read_layout(edit patch: Input) -> Layout {
  claim patch.seen.follows(old patch.seen)
  claim every whole: List<u8> {
    every layout: Layout {
      if patch.came_to(old patch, whole, layout.bytes()) {
        fails io.Error
          or (succeeds and result == layout and patch.went_past(old patch, layout.bytes()))
      }
    }
  }

  old_count = read_number(edit patch)
  new_count = read_number(edit patch)
  if new_count == 0 { fail DamagedPatch {} }
  sources = read_sources(edit patch, new_count - 1)
  if not is_sound(old_count, sources) { fail DamagedPatch {} }
  Layout { old_count, sources }
}

// Memory is taken only as bytes arrive, so a damaged count can't ask for more than the patch has.
fn read_sources(edit patch: Input, count: Int) -> List<Source> {
  claim patch.seen.follows(old patch.seen)
  claim every whole: List<u8> {
    every written: List<Source> {
      if written.size == count and patch.came_to(old patch, whole, sources_bytes(written)) {
        fails io.Error
          or (succeeds and result == written and patch.went_past(old patch, sources_bytes(written)))
      }
    }
  }

  var sources = List<Source>()
  for at in 0..count {
    invariant patch.seen.follows(old patch.seen)
    invariant every whole: List<u8> {
      every written: List<Source> {
        if written.size == count and patch.came_to(old patch, whole, sources_bytes(written)) {
          sources == written[..at] and patch.went_past(old patch, sources_bytes(written[..at]))
        }
      }
    }

    sources.push(read_source(edit patch))
  }

  sources
}

fn read_source(edit patch: Input) -> Source {
  claim patch.seen.follows(old patch.seen)
  claim every whole: List<u8> {
    every source: Source {
      if patch.came_to(old patch, whole, source.bytes()) {
        fails io.Error
          or (succeeds and result == source and patch.went_past(old patch, source.bytes()))
      }
    }
  }

  column = read_number(edit patch)
  if column > 0 { :kept(column) } else { :added(read_bytes(edit patch)) }
}
