// Says where each of the new header's columns comes from, when columns are added, dropped or moved.

// A column of the old header, other than the key.
pub type OldColumn = Int where it >= 1

pub type Source = kept(OldColumn) | added(fill: List<u8>)

// `sources` has one for each new column after the key, which always stays first.
pub data Layout { old_count: Int, sources: List<Source> } where is_sound(old_count, sources)

// Whether the old header has a key, and each kept column is one of its own, used only once.
pub fn is_sound(old_count: Int, sources: [Source]) -> Bool {
  kept = kept_columns(sources)
  old_count >= 1 and kept.all(column => column < old_count) and Set.of(kept).size == kept.size
}

fn kept_columns(sources: [Source]) -> List<OldColumn> {
  sources.filter_map(source => if source is :kept(column) { column } else { none })
}

// Matches two headers' columns, and leaves the fills empty. Returns none if a header is missing, or
// if the layout would change no record.
pub fn Layout.between(old_names: [List<u8>], new_names: [List<u8>]) -> Layout? {
  if old_names.is_empty() or new_names.is_empty() { return none }
  var by_name = Map<List<u8>, List<OldColumn>>(), sources = List<Source>()
  for column in reverse 1..old_names.size {
    by_name.get_or_insert(old_names[column], []).push(column)
  }

  for name in new_names[1..] {
    leftmost = by_name.get_or_insert(name, []).pop()
    sources.push(if leftmost is some(column) { :kept(column) } else { :added([]) })
  }

  // Two unmatched columns in the same position are one that was renamed.
  unmatched = Layout { old_count: old_names.size, sources }.dropped()
  for column in unmatched {
    if sources.get(column - 1) is some(:added(_)) { sources[column - 1] = :kept(column) }
  }

  is_unchanged = old_names.size == new_names.size
    and every at, source in sources { source == :kept(at + 1) }
  if is_unchanged { none } else { Layout { old_count: old_names.size, sources } }
}

pub inline fn Layout.new_count(self) -> Int { 1 + @sources.size }

// Returns the old columns that aren't kept, in the old order.
pub fn Layout.dropped(self) -> List<OldColumn> {
  kept = Set.of(kept_columns(@sources))
  var dropped = List<OldColumn>()
  for column in 1..@old_count {
    if not kept.has(column) { dropped.push(column) }
  }

  dropped
}

// Whether the kept columns have changed order.
pub fn Layout.reorders(self) -> Bool { not kept_columns(@sources).is_sorted() }
