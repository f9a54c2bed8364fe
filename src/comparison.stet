// Two snapshot files, which can be read as many times as it takes to find and weigh their rules.
import io
import system { Stat }
import ./block { Block }
import ./format { Header }
import ./input { Input }
import ./keys { KeyOrder }
import ./layout { Layout }
import ./records { Separator }

// How many bytes of a snapshot a core is given at once, and how many of those it reads at once.
pub data Sizes { span: Size = 1 << 20, part: Size = 1 << 16 } where span > 0 and part > 0

pub program_only unique type Comparison {
  pub readonly old_file: io.File,
  pub readonly new_file: io.File,
  old_stat: Stat,
  new_stat: Stat,
  pub readonly old_separator: Separator,
  pub readonly new_separator: Separator,  // The patch has this one.
  pub readonly order: KeyOrder,
  pub readonly sizes: Sizes,
  pub layout: Layout? = none,  // The old records are compared as this leaves them.
}

pub fn Comparison.new(
  old_path: Path,
  new_path: Path,
  order: KeyOrder,
  sizes: Sizes = Sizes {},
) -> Comparison {
  (old_file, new_file) = (open_regular_file(old_path), open_regular_file(new_path))
  (old_stat, new_stat) = (old_file.stat(), new_file.stat())
  (in_old, in_new) = (separator_in(old_file), separator_in(new_file))
  new_separator = in_new else in_old else Separator.comma
  old_separator = in_old else new_separator
  Comparison { old_file, new_file, old_stat, new_stat, old_separator, new_separator, order, sizes }
}

fn separator_in(file: io.File) -> Separator? {
  var header = Input(file.reader())
  records.detect_separator(edit header)
}

// A pipe would be empty the second time that it was read.
fn open_regular_file(path: Path) -> io.File {
  file = io.open(path)
  if file.stat().kind is not :file { fail file.error(:not_file) }
  file
}

// Fails if either file has changed since it was opened, going by its size and time.
pub fn Comparison.require_unchanged(self) {
  if @new_file.stat() != @new_stat { fail @new_file.error(:changed) }
  if @old_file.stat() != @old_stat { fail @old_file.error(:changed) }
}

pub fn Comparison.old_size(self) -> Size { @old_stat.size }
pub fn Comparison.new_size(self) -> Size { @new_stat.size }

pub fn Comparison.patch_header(self) -> Header {
  Header { separator: @new_separator, layout: @layout }
}

// The fields of each snapshot's header.
pub data ColumnNames { before: List<List<u8>>, after: List<List<u8>> }

pub fn Comparison.column_names(self) -> ColumnNames {
  ColumnNames {
    before: names_in(@old_file, @old_separator),
    after: names_in(@new_file, @new_separator),
  }
}

fn names_in(file: io.File, separator: Separator) -> List<List<u8>> {
  var input = Input(file.reader()), block = Block()
  input.fill_line()
  block.set(input.buffered_line())
  block.split(separator)
  if block.line_count == 0 { return [] }
  header = block.record(0)
  List.filled_by(header.field_count(), column => copy header.field(column))
}
