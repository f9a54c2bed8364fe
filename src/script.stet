// Reads a patch's steps and the old snapshot side by side, once, and cuts them into jobs that can
// be carried out in any order.
import io
import masks
import ./arrivals { Arrivals }
import ./block { Block }
import ./delta { Delta, Mismatch, read_delta }
import ./format { Step }
import ./input { Input }
import ./records { Separator }
import ./wire { DamagedPatch }

// An arrival goes before its line, and is `literals[start..stop]`.
pub type Action = edit_field(column: Int, delta: Delta) | remove | insert(start: Size, stop: Size)

// `line` counts from the start of the job's text.
pub data Instruction { line: Size, action: Action }

// Whole lines of the old snapshot, and what the patch's steps do to them, in order.
pub data Job {
  block: Block = Block(),
  instructions: List<Instruction> = [],
  literals: List<u8> = [],
}

// A file is read straight into a job, and anything else through a buffer.
pub program_only type OldSnapshot = file(io.File, at: Size) | stream(io.Reader)

// With no path, it's standard input.
pub fn OldSnapshot.open(path: Path?) -> OldSnapshot {
  if path is some(name) and io.stat(name)?.kind == :file { return :file(io.open(name), 0) }
  :stream(io.reader_or_stdin(path))
}

pub fn OldSnapshot.size(self) -> Size? {
  match self {
    :file(file, _) => file.size()
    :stream(reader) => reader.size()
  }
}

// Reads fewer bytes than there's room for only at the end.
fn OldSnapshot.read(edit self, edit into: [u8]) -> Int {
  // Each read of a file begins where the last one ended.
  claim before io.File.read_at(_, from, _) { old self is :file(_, at) and from == at }
  claim if succeeds and old self is :file(_, from) { self is :file(_, at) and at == from + result }

  match edit self {
    :file(file, at) => {
      count = file.read_at(at, edit into)
      at += count
      count
    }
    :stream(reader) => {
      count = min(reader.fill(into.size), into.size)
      into[..count].copy_from(reader.buffered()[..count])
      reader.skip(count)
      count
    }
  }
}

// `mismatched` means that the steps don't fit the snapshot.
pub type Progress = reading | ended | mismatched

pub program_only unique type Script {
  before: OldSnapshot,
  pub patch: Input,
  separator: Separator,
  job_size: Size,
  step: Step,                // The next step, with what's left of its gap.
  left_over: List<u8> = [],  // What has been read of the snapshot, but isn't in a job yet.
  arrivals: Arrivals = Arrivals(),
  pub readonly progress: Progress = :reading,
}

// The patch has to be at its first step. A job holds about `job_size` bytes, or one longer line.
pub fn Script.new(
  take before: OldSnapshot,
  take patch: Input,
  separator: Separator,
  job_size: Size,
) -> Script {
  require job_size > 0

  step = format.read_step(edit patch)
  Script { before, patch, separator, job_size, step }
}

// Returns false if there are no more jobs.
pub fn Script.read_job(edit self, edit job: Job) -> Bool {
  if @progress is not :reading { return false }
  job.instructions.clear()
  job.literals.clear()
  var size = @read_lines(edit job.block)
  available = count_lines(job.block.text[..size])
  used = @read_steps(available, edit job) catch Mismatch(_) {
    @progress = :mismatched
    return false
  }

  if used < available { size = size_of_lines(job.block.text, used) }
  @left_over.clear()
  @left_over.extend(job.block.bytes()[size..])
  job.block.truncate(size)
  true
}

// Reads some of the old snapshot, and returns the size of its whole lines. That's 0 only at the
// end.
fn Script.read_lines(edit self, edit block: Block) -> Size {
  block.set(@left_over)
  var searched = 0
  loop {
    wanted = max(searched + @job_size - block.size, 0)
    if block.read_more(wanted, (edit into) => @before.read(edit into)) < wanted {
      return block.size
    }

    if block.bytes()[searched..].find_last('\n') is some(at) { return searched + at + 1 }
    searched = block.size
  }
}

// Reads the steps for up to `available` lines. Returns how many of those they account for.
fn Script.read_steps(edit self, available: Size, edit job: Job) -> Size {
  var line: Size = 0
  loop {
    passed = min(@step.gap, available - line)
    line += passed
    @step.gap -= passed
    if @step.gap > 0 or (@step.kind is :change | :removal and line == available) {
      if available == 0 { fail Mismatch {} }
      return line
    }

    match @step.kind {
      :change => @read_edits(line, edit job)
      :removal => job.instructions.push(Instruction { line, action: :remove })
      :arrival => {
        start = job.literals.size
        @arrivals.read(edit @patch, @separator, edit job.literals)
        job.instructions.push(Instruction { line, action: :insert(start, job.literals.size) })
      }
      :end => {
        if line < available { fail Mismatch {} }
        if available == 0 { @progress = :ended }
        return line
      }
    }

    line += Int(@step.kind is not :arrival)
    @step = format.read_step(edit @patch)
    if job.literals.size + job.instructions.size >= @job_size { return line }
  }
}

fn Script.read_edits(edit self, line: Size, edit job: Job) {
  var last_column = -1
  loop {
    tag = format.read_field_tag(edit @patch)
    if tag.column <= last_column { fail DamagedPatch {} }
    delta = read_delta(edit @patch, edit job.literals)
    job.instructions.push(Instruction { line, action: :edit_field(tag.column, delta) })
    if tag.is_last { return }
    last_column = tag.column
  }
}

// The last line needn't have an ending.
simd fn count_lines(text: [u8]) -> Size {
  var count: Size = Int(not text.is_empty() and not text.ends_with("\n")), rest = text
  while rest.size >= 64 {
    count += masks.bitmask_x64(k => rest[k] == '\n').count_ones()
    rest = rest[64..]
  }

  count + rest.count(byte => byte == '\n')
}

fn size_of_lines(text: [u8], count: Size) -> Size {
  var size: Size = 0
  for _ in 0..count { size += text[size..].find_or_end('\n') + 1 }
  size
}
