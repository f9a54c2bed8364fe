// Reads a patch's steps and the old snapshot side by side, once, and cuts them into jobs that can
// be carried out in any order.
import crc
import io
import masks
import ./delta { Delta, Mismatch, read_delta }
import ./format { Arrivals, Step }
import ./input { Input }
import ./records { Separator }
import ./wire { DamagedPatch }

// An arrival goes before its line, and is `literals[start..stop]`.
pub type Action = edit_field(column: Int, delta: Delta) | remove | insert(start: Size, stop: Size)

// `line` counts from the start of the job's text.
pub data Instruction { line: Size, action: Action }

// Whole lines of the old snapshot, and what the patch's steps do to them, in order.
pub data Job { text: List<u8> = [], instructions: List<Instruction> = [], literals: List<u8> = [] }

// `mismatched` means that the steps don't fit the snapshot.
pub type Progress = reading | ended | mismatched

pub program_only unique type Script {
  before: io.Reader,
  pub patch: Input,
  separator: Separator,
  job_size: Size,
  step: Step,  // The next step, with what's left of its gap.
  arrivals: Arrivals = Arrivals(),
  pub readonly progress: Progress = :reading,
  pub readonly old_checksum: u64 = 0,
}

// The patch has to be at its first step. A job holds about `job_size` bytes, or one longer line.
pub fn Script.new(
  take before: io.Reader,
  take patch: Input,
  separator: Separator,
  job_size: Size,
) -> Script {
  require job_size > 0

  step = format.read_step(edit patch)
  Script { before, patch, separator, job_size, step }
}

pub fn Script.next(edit self) -> Job? {
  if @progress is not :reading { return none }
  var job = Job {}, size = @buffer_lines()
  available = count_lines(@before.buffered()[..size])
  used = @read_steps(available, edit job) catch Mismatch(_) {
    @progress = :mismatched
    return none
  }

  if used < available { size = size_of_lines(@before.buffered(), used) }
  job.text.extend(@before.buffered()[..size])
  @old_checksum = crc.crc64(@old_checksum, job.text)
  @before.skip(size)
  job
}

// Reads some whole lines of the old snapshot, and returns their size. That's 0 only at its end.
fn Script.buffer_lines(edit self) -> Size {
  var searched = 0
  loop {
    wanted = searched + @job_size
    if @before.fill(wanted) < wanted { return @before.buffered().size }
    if @before.buffered()[searched..wanted].find_last('\n') is some(at) { return searched + at + 1 }
    searched = wanted
  }
}

// Reads the steps for up to `available` lines. Returns how many of those they account for.
fn Script.read_steps(edit self, available: Size, edit job: Job) -> Size {
  var line: Size = 0
  loop {
    passed = min(@step.gap, available - line)
    line += passed
    @step.gap -= passed
    if @step.gap > 0 or (@step.kind is :change | :removal and line == available) {
      if available == 0 { fail Mismatch {} }
      return line
    }

    match @step.kind {
      :change => @read_edits(line, edit job)
      :removal => job.instructions.push(Instruction { line, action: :remove })
      :arrival => {
        start = job.literals.size
        @arrivals.read(edit @patch, @separator, edit job.literals)
        job.instructions.push(Instruction { line, action: :insert(start, job.literals.size) })
      }
      :end => {
        if line < available { fail Mismatch {} }
        if available == 0 { @progress = :ended }
        return line
      }
    }

    line += Int(@step.kind is not :arrival)
    @step = format.read_step(edit @patch)
    if job.literals.size + job.instructions.size >= @job_size { return line }
  }
}

fn Script.read_edits(edit self, line: Size, edit job: Job) {
  var last_column = -1
  loop {
    tag = format.read_field_tag(edit @patch)
    if tag.column <= last_column { fail DamagedPatch {} }
    delta = read_delta(edit @patch, edit job.literals)
    job.instructions.push(Instruction { line, action: :edit_field(tag.column, delta) })
    if tag.is_last { return }
    last_column = tag.column
  }
}

// The last line needn't have an ending.
simd fn count_lines(text: [u8]) -> Size {
  var count: Size = Int(not text.is_empty() and not text.ends_with("\n")), rest = text
  while rest.size >= 64 {
    count += masks.bitmask_x64(k => rest[k] == '\n').count_ones()
    rest = rest[64..]
  }

  count + rest.count(byte => byte == '\n')
}

fn size_of_lines(text: [u8], count: Size) -> Size {
  var size: Size = 0
  for _ in 0..count { size += text[size..].find_or_end('\n') + 1 }
  size
}
