// On a quiet day no rule is proposed, and the patch is small. So the first pass makes a patch with
// no rules on the side, for as long as that looks likely, to save reading the snapshots again.
import ./assemble { Assembler, Copyist, Share, Totals }
import ./comparison { Comparison }
import ./encode { Docket }
import ./format { Header }
import ./pairing { Part }
import ./sink { Sink }

// This bounds the memory.
const max_patch_size = 4 << 20

// A core gives up once it has seen more changed fields than this, beyond one for every 16 records.
const patience = 4096

// One core's state. `allowance` is how many more changed fields it will put up with, times 16.
pub type Scribe { docket: Docket, copyist: Copyist, allowance: Int = 16 * patience }

pub fn Scribe.new() -> Scribe {
  docket = Docket.sending_all([])
  Scribe { copyist: Copyist(docket), docket }
}

pub fn Scribe.add_part(edit self, part: Part) {
  if @allowance < 0 { return }
  @allowance += part.before.line_count - 16 * part.differences.size
  @copyist.add_part(part, @docket)
}

// Returns none if it has given up.
pub fn Scribe.finish_span(edit self) -> Share? {
  if @allowance < 0 { return none }
  @copyist.finish_span()
}

// A patch that needn't be weighed, since it has no rules.
pub type ReadyPatch { assembler: Assembler }
  claim @assembler.rules.is_empty()

pub fn ReadyPatch.finish(edit self, comparison: Comparison, edit sink: Sink) -> Totals {
  claim if succeeds { result.rules.is_empty() }

  @assembler.finish(comparison, [], edit sink)
}

// `patch` is none once it has been given up.
pub data Shortcut { patch: ReadyPatch? }

pub fn Shortcut.new(header: Header) -> Shortcut {
  Shortcut { patch: ReadyPatch { assembler: Assembler(header, []) } }
}

pub fn Shortcut.add(edit self, share: Share?) {
  claim if @patch is some(patch) { patch.assembler.pending_size() <= max_patch_size }

  if edit @patch is some(patch) and share is some(given) {
    patch.assembler.add(given.piece, given.sums)
    if patch.assembler.pending_size() <= max_patch_size { return }
  }

  @patch = none
}
