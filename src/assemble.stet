// Joins the pieces of a patch, in order.
import ./arrivals { Arrivals }
import ./block { Block }
import ./checksum { Checksum }
import ./comparison { Comparison }
import ./encode { Docket, Encoder, Piece }
import ./format { Checksums, Header, Step, step_size }
import ./ledger { Entry, rules_of }
import ./pairing { Part }
import ./passes { Weighted }
import ./records { Separator }
import ./rules { Rule, put_rules, rules_bytes }
import ./sink { Sink }

pub data Totals {
  rules: List<Entry> = [],
  edits: Int = 0,
  arrivals: Int = 0,
  removals: Int = 0,
  patch_size: Int = 0,
}

// The checksums of the two sides of a span.
pub data Sums { before: Checksum = Checksum {}, after: Checksum = Checksum {} }

// All that one span adds to a patch.
pub data Share { piece: Piece, sums: Sums }

pub Share is Weighted {
  fn weight(self) -> Int { @piece.weight() }
}

// One core's state, as it makes shares with one docket.
pub type Copyist { pub readonly encoder: Encoder, sums: Sums = Sums {} }

pub fn Copyist.new(docket: Docket) -> Copyist { Copyist { encoder: Encoder(docket) } }

pub fn Copyist.add_part(edit self, part: Part, docket: Docket) {
  @sums.before.add(part.before.bytes())
  @sums.after.add(part.after.bytes())
  @encoder.add_part(part, docket)
}

pub fn Copyist.finish_span(edit self) -> Share {
  Share { piece: @encoder.finish_span(), sums: replace(edit @sums, Sums {}) }
}

pub type Assembler {
  separator: Separator,
  pending: List<u8> = [],
  gap: Int = 0,
  arrivals: Arrivals = Arrivals(),
  line: Block = Block(),
  sums: Sums = Sums {},
  totals: Totals = Totals {},
  pub readonly rules: ProofOnly<List<Rule>>,  // Those that the patch began with.
}
  claim every method { @rules == old @rules }

pub fn Assembler.new(header: Header, rules: [Rule]) -> Assembler {
  claim result.rules == rules and result.pending == header.bytes() + rules_bytes(rules)

  var assembler = Assembler { separator: header.separator, rules: proof_only(rules) }
  header.put(edit assembler.pending)
  put_rules(edit assembler.pending, rules)
  assembler
}

pub fn Assembler.pending_size(self) -> Size { @pending.size }

pub fn Assembler.add(edit self, piece: Piece, sums: Sums) {
  if piece.first_step is some(step) {
    Step { ..step, gap: @gap + step.gap }.put(edit @pending)
    @gap = 0
  }

  var copied = 0, line_start = 0
  for arrival in piece.arrivals {
    @pending.extend(piece.bytes[copied..arrival.at])
    @line.set(piece.arrived[line_start..arrival.line_end])
    @line.split(@separator)
    @arrivals.put(edit @pending, @line.record(0))
    (copied, line_start) = (arrival.at, arrival.line_end)
  }

  @pending.extend(piece.bytes[copied..])
  @gap += piece.gap
  @sums.before.append(sums.before)
  @sums.after.append(sums.after)
  @totals.edits += piece.edits
  @totals.arrivals += piece.arrivals.size
  @totals.removals += piece.removals
}

pub fn Assembler.send(edit self, edit sink: Sink) {
  sink.add(@pending)
  @pending.clear()
}

// For a patch that's only being measured. Returns how many bytes it threw away.
pub fn Assembler.drop_pending(edit self) -> Size {
  size = @pending.size
  @pending.clear()
  size
}

// Returns how many bytes `finish` would send. The trailer has three checksums.
pub fn Assembler.size_to_finish(self) -> Int { @pending.size + step_size(@gap) + 3 * 8 }

// Sends the rest of the patch. It takes the ledger's entry for each of the patch's rules.
pub fn Assembler.finish(
  edit self,
  comparison: Comparison,
  take entries: List<Entry>,
  edit sink: Sink,
) -> Totals {
  proved require rules_of(entries) == @rules

  claim if succeeds { result.rules == entries }

  // A lost arrival would be missing from the checksum too, so `apply` couldn't notice it.
  if @sums.before.size != comparison.old_size() or @sums.after.size != comparison.new_size() {
    panic("the patch doesn't cover both snapshots")
  }

  Step { gap: @gap, kind: :end }.put(edit @pending)
  Checksums { old_snapshot: @sums.before.crc, new_snapshot: @sums.after.crc }.put(edit @pending)
  @send(edit sink)
  sink.add(sink.written.crc.le_bytes())
  Totals { ..@totals, rules: entries, patch_size: sink.written.size }
}
