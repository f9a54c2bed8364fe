// Makes the patch between two snapshots, and saves it.
import ./assemble { Assembler, Sums, Totals }
import ./comparison { Comparison }
import ./encode { Encoder }
import ./ledger { Ledger }
import ./pairing { Part }
import ./rules { Rule, RuleBook }
import ./sink { Sink }
import ./sorting { Disorder, RisingKeys }
import ./spans { Cutter }
import ./sweep { sweep }

// Two or three attempts are usual. After this many, each also drops the worse half of the rules, so
// that no input can make it read the snapshots once for every rule.
const patient_attempts = 6

// Abandons a patch that has a rule which doesn't pay.
type Retry { rules: List<Rule> }

// Saves a patch with those of the proposed rules that pay for themselves. They're weighed in the
// same pass that writes them, so the verdict is about the very bytes that are saved.
pub fn save_patch(comparison: Comparison, take proposed: List<Rule>, path: Path) -> Totals {
  var rules = proposed, attempts = 0
  loop {
    return attempt(comparison, rules, path) catch Retry(retry) {
      rules = retry.rules
      attempts += 1
      if attempts >= patient_attempts { rules.truncate(rules.size / 2) }
      continue
    }
  }
}

fn attempt(comparison: Comparison, rules: [Rule], path: Path) -> Totals {
  tested claim if succeeds { ledger.rules_to_retry returned none }

  var totals = Totals {}
  sink.save(path, (take output) => {
    (written, patch_totals) = write_patch(comparison, rules, output)
    totals = patch_totals
    if ledger.rules_to_retry(totals.rules) is some(fewer) { fail Retry { rules: fewer } }
    written
  })

  totals
}

type Worker { part: Part = Part(), encoder: Encoder }
type Writing { sink: Sink, assembler: Assembler, ledger: Ledger }

// The patch is written in pieces of at least this size.
const send_size = 1 << 16

// Writes a patch with these rules, in one pass over both snapshots, and weighs them as it goes.
pub fn write_patch(comparison: Comparison, rules: [Rule], take sink: Sink) -> (Sink, Totals) {
  book = RuleBook(rules)
  var cutter = Cutter(comparison)
  var (writing, workers) = sweep(
    comparison,
    edit cutter,
    () => Worker { encoder: Encoder(book) },
    (edit worker, take span) => {
      var sums = Sums {}, keys = RisingKeys(span)
      while worker.part.read(comparison, edit span) {
        keys.check(comparison, worker.part)
        worker.encoder.add_part(worker.part, book)
        sums.add(worker.part)
      }

      (worker.encoder.finish_span(), sums)
    },
    Writing { sink, assembler: Assembler(comparison.separator, rules), ledger: Ledger(rules) },
    (edit writing, take result) => {
      (piece, sums) = result
      writing.ledger.add_charges(piece.charges, piece.paired)
      writing.assembler.add(piece, sums)
      if writing.assembler.pending_size() >= send_size { writing.assembler.send(edit writing.sink) }
    },
  ) catch Disorder(_) {
    fail sorting.find_unsorted(comparison)
  }

  comparison.require_unchanged()
  for worker in workers { writing.ledger.add_credits(worker.encoder.credits()) }
  totals = Totals { ..writing.assembler.finish(edit writing.sink), rules: writing.ledger.entries }
  (take writing.sink, totals)
}
