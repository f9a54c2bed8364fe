// Writes a patch with given rules, in one pass over both snapshots, and weighs the rules as it
// goes.
import ./assemble { Assembler, Sums, Totals }
import ./comparison { Comparison }
import ./encode { Docket, Encoder, Piece }
import ./ledger { Entry, Ledger }
import ./pairing { Part }
import ./sink { Sink }
import ./sorting { Disorder, RisingKeys }
import ./spans { Cutter }
import ./sweep { sweep }

// `trial` has an entry for each of the docket's rules, unless they were all sent.
pub data Written { totals: Totals, trial: List<Entry>? }

type Progress { sink: Sink, assembler: Assembler, ledger: Ledger, trial: Ledger }

// The patch is written in pieces of at least this size.
const send_size = 1 << 16

// `checks_keys` can be false if an earlier pass has found that they rise.
pub fn write_patch(
  comparison: Comparison,
  docket: Docket,
  checks_keys: Bool,
  take sink: Sink,
) -> (Sink, Written) {
  rules = docket.book.rules
  assembler = Assembler(comparison.separator, docket.select(rules))
  var cutter = Cutter(comparison)
  var (progress, workers) = sweep(
    comparison,
    edit cutter,
    () => (Part(), Encoder(docket)),
    (edit worker, take span) => {
      var sums = Sums {}, keys = RisingKeys(span)
      while worker.0.read(comparison, edit span) {
        if checks_keys { keys.check(comparison, worker.0) }
        sums.add(worker.0)
        worker.1.add_part(worker.0, docket)
      }

      piece = worker.1.finish_span()
      weight = piece.weight()
      ((piece, sums), weight)
    },
    Progress { sink, assembler, ledger: Ledger(rules), trial: Ledger(rules) },
    (edit progress, take share) => progress.add(share.0, share.1),
  ) catch Disorder(_) {
    fail sorting.find_unsorted(comparison)
  }

  for (_, encoder) in workers {
    progress.ledger.add_credits(encoder.journal.credits)
    progress.trial.add_credits(encoder.trial.credits)
  }

  counts = progress.assembler.finish(edit progress.sink)
  totals = Totals { ..counts, rules: docket.select(progress.ledger.entries) }
  trial = if docket.has_trial { some(progress.trial.entries) } else { none }
  (take progress.sink, Written { totals, trial })
}

fn Progress.add(edit self, piece: Piece, sums: Sums) {
  @ledger.add_charges(piece.charges, piece.paired)
  @trial.add_charges(piece.trial_charges, piece.paired)
  @assembler.add(piece, sums)
  if @assembler.pending_size() >= send_size { @assembler.send(edit @sink) }
}
