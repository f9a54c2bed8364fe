// Writes a patch with given rules, in one pass over both snapshots, and weighs the rules as it
// goes.
import ./assemble { Assembler, Sums, Totals }
import ./comparison { Comparison }
import ./encode { Docket, Encoder, Piece, select, selected }
import ./ledger { Entry, Ledger, rules_of }
import ./pairing { Part }
import ./sink { Sink }
import ./sorting { Disorder, RisingKeys }
import ./spans { Cutter }
import ./sweep { sweep }

// `trial` has an entry for each of the docket's rules, unless they were all sent.
pub data Written { totals: Totals, trial: List<Entry>? }

type Progress {
  sink: Sink,
  assembler: Assembler,
  is_sent: List<Bool>,
  ledger: Ledger,
  trial: Ledger,
}
  claim @assembler.rules == selected(@is_sent, rules_of(@ledger.entries))

// The patch is written in pieces of at least this size.
const send_size = 1 << 16

// `checks_keys` can be false if an earlier pass has found that they rise.
pub fn write_patch(
  comparison: Comparison,
  docket: Docket,
  checks_keys: Bool,
  take sink: Sink,
) -> (Sink, Written) {
  rules = docket.book.rules
  assembler = Assembler(comparison.patch_header(), docket.select(rules))
  var cutter = Cutter(comparison)
  var (progress, workers) = sweep(
    comparison,
    edit cutter,
    () => (Part(), Encoder(docket)),
    (edit worker, take span) => {
      var sums = Sums {}, keys = RisingKeys(span)
      while worker.0.read(comparison, edit span) {
        if checks_keys { keys.check(comparison, worker.0) }
        sums.add(worker.0)
        worker.1.add_part(worker.0, docket)
      }

      piece = worker.1.finish_span()
      weight = piece.weight()
      ((piece, sums), weight)
    },
    Progress {
      sink,
      assembler,
      is_sent: docket.is_sent,
      ledger: Ledger(rules),
      trial: Ledger(rules),
    },
    (edit progress, take share) => progress.add(share.0, share.1),
  ) catch Disorder(_) {
    fail sorting.find_unsorted(comparison)
  }

  for (_, encoder) in workers {
    progress.ledger.add_credits(encoder.journal.credits)
    progress.trial.add_credits(encoder.trial.credits)
  }

  proof selecting_keeps_rules(progress.is_sent, progress.ledger.entries)
  sent = select(progress.is_sent, progress.ledger.entries)
  totals = progress.assembler.finish(comparison, sent, edit progress.sink)
  trial = if docket.has_trial { some(progress.trial.entries) } else { none }
  (take progress.sink, Written { totals, trial })
}

fn Progress.add(edit self, piece: Piece, sums: Sums) {
  // The patch doesn't pile up in memory.
  claim if succeeds { @assembler.pending_size() < send_size }

  @ledger.add_charges(piece.charges, piece.paired)
  @trial.add_charges(piece.trial_charges, piece.paired)
  @assembler.add(piece, sums)
  if @assembler.pending_size() >= send_size { @assembler.send(edit @sink) }
}

proof fn selecting_keeps_rules(is_sent: [Bool], entries: [Entry]) {
  claim rules_of(selected(is_sent, entries)) == selected(is_sent, rules_of(entries))

  if not entries.is_empty() { selecting_keeps_rules(is_sent, entries[..entries.size - 1]) }
}
