// Writes a patch with given rules, in one pass over both snapshots, and weighs the rules as it
// goes.
import ./assemble { Assembler, Copyist, Share, Totals }
import ./comparison { Comparison }
import ./encode { Docket, select, selected }
import ./ledger { Entry, Ledger, rules_of }
import ./passes { Keys, sweep_parts }
import ./sink { Sink }
import ./spans { Cutter }

// `trial` has an entry for each of the docket's rules, unless they were all sent.
pub data Written { totals: Totals, trial: List<Entry>? }

type Progress {
  sink: Sink,
  assembler: Assembler,
  is_sent: List<Bool>,
  ledger: Ledger,
  trial: Ledger,
}
  claim @assembler.rules == selected(@is_sent, rules_of(@ledger.entries))

// The patch is written in pieces of at least this size.
const send_size = 1 << 16

pub fn write_patch(
  comparison: Comparison,
  docket: Docket,
  keys: Keys,
  take sink: Sink,
) -> (Sink, Written) {
  rules = docket.book.rules
  assembler = Assembler(comparison.patch_header(), docket.select(rules))
  var cutter = Cutter(comparison)
  var (progress, copyists) = sweep_parts(
    comparison,
    edit cutter,
    :whole(keys),
    () => Copyist(docket),
    (edit copyist, part) => copyist.add_part(part, docket),
    (edit copyist) => copyist.finish_span(),
    Progress {
      sink,
      assembler,
      is_sent: docket.is_sent,
      ledger: Ledger(rules),
      trial: Ledger(rules),
    },
    (edit progress, take share) => progress.add(share),
  )

  for copyist in copyists {
    progress.ledger.add_credits(copyist.encoder.journal.credits)
    progress.trial.add_credits(copyist.encoder.trial.credits)
  }

  proof selecting_keeps_rules(progress.is_sent, progress.ledger.entries)
  sent = select(progress.is_sent, progress.ledger.entries)
  totals = progress.assembler.finish(comparison, sent, edit progress.sink)
  trial = if docket.has_trial { some(progress.trial.entries) } else { none }
  (take progress.sink, Written { totals, trial })
}

fn Progress.add(edit self, share: Share) {
  // The patch doesn't pile up in memory.
  claim if succeeds { @assembler.pending_size() < send_size }

  Share { piece, sums } = share
  @ledger.add_charges(piece.charges, piece.paired)
  @trial.add_charges(piece.trial_charges, piece.paired)
  @assembler.add(piece, sums)
  if @assembler.pending_size() >= send_size { @assembler.send(edit @sink) }
}

proof fn selecting_keeps_rules(is_sent: [Bool], entries: [Entry]) {
  claim rules_of(selected(is_sent, entries)) == selected(is_sent, rules_of(entries))

  if not entries.is_empty() { selecting_keeps_rules(is_sent, entries[..entries.size - 1]) }
}
