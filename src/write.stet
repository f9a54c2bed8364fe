// Writes a patch with given rules, in one pass over both snapshots, and weighs the rules as it
// goes.
import ./assemble { Assembler, Sums, Totals }
import ./comparison { Comparison }
import ./encode { Encoder, Piece }
import ./ledger { Charge, Entry, Ledger }
import ./pairing { Part }
import ./rules { Rule, RuleBook }
import ./sink { Sink }
import ./sorting { Disorder, RisingKeys }
import ./spans { Cutter }
import ./sweep { sweep }

// The patch has `rules`. Those `on_trial` are only weighed, as if for another patch.
pub data Plan { rules: List<Rule>, on_trial: List<Rule> = [], has_checked_keys: Bool = false }

pub data Written { totals: Totals, trial: List<Entry> = [] }

type Worker { part: Part = Part(), encoder: Encoder, trial: Encoder }
type Share { piece: Piece, sums: Sums, trial_charges: List<Charge> }
type Progress { sink: Sink, assembler: Assembler, ledger: Ledger, trial: Ledger }

// The patch is written in pieces of at least this size.
const send_size = 1 << 16

pub fn write_patch(comparison: Comparison, plan: Plan, take sink: Sink) -> (Sink, Written) {
  (book, trial_book) = (RuleBook(plan.rules), RuleBook(plan.on_trial))
  var cutter = Cutter(comparison)
  assembler = Assembler(comparison.separator, plan.rules)
  var (progress, workers) = sweep(
    comparison,
    edit cutter,
    () => Worker { encoder: Encoder(book), trial: Encoder(trial_book) },
    (edit worker, take span) => {
      var sums = Sums {}, keys = RisingKeys(span)
      while worker.part.read(comparison, edit span) {
        if not plan.has_checked_keys { keys.check(comparison, worker.part) }
        sums.add(worker.part)
        worker.encoder.add_part(worker.part, book)
        if not plan.on_trial.is_empty() { worker.trial.add_part(worker.part, trial_book) }
      }

      Share {
        piece: worker.encoder.finish_span(),
        sums,
        trial_charges: worker.trial.finish_span().charges,
      }
    },
    Progress { sink, assembler, ledger: Ledger(plan.rules), trial: Ledger(plan.on_trial) },
    Progress.add,
  ) catch Disorder(_) {
    fail sorting.find_unsorted(comparison)
  }

  for worker in workers {
    progress.ledger.add_credits(worker.encoder.credits())
    progress.trial.add_credits(worker.trial.credits())
  }

  totals = Totals {
    ..progress.assembler.finish(edit progress.sink),
    rules: progress.ledger.entries,
  }

  (take progress.sink, Written { totals, trial: progress.trial.entries })
}

fn Progress.add(edit self, take share: Share) {
  @ledger.add_charges(share.piece.charges, share.piece.paired)
  @trial.add_charges(share.trial_charges, share.piece.paired)
  @assembler.add(share.piece, share.sums)
  if @assembler.pending_size() >= send_size { @assembler.send(edit @sink) }
}
