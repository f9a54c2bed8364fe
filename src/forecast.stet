// Guesses, from a sample, which rules the ledger will keep. A wrong guess only costs time.
import ./comparison { Comparison }
import ./encode { Encoder }
import ./ledger { Ledger }
import ./pairing { Part }
import ./rules { Rule, RuleBook }
import ./spans { Cutter }
import ./sweep { sweep }

// The sample is the first part of one span in this many.
const spans_per_sample = 8

// With fewer samples than this, it's quicker to try the rules than to guess.
const min_samples = 4

pub fn likely_to_pay(comparison: Comparison, rules: [Rule]) -> List<Rule> {
  if rules.size < 2
      or comparison.old_size() < min_samples * spans_per_sample * comparison.sizes.span {
    return rules
  }

  book = RuleBook(rules)
  var cutter = Cutter(comparison, spans_per_sample)
  var (ledger, workers) = sweep(
    comparison,
    edit cutter,
    () => (Part(), Encoder(book)),
    (edit worker, take span) => {
      if worker.0.read(comparison, edit span) { worker.1.add_part(worker.0, book) }
      worker.1.finish_span()
    },
    Ledger(rules),
    (edit ledger, take piece) => ledger.add_charges(piece.charges, piece.paired),
  )

  for (_, encoder) in workers { ledger.add_credits(encoder.credits()) }
  ledger.entries.filter(entry => entry.gains_on_earlier_rules()).map(entry => entry.rule)
}
