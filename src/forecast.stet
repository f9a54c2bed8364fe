// Guesses, from a sample, which rules the ledger will keep. A wrong guess only costs time.
import ./comparison { Comparison }
import ./encode { Docket, Encoder }
import ./ledger { Ledger }
import ./passes { sweep_parts }
import ./rules { Rule }
import ./spans { Cutter }

// The sample is the first part of one span in this many.
const spans_per_sample = 8

// With fewer samples than this, it's quicker to try the rules than to guess.
const min_samples = 4

// Returns a verdict for each rule.
pub fn likely_to_pay(comparison: Comparison, rules: [Rule]) -> List<Bool> {
  is_small = comparison.old_size() < min_samples * spans_per_sample * comparison.sizes.span
  if is_small or rules.size < 2 { return List.filled(rules.size, true) }
  docket = Docket.sending_all(rules)
  var cutter = Cutter(comparison, spans_per_sample)
  var (ledger, encoders) = sweep_parts(
    comparison,
    edit cutter,
    :first_part,
    () => Encoder(docket),
    (edit encoder, part) => encoder.add_part(part, docket),
    (edit encoder) => encoder.finish_span(),
    Ledger(rules),
    (edit ledger, take piece) => ledger.add_charges(piece.charges, piece.paired),
  )

  for encoder in encoders { ledger.add_credits(encoder.journal.credits) }
  ledger.entries.map(entry => entry.gains_on_earlier_rules())
}
