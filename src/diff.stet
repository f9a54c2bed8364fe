// Makes the patch between two snapshots, and saves it.
import io
import ./appraise { Prospect, proposed_rules }
import ./assemble { Totals }
import ./comparison { Comparison }
import ./discover { Proposal }
import ./encode { Docket }
import ./forecast
import ./improve
import ./ledger
import ./passes { Keys }
import ./rules { Rule }
import ./shortcut { ReadyPatch }
import ./sink { Sink }
import ./write { Written, write_patch }

// Two or three weighings are usual, and one more for each tested column whose rules overlap. After
// this many, each also drops the worse half of the rules, so that no input can make it read the
// snapshots once for every rule.
const patient_weighings = 16

// Abandons a patch. `rules` are what `weighings` more trips to the ledger have left.
type Retry { rules: List<Rule>, weighings: Int }

// Abandons a patch whose rules all pay, since there may be a smaller one.
type SetAside { totals: Totals }

pub fn save_edits(comparison: Comparison, path: Path) -> Totals {
  save_weighed(comparison, Docket.sending_all([]), :unchecked, path)
}

pub fn save_patch(comparison: Comparison, path: Path) -> Totals {
  Proposal { prospects, patch } = take discover.propose_rules(comparison)
  if take patch is some(ready) { return save_ready(comparison, ready, path) }
  save_unless_beatable(comparison, prospects, path) catch SetAside(first) {
    rules =
      improve.best_rules(comparison, prospects, first.totals, tried => measure(comparison, tried))
    save_weighed(comparison, Docket.sending_all(rules), :known_to_rise, path)
  }
}

fn save_ready(comparison: Comparison, take patch: ReadyPatch, path: Path) -> Totals {
  comparison.require_unchanged()
  save(path, (take output) => {
    totals = patch.finish(comparison, edit output)
    (output, totals)
  })
}

// Whether the first patch might be beaten is only known once it has been made. On most days it
// can't be, so it goes straight to the draft, and not through a pass that only measures it. Failing
// is the only way to have the sink drop a draft, so otherwise this fails with `SetAside`.
fn save_unless_beatable(comparison: Comparison, prospects: [Prospect], path: Path) -> Totals {
  until_all_pay(docket_for(comparison, proposed_rules(prospects)), docket => {
    save(path, (take output) => {
      (filled, totals) = attempt(comparison, docket, :known_to_rise, output)
      if improve.is_worth_trying(prospects, totals) { fail SetAside { totals } }
      (filled, totals)
    })
  })
}

// Saves a patch with those of the docket's rules that pay for themselves.
fn save_weighed(comparison: Comparison, take first: Docket, keys: Keys, path: Path) -> Totals {
  until_all_pay(
    first,
    docket => save(path, (take output) => attempt(comparison, docket, keys, output)),
  )
}

// Describes the patch that `save_weighed` would save.
fn measure(comparison: Comparison, rules: [Rule]) -> Totals {
  until_all_pay(docket_for(comparison, rules), docket => {
    attempt(comparison, docket, :known_to_rise, Sink.nowhere()).1
  })
}

// The first weighing nearly always drops some rules. So the patch is written with those that are
// likely to be left, and the same pass shows whether they are.
fn docket_for(comparison: Comparison, rules: [Rule]) -> Docket {
  Docket(rules, forecast.likely_to_pay(comparison, rules))
}

// Saves what `write` adds to the sink, unless it fails, and returns its totals.
fn save<E>(path: Path, write: fn(take Sink) -> (Sink, Totals) fails E | io.Error) -> Totals {
  var saved = Totals {}
  sink.save(path, (take output) => {
    (filled, totals) = write(output)
    saved = totals
    filled
  })

  saved
}

fn until_all_pay<E>(take first: Docket, weigh: fn(Docket) -> Totals fails Retry | E) -> Totals {
  var docket = first, weighings = 0
  loop {
    return weigh(docket) catch Retry(retry) {
      weighings += retry.weighings
      count = if weighings >= patient_weighings { retry.rules.size / 2 } else { retry.rules.size }
      docket = Docket.sending_all(retry.rules[..count])
      continue
    }
  }
}

// Writes a patch, and fails with `Retry` unless its rules all pay. They're weighed in the same pass
// that writes them, so the verdict is about the very bytes that are in the sink.
fn attempt(
  comparison: Comparison,
  docket: Docket,
  keys: Keys,
  take output: Sink,
) -> (Sink, Totals) {
  // The last verdict was on the rules that were sent, and not on those on trial.
  claim if succeeds {
    last ledger.rules_to_retry(entries) returned none and entries == result.1.rules
  }

  (filled, written) = write_patch(comparison, docket, keys, output)
  comparison.require_unchanged()
  judge(docket, written)
  (filled, take written.totals)
}

// Fails unless the patch has the rules that the trial leaves, and they all pay.
fn judge(docket: Docket, written: Written) {
  if written.trial is some(entries) {
    rules = docket.book.rules
    fewer = ledger.rules_to_retry(entries) else fail Retry { rules, weighings: 0 }
    if fewer != docket.select(rules) { fail Retry { rules: fewer, weighings: 1 } }
  }

  if ledger.rules_to_retry(written.totals.rules) is some(fewer) {
    fail Retry { rules: fewer, weighings: 1 + Int(docket.has_trial) }
  }
}
