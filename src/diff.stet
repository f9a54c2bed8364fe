// Makes the patch between two snapshots, and saves it.
import ./assemble { Totals }
import ./comparison { Comparison }
import ./discover { Proposal }
import ./encode { Docket }
import ./forecast
import ./ledger
import ./rules { Rule }
import ./shortcut { ReadyPatch }
import ./sink
import ./write { Written, write_patch }

// Two or three weighings are usual, and one more for each tested column whose rules overlap. After
// this many, each also drops the worse half of the rules, so that no input can make it read the
// snapshots once for every rule.
const patient_weighings = 16

// Abandons a patch. `rules` are what `weighings` more trips to the ledger have left.
type Retry { rules: List<Rule>, weighings: Int }

pub fn save_edits(comparison: Comparison, path: Path) -> Totals {
  attempt(comparison, Docket.sending_all([]), true, path) catch Retry(_) {
    panic("no rule can fail to pay")
  }
}

pub fn save_patch(comparison: Comparison, path: Path) -> Totals {
  Proposal { rules, patch } = take discover.propose_rules(comparison)
  if take patch is some(ready) { return save_ready(comparison, ready, path) }

  // The first weighing nearly always drops some rules. So the patch is written with those that are
  // likely to be left, and the same pass shows whether they are.
  save_weighed(comparison, Docket(rules, forecast.likely_to_pay(comparison, rules)), path)
}

fn save_ready(comparison: Comparison, take patch: ReadyPatch, path: Path) -> Totals {
  comparison.require_unchanged()
  var totals = Totals {}
  sink.save(path, (take output) => {
    totals = patch.finish(comparison, edit output)
    output
  })

  totals
}

// Saves a patch with those rules that pay for themselves. They're weighed in the same pass that
// writes them, so the verdict is about the very bytes that are saved.
fn save_weighed(comparison: Comparison, take first: Docket, path: Path) -> Totals {
  var docket = first, weighings = 0
  loop {
    return attempt(comparison, docket, false, path) catch Retry(retry) {
      weighings += retry.weighings
      count = if weighings >= patient_weighings { retry.rules.size / 2 } else { retry.rules.size }
      docket = Docket.sending_all(retry.rules[..count])
      continue
    }
  }
}

fn attempt(comparison: Comparison, docket: Docket, checks_keys: Bool, path: Path) -> Totals {
  claim if succeeds { last ledger.rules_to_retry returned none }

  // That verdict was on the rules that were sent, and not on those on trial.
  claim if succeeds {
    last ledger.rules_to_retry(entries) returned none and entries == result.rules
  }

  var totals = Totals {}
  sink.save(path, (take output) => {
    (filled, written) = write_patch(comparison, docket, checks_keys, output)
    comparison.require_unchanged()
    judge(docket, written)
    totals = written.totals
    filled
  })

  totals
}

// Fails unless the patch has the rules that the trial leaves, and they all pay.
fn judge(docket: Docket, written: Written) {
  if written.trial is some(entries) {
    rules = docket.book.rules
    fewer = ledger.rules_to_retry(entries) else fail Retry { rules, weighings: 0 }
    if fewer != docket.select(rules) { fail Retry { rules: fewer, weighings: 1 } }
  }

  if ledger.rules_to_retry(written.totals.rules) is some(fewer) {
    fail Retry { rules: fewer, weighings: 1 + Int(docket.has_trial) }
  }
}
