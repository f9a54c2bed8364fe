// Makes the patch between two snapshots, and saves it.
import io
import ./comparison { Comparison }
import ./encode { Totals }
import ./ledger
import ./rules { Rule }

// Two or three attempts are usual. After this many, each also drops the worse half of the rules, so
// that no input can make it read the snapshots once for every rule.
const patient_attempts = 6

// Abandons a patch that has a rule which doesn't pay.
type Retry { rules: List<Rule> }

// Saves a patch with those of the proposed rules that pay for themselves. They're weighed in the
// same pass that writes them, so the verdict is about the very bytes that are saved.
pub fn save_patch(comparison: Comparison, take proposed: List<Rule>, path: Path) -> Totals {
  var rules = proposed, attempts = 0
  loop {
    return attempt(comparison, rules, path) catch Retry(retry) {
      rules = retry.rules
      attempts += 1
      if attempts >= patient_attempts { rules.truncate(rules.size / 2) }
      continue
    }
  }
}

fn attempt(comparison: Comparison, rules: [Rule], path: Path) -> Totals {
  claim if succeeds { ledger.rules_to_retry returned none }

  var totals = Totals {}
  io.save_with(path, add => {
    totals = comparison.fail_if_changed(() => {
      (before, after) = comparison.start()
      encode.write_patch(before, after, comparison.order, rules, add)
    })

    if ledger.rules_to_retry(totals.rules) is some(fewer) { fail Retry { rules: fewer } }
  })

  totals
}
