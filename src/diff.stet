// Makes the patch between two snapshots, and saves it.
import ./assemble { Assembler, Totals }
import ./comparison { Comparison }
import ./discover { Proposal }
import ./forecast
import ./ledger
import ./rules { Rule }
import ./sink
import ./write { Plan, Written, write_patch }

// Two or three weighings are usual. After this many, each also drops the worse half of the rules,
// so that no input can make it read the snapshots once for every rule.
const patient_weighings = 6

// Abandons a patch. `rules` are what `weighings` more trips to the ledger have left.
type Retry { rules: List<Rule>, weighings: Int }

pub fn save_edits(comparison: Comparison, path: Path) -> Totals {
  save_weighed(comparison, Plan { rules: [] }, path)
}

pub fn save_patch(comparison: Comparison, path: Path) -> Totals {
  Proposal { rules, patch } = take discover.propose_rules(comparison)
  if take patch is some(assembler) { return save_ready(comparison, assembler, path) }
  save_weighed(comparison, first_plan(rules, forecast.likely_to_pay(comparison, rules)), path)
}

// Saves a patch that has no rules, and so nothing to weigh.
fn save_ready(comparison: Comparison, take assembler: Assembler, path: Path) -> Totals {
  comparison.require_unchanged()
  var totals = Totals {}, patch = assembler
  sink.save(path, (take output) => {
    totals = patch.finish(edit output)
    output
  })

  totals
}

// The first weighing nearly always drops some rules. So the patch is written with those that are
// likely to be left, and the same pass shows whether they are.
fn first_plan(proposed: [Rule], likely: [Rule]) -> Plan {
  on_trial = if likely.size < proposed.size { proposed } else { [] }
  Plan { rules: likely, on_trial, has_checked_keys: true }
}

// Saves a patch with those rules that pay for themselves. They're weighed in the same pass that
// writes them, so the verdict is about the very bytes that are saved.
fn save_weighed(comparison: Comparison, take first: Plan, path: Path) -> Totals {
  var plan = first, weighings = 0
  loop {
    return attempt(comparison, plan, path) catch Retry(retry) {
      plan = Plan { ..plan, rules: retry.rules, on_trial: [] }
      weighings += retry.weighings
      if weighings >= patient_weighings { plan.rules.truncate(plan.rules.size / 2) }
      continue
    }
  }
}

fn attempt(comparison: Comparison, plan: Plan, path: Path) -> Totals {
  tested claim if succeeds { last ledger.rules_to_retry returned none }

  var totals = Totals {}
  sink.save(path, (take output) => {
    (filled, written) = write_patch(comparison, plan, output)
    comparison.require_unchanged()
    judge(plan, written)
    totals = written.totals
    filled
  })

  totals
}

// Fails unless the patch has the rules that the trial leaves, and they all pay.
fn judge(plan: Plan, written: Written) {
  has_trial = not plan.on_trial.is_empty()
  if has_trial {
    fewer = ledger.rules_to_retry(written.trial)
      else fail Retry { rules: plan.on_trial, weighings: 0 }
    if fewer != plan.rules { fail Retry { rules: fewer, weighings: 1 } }
  }

  if ledger.rules_to_retry(written.totals.rules) is some(fewer) {
    fail Retry { rules: fewer, weighings: 1 + Int(has_trial) }
  }
}
