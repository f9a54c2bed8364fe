// Proposes rules, in two passes over the snapshots. Nothing here has to be right for a patch to be
// exact or for its rules to pay, since the encoder checks whatever it's given.
import ./ballots { Canvasser }
import ./census { Candidate, Census, Counter, Support }
import ./comparison { Comparison }
import ./format { step_size }
import ./pairing { Part }
import ./rules { Rule }
import ./shortcut { ReadyPatch, Scribe, Shortcut }
import ./sorting { Disorder, RisingKeys }
import ./spans { Cutter }
import ./survey { Survey }
import ./sweep { sweep }

// This bounds the memory. What it leaves out is sent as edits.
const max_candidates = 1 << 16

// An exception that keeps a field has a tag and an empty delta, after its step.
const kept_field_size = 2

// `rules` are those that seem worth sending, with the best first. If there are none, `patch` may
// have all the steps of the patch.
pub data Proposal { rules: List<Rule>, patch: ReadyPatch? }

// Fails if the keys don't rise.
pub fn propose_rules(comparison: Comparison) -> Proposal {
  (candidates, shortcut) = find_candidates(comparison)
  rules = rank(comparison, candidates)
  Proposal { patch: if rules.is_empty() { take shortcut.patch } else { none }, rules }
}

type Surveyor { part: Part = Part(), canvasser: Canvasser = Canvasser(), scribe: Scribe = Scribe() }

fn find_candidates(comparison: Comparison) -> (List<Candidate>, Shortcut) {
  var cutter = Cutter(comparison)
  ((survey, shortcut), workers) = sweep(
    comparison,
    edit cutter,
    () => Surveyor {},
    (edit worker, take span) => {
      var keys = RisingKeys(span)
      while worker.part.read(comparison, edit span) {
        keys.check(comparison, worker.part)
        worker.canvasser.add_part(worker.part)
        worker.scribe.add_part(worker.part)
      }

      (ballots, share) = (worker.canvasser.finish_span(), worker.scribe.finish_span())
      weight = ballots.weight() + (share.map(each => each.0.weight()) else 0)
      ((ballots, share), weight)
    },
    (Survey(min(comparison.new_size(), max_candidates)), Shortcut(comparison.new_separator)),
    (edit total, take share) => {
      total.0.add(comparison, share.0)
      total.1.add(share.1)
    },
  ) catch Disorder(_) {
    fail sorting.find_unsorted(comparison)
  }

  candidates = survey.finish(comparison, column => {
    workers.map(worker => worker.canvasser.largest_edit(column)).max() else 0
  })

  (candidates, shortcut)
}

// Estimates what each candidate would save by itself, and returns those that would save anything.
//
// Most have far too many exceptions, which a small share of the records is enough to show. So this
// counts in stages that double, and drops a candidate as soon as it can't come out ahead.
fn rank(comparison: Comparison, take found: List<Candidate>) -> List<Rule> {
  var candidates = found, cutter = Cutter(comparison), old_lines = 0
  first_stage = (comparison.old_size() + comparison.new_size()) / 64 + 1
  loop {
    candidates.retain(candidate => may_save(candidate))
    if candidates.is_empty() or cutter.is_done { break }
    cutter.pause_after(max(first_stage, cutter.progress()))
    old_lines += count_support(comparison, edit cutter, edit candidates)
  }

  var ranked = List<(Int, Rule)>()
  for candidate in candidates {
    saving = estimated_saving(candidate.rule, candidate.support, old_lines + 1)
    if saving > 0 { ranked.push((saving, candidate.rule)) }
  }

  ranked.sort_by(((saving, _)) => -saving)
  ranked.map(((_, rule)) => rule)
}

// Returns false only if `estimated_saving` can't end up above 0, whatever the rest of the records
// are.
fn may_save(candidate: Candidate) -> Bool {
  misses = candidate.support.met - candidate.support.fields
  misses * (step_size(0) + kept_field_size) + candidate.rule.size() < candidate.most_saved
}

// Adds to each candidate's support until the cutter pauses. Returns the number of old lines.
fn count_support(comparison: Comparison, edit cutter: Cutter, edit candidates: [Candidate]) -> Int {
  census = Census(candidates)
  (old_lines, workers) = sweep(
    comparison,
    edit cutter,
    () => (Part(), Counter(census)),
    (edit worker, take span) => {
      var lines = 0
      while worker.0.read(comparison, edit span) {
        worker.1.add_part(worker.0, census)
        lines += worker.0.before.line_count
      }

      (lines, 0)
    },
    0,
    (edit total, take lines) => { total += lines },
  )

  for position, edit candidate in candidates {
    for (_, counter) in workers { candidate.support.add(counter.support(census, position)) }
  }

  old_lines
}

// Charges for every record that the rule doesn't explain, even one that would need an edit anyway,
// so that of two conditions which explain the same changes, the narrower wins.
fn estimated_saving(rule: Rule, support: Support, records: Int) -> Int {
  misses = support.met - support.fields
  exceptions = if misses > 0 { misses * (step_size(records / misses) + kept_field_size) } else { 0 }
  support.edit_size - exceptions - rule.size()
}
