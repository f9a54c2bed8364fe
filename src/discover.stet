// Proposes rules, in two passes over the snapshots. Nothing here has to be right for a patch to be
// exact or for its rules to pay, since the encoder checks whatever it's given.
import ./ballots { Ballots, Canvasser }
import ./census { Census, Counter, Support }
import ./comparison { Comparison }
import ./format { step_size }
import ./pairing { Part }
import ./rules { Rule }
import ./sorting { Disorder, RisingKeys }
import ./spans { Cutter }
import ./survey { Survey }
import ./sweep { sweep }

// This bounds the memory. What it leaves out is sent as edits.
const max_candidates = 1 << 16

// An exception that keeps a field has a tag and an empty delta, after its step.
const kept_field_size = 2

// Returns the rules that seem worth sending, with the best first.
pub fn propose_rules(comparison: Comparison) -> List<Rule> {
  rank(comparison, find_candidates(comparison))
}

fn find_candidates(comparison: Comparison) -> List<Rule> {
  var cutter = Cutter(comparison)
  (survey, _) = sweep(
    comparison,
    edit cutter,
    () => (Part(), Canvasser()),
    (edit worker, take span) => {
      var ballots = Ballots {}, keys = RisingKeys(span)
      while worker.0.read(comparison, edit span) {
        keys.check(comparison, worker.0)
        worker.1.add_part(worker.0, edit ballots)
      }

      ballots
    },
    Survey(min(comparison.new_size(), max_candidates)),
    (edit survey, take ballots) => survey.add(comparison, ballots),
  ) catch Disorder(_) {
    fail sorting.find_unsorted(comparison)
  }

  survey.finish(comparison)
}

// Estimates what each candidate would save by itself, and returns those that would save anything.
fn rank(comparison: Comparison, candidates: [Rule]) -> List<Rule> {
  if candidates.is_empty() { return [] }
  census = Census(candidates)
  var cutter = Cutter(comparison)
  (old_lines, workers) = sweep(
    comparison,
    edit cutter,
    () => (Part(), Counter(census)),
    (edit worker, take span) => {
      var lines = 0
      while worker.0.read(comparison, edit span) {
        worker.1.add_part(worker.0, census)
        lines += worker.0.before.line_count
      }

      lines
    },
    0,
    (edit total, take lines) => { total += lines },
  )

  var ranked = List<(Int, Rule)>()
  for position, rule in candidates {
    var support = Support {}
    for (_, counter) in workers { support.add(counter.support(census, position)) }
    saving = estimated_saving(rule, support, old_lines + 1)
    if saving > 0 { ranked.push((saving, rule)) }
  }

  ranked.sort_by(((saving, _)) => -saving)
  ranked.map(((_, rule)) => rule)
}

// Charges for every record that the rule doesn't explain, even one that would need an edit anyway,
// so that of two conditions which explain the same changes, the narrower wins.
fn estimated_saving(rule: Rule, support: Support, records: Int) -> Int {
  misses = support.met - support.fields
  exceptions = if misses > 0 { misses * (step_size(records / misses) + kept_field_size) } else { 0 }
  support.edit_size - exceptions - rule.size()
}
