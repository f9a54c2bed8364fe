// Estimates what each of some rules would save by itself, from a census of both snapshots.
import ./census { Census, Counter, Look, Support }
import ./comparison { Comparison }
import ./format { step_size }
import ./passes { visit_parts }
import ./rules { Rule }
import ./spans { Cutter }

// An exception that keeps a field has a tag and an empty delta, after its step.
const kept_field_size = 2

// A rule that's put up for a look, which ends once it has more than `max_misses`. `support` is what
// the look has counted so far.
pub data Nominee { rule: Rule, max_misses: Int, support: Support = Support {} }

// For a rule that can save the edits of at most `most_fields`, none larger than `largest_edit`.
// It's allowed as many misses as those could pay for, which is below 0 if they can't pay for the
// rule.
pub fn Nominee.new(take rule: Rule, most_fields: Int, largest_edit: Int) -> Nominee {
  most_saving = most_fields * largest_edit - rule.size()
  Nominee { rule, max_misses: (most_saving - 1).floor_div(step_size(0) + kept_field_size) }
}

// A rule that would save something by itself.
pub data Prospect { saving: Int, rule: Rule, support: Support }

// With more misses than this, its estimate may be far too low, or another condition much better.
pub fn Prospect.is_nearly_exact(self) -> Bool { 16 * @support.misses() <= @support.fields }

pub fn proposed_rules(prospects: [Prospect]) -> List<Rule> {
  prospects.map(prospect => prospect.rule)
}

// The share of the records that's counted first is one in this many.
table first_share(look: Look) -> Int {
  :rough => 64
  :close => 1024
}

// Returns the nominees that would save anything, in the same order.
//
// Most have far too many misses, which a small share of the records is enough to show. So this
// counts in stages that double, and drops a nominee as soon as it has too many.
pub fn appraise(comparison: Comparison, take given: List<Nominee>, look: Look) -> List<Prospect> {
  var nominees = given, cutter = Cutter(comparison), old_lines = 0
  first_stage = (comparison.old_size() + comparison.new_size()) / first_share(look) + 1
  loop {
    nominees.retain(nominee => nominee.support.misses() <= nominee.max_misses)
    if nominees.is_empty() or cutter.is_done { break }
    cutter.pause_after(max(first_stage, cutter.progress()))
    old_lines += count_support(comparison, edit cutter, edit nominees, look)
  }

  var prospects = List<Prospect>()
  for nominee in nominees {
    (rule, support) = (nominee.rule, nominee.support)
    saving = estimated_saving(rule, support, old_lines + 1)
    if saving > 0 { prospects.push(Prospect { saving, rule, support }) }
  }

  prospects
}

// Adds to each nominee's support until the cutter pauses. Returns the number of old lines.
fn count_support(
  comparison: Comparison,
  edit cutter: Cutter,
  edit nominees: [Nominee],
  look: Look,
) -> Int {
  census = Census(nominees, look)
  counters = visit_parts(
    comparison,
    edit cutter,
    :whole(:known_to_rise),
    () => Counter(census),
    (edit counter, part) => counter.add_part(part, census),
  )

  for position, edit nominee in nominees {
    for counter in counters {
      nominee.support.add(counter.support(census, position, nominee.rule))
    }
  }

  counters.sum(counter => counter.old_lines)
}

// Charges for every record that the rule reaches and doesn't explain, even one that would need an
// edit anyway, so that of two conditions which explain the same changes, the narrower wins.
fn estimated_saving(rule: Rule, support: Support, records: Int) -> Int {
  misses = support.misses()
  exceptions = if misses > 0 { misses * (step_size(records / misses) + kept_field_size) } else { 0 }
  support.edit_size - exceptions - rule.size()
}
