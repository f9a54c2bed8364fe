// Proposes rules, in two passes over the snapshots. Nothing here has to be right for a patch to be
// exact or for its rules to pay, since the encoder checks whatever it's given.
import ./change { Change, each_change }
import ./comparison { Comparison }
import ./conditions { Condition, ConditionIndex, fingerprint, mix }
import ./format { FieldEdits, step_size }
import ./merge { merge }
import ./records { Record }
import ./rules { Rule }
import ./tally { Tally }

// These bound the memory, and the work for each changed field. What they leave out is sent as
// edits.
const max_candidates = 1 << 16
const max_value_size = 255
const max_tested_columns = 64

// An exception that keeps a field has a tag and an empty delta, after its step.
const kept_field_size = 2

// Returns the rules that seem worth sending, with the best first.
pub fn propose_rules(comparison: Comparison) -> List<Rule> {
  var survey = Survey(min(comparison.new_size(), max_candidates))
  survey.tally_changes(comparison)
  survey.rank(comparison)
}

// `candidates` has the rule for each of the tally's slots.
type Survey { tally: Tally, candidates: List<Rule?> }

fn Survey.new(capacity: Size) -> Survey {
  tally = Tally(capacity)
  Survey { candidates: List.filled(tally.slot_count(), none), tally }
}

// The first pass. Each changed field votes for every rule that would explain it.
fn Survey.tally_changes(edit self, comparison: Comparison) {
  var ballot = Ballot {}, (old_snapshot, new_snapshot) = comparison.start()
  merge(edit old_snapshot, edit new_snapshot, comparison.order, pairing => {
    :paired(before, after) = pairing else return
    ballot.each_vote(before, after, (vote, change) => {
      slot = @tally.vote(vote.hash) else return
      condition = Condition { column: vote.tested, value: before.field(vote.tested) }
      @candidates[slot] = Rule { condition, column: vote.column, change }
    })
  })

  for slot, edit candidate in @candidates {
    if not @tally.is_recurring(slot) { candidate = none }
  }
}

// How many fields a candidate explains, and the size of their edits.
type Support { fields: Int = 0, edit_size: Int = 0 }

// The second pass. It counts each candidate's votes in full, and the records that meet its
// condition, to estimate what the rule would save by itself.
fn Survey.rank(self, comparison: Comparison) -> List<Rule> {
  index = ConditionIndex(@candidates.filter_map(candidate => candidate?.condition))
  if index.size() == 0 { return [] }
  var support = List.filled(@candidates.size, Support {}), met = List.filled(index.size(), 0)
  var pairs = 0, ballot = Ballot {}, (old_snapshot, new_snapshot) = comparison.start()
  merge(edit old_snapshot, edit new_snapshot, comparison.order, pairing => {
    :paired(before, after) = pairing else return
    pairs += 1
    index.each_met(before, id => met[id] += 1)
    ballot.each_vote(before, after, (vote, _) => {
      slot = @tally.find(vote.hash) else return
      support[slot].fields += 1
      support[slot].edit_size += vote.edit_size
    })
  })

  var ranked = List<(Int, Rule)>()
  for slot, candidate in @candidates {
    rule = candidate else continue
    saving = estimated_saving(rule, support[slot], met[index.id_of(rule.condition)], pairs)
    if saving > 0 { ranked.push((saving, rule)) }
  }

  ranked.sort_by(((saving, _)) => -saving)
  ranked.map(((_, rule)) => rule)
}

// Charges for every record that the rule doesn't explain, even one that would need an edit anyway,
// so that of two conditions which explain the same changes, the narrower wins.
fn estimated_saving(rule: Rule, support: Support, met: Int, pairs: Int) -> Int {
  misses = met - support.fields
  exceptions = if misses > 0 { misses * (step_size(pairs / misses) + kept_field_size) } else { 0 }
  support.edit_size - exceptions - rule.size()
}

// A vote for the rule that tests column `tested`, and changes `column`.
type Vote { hash: u64, tested: Int, column: Int, edit_size: Int }

// Scratch space for working out a record's votes.
type Ballot {
  conditions: List<(Int, u64)> = [],
  change_bytes: List<u8> = [],
  edits: FieldEdits = FieldEdits(),
}

inline fn Ballot.each_vote(edit self, before: Record, after: Record, visit: fn(Vote, Change)) {
  if before.line == after.line { return }

  // No two records share a key, so it's never worth testing.
  @conditions.clear()
  for tested in 1..min(before.field_count(), max_tested_columns) { @add_condition(before, tested) }
  shared_conditions = @conditions.size
  for column in 1..before.field_count() {
    (old_value, new_value) = (before.field(column), after.field(column))
    if old_value == new_value { continue }
    if column >= max_tested_columns { @add_condition(before, column) }
    edit_size = @edits.measure(column, old_value, new_value)
    each_change(old_value, new_value, max_value_size, change => {
      @change_bytes.clear()
      change.put(edit @change_bytes)
      change_hash = fingerprint(~u64(column), @change_bytes)
      for (tested, condition_hash) in @conditions {
        visit(Vote { hash: mix(condition_hash ^ change_hash), tested, column, edit_size }, change)
      }
    })

    @conditions.truncate(shared_conditions)
  }
}

inline fn Ballot.add_condition(edit self, record: Record, column: Int) {
  value = record.field(column)
  if value.size <= max_value_size { @conditions.push((column, fingerprint(u64(column), value))) }
}
