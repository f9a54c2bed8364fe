// Proposes rules, in two passes over the snapshots. Nothing here has to be right for a patch to be
// exact or for its rules to pay, since the encoder checks whatever it's given.
import random
import ./change { Change, each_change }
import ./comparison { Comparison }
import ./conditions { Condition, ConditionIndex }
import ./hashing { fingerprint, mix }
import ./format { step_size }
import ./merge { merge }
import ./records { Record }
import ./rules { Rule }
import ./tally { Tally }

// These bound the memory, and the work for each changed field. What they leave out is sent as
// edits.
const max_candidates = 1 << 16
const max_value_size = 255
const max_tested_columns = 64

// Once a change has been seen this often, only a sample of the fields that it explains get a vote.
const well_known = 2048

// An exception that keeps a field has a tag and an empty delta, after its step.
const kept_field_size = 2

// Returns the rules that seem worth sending, with the best first.
pub fn propose_rules(comparison: Comparison) -> List<Rule> {
  var survey = Survey(min(comparison.new_size(), max_candidates))
  survey.tally_changes(comparison)
  survey.rank(comparison)
}

// `candidates` has the rule for each of the tally's slots.
type Survey { tally: Tally, candidates: List<Rule?> }

fn Survey.new(capacity: Size) -> Survey {
  tally = Tally(capacity)
  Survey { candidates: List.filled(tally.slot_count(), none), tally }
}

// The first pass. A changed field votes for the rules that would explain it.
fn Survey.tally_changes(edit self, comparison: Comparison) {
  var ballot = Ballot {}, (old_snapshot, new_snapshot) = comparison.start()
  var sampler = Sampler { sightings: List.filled(@candidates.size, 0) }
  merge(edit old_snapshot, edit new_snapshot, comparison.order, pairing => {
    :changed(before, after) = pairing else return
    each_changed_column(before, after, column => {
      ballot.list_changes(column, before.field(column), after.field(column))
      sampler.thin(edit ballot.changes)
      ballot.each_vote(before, column, (hash, tested, change) => {
        slot = @tally.vote(hash) else return
        condition = Condition { column: tested, value: before.field(tested) }
        @candidates[slot] = Rule { condition, column, change }
      })
    })
  })

  for slot, edit candidate in @candidates {
    if not @tally.is_recurring(slot) { candidate = none }
  }
}

// How many fields a candidate explains, and the size of their edits.
type Support { fields: Int = 0, edit_size: Int = 0 }

// The second pass. It counts each candidate's votes in full, and the records that meet its
// condition, to estimate what the rule would save by itself.
fn Survey.rank(self, comparison: Comparison) -> List<Rule> {
  index = ConditionIndex(@candidates.filter_map(candidate => candidate?.condition))
  if index.id_limit() == 1 { return [] }
  var support = List.filled(@candidates.size, Support {}), met = List.filled(index.id_limit(), 0)
  var ballot = Ballot {}, (old_snapshot, new_snapshot) = comparison.start()
  merge(edit old_snapshot, edit new_snapshot, comparison.order, pairing => {
    if pairing is :unchanged(record) | :changed(record, _) {
      index.each_met(record, id => met[id] += 1)
    }

    :changed(before, after) = pairing else return
    each_changed_column(before, after, column => {
      edit_size = format.edit_size(column, before.field(column), after.field(column))
      ballot.list_changes(column, before.field(column), after.field(column))
      ballot.each_vote(before, column, (hash, _, _) => {
        slot = @tally.find(hash) else return
        support[slot].fields += 1
        support[slot].edit_size += edit_size
      })
    })
  })

  var ranked = List<(Int, Rule)>()
  for slot, candidate in @candidates {
    rule = candidate else continue
    saving = estimated_saving(
      rule,
      support[slot],
      met[index.id_of(rule.condition)],
      old_snapshot.line_number,
    )
    if saving > 0 { ranked.push((saving, rule)) }
  }

  ranked.sort_by(((saving, _)) => -saving)
  ranked.map(((_, rule)) => rule)
}

// Charges for every record that the rule doesn't explain, even one that would need an edit anyway,
// so that of two conditions which explain the same changes, the narrower wins.
fn estimated_saving(rule: Rule, support: Support, met: Int, records: Int) -> Int {
  misses = met - support.fields
  exceptions = if misses > 0 { misses * (step_size(records / misses) + kept_field_size) } else { 0 }
  support.edit_size - exceptions - rule.size()
}

// No two records share a key, so no rule tests or changes it.
inline fn each_changed_column(before: Record, after: Record, visit: fn(Int)) {
  for column in 1..before.field_count() {
    if before.field(column) != after.field(column) { visit(column) }
  }
}

// `hash` covers the change and its column.
type HashedChange { change: Change, hash: u64 }

// The changes that would explain one field.
type Ballot { changes: List<HashedChange> = [], scratch: List<u8> = [] }

fn Ballot.list_changes(edit self, column: Int, old_value: [u8], new_value: [u8]) {
  @changes.clear()
  each_change(old_value, new_value, max_value_size, change => {
    @scratch.clear()
    change.put(edit @scratch)
    @changes.push(HashedChange { change, hash: fingerprint(~u64(column), @scratch) })
  })
}

// Pairs each change with each condition that the record meets. Passes `visit` that rule's hash, the
// column that it tests, and its change.
inline fn Ballot.each_vote(self, record: Record, column: Int, visit: fn(u64, Int, Change)) {
  if @changes.is_empty() { return }
  for position in 0..min(record.field_count(), max_tested_columns) {
    // The key's turn goes to the changed column, if that would otherwise have none.
    if position == 0 and column < max_tested_columns { continue }
    tested = if position == 0 { column } else { position }
    if record.field(tested).size > max_value_size { continue }
    condition_hash = fingerprint(u64(tested), record.field(tested))
    for each in @changes { visit(mix(condition_hash ^ each.hash), tested, each.change) }
  }
}

// Keeps one huge change from crowding the smaller ones out of the tally. `sightings` counts changes
// by their hashes, and its size is a power of two.
type Sampler { sightings: List<Int>, rng: random.Rng = random.new(0) }

// If a field has a well-known change, leaves it a vote for that alone, ever more seldom.
fn Sampler.thin(edit self, edit changes: List<HashedChange>) {
  var best_known = 0, most_sightings = 0
  for position, each in changes {
    edit count = @sightings[Int(u32.wrap(each.hash)) & (@sightings.size - 1)]
    count += 1
    if count > most_sightings { (best_known, most_sightings) = (position, count) }
  }

  if most_sightings <= well_known { return }
  changes.swap(0, best_known)
  changes.truncate(if @rng.below(most_sightings) < well_known { 1 } else { 0 })
}
