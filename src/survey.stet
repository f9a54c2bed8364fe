// The first pass of discovery. A changed field votes for the rules that would explain it.
import hint
import random
import ./ballots { Ballot, Ballots, each_tested_column, hash_conditions }
import ./block { Block }
import ./change { Change, each_change }
import ./conditions { Condition }
import ./explain { max_value_size }
import ./hashing { mix }
import ./records { Separator }
import ./rules { Rule }
import ./tally { Tally }

// `candidates` has the rule for each of the tally's slots that's recurring, and some that were.
pub type Survey {
  separator: Separator,
  tally: Tally,
  sampler: Sampler,
  candidates: List<Box<Rule>?>,
  line: Block = Block(),
  hashes: List<u64> = [],
}

pub fn Survey.new(separator: Separator, capacity: Size) -> Survey {
  tally = Tally(capacity)
  sampler = Sampler { sightings: List.filled(tally.slot_count(), 0) }
  Survey { separator, sampler, candidates: List.filled(tally.slot_count(), none), tally }
}

// The order of the votes decides what the tally keeps, so spans have to be added in order.
pub simd fn Survey.add(edit self, box: Ballots) {
  for ballot in box.ballots {
    (first, last) = @sampler.thin(ballot.changes, ballot.count)
    if first == last { continue }
    @hashes.clear()
    @hashes.extend(box.conditions[ballot.conditions.start..ballot.conditions.stop])
    if @hashes.is_empty() {
      @split_record(box, ballot)
      hash_conditions(@line.record(0), ballot.column, edit @hashes)
    }

    for condition in 0..@hashes.size {
      for change in first..last {
        slot = @tally.vote(mix(@hashes[condition] ^ ballot.changes[change])) else continue
        @note(slot, box, ballot, condition, change)
      }
    }
  }
}

fn Survey.split_record(edit self, box: Ballots, ballot: Ballot) {
  @line.set(box.text[ballot.record.start..ballot.record.stop])
  @line.split(@separator)
}

// Keeps the rule that pairs one of a ballot's conditions with one of its changes.
fn Survey.note(edit self, slot: Int, box: Ballots, ballot: Ballot, condition: Int, change: Int) {
  hint.no_inline()
  @split_record(box, ballot)
  record = @line.record(0)
  var tested_columns = List<Int>(), changes = List<Change>()
  each_tested_column(record, ballot.column, tested => tested_columns.push(tested))
  value = box.text[ballot.value.start..ballot.value.stop]
  each_change(record.field(ballot.column), value, max_value_size, each => changes.push(each))
  tested = tested_columns[condition]
  @candidates[slot] = Box.of(Rule {
    condition: Condition { column: tested, value: record.field(tested) },
    column: ballot.column,
    change: changes[change],
  })
}

pub fn Survey.finish(take self) -> List<Rule> {
  var rules = List<Rule>()
  for slot, candidate in @candidates {
    if candidate is some(rule) and @tally.is_recurring(slot) { rules.push(rule) }
  }

  rules
}

// Once a change has been seen this often, only a sample of the fields that it explains get a vote.
pub const well_known = 2048

// Keeps one huge change from crowding the smaller ones out of the tally. `sightings` counts changes
// by their hashes, and its size is a power of two.
type Sampler { sightings: List<Int>, rng: random.Rng = random.new(0) }

// Returns the range of a field's changes that get a vote. If one is well known, that's at most that
// one, ever more seldom.
inline fn Sampler.thin(edit self, changes: [u64; 3], count: Int) -> (Int, Int) {
  var best_known = 0, most_sightings = 0
  for position in 0..count {
    edit seen = @sightings[Int(u32.wrap(changes[position])) & (@sightings.size - 1)]
    seen += 1
    if seen > most_sightings { (best_known, most_sightings) = (position, seen) }
  }

  if most_sightings <= well_known { return (0, count) }
  (best_known, best_known + Int(@rng.below(most_sightings) < well_known))
}
