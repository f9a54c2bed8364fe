// The first pass of discovery. A changed field votes for the rules that would explain it.
import random
import ./ballots { Ballot, Ballots, Field, hash_conditions }
import ./comparison { Comparison }
import ./hashing { mix }
import ./rules { Rule }
import ./tally { Tally }
import ./witness { RecordReader, Witness }

// `witnesses` has one for each of the tally's slots that's recurring.
pub type Survey {
  tally: Tally,
  sampler: Sampler,
  witnesses: List<Witness>,
  reader: RecordReader = RecordReader(),
}

pub fn Survey.new(capacity: Size) -> Survey {
  tally = Tally(capacity)
  sampler = Sampler { sightings: List.filled(tally.slot_count(), 0) }
  nobody = Witness {
    field: Field { record_at: 0, value_at: 0, column: 0 },
    condition: 0,
    change: 0,
  }

  Survey { sampler, witnesses: List.filled(tally.slot_count(), nobody), tally }
}

// The order of the votes decides what the tally keeps, so spans have to be added in order.
pub fn Survey.add(edit self, comparison: Comparison, box: Ballots) {
  var next_condition = 0, hashes = List<u64>()
  for ballot in box.ballots {
    conditions = box.conditions[next_condition..next_condition + ballot.condition_count]
    next_condition += ballot.condition_count
    (first, last) = @sampler.thin(ballot.changes, ballot.change_count)
    if first == last { continue }
    if conditions.is_empty() {
      hashes.clear()
      @reader.read(comparison, ballot.field)
      hash_conditions(@reader.record(), ballot.field.column, edit hashes)
    }

    @vote(ballot, if conditions.is_empty() { hashes } else { conditions }, first, last)
  }
}

// Pairs each condition with each of `changes[first..last]`.
simd fn Survey.vote(edit self, ballot: Ballot, conditions: [u64], first: Int, last: Int) {
  for position, condition in conditions {
    for change in first..last {
      slot = @tally.vote(mix(condition ^ ballot.changes[change])) else continue
      @witnesses[slot] = Witness {
        field: ballot.field,
        condition: u8(position),
        change: u8(change),
      }
    }
  }
}

pub fn Survey.finish(take self, comparison: Comparison) -> List<Rule> {
  var recurring = List<Witness>()
  for slot, each in @witnesses {
    if @tally.is_recurring(slot) { recurring.push(each) }
  }

  witness.rules_of(comparison, recurring)
}

// Once a change has been seen this often, only a sample of the fields that it explains get a vote.
pub const well_known = 2048

// Keeps one huge change from crowding the smaller ones out of the tally. `sightings` counts changes
// by their hashes, and its size is a power of two.
type Sampler { sightings: List<Int>, rng: random.Rng = random.new(0) }

// Returns the range of a field's changes that get a vote. If one is well known, that's at most that
// one, ever more seldom.
inline fn Sampler.thin(edit self, changes: [u64; 3], count: Int) -> (Int, Int) {
  var best_known = 0, most_sightings = 0
  for position in 0..count {
    edit seen = @sightings[Int(u32.wrap(changes[position])) & (@sightings.size - 1)]
    seen += 1
    if seen > most_sightings { (best_known, most_sightings) = (position, seen) }
  }

  if most_sightings <= well_known { return (0, count) }
  (best_known, best_known + Int(@rng.below(most_sightings) < well_known))
}
