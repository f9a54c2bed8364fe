// Finds the candidates, by letting each changed field vote for the rules that would explain it.
import random
import ./appraise { Nominee }
import ./ballots { Ballot, Ballots, Field, hash_conditions, hash_of }
import ./comparison { Comparison }
import ./hashing { mix }
import ./rules { Rule }
import ./tally { Tally }
import ./witness { RecordReader, Witness }

// A rule that has had more than one vote.
pub data Candidate {
  rule: Rule,
  votes: Int,         // It explains at least this many fields.
  most_fields: Int,   // It can save the edits of no more than this many.
  sightings: Int,     // Nor can its change explain more than this many, under any condition.
  turnout: Int,       // How many of those fields had a vote.
  largest_edit: Int,  // No edit to its column takes more bytes than this.
}

pub fn nominate(take candidate: Candidate) -> Nominee {
  Nominee(take candidate.rule, candidate.most_fields, candidate.largest_edit)
}

// `witnesses` has one for each of the tally's slots that's recurring. `salt` decides which rules
// share a bucket there, so that those which crowd each other out in one survey don't in the next.
pub type Survey {
  salt: u64,
  tally: Tally,
  sampler: Sampler,
  witnesses: List<Witness>,
  reader: RecordReader = RecordReader(),
}

pub fn Survey.new(capacity: Size, salt: u64 = 0) -> Survey {
  tally = Tally(capacity)
  sampler = Sampler { exposures: List.filled(tally.slot_count(), Exposure {}) }
  nobody = Witness {
    field: Field { record_at: 0, value_at: 0, column: 0 },
    condition: 0,
    change: 0,
  }

  Survey { salt, sampler, witnesses: List.filled(tally.slot_count(), nobody), tally }
}

// How many ballots ahead the sampler starts to fetch what it will need.
const lookahead = 4

// The order of the votes decides what the tally keeps, so spans have to be added in order.
pub fn Survey.add(edit self, comparison: Comparison, box: Ballots) {
  var start = 0, stop = 0, hashes = List<u64>(), later_wanted = box.wanted[..]
  for at, ballot in box.ballots {
    if box.ballots.get(at + lookahead) is some(later) { @sampler.prepare(later.changes) }
    if ballot.conditions is :next(count) { (start, stop) = (stop, stop + count) }
    say = @sampler.thin(ballot.changes[..ballot.change_count], ballot.is_explained)
    if not say.is_sampled and not ballot.is_wanted { continue }
    var wanted = u64(0)
    if ballot.is_wanted {
      (wanted, later_wanted) = (later_wanted[0], later_wanted[1..])
    }

    if ballot.conditions is :left_out {
      hashes.clear()
      @reader.read(comparison, ballot.field)
      hash_conditions(comparison.layout, @reader.record(), ballot.field.column, edit hashes)
      @vote(ballot, hashes, say, wanted)
    } else {
      @vote(ballot, box.conditions[start..stop], say, wanted)
    }
  }
}

// Pairs each condition with each change that the field has a say on. If it isn't in the sample,
// that's only the conditions that have a bit in `wanted`.
simd fn Survey.vote(edit self, ballot: Ballot, conditions: [u64], say: Say, wanted: u64) {
  if say.is_sampled {
    for condition in conditions {
      say.each_change(change => @tally.prepare(mix(condition ^ ballot.changes[change] ^ @salt)))
    }
  }

  for position, condition in conditions {
    if not say.is_sampled and (wanted >> position) & 1 == 0 { continue }
    say.each_change(change => {
      slot = @tally.vote(mix(condition ^ ballot.changes[change] ^ @salt)) else return
      @witnesses[slot] = Witness {
        field: ballot.field,
        condition: u8(position),
        change: u8(change),
      }
    })
  }
}

// Returns the rules that have recurred. `largest_edit` has to bound the size of an edit to a
// column.
pub fn Survey.finish(
  take self,
  comparison: Comparison,
  largest_edit: fn(Int) -> Int,
) -> List<Candidate> {
  (witnesses, votes) = recurring(take @tally, take @witnesses)
  var candidates = List<Candidate>()
  candidates.reserve_exact(votes.size)
  for rule in take witness.recover_rules(comparison, witnesses) {
    (least_votes, most_votes) = votes[candidates.size]
    change = hash_of(rule.column, rule.change)
    candidates.push(Candidate {
      votes: least_votes,
      most_fields: most_votes + @sampler.votes_withheld(change),
      sightings: @sampler.sightings(change),
      turnout: @sampler.turnout(change),
      largest_edit: largest_edit(rule.column),
      rule,
    })
  }

  count_bare_forms(@sampler, edit candidates)
  candidates
}

// A bare number votes only for a change's bare form, though the change explains it too.
fn count_bare_forms(sampler: Sampler, edit candidates: [Candidate]) {
  var by_bare_form = Map<Rule, Int>()
  for position, edit candidate in candidates {
    change = candidate.rule.change.bare_form() else continue
    sightings = sampler.sightings(hash_of(candidate.rule.column, change))
    candidate.most_fields += sightings
    candidate.sightings += sightings
    candidate.turnout += sampler.turnout(hash_of(candidate.rule.column, change))
    by_bare_form[Rule { ..candidate.rule, change }] = position
  }

  if by_bare_form.is_empty() { return }
  for bare in 0..candidates.size {
    position = by_bare_form.get(candidates[bare].rule) else continue
    candidates[position].votes += candidates[bare].votes
  }
}

// Returns the witness of each recurring item, and the least and the most votes that it may have
// had.
fn recurring(
  take tally: Tally,
  take witnesses: List<Witness>,
) -> (List<Witness>, List<(Int, Int)>) {
  var kept = List<Witness>(), votes = List<(Int, Int)>()
  for slot, each in witnesses {
    if not tally.is_recurring(slot) { continue }
    kept.push(each)
    votes.push((tally.least_votes(slot), tally.most_votes(slot)))
  }

  (kept, votes)
}

// Once a change has been seen this often, only a sample of the fields that it explains get a vote.
pub const well_known = 2048

// How often the changes with one hash have been seen, and how often they've had a vote.
// `unexplained` leaves out the sightings that a lead explains.
type Exposure { seen: Int = 0, unexplained: Int = 0, voted: Int = 0 }

// Keeps one huge change from crowding the smaller ones out of the tally. The size of `exposures` is
// a power of two.
type Sampler { exposures: List<Exposure>, rng: random.Rng = random.new(0) }

inline fn Sampler.slot_of(self, change: u64) -> Int {
  Int(u32.wrap(change)) & (@exposures.size - 1)
}

inline fn Sampler.prepare(self, changes: [u64; 3]) {
  for change in changes { @exposures.prefetch(@slot_of(change)) }
}

// Whether a field gets a vote, and on which of its changes.
type Say { is_sampled: Bool, changes: [Bool; 3] }

inline fn Say.each_change(self, visit: fn(Int)) {
  for position, has_say in @changes {
    if has_say { visit(position) }
  }
}

// Two changes that explain the same mass change are seldom seen equally often, since one may also
// explain a few stray edits, or share its slot. So one may trail by a 16th. If it's further behind,
// it leaves much of the mass change unexplained, and its votes would mostly crowd the tally.
inline fn is_about_as_well_known(seen: Int, most_seen: Int) -> Bool { 16 * seen >= 15 * most_seen }

// If one of a field's changes is well known, it's sampled ever more seldom, and only for those that
// are about as well known. Where 500 always becomes 0, either a cut or a new value may be the rule.
inline fn Sampler.thin(edit self, changes: [u64], is_explained: Bool = false) -> Say {
  var seen = [0; 3], most_seen = 0, most_unexplained = 0
  for position, change in changes {
    edit exposure = @exposures[@slot_of(change)]
    exposure.seen += 1
    exposure.unexplained += Int(not is_explained)
    seen[position] = exposure.seen
    most_seen = max(most_seen, exposure.seen)
    most_unexplained = max(most_unexplained, exposure.unexplained)
  }

  is_new = not is_explained and most_unexplained <= well_known
  is_sampled = is_new or (not is_explained and @rng.below(most_unexplained) < well_known)
  var say = Say { is_sampled, changes: [false; 3] }
  for position, change in changes {
    say.changes[position] = is_new or is_about_as_well_known(seen[position], most_seen)
    if is_sampled and say.changes[position] { @exposures[@slot_of(change)].voted += 1 }
  }

  say
}

fn Sampler.sightings(self, change: u64) -> Int { @exposures[@slot_of(change)].seen }
fn Sampler.turnout(self, change: u64) -> Int { @exposures[@slot_of(change)].voted }

fn Sampler.votes_withheld(self, change: u64) -> Int {
  exposure = @exposures[@slot_of(change)]
  exposure.seen - exposure.voted
}
