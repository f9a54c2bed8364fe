// A plain version of `diff`'s search for rules, by the steps at the top of src/discover.stet. The
// real one has to propose the same rules, and send the same patch.
//
// The limits are written out again here, so that a slip in the real ones is noticed.
import random
import ./change { Change, each_change }
import ./conditions { Condition }
import ./format { step_size }
import ./hashing { fingerprint, mix }
import ./layout { Layout }
import ./plain { Line, OldLine, Patch, edit_of, meets }
import ./rules { Rule }

const max_value_size = 255     // No rule holds a longer value.
const max_tested_columns = 64  // A later column is only tested for its own changes.
const max_slots = 1 << 16      // The tally has room for no more rules,
const bucket_size = 8          // and each rule can only be in one of this many slots.
const well_known = 2048        // After this many sightings, a change's fields are sampled.
const many_fields = 16         // A runner-up has to add this many.
const max_picks = 256          // There are at most this many runners-up, and as many scouts.
const widespread = 512         // A change to fewer fields has no scout, and makes no lead.
const worthwhile = 128         // More passes have to save one part in this many.
const max_leads = 4            // For each changed column, in one survey.
const max_surveys = 4          // After the first.
const kept_field_size = 2      // An exception has a tag and an empty delta, after its step.

// The snapshots, and what a rule does to them.

// A record on both days.
type Pair { before: OldLine, after: Line }

// `pairs` has only the records that rules may act on.
type Day {
  old_text: List<u8>,
  new_text: List<u8>,
  layout: Layout?,
  old_line_count: Int,
  pairs: List<Pair>,
}

fn Day.new(old_text: [u8], new_text: [u8], layout: Layout?) -> Day {
  pairs = plain.pair(old_text, new_text, layout).filter_map(pairing => {
    :paired(before, after) = pairing else return none
    if before.tested.is_empty() { none } else { Pair { before, after } }
  })

  Day { old_text, new_text, layout, old_line_count: plain.split(old_text).size, pairs }
}

fn Day.settle(self, rules: [Rule]) -> Patch { plain.settle(@old_text, @new_text, rules, @layout) }

// Returns the changes that would explain the field, if it has changed.
fn Pair.changes(self, column: Int) -> List<Change> {
  var changes = List<Change>()
  if column >= @before.fields.size { return changes }
  (old_value, new_value) = (@before.fields[column], @after.fields[column])
  if old_value == new_value { return changes }
  each_change(old_value, new_value, max_value_size, change => changes.push(change))
  changes
}

fn Pair.edit_size(self, column: Int) -> Int { edit_of(column, @before, @after).size }

// Change 4 with no decimals does all that change 3 does, so a rule with it stands for both.
fn forms_of(rule: Rule) -> List<Rule> {
  if rule.change is :add_units(0, raise) {
    [Rule { ..rule, change: :add(raise) }, rule]
  } else {
    [rule]
  }
}

// Whether the field has had the rule's change, whatever the rule's condition is.
fn Pair.changes_like(self, rule: Rule) -> Bool {
  @changes(rule.column).any(change => forms_of(rule).any(form => form.change == change))
}

fn Pair.follows(self, rule: Rule) -> Bool { meets(@before, rule.condition) and @changes_like(rule) }

fn Pair.would_be_altered(self, rule: Rule) -> Bool {
  var value = List<u8>()
  old_value = @before.fields.get(rule.column) else return false
  rule.change.rewrite(old_value, edit value) and value != old_value
}

// The size of each edit that the rule's change would explain, under any condition.
fn Day.alike_edits(self, rule: Rule) -> List<Int> {
  @pairs.filter_map(pair => if pair.changes_like(rule) {
    pair.edit_size(rule.column)
  } else {
    none
  })
}

// Of the edits to a column that some change would explain.
fn Day.largest_edit(self, column: Int) -> Int {
  sizes = @pairs.filter_map(pair => {
    if pair.changes(column).is_empty() { none } else { pair.edit_size(column) }
  })

  sizes.max() else 0
}

type FamilyId { column: Int, tested: Int }

fn family_of(rule: Rule) -> FamilyId {
  FamilyId { column: rule.column, tested: rule.condition.column }
}

// Step 1: a survey.

fn hash_of(column: Int, change: Change) -> u64 {
  var bytes = List<u8>()
  change.put(edit bytes)
  fingerprint(~u64(column), bytes)
}

type Slot { tag: u32 = 0, count: Int = 0, rule: Rule? = none }

// A rule takes its own slot, or else a free one. If its bucket is full, all there lose a vote.
fn vote(edit slots: [Slot], rule: Rule, round: Int) {
  condition_hash = fingerprint(u64(rule.condition.column), rule.condition.value)
  hash = mix(condition_hash ^ hash_of(rule.column, rule.change) ^ u64(round))
  edit bucket = slots.chunk(Int(u32.wrap(hash)) % (slots.size / bucket_size), bucket_size)
  tag = u32(hash >> 32)
  if (bucket.find_where(slot => slot.tag == tag) else bucket.find_where(slot => slot.count == 0))
      is some(place) {
    bucket[place] = Slot { tag, count: bucket[place].count + 1, rule }
  } else {
    for edit slot in bucket { slot.count -= 1 }
  }
}

// How often a change has been seen, how often no lead explained it, and how often it was sampled.
type Exposure { sightings: Int = 0, unexplained: Int = 0, turnout: Int = 0 }

// Changes whose hashes agree share an exposure.
type Sampler { exposures: List<Exposure>, rng: random.Rng = random.new(0) }

fn Sampler.slot_of(self, column: Int, change: Change) -> Int {
  Int(u32.wrap(hash_of(column, change))) % @exposures.size
}

// Whether a field is in the sample, and the changes that it may vote for.
type Say { is_sampled: Bool, changes: List<Change> }

// Until one of a field's changes is well known, it votes for them all. After that it's sampled, and
// votes only for those that have been seen at least 15/16 as often as the best known.
fn Sampler.say(edit self, column: Int, changes: [Change], is_explained: Bool) -> Say {
  var sightings = Map<Change, Int>(), most_unexplained = 0
  for change in changes {
    edit exposure = @exposures[@slot_of(column, change)]
    exposure.sightings += 1
    exposure.unexplained += Int(not is_explained)
    sightings[change] = exposure.sightings
    most_unexplained = max(most_unexplained, exposure.unexplained)
  }

  var say = Say { is_sampled: true, changes }
  if is_explained or most_unexplained > well_known {
    most_sightings = sightings.values().max() else 0
    say.changes.retain(change => 16 * sightings[change] >= 15 * most_sightings)
    say.is_sampled = not is_explained and @rng.below(most_unexplained) < well_known
  }

  for change in say.changes {
    @exposures[@slot_of(column, change)].turnout += Int(say.is_sampled)
  }

  say
}

// The conditions that a rule for this field may have, in the order that they get their votes.
fn conditions_of(line: OldLine, column: Int) -> List<Condition> {
  var columns = List.filled_by(min(line.tested.size, max_tested_columns) - 1, i => i + 1)
  if line.sources[column] >= max_tested_columns { columns.insert(0, line.sources[column]) }
  columns
    .filter(tested => line.tested[tested].size <= max_value_size)
    .map(tested => Condition { column: tested, value: line.tested[tested] })
}

// A family that a further survey follows, and those of its rules that need no second look.
type Lead { family: FamilyId, rules: List<Rule> }

type Candidate { rule: Rule, votes: Int, sightings: Int, turnout: Int }

// The first survey is round 0, and has no leads. A further one takes only its leads' columns.
// There, a field votes under the condition of each lead that doesn't explain it, even if it isn't
// sampled.
fn survey(day: Day, all_leads: [Lead], round: Int) -> List<Candidate> {
  var size = bucket_size
  while size < min(day.new_text.size, max_slots) { size *= 2 }
  var slots = List.filled(size, Slot {})
  var sampler = Sampler { exposures: List.filled(size, Exposure {}) }
  for pair in day.pairs {
    for column in 1..pair.before.fields.size {
      changes = pair.changes(column)
      leads = all_leads.filter(lead => lead.family.column == column)
      if changes.is_empty() or (round > 0 and leads.is_empty()) { continue }
      wanted = leads.filter_map(lead => {
        if lead.rules.any(rule => pair.follows(rule)) { none } else { lead.family.tested }
      })

      say = sampler.say(column, changes, is_explained: wanted.size < leads.size)
      for condition in conditions_of(pair.before, column) {
        if not say.is_sampled and not wanted.has(condition.column) { continue }
        for change in say.changes { vote(edit slots, Rule { condition, column, change }, round) }
      }
    }
  }

  candidates_in(slots, sampler)
}

// Returns the rules that are left with more than one vote. Each has the counts of all its forms.
fn candidates_in(slots: [Slot], sampler: Sampler) -> List<Candidate> {
  var votes = Map<Rule, Int>()
  for slot in slots {
    if slot.count > 1 and slot.rule is some(rule) { votes[rule] = slot.count }
  }

  votes.keys().map(rule => {
    forms = forms_of(rule)
    exposures = forms.map(form => sampler.exposures[sampler.slot_of(form.column, form.change)])
    Candidate {
      rule,
      votes: forms.sum(form => votes.get(form) else 0),
      sightings: exposures.sum(each => each.sightings),
      turnout: exposures.sum(each => each.turnout),
    }
  })
}

// Step 2: a look at a rule.

// A close look doesn't count a record that the rule would leave alone as a miss.
type Look = rough | close

type Prospect { rule: Rule, saving: Int, fields: Int, misses: Int, edit_size: Int }

// It has at most one miss for every 16 fields that it explains.
fn Prospect.is_nearly_exact(self) -> Bool { 16 * @misses <= @fields }

// Returns none if the rule would save nothing. Its misses are taken to be evenly spread.
fn appraise(day: Day, rule: Rule, look: Look) -> Prospect? {
  var edit_size = 0, fields = 0, misses = 0
  for pair in day.pairs {
    if not meets(pair.before, rule.condition) { continue }
    if pair.changes_like(rule) {
      edit_size += pair.edit_size(rule.column)
      fields += 1
    } else if look is :rough or pair.would_be_altered(rule) {
      misses += 1
    }
  }

  var saving = edit_size - rule.size()
  if misses > 0 {
    saving -= misses * (step_size((day.old_line_count + 1) / misses) + kept_field_size)
  }

  if saving > 0 { Prospect { rule, saving, fields, misses, edit_size } } else { none }
}

// A later estimate replaces an earlier one of the same rule.
fn revised(earlier: [Prospect], later: [Prospect]) -> List<Prospect> {
  earlier.filter(each => not later.any(other => other.rule == each.rule)) + later
}

// Steps 3 and 4: close looks.

// Returns the nearly exact prospects that make the rule's change to its column.
fn settled_like(rule: Rule, prospects: [Prospect]) -> List<Prospect> {
  prospects.filter(each => {
    each.rule.column == rule.column and each.rule.change == rule.change and each.is_nearly_exact()
  })
}

// How many fields its change may explain, beyond those of a nearly exact prospect with that change.
fn unexplained(candidate: Candidate, prospects: [Prospect]) -> Int {
  settled = settled_like(candidate.rule, prospects)
  if settled.any(each => each.rule == candidate.rule) { return 0 }
  candidate.sightings - (settled.map(each => each.fields).max() else 0)
}

// Returns the candidates that may add the most fields. The shorter wins a tie.
fn runners_up(candidates: [Candidate], prospects: [Prospect]) -> List<Candidate> {
  copy candidates
    .filter(each => each.votes >= many_fields and unexplained(each, prospects) >= many_fields)
    .sorted_by(each => (-min(each.votes, unexplained(each, prospects)), each.rule.size()))
    .first_items(max_picks)
}

// Only the fields that it may add can pay for a runner-up and its exceptions.
fn appraise_runner_up(day: Day, candidate: Candidate, prospects: [Prospect]) -> Prospect? {
  rule = candidate.rule
  prospect = try appraise(day, rule, :close)
  least_cost = rule.size() + prospect.misses * (step_size(0) + kept_field_size)
  most_saved = unexplained(candidate, prospects) * day.largest_edit(rule.column)
  if least_cost < most_saved { prospect } else { none }
}

// The first wins a tie.
fn most_voted(candidates: [Candidate]) -> Candidate { candidates.sorted_by(each => -each.votes)[0] }

// Whether enough rules like this would beat each nearly exact prospect with its change.
fn is_promising(day: Day, candidate: Candidate, prospects: [Prospect]) -> Bool {
  rule = candidate.rule
  family_size = rule.size() * (candidate.turnout / candidate.votes)
  alike = day.alike_edits(rule).sum()
  settled_like(rule, prospects).all(each => each.rule != rule and family_size < alike - each.saving)
}

// Returns the likeliest candidate of each family and kind of change, if it's promising, and isn't
// `chosen` already.
fn scouts(
  day: Day,
  candidates: [Candidate],
  prospects: [Prospect],
  chosen: [Candidate],
) -> List<Candidate> {
  copy candidates
    .filter(each => each.turnout >= widespread)
    .group_by(each => (family_of(each.rule), each.rule.change.kind()))
    .map((_, group) => most_voted(group))
    .filter(each => not chosen.has(each) and is_promising(day, each, prospects))
    .sorted_by(each => -each.votes)
    .first_items(max_picks)
}

// A scout has to be exact.
fn appraise_scout(day: Day, candidate: Candidate) -> Prospect? {
  prospect = try appraise(day, candidate.rule, :close)
  if prospect.misses == 0 { prospect } else { none }
}

// Returns both of the rule's forms, if it has two, and some record follows the bare one.
fn rivals_of(day: Day, rule: Rule) -> List<Rule> {
  forms = forms_of(rule)
  if forms.size == 2 and day.pairs.any(pair => pair.follows(forms[0])) { forms } else { [] }
}

// Takes steps 2 to 4. Returns the `known` prospects and the new ones, with the best first.
fn rank(day: Day, candidates: [Candidate], known: [Prospect]) -> List<Prospect> {
  rough = known + candidates.filter_map(each => appraise(day, each.rule, :rough))
  chosen = runners_up(candidates, rough)
  close = chosen.filter_map(each => appraise_runner_up(day, each, rough))
    + scouts(day, candidates, rough, chosen).filter_map(each => appraise_scout(day, each))
  prospects = revised(rough, close)
  rivals = prospects.flat_map(each => rivals_of(day, each.rule))
  revised(prospects, rivals.filter_map(rule => appraise(day, rule, :close)))
    .sorted_by(each => -each.saving)
}

fn first_prospects(day: Day) -> List<Prospect> { rank(day, survey(day, [], 0), []) }
fn rules_in(prospects: [Prospect]) -> List<Rule> { prospects.map(each => each.rule) }

// Step 6: a family at a time.

// `members` has the best prospect for each tested value.
type Family { id: FamilyId, members: List<Prospect> = [] }

fn Family.saving(self) -> Int { @members.sum(each => each.saving) }

// The best family comes first.
fn families_of(prospects: [Prospect]) -> List<Family> {
  var families = Map<FamilyId, Family>()
  for prospect in prospects {
    id = family_of(prospect.rule)
    edit members = families.get_or_insert(id, Family { id }).members
    if members.all(each => each.rule.condition != prospect.rule.condition) {
      members.push(prospect)
    }
  }

  families.values().sorted_by(family => -family.saving())
}

fn in_family_order(prospects: [Prospect]) -> List<Rule> {
  families_of(prospects).flat_map(family => {
    rules_in(prospects).filter(rule => family_of(rule) == family.id)
  })
}

// What a patch's rules for one column save, and the size of the edits that they replace.
type Yield { saving: Int = 0, replaced: Int = 0 }

fn yield_of(patch: Patch, column: Int) -> Yield {
  var sums = Yield {}
  for at, rule in patch.rules_that_pay {
    if rule.column != column { continue }
    sums.saving += patch.accounts[at].balance - rule.size()
    sums.replaced += patch.accounts[at].replaced
  }

  sums
}

// A gain is measured against the patch without its rules.
fn is_worthwhile(gain: Int, patch: Patch) -> Bool {
  worthwhile * gain >= patch.bytes.size - patch.rules_that_pay.sum(rule => rule.size())
}

// Whether the patch lacks some of a column's best family, which would save or replace more.
fn is_outdone(patch: Patch, prospects: [Prospect]) -> Bool {
  families_of(prospects).group_by(family => family.id.column).values().any(families => {
    (best, sent) = (families[0], yield_of(patch, families[0].id.column))
    is_better = is_worthwhile(best.saving() - sent.saving, patch)
      or is_worthwhile(best.members.sum(each => each.edit_size) - sent.replaced, patch)
    is_better and best.members.any(each => not patch.rules_that_pay.has(each.rule))
  })
}

// Step 7: leads.

// What rules with these members' change would save, if there were one wherever it was made. Those
// that are missing are taken to cost as much, for each byte of edits, as the nearly exact ones do.
fn potential_of(day: Day, members: [Prospect]) -> Int {
  (saving, alike) = (members.sum(each => each.saving), day.alike_edits(members[0].rule))
  if alike.size < widespread { return saving }
  var models = members.filter(each => each.is_nearly_exact())
  if models.is_empty() { models = members }
  covered = models.sum(each => each.edit_size)
  cost = covered - models.sum(each => each.saving)
  further = cost.mul_div(alike.sum() - covered, covered, :half_even) else panic("it's small")
  max(saving, alike.sum() - cost - max(further, models[0].rule.size()))
}

fn Family.potential(self, day: Day) -> Int {
  @members.group_by(each => copy each.rule.change).values().sum(group => potential_of(day, group))
}

// Returns the families with the most potential, of those that might beat the patch with more rules.
// `followed` has how many members each had when it was last followed, and it has to have grown.
fn hopeful_families(
  day: Day,
  patch: Patch,
  prospects: [Prospect],
  followed: Map<FamilyId, Int>,
) -> List<Family> {
  families_of(prospects)
    .filter(family => {
      potential = family.potential(day)
      potential > family.saving()
        and is_worthwhile(potential - yield_of(patch, family.id.column).saving, patch)
        and family.members.size > (followed.get(family.id) else 0)
    })
    .sorted_by(family => -family.potential(day))
    .group_by(family => family.id.column)
    .values()
    .flat_map(families => copy families.first_items(max_leads))
}

// A member needs no second look if it's nearly exact, and its change is no longer than the one
// that's made to the most fields.
fn Family.lead(self, day: Day) -> Lead {
  usual = @members.sorted_by(each => (-day.alike_edits(each.rule).size, each.rule.change.size()))[0]
  settled = @members.filter(each => {
    each.is_nearly_exact() and each.rule.change.size() <= usual.rule.change.size()
  })

  Lead { family: @id, rules: rules_in(settled) }
}

// Returns the likeliest candidate in the leads' families, for each condition and kind of change.
fn recruits(candidates: [Candidate], leads: [Lead]) -> List<Candidate> {
  candidates
    .filter(each => leads.any(lead => lead.family == family_of(each.rule)))
    .group_by(each => (each.rule.column, copy each.rule.condition, each.rule.change.kind()))
    .map((_, group) => most_voted(group))
}

// Surveys again, and returns the `known` prospects together with those that it finds.
fn follow(day: Day, leads: [Lead], round: Int, known: [Prospect]) -> List<Prospect> {
  candidates = survey(day, leads, round)
  recruited = recruits(candidates, leads).filter_map(each => appraise(day, each.rule, :close))
  prospects = revised(known, recruited)
  rank(day, candidates.filter(each => prospects.all(other => other.rule != each.rule)), prospects)
}

// The whole search.

// Returns the rules of steps 1 to 4, with the best first.
pub fn propose(old_text: [u8], new_text: [u8], layout: Layout? = none) -> List<Rule> {
  rules_in(first_prospects(Day(old_text, new_text, layout)))
}

// The first wins a tie.
fn smaller(first: Patch, second: Patch) -> Patch {
  if second.bytes.size < first.bytes.size { second } else { first }
}

pub fn diff(old_text: [u8], new_text: [u8], layout: Layout? = none) -> Patch {
  day = Day(old_text, new_text, layout)
  var prospects = first_prospects(day), followed = Map<FamilyId, Int>()
  var best = day.settle(rules_in(prospects))
  for surveys in 0..=max_surveys {
    if is_outdone(best, prospects) { best = smaller(best, day.settle(in_family_order(prospects))) }
    hopeful = hopeful_families(day, best, prospects, followed)
    if hopeful.is_empty() or surveys == max_surveys { break }
    for family in hopeful { followed[family.id] = family.members.size }
    earlier_savings = prospects.sum(each => each.saving)
    prospects = follow(day, hopeful.map(family => family.lead(day)), surveys + 1, prospects)

    // Step 5 is only taken again if there are edits to save, and the estimates have moved.
    if best.edited > 0 and prospects.sum(each => each.saving) != earlier_savings {
      best = smaller(best, day.settle(rules_in(prospects)))
    }
  }

  best
}
