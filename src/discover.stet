// Proposes rules, in two to four passes over the snapshots, and more to follow leads. Nothing here
// has to be right for a patch to be exact or for its rules to pay, since the encoder checks
// whatever it's given.
import ./assemble { Share }
import ./ballots { Ballots, Canvasser }
import ./census { Candidate, Census, Counter, Look, Support }
import ./change { Change }
import ./comparison { Comparison }
import ./families { family_of }
import ./format { step_size }
import ./leads { Focus, Lead }
import ./pairing { Part }
import ./passes { Weighted, sweep_parts, visit_parts }
import ./rules { Rule }
import ./shortcut { ReadyPatch, Scribe, Shortcut }
import ./spans { Cutter }
import ./survey { Survey }

// This bounds the memory. What it leaves out is sent as edits.
const max_candidates = 1 << 16

// A close look is only for candidates that explain many fields, and these bound the time it takes.
const many_fields = 16
const max_runners_up = 256

// Only a change that's made to this many fields is worth looking for under other conditions.
pub const widespread = 512

// An exception that keeps a field has a tag and an empty delta, after its step.
const kept_field_size = 2

// A candidate that would save something by itself.
pub data Prospect { saving: Int, rule: Rule, support: Support }

// With more misses than this, its estimate may be far too low, or another condition much better.
pub fn Prospect.is_nearly_exact(self) -> Bool { 16 * @support.misses() <= @support.fields }

pub fn proposed_rules(prospects: [Prospect]) -> List<Rule> {
  prospects.map(prospect => prospect.rule)
}

// `prospects` has the best first. If there are none, `patch` may have all the steps of the patch.
pub data Proposal { prospects: List<Prospect>, patch: ReadyPatch? }

// Fails if the keys don't rise.
pub fn propose_rules(comparison: Comparison) -> Proposal {
  Findings { candidates, patch } = take find_candidates(comparison, none)
  prospects = rank(comparison, candidates, [])
  Proposal { patch: if prospects.is_empty() { patch } else { none }, prospects }
}

// One core's state. Only the first survey has a scribe.
type Surveyor { canvasser: Canvasser, scribe: Scribe? }

// One span's result.
type Returns { ballots: Ballots, share: Share? }

Returns is Weighted {
  fn weight(self) -> Int { @ballots.weight() + (@share?.weight() else 0) }
}

fn Surveyor.add_part(edit self, part: Part, focus: Focus?) {
  @canvasser.add_part(part, focus)
  if edit @scribe is some(scribe) { scribe.add_part(part) }
}

fn Surveyor.finish_span(edit self) -> Returns {
  share = if edit @scribe is some(scribe) { scribe.finish_span() } else { none }
  Returns { ballots: @canvasser.finish_span(), share }
}

type Progress { survey: Survey, shortcut: Shortcut }

// `patch` is the one with no rules, if the shortcut made it.
data Findings { candidates: List<Candidate>, patch: ReadyPatch? }

// The first survey has no `focus`. It also fails if the keys don't rise, and tries the shortcut.
fn find_candidates(comparison: Comparison, focus: Focus?) -> Findings {
  is_first = focus is none
  var cutter = Cutter(comparison)
  (progress, surveyors) = sweep_parts(
    comparison,
    edit cutter,
    :whole(if is_first { :unchecked } else { :known_to_rise }),
    () => Surveyor { canvasser: Canvasser(), scribe: if is_first { Scribe() } else { none } },
    (edit surveyor, part) => surveyor.add_part(part, focus),
    (edit surveyor) => surveyor.finish_span(),
    Progress {
      survey: Survey(min(comparison.new_size(), max_candidates), salt: u64(focus?.round else 0)),
      shortcut: Shortcut(comparison.patch_header()),
    },
    (edit so_far, take returns) => {
      so_far.survey.add(comparison, returns.ballots)
      so_far.shortcut.add(returns.share)
    },
  )

  Progress { survey, shortcut } = take progress
  candidates = survey.finish(comparison, column => {
    surveyors.map(surveyor => surveyor.canvasser.largest_edit(column)).max() else 0
  })

  Findings { candidates, patch: take shortcut.patch }
}

// Surveys the leads' columns again, and returns what that finds, together with what was known.
// `round` counts these further surveys from 1.
//
// The likeliest rules that a lead lacks all get a close look. However many they are, a record can
// meet only a few of them.
pub fn follow(
  comparison: Comparison,
  leads: [Lead],
  round: Int,
  take known: List<Prospect>,
) -> List<Prospect> {
  var candidates = find_candidates(comparison, Focus(leads, round)).candidates, prospects = known
  families = Set.of(leads.map(lead => lead.family))
  led = most_voted(
    candidates,
    each => families.has(family_of(each.rule)),
    rule => (rule.column, copy rule.condition, rule.change.kind()),
  )

  revise(comparison, led, edit prospects)
  appraised = Set.of(proposed_rules(prospects))
  candidates.retain(candidate => not appraised.has(candidate.rule))
  rank(comparison, candidates, prospects)
}

// Of the eligible candidates whose rules have one key, returns the first that has the most votes.
fn most_voted<K: Key + Copy + Owned>(
  candidates: [Candidate],
  is_eligible: fn(Candidate) -> Bool,
  key: fn(Rule) -> K,
) -> List<Candidate> {
  var leaders = Map<K, Int>()
  for position, candidate in candidates {
    if not is_eligible(candidate) { continue }
    edit leader = leaders.get_or_insert(key(candidate.rule), position)
    if candidate.votes > candidates[leader].votes { leader = position }
  }

  leaders.values().map(position => candidates[position])
}

// Returns what was known, and the candidates that would save anything, with the best first.
//
// A rough look underrates a rule that leaves most of its records alone, as a raise does where most
// have no allowance. So the likeliest of those get a close one, whose estimate then stands.
fn rank(
  comparison: Comparison,
  take candidates: List<Candidate>,
  take known: List<Prospect>,
) -> List<Prospect> {
  popular = candidates.filter(candidate => candidate.votes >= many_fields)
  likeliest = most_voted(
    candidates,
    each => each.turnout >= widespread,
    rule => (family_of(rule), rule.change.kind()),
  )

  var prospects = known
  prospects.append(appraise(comparison, candidates, :rough))
  chosen = runners_up(popular, prospects)
  revise(comparison, chosen + scouts(likeliest, prospects, chosen), edit prospects)
  revise(comparison, rivals(prospects), edit prospects)
  prospects.sort_by(prospect => -prospect.saving)
  prospects.truncate(max_candidates)
  prospects
}

fn revise(
  comparison: Comparison,
  take candidates: List<Candidate>,
  edit prospects: List<Prospect>,
) {
  if candidates.is_empty() { return }
  revised = appraise(comparison, candidates, :close)
  revised_rules = Set.of(proposed_rules(revised))
  prospects.retain(prospect => not revised_rules.has(prospect.rule))
  prospects.append(revised)
}

// Where a raise explains both bare and quoted numbers, its bare form may do as well, since that
// needs no exception for a quoted one that stays as it was. Only a close look can tell. This
// returns both forms, with the bare one first, so that it wins a tie.
fn rivals(prospects: [Prospect]) -> List<Candidate> {
  var candidates = List<Candidate>()
  for prospect in prospects {
    (rule, support) = (prospect.rule, prospect.support)
    if support.bare_fields > 0 and rule.change.bare_form() is some(change) {
      candidate = Candidate { rule, most_fields: support.fields, largest_edit: support.edit_size }
      candidates.push(Candidate { ..candidate, rule: Rule { ..rule, change } })
      candidates.push(candidate)
    }
  }

  candidates
}

// Returns the candidates that may explain the most fields, beyond those that a nearly exact
// prospect already explains by the same change. Only those further fields can pay for exceptions.
fn runners_up(take candidates: List<Candidate>, prospects: [Prospect]) -> List<Candidate> {
  var settled = Set<Rule>(), explained = Map<(Int, Change), Int>()
  for prospect in prospects {
    if not prospect.is_nearly_exact() { continue }
    settled.add(prospect.rule)
    edit most = explained.get_or_insert((prospect.rule.column, prospect.rule.change), 0)
    most = max(most, prospect.support.fields)
  }

  for edit candidate in candidates {
    rule = candidate.rule
    unexplained = candidate.sightings - (explained.get((rule.column, rule.change)) else 0)
    candidate.most_fields = min(candidate.most_fields, unexplained)
    candidate.votes = min(candidate.votes, unexplained)
  }

  candidates.retain(each => each.votes >= many_fields and not settled.has(each.rule))
  candidates.sort_by(each => (-each.votes, each.rule.size()))
  candidates.truncate(max_runners_up)
  candidates
}

// A family can only be followed once one of its rules is a prospect. Those that a rough look
// underrates may all have too few votes to be runners-up, or seem to add nothing to a broad rule.
// So this returns each family's likeliest, if enough rules like it would beat the best so far.
fn scouts(
  take likeliest: List<Candidate>,
  prospects: [Prospect],
  chosen: [Candidate],
) -> List<Candidate> {
  var settled = Set.of(chosen.map(each => each.rule)), sizes = Map<(Int, Change), Int>()
  for prospect in prospects {
    if not prospect.is_nearly_exact() { continue }
    settled.add(prospect.rule)
    size = prospect.support.alike.size - prospect.saving
    edit least = sizes.get_or_insert((prospect.rule.column, prospect.rule.change), size)
    least = min(least, size)
  }

  likeliest.retain(each => {
    size = each.rule.size() * (each.turnout / each.votes)
    not settled.has(each.rule)
      and size < (sizes.get((each.rule.column, each.rule.change)) else Int.max_value())
  })

  likeliest.sort_by(each => -each.votes)
  likeliest.truncate(max_runners_up)

  // Nearly all are wrong, and their first miss ends the look at them.
  for edit scout in likeliest { scout.must_be_exact = true }
  likeliest
}

// The share of the records that's counted first is one in this many.
table first_share(look: Look) -> Int {
  :rough => 64
  :close => 1024
}

// Estimates what each candidate would save by itself, and returns those that would save anything.
//
// Most have far too many exceptions, which a small share of the records is enough to show. So this
// counts in stages that double, and drops a candidate as soon as it can't come out ahead.
fn appraise(comparison: Comparison, take found: List<Candidate>, look: Look) -> List<Prospect> {
  var candidates = found, cutter = Cutter(comparison), old_lines = 0
  first_stage = (comparison.old_size() + comparison.new_size()) / first_share(look) + 1
  loop {
    candidates.retain(candidate => may_save(candidate))
    if candidates.is_empty() or cutter.is_done { break }
    cutter.pause_after(max(first_stage, cutter.progress()))
    old_lines += count_support(comparison, edit cutter, edit candidates, look)
  }

  var prospects = List<Prospect>()
  for candidate in candidates {
    (rule, support) = (candidate.rule, candidate.support)
    saving = estimated_saving(rule, support, old_lines + 1)
    if saving > 0 { prospects.push(Prospect { saving, rule, support }) }
  }

  prospects
}

// Returns false only if the edits that it can save won't make up for it and its exceptions,
// whatever the rest of the records are, or if it had to be exact and isn't.
fn may_save(candidate: Candidate) -> Bool {
  misses = candidate.support.misses()
  if candidate.must_be_exact and misses > 0 { return false }
  misses * (step_size(0) + kept_field_size) + candidate.rule.size()
    < candidate.most_fields * candidate.largest_edit
}

// Adds to each candidate's support until the cutter pauses. Returns the number of old lines.
fn count_support(
  comparison: Comparison,
  edit cutter: Cutter,
  edit candidates: [Candidate],
  look: Look,
) -> Int {
  census = Census(candidates, look)
  counters = visit_parts(
    comparison,
    edit cutter,
    :whole(:known_to_rise),
    () => Counter(census),
    (edit counter, part) => counter.add_part(part, census),
  )

  for position, edit candidate in candidates {
    for counter in counters {
      candidate.support.add(counter.support(census, position, candidate.rule))
    }
  }

  counters.sum(counter => counter.old_lines)
}

// Charges for every record that the rule reaches and doesn't explain, even one that would need an
// edit anyway, so that of two conditions which explain the same changes, the narrower wins.
fn estimated_saving(rule: Rule, support: Support, records: Int) -> Int {
  misses = support.misses()
  exceptions = if misses > 0 { misses * (step_size(records / misses) + kept_field_size) } else { 0 }
  support.edit_size - exceptions - rule.size()
}
