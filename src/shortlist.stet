// Picks the rules that get a close look, which is too slow to give to every candidate.
//
// A rough look underrates a rule that leaves most of its records alone, as a raise does where most
// have no allowance. So the runners-up and the scouts are picked from what it may have underrated.
import ./appraise { Nominee, Prospect }
import ./change { Change }
import ./families { family_of, widespread }
import ./leads { Lead }
import ./rules { Rule }
import ./survey { Candidate, nominate }

// A runner-up has to explain many fields.
const many_fields = 16

// There are at most this many runners-up, and as many scouts, which bounds the time they take.
const max_picks = 256

// The candidates that may need a close look, which are kept while they all get a rough one.
pub type Shortlist {
  popular: List<Candidate>,    // Those with many votes.
  likeliest: List<Candidate>,  // One for each family and kind of change, if that's widespread.
}

pub fn Shortlist.new(candidates: [Candidate]) -> Shortlist {
  Shortlist {
    popular: candidates.filter(each => each.votes >= many_fields),
    likeliest: most_voted(
      candidates,
      each => each.turnout >= widespread,
      rule => (family_of(rule), rule.change.kind()),
    ),
  }
}

// Returns the runners-up and then the scouts, given what the rough look found.
pub fn Shortlist.pick(take self, prospects: [Prospect]) -> List<Nominee> {
  settled = Settled(prospects)
  chosen = runners_up(take @popular, settled)
  chosen + scouts(take @likeliest, settled, chosen)
}

// The nearly exact prospects, which need no closer look, and which others have to improve on.
type Settled { rules: Set<Rule> = Set(), by_change: Map<(Int, Change), Standard> = Map() }

// The best that they do with one change to one column. `most_fields` is the most that one explains,
// and `least_size` the fewest bytes that one would leave all of that change's fields taking.
type Standard { most_fields: Int = 0, least_size: Int = Int.max_value() }

fn Settled.new(prospects: [Prospect]) -> Settled {
  var settled = Settled {}
  for prospect in prospects {
    if not prospect.is_nearly_exact() { continue }
    (rule, support) = (prospect.rule, prospect.support)
    settled.rules.add(rule)
    edit standard = settled.by_change.get_or_insert((rule.column, rule.change), Standard {})
    standard.most_fields = max(standard.most_fields, support.fields)
    standard.least_size = min(standard.least_size, support.alike.size - prospect.saving)
  }

  settled
}

fn Settled.standard_for(self, rule: Rule) -> Standard {
  @by_change.get((rule.column, rule.change)) else Standard {}
}

// `unexplained` is how many fields its change may explain, beyond those of a settled rule.
type RunnerUp { candidate: Candidate, unexplained: Int }

fn RunnerUp.further_votes(self) -> Int { min(@candidate.votes, @unexplained) }

// Only the further fields can pay for its exceptions.
fn RunnerUp.nominee(self) -> Nominee {
  Nominee(@candidate.rule, min(@candidate.most_fields, @unexplained), @candidate.largest_edit)
}

// Returns the candidates that may add the most to the settled rules. The shorter wins a tie.
fn runners_up(take popular: List<Candidate>, settled: Settled) -> List<Nominee> {
  var field = List<RunnerUp>()
  for candidate in take popular {
    if settled.rules.has(candidate.rule) { continue }
    unexplained = candidate.sightings - settled.standard_for(candidate.rule).most_fields
    if unexplained >= many_fields { field.push(RunnerUp { candidate, unexplained }) }
  }

  field.sort_by(each => (-each.further_votes(), each.candidate.rule.size()))
  field.first_items(max_picks).map(each => each.nominee())
}

// A family can only be followed once one of its rules is a prospect. Those that a rough look
// underrates may all have too few votes to be runners-up, or seem to add nothing to a broad rule.
// So this returns each family's likeliest, if enough rules like it would beat the settled ones.
fn scouts(take likeliest: List<Candidate>, settled: Settled, chosen: [Nominee]) -> List<Nominee> {
  chosen_rules = Set.of(chosen.map(each => each.rule))
  likeliest.retain(each => {
    family_size = each.rule.size() * (each.turnout / each.votes)
    not settled.rules.has(each.rule)
      and not chosen_rules.has(each.rule)
      and family_size < settled.standard_for(each.rule).least_size
  })

  likeliest.sort_by(each => -each.votes)

  // Nearly all are wrong, so their first miss ends the look at them.
  likeliest.first_items(max_picks).map(each => {
    nominee = nominate(each)
    Nominee { ..nominee, max_misses: min(nominee.max_misses, 0) }
  })
}

// Where a raise explains both bare and quoted numbers, its bare form may do as well, since that
// needs no exception for a quoted one that stays as it was. Only a close look can tell. This
// returns both forms, with the bare one first, so that it wins a tie.
pub fn rivals(prospects: [Prospect]) -> List<Nominee> {
  var nominees = List<Nominee>()
  for prospect in prospects {
    (rule, support) = (prospect.rule, prospect.support)
    if support.bare_fields > 0 and rule.change.bare_form() is some(change) {
      for form in [Rule { ..rule, change }, rule] {
        nominees.push(Nominee(form, support.fields, support.edit_size))
      }
    }
  }

  nominees
}

// Returns the likeliest rules that the leads lack: one for each tested value and kind of change.
// There's no limit, since however many they are, a record can meet only a few of them.
pub fn recruits(candidates: [Candidate], leads: [Lead]) -> List<Nominee> {
  families = Set.of(leads.map(lead => lead.family))
  likeliest = most_voted(
    candidates,
    each => families.has(family_of(each.rule)),
    rule => (rule.column, copy rule.condition, rule.change.kind()),
  )

  likeliest.map(each => nominate(each))
}

// Of the eligible candidates whose rules have one key, returns the first that has the most votes.
fn most_voted<K: Key + Copy + Owned>(
  candidates: [Candidate],
  is_eligible: fn(Candidate) -> Bool,
  key: fn(Rule) -> K,
) -> List<Candidate> {
  var leaders = Map<K, Int>()
  for position, candidate in candidates {
    if not is_eligible(candidate) { continue }
    edit leader = leaders.get_or_insert(key(candidate.rule), position)
    if candidate.votes > candidates[leader].votes { leader = position }
  }

  leaders.values().map(position => candidates[position])
}
