// A plain version of `diff`, which holds both snapshots in memory and takes one field at a time.
// The real one has to propose the same rules, and write the same bytes.
import crc
import random
import ./change { Change, each_change }
import ./conditions { Condition }
import ./hashing { fingerprint, mix }
import ./delta { put_delta }
import ./format { Step, step_size }
import ./layout { Layout, Source }
import ./records { Ending }
import ./rules { Rule, put_rules }
import ./wire { put_bytes, put_number }

pub data Line { fields: List<List<u8>>, ending: Ending }

pub fn split(text: [u8]) -> List<Line> {
  text.split_inclusive('\n').map(line => {
    ending: Ending = if line.ends_with("\r\n") {
      :crlf
    } else if line.ends_with("\n") {
      :lf
    } else {
      :end_of_file
    }

    var fields: List<List<u8>> = [[]]
    for byte in line[..line.size - ending.bytes.size] {
      edit field = fields[fields.size - 1]
      is_quoted = field.starts_with("\"") and field.count(each => each == '"') % 2 == 1
      if byte == ',' and not is_quoted { fields.push([]) } else { field.push(byte) }
    }

    Line { fields, ending }
  })
}

// The nth column that has some name is the old header's nth with that name. Fills are left empty.
pub fn match_columns(old_names: [List<u8>], new_names: [List<u8>]) -> Layout {
  by_name = List.filled_by(new_names.size - 1, at => {
    name = new_names[at + 1]
    namesakes = List.filled_by(old_names.size, i => i).filter(i => i > 0 and old_names[i] == name)
    namesakes.get(new_names[1..at + 1].count(each => each == name)) else 0
  })

  sources = List.filled_by(by_name.size, at => if by_name[at] > 0 {
    Source.kept(by_name[at])
  } else if at + 1 < old_names.size and not by_name.has(at + 1) {
    Source.kept(at + 1)
  } else {
    Source.added([])
  })

  Layout { old_count: old_names.size, sources }
}

// Both snapshots have to have a header.
pub fn layout_between(old_text: [u8], new_text: [u8]) -> Layout {
  new_lines = split(new_text)
  matched = match_columns(split(old_text)[0].fields, new_lines[0].fields)
  var sources = matched.sources
  for at, edit source in sources {
    if source is :kept(_) { continue }
    values = new_lines[1..].filter_map(line => line.fields.get(at + 1).map(field => copy field))
    for value in values {
      is_majority = 2 * values.count(each => each == value) > new_lines.size - 1
      if is_majority and value.size <= 255 { source = :added(value) }
    }
  }

  Layout { ..matched, sources }
}

// An old line as the layout leaves it. `tested` are the fields that a rule may test, and `sources`
// has each laid-out field's old column, or 0 for a fill.
pub data OldLine {
  fields: List<List<u8>>,
  ending: Ending,
  tested: List<List<u8>>,
  sources: List<Int>,
}

pub fn lay_out(line: Line, layout: Layout?) -> OldLine {
  sources = List.filled_by(line.fields.size, column => column)
  var laid = OldLine { fields: line.fields, ending: line.ending, tested: line.fields, sources }
  given = layout else return laid
  if line.fields.size != given.old_count { return OldLine { ..laid, tested: [] } }
  (laid.fields, laid.sources) = ([line.fields[0]], [0])
  for source in given.sources {
    laid.sources.push(if source is :kept(column) { column } else { 0 })
    laid.fields.push(match source {
      :kept(column) => line.fields[column]
      :added(fill) => fill
    })
  }

  laid
}

pub type Pairing = paired(OldLine, Line) | removed | arrived(Line)

// The keys have to rise in byte order.
pub fn pair(old_text: [u8], new_text: [u8], layout: Layout?) -> List<Pairing> {
  (old_lines, new_lines) = (split(old_text).map(line => lay_out(line, layout)), split(new_text))
  var pairings = List<Pairing>(), i = 0, j = 0
  while i < old_lines.size or j < new_lines.size {
    is_removal = j == new_lines.size
      or (0 < i < old_lines.size and old_lines[i].fields[0].less(new_lines[j].fields[0]))
    is_arrival = i == old_lines.size
      or (0 < j < new_lines.size and new_lines[j].fields[0].less(old_lines[i].fields[0]))
    if not is_removal
        and not is_arrival
        and old_lines[i].ending == new_lines[j].ending
        and old_lines[i].fields.size == new_lines[j].fields.size {
      pairings.push(:paired(old_lines[i], new_lines[j]))
    } else {
      if not is_arrival { pairings.push(:removed) }
      if not is_removal { pairings.push(:arrived(new_lines[j])) }
    }

    i += Int(not is_arrival)
    j += Int(not is_removal)
  }

  pairings
}

fn edit_of(column: Int, before: OldLine, after: Line) -> List<u8> {
  var bytes = List<u8>()
  put_number(edit bytes, 2 * column)
  put_delta(edit bytes, before.fields[column], after.fields[column])
  bytes
}

fn meets(line: OldLine, condition: Condition) -> Bool {
  condition.column < line.tested.size and line.tested[condition.column] == condition.value
}

fn changes_of(column: Int, before: OldLine, after: Line) -> List<Change> {
  var changes = List<Change>()
  if before.fields[column] == after.fields[column] { return changes }
  each_change(before.fields[column], after.fields[column], 255, change => changes.push(change))
  changes
}

fn hash_of(column: Int, change: Change) -> u64 {
  var bytes = List<u8>()
  change.put(edit bytes)
  fingerprint(~u64(column), bytes)
}

type Slot { tag: u32 = 0, count: Int = 0, rule: Rule? = none }

fn vote(edit slots: [Slot], rule: Rule, round: Int) {
  condition_hash = fingerprint(u64(rule.condition.column), rule.condition.value)
  hash = mix(condition_hash ^ hash_of(rule.column, rule.change) ^ u64(round))
  edit bucket = slots.chunk(Int(u32.wrap(hash)) % (slots.size / 8), 8)
  tag = u32(hash >> 32)
  if (bucket.find_where(slot => slot.tag == tag) else bucket.find_where(slot => slot.count == 0))
      is some(place) {
    bucket[place] = Slot { tag, count: bucket[place].count + 1, rule }
  } else {
    for edit slot in bucket { slot.count -= 1 }
  }
}

// Change 4 with no decimals does all that change 3 does.
fn forms_of(change: Change) -> List<Change> {
  if change is :add_units(0, raise) { [:add(raise), change] } else { [change] }
}

type Candidate { rule: Rule, votes: Int, sightings: Int, turnout: Int }

// A family that a further survey follows, and those of its rules that need no second look.
type Lead { column: Int, tested: Int, rules: List<Rule> }

// The first survey has no leads.
fn candidates(
  pairings: [Pairing],
  new_size: Int,
  all_leads: [Lead],
  round: Int,
) -> List<Candidate> {
  var size = 8
  while size < min(new_size, 1 << 16) { size *= 2 }
  var slots = List.filled(size, Slot {}), sightings = List.filled(size, 0), rng = random.new(0)
  var open_sightings = List.filled(size, 0), turnouts = List.filled(size, 0)
  for pairing in pairings {
    :paired(before, after) = pairing else continue
    if before.tested.is_empty() { continue }
    for column in 1..before.fields.size {
      var changes = changes_of(column, before, after), counts = List<(Change, Int)>(), most_open = 0
      leads = all_leads.filter(lead => lead.column == column)
      if changes.is_empty() or (leads.is_empty() and not all_leads.is_empty()) { continue }
      wanted = leads.filter_map(lead => {
        is_known =
          lead.rules.any(rule => meets(before, rule.condition) and explains(rule, before, after))
        if is_known { none } else { some(lead.tested) }
      })

      is_open = wanted.size == leads.size
      for change in changes {
        slot = Int(u32.wrap(hash_of(column, change))) % size
        sightings[slot] += 1
        open_sightings[slot] += Int(is_open)
        counts.push((change, sightings[slot]))
        most_open = max(most_open, open_sightings[slot])
      }

      var is_sampled = is_open
      if not is_open or most_open > 2048 {
        most = counts.map(each => each.1).max() else 0
        changes = counts.filter(each => 16 * each.1 >= 15 * most).map(each => each.0)
        is_sampled = is_open and rng.below(most_open) < 2048
      }

      for change in changes {
        turnouts[Int(u32.wrap(hash_of(column, change))) % size] += Int(is_sampled)
      }

      var tested_columns = List.filled_by(min(before.tested.size, 64) - 1, i => i + 1)
      if before.sources[column] >= 64 { tested_columns.insert(0, before.sources[column]) }
      for tested in tested_columns {
        condition = Condition { column: tested, value: before.tested[tested] }
        if condition.value.size > 255 or not (is_sampled or wanted.has(tested)) { continue }
        for change in changes { vote(edit slots, Rule { condition, column, change }, round) }
      }
    }
  }

  recurring = slots.filter(slot => slot.count >= 2)
  recurring.filter_map(slot => {
    rule = try slot.rule
    places = forms_of(rule.change).map(change => Int(u32.wrap(hash_of(rule.column, change))) % size)
    forms = forms_of(rule.change).map(change => Rule { ..rule, change })
    votes = if forms.size == 1 {
      slot.count
    } else {
      recurring
        .filter(each => each.rule is some(other) and forms.has(other))
        .sum(each => each.count)
    }

    Candidate {
      rule,
      votes,
      sightings: places.sum(at => sightings[at]),
      turnout: places.sum(at => turnouts[at]),
    }
  })
}

fn explains(rule: Rule, before: OldLine, after: Line) -> Bool {
  rule.column < before.fields.size
    and changes_of(rule.column, before, after).any(change => forms_of(rule.change).has(change))
}

fn is_altered(line: OldLine, rule: Rule) -> Bool {
  var value = List<u8>()
  old_value = line.fields.get(rule.column) else return false
  rule.change.rewrite(old_value, edit value) and value != old_value
}

type Prospect { rule: Rule, saving: Int, fields: Int, misses: Int, edit_size: Int }

fn Prospect.is_nearly_exact(self) -> Bool { 16 * @misses <= @fields }

fn appraise(rule: Rule, pairings: [Pairing], old_line_count: Int, is_close: Bool) -> Prospect? {
  var edit_size = 0, fields = 0, misses = 0
  for pairing in pairings {
    :paired(before, after) = pairing else continue
    if not meets(before, rule.condition) { continue }
    if explains(rule, before, after) {
      edit_size += edit_of(rule.column, before, after).size
      fields += 1
    } else if not is_close or is_altered(before, rule) {
      misses += 1
    }
  }

  var saving = edit_size - rule.size()
  if misses > 0 {
    saving -= misses * (step_size((old_line_count + 1) / misses) + 2)
  }

  if saving > 0 { Prospect { rule, saving, fields, misses, edit_size } } else { none }
}

// How many fields its change may explain, beyond those of a nearly exact prospect with that change.
fn unexplained(candidate: Candidate, prospects: [Prospect]) -> Int {
  rule = candidate.rule
  rivals =
    prospects.filter(each => each.rule.column == rule.column and each.rule.change == rule.change)
  nearly_exact = rivals.filter(each => each.is_nearly_exact())
  if nearly_exact.any(each => each.rule == rule) { return 0 }
  candidate.sightings - (nearly_exact.map(each => each.fields).max() else 0)
}

// The size of each edit that the rule's change would explain, under any condition.
fn alike_edits(rule: Rule, pairings: [Pairing]) -> List<Int> {
  pairings.filter_map(pairing => {
    :paired(before, after) = pairing else return none
    if before.tested.is_empty() or not explains(rule, before, after) { return none }
    edit_of(rule.column, before, after).size
  })
}

// Whether enough rules like this would beat each nearly exact prospect with its change.
fn is_promising(candidate: Candidate, prospects: [Prospect], pairings: [Pairing]) -> Bool {
  rule = candidate.rule
  (size, alike) =
    (rule.size() * (candidate.turnout / candidate.votes), alike_edits(rule, pairings).sum())
  prospects
    .filter(each => each.rule.column == rule.column and each.rule.change == rule.change)
    .all(each => not each.is_nearly_exact() or (each.rule != rule and size < alike - each.saving))
}

fn largest_edit(column: Int, pairings: [Pairing]) -> Int {
  var largest = 0
  for pairing in pairings {
    :paired(before, after) = pairing else continue
    if before.tested.is_empty() { continue }
    if column < before.fields.size and not changes_of(column, before, after).is_empty() {
      largest = max(largest, edit_of(column, before, after).size)
    }
  }

  largest
}

pub fn propose(old_text: [u8], new_text: [u8], layout: Layout? = none) -> List<Rule> {
  prospects_of(old_text, new_text, layout).map(each => each.rule)
}

// A further survey adds to the prospects that are `known`.
fn prospects_of(
  old_text: [u8],
  new_text: [u8],
  layout: Layout?,
  leads: [Lead] = [],
  round: Int = 0,
  known: [Prospect] = [],
) -> List<Prospect> {
  old_lines = split(old_text)
  pairings = pair(old_text, new_text, layout)
  var found = candidates(pairings, new_text.size, leads, round)
  led = found
    .filter(each => leads.any(lead => family_of(each.rule) == (lead.column, lead.tested)))
    .group_by(each => (each.rule.column, copy each.rule.condition, each.rule.change.kind()))
    .filter_map((_, rivals) => appraise(most_voted(rivals).rule, pairings, old_lines.size, true))
  earlier = revised(known, led)
  found.retain(candidate => not earlier.any(each => each.rule == candidate.rule))
  rough = earlier + found.filter_map(each => appraise(each.rule, pairings, old_lines.size, false))
  runners_up = found
    .filter(each => each.votes >= 16 and unexplained(each, rough) >= 16)
    .sorted_by(each => (-min(each.votes, unexplained(each, rough)), each.rule.size()))
    .first_items(256)
    .map(each => copy each)
  close = runners_up.filter_map(each => {
    prospect = try appraise(each.rule, pairings, old_lines.size, true)
    most_saved = unexplained(each, rough) * largest_edit(each.rule.column, pairings)
    if 3 * prospect.misses + each.rule.size() < most_saved { prospect } else { none }
  })

  exact_scouts = found
    .filter(each => each.turnout >= 512)
    .group_by(each => (family_of(each.rule), each.rule.change.kind()))
    .map((_, rivals) => most_voted(rivals))
    .filter(each => not runners_up.has(each) and is_promising(each, rough, pairings))
    .sorted_by(each => -each.votes)
    .first_items(256)
    .filter_map(each => appraise(each.rule, pairings, old_lines.size, true))
    .filter(each => each.misses == 0)
  prospects = revised(rough, close + exact_scouts)
  rivals = prospects.flat_map(each => rivals_of(each.rule, pairings))
  revised(prospects, rivals.filter_map(rule => appraise(rule, pairings, old_lines.size, true)))
    .sorted_by(each => -each.saving)
}

fn most_voted(rivals: [Candidate]) -> Candidate { rivals.sorted_by(each => -each.votes)[0] }

fn revised(earlier: [Prospect], later: [Prospect]) -> List<Prospect> {
  earlier.filter(each => not later.any(other => other.rule == each.rule)) + later
}

// Returns the rule with change 3 and with change 4, if it has the second and the first would help.
fn rivals_of(rule: Rule, pairings: [Pairing]) -> List<Rule> {
  rules = forms_of(rule.change).map(change => Rule { ..rule, change })
  is_contested = rules.size == 2 and pairings.any(pairing => {
    pairing is :paired(before, after)
      and meets(before, rule.condition)
      and explains(rules[0], before, after)
  })

  if is_contested { rules } else { [] }
}

pub type Account { replaced: Int = 0, balance: Int = 0, last_exception: Int = 0 }

fn Account.post(edit self, was_right: Bool, is_right: Bool, edit_size: Int, position: Int) {
  if is_right and not was_right {
    (@replaced, @balance) = (@replaced + edit_size, @balance + edit_size)
  }

  if was_right and not is_right {
    @balance -= edit_size + step_size(position - @last_exception - 1)
    @last_exception = position
  }
}

type Accounts { beside_earlier: Account = Account {}, beside_others: Account = Account {} }

fn header_of(layout: Layout?) -> List<u8> {
  given = layout else return copy "RCS1,".bytes
  var bytes = copy "RCS2,".bytes
  for count in [given.old_count, given.sources.size + 1] { put_number(edit bytes, count) }
  for source in given.sources {
    put_number(edit bytes, if source is :kept(column) { column } else { 0 })
    if source is :added(fill) { put_bytes(edit bytes, fill) }
  }

  bytes
}

fn never_share_a_field(first: Rule, second: Rule) -> Bool {
  first.column != second.column
    or (first.condition.column == second.condition.column and first.condition != second.condition)
}

// `decided` has, for each rule, how many records it got right and how many wrong. `accounts` are
// beside the earlier rules.
pub data Patch {
  bytes: List<u8>,
  decided: List<(Int, Int)>,
  rules_that_pay: List<Rule>,
  accounts: List<Account>,
  edited: Int,
}

pub fn encode(old_text: [u8], new_text: [u8], rules: [Rule], layout: Layout? = none) -> Patch {
  var bytes = header_of(layout), gap = 0, position = 0, edited = 0, latest = List<List<u8>>()
  var accounts = List.filled(rules.size, Accounts {}), decided = List.filled(rules.size, (0, 0))
  put_rules(edit bytes, rules)
  for pairing in pair(old_text, new_text, layout) {
    match pairing {
      :removed => Step { gap, kind: :removal }.put(edit bytes)
      :arrived(line) => {
        Step { gap, kind: :arrival }.put(edit bytes)
        put_number(edit bytes, 3 * (line.fields.size - 1) + Int(line.ending))
        latest.grow_to(line.fields.size, [])
        for column, field in line.fields {
          put_delta(edit bytes, latest[column], field)
          latest[column] = field
        }
      }
      :paired(before, after) => {
        position += 1
        var edits = List<List<u8>>()
        for column, old_value in before.fields {
          field_edit = edit_of(column, before, after)
          var is_right = old_value == after.fields[column], decision: (Int, Bool)? = none
          for at, rule in rules {
            var value = List<u8>()
            if rule.column != column or not meets(before, rule.condition) { continue }
            if not rule.change.rewrite(old_value, edit value) { continue }
            was_right = replace(edit is_right, value == after.fields[column])
            accounts[at].beside_earlier.post(was_right, is_right, field_edit.size, position)
            decision = (at, was_right)
          }

          if decision is some((at, was_right)) {
            accounts[at].beside_others.post(was_right, is_right, field_edit.size, position)
            if is_right { decided[at].0 += 1 } else { decided[at].1 += 1 }
          }

          if not is_right { edits.push(field_edit) }
        }

        if edits.is_empty() {
          gap += 1
          continue
        }

        edited += 1
        Step { gap, kind: :change }.put(edit bytes)
        edits[edits.size - 1][0] |= 1
        bytes.extend(edits.flatten())
      }
    }

    gap = 0
  }

  Step { gap, kind: :end }.put(edit bytes)
  bytes.put_le64(crc.crc64(0, old_text))
  bytes.put_le64(crc.crc64(0, new_text))
  bytes.put_le64(crc.crc64(0, bytes))
  var kept = List.filled_by(rules.size, at => at)
  kept.retain(at => accounts[at].beside_earlier.balance > rules[at].size())
  if kept.size == rules.size {
    var dropped = List<Int>()
    for at, rule in reverse rules {
      if accounts[at].beside_others.balance <= rule.size()
          and dropped.all(other => never_share_a_field(rule, rules[other])) {
        dropped.push(at)
      }
    }

    kept.retain(at => not dropped.has(at))
  }

  Patch {
    bytes,
    decided,
    rules_that_pay: kept.map(at => rules[at]),
    accounts: accounts.map(each => each.beside_earlier),
    edited,
  }
}

// Drops rules until all that are left pay.
pub fn settle(old_text: [u8], new_text: [u8], proposed: [Rule], layout: Layout? = none) -> Patch {
  var rules = copy proposed, attempts = 0
  loop {
    patch = encode(old_text, new_text, rules, layout)
    if patch.rules_that_pay.size == rules.size { return patch }
    attempts += 1
    rules = patch.rules_that_pay
    if attempts >= 16 { rules.truncate(rules.size / 2) }
  }
}

fn family_of(rule: Rule) -> (Int, Int) { (rule.column, rule.condition.column) }

// Each family has its best prospect for each value, and the best family comes first.
fn families_of(prospects: [Prospect]) -> List<List<Prospect>> {
  var families = Map<(Int, Int), List<Prospect>>()
  for prospect in prospects {
    edit family = families.get_or_insert(family_of(prospect.rule), [])
    if family.all(each => each.rule.condition != prospect.rule.condition) { family.push(prospect) }
  }

  families.values().sorted_by(family => -family.sum(each => each.saving))
}

// Returns what the patch's rules for a column save, and the size of the edits that they replace.
fn Patch.yield_of(self, column: Int) -> (Int, Int) {
  var saving = 0, replaced = 0
  for at, rule in @rules_that_pay {
    if rule.column != column { continue }
    saving += @accounts[at].balance - rule.size()
    replaced += @accounts[at].replaced
  }

  (saving, replaced)
}

fn Patch.is_worth(self, gain: Int) -> Bool {
  128 * gain >= @bytes.size - @rules_that_pay.sum(rule => rule.size())
}

fn Patch.is_outdone(self, families: [List<Prospect>]) -> Bool {
  for at, family in families {
    column = family[0].rule.column
    if families[..at].any(better => better[0].rule.column == column) { continue }
    (saving, replaced) = @yield_of(column)
    is_better = @is_worth(family.sum(each => each.saving) - saving)
      or @is_worth(family.sum(each => each.edit_size) - replaced)
    if is_better and not family.all(each => @rules_that_pay.has(each.rule)) { return true }
  }

  false
}

// What a family would save if it had a rule wherever its widespread changes were made.
fn potential(family: [Prospect], pairings: [Pairing]) -> Int {
  family.group_by(each => copy each.rule.change).values().sum(members => {
    alike = alike_edits(members[0].rule, pairings)
    var models = members.filter(each => each.is_nearly_exact())
    if models.is_empty() { models = members }
    covered = models.sum(each => each.edit_size)
    cost = covered - models.sum(each => each.saving)
    further = cost.mul_div(alike.sum() - covered, covered, :half_even) else panic("it's small")
    hope = if alike.size >= 512 {
      alike.sum() - cost - max(further, models[0].rule.size())
    } else {
      0
    }

    max(members.sum(each => each.saving), hope)
  })
}

fn smaller(first: Patch, second: Patch) -> Patch {
  if second.bytes.size < first.bytes.size { second } else { first }
}

pub fn diff(old_text: [u8], new_text: [u8], layout: Layout? = none) -> Patch {
  pairings = pair(old_text, new_text, layout)
  var prospects = prospects_of(old_text, new_text, layout), followed = Map<(Int, Int), Int>()
  var best = settle(old_text, new_text, prospects.map(each => each.rule), layout)
  for surveys in 0..=4 {
    families = families_of(prospects)
    if best.is_outdone(families) {
      in_order = families.flat_map(family => {
        prospects
          .map(each => each.rule)
          .filter(rule => family_of(rule) == family_of(family[0].rule))
      })

      best = smaller(best, settle(old_text, new_text, in_order, layout))
    }

    hopeful = families.filter(family => {
      hope = potential(family, pairings)
      hope > family.sum(each => each.saving)
        and best.is_worth(hope - best.yield_of(family[0].rule.column).0)
        and family.size > (followed.get(family_of(family[0].rule)) else 0)
    })

    var leads = List<Lead>()
    for family in hopeful.sorted_by(each => -potential(each, pairings)) {
      (column, tested) = family_of(family[0].rule)
      if leads.count(lead => lead.column == column) == 4 { continue }
      followed[(column, tested)] = family.size
      usual = family.sorted_by(
        each => (-alike_edits(each.rule, pairings).size, each.rule.change.size())
      )[0]
      rules = family
        .filter(
          each => each.is_nearly_exact() and each.rule.change.size() <= usual.rule.change.size()
        )
        .map(each => each.rule)
      leads.push(Lead { column, tested, rules })
    }

    if leads.is_empty() or surveys == 4 { break }
    savings = prospects.sum(each => each.saving)
    prospects = prospects_of(old_text, new_text, layout, leads, surveys + 1, prospects)
    if best.edited > 0 and prospects.sum(each => each.saving) != savings {
      best = smaller(best, settle(old_text, new_text, prospects.map(each => each.rule), layout))
    }
  }

  best
}
