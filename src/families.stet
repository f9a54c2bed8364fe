// A family is the rules that change one column, and test one column. Those that test different
// values never meet the same record, so what they save together is known without another pass.
import ./appraise { Prospect, proposed_rules }
import ./change { Change }
import ./conditions { Condition }
import ./leads { Lead }
import ./rules { Rule }

// Only a change that's made to this many fields is worth looking for under other conditions.
pub const widespread = 512

// Which family a rule is in: the column that it changes, and the one that it tests.
pub data FamilyId { column: Int, tested: Int }

pub fn family_of(rule: Rule) -> FamilyId {
  FamilyId { column: rule.column, tested: rule.condition.column }
}

// `members` has the position of the best prospect for each tested value. The sums are theirs.
pub data Family { id: FamilyId, members: List<Int> = [], saving: Int = 0, edit_size: Int = 0 }

// Whether it's the same family, with no more members.
pub fn Family.is_no_larger_than(self, earlier: Family) -> Bool {
  @id == earlier.id and @members.size <= earlier.members.size
}

// The prospects have to have the best first, and so does the result.
pub fn families_of(prospects: [Prospect]) -> List<Family> {
  var families = Map<FamilyId, Family>(), taken = Set<(Int, Condition)>()
  for position, prospect in prospects {
    id = family_of(prospect.rule)
    if not taken.add((id.column, prospect.rule.condition)) { continue }
    edit family = families.get_or_insert(id, Family { id })
    family.members.push(position)
    family.saving += prospect.saving
    family.edit_size += prospect.support.edit_size
  }

  families.values().sorted_by(family => -family.saving)
}

// Returns the prospects' rules, a family at a time.
pub fn in_family_order(prospects: [Prospect], families: [Family]) -> List<Rule> {
  var places = Map<FamilyId, Int>()
  for place, family in families { places[family.id] = place }
  var rules = proposed_rules(prospects)
  rules.sort_by_int(rule => places[family_of(rule)])
  rules
}

// Guesses what the family would save if it had a rule wherever its changes were made.
pub fn Family.potential(self, prospects: [Prospect]) -> Int {
  var by_change = Map<Change, List<Int>>()
  for member in @members {
    by_change.get_or_insert(prospects[member].rule.change, []).push(member)
  }

  by_change.values().sum(members => potential_of(members.map(member => prospects[member])))
}

// These all make one change. It takes the missing rules to cost as much, for each byte of edits, as
// the nearly exact ones do, and there has to be at least one.
fn potential_of(members: [Prospect]) -> Int {
  (saving, alike) = (members.sum(each => each.saving), members[0].support.alike)
  if alike.fields < widespread { return saving }
  has_exact = members.any(each => each.is_nearly_exact())
  models = members.filter(each => each.is_nearly_exact() or not has_exact)
  edit_size = models.sum(each => each.support.edit_size)
  cost = edit_size - models.sum(each => each.saving)
  further_cost =
    cost.mul_div(alike.size - edit_size, edit_size, :half_even) else panic("it's below the edits")
  max(saving, alike.size - cost - max(further_cost, models[0].rule.size()))
}

// Some members are left to be found again. One with many misses may have been underrated. And one
// whose change is longer than the usual one, as a new prefix is than a raise, may do with that.
pub fn Family.lead(self, prospects: [Prospect]) -> Lead {
  var members = @members.map(member => prospects[member])
  (_, usual_size) = members.map(each => (-each.support.alike.fields, each.rule.change.size())).min()
    else panic("a family has members")
  members.retain(each => each.is_nearly_exact() and each.rule.change.size() <= usual_size)
  Lead { family: @id, rules: proposed_rules(members) }
}
