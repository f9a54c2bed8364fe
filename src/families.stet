// A family is the rules that change one column, and test one column. Those that test different
// values never meet the same record, so what they save together is known without another pass.
import ./conditions { Condition }
import ./discover { Prospect, rules_of }
import ./rules { Rule }

// `members` has the position of the best prospect for each tested value. The sums are theirs.
pub data Family {
  column: Int,
  tested: Int,
  members: List<Int> = [],
  saving: Int = 0,
  edit_size: Int = 0,
}

// The prospects have to have the best first, and so does the result.
pub fn families_of(prospects: [Prospect]) -> List<Family> {
  var families = Map<(Int, Int), Family>(), taken = Set<(Int, Condition)>()
  for position, prospect in prospects {
    (column, tested) = (prospect.rule.column, prospect.rule.condition.column)
    if not taken.add((column, prospect.rule.condition)) { continue }
    edit family = families.get_or_insert((column, tested), Family { column, tested })
    family.members.push(position)
    family.saving += prospect.saving
    family.edit_size += prospect.support.edit_size
  }

  families.values().sorted_by(family => -family.saving)
}

// Returns the prospects' rules, a family at a time.
pub fn in_family_order(prospects: [Prospect], families: [Family]) -> List<Rule> {
  var places = Map<(Int, Int), Int>()
  for place, family in families { places[(family.column, family.tested)] = place }
  var rules = rules_of(prospects)
  rules.sort_by_int(rule => places[(rule.column, rule.condition.column)])
  rules
}
