// Steers a further survey to the rules that sampling missed.
//
// A lead is a family that may lack some rules. A field that it doesn't explain always votes for the
// rule that it lacks, which is too few votes to crowd the tally. A field that no lead explains also
// votes as usual, and is sampled as if the explained ones weren't there.
import ./ballots { each_tested_column, hash_of }
import ./families { FamilyId }
import ./hashing { fingerprint, mix }
import ./layout { Layout }
import ./records { Record }
import ./rules { Rule }

// For one changed column.
pub const max_leads = 4

// `rules` are those of the family's that need no second look.
pub data Lead { family: FamilyId, rules: List<Rule> }

// What the leads make of a changed field. `wanted` has a bit for the position, among its
// conditions, of each lead that doesn't explain it.
pub data Role { wanted: u64 = 0, is_explained: Bool = false }

// `round` counts the further surveys from 1. `tested` is by changed column, and `rules` has the
// hashes of the leads' rules.
pub type Focus {
  pub readonly round: Int,
  tested: Map<Int, List<Int>> = Map(),
  rules: Set<u64> = Set(),
}

pub fn Focus.new(leads: [Lead], round: Int) -> Focus {
  var focus = Focus { round }
  for lead in leads {
    focus.tested.get_or_insert(lead.family.column, []).push(lead.family.tested)
    for rule in lead.rules {
      condition = fingerprint(u64(lead.family.tested), rule.condition.value)
      focus.rules.add(mix(condition ^ hash_of(rule.column, rule.change)))
      if rule.change.bare_form() is some(bare) {
        focus.rules.add(mix(condition ^ hash_of(rule.column, bare)))
      }
    }
  }

  focus
}

// Returns none if the column has no lead. `changes` has the hashes of those that explain the field.
pub fn Focus.role(self, layout: Layout?, record: Record, column: Int, changes: [u64]) -> Role? {
  leads = try @tested.get(column)
  var role = Role {}, position = 0
  each_tested_column(layout, record, column, tested => {
    if leads.has(tested) {
      condition = fingerprint(u64(tested), record.field(tested))
      if changes.any(change => @rules.has(mix(condition ^ change))) {
        role.is_explained = true
      } else {
        role.wanted |= u64(1) << position
      }
    }

    position += 1
  })

  role
}
