// Weighs each rule against the edits that it replaces, in bytes of patch.
//
// A field's edit is coded from its old value, so its size is the same whatever the rules are. Only
// the gaps between steps depend on other records. An account takes the worst case for those: it
// credits nothing for a step that a rule removes, and charges each exception for a step of its own.
import ./format { step_size }
import ./rules { Rule }

// Compares a patch that has some rule with one that doesn't.
pub type Account { replaced: Int = 0, exceptions: Int = 0, last_exception: Int = 0 }

// What a rule does to one field of the record at `position`, which counts paired records from 1.
pub data Effect { was_right: Bool, is_right: Bool, edit_size: Int, position: Int }

fn Account.post(edit self, effect: Effect) {
  if effect.is_right == effect.was_right { return }
  if effect.is_right {
    @replaced += effect.edit_size
  } else {
    // The rule's last exception is a step, so the gap before this one can't reach past it.
    @exceptions += effect.edit_size + step_size(effect.position - @last_exception - 1)
    @last_exception = effect.position
  }
}

fn Account.pays_for(self, rule_size: Int) -> Bool { rule_size + @exceptions < @replaced }

// A rule is weighed twice: beside the rules before it, and beside all of the others.
pub type Entry {
  pub readonly rule: Rule,
  size: Int,
  beside_earlier: Account = Account {},
  beside_others: Account = Account {},
  pub readonly followed: Int = 0,    // How many records it decided, and got right.
  pub readonly exceptions: Int = 0,  // How many it decided, and got wrong.
}

pub fn Entry.new(rule: Rule) -> Entry { Entry { rule, size: rule.size() } }

// Records that the rule fits a field. `was_right` is about the rules before it.
pub fn Entry.post_fit(edit self, effect: Effect) { @beside_earlier.post(effect) }

// Records that no later rule fits that field.
pub fn Entry.post_decision(edit self, effect: Effect) {
  @beside_others.post(effect)
  if effect.is_right { @followed += 1 } else { @exceptions += 1 }
}

// Returns none if every rule pays for itself, or else fewer rules, which have to be weighed again.
pub fn rules_to_retry(entries: [Entry]) -> List<Rule>? {
  claim (result is none) == every entry in entries {
    entry.size + entry.beside_earlier.exceptions < entry.beside_earlier.replaced
      and entry.size + entry.beside_others.exceptions < entry.beside_others.replaced
  }

  claim if result is some(rules) { rules.size < entries.size }

  // Of two rules that do the same work, neither pays beside the other. So first drop just the
  // later.
  var kept = entries.filter(entry => entry.beside_earlier.pays_for(entry.size))
  if kept.size == entries.size {
    kept.retain(entry => entry.beside_others.pays_for(entry.size))
  }

  if kept.size == entries.size { none } else { kept.map(entry => entry.rule) }
}
