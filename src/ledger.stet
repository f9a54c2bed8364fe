// Weighs each rule against the edits that it replaces, in bytes of patch.
//
// A field's edit is coded from its old value, so its size is the same whatever the rules are. Only
// the gaps between steps depend on other records. An account takes the worst case for those: it
// credits nothing for a step that a rule removes, and charges each exception for a step of its own.
import ./conditions { Condition }
import ./format { step_size }
import ./rules { Rule }
import ./wire

part proofs/ledger

// Compares a patch that has some rule with one that doesn't.
pub type Account { replaced: Int = 0, exceptions: Int = 0, last_exception: Int = 0 }

fn Account.charge(edit self, edit_size: Int, position: Int) {
  // The rule's last exception is a step, so the gap before this one can't reach past it.
  @exceptions += edit_size + step_size(position - @last_exception - 1)
  @last_exception = position
}

fn Account.pays_for(self, rule_size: Int) -> Bool { rule_size + @exceptions < @replaced }

// A rule is weighed twice: beside the rules before it, and beside all of the others.
pub type Entry {
  pub readonly rule: Rule,
  size: Int,
  beside_earlier: Account = Account {},
  beside_others: Account = Account {},
  pub readonly followed: Int = 0,    // How many records it decided, and got right.
  pub readonly exceptions: Int = 0,  // How many it decided, and got wrong.
}
  claim @size == @rule.bytes().size

// Whether the rule and its exceptions are smaller than the edits that it replaces, both ways.
pub spec fn Entry.pays(self) -> Bool {
  @rule.bytes().size + @beside_earlier.exceptions < @beside_earlier.replaced
    and @rule.bytes().size + @beside_others.exceptions < @beside_others.replaced
}

pub spec fn rules_of(entries: [Entry]) -> List<Rule> { entries.map(entry => entry.rule) }

// Whether the rule is worth more than its exceptions, which a sample can show, though its own size
// can't be weighed there.
pub fn Entry.gains_on_earlier_rules(self) -> Bool { @beside_earlier.pays_for(0) }

// Beside the earlier rules, the size of the edits that it replaces, and what it saves after its
// costs. So these add up, over a patch's rules.
pub fn Entry.replaced(self) -> Int { @beside_earlier.replaced }
pub fn Entry.saving(self) -> Int { @replaced() - @beside_earlier.exceptions - @size }

// What a rule does to one field of the record at `position`, which counts a span's paired records
// from 1.
pub data Effect { was_right: Bool, is_right: Bool, edit_size: Int, position: Int }

// The parts of an entry that can be added up in any order.
pub type Credit {
  beside_earlier: Int = 0,
  beside_others: Int = 0,
  followed: Int = 0,
  exceptions: Int = 0,
}

// An edit that a rule makes necessary. Its cost depends on where the one before it was.
pub type Charge { rule: Int, is_beside_others: Bool, edit_size: Int, position: Int }

// What one core has seen, until it's entered in the ledger.
pub type Journal { pub readonly credits: List<Credit>, charges: List<Charge> = [] }

pub fn Journal.new(rule_count: Size) -> Journal {
  Journal { credits: List.filled(rule_count, Credit {}) }
}

pub fn Journal.take_charges(edit self) -> List<Charge> { @charges.take() }

// Records that the rule fits a field. `was_right` is about the rules before it.
pub fn Journal.post_fit(edit self, rule: Int, effect: Effect) {
  claim @has_posted(old self, rule, false, effect)

  @credits[rule].beside_earlier += @post(rule, false, effect)
}

// Records that no later rule fits that field.
pub fn Journal.post_decision(edit self, rule: Int, effect: Effect) {
  claim @has_posted(old self, rule, true, effect)

  @credits[rule].beside_others += @post(rule, true, effect)
  if effect.is_right { @credits[rule].followed += 1 } else { @credits[rule].exceptions += 1 }
}

// Returns the size of the edit that the rule replaces, if any.
fn Journal.post(edit self, rule: Int, is_beside_others: Bool, effect: Effect) -> Int {
  if effect.was_right and not effect.is_right {
    @charges.push(Charge {
      rule,
      is_beside_others,
      edit_size: effect.edit_size,
      position: effect.position,
    })
  }

  if effect.is_right and not effect.was_right { effect.edit_size } else { 0 }
}

// Records a field that changes, and that each of its rules gets right, from `first` to `last`.
pub inline fn Journal.post_agreement(edit self, first: Int, last: Int, edit_size: Int) {
  // A rule is credited only beside rules that wouldn't get the field right without it.
  claim @charges == old @charges and @credits.size == old @credits.size
  claim every rule in 0..@credits.size {
    @gain(old self, rule, false) == (if rule == first { edit_size } else { 0 })
      and @gain(old self, rule, true) == (if rule == first == last { edit_size } else { 0 })
  }

  @credits[first].beside_earlier += edit_size
  @credits[last].beside_others += edit_size * Int(first == last)
  @credits[last].followed += 1
}

pub type Ledger { pub readonly entries: List<Entry>, paired: Int = 0 }
  claim every method { rules_of(@entries) == rules_of(old @entries) }

pub fn Ledger.new(rules: [Rule]) -> Ledger {
  claim rules_of(result.entries) == rules

  Ledger { entries: rules.map(rule => Entry { rule, size: rule.size() }) }
}

// Takes each span's charges in turn, with the number of records that it paired.
pub fn Ledger.add_charges(edit self, charges: [Charge], paired: Int) {
  claim every rule in 0..@entries.size {
    every side: Bool {
      @debt_after([], rule, side) == (old self).debt_after(charges, rule, side)
    }
  }

  for at, charge in charges {
    invariant @entries.size == old @entries.size
    invariant every rule in 0..@entries.size {
      every side: Bool {
        @debt_after([], rule, side) == (old self).debt_after(charges[..at], rule, side)
          and @entries[rule].account(side).replaced == (old @entries)[rule].account(side).replaced
      }
    }

    prove charges[..at + 1][..at] == charges[..at]
    edit entry = @entries[charge.rule]
    edit account = if charge.is_beside_others { entry.beside_others } else { entry.beside_earlier }
    account.charge(charge.edit_size, @paired + charge.position)
  }

  @paired += paired
}

pub fn Ledger.add_credits(edit self, credits: [Credit]) {
  claim @entries.size == old @entries.size
  claim every rule in 0..@entries.size {
    every side: Bool {
      (account, earlier) = (@entries[rule].account(side), (old @entries)[rule].account(side))
      rule < credits.size
        and account
          == Account { ..earlier, replaced: earlier.replaced + credits[rule].amount(side) }
    }
  }

  for rule, edit entry in @entries {
    entry.beside_earlier.replaced += credits[rule].beside_earlier
    entry.beside_others.replaced += credits[rule].beside_others
    entry.followed += credits[rule].followed
    entry.exceptions += credits[rule].exceptions
  }
}

// Returns none if every rule pays for itself, or else fewer rules, which have to be weighed again.
pub fn rules_to_retry(entries: [Entry]) -> List<Rule>? {
  claim (result is none) == every entry in entries { entry.pays() }
  claim if result is some(rules) { rules.size < entries.size }

  // Of two rules that do the same work, neither pays beside the other. So first drop just the
  // later.
  var kept = entries.filter(entry => entry.beside_earlier.pays_for(entry.size))
  if kept.size == entries.size { kept = without_needless(entries) }

  if kept.size == entries.size { none } else { kept.map(entry => entry.rule) }
}

// Drops rules that don't pay beside the others, from the last. Two rules may each be needless only
// because of the other. So of those that change one column, it only drops some that can't meet the
// same record, since they test one column for different values.
fn without_needless(entries: [Entry]) -> List<Entry> {
  claim result.size <= entries.size
  claim (result.size == entries.size)
    == every entry in entries { entry.beside_others.pays_for(entry.size) }

  var kept = List<Entry>(), tested = Map<Int, Int>(), dropped = Set<(Int, Condition)>()
  for at, entry in reverse entries {
    invariant kept.size < entries.size - at or (tested.is_empty() and dropped.is_empty())
    invariant (kept.size == entries.size - at) == every later in at..entries.size {
      entries[later].beside_others.pays_for(entries[later].size)
    }

    (column, condition) = (entry.rule.column, entry.rule.condition)
    is_dropped = not entry.beside_others.pays_for(entry.size)
      and tested.get_or_insert(column, condition.column) == condition.column
      and dropped.add((column, condition))
    if not is_dropped { kept.push(entry) }
  }

  kept.reverse()
  kept
}
