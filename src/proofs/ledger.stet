// Proves that the ledger never flatters a rule, against a model of the size of a patch's steps.
part of ledger

// What one rule means for one record. If it's paired, the rule's field would take an edit of
// `edit_size` bytes unless it's right, and its other fields take `other_edits` bytes anyway. An
// arrival or a removal takes `size` bytes anyway.
pub type Fate =
  | paired(was_right: Bool, is_right: Bool, edit_size: Size, other_edits: Size)
  | unpaired(size: Size)

// How many bytes follow the number of the record's step, or none if it's passed on.
spec fn Fate.step_body(self, has_rule: Bool) -> Int? {
  match self {
    :unpaired(size) => size
    :paired(was_right, is_right, edit_size, other_edits) => {
      needs_edit = not (if has_rule { is_right } else { was_right })
      if needs_edit {
        other_edits + edit_size
      } else if other_edits > 0 {
        other_edits
      } else {
        none
      }
    }
  }
}

spec fn gap_size(gap: Int) -> Int { wire.number_bytes(4 * gap).size }

// `gap` records have been passed on since the last of the steps.
spec data Steps { size: Int, gap: Int }

spec fn steps_for(fates: [Fate], has_rule: Bool) -> Steps {
  claim 0 <= result.gap <= fates.size

  last = fates.last() else return Steps { size: 0, gap: 0 }
  earlier = steps_for(fates[..fates.size - 1], has_rule)
  body = last.step_body(has_rule) else return Steps { size: earlier.size, gap: earlier.gap + 1 }
  Steps { size: earlier.size + gap_size(earlier.gap) + body, gap: 0 }
}

// Their size with the step that ends a patch, if `more` records are passed on before that.
spec fn Steps.ended_after(self, more: Int) -> Int { @size + gap_size(@gap + more) }

// How many bytes of steps the rule really saves.
spec fn saving(fates: [Fate], more: Int) -> Int {
  steps_for(fates, false).ended_after(more) - steps_for(fates, true).ended_after(more)
}

// This is here for its claim. It posts each record to one of the rule's accounts, as the encoder
// would, in spans that may start anywhere. The rule saves at least what that account then says.
pub fn weigh(rule: Rule, is_beside_others: Bool, fates: [Fate], span_starts: [Int]) -> Account {
  claim result.replaced - result.exceptions <= saving(fates, 0)

  var ledger = Ledger([rule]), journal = Journal(1), position = 0
  for at, fate in fates {
    spec debt = ledger.debt_after(journal.charges, 0, is_beside_others)
    spec credit = journal.credits[0].amount(is_beside_others)
    spec gap = steps_for(fates[..at], true).gap

    invariant 0 <= debt.last_exception <= ledger.paired + position - gap
    invariant ledger.paired + position <= at
    invariant every more in 0..=fates.size - at { credit - debt.size <= saving(fates[..at], more) }

    prove fates[..at + 1][..at] == fates[..at] and fates[..at + 1].last() == fate
    proof gaps_add_up(gap, ledger.paired + position - debt.last_exception - gap)
    if span_starts.has(at) {
      ledger.add_charges(journal.take_charges(), replace(edit position, 0))
    }

    prove ledger.debt_after(journal.charges, 0, is_beside_others) == debt
    if fate is :paired(was_right, is_right, edit_size, _) {
      position += 1
      effect = Effect { was_right, is_right, edit_size, position }
      spec earlier = journal.charges
      if is_beside_others { journal.post_decision(0, effect) } else { journal.post_fit(0, effect) }
      prove journal.charges[..earlier.size] == earlier
    }

    spec balance = journal.credits[0].amount(is_beside_others)
      - ledger.debt_after(journal.charges, 0, is_beside_others).size
    prove balance
      == credit - debt.size + match fate {
        :paired(false, true, edit_size, _) => edit_size
        :paired(true, false, edit_size, _) =>
          -edit_size - gap_size(ledger.paired + position - debt.last_exception - 1)
        else => 0
      }

    prove every more in 0..fates.size - at { balance <= saving(fates[..at + 1], more) } by {
      prove credit - debt.size <= min(saving(fates[..at], 0), saving(fates[..at], more + 1))
      gaps_add_up(gap, more)
      gaps_add_up(steps_for(fates[..at], false).gap, more)
    }
  }

  prove journal.credits[0].amount(is_beside_others)
      - ledger.debt_after(journal.charges, 0, is_beside_others).size
    <= saving(fates, 0)
  ledger.add_charges(journal.take_charges(), position)
  ledger.add_credits(journal.credits)
  ledger.entries[0].account(is_beside_others)
}

fn Entry.account(self, is_beside_others: Bool) -> Account {
  if is_beside_others { @beside_others } else { @beside_earlier }
}

spec fn Credit.amount(self, is_beside_others: Bool) -> Int {
  if is_beside_others { @beside_others } else { @beside_earlier }
}

// How much one of a rule's accounts has been credited since the `earlier` journal.
spec fn Journal.gain(self, earlier: Journal, rule: Int, is_beside_others: Bool) -> Int {
  (@credits.get(rule)?.amount(is_beside_others) else 0)
    - (earlier.credits.get(rule)?.amount(is_beside_others) else 0)
}

// Whether the effect went to this account of this rule, and to no other. `weigh` has only one rule,
// so it can't show that.
spec fn Journal.has_posted(
  self,
  earlier: Journal,
  rule: Int,
  is_beside_others: Bool,
  effect: Effect,
) -> Bool {
  Effect { was_right, is_right, edit_size, position } = effect
  charge = Charge { rule, is_beside_others, edit_size, position }
  @charges == earlier.charges + (if was_right and not is_right { [charge] } else { [] })
    and @credits.size == earlier.credits.size
    and every other in 0..@credits.size {
      every side: Bool {
        is_credited = other == rule and side == is_beside_others and is_right and not was_right
        @gain(earlier, other, side) == if is_credited { edit_size } else { 0 }
      }
    }
}

// What an account has been charged for its exceptions.
spec data Debt { size: Int, last_exception: Int }

spec fn Ledger.debt_after(self, charges: [Charge], rule: Int, is_beside_others: Bool) -> Debt {
  last = charges.last() else {
    account = @entries.get(rule)?.account(is_beside_others) else Account {}
    return Debt { size: account.exceptions, last_exception: account.last_exception }
  }

  earlier = @debt_after(charges[..charges.size - 1], rule, is_beside_others)
  if last.rule != rule or last.is_beside_others != is_beside_others { return earlier }
  position = @paired + last.position
  size = earlier.size + last.edit_size + gap_size(position - earlier.last_exception - 1)
  Debt { size, last_exception: position }
}

proof fn gaps_add_up(gap: Int, more: Int) {
  require 0 <= gap, 0 <= more, gap + more < Size.largest()

  claim gap_size(gap) <= gap_size(gap + more)
  claim gap_size(more) <= gap_size(gap + 1 + more) <= gap_size(gap) + gap_size(more)

  // An exception's step shortens the next gap, so that one needs no charge.
  format.a_shorter_gap_never_costs(more, gap + 1 + more)

  // A step that the rule removes makes the next gap longer, but by no more than it took itself.
  format.dropping_a_step_never_costs(gap, more, gap + 1 + more)
}
