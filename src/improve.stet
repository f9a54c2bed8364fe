// Looks for a smaller patch than the first, where the estimates say that there is one. They only
// decide what's tried, and the sizes of real patches decide what's sent.
//
// The first patch weighs the rules from the best down, so a broad one can hide exact ones that
// would do better together. Weighing them a family at a time finds those. And where one change is
// sampled, its rules may be missed. A family that would do better if it had them is a lead.
import ./appraise { Prospect, proposed_rules }
import ./assemble { Totals }
import ./comparison { Comparison }
import ./discover
import ./families { Family, families_of, in_family_order }
import ./leads { max_leads }
import ./rules { Rule }

// More passes are only worth it to save one part in this many of a patch, leaving out its rules.
const worthwhile = 128

// One further survey is usual. This bounds the time.
const max_surveys = 4

// What a patch's rules for one column save, and the size of the edits that they replace.
type Yield { saving: Int = 0, edit_size: Int = 0 }

// A patch to beat.
type Benchmark { by_column: Map<Int, Yield>, rules: Set<Rule>, least_gain: Int }

fn Benchmark.new(totals: Totals) -> Benchmark {
  var by_column = Map<Int, Yield>(), rest = totals.patch_size
  for entry in totals.rules {
    edit sums = by_column.get_or_insert(entry.rule.column, Yield {})
    sums.saving += entry.saving()
    sums.edit_size += entry.replaced()
    rest -= entry.rule.size()
  }

  rules = Set.of(totals.rules.map(entry => entry.rule))
  Benchmark { by_column, rules, least_gain: rest.ceil_div(worthwhile) }
}

fn Benchmark.yield_of(self, column: Int) -> Yield { @by_column.get(column) else Yield {} }

// Whether the patch lacks some of a column's best family, which would do better. Savings leave out
// the steps that go with edits, so it's also better to replace more edits.
fn Benchmark.is_outdone(self, families: [Family], prospects: [Prospect]) -> Bool {
  var columns = Set<Int>()
  for family in families {
    if not columns.add(family.id.column) { continue }
    sent = @yield_of(family.id.column)
    if max(family.saving - sent.saving, family.edit_size - sent.edit_size) >= @least_gain
        and family.members.any(member => not @rules.has(prospects[member].rule)) {
      return true
    }
  }

  false
}

// Returns the families with the most potential, of those that might beat the patch with more rules.
// One that has been `followed` has to have grown since.
fn Benchmark.leads(
  self,
  families: [Family],
  prospects: [Prospect],
  followed: [Family],
) -> List<Family> {
  var by_column = Map<Int, List<(Int, Family)>>()
  for family in families {
    potential = family.potential(prospects)
    if potential > family.saving
        and potential - @yield_of(family.id.column).saving >= @least_gain
        and not followed.any(earlier => family.is_no_larger_than(earlier)) {
      by_column.get_or_insert(family.id.column, []).push((potential, family))
    }
  }

  by_column.values().flat_map(hopes => {
    hopes.sorted_by(each => -each.0).first_items(max_leads).map(each => each.1)
  })
}

// What has been tried so far. `has_reordered` is about the latest survey's prospects.
type History { surveys: Int = 0, followed: List<Family> = [], has_reordered: Bool = false }

// Weigh the rules in the order of these families, or survey again with these as the leads.
type Move = reorder(List<Family>) | follow(List<Family>)

// Returns none if nothing more is likely to beat `best`.
fn next_move(prospects: [Prospect], best: Totals, history: History) -> Move? {
  (benchmark, families) = (Benchmark(best), families_of(prospects))
  if not history.has_reordered and benchmark.is_outdone(families, prospects) {
    return :reorder(families)
  }

  if history.surveys == max_surveys { return none }
  hopeful = benchmark.leads(families, prospects, history.followed)
  if hopeful.is_empty() { none } else { :follow(hopeful) }
}

// Whether `best_rules` would try anything. `first` is the patch that the prospects gave, in their
// own order.
pub fn is_worth_trying(prospects: [Prospect], first: Totals) -> Bool {
  next_move(prospects, first, History {}) is not none
}

// Returns the rules of the smallest patch that it finds. `measure` gives the patch that has those
// of some rules that pay.
pub fn best_rules<E>(
  comparison: Comparison,
  take found: List<Prospect>,
  take first: Totals,
  measure: fn([Rule]) -> Totals fails E,
) -> List<Rule> {
  var prospects = found, best = first, history = History {}
  while next_move(prospects, best, history) is some(move) {
    match move {
      :reorder(families) => {
        history.has_reordered = true
        best = smaller(best, measure(in_family_order(prospects, families)))
      }
      :follow(hopeful) => {
        history.surveys += 1
        history.followed.extend(hopeful)
        history.has_reordered = false
        earlier_savings = prospects.sum(each => each.saving)
        leads = hopeful.map(each => each.lead(prospects))
        prospects = discover.follow(comparison, leads, history.surveys, prospects)

        // With no edits left, only a whole family is likely to do better.
        if best.edits > 0 and prospects.sum(each => each.saving) != earlier_savings {
          best = smaller(best, measure(proposed_rules(prospects)))
        }
      }
    }
  }

  best.rules.map(entry => entry.rule)
}

fn smaller(take best: Totals, take other: Totals) -> Totals {
  if other.patch_size < best.patch_size { other } else { best }
}
