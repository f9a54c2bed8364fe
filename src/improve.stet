// Looks for a smaller patch than the first, where the estimates say that there is one. They only
// decide what's tried, and the sizes of real patches decide what's sent.
//
// The first patch weighs the rules from the best down, so a broad one can hide exact ones that
// would do better together. Weighing them a family at a time finds those.
import ./assemble { Totals }
import ./discover { Prospect }
import ./families { Family, families_of, in_family_order }
import ./rules { Rule }

// More passes are only worth it to save one part in this many of a patch, leaving out its rules.
const worthwhile = 128

// What a patch's rules for one column save, and the size of the edits that they replace.
type Yield { saving: Int = 0, edit_size: Int = 0 }

// A patch to beat.
type Benchmark { by_column: Map<Int, Yield>, rules: Set<Rule>, least_gain: Int }

fn Benchmark.new(totals: Totals) -> Benchmark {
  var by_column = Map<Int, Yield>(), rest = totals.patch_size
  for entry in totals.rules {
    edit sums = by_column.get_or_insert(entry.rule.column, Yield {})
    sums.saving += entry.saving()
    sums.edit_size += entry.replaced()
    rest -= entry.rule.size()
  }

  rules = Set.of(totals.rules.map(entry => entry.rule))
  Benchmark { by_column, rules, least_gain: rest.ceil_div(worthwhile) }
}

fn Benchmark.yield_of(self, column: Int) -> Yield { @by_column.get(column) else Yield {} }

// Whether the patch lacks some of a column's best family, which would do better. Savings leave out
// the steps that go with edits, so it's also better to replace more edits.
fn Benchmark.is_outdone(self, families: [Family], prospects: [Prospect]) -> Bool {
  var columns = Set<Int>()
  for family in families {
    if not columns.add(family.column) { continue }
    sent = @yield_of(family.column)
    if max(family.saving - sent.saving, family.edit_size - sent.edit_size) >= @least_gain
        and family.members.any(member => not @rules.has(prospects[member].rule)) {
      return true
    }
  }

  false
}

// `first` is the patch that the prospects gave, in their own order.
pub fn is_worth_trying(prospects: [Prospect], first: Totals) -> Bool {
  Benchmark(first).is_outdone(families_of(prospects), prospects)
}

// Returns the rules of the smallest patch that it finds. `measure` gives the patch that has those
// of some rules that pay.
pub fn best_rules<E>(
  prospects: [Prospect],
  take first: Totals,
  measure: fn([Rule]) -> Totals fails E,
) -> List<Rule> {
  best = smaller(first, measure(in_family_order(prospects, families_of(prospects))))
  best.rules.map(entry => entry.rule)
}

fn smaller(take best: Totals, take other: Totals) -> Totals {
  if other.patch_size < best.patch_size { other } else { best }
}
