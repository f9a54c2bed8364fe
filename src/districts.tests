// Days on which some districts, or wards, get a change that the others don't.
import io
import system { FakeDisk }
import ./appraise { proposed_rules }
import ./change { Change }
import ./comparison { Sizes }
import ./diff
import ./discover { propose_rules }
import ./helpers {
  applied, applied_in_jobs, comparison_of, register, rules_between, set_rule, test_sizes,
  ward_names,
}
import ./plain
import ./plain_search
import ./rules { Rule }
import ./survey { well_known }

with Fs, Disk, FileInfo, FileControl = FakeDisk.new()

// Each ward has three zones, which could explain its changes too, but less well.
fn wards(name: fn(Int) -> Text) -> Text { register("id,a,b", 120, i => "zone {i % 9},{name(i)}") }
fn old_wards() -> Text { wards(i => ward_names[i % 3]) }

test "a renamed district is one rule, despite its exceptions" {
  renamed = wards(i => if i % 3 == 0 and i != 30 { "Quayside" } else { ward_names[i % 3] })
  expect rules_between(old_wards(), renamed) == [set_rule(2, "Harbour", 2, "Quayside")]
}

test "districts can pass their names around" {
  rules = rules_between(old_wards(), wards(i => ward_names[(i + 1) % 3]))
  expect rules.size == 3
  for i, name in ward_names {
    expect rules.has(set_rule(2, name, 2, ward_names[(i + 1) % 3]))
  }
}

test "a narrow rule can override a broad one, as when a district is split" {
  split = wards(i => if i % 9 == 0 {
    "Docks"
  } else if i % 3 == 0 {
    "Quayside"
  } else {
    ward_names[i % 3]
  })

  expect rules_between(old_wards(), split)
    == [set_rule(2, "Harbour", 2, "Quayside"), set_rule(1, "zone 0", 2, "Docks")]
}

test "scattered changes are left as edits" {
  moved = wards(i => if i % 31 == 0 { "Quayside" } else { ward_names[i % 3] })
  expect rules_between(old_wards(), moved) == [] and rules_between(moved, moved) == []
}

fn two_wards(base: Int) -> Text {
  register("id,a,b", 120, i => {
    "{ward_names[i % 2]},{if i % 2 == 0 or i % 6 == 1 { "{base + 7 * i}" } else { "" }}"
  })
}

test "a rule for one ward doesn't hide the same change in another, where few have an allowance" {
  (before, raised) = (two_wards(1100), two_wards(1135))
  expect rules_between(before, raised).map(rule => (rule.condition.value.utf8_lossy(), rule.change))
    == [("Harbour", :add(35)), ("Old Town", :add(35))]
}

// A third of each ward are retired, and only they have an allowance.
fn pensions(raise_in_harbour: Int) -> Text {
  register("id,a,b", 120, i => {
    amount = 1100 + 7 * i + if i % 2 == 0 { raise_in_harbour } else { 0 }
    "{ward_names[i % 2]},{if i % 6 < 2 { "retired,{amount}" } else { "employed," }}"
  })
}

test "a rule that has many exceptions doesn't hide one that has none" {
  expect rules_between(pensions(0), pensions(3535))
    == [Rule { ..set_rule(1, "Harbour", 3, ""), change: :add(3535) }]
}

// One office and one school each serve all of Elmwick, and a different third of Ashford.
fn merging_districts(is_merged: Bool) -> Text {
  register("id,district,office,school", 300, i => {
    k = i % 100
    district = if k >= 43 {
      "Oakham"
    } else if is_merged {
      "Lakeside"
    } else if k < 40 {
      "Elmwick"
    } else {
      "Ashford"
    }

    office = if k <= 40 { "North" } else { "South" }
    "{district},{office},{if k < 40 or k == 41 { "Hill" } else { "Mill" }}"
  })
}

test "a renamed district gets a rule, though other columns overlap it" {
  (before, after) = (merging_districts(false), merging_districts(true))
  rules = rules_between(before, after)
  expect rules.size == 2 and helpers.encoded(before, after, rules).1.edits == 0
}

test "a broad rule doesn't hide exact ones" {
  districts = ["A", "A", "A", "B", "B", "C", "D", "E"]
  before = register("id,district,status", 80, i => "{districts[i % districts.size]},open")
  after = before.replace("A,open", "A,closed").replace("B,open", "B,closed")
  expect rules_between(before, after)
    == [set_rule(1, "A", 2, "closed"), set_rule(1, "B", 2, "closed")]
  expect io.read("saved").size == 56
}

test "a district's rule isn't hidden by a longer one for its office" {
  var records = List<Text>()
  records.grow_by(6, "Elmwick,Northgate,Hillcrest")
  for served_by in ["Northgate,Millbrook", "Southgate,Hillcrest", "Southgate,Millbrook"] {
    records.push("Ashford,{served_by}")
  }

  records.grow_by(3, "Oakham,Southgate,Millbrook")
  before = register("id,district,office,school", 60, i => records[i % records.size])
  after = before.replace("Elmwick", "Lakeside").replace("Ashford", "Lakeside")
  expect rules_between(before, after)
    == [set_rule(1, "Elmwick", 1, "Lakeside"), set_rule(1, "Ashford", 1, "Lakeside")]
  expect io.read("saved").size == 72
}

test "a broad rule with exceptions is sent just where that's smaller than exact ones" {
  closed_zones = each(1..=9)
  before = register("id,a,b", 120, i => "zone {i % 9},open")
  after = register("id,a,b", 120, i => {
    "zone {i % 9},{if i % 9 < closed_zones { "closed" } else { "open" }}"
  })

  broad: List<Rule> = [set_rule(2, "open", 2, "closed")]
  exact = List.filled_by(closed_zones, zone => set_rule(1, "zone {zone}", 2, "closed"))
  sizes = [rules_between(before, after), broad, exact].map(rules => {
    plain.encode(before, after, rules).bytes.size
  })

  expect sizes[0] == min(sizes[1], sizes[2])
}

// The first district makes the change well known, and the small ones after it are seldom sampled.
// Every other amount is quoted.
fn late_districts(is_raised: Bool) -> Text {
  lines = List.filled_by(3 * well_known + 240, i => {
    district = max(i - 3 * well_known, 0) / 6
    amount = 1100 + if is_raised and district % 2 == 0 { 12_345 } else { 0 }
    "{10_000 + i},D{district},{if i % 2 == 0 { "\"{amount}\"" } else { "{amount}" }}\n"
  })

  "id,district,allowance\n" + lines.join("")
}

test "rules that the sample missed are found as in the plain version" {
  set_time_limit(120s)
  (before, after) = (late_districts(false), late_districts(true))
  comparison = comparison_of(before, after, test_sizes[1])
  proposed = proposed_rules(propose_rules(comparison).prospects)
  totals = diff.save_patch(comparison, "saved")
  expect totals.rules.any(entry => not proposed.has(entry.rule))
  expect io.read("saved") == plain_search.diff(before, after).bytes
  expect applied(before, io.read("saved")) == after
}

// One in three is open, and all but one of 18 districts close.
fn few_open(is_closed: Bool) -> Text {
  lines = List.filled_by(18 * 3 * 90, i => {
    is_open = i / 18 % 3 == 0 and (i % 18 == 0 or not is_closed)
    "{1000 + i},{i % 18},{if is_open { "open" } else { "closed" }}\n"
  })

  "id,district,status\n" + lines.join("")
}

test "a nearly exact rule doesn't hide exact ones that leave most of their records alone" {
  set_time_limit(120s)
  (before, after) = (few_open(false), few_open(true))
  totals = diff.save_patch(comparison_of(before, after, test_sizes[1]), "saved")
  expect totals.rules.size == 17 and totals.edits == 0
  expect io.read("saved") == plain_search.diff(before, after).bytes
}

// The plain version searches as the real one does, and so misses the same rules. The tests below
// judge by the patch alone.

type Reform =
  | merger
  | closure
  | stop
  | withdrawal
  | new_prefix
  | raise
  | raise_among_words
  | flat_raise
  | cut_in_cents

fn Reform.change(self) -> Change {
  match self {
    :merger => :set("Lakeside".bytes)
    :closure => :set("closed".bytes)
    :stop => :set("0".bytes)
    :withdrawal => :set("none".bytes)
    :new_prefix => :replace_prefix("AB".bytes, "CD".bytes)
    :raise | :raise_among_words | :flat_raise => :add(35)
    :cut_in_cents => :add_units(2, -1275)
  }
}

// A value that the reform changes, and one that it leaves as it is.
fn Reform.values(self, number: Int) -> (Text, Text) {
  match self {
    :merger => ("", "")
    :closure => ("open", "closed")
    :stop => ("500", "0")
    :withdrawal => ("{number}", "none")
    :new_prefix => ("AB{number}", "EF{number}")
    :raise => ("{number}", "")
    :raise_among_words => ("{number}", "n/a")
    :flat_raise => ("1180", "")
    :cut_in_cents => ("{number}.{(number % 100).zero_pad(2)}", "")
  }
}

fn Reform.applied_to(self, value: Str) -> Text {
  var changed = List<u8>()
  if @change().rewrite(value, edit changed) { changed.utf8_lossy() } else { value }
}

test "many records that change alike are one rule, however many others meet its condition" {
  set_time_limit(120s)
  reform = each<Reform>(:withdrawal, :new_prefix, :raise_among_words)
  (spacing, exceptions, has_zones) = (each(1..=12), each(0..=2), each(false, true))
  var old_text = "id,ward,zone,value\n", new_text = "id,ward,zone,value\n"
  for i in 0..2 * 30 * spacing {
    (ward, turn) = (i % 2, i / 2)
    (affected, unaffected) = reform.values(1000 + 7 * i)
    before = if turn % spacing == 0 { affected } else { unaffected }
    is_changed = ward == 0 and turn % spacing == 0 and turn / spacing >= exceptions
    start = "{1000 + i},{ward_names[ward]},{if has_zones { turn % 7 } else { 0 }}"
    old_text.add("{start},{before}\n")
    new_text.add("{start},{if is_changed { reform.applied_to(before) } else { before }}\n")
  }

  totals = diff.save_patch(comparison_of(old_text, new_text, test_sizes[2]), "saved")
  expect totals.rules.size == 1 and totals.edits == exceptions
  expect applied(old_text, io.read("saved")) == new_text
}

// `services` says which of two offices, and which of two schools, serves each third of it.
data District { name: Text, people: Int, is_reformed: Bool, services: [[Bool; 2]; 3] }

// After each person come `spacing - 1` whom the reform leaves alone, unless it's a merger.
fn expect_a_rule_for_each(districts: [District], reform: Reform, spacing: Int, is_scattered: Bool) {
  var people = List<(Int, Int)>()
  for at, district in districts {
    for turn in 0..district.people * spacing { people.push((turn, at)) }
  }

  if is_scattered { people.sort() }
  column = if reform is :merger { 1 } else { 2 }
  var old_text = "id,district,value,office,school\n", new_text = copy old_text
  for key, (turn, at) in people {
    (district, (affected, unaffected)) = (districts[at], reform.values(1000 + key * 7919 % 9001))
    [is_north, is_hill] = district.services[turn / spacing % 3]
    var fields: List<Text> = [
      key.zero_pad(5),
      district.name,
      if turn % spacing == 0 { affected } else { unaffected },
      if is_north { "North" } else { "Southgate" },
      if is_hill { "Hillcrest" } else { "Mill" },
    ]

    old_text.add("{fields.join(",")}\n")
    if district.is_reformed { fields[column] = reform.applied_to(fields[column]) }
    new_text.add("{fields.join(",")}\n")
  }

  rules = districts
    .filter(each => each.is_reformed)
    .map(each => Rule { ..set_rule(1, each.name, column, ""), change: reform.change() })

  totals = diff.save_patch(comparison_of(old_text, new_text, Sizes {}), "saved")
  unchanged = plain.encode(old_text, old_text, [])
  expect totals.patch_size <= unchanged.bytes.size + rules.sum(rule => rule.size())
  expect applied_in_jobs(old_text, io.read("saved"), 1 << 12) == new_text.bytes
}

type NameSize = Int where 0 <= it <= 9
type People = Int where 12 <= it <= 30

test "a patch is no larger than with a rule for each district, whatever overlaps them" (
  drawn: List<(NameSize, People, Bool, [[Bool; 2]; 3])>,
  reform: Reform,
  is_scattered: Bool,
) {
  var districts = List<District>()
  for at, (name_size, people, is_reformed, services) in drawn.first_items(6) {
    districts.push(District { name: "{"x".repeat(name_size)}{at}", people, is_reformed, services })
  }

  expect_a_rule_for_each(districts, reform, 1, is_scattered)
}

// Each has so many changed fields that only a sample get a vote. One district in `period` is left
// alone, and one place has more districts than can get a close look at first.
table Place | first_size: Int | size: Int | count: Int | period: Int {
  capital   | 6000            | 16        | 60         | 3
  villages  | 16              | 16        | 600        | 2
  towns     | 120             | 120       | 40         | 20
}

test "a patch is no larger than with a rule for each district, however many and wherever they are" {
  set_time_limit(120s)
  (place, reform) = (each(Place.all), each(Reform.all))
  (spacing, is_scattered) = each((1, false), (3, false), (3, true))
  districts = List.filled_by(place.count, at => District {
    name: "D{at}",
    people: if at == 0 { place.first_size } else { place.size },
    is_reformed: at % place.period != 1,
    services: [[false; 2]; 3],
  })

  expect_a_rule_for_each(districts, reform, spacing, is_scattered)
}
