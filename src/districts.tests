// Days on which some districts all get the same change. These are judged against a patch with a
// rule for each, and not by the plain version, which searches as the real one does.
import io
import system { FakeDisk }
import ./change { Change }
import ./comparison { Sizes }
import ./diff
import ./helpers { applied_in_jobs, comparison_of, set_rule }
import ./plain
import ./rules { Rule }

with Fs, Disk, FileInfo, FileControl = FakeDisk.new()

type Reform = merger | closure | stop | new_prefix | raise | flat_raise | cut_in_cents

fn Reform.change(self) -> Change {
  match self {
    :merger => :set("Lakeside".bytes)
    :closure => :set("closed".bytes)
    :stop => :set("0".bytes)
    :new_prefix => :replace_prefix("AB".bytes, "CD".bytes)
    :raise | :flat_raise => :add(35)
    :cut_in_cents => :add_units(2, -1275)
  }
}

// A value that the reform changes, and one that it leaves as it is.
fn Reform.values(self, key: Int) -> (Text, Text) {
  number = 1000 + key * 7919 % 9001
  match self {
    :merger => ("", "")
    :closure => ("open", "closed")
    :stop => ("500", "0")
    :new_prefix => ("AB{number}", "EF{number}")
    :raise => ("{number}", "")
    :flat_raise => ("1180", "")
    :cut_in_cents => ("{number}.{(key % 100).zero_pad(2)}", "")
  }
}

// `services` says which of two offices, and which of two schools, serves each third of it.
data District { name: Text, people: Int, is_reformed: Bool, services: [[Bool; 2]; 3] }

// After each person come `spacing - 1` whom the reform leaves alone, unless it's a merger.
fn expect_a_rule_for_each(districts: [District], reform: Reform, spacing: Int, is_scattered: Bool) {
  var people = List<(Int, Int)>()
  for at, district in districts {
    for turn in 0..district.people * spacing { people.push((turn, at)) }
  }

  if is_scattered { people.sort() }
  column = if reform is :merger { 1 } else { 2 }
  var old_text = "id,district,value,office,school\n", new_text = copy old_text
  for key, (turn, at) in people {
    (district, (affected, unaffected)) = (districts[at], reform.values(key))
    [is_north, is_hill] = district.services[turn / spacing % 3]
    var fields: List<Text> = [
      key.zero_pad(5),
      district.name,
      if turn % spacing == 0 { affected } else { unaffected },
      if is_north { "North" } else { "Southgate" },
      if is_hill { "Hillcrest" } else { "Mill" },
    ]

    old_text.add("{fields.join(",")}\n")
    var value = List<u8>()
    if district.is_reformed and reform.change().rewrite(fields[column], edit value) {
      fields[column] = value.utf8_lossy()
    }

    new_text.add("{fields.join(",")}\n")
  }

  rules = districts
    .filter(each => each.is_reformed)
    .map(each => Rule { ..set_rule(1, each.name, column, ""), change: reform.change() })

  totals = diff.save_patch(comparison_of(old_text, new_text, Sizes {}), "saved")
  unchanged = plain.encode(old_text, old_text, [])
  expect totals.patch_size <= unchanged.bytes.size + rules.sum(rule => rule.size())
  expect applied_in_jobs(old_text, io.read("saved"), 1 << 12) == new_text.bytes
}

type NameSize = Int where 0 <= it <= 9
type People = Int where 12 <= it <= 30

test "a patch is no larger than with a rule for each district, whatever overlaps them" (
  drawn: List<(NameSize, People, Bool, [[Bool; 2]; 3])>,
  reform: Reform,
  is_scattered: Bool,
) {
  var districts = List<District>()
  for at, (name_size, people, is_reformed, services) in drawn.first_items(6) {
    districts.push(District { name: "{"x".repeat(name_size)}{at}", people, is_reformed, services })
  }

  expect_a_rule_for_each(districts, reform, 1, is_scattered)
}

// Each has so many changed fields that only a sample get a vote. One district in `period` is left
// alone, and one place has more districts than can get a close look at first.
table Place | first_size: Int | size: Int | count: Int | period: Int {
  capital   | 6000            | 16        | 60         | 3
  villages  | 16              | 16        | 600        | 2
  towns     | 120             | 120       | 40         | 20
}

test "a patch is no larger than with a rule for each district, however many and wherever they are" {
  set_time_limit(120s)
  (place, reform) = (each(Place.all), each(Reform.all))
  (spacing, is_scattered) = each((1, false), (3, false), (3, true))
  districts = List.filled_by(place.count, at => District {
    name: "D{at}",
    people: if at == 0 { place.first_size } else { place.size },
    is_reformed: at % place.period != 1,
    services: [[false; 2]; 3],
  })

  expect_a_rule_for_each(districts, reform, spacing, is_scattered)
}
