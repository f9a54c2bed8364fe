import ./plain

fn names_in(header: Str) -> List<List<u8>> { header.words().map(name => copy name.bytes) }

// Gives each new column after the key as its old column's number, or as + if it's added.
fn matched(old_header: Str, new_header: Str) -> Text? {
  layout = try Layout.between(names_in(old_header), names_in(new_header))
  layout.sources.map(source => if source is :kept(column) { "{column}" } else { "+" }).join(" ")
}

test "columns match by name, byte for byte, and repeated names from the left" {
  expect matched("id surname given born town", "id given surname town country") == "2 1 4 +"
  expect matched("id a b", "id b c A") == "2 + +"
  expect matched("id x a x x", "id a x x") == "2 1 3"
  expect matched("id x a", "id a x x") == "2 1 +"
  expect matched("id a", "id") == "" and matched("id", "id a") == "+"
}

test "the first column stays the key, whatever its name" {
  expect matched("id a b", "a b id c") == "2 + +"
  expect matched("id a", "a id b") == "1 +"
}

test "a rename is only noticed where both columns are unmatched, and in the same position" {
  expect matched("id phone town", "id phone city post") == "1 2 +"
  expect matched("id town surname", "id surname region") == "2 +"
  expect matched("id a b c", "id c x a") == "3 2 1"
}

test "there's no layout without two headers, or if every column stays where it was" {
  expect matched("", "id a") is none and matched("id a", "") is none
  expect matched("id a a b", each("id a a b", "key a a b", "id a x y")) is none
}

test "dropping or adding a column doesn't reorder the others" {
  layout = Layout { old_count: 5, sources: [:added([]), :kept(2), :kept(4)] }
  expect layout.dropped() == [1, 3] and not layout.reorders()
  expect Layout { old_count: 3, sources: [:kept(2), :added([]), :kept(1)] }.reorders()
}

test "a job takes less of the old snapshot where the fills are long" {
  expect Layout { old_count: 9, sources: [:added("SE".bytes)] }.old_share(1000) == 1000
  long = Layout { old_count: 2, sources: List.filled(2, Source.added(List.filled(99, 'x'))) }
  expect long.old_share(1000) == 10 and long.old_share(1) == 1
}

type Name = a | b | c | d | e

test "columns are matched as in the plain version" (headers: [(Name, List<Name>); 2]) {
  names = headers.map(((key, others)) => ([key] + others).map(each => copy each.name.bytes))
  expected = plain.match_columns(names[0], names[1])
  if Layout.between(names[0], names[1]) is some(layout) {
    expect layout == expected
  } else {
    expect expected.sources == List.filled_by(names[0].size - 1, at => Source.kept(at + 1))
  }
}
