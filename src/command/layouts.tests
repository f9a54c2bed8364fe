// What `diff` sends, and says, when the columns change.
import server/scenarios
import ../helpers { register }
import ./scenes { expect_summary, rearranged, townsfolk }

test "columns that are dropped, added and moved are one layout" with scenarios {
  expect_summary(townsfolk, rearranged, [
    "drop column born",
    `add column country, filled with "SE"`,
    "reorder the columns",
    "0 rules, 2 edited records, 0 arrivals, 0 removals: 55 bytes",
  ])
}

test "--no-layout forbids one" with scenarios {
  summary = "0 rules, 7 edited records, 0 arrivals, 0 removals: 217 bytes"
  expect_summary(townsfolk, rearranged, [summary], "--no-layout")
}

test "a rule may test a dropped column, and set an added one" with scenarios {
  before = """
    id,town,surname
    01,Northby,Berg
    02,Southby,Holm
    03,Northby,Lind
    04,Elmwick,Dahl
    05,Southby,Wall
    06,Northby,Ryd
    07,Southby,Ek
    08,Elmwick,Falk
    09,Northby,Sand
    10,Southby,Moberg
    11,Northby,Tell
    12,Southby,Varg

    """
  after = """
    id,surname,region
    01,Berg,inland
    02,Holm,coast
    03,Lind,inland
    04,Dahl,inland
    05,Wall,coast
    06,Ryd,inland
    07,Ek,coast
    08,Falk,inland
    09,Sand,inland
    10,Moberg,coast
    11,Tell,inland
    12,Varg,coast

    """
  expect_summary(before, after, [
    "drop column town",
    `add column region, filled with "inland"`,
    `where town is "Southby", set region to "coast" (5 records, 0 exceptions)`,
    "1 rule, 1 edited record, 0 arrivals, 0 removals: 68 bytes",
  ])
}

test "a layout needs no rules, and follows repeated names and a rename" with scenarios {
  before = """
    id,phone,phone,town
    01,555-0101,555-0917,Northby
    02,555-0234,555-0862,Elmwick
    03,deceased
    04,555-0376,555-0743,Ashford
    05,555-0458,555-0629,Oakham
    06,555-0582,555-0014,Millby

    """
  after = """
    id,phone,phone,city,post
    01,555-0101,555-0917,Northby,yes
    02,555-0234,555-0862,Elmwick,
    03,deceased
    04,555-0376,555-0743,Ashford,yes
    05,555-0458,555-0629,Oakham,yes
    06,555-0582,555-0014,Millby,

    """
  expect_summary(
    before,
    after,
    [
      `add column post, filled with ""`,
      "0 rules, 4 edited records, 0 arrivals, 0 removals: 69 bytes",
    ],
    "--no-rules",
  )
}

test "correcting two swapped names is one edit" with scenarios {
  expect_summary(townsfolk, townsfolk.replace("surname,given", "given,surname"), [
    "0 rules, 1 edited record, 0 arrivals, 0 removals: 48 bytes",
  ])
}

test "a renamed column is tested by its old name only where there's a layout" with scenarios {
  before = register("id,ward,code,", 60, i => "{["North", "South"][i % 2]},A{i},x")
  renamed = before.replace("ward", "area").replace("North", "Harbour")
  (after, columns, tested, size) = each(
    (copy renamed, "", "area", 56),
    (renamed.replace(",code,", ",code").replace(",x", ""), "drop column 4\n", "ward", 60),
  )

  expect_summary(before, after, [
    "{columns}where {tested} is \"North\", set area to \"Harbour\" (30 records, 0 exceptions)",
    "1 rule, 1 edited record, 0 arrivals, 0 removals: {size} bytes",
  ])
}

test "dropped columns are listed in the old order, and added ones in the new" with scenarios {
  before = "id;z;y;a;b\n" + List.filled_by(9, i => "{i};z;y;a{i};b{i}\n").join("")
  after = "id;a;b;x;w\n" + List.filled_by(9, i => "{i};a{i};b{i};\"1;2\";\t\n").join("")
  expect_summary(before, after, [
    "drop column z",
    "drop column y",
    `add column x, filled with ""1;2""`,
    `add column w, filled with "�"`,
    "0 rules, 1 edited record, 0 arrivals, 0 removals: 52 bytes",
  ])
}
