// What `diff` says of the rules that it sends.
import server/scenarios { CommandResult, read_file, run_command, write_file }
import ../helpers { register }
import ./scenes { expect_summary, with_tool }

// Makes a snapshot with these allowances. All but the people in `employed` are retired.
fn pensions(separator: Str, employed: [Int], allowances: Str) -> Text {
  var text = "id{separator}status{separator}allowance\n"
  for at, allowance in allowances.split(' ').list() {
    status = if employed.has(at + 1) { "employed" } else { "retired" }
    text.add("{(at + 1).zero_pad(2)}{separator}{status}{separator}{allowance}\n")
  }

  text
}

// Makes 20 records, in which each run of five has three from the first ward.
fn two_wards(first: Str, second: Str) -> Text {
  lines =
    List.filled_by(20, i => "{(i + 1).zero_pad(2)}|{if i % 5 < 3 { first } else { second }}\n")
  "id|ward\n" + lines.join("")
}

test "diff describes each rule" with scenarios {
  with_tool(() => {
    write_file("old", register("id,ward,code,", 60, i => {
      "{["North", "South", "West"][i % 3]},A{100 + i},{100 + i}"
    }))

    write_file("new", register("id,ward,code,", 60, i => match i % 3 {
      0 => "{if i == 3 { "North" } else { "Harbour\t" }},A{100 + i},{100 + i}"
      1 => "South,BC{100 + i},{100 + i}"
      else => "West,A{100 + i},{i}"
    }))

    expect run_command("diff old new patch").stdout.lines() == [
      `where ward is "North", set ward to "Harbour�" (19 records, 1 exception)`,
      `where ward is "South", start code with "BC" in place of "A" (20 records, 0 exceptions)`,
      `where ward is "West", subtract 100 from column 4 (20 records, 0 exceptions)`,
      "3 rules, 1 edited record, 0 arrivals, 0 removals: 77 bytes",
    ]

    expect run_command("apply old patch out") == CommandResult {}
    expect read_file("out") == read_file("new")
    expect run_command("diff old new patch --no-rules").stdout.starts_with("0 rules, 59 edited")
  })
}

test "a raise with cents is one rule" with scenarios {
  before = "1180.50 210.00 964.75 2263.02 1029.67 88.10 0.00 1777.81 1342.19 1995.94 871.38 1456.66"
  after =
    "1216.00 210.00 1000.25 2298.52 1065.17 88.10 35.50 1813.31 1377.69 2031.44 906.88 1492.16"
  expect_summary(pensions(",", [2, 6], before), pensions(",", [2, 6], after), [
    `where status is "retired", add 35.50 to allowance (10 records, 0 exceptions)`,
    "1 rule, 0 edited records, 0 arrivals, 0 removals: 45 bytes",
  ])
}

test "a raise to whole amounts is one rule, which takes a byte more if they're quoted"
    with scenarios {
  (quote, size) = each(("", 43), ("\"", 44))
  snapshots = [
    "1180 210 964 2263 1029 88 0 1777 1342 1995 871 1456",
    "1215 210 999 2298 1064 88 35 1812 1377 2030 906 1491",
  ].map(day => pensions(",", [2, 6], day.words().map(each => "{quote}{each}{quote}").join(" ")))

  expect_summary(snapshots[0], snapshots[1], [
    `where status is "retired", add 35 to allowance (10 records, 0 exceptions)`,
    "1 rule, 0 edited records, 0 arrivals, 0 removals: {size} bytes",
  ])
}

test "a cut keeps a decimal comma, and passes over what isn't such an amount" with scenarios {
  before = "1180,50 210,00 12,75 12,50 -3,04  1004,31 640,5 777,18 13,03 2263,92 007,50 358,47"
    + " 1826,69 -0,00 509,86 1411,11 96,34"
  after = "1167,75 210,00 0,00 -0,25 -15,79  991,56 640,5 777,18 0,28 2251,17 007,50 345,72"
    + " 1813,94 -0,00 497,11 1398,36 83,59"
  expect_summary(pensions(";", [2], before), pensions(";", [2], after), [
    `where status is "retired", subtract 12.75 from allowance (12 records, 1 exception)`,
    "1 rule, 1 edited record, 0 arrivals, 0 removals: 48 bytes",
  ])
}

test "two wards can swap names, since rules test only old values" with scenarios {
  expect_summary(two_wards("Harbour", "Uplands"), two_wards("Uplands", "Harbour"), [
    `where ward is "Harbour", set ward to "Uplands" (12 records, 0 exceptions)`,
    `where ward is "Uplands", set ward to "Harbour" (8 records, 0 exceptions)`,
    "2 rules, 0 edited records, 0 arrivals, 0 removals: 69 bytes",
  ])
}

test "a new prefix may be longer than the old, in a column that has no name" with scenarios {
  lines = List.filled_by(16, i => {
    town = if i % 4 < 3 { "Elmwick" } else { "Oakham" }
    "{(i + 1).zero_pad(2)},{town},AB{1000 + 613 * i % 9000}\n"
  })

  before = "id,town,\n" + lines.join("")
  expect_summary(before, before.replace("Elmwick,AB", "Elmwick,XYZ"), [
    `where town is "Elmwick", start column 3 with "XYZ" in place of "AB" (12 records, 0 exceptions)`,
    "1 rule, 0 edited records, 0 arrivals, 0 removals: 49 bytes",
  ])
}
