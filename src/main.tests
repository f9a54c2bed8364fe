// These tests run the real main on a simulated machine.
import file_details
import io
import unix { SignalKind }
import server/scenarios {
  CommandResult, check_all_or_nothing, check_concurrent, read_file, run_command, write_file,
}
import ./helpers { register }

const monday = "id;name;ward\n1;Ada;North\n2;Bo;North\n3;Cy;South\n"
const tuesday = "id;name;ward\n1;Ada;South\n3;Cy;South\n4;Di;North\n"

fn with_tool(scene: fn()) {
  scenarios.run(main, autostart: false, files: [("old", monday), ("new", tuesday)], scene)
}

fn with_patch(scene: fn()) {
  with_tool(() => {
    expect run_command("diff old new patch").exit_code == 0
    expect run_command("diff new old undo").exit_code == 0
    scene()
  })
}

fn refusal(exit_code: Int, message: Str) -> CommandResult {
  CommandResult { exit_code, stderr: "regdelta: {message}\n" }
}

test "diff and then apply" with scenarios {
  with_tool(() => {
    expect run_command("diff old new patch")
      == CommandResult { stdout: "0 rules, 1 edited record, 1 arrival, 1 removal: 52 bytes\n" }
    expect run_command("apply old patch out") == CommandResult {}
    expect run_command("apply - patch piped", input: monday) == CommandResult {}
    expect run_command("apply old patch old") == CommandResult {}
    for name in ["out", "piped", "old"] { expect read_file(name) == tuesday }
  })
}

test "tabs and numeric keys, and a patch that's checked without saving anything" with scenarios {
  with_tool(() => {
    write_file("old", "id\tname\n8\tAho\n9\tBerg\n10\tDahl\n")
    write_file("new", "id\tname\n9\tBerg\n10\tDahlin\n11\tEk\n")
    expect run_command("diff old new patch --numeric")
      == CommandResult { stdout: "0 rules, 1 edited record, 1 arrival, 1 removal: 46 bytes\n" }
    earlier = all_files()
    expect run_command("apply new patch out")
      == refusal(1, "the patch was made from a different snapshot")
    expect run_command("apply old patch /dev/null") == CommandResult {}
    expect all_files() == earlier
  })
}

test "diff describes each rule" with scenarios {
  with_tool(() => {
    write_file("old", register("id,ward,code,", 60, i => {
      "{["North", "South", "West"][i % 3]},A{100 + i},{100 + i}"
    }))

    write_file("new", register("id,ward,code,", 60, i => match i % 3 {
      0 => "{if i == 3 { "North" } else { "Harbour\t" }},A{100 + i},{100 + i}"
      1 => "South,BC{100 + i},{100 + i}"
      else => "West,A{100 + i},{i}"
    }))

    expect run_command("diff old new patch").stdout.lines() == [
      `where ward is "North", set ward to "Harbour�" (19 records, 1 exception)`,
      `where ward is "South", start code with "BC" in place of "A" (20 records, 0 exceptions)`,
      `where ward is "West", subtract 100 from column 4 (20 records, 0 exceptions)`,
      "3 rules, 1 edited record, 0 arrivals, 0 removals: 77 bytes",
    ]

    expect run_command("apply old patch out") == CommandResult {}
    expect read_file("out") == read_file("new")
    expect run_command("diff old new patch --no-rules").stdout.starts_with("0 rules, 59 edited")
  })
}

// Makes a snapshot with these allowances. All but the people in `employed` are retired.
fn pensions(separator: Str, employed: [Int], allowances: Str) -> Text {
  var text = "id{separator}status{separator}allowance\n"
  for at, allowance in allowances.split(' ').list() {
    status = if employed.has(at + 1) { "employed" } else { "retired" }
    text.add("{(at + 1).zero_pad(2)}{separator}{status}{separator}{allowance}\n")
  }

  text
}

fn expect_summary(before: Str, after: Str, summary: [Str], options: Str = "") {
  with_tool(() => {
    write_file("old", before)
    write_file("new", after)
    expect run_command("diff old new patch {options}")
      == CommandResult { stdout: summary.join("\n") + "\n" }
    expect run_command("apply old patch out") == CommandResult {} and read_file("out") == after

    // A patch with no changes has one step, which passes on every line. Its first byte has room for
    // a gap of 31.
    size = if after.lines().size < 32 { 31 } else { 32 }
    expect run_command("diff new out nothing").stdout
      == "0 rules, 0 edited records, 0 arrivals, 0 removals: {size} bytes\n"
  })
}

test "a raise with cents is one rule" with scenarios {
  before = "1180.50 210.00 964.75 2263.02 1029.67 88.10 0.00 1777.81 1342.19 1995.94 871.38 1456.66"
  after =
    "1216.00 210.00 1000.25 2298.52 1065.17 88.10 35.50 1813.31 1377.69 2031.44 906.88 1492.16"
  expect_summary(pensions(",", [2, 6], before), pensions(",", [2, 6], after), [
    `where status is "retired", add 35.50 to allowance (10 records, 0 exceptions)`,
    "1 rule, 0 edited records, 0 arrivals, 0 removals: 45 bytes",
  ])
}

test "a raise to whole amounts is one rule, which takes a byte more if they're quoted"
    with scenarios {
  (quote, size) = each(("", 43), ("\"", 44))
  snapshots = [
    "1180 210 964 2263 1029 88 0 1777 1342 1995 871 1456",
    "1215 210 999 2298 1064 88 35 1812 1377 2030 906 1491",
  ].map(day => pensions(",", [2, 6], day.words().map(each => "{quote}{each}{quote}").join(" ")))

  expect_summary(snapshots[0], snapshots[1], [
    `where status is "retired", add 35 to allowance (10 records, 0 exceptions)`,
    "1 rule, 0 edited records, 0 arrivals, 0 removals: {size} bytes",
  ])
}

test "a cut keeps a decimal comma, and passes over what isn't such an amount" with scenarios {
  before = "1180,50 210,00 12,75 12,50 -3,04  1004,31 640,5 777,18 13,03 2263,92 007,50 358,47"
    + " 1826,69 -0,00 509,86 1411,11 96,34"
  after = "1167,75 210,00 0,00 -0,25 -15,79  991,56 640,5 777,18 0,28 2251,17 007,50 345,72"
    + " 1813,94 -0,00 497,11 1398,36 83,59"
  expect_summary(pensions(";", [2], before), pensions(";", [2], after), [
    `where status is "retired", subtract 12.75 from allowance (12 records, 1 exception)`,
    "1 rule, 1 edited record, 0 arrivals, 0 removals: 48 bytes",
  ])
}

// Makes 20 records, in which each run of five has three from the first ward.
fn two_wards(first: Str, second: Str) -> Text {
  lines =
    List.filled_by(20, i => "{(i + 1).zero_pad(2)}|{if i % 5 < 3 { first } else { second }}\n")
  "id|ward\n" + lines.join("")
}

test "two wards can swap names, since rules test only old values" with scenarios {
  expect_summary(two_wards("Harbour", "Uplands"), two_wards("Uplands", "Harbour"), [
    `where ward is "Harbour", set ward to "Uplands" (12 records, 0 exceptions)`,
    `where ward is "Uplands", set ward to "Harbour" (8 records, 0 exceptions)`,
    "2 rules, 0 edited records, 0 arrivals, 0 removals: 69 bytes",
  ])
}

test "a new prefix may be longer than the old, in a column that has no name" with scenarios {
  lines = List.filled_by(16, i => {
    town = if i % 4 < 3 { "Elmwick" } else { "Oakham" }
    "{(i + 1).zero_pad(2)},{town},AB{1000 + 613 * i % 9000}\n"
  })

  before = "id,town,\n" + lines.join("")
  expect_summary(before, before.replace("Elmwick,AB", "Elmwick,XYZ"), [
    `where town is "Elmwick", start column 3 with "XYZ" in place of "AB" (12 records, 0 exceptions)`,
    "1 rule, 0 edited records, 0 arrivals, 0 removals: 49 bytes",
  ])
}

test "a record whose ending or number of fields changes leaves and arrives" with scenarios {
  before = "id,name\n1,Aho\n2,Berg\n3,Dahl\n4,Ek\n"
  expect_summary(before, "id,name\n1,Aho\r\n2,Berg,Bo\n3,Dahl\n4,Ek", [
    "0 rules, 0 edited records, 3 arrivals, 3 removals: 61 bytes",
  ])
}

test "a broad rule doesn't hide exact ones" with scenarios {
  records: List<Text> = [
    "A,open", "A,open", "A,open", "B,open", "B,open", "C,open", "D,open", "E,open",
  ]
  before = register("id,district,status", 80, i => records[i % records.size])
  expect_summary(before, before.replace("A,open", "A,closed").replace("B,open", "B,closed"), [
    `where district is "A", set status to "closed" (30 records, 0 exceptions)`,
    `where district is "B", set status to "closed" (20 records, 0 exceptions)`,
    "2 rules, 0 edited records, 0 arrivals, 0 removals: 56 bytes",
  ])
}

test "a district's rule isn't hidden by a longer one for its office" with scenarios {
  var records = List<Text>()
  records.grow_by(6, "Elmwick,Northgate,Hillcrest")
  for served_by in ["Northgate,Millbrook", "Southgate,Hillcrest", "Southgate,Millbrook"] {
    records.push("Ashford,{served_by}")
  }

  records.grow_by(3, "Oakham,Southgate,Millbrook")
  before = register("id,district,office,school", 60, i => records[i % records.size])
  expect_summary(before, before.replace("Elmwick", "Lakeside").replace("Ashford", "Lakeside"), [
    `where district is "Elmwick", set district to "Lakeside" (30 records, 0 exceptions)`,
    `where district is "Ashford", set district to "Lakeside" (15 records, 0 exceptions)`,
    "2 rules, 0 edited records, 0 arrivals, 0 removals: 72 bytes",
  ])
}

const townsfolk = """
  id,surname,given,born,town
  01,Berg,Anna,1961,Northby
  02,Holm,Erik,1974,Elmwick
  03,Lind,Sara,1988,Ashford
  04,Dahl,Omar,1953,Lakeside
  05,Wall,Tove,1999,Oakham
  06,Ryd,Nils,2004,Millby

  """

const rearranged = """
  id,given,surname,town,country
  01,Anna,Berg,Northby,SE
  02,Erik,Holm,Elmwick,SE
  03,Sara,Lind,Ashford,NO
  04,Omar,Dahl,Lakeside,SE
  05,Tove,Wall,Oakham,SE
  06,Nils,Ryd,Millby,SE

  """

test "columns that are dropped, added and moved are one layout" with scenarios {
  expect_summary(townsfolk, rearranged, [
    "drop column born",
    `add column country, filled with "SE"`,
    "reorder the columns",
    "0 rules, 2 edited records, 0 arrivals, 0 removals: 55 bytes",
  ])
}

test "--no-layout forbids one" with scenarios {
  summary = "0 rules, 7 edited records, 0 arrivals, 0 removals: 217 bytes"
  expect_summary(townsfolk, rearranged, [summary], "--no-layout")
}

test "a rule may test a dropped column, and set an added one" with scenarios {
  before = """
    id,town,surname
    01,Northby,Berg
    02,Southby,Holm
    03,Northby,Lind
    04,Elmwick,Dahl
    05,Southby,Wall
    06,Northby,Ryd
    07,Southby,Ek
    08,Elmwick,Falk
    09,Northby,Sand
    10,Southby,Moberg
    11,Northby,Tell
    12,Southby,Varg

    """
  after = """
    id,surname,region
    01,Berg,inland
    02,Holm,coast
    03,Lind,inland
    04,Dahl,inland
    05,Wall,coast
    06,Ryd,inland
    07,Ek,coast
    08,Falk,inland
    09,Sand,inland
    10,Moberg,coast
    11,Tell,inland
    12,Varg,coast

    """
  expect_summary(before, after, [
    "drop column town",
    `add column region, filled with "inland"`,
    `where town is "Southby", set region to "coast" (5 records, 0 exceptions)`,
    "1 rule, 1 edited record, 0 arrivals, 0 removals: 68 bytes",
  ])
}

test "a layout needs no rules, and follows repeated names and a rename" with scenarios {
  before = """
    id,phone,phone,town
    01,555-0101,555-0917,Northby
    02,555-0234,555-0862,Elmwick
    03,deceased
    04,555-0376,555-0743,Ashford
    05,555-0458,555-0629,Oakham
    06,555-0582,555-0014,Millby

    """
  after = """
    id,phone,phone,city,post
    01,555-0101,555-0917,Northby,yes
    02,555-0234,555-0862,Elmwick,
    03,deceased
    04,555-0376,555-0743,Ashford,yes
    05,555-0458,555-0629,Oakham,yes
    06,555-0582,555-0014,Millby,

    """
  expect_summary(
    before,
    after,
    [
      `add column post, filled with ""`,
      "0 rules, 4 edited records, 0 arrivals, 0 removals: 69 bytes",
    ],
    "--no-rules",
  )
}

test "correcting two swapped names is one edit" with scenarios {
  expect_summary(townsfolk, townsfolk.replace("surname,given", "given,surname"), [
    "0 rules, 1 edited record, 0 arrivals, 0 removals: 48 bytes",
  ])
}

test "a renamed column is tested by its old name only where there's a layout" with scenarios {
  before = register("id,ward,code,", 60, i => "{["North", "South"][i % 2]},A{i},x")
  renamed = before.replace("ward", "area").replace("North", "Harbour")
  (after, columns, tested, size) = each(
    (copy renamed, "", "area", 56),
    (renamed.replace(",code,", ",code").replace(",x", ""), "drop column 4\n", "ward", 60),
  )

  expect_summary(before, after, [
    "{columns}where {tested} is \"North\", set area to \"Harbour\" (30 records, 0 exceptions)",
    "1 rule, 1 edited record, 0 arrivals, 0 removals: {size} bytes",
  ])
}

test "dropped columns are listed in the old order, and added ones in the new" with scenarios {
  before = "id;z;y;a;b\n" + List.filled_by(9, i => "{i};z;y;a{i};b{i}\n").join("")
  after = "id;a;b;x;w\n" + List.filled_by(9, i => "{i};a{i};b{i};\"1;2\";\t\n").join("")
  expect_summary(before, after, [
    "drop column z",
    "drop column y",
    `add column x, filled with ""1;2""`,
    `add column w, filled with "�"`,
    "0 rules, 1 edited record, 0 arrivals, 0 removals: 52 bytes",
  ])
}

test "a refused patch leaves the output as it was" with scenarios {
  with_patch(() => {
    expect run_command("apply new patch old")
      == refusal(1, "the patch was made from a different snapshot")
    expect run_command("apply old - old", input: "RCS1;x") == refusal(1, "the patch is damaged")
    expect run_command("apply old new out") == refusal(1, "PATCH isn't a patch")
    expect read_file("old") == monday and read_file("out") is none
  })
}

const retirees = """
  id,surname,status,allowance
  101,Aho,retired,1180
  102,Berg,retired,1197
  103,Dahl,retired,1214
  104,Ek,retired,1231
  105,Falk,retired,1248
  106,Gren,retired,1265
  107,Holm,retired,1282
  108,Isak,retired,1299
  109,Jung,retired,1316
  110,Kvist,retired,1333
  111,Lind,student,0
  112,Moen,student,0

  """

const after_raise = """
  id,surname,status,allowance
  101,Aho,retired,1215
  102,Berg,retired,1232
  103,Dahl,retired,1249
  104,Ek,retired,1266
  105,Falk,retired,1283
  106,Gren,retired,1300
  107,Holm,retired,1317
  108,Isak,retired,1334
  109,Jung,retired,1351
  110,Kvist,retired,1368
  111,Lind,student,0
  112,Moen,student,0

  """

const with_country = """
  id,surname,status,allowance,country
  101,Aho,retired,1215,SE
  102,Berg,retired,1232,SE
  103,Dahl,retired,1249,SE
  105,Falk,retired,1283,SE
  106,Gren,retired,1300,SE
  107,Holm,retired,1317,SE
  108,Isak,retired,1334,SE
  109,Jung,retired,1351,SE
  110,Kvist,retired,1368,SE
  111,Lind,student,0,SE
  112,Moen,student,0,SE
  113,Nord,student,0,SE

  """

// The snapshots are `mon`, `tue` and `wed`, and the patches `tuesday`, `wednesday` and `nothing`.
fn with_week(scene: fn()) {
  scenarios.run(main, autostart: false, () => {
    write_file("mon", retirees)
    write_file("tue", after_raise)
    write_file("wed", with_country)
    expect run_command("diff mon tue tuesday").stdout.lines() == [
      `where status is "retired", add 35 to allowance (10 records, 0 exceptions)`,
      "1 rule, 0 edited records, 0 arrivals, 0 removals: 43 bytes",
    ]

    expect run_command("diff tue wed wednesday").stdout.lines() == [
      `add column country, filled with "SE"`,
      "0 rules, 1 edited record, 1 arrival, 1 removal: 75 bytes",
    ]

    expect run_command("diff wed wed nothing").stdout
      == "0 rules, 0 edited records, 0 arrivals, 0 removals: 31 bytes\n"
    scene()
  })
}

fn bytes_of(name: Str) -> List<u8> { scenarios.read_file_bytes(name) else panic("it's missing") }

test "several patches are applied in turn, and leave only the last day" with scenarios {
  with_week(() => {
    (operands, input) = each(
      ("mon tuesday wednesday", "mon"),
      ("- tuesday wednesday", "mon"),
      ("mon - wednesday", "tuesday"),
      ("mon tuesday - nothing", "wednesday"),
      ("mon tuesday wednesday nothing nothing", "mon"),
    )

    output = each("copy", "mon", "/dev/null")
    var expected = all_files()
    if output != "/dev/null" { expected[output] = with_country.bytes }
    expect run_command("apply {operands} {output}", input: bytes_of(input)) == CommandResult {}
    expect all_files() == expected
  })
}

test "patches are never reordered or skipped" with scenarios {
  with_week(() => {
    earlier = all_files()
    (patches, at_fault) = each(
      ("wednesday tuesday", "wednesday"),
      ("tuesday ./tuesday wednesday", "./tuesday"),
      ("tuesday wednesday ./wednesday", "./wednesday"),
    )

    expect run_command("apply mon {patches} {each("other", "mon", "/dev/null")}")
      == refusal(1, "{at_fault}: the patch was made from a different snapshot")
    expect all_files() == earlier
  })
}

// Each of these operands fails, whichever day of the week it's given for.
table BadPatch | operand: Str       | exit_code: Int | problem: Str {
  cut_short    | "cut"              | 1              | "the patch is damaged"
  piped        | "-"                | 1              | "the patch is damaged"
  misfit       | "days/./other day" | 1              | "the patch was made from a different snapshot"
  snapshot     | "tue"              | 1              | "PATCH isn't a patch"
  missing      | "days/./missing"   | 2              | "no such file or folder"
  folder       | "days/./"          | 2              | "it's a folder"
}

test "the message names the first patch that's at fault, as it was given" with scenarios {
  with_week(() => {
    write_file("cut", bytes_of("tuesday")[..42])
    write_file("days/other", "id\n")
    expect run_command("diff days/other mon 'days/other day'").exit_code == 0
    (first, day) = (each(BadPatch.all), each(0..3))
    for later in ["nothing", "./cut", "./missing"] {
      patches = ["tuesday", "wednesday"].first_items(day).join(" ") + " '{first.operand}' {later}"
      expect run_command("apply mon {patches} mon", input: bytes_of("cut"))
        == refusal(first.exit_code, "{first.operand}: {first.problem}")
      expect read_file("mon") == retirees
    }
  })
}

test "a patch that can't even be looked up is named before any is applied" with scenarios {
  with_week(() => {
    write_file("locked/day", "")
    scenarios.main_host().edit_disk(disk => { disk.denied = ["locked/day"] })
    expect run_command("apply mon wednesday locked/./day mon")
      == refusal(2, "locked/./day: access is denied")
  })
}

test "a patch isn't blamed for a snapshot that can't be read or saved" with scenarios {
  with_week(() => {
    expect run_command("apply missing tuesday wednesday out")
      == refusal(2, "missing: no such file or folder")
    expect run_command("apply mon tuesday wednesday missing/out")
      == refusal(2, "missing/out: no such file or folder")
    set_free_space(10)
    expect run_command("apply mon tuesday wednesday out") == refusal(2, "out: the disk is full")
  })
}

test "NEW can't be any of the patches, and only one input can be standard input" with scenarios {
  with_week(() => {
    earlier = all_files()
    for output in ["tuesday", "wednesday", "./nothing"] {
      expect run_command("apply mon tuesday wednesday nothing {output}")
        == refusal(2, "PATCH can't be the same file as a snapshot")
    }

    for operands in ["- - wednesday", "- tuesday -", "mon - -", "mon - wednesday -", "- - -"] {
      expect run_command("apply {operands} out")
        == refusal(2, "only one of OLD and the patches can be standard input")
    }

    expect run_command("apply mon out")
      == refusal(2, "too few arguments for OLD PATCH... NEW: expected at least 3 (see --help)")
    expect all_files() == earlier
  })
}

test "a patch isn't taken for a NEW that was forgotten" with scenarios {
  with_week(() => {
    earlier = all_files()
    expect run_command("apply mon tuesday wednesday")
      == refusal(2, "wednesday: it holds a patch, so it can't be NEW")
    expect all_files() == earlier
  })
}

test "NEW is refused by how it begins, before any patch is tried" with scenarios {
  with_week(() => {
    (text, is_refused) = each(
      ("RCS1", true),
      ("RCS2,name\n", true),
      ("RCS", false),
      ("RCS3,name\n", false),
      ("id,RCS1\n", false),
      ("", false),
    )

    write_file("out", text)
    if is_refused {
      expect run_command("apply {each("mon tuesday", "mon wednesday", "- missing")} ./out")
        == refusal(2, "./out: it holds a patch, so it can't be NEW")
      expect read_file("out") == text
    } else {
      expect run_command("apply mon tuesday out") == CommandResult {}
      expect read_file("out") == after_raise
    }
  })
}

test "a snapshot that begins as a patch does can be replaced in place" with scenarios {
  with_tool(() => {
    write_file("old", "RCS1,name\n1,Aho\n2,Berg\n")
    write_file("new", "RCS1,name\n1,Aho\n2,Dahl\n")
    expect run_command("diff old new update").stdout
      == "0 rules, 1 edited record, 0 arrivals, 0 removals: 38 bytes\n"
    expect run_command("apply old update new").exit_code == 2
    expect run_command("apply old update {each("old", "./old")}") == CommandResult {}
    expect read_file("old") == read_file("new")
  })
}

// `latest` is a link to `wednesday`, which has a layout. Standard input is `tuesday`.
const any_operand: List<Text> = ["mon", "tue", "tuesday", "wednesday", "nothing", "latest", "-"]

test "whatever operands apply is given, every patch survives" with scenarios {
  with_week(() => {
    make_link("wednesday", "latest")
    earlier = all_files()
    (first, last) = (each(any_operand), each(any_operand))
    for patches in any_operand + ["tuesday wednesday", "- latest", "wednesday nothing"] {
      restore(earlier)
      _ = run_command("apply {first} {patches} {last}", input: bytes_of("tuesday"))
      for name in ["tuesday", "wednesday", "nothing"] { expect bytes_of(name) == earlier[name] }
    }
  })
}

test "keys have to rise" with scenarios {
  with_tool(() => {
    write_file("numbers", "id;name;ward\n9;Ed;North\n10;Flo;North\n")
    expect run_command("diff old numbers patch")
      == refusal(1, "numbers: line 3: the key isn't above the one before it")
    expect read_file("patch") is none
    expect run_command("diff old numbers patch --numeric").exit_code == 0
  })
}

test "a repeated key is refused" with scenarios {
  with_tool(() => {
    write_file("old", "id,name\n1,Aho\n2,Berg\n")
    write_file("new", "id,name\n1,Aho\n2,Berg\n2,Dahl\n")
    expect run_command("diff old new patch")
      == refusal(1, "new: line 4: the key isn't above the one before it")
  })
}

test "a blank line, or a newline between quotes, is given as the reason" with scenarios {
  with_tool(() => {
    (text, reason) = each(
      ("id,name\r\n1,Aho\r\n2,Berg\r\n\r\n", "line 4: the line is blank"),
      (
        "id,address\n1,\"Storgatan 1\nUppsala\"\n2,Kalmar\n",
        "line 4: the key isn't above the one before it, and a quoted field can't hold a newline",
      ),
    )

    write_file("odd", text)
    expect run_command("diff {each("odd new", "old odd")} patch") == refusal(1, "odd: {reason}")
  })
}

// Keys are compared as they're written, so these are in order.
table Line     | text: Str          | rank: Int | has_open_quote: Bool {
  blank        | ""                 | 0         | false
  no_key       | ",Aho"             | 0         | false
  space        | " "                | 1         | false
  just_a_quote | "\""               | 2         | true
  bare         | "1,Aho"            | 3         | false
  quoted       | "2,\"Berg, Bo\""   | 4         | false
  opens        | "3,\"Storgatan 1"  | 5         | true
  escapes      | "4,\"The \"\"Elms" | 6         | true
  closes       | "Uppsala\""        | 7         | true
}

test "a refusal's reason is true of the line that it names" (lines: List<Line>, has_crlf: Bool)
    with scenarios {
  with_tool(() => {
    ending = if has_crlf { "\r\n" } else { "\n" }
    write_file("old", "id,name\n")
    write_file("odd", "id,name{ending}" + lines.map(line => "{line.text}{ending}").join(""))
    result = run_command("diff {each("odd old", "old odd", "odd odd --no-rules")} patch")
    for at in 1..lines.size {
      (previous, line) = (lines[at - 1], lines[at])
      if previous.rank < line.rank { continue }
      expect result.exit_code == 1 and result.stderr.starts_with("regdelta: odd: line {at + 2}: ")
      expect result.stderr.contains("blank") == (line is :blank)
      expect result.stderr.contains("the key isn't above the one before it") == (line is not :blank)
      expect result.stderr.contains("newline") == (previous.has_open_quote or line.has_open_quote)
      return
    }

    expect result.exit_code == 0
  })
}

test "operands that can't work" with scenarios {
  with_patch(() => {
    same_file = refusal(2, "PATCH can't be the same file as a snapshot")
    for command in ["diff old new old", "diff old new ./new", "apply old patch patch"] {
      expect run_command(command) == same_file
    }

    expect run_command("apply - - out") == refusal(2, "OLD and PATCH can't both be standard input")
    expect run_command("diff old x out") == refusal(2, "x: no such file or folder")
  })
}

test "whatever fails, an output is the old file or the new one" with scenarios {
  with_patch(() => check_all_or_nothing(each("apply old patch out", "diff new old patch")))
}

test "whatever fails on a day with a layout, an output is the old file or the new one"
    with scenarios {
  with_tool(() => {
    write_file("old", townsfolk)
    write_file("new", rearranged)
    expect run_command("diff old new patch").exit_code == 0
    check_all_or_nothing(each("apply old patch out", "diff old new other"))
  })
}

test "whatever fails, a link's target is the old file or the new one" with scenarios {
  with_patch(() => {
    write_file("target", "earlier")
    make_link("target", "link")
    check_all_or_nothing(each("apply old patch link", "diff old new link"))
    write_file("target", "earlier")
    expect run_command("apply old patch link") == CommandResult {}
      and read_file("target") == tuesday
  })
}

test "two updates of one copy at once give the new snapshot" with scenarios {
  with_patch(() => check_concurrent("apply old patch out", "apply old patch out"))
}

test "whatever fails while catching up, an output is the old file or the last day" with scenarios {
  with_week(() => {
    write_file("out", "earlier")
    check_all_or_nothing("apply mon tuesday wednesday nothing out")
  })
}

test "two runs that catch up on one copy at once don't share their days in between" with scenarios {
  with_week(() => {
    check_concurrent("apply mon tuesday wednesday out", "apply tue wednesday nothing out")
  })
}

test "invent writes two snapshots" with scenarios {
  with_tool(() => {
    expect run_command("invent old new --people 20") == CommandResult {}
    expect read_file("old")?.lines().size == 21
    expect read_file("new") != read_file("old")
    for command in ["invent /dev/null only_new", "invent only_old /dev/null"] {
      expect run_command("{command} --people 20") == CommandResult {}
    }

    expect read_file("only_old") == read_file("old") and read_file("only_new") == read_file("new")
  })
}

test "invent replaces neither snapshot if it can't write one" with scenarios {
  with_tool(() => {
    expect run_command("invent {each("old missing/x", "missing/x new")} --people 20")
      == refusal(2, "missing/x: no such file or folder")
    expect read_file("old") == monday and read_file("new") == tuesday
  })
}

test "invent refuses to put both days in one file" with scenarios {
  with_tool(() => {
    expect run_command("invent {each("old old", "old ./old", "out out", "out ./out")} --people 20")
      == refusal(2, "OLD and NEW can't be the same file")
    expect read_file("old") == monday and read_file("out") is none
  })
}

fn set_free_space(size: Int) {
  scenarios.main_host().edit_disk(disk => { disk.free_bytes = size })
}

test "invent replaces neither snapshot if the disk has room for only one" with scenarios {
  with_tool(() => {
    set_free_space(2000)
    expect run_command("invent old new --people 20").exit_code == 2
    expect read_file("old") == monday and read_file("new") == tuesday
  })
}

test "however little room there is, a command does all of its work or none" with scenarios {
  with_patch(() => {
    command = each(
      "invent old new --people 2",
      "invent out old --people 2",
      "diff new old patch",
      "diff new old patch --no-rules",
      "apply old patch old",
      "apply old patch undo patch old",
    )

    // Each run has a little more room than the last, until there's enough.
    earlier = all_files()
    for room in 0..=1000 by 10 {
      set_free_space(room)
      result = run_command(command)
      if result.exit_code == 0 {
        expect room > 0 and all_files() != earlier
        return
      }

      expect result.exit_code == 2 and result.stderr.ends_with("the disk is full\n")
      expect all_files() == earlier
    }

    panic("there was never enough room")
  })
}

test "a register can be emptied, filled again, and have its key renamed" with scenarios {
  with_tool(() => {
    for text in ["", tuesday, tuesday.replace("id;", "number;")] {
      write_file("new", text)
      expect run_command("diff old new patch").exit_code == 0
      expect run_command("apply old patch old") == CommandResult {} and read_file("old") == text
    }
  })
}

test "sorted keys are accepted, whatever the new header is like" with scenarios {
  with_tool(() => {
    write_file("old", "id;name\n1;Ada\n10;Bo\n2;Cy\n")
    text = each("", "id\n", "\"id, old\";name\n1;Ada\n10;Bo\n", "id,name\n1,Ada\n10,Bo\n2,Cy\n")
    write_file("new", text)
    expect run_command("diff old new patch").stderr == ""
    expect run_command("apply old patch out") == CommandResult {} and read_file("out") == text
  })
}

// Every file in the folder, hidden or not, with its contents. That leaves out the link.
fn all_files() -> Map<Text, List<u8>> {
  host = scenarios.main_host()
  names = host.run_function(() => io.list_names("."))
  var files = host.edit_disk(disk => copy disk.files)
  files.retain((name, _) => names.has(name))
  files
}

fn restore(files: Map<Text, List<u8>>) {
  for name, bytes in files { write_file(name, bytes) }
}

// Each of these replaces `out`, `target` or both, and changes no other file.
const saving_commands: List<Text> = [
  "apply old patch out",
  "apply old patch link",
  "apply old patch undo patch out",
  "apply old patch undo patch link",
  "diff old new out",
  "diff old new link --no-rules",
  "invent out link --people 3",
  "invent link out --people 3",
  "invent /dev/null out --people 3",
]

fn with_outputs(scene: fn()) {
  with_patch(() => {
    for name in ["out", "target"] { write_file(name, "earlier") }
    make_link("target", "link")
    scene()
  })
}

const stop_signals: List<(SignalKind, Int)> = [(:hup, 129), (:int, 130), (:term, 143)]

test "whenever a command is stopped, it ends by that signal, and leaves only whole outputs"
    with scenarios {
  with_outputs(() => {
    (command, (signal, exit_code)) = (each(saving_commands), each(stop_signals))
    earlier = all_files()
    expect run_command(command).exit_code == 0
    finished = all_files()

    // Each run is stopped a little later than the last, until one has ended by then.
    scenarios.set_disk_fault(:slow(10ms))
    for step in 0..100 {
      restore(earlier)
      process = scenarios.start_command(command)
      if process.wait_for_exit(3ms * step) is some(code) {
        expect step > 0 and code == 0
        return
      }

      process.signal(signal)
      expect process.wait_for_exit(1s) == exit_code and process.stderr() == ""
      for name, bytes in all_files() {
        expect earlier.get(name) == bytes or finished.get(name) == bytes
      }
    }

    panic("it never ended")
  })
}

test "a command that's waiting on a pipe can be stopped" with scenarios {
  with_outputs(() => {
    earlier = all_files()
    (signal, exit_code) = each(stop_signals)
    inputs = each("- patch", "old -", "- patch undo", "old patch - patch", "old patch -")
    process = scenarios.start_command("apply {inputs} {each("out", "link")}")
    expect process.wait_for_exit(1s) is none and all_files().size == earlier.size + 1
    process.signal(signal)
    expect process.wait_for_exit(1s) == exit_code and process.stderr() == ""
    expect all_files() == earlier
  })
}

// Returns the outputs that the message says were replaced, whatever else it says.
fn said_to_be_replaced(result: CommandResult) -> List<Text> {
  result.stderr.split_text(" was replaced")
    .list()
    .reversed()[1..]
    .map(before => "{before.words().last() else ""}")
    .sorted()
}

test "if the disk fails after the rename, the message says that the output was replaced"
    with scenarios {
  with_outputs(() => {
    scenarios.set_disk_fault(:error_after(1))
    result = run_command("apply old patch out")
    expect result.exit_code == 2 and read_file("out") == tuesday
    expect said_to_be_replaced(result) == ["out"]
  })
}

type Fault = one_call | one_change | every_sync

// The fault begins after `count` calls of its kind have worked.
fn set_fault(fault: Fault, count: Int?) {
  counts: List<Int> = if count is some(passing) { [passing] } else { [] }
  scenarios.main_host().edit_disk(disk => match fault {
    :one_call => disk.failing_calls = counts
    :one_change => disk.failing_changes = counts
    :every_sync => disk.syncs_before_failure = count
  })
}

test "whatever fails, the message names just the outputs that were replaced" with scenarios {
  with_outputs(() => {
    (command, fault, is_new) = (each(saving_commands), each(Fault.all), each(false, true))
    var has_failed_late = false
    for count in 0..if fault is :one_call { 200 } else { 30 } {
      for name in ["out", "target"] {
        write_file(name, "earlier")
        if is_new { scenarios.remove_file(name) }
      }

      earlier = all_files()
      set_fault(fault, count)
      result = run_command(command)
      set_fault(fault, none)
      later = all_files()
      replaced = [("link", "target"), ("out", "out")]
        .filter(((_, file)) => later.get(file) != earlier.get(file))
        .map(((output, _)) => "{output}")
      if result.exit_code == 0 {
        expect result.stderr == ""
      } else {
        expect result.exit_code == 2 and said_to_be_replaced(result) == replaced
        has_failed_late |= not replaced.is_empty()
      }
    }

    expect has_failed_late
  })
}

fn make_link(target: Path, name: Path) {
  scenarios.main_host().edit_disk(disk => with Fs, Disk, FileInfo, FileControl = edit disk {
    file_details.make_symlink(target, name)
  })
}
