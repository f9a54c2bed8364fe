// Three days of a register, and the patches between them.
import server/scenarios { run_command, write_file }
import ../main { with_files }

pub const retirees = """
  id,surname,status,allowance
  101,Aho,retired,1180
  102,Berg,retired,1197
  103,Dahl,retired,1214
  104,Ek,retired,1231
  105,Falk,retired,1248
  106,Gren,retired,1265
  107,Holm,retired,1282
  108,Isak,retired,1299
  109,Jung,retired,1316
  110,Kvist,retired,1333
  111,Lind,student,0
  112,Moen,student,0

  """

pub const after_raise = """
  id,surname,status,allowance
  101,Aho,retired,1215
  102,Berg,retired,1232
  103,Dahl,retired,1249
  104,Ek,retired,1266
  105,Falk,retired,1283
  106,Gren,retired,1300
  107,Holm,retired,1317
  108,Isak,retired,1334
  109,Jung,retired,1351
  110,Kvist,retired,1368
  111,Lind,student,0
  112,Moen,student,0

  """

pub const with_country = """
  id,surname,status,allowance,country
  101,Aho,retired,1215,SE
  102,Berg,retired,1232,SE
  103,Dahl,retired,1249,SE
  105,Falk,retired,1283,SE
  106,Gren,retired,1300,SE
  107,Holm,retired,1317,SE
  108,Isak,retired,1334,SE
  109,Jung,retired,1351,SE
  110,Kvist,retired,1368,SE
  111,Lind,student,0,SE
  112,Moen,student,0,SE
  113,Nord,student,0,SE

  """

// The snapshots are `mon`, `tue` and `wed`, and the patches `tuesday`, `wednesday` and `nothing`.
pub fn with_week(scene: fn()) {
  with_files([], () => {
    write_file("mon", retirees)
    write_file("tue", after_raise)
    write_file("wed", with_country)
    expect run_command("diff mon tue tuesday").stdout.lines() == [
      `where status is "retired", add 35 to allowance (10 records, 0 exceptions)`,
      "1 rule, 0 edited records, 0 arrivals, 0 removals: 43 bytes",
    ]

    expect run_command("diff tue wed wednesday").stdout.lines() == [
      `add column country, filled with "SE"`,
      "0 rules, 1 edited record, 1 arrival, 1 removal: 75 bytes",
    ]

    expect run_command("diff wed wed nothing").stdout
      == "0 rules, 0 edited records, 0 arrivals, 0 removals: 31 bytes\n"
    scene()
  })
}
