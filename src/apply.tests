import crc
import io
import system { FakeDisk }
import ./helpers { Row, applied, input_of, patch_of, set_rule, texts_of }
import ./outputs { Replaced }
import ./plain
import ./rules { Rule }

with Fs, Disk, FileInfo, FileControl = FakeDisk.new()

const old_sample = "id,street,ward\n1,12 Elm Road,North\n2,3 Oak Road,North\n3,,South\n"
const new_sample = "id,street,ward\n1,12 Ash Road,South\n3,,South\n4,1 Elm Road,North\r\n5"

// This has every kind of rule and of step.
fn sample_patch() -> List<u8> {
  rules = [
    set_rule(2, "North", 2, "South"),
    Rule { ..set_rule(2, "North", 1, ""), change: :replace_prefix("12 Elm".bytes, "9 Elm".bytes) },
    Rule { ..set_rule(2, "South", 0, ""), change: :add(1) },
    Rule { ..set_rule(2, "South", 0, ""), change: :add_units(0, 2) },
  ]

  patch_of(old_sample, new_sample, rules)
}

test "applying a patch gives the new snapshot" (rows: List<Row>, cut_old: Bool, cut_new: Bool) {
  var (old_text, new_text) = texts_of(rows)
  if cut_old { _ = old_text.pop() }
  if cut_new { _ = new_text.pop() }
  expect applied(old_text, patch_of(old_text, new_text)) == new_text
}

test "empty snapshots, and other headers" {
  old_text = each("", "\n", "id", "id,a\n", "id,a\r\n1,x\r\n", old_sample)
  new_text = each("", "\n", "id", "key,b\n", "id,a\n1,x\n", new_sample)
  expect applied(old_text, patch_of(old_text, new_text)) == new_text
}

test "lines may be longer than a job, or than a stream's chunks" {
  text = "x".repeat(each(4088..4098)) + ",\"a,\"\r\n" + "y,".repeat(7000) + "\nz"
  patch = patch_of(text, text + "z")
  expect applied(text, patch) == text + "z"
  sink.save("streamed", (take output) => {
    apply_patch(:stream(io.reader("old")), input_of("patch", patch), output, 1000)
  })

  expect io.read_text("streamed") == text + "z"
}

test "rules that are wrong cost bytes, but not exactness" {
  expect applied(old_sample, sample_patch()) == new_sample
}

test "a snapshot that differs anywhere is refused" {
  patch = sample_patch()
  for at in 0..old_sample.size {
    var other = copy old_sample.bytes
    other[at] ^= 1
    expect applied(other, patch) fails WrongSnapshot {}
    expect applied(old_sample.bytes[..at], patch) fails WrongSnapshot {}
  }

  expect applied(old_sample + "9\n", patch) fails WrongSnapshot {}
}

test "a patch that's changed, cut or extended anywhere is refused as damaged" {
  patch = sample_patch()
  bit = each(0..8)
  for at in 5..patch.size {
    var other = copy patch
    other[at] ^= u8(1) << bit
    expect applied(old_sample, other) fails DamagedPatch {}
    expect applied(old_sample, patch[..at]) fails DamagedPatch {}
  }

  expect applied(old_sample, concat([patch, [0]])) fails DamagedPatch {}
  expect applied(old_sample, old_sample) fails format.NotAPatch {}
}

test "a patch whose header is changed or cut is refused" {
  (at, bit) = (each(0..5), each(0..8))
  var patch = sample_patch()
  expect applied(old_sample, patch[..at]) fails format.NotAPatch {}
  patch[at] ^= u8(1) << bit
  if at < 4 {
    expect applied(old_sample, patch) fails format.NotAPatch {}
  } else {
    expect applied(old_sample, patch) fails DamagedPatch {}
  }
}

test "an intact patch whose steps give the wrong result is refused" {
  var patch = sample_patch()
  patch[patch.find_bytes("Ash") else panic("the edit is missing")] = 'B'
  patch.truncate(patch.size - 8)
  patch.put_le64(crc.crc64(0, patch))
  expect applied(old_sample, patch) fails DamagedPatch {}
}

test "a helper leaves for constant waiting, but not for one stall" {
  expect not is_in_the_way(40ms, 1ms) and not is_in_the_way(3s, 1s)
  expect is_in_the_way(100ms, 5ms)
}

// Its own checksum no longer protects such a patch, so the damage reaches the steps.
test "a patch that's altered and sealed again gives the new snapshot or none" (
  edits: List<(u8, u8)>,
) {
  var patch = sample_patch()
  patch.truncate(patch.size - 8)
  for (at, byte) in edits.first_items(3) { patch[Int(at) % patch.size] = byte }
  patch.put_le64(crc.crc64(0, patch))
  result = applied(old_sample, patch) catch _ {
    expect not io.exists("out")
    return
  }

  expect result == new_sample
}

test "cores that share an apply save all of it or none, whatever the disk does" {
  Fs.files["old"] = old_sample.bytes
  Fs.files["patch"] = plain.encode(old_sample, new_sample, [set_rule(2, "North", 2, "South")]).bytes
  Fs.files["out"] = "earlier".bytes
  var has_failed = false
  simulate(() => {
    sink.save("out", 16, (take output) => {
      apply_patch(OldSnapshot.open("old"), Input(io.reader("patch")), output, 20)
    }) catch failure {
      has_failed = true
      is_replaced = match failure {
        io.Error(_) => false
        Replaced(e) => if e.outputs[0].is_certain { true } else { Disk.publish returned :done }
        else => fail failure
      }

      expect Fs.files["out"] == if is_replaced { new_sample.bytes } else { "earlier".bytes }
    }
  })

  expect io.read_text("out")
    == if has_failed and Disk.publish never returned :done { "earlier" } else { new_sample }
}

// Adds the trailer to a patch that was written by hand.
fn sealed(start: [u8], old_text: Str, new_text: Str) -> List<u8> {
  var patch = copy start
  patch.put_le64(crc.crc64(0, old_text))
  patch.put_le64(crc.crc64(0, new_text))
  patch.put_le64(crc.crc64(0, patch))
  patch
}

const old_columns = "id,a,b,c\n1,x,p,10\r\n2,y,q,20\n3,y\n4,y,r,30,?\n5,F,s,40\n6,y,t,50\n8,x,u,60"
const new_columns = "id,c,b,d\n1,11,p,F\r\n2,20,q,G\n3,y\n4,y,R,30,?\n5,40,s,F\n7\n8,60,u,F"

fn layout_patch() -> List<u8> {
  start = concat([
    "RCS2,",
    [4, 4, 3, 2, 0, 1, 'F'],       // Drop a, swap b and c, and add a column that's filled with F.
    [1, 1, 'G', 3, 1, 1, 'y'],     // Where a is y, set the added column to G.
    [3, 2, 1, 1, 1, 'x'],          // Where a is x, add 1 to c.
    [1, 1, '!', 2, 3, 1, 'F', 0],  // No old record has F in column 3, so this does nothing.
    [0, 7, 5, 'd'],                // Name the added column.
    [12, 5, 5, 'R'],               // Edit record 4, which is left as it was, by its own columns.
    [5, 2, 0, 5, '7'],             // Remove record 6, and add 7.
    [0, 3, 0],                     // Record 8 keeps its c.
    [3],
  ])

  sealed(start, old_columns, new_columns)
}

test "a layout, worked by hand" { expect applied(old_columns, layout_patch()) == new_columns }

test "a layout has columns in both headers, and no old one that's out of range or used twice" {
  (text, rest) = ("id,a,b\n", [u8(0), 7])
  expect applied(text, sealed(concat(["RCS2,", [3, 3, 1, 2], rest]), text, text)) == text

  // None of these fits the record, so only the layout is at fault.
  layouts: List<List<u8>> = [[0, 1], [4, 0], [4, 2, 4], [1, 2, 1], [4, 4, 1, 2, 1]]
  expect applied(
    text,
    sealed(concat(["RCS2,", each(layouts), rest]), text, text),
  ) fails DamagedPatch {}
}

test "an edit can't be to a column that the layout doesn't have" {
  patch = sealed(concat(["RCS2,", [3, 2, 1, 0, 0, 5, 0, 3]]), "id,a,b\n", "id,a\n")
  expect applied("id,a,b\n", patch) fails WrongSnapshot {}
}

test "a patch with a layout is refused if it or its snapshot is changed or cut anywhere" {
  patch = layout_patch()
  bit = u8(1) << each(0..8)
  for at in 5..patch.size {
    var other = copy patch
    other[at] ^= bit
    expect applied(old_columns, other) fails DamagedPatch {}
    expect applied(old_columns, patch[..at]) fails DamagedPatch {}
  }

  for at in 0..old_columns.size {
    var other = copy old_columns.bytes
    other[at] ^= bit
    expect applied(other, patch) fails WrongSnapshot {}
  }
}

test "a layout that's altered and sealed again gives the new snapshot or none" (
  edits: List<(u8, u8)>,
) {
  var start = copy layout_patch()[..layout_patch().size - 24]
  for (at, byte) in edits.first_items(2) { start[Int(at) % start.size] = byte }
  result = applied(old_columns, sealed(start, old_columns, new_columns)) catch _ {
    expect not io.exists("out")
    return
  }

  expect result == new_columns
}
