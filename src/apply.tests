import crc
import system { FakeDisk }
import ./helpers { Row, applied, patch_of, texts_of }

with Fs, Disk, FileInfo, FileControl = FakeDisk.new()

const old_sample = "id,street,ward\n1,12 Elm Road,North\n2,3 Oak Road,North\n3,,South\n"
const new_sample = "id,street,ward\n1,12 Ash Road,South\n3,,South\n4,1 Elm Road,North\r\n5"

test "applying a patch gives the new snapshot" (rows: List<Row>, cut_old: Bool, cut_new: Bool) {
  var (old_text, new_text) = texts_of(rows)
  if cut_old { _ = old_text.pop() }
  if cut_new { _ = new_text.pop() }
  expect applied(old_text, patch_of(old_text, new_text)) == new_text
}

test "empty snapshots, and other headers" {
  old_text = each("", "\n", "id", "id,a\n", "id,a\r\n1,x\r\n", old_sample)
  new_text = each("", "\n", "id", "key,b\n", "id,a\n1,x\n", new_sample)
  expect applied(old_text, patch_of(old_text, new_text)) == new_text
}

test "a snapshot that differs anywhere is refused" {
  patch = patch_of(old_sample, new_sample)
  for at in 0..old_sample.size {
    var other = copy old_sample.bytes
    other[at] ^= 1
    expect applied(other, patch) fails WrongSnapshot {}
    expect applied(old_sample.bytes[..at], patch) fails WrongSnapshot {}
  }

  expect applied(old_sample + "9\n", patch) fails WrongSnapshot {}
}

test "a patch that's changed, cut or extended anywhere is refused as damaged" {
  patch = patch_of(old_sample, new_sample)
  bit = each(0..8)
  for at in 5..patch.size {
    var other = copy patch
    other[at] ^= u8(1) << bit
    expect applied(old_sample, other) fails DamagedPatch {}
    expect applied(old_sample, patch[..at]) fails DamagedPatch {}
  }

  expect applied(old_sample, concat([patch, [0]])) fails DamagedPatch {}
  expect applied(old_sample, old_sample) fails format.NotAPatch {}
}

test "an intact patch whose steps give the wrong result is refused" {
  var patch = patch_of(old_sample, new_sample)
  patch[patch.find_bytes("Ash") else panic("the edit is missing")] = 'B'
  patch.truncate(patch.size - 8)
  patch.put_le64(crc.crc64(0, patch))
  expect applied(old_sample, patch) fails DamagedPatch {}
}
