import system { FakeDisk }
import ./helpers { Reshaping, comparison_of, test_sizes }
import ./plain

with Fs, Disk, FileInfo, FileControl = FakeDisk.new()

// Each record has one of these after its key. The header calls the added column x.
fn fill_of(records: [Str]) -> Text {
  var text = "id,x\n"
  for key, record in records { text.add("{100 + key}{record}\n") }
  layout = with_fills(comparison_of("id\n", text, each(test_sizes)), Layout {
    old_count: 1,
    sources: [:added([])],
  })

  :added(fill) = layout.sources[0] else panic("the column isn't added")
  fill.utf8_lossy()
}

test "a fill needs more than half of the records, and the header isn't one" {
  expect fill_of([",x", ",y", ",x"]) == "x" and fill_of([",y"]) == "y"
  expect fill_of([",x", ",y", ",x", ",z"]) == "" and fill_of([]) == ""
  expect fill_of([",a", ",b", ",c"]) == ""
}

test "a record with too few fields counts against a fill, and one with too many for it" {
  expect fill_of([",a", "", ",a", ""]) == "" and fill_of([",a,b", "", ",a"]) == "a"
}

test "a fill has at most 255 bytes, and longer values count against it" {
  (long, longer) = ("a".repeat(255), "a".repeat(256))
  expect fill_of([",{long}"]) == long and fill_of([",{longer}", ",{longer}", ",b"]) == ""
  expect fill_of([",b", ",{longer}", ",b"]) == "b"
}

type Letter = a | b | c

test "votes that are cast on any cores find a majority" (shares: List<List<Letter>>) {
  var total = Vote {}
  for letters in shares {
    var vote = Vote {}
    for letter in letters { vote.add(letter.name, 1) }
    total.add(vote.leader, vote.margin)
  }

  all = shares.flatten()
  for letter in Letter.all {
    expect 2 * all.count(each => each == letter) <= all.size or total.leader == letter.name.bytes
  }
}

test "fills are as in the plain version, however the records are cut" (days: Reshaping) {
  (old_text, new_text) = (days.text(0), days.text(1))
  layout = plain.match_columns(plain.split(old_text)[0].fields, plain.split(new_text)[0].fields)
  for sizes in test_sizes {
    expect with_fills(comparison_of(old_text, new_text, sizes), layout)
      == plain.layout_between(old_text, new_text)
  }
}
