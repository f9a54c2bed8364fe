// Weighs what a pass keeps from one span or job to the next. These snapshots repeat themselves,
// so anything that goes on growing would grow with the number of records.
import bytes
import io
import system { FakeDisk }
import ./appraise { Nominee }
import ./assemble { Assembler, Sums }
import ./ballots { Canvasser }
import ./census { Census, Counter }
import ./comparison { Sizes }
import ./encode { Docket, Encoder }
import ./families { FamilyId }
import ./format
import ./helpers { comparison_of, input_of, set_rule }
import ./layout { Layout }
import ./leads { Focus, Lead }
import ./ledger { Ledger }
import ./pairing { Part }
import ./plain
import ./rewrite { Rewriter }
import ./rules { RuleBook, read_rules }
import ./script { Job, OldSnapshot, Script }
import ./shortcut { Scribe }
import ./sink
import ./spans { Cutter }
import ./survey { Survey }

with Fs, Disk, FileInfo, FileControl = FakeDisk.new()

type Day = quiet | arrivals | removals | edits | mass_change | new_column

const record_count = 8000
const renaming = set_rule(1, "Harbour", 1, "Quayside")

fn snapshots(day: Day) -> (Text, Text) {
  var old_text = "id,ward,note\n"
  var new_text = "id,ward,note{if day is :new_column { ",x" } else { "" }}\n"
  for key in 10_000..10_000 + record_count {
    ward = if day is :mass_change and key % 5 > 0 { "Quayside" } else { "Harbour" }
    if day is not :arrivals { old_text.add("{key},Harbour,{key % 3}\n") }
    if day is not :removals {
      added = if day is :new_column { ",{key % 4 / 3}" } else { "" }
      new_text.add("{key},{ward},{(key + Int(day is :edits)) % 3}{added}\n")
    }
  }

  (old_text, new_text)
}

fn layout_of(day: Day) -> Layout? {
  if day is not :new_column { return none }
  Layout { old_count: 3, sources: [:kept(1), :kept(2), :added("0".bytes)] }
}

fn size_of<T: Owned>(value: T) -> Int { bytes.memory_size(value) else panic("it can't be weighed") }

// Buffers vary a little, but a byte for each record, or a word for each span, would be too much.
fn expect_no_growth(sizes: [Int]) {
  (early, late) = (sizes[..sizes.size / 4], sizes[sizes.size / 4..])
  expect late.size >= 100
  expect (late.max() else 0) <= (early.max() else 0) + 512
}

test "what diff keeps doesn't grow" {
  set_time_limit(120s)
  day = each(Day.all)
  (old_text, new_text) = snapshots(day)
  comparison =
    comparison_of(old_text, new_text, Sizes { span: 480, part: 240 }, layout: layout_of(day))
  docket = Docket([renaming, renaming], [true, false])
  census = Census([Nominee { rule: renaming, max_misses: 0 }], :close)
  var cutter = Cutter(comparison), part = Part(), sizes = List<Int>()
  var canvasser = Canvasser(), scribe = Scribe(), survey = Survey(64), counter = Counter(census)
  focus = Focus(
    [Lead { family: FamilyId { column: 1, tested: 2 }, rules: [set_rule(2, "0", 1, "Quayside")] }],
    1,
  )
  var encoder = Encoder(docket), follower = Canvasser(), further_survey = Survey(64)
  var ledger = Ledger(docket.book.rules)
  var assembler = Assembler(comparison.patch_header(), [])
  sink.save("patch", (take output) => {
    while cutter.next(comparison, comparison.sizes.span) is some(whole) {
      var span = copy whole
      while part.read(comparison, edit span) {
        canvasser.add_part(part)
        follower.add_part(part, focus)
        scribe.add_part(part)
        counter.add_part(part, census)
        encoder.add_part(part, docket)
      }

      (ballots, piece) = (canvasser.finish_span(), encoder.finish_span())
      _ = scribe.finish_span()
      survey.add(comparison, ballots)
      further_survey.add(comparison, follower.finish_span())
      ledger.add_charges(piece.charges, piece.paired)
      assembler.add(piece, Sums {})
      assembler.send(edit output)
      workers = (part, canvasser, follower, scribe, counter, encoder)
      sizes.push(size_of(workers) + size_of((cutter, survey, further_survey, ledger, assembler)))

      // Results wait for their turn, and only their weights keep them small.
      expect size_of(ballots) <= ballots.weight() * 3 / 2 + 512
      expect size_of(piece) <= piece.weight() * 3 / 2 + 512
    }

    output
  })

  expect_no_growth(sizes)
}

test "what apply keeps doesn't grow" {
  set_time_limit(120s)
  day = each(Day.all)
  (old_text, new_text) = snapshots(day)
  io.save("old", old_text, durable: false)
  var patch = input_of("patch", plain.encode(old_text, new_text, [renaming], layout_of(day)).bytes)
  header = format.read_header(edit patch)
  book = RuleBook(read_rules(edit patch))
  var script = Script(OldSnapshot.open("old"), patch, header.separator, 240)
  var job = Job {}, rewriter = Rewriter(), sizes = List<Int>()
  while script.read_job(edit job) {
    job.block.split(header.separator)
    expect rewriter.run(job, header, book)
    sizes.push(size_of(job) + size_of(rewriter))
  }

  expect script.progress is :ended
  expect_no_growth(sizes)
}
