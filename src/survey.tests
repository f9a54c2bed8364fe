import system { FakeDisk }
import ./ballots { Canvasser }
import ./comparison { Sizes }
import ./helpers { Row, comparison_of, texts_of }
import ./pairing { Part }
import ./spans { Cutter }

with Fs, Disk, FileInfo, FileControl = FakeDisk.new()

fn ballots_of(comparison: Comparison) -> Ballots {
  var cutter = Cutter(comparison), part = Part(), canvasser = Canvasser()
  while cutter.next(comparison, comparison.sizes.span) is some(whole) {
    var span = copy whole
    while part.read(comparison, edit span) { canvasser.add_part(part) }
  }

  canvasser.finish_span()
}

test "a ballot votes the same way if its conditions were left out" (rows: List<Row>) {
  (old_text, new_text) = texts_of(rows.repeat(3))
  comparison = comparison_of(old_text, new_text, Sizes {})
  var box = ballots_of(comparison), surveys = [Survey(64), Survey(64)]
  surveys[0].add(comparison, box)
  for edit ballot in box.ballots { ballot.conditions = :left_out }
  surveys[1].add(comparison, box)
  expect surveys[0].finish(comparison, _ => 1) == surveys[1].finish(comparison, _ => 1)
}

test "a well-known change gets few votes, and the others all of theirs" {
  var sampler = Sampler { exposures: List.filled(8, Exposure {}) }, common_votes = 0
  (common, rare) = (u64(0), u64(1))
  for seen in 0..8 * well_known {
    say = sampler.thin([common])
    expect (seen >= well_known or say.is_sampled) and say.changes == [true, false, false]
    common_votes += Int(say.is_sampled)
  }

  expect 2 * well_known < common_votes < 4 * well_known
  expect sampler.votes_withheld(common) == 8 * well_known - common_votes
  expect sampler.thin([rare]) == Say { is_sampled: true, changes: [true, false, false] }
  expect sampler.votes_withheld(rare) == 0
}

test "changes that are as well known as each other share their votes" {
  var sampler = Sampler { exposures: List.filled(8, Exposure {}) }
  for _ in 0..2 * well_known { _ = sampler.thin([0, 2]) }
  _ = sampler.thin([2])
  expect sampler.thin([0, 1, 2]).changes == [true, false, true]
}
