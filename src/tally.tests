import ./hashing { mix }

// Returns the item's slot, if it's recurring.
fn Tally.find(self, hash: u64) -> Int? {
  at = @bucket_of(hash)
  slot = at * bucket_size + (try @buckets[at].tags.find(tag_of(hash)))
  if @is_recurring(slot) { slot } else { none }
}

type Item = Int where 0 <= it < 24

test "in one bucket, a frequent item stays, and a recurring one was announced" (votes: List<Item>) {
  var tally = Tally(8), announced = List<Item?>()
  announced.grow_to(tally.slot_count(), none)
  for item in votes {
    if tally.vote(mix(u64(item))) is some(slot) { announced[slot] = item }
  }

  for item in 0..24 {
    count = votes.count(each => each == item)
    if tally.find(mix(u64(item))) is some(slot) {
      expect 2 <= tally.least_votes(slot) <= count <= tally.most_votes(slot)
        and announced[slot] == item
        and tally.is_recurring(slot)
    } else {
      expect count < 2 + votes.size / 9
    }
  }
}

test "a mass change outlasts many more single ones than there's room for" {
  var tally = Tally(64)
  for single in 1..=5000 {
    _ = tally.vote(mix(u64(single)))
    if single % 30 == 0 { _ = tally.vote(mix(0)) }
  }

  expect tally.slot_count() == 64 and tally.find(mix(0)) is not none
}
