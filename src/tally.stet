// Finds the frequent items of a stream in fixed memory, knowing each only by its hash.
//
// This is Misra and Gries's summary, in buckets of one cache line. An item that finds its bucket
// full takes one from each count there, so only an item with a fair share of the votes stays.
import masks

const bucket_size = 8

// A place whose count is 0 is free.
type Bucket {
  tags: [u32; bucket_size] = [0; bucket_size],
  counts: [u32; bucket_size] = [0; bucket_size],
}

// `losses` has how often each bucket has been found full.
pub type Tally { buckets: List<Bucket>, losses: List<Int> } where buckets.size.is_power_of_two()

// Makes a tally with room for at least this many items.
pub fn Tally.new(capacity: Size) -> Tally {
  var bucket_count = 1
  while bucket_count * bucket_size < capacity { bucket_count *= 2 }
  Tally { buckets: List.filled(bucket_count, Bucket {}), losses: List.filled(bucket_count, 0) }
}

pub fn Tally.slot_count(self) -> Size { @buckets.size * bucket_size }

// Counts a vote. Returns the item's slot if that made it recurring, so the caller can note what it
// is.
pub inline fn Tally.vote(edit self, hash: u64) -> Int? {
  at = @bucket_of(hash)
  edit bucket = @buckets[at]
  if bucket.place_of(hash) is some(place) {
    // A count that has reached its limit is still the largest that it could be.
    bucket.counts[place] = bucket.counts[place].saturating_add(1)
    return if bucket.counts[place] == 2 { at * bucket_size + place } else { none }
  }

  if first_place(place => bucket.counts[place] == 0) is some(place) {
    bucket.tags[place] = tag_of(hash)
    bucket.counts[place] = 1
  } else {
    for place in 0..bucket_size { bucket.counts[place] -= 1 }
    @losses[at] += 1
  }

  none
}

pub inline fn Tally.is_recurring(self, slot: Int) -> Bool {
  @buckets[slot / bucket_size].counts[slot % bucket_size] >= 2
}

// The item in this slot has had no more votes than this.
pub fn Tally.most_votes(self, slot: Int) -> Int {
  Int(@buckets[slot / bucket_size].counts[slot % bucket_size]) + @losses[slot / bucket_size]
}

inline fn Tally.bucket_of(self, hash: u64) -> Int { Int(u32.wrap(hash)) & (@buckets.size - 1) }
inline fn tag_of(hash: u64) -> u32 { u32(hash >> 32) }

inline fn Bucket.place_of(self, hash: u64) -> Int? {
  first_place(place => @tags[place] == tag_of(hash))
}

// Tests every place, since a branch for each would be hard to predict.
inline fn first_place(test: fn(Int) -> Bool) -> Int? {
  var found = u32(0)
  for place in 0..bucket_size {
    found |= if test(place) { u32(1) << place } else { 0 }
  }

  if found == 0 { none } else { masks.first_set_bit(found) }
}
