// Finds the frequent items of a stream in fixed memory, knowing each only by its hash.
//
// This is Misra and Gries's summary, in buckets of one cache line. An item that finds its bucket
// full takes one from each count there, so only an item with a fair share of the votes stays.
import masks

const bucket_size = 8

// A place whose count is 0 is free.
type Bucket {
  tags: [u32; bucket_size] = [0; bucket_size],
  counts: [u32; bucket_size] = [0; bucket_size],
}

// `losses` has how often each bucket has been found full.
pub type Tally { buckets: List<Bucket>, losses: List<Int> } where buckets.size.is_power_of_two()
  claim every method {
    @buckets.size == old @buckets.size and @losses.size == old @losses.size
  }

// Makes a tally with room for at least this many items.
pub fn Tally.new(capacity: Size) -> Tally {
  var bucket_count = 1
  while bucket_count * bucket_size < capacity { bucket_count *= 2 }
  Tally { buckets: List.filled(bucket_count, Bucket {}), losses: List.filled(bucket_count, 0) }
}

pub fn Tally.slot_count(self) -> Size { @buckets.size * bucket_size }

// Counts a vote. Returns the item's slot if that made it recurring, so the caller can note what it
// is.
pub inline fn Tally.vote(edit self, hash: u64) -> Int? {
  at = @bucket_of(hash)
  edit bucket = @buckets[at]
  tag = tag_of(hash)

  // It's hard to predict whether an item is there already, so both cases take the same steps.
  same = places_where(place => bucket.tags[place] == tag)
  free = places_where(place => bucket.counts[place] == 0)
  chosen = masks.first_set_bit(if same != 0 { same } else { free })
  if chosen >= bucket_size {
    for place in 0..bucket_size { bucket.counts[place] -= 1 }
    @losses[at] += 1
    return none
  }

  // A count that has reached its limit is still the largest that it could be.
  count = bucket.counts[chosen].saturating_add(1)
  (bucket.tags[chosen], bucket.counts[chosen]) = (tag, count)
  if count == 2 { return at * bucket_size + chosen }
  none
}

// Starts to fetch what a vote will need.
pub inline fn Tally.prepare(self, hash: u64) { @buckets.prefetch(@bucket_of(hash)) }

pub inline fn Tally.is_recurring(self, slot: Int) -> Bool {
  @buckets[slot / bucket_size].counts[slot % bucket_size] >= 2
}

// The item in this slot has had at least this many votes.
pub fn Tally.least_votes(self, slot: Int) -> Int {
  @buckets[slot / bucket_size].counts[slot % bucket_size]
}

// The item in this slot has had no more votes than this.
pub fn Tally.most_votes(self, slot: Int) -> Int { @least_votes(slot) + @losses[slot / bucket_size] }

inline fn Tally.bucket_of(self, hash: u64) -> Int { Int(u32.wrap(hash)) & (@buckets.size - 1) }
inline fn tag_of(hash: u64) -> u32 { u32(hash >> 32) }

// Returns a bit for each place that passes.
inline fn places_where(test: fn(Int) -> Bool) -> u32 {
  var found = u32(0)
  for place in 0..bucket_size {
    found |= if test(place) { u32(1) << place } else { 0 }
  }

  found
}
