test "a well-known change gets few votes, and the others all of theirs" {
  var sampler = Sampler { sightings: List.filled(8, 0) }, common_votes = 0
  (common, rare) = (u64(0), u64(1))
  for seen in 0..8 * well_known {
    (first, last) = sampler.thin([common, 0, 0], 1)
    expect seen >= well_known or (first, last) == (0, 1)
    common_votes += last - first
  }

  expect 2 * well_known < common_votes < 4 * well_known
  expect sampler.thin([rare, 0, 0], 1) == (0, 1)
}
