fn lines_of(day: Day, people: Size, seed: Int) -> List<Text> {
  var bytes = List<u8>()
  write_snapshot(day, people, seed, piece => bytes.extend(piece))
  bytes.utf8_lossy().lines().map(line => "{line}")
}

test "a snapshot has a header and the people asked for, in order" (people: u8, seed: Int) {
  lines = lines_of(:yesterday, people, seed)
  expect lines.size == Int(people) + 1 and lines[1..].is_sorted()
  expect lines.all(line => line.count(",") == 8)
}

test "the new district appears only on the second day" {
  expect not lines_of(:yesterday, 500, 1).any(line => line.contains("Lakeside"))
  expect lines_of(:today, 500, 1).any(line => line.contains("Lakeside"))
}
