test "a quiet day's patch is given up for good once it passes 4 MB" {
  var shortcut = Shortcut(Header { separator: :comma })
  share = (Piece { bytes: List.filled(1_000_000, 0) }, Sums {})
  for _ in 0..4 { shortcut.add(share) }
  expect shortcut.patch is not none
  shortcut.add(share)
  expect shortcut.patch is none
  shortcut.add((Piece {}, Sums {}))
  expect shortcut.patch is none
}

test "it's also given up for good if a span's share is missing" {
  var shortcut = Shortcut(Header { separator: :comma })
  shortcut.add(none)
  shortcut.add((Piece {}, Sums {}))
  expect shortcut.patch is none
}
