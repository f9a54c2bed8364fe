import ./assemble { Sums }
import ./encode { Piece }

const empty_share = Share { piece: Piece {}, sums: Sums {} }

test "a quiet day's patch is given up for good once it passes 4 MB" {
  var shortcut = Shortcut(Header { separator: :comma })
  share = Share { ..empty_share, piece: Piece { bytes: List.filled(1_000_000, 0) } }
  for _ in 0..4 { shortcut.add(share) }
  expect shortcut.patch is not none
  shortcut.add(share)
  expect shortcut.patch is none
  shortcut.add(empty_share)
  expect shortcut.patch is none
}

test "it's also given up for good if a span's share is missing" {
  var shortcut = Shortcut(Header { separator: :comma })
  shortcut.add(none)
  shortcut.add(empty_share)
  expect shortcut.patch is none
}
