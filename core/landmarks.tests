test "an item that's repeated on either side is no landmark" {
  expect only_copies("abcdbe".bytes, "ecacbf".bytes) == [(0, 2), (5, 0)]
}
