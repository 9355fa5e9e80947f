import bytes

test "a key that an earlier release lent is still lent" {
  lent: List<Text> = ["one", "other"]
  var cell = List<u8>()
  bytes.write_row(lent, edit cell)
  holds = Map.of_pairs([(Text("one"), Hold { entry: :key }), ("other", Hold { entry: :key })])
  expect bytes.read_row<SavedHolds>(cell) == some(SavedHolds { holds })
}
