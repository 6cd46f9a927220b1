fn shares_of(duration: Size, served: [(Text, PositiveSeconds)]) -> List<(Text, Int)> {
  apportion(duration, Map.of_pairs(served)).map((id, share) => (id, share)).sorted()
}

test "a frame that divides evenly has no leftover" {
  expect shares_of(60, [("A", 200), ("B", 100)]) == [("A", 40), ("B", 20)]
  expect shares_of(60, [("A", 1)]) == [("A", 60)]
  expect shares_of(0, [("A", 1), ("B", 2)]) == [("A", 0), ("B", 0)]
}

test "a leftover second goes to the largest remainder, and not the largest share" {
  // The exact shares are 5.3, 2.8 and 1.9.
  expect shares_of(10, [("A", 53), ("B", 28), ("C", 19)]) == [("A", 5), ("B", 3), ("C", 2)]
}

test "a tie goes to the lower id, whatever the order of the log" {
  expect shares_of(11, [("C", 7), ("B", 7), ("A", 7)]) == [("A", 4), ("B", 4), ("C", 3)]
  expect shares_of(1, [("P2", 5), ("P10", 5)]) == [("P10", 1), ("P2", 0)]
}
