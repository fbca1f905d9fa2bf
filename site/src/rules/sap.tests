// The trunk has forked, and so has its left branch, so the tips are shoots 2, 3 and 4.
fn arriving(aphids: [u8]) -> List<Sap> {
  tips: List<u8> = [3, 2, 1, 1, 1]
  demands = List.filled_by(shoot_count, shoot => Demand {
    aphids: aphids.get(shoot) else 0,
    tips: tips.get(shoot) else 0,
  })

  shape = Tree { stalks: List.filled_by(fork_count, fork => fork) }
  rise(shape, demands, 180)[..6].map(flow => flow.arriving)
}

test "with no aphids, every tip gets the same, and a bud gets nothing" {
  expect arriving([]) == [180, 120, 60, 60, 60, 0]
}

test "a herd takes from the shoots above it, and not from those beside or below it" {
  expect arriving([0, 5]) == [180, 120, 60, 35, 35, 0]
  expect arriving([6, 5]) == [180, 80, 40, 15, 15, 0]
  expect arriving([0, 0, 6, 6]) == [180, 120, 60, 60, 60, 0]
}

test "on one shoot, the lowest aphids drink first" {
  expect [0, 1, 2, 3].map(below => sip(25, below)) == [10, 10, 5, 0]
}
