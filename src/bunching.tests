test "the buses ahead and behind are the nearest each way round the loop" {
  spacing = Spacing { noses: [100, 900, route.loop_length - 50, 400] }
  expect spacing.ahead_of(:player) == Neighbor { bus: :baraka, distance: 300 }
  expect spacing.behind(:player) == Neighbor { bus: :moxie, distance: 150 }
}

test "the widest gap may cross the start of the loop, or be all of it" {
  expect Spacing { noses: [900, 100, 100, 400] }.widest_gap()
    == Gap { start: 900, length: route.loop_length - 800 }
  expect Spacing { noses: [0, 100, 100_000, 110_000] }.widest_gap()
    == Gap { start: 100, length: 99_900 }
  expect Spacing { noses: [7, 7, 7, 7] }.widest_gap().length == route.loop_length
}
