test "the buses ahead and behind are the nearest each way round the loop" {
  spacing = Spacing { noses: [100, 900, route.loop_length - 50, 400] }
  expect spacing.ahead_of(:player) == Neighbor { bus: :baraka, distance: 300 }
  expect spacing.behind(:player) == Neighbor { bus: :moxie, distance: 150 }
}
