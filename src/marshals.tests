// Simba is ahead of the player and Baraka is behind, by these many centimeters.
fn with_gaps(ahead: Int, behind: Int, nose: Int = 0) -> Spacing {
  Spacing { noses: [0, ahead, 64_000, -behind].map(lead => route.spot_at(nose + lead)) }
}

fn aboard(bus: Bus, grudge: Bus? = none) -> Rider {
  Rider { name: "Juma", from: :yaya, to: :serena, place: :aboard(bus), grudge }
}

fn verdict_on(riders: [Rider], spacing: Spacing) -> Verdict? {
  Marshals.new().preview(:player, riders, spacing, 0)?.verdict
}

test "both gaps have to be 160 m, and the nearer bus is blamed, anywhere on the loop" {
  nose = each(0, 3400, 15_999, 120_000, 127_999)
  (ahead, behind, verdict) = each(
    (20_000, 16_000, Verdict.paid),
    (16_000, 20_000, Verdict.paid),
    (20_000, 15_999, Verdict.too_close(:baraka)),
    (15_999, 20_000, Verdict.too_close(:simba)),
    (9000, 9000, Verdict.too_close(:simba)),
    (9001, 9000, Verdict.too_close(:baraka)),
    (9000, 9001, Verdict.too_close(:simba)),
    (0, 20_000, Verdict.too_close(:simba)),
    (20_000, 0, Verdict.too_close(:baraka)),
  )

  expect verdict_on([aboard(:player)], with_gaps(ahead, behind, nose)) == verdict
}

test "the first boarder with a grudge against this bus complains, whatever the gaps" {
  gap = each(5000, 30_000)
  riders = [
    aboard(:simba, grudge: :player),
    aboard(:player, grudge: :simba),
    aboard(:player, grudge: :player),
    aboard(:player, grudge: :player),
  ]

  expect verdict_on(riders, with_gaps(gap, gap)) == Verdict.complaint(2)
  expect verdict_on(riders[..2], with_gaps(30_000, 30_000)) == Verdict.paid
}

test "each bus is paid for its own boarders, and only once" {
  var marshals = Marshals.new()
  riders = [aboard(:player), aboard(:simba), aboard(:player)]
  for tick in 0..2 {
    for bus in Bus.all { marshals.judge(bus, riders, with_gaps(30_000, 30_000), tick) }
  }

  expect Bus.all.map(bus => marshals.bonus(bus)) == [40, 20, 0, 0] and marshals.passes.size == 2
}

test "riders from a pass that earned nothing neither earn nor complain at the next" {
  var marshals = Marshals.new()
  riders = [aboard(:player), aboard(:player, grudge: :player), aboard(:player)]
  marshals.judge(:player, riders[..2], with_gaps(30_000, 30_000), 0)
  marshals.judge(:player, riders, with_gaps(30_000, 30_000), 1)
  expect marshals.passes.map(pass => pass.bonus()) == [0, 20]
}
