// When a pass is judged, and what it earns.
import ./fleet { Bus }
import ./marshals { Verdict }
import ./road { Lane }
import ./route { Stop, meter }
import ./scenes { Scene, wide_gap }
import ./shift { shift_ticks, skip_to }

test "a bus that leaves with 160 m behind it gets KSh 20 a boarder, and with 159.99 m nothing" {
  (behind, bonus) = each((16_000, 60), (15_999, 0))
  var scene = Scene.new(:kenyatta, 20_000, behind)
  stops: List<Stop> = [:prestige, :adams, :yaya]
  for to in stops { scene.take_on("Amina", to) }
  expect scene.money() == (0, 0, 0)

  scene.leave_bay()
  expect scene.money() == (0, bonus, bonus)

  for stop in stops { scene.stop_at(stop) }
  scene.leave_bay()
  expect scene.money() == (120, bonus, 120 + bonus)
}

test "two stops in one bay are one pass, which is judged only as the nose leaves, in either lane" {
  var scene = Scene.new(:adams, 10_000, 40_000)
  for _ in 0..2 { scene.take_on("Amina", :yaya) }
  start = scene.shift.vehicle(:player).nose
  scene.shift.speed_up()
  while scene.shift.vehicle(:player).nose < start + 3 * meter { scene.tick() }
  scene.shift.brake()
  while scene.shift.service.standing_at(:player) is none { scene.tick() }
  scene.take_on("Kibet", :yaya)

  lane = each(Lane.all)
  scene.shift.steer(lane)
  scene.go()
  while scene.shift.vehicle(:player).nose < Stop.adams.bay_end() - 2 * meter { scene.tick() }
  expect scene.shift.open_pass(:player)?.bonus() == 0 and scene.shift.marshals.passes.is_empty()

  scene.hold_gaps(17_000, 33_000)
  scene.leave_bay()
  expect scene.money() == (0, 60, 60) and scene.shift.vehicle(:player).lane == lane

  // The same three are still aboard a lap later.
  scene.reach(:adams)
  expect scene.shift.open_pass(:player) is none
  scene.leave_bay()
  expect scene.money() == (0, 60, 60) and scene.shift.marshals.passes.size == 1
}

test "a grudge costs the whole pass, but only for the bus that it's against" {
  (bus, gap, verdict, bonus) = each(
    (Bus.player, wide_gap, Verdict.complaint(1), 0),
    (Bus.player, 5000, Verdict.complaint(1), 0),
    (Bus.simba, wide_gap, Verdict.paid, 60),
  )

  var scene = Scene.new(:yaya, gap, gap, bus)
  scene.take_on("Amina", :serena)
  scene.take_on("Juma", :serena, grudge: :player)
  scene.take_on("Kibet", :serena)
  scene.leave_bay()
  expect scene.shift.marshals.passes.map(pass => pass.verdict) == [verdict]
  expect Bus.all.map(one => scene.shift.total(one))
    == Bus.all.map(one => if one == bus { bonus } else { 0 })
}

test "a bonus is kept when its rider is carried too far" {
  var scene = Scene.new(:kencom)
  scene.take_on("Amina", :community)
  scene.stop_at(:kenyatta)
  expect scene.shift.service.riders[0].place == :let_off(:player, :kenyatta)
  expect scene.money() == (0, 20, 20)
}

test "a pass is judged in the shift's last tick, but not if it needs one more" {
  var scene = Scene.new(:kencom)
  scene.take_on("Amina", :community)
  var trial = copy scene
  trial.leave_bay()

  (late, bonus) = each((0, 20), (1, 0))
  skip_to(edit scene.shift, scene.shift.ticks + shift_ticks - trial.shift.ticks + late)
  scene.go()
  while not scene.shift.is_over() { scene.tick() }
  expect scene.money() == (0, bonus, bonus)
}
