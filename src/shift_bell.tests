// The halt for the bell, when traffic has stopped the bus in a bay.
import ./fixtures { with_noses }
import ./road { Lane, ticks_per_second }
import ./route { Stop, meter }
import ./scenes { Scene }
import ./shift { Errand, add_rider }

// The player has driven at fast from Kencom with one rider, until Simba, which is boarding a crowd
// this far into Community's bay, has held the bus up. In the outer lane it's Moxie that does, as it
// waits beside Simba.
fn held_up(to: Stop, into_bay: Int, lane: Lane = :kerb) -> Scene {
  simba = Stop.community.bay_start() + into_bay
  moxie = if lane == :outer { simba } else { Stop.adams.bay_start() }
  var scene = Scene.of(with_noses([30 * meter, simba, moxie, Stop.yaya.bay_start()]))
  add_rider(edit scene.shift, "Amina", :kencom, to)
  for _ in 0..15 { add_rider(edit scene.shift, "Juma", :community, :adams) }
  scene.tick()
  scene.shift.steer(lane)
  scene.go()
  scene.run(Errand.boarding.ticks)
  while scene.shift.vehicle(:player).speed > 0 { scene.tick() }
  expect scene.shift.service.standing_at(:simba) == :community
  scene
}

test "a bus that's held up in a bay with nobody ringing follows the one in front out" {
  var scene = held_up(:prestige, 30 * meter)
  expect scene.shift.service.standing_at(:player) == :community
  scene.run(15 * ticks_per_second)
  expect scene.shift.pace == :fast and scene.shift.vehicle(:player).nose > Stop.community.bay_end()
}

test "a lone rider who gets off at once still halts a bus that's held up in their bay" {
  var scene = held_up(:community, 30 * meter)
  expect scene.shift.service.takings(:player) == 30 and scene.shift.pace == :halt

  stopped = scene.shift.vehicle(:player)
  scene.run(20 * ticks_per_second)
  expect scene.shift.vehicle(:simba).nose > Stop.community.bay_end()
    and scene.shift.vehicle(:player) == stopped
}

test "a bus that's held up in the outer lane, or short of the bay, keeps its pace" {
  (into_bay, lane) = each((30 * meter, Lane.outer), (5 * meter, Lane.kerb))
  var scene = held_up(:community, into_bay, lane)
  scene.run(ticks_per_second)
  expect (route.bay_at(scene.shift.vehicle(:player).nose) == :community) == (lane == :outer)
  expect scene.shift.vehicle(:player).speed == 0
    and scene.shift.ringing(:player).size == 1
    and scene.shift.pace == :fast
}
