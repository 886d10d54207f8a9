// Riders getting on and off, and being carried too far.
import ./demand { walk_back_ticks }
import ./fixtures { with_player_and_simba, with_queue }
import ./fleet { Bus }
import ./model { Model }
import ./road { ticks_per_second }
import ./route { meter }
import ./scenes { Scene }
import ./shift { Errand, add_rider }

test "each rider takes a while to board, and the bus can't leave until they have" {
  var scene = Scene.of(with_queue(2, :community))
  scene.tick()
  expect scene.shift.service.load(:player) == 1

  scene.go()
  scene.run(Errand.boarding.ticks - 1)
  expect scene.shift.vehicle(:player).travelled == 0

  scene.tick()
  expect scene.shift.vehicle(:player).travelled > 0
    and scene.shift.service.standing_at(:player) is none
  expect scene.shift.service.riders[1].place == :waiting
}

test "a rider rings for their stop, and pays when the bus brakes into it" {
  var scene = Scene.of(with_queue(1, :community))
  scene.tick()
  expect scene.shift.ringing(:player).is_empty()

  scene.go()
  scene.run(80)
  expect scene.shift.ringing(:player).size == 1 and scene.shift.service.takings(:player) == 0

  scene.brake_into(:community)
  expect scene.shift.service.takings(:player) == 30
    and scene.shift.doorway(:player)?.errand == :paying
}

test "the door stays shut short of the bay, and in the outer lane" {
  var scene = Scene.of(with_queue(1, :community))
  scene.tick()
  scene.go()
  scene.run(80)
  scene.shift.brake()
  scene.run(80)
  expect scene.shift.vehicle(:player).speed == 0
    and scene.shift.service.standing_at(:player) is none

  scene.shift.steer(:outer)
  scene.brake_into(:community)
  expect scene.shift.service.standing_at(:player) is none

  scene.shift.steer(:kerb)
  scene.tick()
  expect scene.shift.service.standing_at(:player) == :community
}

test "signaling to pull out leaves the door open until the bus goes" {
  var scene = Scene.of(with_queue(2, :community))
  scene.shift.steer(:outer)
  scene.run(2 * Errand.boarding.ticks)
  expect scene.shift.service.load(:player) == 2 and scene.shift.vehicle(:player).lane == :kerb

  scene.go()
  scene.tick()
  expect scene.shift.vehicle(:player).lane == :outer
}

test "a rider who is driven past their stop keeps ringing, and storms off at the next" {
  var scene = Scene.of(with_queue(1, :community))
  scene.tick()
  scene.shift.steer(:outer)
  scene.go()
  while route.coming_stop(scene.shift.vehicle(:player).nose) != :prestige { scene.tick() }
  expect scene.shift.ringing(:player).map(rider => rider.was_carried_past) == [true]

  scene.shift.steer(:kerb)
  scene.brake_into(:prestige)
  expect scene.shift.doorway(:player)?.errand == :storming_off
    and scene.shift.service.takings(:player) == 0
}

test "each rider aboard takes 1.44 km/h off the top speed" {
  riders = each(0..=14)
  var scene = Scene.of(with_queue(riders))
  scene.run(riders * Errand.boarding.ticks)
  scene.go()
  scene.run(50)

  // One centimeter a tick is 0.72 km/h.
  expect scene.shift.vehicle(:player).speed == 111 - 2 * riders
}

test "a bus that creeps forward within the bay goes behind the one that stopped after it" {
  var shift = with_player_and_simba(20 * meter, 5 * meter)
  shift.speed_up()
  shift.tick()
  shift.brake()
  add_rider(edit shift, "Juma", :kencom, :adams)
  shift.tick()
  expect shift.service.standing_at(:player) == :kencom and shift.vehicle(:player).travelled == 3
  expect shift.service.load(:simba) == 1 and shift.service.load(:player) == 0
}

test "a rider who is driven all the way round pays at their own stop, and doesn't walk back" {
  var shift = with_queue(1, :community), model = Model.new(shift)
  model.tick(edit shift)
  for _ in 0..2 { shift.speed_up() }
  shift.steer(:outer)
  while shift.vehicle(:player).travelled < route.loop_length + route.stop_spacing - 30 * meter {
    model.tick(edit shift)
  }

  shift.brake()
  shift.steer(:kerb)
  for _ in 0..45 * ticks_per_second { model.tick(edit shift) }
  expect shift.service.riders[0].was_carried_past
  expect shift.service.riders[0].place == :let_off(:player, :community)
  expect shift.service.takings(:player) == 30
}

test "a rider who stormed off walks back, and remembers the bus" {
  var scene = Scene.of(with_queue(1, :community))
  scene.tick()
  scene.brake_into(:kenyatta)
  while scene.shift.doorway(:player)?.errand != :storming_off { scene.tick() }
  scene.run(walk_back_ticks + 100)
  [rider] = scene.shift.service.riders.filter(rider => rider.grudge is not none)
    else panic("they come back once")

  expect rider.name == "Juma" and rider.from == :community and rider.grudge == :player
}

test "a rider with a grudge holds up the bus that earned it, and no other" {
  grudge = each(Bus.player, Bus.simba)
  var shift = with_queue(1, grudge: grudge)
  shift.tick()
  expect shift.doorway(:player)?.errand == if grudge == :player { :scolding } else { :boarding }
}
