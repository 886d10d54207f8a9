// Backing into a bay with B.
import ./demand { walk_back_ticks }
import ./fixtures { ahead_of_simba }
import ./road { Lane }
import ./route { Stop, meter }
import ./scenes { Scene, wide_gap }
import ./shift { Doorway, add_rider }

test "a rider whose stop was just missed pays once the bus has backed in, and has no grudge" {
  var scene = Scene.new(:kencom)
  scene.take_on("Amina", :kenyatta)
  scene.overshoot(:kenyatta, 3 * meter)
  expect scene.back_in() == 30

  // From here riders turn up as usual, so one with a grudge could.
  scene = Scene.of(scene.shift)
  scene.tick()
  expect scene.shift.pace == :halt and scene.shift.vehicle(:player).nose == Stop.kenyatta.bay_end()
  expect scene.shift.doorway(:player)?.errand == :paying
    and scene.shift.service.takings(:player) == 40
  expect scene.shift.service.carried_too_far(:player).size == 1

  scene.run(walk_back_ticks + 100)
  expect scene.shift.service.riders.all(rider => rider.grudge is none)
}

test "the bus backs at 2 m a second into any bay, from up to 10 m past it" {
  (stop, (distance, ticks)) =
    (each(Stop.all), each((1, 1), (10, 1), (11, 2), (991, 100), (1000, 100)))
  var scene = Scene.new(stop)
  scene.overshoot(stop, distance)
  expect scene.back_in() == ticks and scene.shift.service.standing_at(:player) is none

  scene.tick()
  expect scene.shift.service.standing_at(:player) == stop
  expect scene.shift.vehicle(:player).nose == stop.bay_end() + distance - 10 * ticks
}

test "B does nothing from 10.01 m past, in the outer lane, in a bay or short of one" {
  (distance, lane) = each(
    (1001, Lane.kerb),
    (300, Lane.outer),
    (0, Lane.kerb),
    (-1500, Lane.kerb),
    (-3599, Lane.kerb),
  )

  var scene = Scene.past_bay(distance, lane)
  parked = scene.shift.vehicle(:player)
  scene.shift.back_up()
  expect scene.shift.pace == :halt and scene.shift.wanted_lane == lane
  scene.run(20)
  expect scene.shift.vehicle(:player) == parked
}

test "B does nothing, then or later, while the bus is rolling forward or about to" {
  var scene = Scene.past_bay(meter)
  scene.shift.speed_up()
  scene.shift.back_up()
  scene.run(10)
  scene.shift.brake()
  scene.shift.back_up()
  for _ in 0..40 {
    scene.tick()
    expect scene.shift.vehicle(:player).speed >= 0
  }

  expect scene.shift.can_back_up() and scene.shift.vehicle(:player).travelled > 0
}

// The bus has been backing for 1 s, from this far past Kenyatta's bay.
fn backing_from(distance: Int) -> Scene {
  var scene = Scene.past_bay(distance)
  scene.shift.back_up()
  scene.run(20)
  scene
}

test "braking or slowing halts a backing bus at once, and another B takes it the rest of the way" {
  var scene = backing_from(6 * meter)
  if each(true, false) { scene.shift.brake() } else { scene.shift.slow_down() }
  scene.run(each(0, 1, 40))
  expect scene.shift.vehicle(:player).nose == Stop.kenyatta.bay_end() + 4 * meter
  expect scene.shift.service.standing_at(:player) is none
  expect scene.back_in() == 40
}

test "speeding up sends a backing bus forward from rest, at slow" {
  var scene = backing_from(6 * meter)
  scene.shift.speed_up()
  for tick in 1..=20 {
    scene.tick()
    expect scene.shift.pace == :slow and scene.shift.vehicle(:player).speed == min(3 * tick, 45)
  }
}

test "backing cancels a lane change, and no other can be asked for until the door has opened" {
  var scene = Scene.past_bay(2 * meter)
  scene.shift.steer(:outer)
  scene.shift.back_up()
  for _ in 0..21 {
    scene.shift.steer(:outer)
    scene.tick()
  }

  expect scene.shift.service.standing_at(:player) == :kenyatta
  scene.leave_bay()
  expect scene.shift.vehicle(:player).lane == :kerb
}

test "a rider for an earlier stop still storms off a bus that has backed in" {
  var scene = Scene.new(:kencom)
  scene.take_on("Juma", :community)
  scene.take_on("Amina", :kenyatta)
  scene.overshoot(:kenyatta, 2 * meter)
  expect scene.back_in() == 20

  scene.tick()
  expect scene.shift.doorway(:player)
    == Doorway { ticket: 0, errand: :storming_off, ticks_left: 40 }
  expect scene.shift.service.takings(:player) == 0
  scene.run(40)
  expect scene.shift.doorway(:player) == Doorway { ticket: 1, errand: :paying, ticks_left: 8 }
  expect scene.shift.service.takings(:player) == 40
}

test "a bus that drove past a queue can back in for it, and be paid for one pass" {
  var scene = Scene.new(:prestige)
  for _ in 0..2 { add_rider(edit scene.shift, "Amina", :adams, :yaya) }
  scene.overshoot(:adams, 5 * meter)
  expect scene.back_in() == 50

  scene.tick()
  scene.wait_for_door()
  expect scene.shift.service.load(:player) == 2 and scene.shift.marshals.passes.is_empty()
  scene.leave_bay()
  expect scene.money() == (0, 40, 40) and scene.shift.marshals.passes.size == 1
}

test "backing in and leaving again earns nothing more for the same boarder" {
  (ahead, bonus) = each((wide_gap, 20), (10_000, 0))
  var scene = Scene.new(:yaya, ahead, wide_gap)
  scene.take_on("Amina", :serena)
  scene.overshoot(:yaya, meter)
  scene.hold_gaps(wide_gap, wide_gap)
  expect scene.back_in() == 10

  scene.tick()
  scene.leave_bay()
  expect scene.money() == (0, bonus, bonus) and scene.shift.marshals.passes.size == 1
}

test "the bus waits for a rival that's in its way, and backs in once that has gone" {
  end = Stop.kencom.bay_end()
  var scene = Scene.of(ahead_of_simba(5 * meter, 2 * meter))
  scene.shift.back_up()
  scene.run(60)
  expect scene.shift.pace == :back and scene.shift.vehicle(:player).speed == 0
  expect scene.shift.vehicle(:player).nose == end + 3 * meter

  while scene.shift.service.standing_at(:simba) is not none { scene.tick() }
  scene.run(31)
  expect scene.shift.service.standing_at(:player) == :kencom
}
