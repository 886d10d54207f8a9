// The player's bus is alone at Kencom, where these riders are waiting. There's no traffic but the
// other buses.
fn with_queue(destinations: [Stop]) -> Shift {
  var shift = Shift.new(1)
  buses = Bus.all.map(bus => shift.vehicle(bus))
  (shift.road, shift.service) = (Road.new(), Service.new())
  for bus in Bus.all {
    expect shift.road.add(buses[Int(bus)])
    shift.service.pull_in(bus, route.coming_stop(shift.vehicle(bus).nose))
  }

  for to in destinations { shift.service.arrive("Juma", :kencom, to) }
  shift
}

fn Shift.run(edit self, ticks: Int) {
  for _ in 0..ticks { @tick() }
}

fn Shift.go(edit self) {
  @speed_up()
  @speed_up()
}

// Drives along the kerb to a stop, and brakes into its bay.
fn Shift.stop_at(edit self, stop: Stop) {
  @go()
  while route.bay_at(@vehicle(:player).nose) != stop { @tick() }
  @brake()
  while @vehicle(:player).speed > 0 { @tick() }
}

test "each rider takes a while to board, and the bus can't leave until they have" {
  var shift = with_queue([:community, :community])
  shift.tick()
  expect shift.service.load(:player) == 1

  shift.go()
  shift.run(Errand.boarding.ticks - 1)
  expect shift.vehicle(:player).travelled == 0

  shift.tick()
  expect shift.vehicle(:player).travelled > 0 and shift.service.standing_at(:player) is none
  expect shift.service.riders[1].place == :waiting
}

test "a rider rings for their stop, and pays when the bus brakes into it" {
  var shift = with_queue([:community])
  shift.tick()
  expect shift.ringing(:player).is_empty()

  shift.go()
  shift.run(80)
  expect shift.ringing(:player).size == 1 and shift.service.takings(:player) == 0

  shift.stop_at(:community)
  expect shift.service.takings(:player) == 30 and shift.doorway(:player)?.errand == :paying
}

test "the door stays shut short of the bay, and in the outer lane" {
  var shift = with_queue([:community])
  shift.tick()
  shift.go()
  shift.run(80)
  shift.brake()
  shift.run(80)
  expect shift.vehicle(:player).speed == 0 and shift.service.standing_at(:player) is none

  shift.steer(:outer)
  shift.stop_at(:community)
  expect shift.service.standing_at(:player) is none

  shift.steer(:kerb)
  shift.tick()
  expect shift.service.standing_at(:player) == :community
}

test "signaling to pull out leaves the door open until the bus goes" {
  var shift = with_queue([:community, :community])
  shift.steer(:outer)
  shift.run(2 * Errand.boarding.ticks)
  expect shift.service.load(:player) == 2 and shift.vehicle(:player).lane == :kerb

  shift.go()
  shift.tick()
  expect shift.vehicle(:player).lane == :outer
}

test "a rider who is driven past their stop keeps ringing, and storms off at the next" {
  var shift = with_queue([:community])
  shift.tick()
  shift.steer(:outer)
  shift.go()
  while route.coming_stop(shift.vehicle(:player).nose) != :prestige { shift.tick() }
  expect shift.ringing(:player).map(rider => rider.was_carried_past) == [true]

  shift.steer(:kerb)
  shift.stop_at(:prestige)
  expect shift.doorway(:player)?.errand == :storming_off and shift.service.takings(:player) == 0
}

test "a full bus is slower than an empty one" {
  riders = each(0, 14)
  var shift = with_queue(List.filled(riders, Stop.adams))
  shift.run(riders * Errand.boarding.ticks)
  shift.go()
  shift.run(50)
  expect shift.vehicle(:player).speed == if riders == 0 { 111 } else { 83 }
}

test "a rider who was carried too far walks back, and remembers the bus" {
  var shift = with_queue([:community])
  shift.tick()
  shift.stop_at(:kenyatta)
  while shift.doorway(:player)?.errand != :storming_off { shift.tick() }
  shift.run(demand.walk_back_ticks + 100)
  [rider] =
    shift.service.riders.filter(rider => rider.grudge is not none) else panic("they come back once")

  expect rider.name == "Juma" and rider.from == :community and rider.grudge == :player
}

test "a rider with a grudge holds up the bus that earned it, and no other" {
  grudge = each(Bus.player, Bus.simba)
  var shift = with_queue([])
  shift.service.arrive("Juma", :kencom, :adams, grudge: grudge)
  shift.tick()
  expect shift.doorway(:player)?.errand == if grudge == :player { :scolding } else { :boarding }
}
