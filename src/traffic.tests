test "a car pulls out to pass a parked matatu, and goes back to the kerb" {
  var road = Road.new(), lanes: List<Lane> = []
  expect road.add(Vehicle { kind: :car, lane: :kerb, nose: 0 })
  expect road.add(Vehicle { kind: :matatu(:player), lane: :kerb, nose: 80 * meter })
  for _ in 0..200 {
    road.drive(0, controls(road, 0))
    lanes.push(road.vehicles[0].lane)
  }

  lanes.dedup()
  expect lanes == [:kerb, :outer, :kerb] and road.vehicles[0].nose > 120 * meter
}

test "traffic starts clear of the bays" (seed: Int) {
  var road = Road.new(), rng = random.new(seed)
  scatter(edit road, edit rng)
  expect road.vehicles.size == 8
  expect road.vehicles.all(vehicle => route.bay_at(vehicle.nose) is none)
}
