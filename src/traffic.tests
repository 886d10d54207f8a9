test "a car pulls out to pass a parked matatu, and goes back to the kerb" {
  var street = Road.new(), lanes: List<Lane> = []
  expect street.add(Vehicle { kind: :car, lane: :kerb, nose: 0 })
  expect street.add(Vehicle { kind: :matatu(:player), lane: :kerb, nose: 80 * meter })
  for _ in 0..200 {
    street.drive(0, controls(street, 0))
    lanes.push(street.vehicles[0].lane)
  }

  lanes.dedup()
  expect lanes == [:kerb, :outer, :kerb] and street.vehicles[0].nose > 120 * meter
}

test "traffic starts clear of the bays" (seed: Int) {
  var street = Road.new(), rng = random.new(seed)
  scatter(edit street, edit rng)
  expect street.vehicles.size == 8
  expect street.vehicles.all(vehicle => route.bay_at(vehicle.nose) is none)
}
