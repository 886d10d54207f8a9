fn road_with(vehicles: [Vehicle]) -> Road {
  var road = Road.new()
  for vehicle in vehicles { expect road.add(vehicle) }
  road
}

fn matatu(lane: Lane, nose: Spot, speed: Speed) -> Vehicle {
  Vehicle { kind: :matatu(:player), lane, nose, speed }
}

test "a vehicle that brakes stops exactly where it was said to" {
  speed = each(0..=top_speed)
  var road = road_with([matatu(:kerb, 0, speed)])
  for _ in 0..40 { road.drive(0, Controls { lane: :kerb, speed: 0 }) }
  expect road.vehicles[0].speed == 0 and road.vehicles[0].nose == stopping_distance(speed)
}

test "a vehicle is one step short of top speed after 1.8 s" {
  var road = road_with([matatu(:kerb, 0, 0)])
  for _ in 0..36 { road.drive(0, Controls { lane: :kerb, speed: top_speed }) }
  expect road.vehicles[0].speed == 108
}

test "a vehicle brakes smoothly behind a parked one, even across the start of the loop" {
  lorry = Vehicle { kind: :lorry, lane: :kerb, nose: 5 * meter }
  var road = road_with([matatu(:kerb, loop_length - 80 * meter, top_speed), lorry])
  for _ in 0..200 {
    before = road.vehicles[0].speed
    road.drive(0, Controls { lane: :kerb, speed: top_speed })
    expect before - road.vehicles[0].speed <= braking
  }

  expect gap(road.vehicles[0], lorry) == clearance
}

test "a lane change waits until the vehicle has cleared the one alongside" {
  lorry = Vehicle { kind: :lorry, lane: :kerb, nose: 20 * meter }
  var road = road_with([matatu(:outer, 10 * meter, 50), lorry])
  while road.vehicles[0].lane == :outer { road.drive(0, Controls { lane: :kerb, speed: 50 }) }

  // It changed lanes when its tail was level with the lorry's nose, and has driven for one tick.
  expect gap(lorry, road.vehicles[0]) == 50
}

test "nobody pulls out in front of a vehicle that couldn't stop" {
  car = Vehicle { kind: :car, lane: :outer, nose: 30 * meter, speed: top_speed }
  var road = road_with([matatu(:kerb, 50 * meter, 0), car])
  road.drive(0, Controls { lane: :outer, speed: 0 })
  expect road.vehicles[0].lane == :kerb
}

test "nobody swerves in so close behind a faster vehicle that they're stopped dead" {
  car = Vehicle { kind: :car, lane: :outer, nose: 59 * meter + 2, speed: 103 }
  var road = road_with([matatu(:kerb, 50 * meter, 92), car])
  road.drive(0, Controls { lane: :outer, speed: 92 })
  expect road.vehicles[0].speed == 92 and road.vehicles[0].lane == :kerb

  road.drive(1, Controls { lane: :outer, speed: 103 })
  road.drive(1, Controls { lane: :outer, speed: 103 })
  road.drive(0, Controls { lane: :outer, speed: 92 })
  expect road.vehicles[0].speed == 92 and road.vehicles[0].lane == :outer
}

test "a vehicle can't be put on top of another" {
  var road = road_with([matatu(:kerb, 0, 0)])
  expect not road.add(matatu(:kerb, loop_length - 5 * meter, 0))
  expect road.add(matatu(:outer, 0, 0))
}

test "a vehicle backs at a steady 2 m a second, past the other lane and the start of the loop" {
  var road = road_with([matatu(:kerb, meter, 0), Vehicle { kind: :lorry, lane: :outer, nose: 0 }])
  for tick in 1..=20 {
    road.back(0)
    expect road.vehicles[0].travelled == -10 * tick
  }

  expect road.vehicles[0].nose == loop_length - meter
}

test "a vehicle that was backing halts at once, or goes forward from rest" {
  (wanted, speed) = each((0, 0), (45, 3))
  var road = road_with([matatu(:kerb, meter, 0)])
  road.back(0)
  road.drive(0, Controls { lane: :kerb, speed: wanted })
  expect road.vehicles[0].speed == speed and road.vehicles[0].nose == 90 + speed
}

test "a vehicle backs as far as a parked one, and goes on once that has pulled out" {
  lorry = Vehicle { kind: :lorry, lane: :kerb, nose: loop_length - 5 }
  var road = road_with([matatu(:kerb, 16 * meter, 0), lorry])
  for _ in 0..40 { road.back(0) }
  expect gap(lorry, road.vehicles[0]) == 5 and road.vehicles[0].speed == 0

  road.drive(1, Controls { lane: :outer, speed: 0 })
  road.back(0)
  expect road.vehicles[0].speed == -10
}

test "backing never makes a vehicle that's coming up behind brake harder than it can" {
  car = Vehicle { kind: :car, lane: :kerb, nose: 37 * each(0..12), speed: each(0, 24, 88, 111) }
  var road = road_with([matatu(:kerb, 35 * meter, 0), car])
  for _ in 0..100 {
    before = road.vehicles[1].speed
    road.back(0)
    road.drive(1, Controls { lane: :kerb, speed: top_speed })
    expect before - road.vehicles[1].speed <= braking
    expect gap(road.vehicles[1], road.vehicles[0]) >= 0
  }

  expect road.vehicles[0].travelled < 0
}

test "a vehicle that has just been backing doesn't pull out onto the tail of one that's passing" {
  car = Vehicle { kind: :car, lane: :outer, nose: 10 * meter - 12, speed: 88 }
  var road = road_with([matatu(:kerb, meter, 0), car])
  road.back(0)
  road.drive(0, Controls { lane: :outer, speed: 0 })
  expect gap(road.vehicles[0], car) == -2 and road.vehicles[0].lane == :kerb
}
